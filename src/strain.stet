// Scores a part against any section.
//
// A note's strain is its milliseconds times the square of its semitones outside the section's easy
// range. So a score is the sum of two halves: one for the notes below, which depends only on the
// range's low end, and one for those above, which depends only on its high end. Both halves are
// tabulated, with a pitch in each vector lane, and then a score takes two loads and an addition,
// however many notes there are.
import ./choirs { Range }
import ./notes { Milliseconds, Note }
import ./pitch { Shift, max_shift, pitch_count }

// The plain calculation, which the vector code is proved to match.
pub spec fn is_within_limits(notes: [Note], shift: Int, range: Range) -> Bool {
  every note in notes { range.lowest <= note.pitch + shift <= range.highest }
}

pub spec fn semitones_outside(pitch: Int, range: Range) -> Int {
  if pitch < range.easy_low { range.easy_low - pitch } else { max(pitch - range.easy_high, 0) }
}

pub spec fn square(n: Int) -> Int { n * n }

pub spec fn plain_strain(notes: [Note], shift: Int, range: Range) -> Int {
  notes.sum(note => note.ms * square(semitones_outside(note.pitch + shift, range)))
}

spec fn strain_below(notes: [Note], shift: Int, end: Int) -> Int {
  notes.sum(note => note.ms * square(max(end - (note.pitch + shift), 0)))
}

spec fn strain_above(notes: [Note], shift: Int, end: Int) -> Int {
  notes.sum(note => note.ms * square(max(note.pitch + shift - end, 0)))
}

// Moving a part down is the same as moving a range up. So the tables go on past the highest pitch,
// and this many items in a row are the halves of a score in as many keys, each a semitone lower.
pub const key_span = 16
pub const table_size = pitch_count + key_span

// Scores fit in an Int up to this, which is far more than the day that a part may last.
const max_total_ms = 1 << 46

// One part in one key.
pub type Curve {
  pub readonly below: [Int; table_size],
  pub readonly above: [Int; table_size],
  pub readonly lowest: Int,
  pub readonly highest: Int,
}

spec fn are_ends(notes: [Note], lowest: Int, highest: Int) -> Bool {
  (every note in notes { lowest <= note.pitch <= highest })
    and (lowest == 2 * pitch_count or any note in notes { note.pitch == lowest })
    and (highest == -pitch_count or any note in notes { note.pitch == highest })
}

pub spec fn Curve.is_for(self, notes: [Note], shift: Int) -> Bool {
  are_ends(notes, @lowest - shift, @highest - shift) and every end in 0..table_size {
    @below[end] == strain_below(notes, shift, end)
      and @above[end] == strain_above(notes, shift, end)
  }
}

// The strain of a note that's this far outside one end of a range.
spec fn strain_past(ms: Int, distance: Int) -> Int { ms * square(max(distance, 0)) }

// Adds a note that's `start + k` semitones below the end in lane k. The sums can't overflow, and
// use `+%` only because a guard would keep them out of vectors.
inline fn add_note(
  edit below: [Int; key_span],
  edit above: [Int; key_span],
  ms: Milliseconds,
  start: Int,
) {
  require -255 <= start <= 255
  claim every k in 0..key_span {
    below[k] == (old below)[k] +% strain_past(ms, start + k)
      and above[k] == (old above)[k] +% strain_past(ms, -(start + k))
  }

  for k in 0..key_span {
    distance = start + k
    strain = ms * (distance * distance)
    (low, high) = if distance > 0 { (strain, 0) } else { (0, strain) }
    prove low == strain_past(ms, start + k) and high == strain_past(ms, -(start + k))
    below[k] = below[k] +% low
    above[k] = above[k] +% high
  }
}

// Returns both halves for the ends from `first` on.
inline fn halves(notes: [Note], shift: Shift, first: Size) -> ([Int; key_span], [Int; key_span]) {
  require first <= pitch_count
  proved require notes.sum(note => note.ms) <= max_total_ms
  claim every k in 0..key_span {
    result.0[k] == strain_below(notes, shift, first + k)
      and result.1[k] == strain_above(notes, shift, first + k)
  }

  var below = [0; key_span], above = [0; key_span]
  for at, note in notes {
    // Each lane has the plain sums of the notes so far.
    invariant every k in 0..key_span {
      below[k] == strain_below(notes[..at], shift, first + k)
        and above[k] == strain_above(notes[..at], shift, first + k)
    }

    add_note(edit below, edit above, note.ms, first - (note.pitch + shift))
    prove every k in 0..key_span {
      below[k] == strain_below(notes[..at + 1], shift, first + k)
        and above[k] == strain_above(notes[..at + 1], shift, first + k)
    } by {
      one_more_note(notes, at, shift, first + k)
    }
  }

  (below, above)
}

pub simd fn Curve.of(notes: [Note], shift: Shift) -> Curve {
  require notes.sum(note => note.ms) <= max_total_ms
  claim result.is_for(notes, shift)

  // With no notes, a part is within anyone's limits in any key.
  var lowest = 2 * pitch_count, highest = -pitch_count
  for note in notes {
    (lowest, highest) = (min(lowest, note.pitch), max(highest, note.pitch))
  }

  var below = [0; table_size], above = [0; table_size]
  for row in 0..table_size / key_span {
    (low, high) = halves(notes, shift, row * key_span)
    for k in 0..key_span { below[row * key_span + k] = low[k] }
    for k in 0..key_span { above[row * key_span + k] = high[k] }
  }

  Curve { below, above, lowest: lowest + shift, highest: highest + shift }
}

// Returns none if the part has a note outside the range's limits.
pub inline fn Curve.strain(self, range: Range) -> Int? {
  if (@lowest < range.lowest) | (@highest > range.highest) { return none }
  @below[range.easy_low] + @above[range.easy_high]
}

// Every score is the plain calculation's, and there's none just when a note is out of reach.
pub proof fn scores_are_plain(curve: Curve, notes: [Note], shift: Shift, range: Range) {
  require curve.is_for(notes, shift)
  claim match curve.strain(range) {
    some(strain) =>
      is_within_limits(notes, shift, range) and strain == plain_strain(notes, shift, range)
    none => not is_within_limits(notes, shift, range)
  }

  halves_add_up(notes, shift, range)
}

// The tables also have the scores of the keys below the curve's own.
pub proof fn lower_keys_are_plain(
  curve: Curve,
  notes: [Note],
  top: Shift,
  down: Int,
  range: Range,
) {
  require curve.is_for(notes, top), 0 <= down < key_span, top - down >= -max_shift
  claim is_within_limits(notes, top - down, range)
    == (range.lowest <= curve.lowest - down and curve.highest - down <= range.highest)
  claim plain_strain(notes, top - down, range)
    == curve.below[range.easy_low + down] + curve.above[range.easy_high + down]

  halves_add_up(notes, top - down, range)
}

// A section that can reach a part is never more than its margin outside its easy range.
pub proof fn strain_is_bounded(notes: [Note], shift: Int, range: Range, margin: Int, ms: Int) {
  require is_within_limits(notes, shift, range), notes.sum(note => note.ms) <= ms
  require range.easy_low - range.lowest <= margin, range.highest - range.easy_high <= margin
  claim 0 <= plain_strain(notes, shift, range) <= ms * margin * margin

  if notes.last() is some(last) {
    strain_is_bounded(notes[..notes.size - 1], shift, range, margin, ms - last.ms)
    prove 0 <= square(semitones_outside(last.pitch + shift, range)) <= margin * margin
  }
}

proof fn halves_add_up(notes: [Note], shift: Int, range: Range) {
  claim plain_strain(notes, shift, range)
    == strain_below(notes, shift, range.easy_low) + strain_above(notes, shift, range.easy_high)
}

// No note is further than this from an end, squared.
const max_square = (table_size + max_shift) * (table_size + max_shift)

proof fn halves_fit(notes: [Note], shift: Shift, end: Int) {
  require 0 <= end < table_size
  claim 0 <= strain_below(notes, shift, end) <= max_square * notes.sum(note => note.ms)
  claim 0 <= strain_above(notes, shift, end) <= max_square * notes.sum(note => note.ms)
}

proof fn one_more_note(notes: [Note], at: Int, shift: Shift, end: Int) {
  require 0 <= at < notes.size, 0 <= end < table_size, notes.sum(note => note.ms) <= max_total_ms
  claim strain_below(notes[..at + 1], shift, end)
    == strain_below(notes[..at], shift, end)
      + strain_past(notes[at].ms, end - (notes[at].pitch + shift))
  claim strain_above(notes[..at + 1], shift, end)
    == strain_above(notes[..at], shift, end)
      + strain_past(notes[at].ms, notes[at].pitch + shift - end)
  claim 0 <= strain_below(notes[..at + 1], shift, end) <= max_square * max_total_ms
  claim 0 <= strain_above(notes[..at + 1], shift, end) <= max_square * max_total_ms

  halves_fit(notes[..at + 1], shift, end)
}
