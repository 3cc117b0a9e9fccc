// Scores a part against any section.
//
// A note's strain is its milliseconds times the square of its semitones outside the section's easy
// range. So a score is the sum of two halves: one for the notes below, which depends only on the
// range's low end, and one for those above, which depends only on its high end. Both halves are
// tabulated, with a pitch in each vector lane, and then a score takes two loads and an addition,
// however many notes there are.
import ./choirs { Range }
import ./notes { Note }
import ./pitch { Shift, pitch_count }

// The plain calculation, which the vector code is proved to match.
pub spec fn is_within_limits(notes: [Note], shift: Int, range: Range) -> Bool {
  every note in notes { range.lowest <= note.pitch + shift <= range.highest }
}

pub spec fn semitones_outside(pitch: Int, range: Range) -> Int {
  if pitch < range.easy_low { range.easy_low - pitch } else { max(pitch - range.easy_high, 0) }
}

pub spec fn square(n: Int) -> Int { n * n }

pub spec fn plain_strain(notes: [Note], shift: Int, range: Range) -> Int {
  notes.sum(note => note.ms * square(semitones_outside(note.pitch + shift, range)))
}

spec fn strain_below(notes: [Note], shift: Int, end: Int) -> Int {
  notes.sum(note => note.ms * square(max(end - (note.pitch + shift), 0)))
}

spec fn strain_above(notes: [Note], shift: Int, end: Int) -> Int {
  notes.sum(note => note.ms * square(max(note.pitch + shift - end, 0)))
}

// Moving a part down is the same as moving a range up. So the tables go on past the highest pitch,
// and this many items in a row are the halves of a score in as many keys, each a semitone lower.
pub const key_span = 16
pub const table_size = pitch_count + key_span

// Scores fit in an Int up to this, which is far more than the day that a part may last.
const max_total_ms = 1 << 46

// One part in one key.
pub type Curve {
  pub readonly below: [Int; table_size],
  pub readonly above: [Int; table_size],
  pub readonly lowest: Int,
  pub readonly highest: Int,
}

spec fn are_ends(notes: [Note], lowest: Int, highest: Int) -> Bool {
  (every note in notes { lowest <= note.pitch <= highest })
    and (lowest == 2 * pitch_count or any note in notes { note.pitch == lowest })
    and (highest == -pitch_count or any note in notes { note.pitch == highest })
}

pub spec fn Curve.is_for(self, notes: [Note], shift: Int) -> Bool {
  are_ends(notes, @lowest - shift, @highest - shift) and every end in 0..table_size {
    @below[end] == strain_below(notes, shift, end)
      and @above[end] == strain_above(notes, shift, end)
  }
}

// Returns both halves for the ends from `first` on. The sums can't overflow, and use `+%` only
// because a guard would keep them out of vectors.
inline fn halves(notes: [Note], shift: Shift, first: Size) -> ([Int; key_span], [Int; key_span]) {
  require first <= pitch_count
  proved require notes.sum(note => note.ms) <= max_total_ms
  tested claim every k in 0..key_span {
    result.0[k] == strain_below(notes, shift, first + k)
      and result.1[k] == strain_above(notes, shift, first + k)
  }

  var below = [0; key_span], above = [0; key_span]
  for note in notes {
    (ms, start) = (note.ms, first - (note.pitch + shift))
    for k in 0..key_span {
      distance = start + k
      strain = ms * (distance * distance)
      below[k] = below[k] +% if distance > 0 { strain } else { 0 }
      above[k] = above[k] +% if distance > 0 { 0 } else { strain }
    }
  }

  (below, above)
}

pub simd fn Curve.of(notes: [Note], shift: Shift) -> Curve {
  require notes.sum(note => note.ms) <= max_total_ms
  tested claim result.is_for(notes, shift)

  // With no notes, a part is within anyone's limits in any key.
  var lowest = 2 * pitch_count, highest = -pitch_count
  for note in notes {
    (lowest, highest) = (min(lowest, note.pitch), max(highest, note.pitch))
  }

  var below = [0; table_size], above = [0; table_size]
  for row in 0..table_size / key_span {
    (low, high) = halves(notes, shift, row * key_span)
    for k in 0..key_span { below[row * key_span + k] = low[k] }
    for k in 0..key_span { above[row * key_span + k] = high[k] }
  }

  Curve { below, above, lowest: lowest + shift, highest: highest + shift }
}

// Returns none if the part has a note outside the range's limits.
pub inline fn Curve.strain(self, range: Range) -> Int? {
  if (@lowest < range.lowest) | (@highest > range.highest) { return none }
  @below[range.easy_low] + @above[range.easy_high]
}

// Every score is the plain calculation's, and there's none just when a note is out of reach.
pub proof fn scores_are_plain(curve: Curve, notes: [Note], shift: Shift, range: Range) {
  require curve.is_for(notes, shift)
  claim match curve.strain(range) {
    some(strain) =>
      is_within_limits(notes, shift, range) and strain == plain_strain(notes, shift, range)
    none => not is_within_limits(notes, shift, range)
  }

  halves_add_up(notes, shift, range)
}

proof fn halves_add_up(notes: [Note], shift: Int, range: Range) {
  claim plain_strain(notes, shift, range)
    == strain_below(notes, shift, range.easy_low) + strain_above(notes, shift, range.easy_high)
}
