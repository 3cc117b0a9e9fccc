// Scores every part of a song, in every allowed key, against every section.
//
// A note's strain is its milliseconds times the square of its semitones outside the section's easy
// range. So a score is the sum of two halves: one for the notes below, which depends only on the
// range's low end, and one for those above, which depends only on its high end. Both halves are
// tabulated for all 128 pitches, and then a score takes two loads and an addition, however many
// notes there are. Each vector lane works on a different part or key.
part proofs/strain

import ./choirs { Range, Section }
import ./notes { Note }
import ./pitch { Shift }
import ./songs { Song }

// The plain calculation, which the vector code is proved to match.
pub spec fn is_within_limits(notes: [Note], shift: Int, range: Range) -> Bool {
  every note in notes { range.lowest <= note.pitch + shift <= range.highest }
}

pub spec fn semitones_outside(pitch: Int, range: Range) -> Int {
  if pitch < range.easy_low { range.easy_low - pitch } else { max(pitch - range.easy_high, 0) }
}

pub spec fn square(n: Int) -> Int { n * n }

pub spec fn plain_strain(notes: [Note], shift: Int, range: Range) -> Int {
  notes.sum(note => note.ms * square(semitones_outside(note.pitch + shift, range)))
}

const pitch_count = 128
const lanes = 8
type Row = [Int; lanes]

// In a Row, this stands for a part that has a note outside the section's limits.
const out_of_reach = -1

// Scores fit in an Int up to this, which is far more than the day that a part may last.
const max_total_ms = 1 << 46

// How long a part stays on each pitch, in its written key.
data Profile { ms: [Int; pitch_count], lowest: Int, highest: Int }

fn Profile.of(notes: [Note]) -> Profile {
  require notes.sum(note => note.ms) <= max_total_ms
  claim result.describes(notes)

  // With no notes, a part is within anyone's limits in any key.
  var profile = Profile { ms: [0; pitch_count], lowest: 2 * pitch_count, highest: -pitch_count }
  for note in notes {
    profile.ms[note.pitch] += note.ms
    profile.lowest = min(profile.lowest, note.pitch)
    profile.highest = max(profile.highest, note.pitch)
  }

  profile
}

// A transposed profile in each lane.
data Batch { ms: [Row; pitch_count], lowest: Row, highest: Row }

// Takes a batch of the song's columns. Lanes past the last column repeat it.
fn Batch.of(song: Song, profiles: [Profile], first: Size) -> Batch {
  proved require are_profiles_of(song, profiles) and first < column_count(song)
  claim every k in 0..lanes { result.holds(k, line_in(song, first + k)) }

  var batch = Batch { ms: [[0; lanes]; pitch_count], lowest: [0; lanes], highest: [0; lanes] }
  for lane in 0..lanes {
    column = min(first + lane, song.shifts.size * song.parts.size - 1)
    spec line = line_in(song, first + lane)
    batch.load(
      lane,
      profiles[column % song.parts.size],
      song.shifts[column / song.parts.size],
      proof_only(line),
    )
  }

  batch
}

fn Batch.load(edit self, lane: Size, profile: Profile, shift: Shift, line: ProofOnly<Line>) {
  require lane < lanes
  proved require profile.describes(line.notes) and shift == line.shift
  claim @holds(lane, line)
  claim every k in 0..lane {
    @lowest[k] == (old @lowest)[k]
      and @highest[k] == (old @highest)[k]
      and every pitch in 0..pitch_count { @ms[pitch][k] == (old @ms)[pitch][k] }
  }

  // A note that's moved off the scale is left out of `ms`, but it puts the part out of reach.
  for pitch in 0..pitch_count { @ms[pitch][lane] = profile.ms.get(pitch - shift) else 0 }

  @lowest[lane] = profile.lowest + shift
  @highest[lane] = profile.highest + shift
}

// The running sums of ms, ms * d and ms * d * d over the notes that a sweep along the scale has
// passed, where d is a note's distance from the sweep. They can't overflow, and use `+%` only
// because a guard would keep them out of vectors.
data Sweep { time: Row = [0; lanes], distance: Row = [0; lanes], strain: Row = [0; lanes] }

// Passes the notes on this pitch, and moves on a semitone: (d + 1)² = d² + 2d + 1.
inline fn Sweep.advance(edit self, ms: Row) {
  claim every k in 0..lanes {
    @time[k] == (old @time)[k] +% ms[k]
      and @distance[k] == (old @distance)[k] +% @time[k]
      and @strain[k] == (old @strain)[k] +% (old @distance)[k] +% (old @distance)[k] +% @time[k]
  }

  for k in 0..lanes {
    @time[k] = @time[k] +% ms[k]
    @strain[k] = @strain[k] +% @distance[k] +% @distance[k] +% @time[k]
    @distance[k] = @distance[k] +% @time[k]
  }
}

// For each pitch, returns the strain from the notes below it, or above it if `is_down`.
inline fn Batch.tabulate(self, is_down: Bool, lines: ProofOnly<List<Line>>) -> [Row; pitch_count] {
  proved require @holds_all(lines)
  claim every pitch in 0..pitch_count {
    every k in 0..lanes {
      result[pitch][k]
        == strain_behind(lines[k].notes, lines[k].shift, is_down, steps_to(pitch, is_down))
    }
  }

  var table = [[0; lanes]; pitch_count], sweep = Sweep {}
  prove every k in 0..lanes { sweep.is_at(k, lines[k], is_down, 0) } by {
    sweep_starts(lines[k].notes, lines[k].shift, is_down)
  }

  for steps in 0..pitch_count {
    invariant every k in 0..lanes { sweep.is_at(k, lines[k], is_down, steps) }
    invariant every pitch in 0..pitch_count {
      every k in 0..lanes {
        if steps_to(pitch, is_down) < steps {
          table[pitch][k]
            == strain_behind(lines[k].notes, lines[k].shift, is_down, steps_to(pitch, is_down))
        }
      }
    }

    pitch = if is_down { pitch_count - 1 - steps } else { steps }
    table[pitch] = sweep.strain
    sweep.advance(@ms[pitch])
    prove every k in 0..lanes { sweep.is_at(k, lines[k], is_down, steps + 1) } by {
      sweep_steps(lines[k].notes, lines[k].shift, is_down, steps)
      sweep_fits(lines[k].notes, lines[k].shift, is_down, steps)
      sweep_fits(lines[k].notes, lines[k].shift, is_down, steps + 1)
    }
  }

  table
}

// Returns a row of scores for each section.
simd fn Batch.score(self, sections: [Section], lines: ProofOnly<List<Line>>) -> List<Row> {
  proved require @holds_all(lines)
  claim are_scores(result, lines, sections)

  below = @tabulate(is_down: false, lines)
  above = @tabulate(is_down: true, lines)
  var rows = List<Row>()
  rows.reserve(sections.size)
  for at, section in sections {
    invariant every s in 0..at {
      every k in 0..lanes { rows[s][k] == lines[k].score(sections[s].range) }
    }

    range = section.range
    var row = [0; lanes]
    for k in 0..lanes {
      invariant every done in 0..k { row[done] == lines[done].score(range) }

      proof halves_add_up(lines[k].notes, lines[k].shift, range)
      proof sweep_fits(lines[k].notes, lines[k].shift, false, range.easy_low)
      proof sweep_fits(lines[k].notes, lines[k].shift, true, pitch_count - 1 - range.easy_high)
      strain = below[range.easy_low][k] +% above[range.easy_high][k]
      is_in_reach = (range.lowest <= @lowest[k]) & (@highest[k] <= range.highest)
      row[k] = if is_in_reach { strain } else { out_of_reach }
    }

    rows.push(row)
  }

  rows
}

// All of one song's scores. Columns go through the parts in its first key, then in its second, and
// so on, and each batch has a lane for each of its columns.
pub type Scores { part_count: Size, batches: List<List<Row>> }

pub spec fn Scores.are_for(self, song: Song, sections: [Section]) -> Bool {
  @part_count == song.parts.size
    and @batches.size * lanes >= column_count(song)
    and every b, rows in @batches { are_scores(rows, lines_from(song, b * lanes), sections) }
}

pub fn Scores.of(song: Song, sections: [Section]) -> Scores {
  claim result.are_for(song, sections)

  var profiles = List<Profile>()
  for part in song.parts {
    // allow(slow-guard): it adds one pass over the notes for each song, and not for each section.
    profiles.push(Profile.of(part.notes))
  }

  var batches = List<List<Row>>()
  while batches.size * lanes < song.shifts.size * song.parts.size {
    first = batches.size * lanes
    batches.push(
      Batch.of(song, profiles, first).score(sections, proof_only(lines_from(song, first)))
    )
  }

  Scores { part_count: song.parts.size, batches }
}

// Returns none if the part has a note outside the section's limits. `key` is a position in the
// song's `shifts`.
pub fn Scores.strain(self, key: Size, part: Size, section: Size) -> Int? {
  column = key * @part_count + part
  score = @batches[column / lanes][section][column % lanes]
  if score == out_of_reach { none } else { score }
}

// Every score is the plain calculation's, and there's none just when a note is out of reach.
pub proof fn scores_are_plain(
  scores: Scores,
  song: Song,
  sections: [Section],
  key: Size,
  part: Size,
  section: Size,
) {
  require scores.are_for(song, sections)
  require key < song.shifts.size, part < song.parts.size, section < sections.size
  claim match scores.strain(key, part, section) {
    some(strain) => is_within_limits(
      song.parts[part].notes,
      song.shifts[key],
      sections[section].range,
    ) and strain == plain_strain(song.parts[part].notes, song.shifts[key], sections[section].range)
    none => not is_within_limits(song.parts[part].notes, song.shifts[key], sections[section].range)
  }

  column_is_found(song.shifts.size, song.parts.size, key, part)
  strain_is_not_negative(song.parts[part].notes, song.shifts[key], sections[section].range)
}
