// Scores every part of a song, in every allowed key, against every section.
//
// A note's strain is its milliseconds times the square of its semitones outside the section's easy
// range. So a score is the sum of two halves: one for the notes below, which depends only on the
// range's low end, and one for those above, which depends only on its high end. Both halves are
// tabulated for all 128 pitches, and then a score takes two loads and an addition, however many
// notes there are. Each vector lane works on a different part or key.
import ./choirs { Section }
import ./notes { Note }
import ./pitch { Shift }
import ./songs { Song }

const pitch_count = 128
const lanes = 8
type Row = [Int; lanes]

// In a Row, this stands for a part that has a note outside the section's limits.
const out_of_reach = -1

// Scores fit in an Int up to this, which is far more than the day that a part may last.
const max_total_ms = 1 << 48

// How long a part stays on each pitch, in its written key.
data Profile { ms: [Int; pitch_count], lowest: Int, highest: Int }

fn Profile.of(notes: [Note]) -> Profile {
  require notes.sum(note => note.ms) <= max_total_ms

  // With no notes, a part is within anyone's limits in any key.
  var profile = Profile { ms: [0; pitch_count], lowest: 2 * pitch_count, highest: -pitch_count }
  for note in notes {
    profile.ms[note.pitch] += note.ms
    profile.lowest = min(profile.lowest, note.pitch)
    profile.highest = max(profile.highest, note.pitch)
  }

  profile
}

// A transposed profile in each lane.
data Batch {
  ms: [Row; pitch_count] = [[0; lanes]; pitch_count],
  lowest: Row = [0; lanes],
  highest: Row = [0; lanes],
}

fn Batch.load(edit self, lane: Size, profile: Profile, shift: Shift) {
  require lane < lanes

  // A note that's moved off the scale is left out of `ms`, but it puts the part out of reach.
  for pitch in 0..pitch_count { @ms[pitch][lane] = profile.ms.get(pitch - shift) else 0 }
  @lowest[lane] = profile.lowest + shift
  @highest[lane] = profile.highest + shift
}

// The running sums of ms, ms * d and ms * d * d over the notes that a sweep along the scale has
// passed, where d is a note's distance from the sweep. They can't overflow, and use `+%` only
// because a guard would keep them out of vectors.
data Sweep { time: Row = [0; lanes], distance: Row = [0; lanes], strain: Row = [0; lanes] }

// Passes the notes on this pitch, and moves on a semitone: (d + 1)² = d² + 2d + 1.
inline fn Sweep.advance(edit self, ms: Row) {
  for k in 0..lanes {
    @time[k] = @time[k] +% ms[k]
    @strain[k] = @strain[k] +% @distance[k] +% @distance[k] +% @time[k]
    @distance[k] = @distance[k] +% @time[k]
  }
}

// Returns a row of scores for each section.
simd fn Batch.score(self, sections: [Section]) -> List<Row> {
  var below = [[0; lanes]; pitch_count], upward = Sweep {}
  for pitch in 0..pitch_count {
    below[pitch] = upward.strain
    upward.advance(@ms[pitch])
  }

  var above = [[0; lanes]; pitch_count], downward = Sweep {}
  for pitch in reverse 0..pitch_count {
    above[pitch] = downward.strain
    downward.advance(@ms[pitch])
  }

  var rows = List<Row>()
  rows.reserve(sections.size)
  for section in sections {
    range = section.range
    var row = [0; lanes]
    for k in 0..lanes {
      strain = below[range.easy_low][k] +% above[range.easy_high][k]
      is_in_reach = (range.lowest <= @lowest[k]) & (@highest[k] <= range.highest)
      row[k] = if is_in_reach { strain } else { out_of_reach }
    }

    rows.push(row)
  }

  rows
}

// All of one song's scores. Lanes go through the parts in its first key, then in its second, and so
// on.
pub type Scores { part_count: Size, batches: List<List<Row>> }

pub fn Scores.of(song: Song, sections: [Section]) -> Scores {
  profiles = song.parts.map(part => Profile.of(part.notes))
  columns = song.shifts.size * profiles.size
  var batches = List<List<Row>>(), batch = Batch {}
  for first in 0..columns by lanes {
    for column in first..min(first + lanes, columns) {
      batch.load(
        column - first,
        profiles[column % profiles.size],
        song.shifts[column / profiles.size],
      )
    }

    batches.push(batch.score(sections))
  }

  Scores { part_count: profiles.size, batches }
}

// Returns none if the part has a note outside the section's limits. `key` is a position in the
// song's `shifts`.
pub fn Scores.strain(self, key: Size, part: Size, section: Size) -> Int? {
  column = key * @part_count + part
  score = @batches[column / lanes][section][column % lanes]
  if score == out_of_reach { none } else { score }
}
