// Why the vector code's scores are those of the plain calculation.
part of strain

// A part in a key, which is what one lane works on.
data Line { notes: List<Note>, shift: Shift }

spec fn Line.score(self, range: Range) -> Int {
  if is_within_limits(@notes, @shift, range) {
    plain_strain(@notes, @shift, range)
  } else {
    out_of_reach
  }
}

spec fn are_scores(rows: [Row], lines: [Line], sections: [Section]) -> Bool {
  rows.size == sections.size and lines.size == lanes and every s, section in sections {
    every k in 0..lanes { rows[s][k] == lines[k].score(section.range) }
  }
}

// ## Columns

spec fn column_count(song: Song) -> Int { song.shifts.size * song.parts.size }

spec fn line_in(song: Song, column: Int) -> Line {
  at = min(column, column_count(song) - 1)
  if at < 0 { return Line { notes: [], shift: 0 } }
  Line { notes: song.parts[at % song.parts.size].notes, shift: song.shifts[at / song.parts.size] }
}

spec fn lines_from(song: Song, first: Int) -> [Line] {
  range_list(0, lanes).map(k => line_in(song, first + k))
}

proof fn column_is_found(keys: Int, parts: Int, key: Int, part: Int) {
  require 0 <= key < keys, 0 <= part < parts
  claim 0 <= key * parts + part < keys * parts
  claim (key * parts + part) / parts == key and (key * parts + part) % parts == part
}

// ## Profiles

spec fn time_on(notes: [Note], pitch: Int) -> Int {
  notes.sum(note => if note.pitch == pitch { note.ms } else { 0 })
}

spec fn are_ends(notes: [Note], lowest: Int, highest: Int) -> Bool {
  (every note in notes { lowest <= note.pitch <= highest })
    and (lowest == 2 * pitch_count or any note in notes { note.pitch == lowest })
    and (highest == -pitch_count or any note in notes { note.pitch == highest })
}

spec fn Profile.describes_times(self, notes: [Note]) -> Bool {
  every pitch in 0..pitch_count { @ms[pitch] == time_on(notes, pitch) }
}

spec fn Profile.describes(self, notes: [Note]) -> Bool {
  notes.sum(note => note.ms) <= max_total_ms
    and @describes_times(notes)
    and are_ends(notes, @lowest, @highest)
}

spec fn are_profiles_of(song: Song, profiles: [Profile]) -> Bool {
  profiles.size == song.parts.size
    and every p, part in song.parts { profiles[p].describes(part.notes) }
}

spec fn Batch.holds(self, k: Int, line: Line) -> Bool {
  0 <= k < lanes
    and line.notes.sum(note => note.ms) <= max_total_ms
    and are_ends(line.notes, @lowest[k] - line.shift, @highest[k] - line.shift)
    and every pitch in 0..pitch_count { @ms[pitch][k] == time_on(line.notes, pitch - line.shift) }
}

spec fn Batch.holds_all(self, lines: [Line]) -> Bool {
  lines.size == lanes and every k in 0..lanes { @holds(k, lines[k]) }
}

// ## Sweeps

spec fn steps_to(pitch: Int, is_down: Bool) -> Int {
  if is_down { pitch_count - 1 - pitch } else { pitch }
}

// How far a sweep has gone past a pitch, or 0 if it hasn't passed it.
spec fn behind(pitch: Int, is_down: Bool, steps: Int) -> Int {
  if 0 <= steps_to(pitch, is_down) < steps { steps - steps_to(pitch, is_down) } else { 0 }
}

spec fn time_behind(notes: [Note], shift: Int, is_down: Bool, steps: Int) -> Int {
  notes.sum(note => if behind(note.pitch + shift, is_down, steps) > 0 { note.ms } else { 0 })
}

spec fn distance_behind(notes: [Note], shift: Int, is_down: Bool, steps: Int) -> Int {
  notes.sum(note => note.ms * behind(note.pitch + shift, is_down, steps))
}

spec fn strain_behind(notes: [Note], shift: Int, is_down: Bool, steps: Int) -> Int {
  notes.sum(note => note.ms * square(behind(note.pitch + shift, is_down, steps)))
}

spec fn Sweep.is_at(self, k: Int, line: Line, is_down: Bool, steps: Int) -> Bool {
  0 <= k < lanes
    and @time[k] == time_behind(line.notes, line.shift, is_down, steps)
    and @distance[k] == distance_behind(line.notes, line.shift, is_down, steps)
    and @strain[k] == strain_behind(line.notes, line.shift, is_down, steps)
}

proof fn sweep_starts(notes: [Note], shift: Int, is_down: Bool) {
  claim time_behind(notes, shift, is_down, 0) == 0
  claim distance_behind(notes, shift, is_down, 0) == 0
  claim strain_behind(notes, shift, is_down, 0) == 0
}

proof fn sweep_steps(notes: [Note], shift: Int, is_down: Bool, steps: Int) {
  require steps >= 0
  claim time_behind(notes, shift, is_down, steps + 1)
    == time_behind(notes, shift, is_down, steps) + time_on(notes, steps_to(steps, is_down) - shift)
  claim distance_behind(notes, shift, is_down, steps + 1)
    == distance_behind(notes, shift, is_down, steps) + time_behind(notes, shift, is_down, steps + 1)
  claim strain_behind(notes, shift, is_down, steps + 1)
    == strain_behind(notes, shift, is_down, steps)
      + 2 * distance_behind(notes, shift, is_down, steps)
      + time_behind(notes, shift, is_down, steps + 1)
}

proof fn sweep_fits(notes: [Note], shift: Int, is_down: Bool, steps: Int) {
  require 0 <= steps <= pitch_count
  claim 0 <= time_behind(notes, shift, is_down, steps) <= notes.sum(note => note.ms)
  claim 0 <= distance_behind(notes, shift, is_down, steps) <= 128 * notes.sum(note => note.ms)
  claim 0 <= strain_behind(notes, shift, is_down, steps) <= 16_384 * notes.sum(note => note.ms)
}

proof fn halves_add_up(notes: [Note], shift: Int, range: Range) {
  claim if is_within_limits(notes, shift, range) {
    plain_strain(notes, shift, range)
      == strain_behind(notes, shift, false, range.easy_low)
        + strain_behind(notes, shift, true, pitch_count - 1 - range.easy_high)
  }
}

proof fn strain_is_not_negative(notes: [Note], shift: Int, range: Range) {
  claim plain_strain(notes, shift, range) >= 0
}
