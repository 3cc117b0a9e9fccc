import random
import ./choirs { Section }
import ./notes { max_ms }
import ./pitch { Key, Pitch }
import ./samples
import ./songs { Part, Song }

fn song_of(parts: [List<Note>], shifts: [Shift]) -> Song {
  Song {
    title: "Song",
    seconds: 1,
    key: Key { tonic: 0, is_minor: false },
    shifts: copy shifts,
    parts: parts.map(notes => Part { name: "Part", sung_by: [], needs: 1, notes, ms: 1000 }),
  }
}

fn section_of(lowest: Pitch, easy_low: Pitch, easy_high: Pitch, highest: Pitch) -> Section {
  range = Range { lowest, easy_low, easy_high, highest }
  Section { choir: 0, kind: 0, name: "Alto", singers: 1, range }
}

fn expect_plain_scores(song: Song, sections: [Section]) {
  for shift in song.shifts {
    for part in song.parts {
      curve = Curve.of(part.notes, shift)
      for section in sections {
        expect curve.strain(section.range) == samples.plain_strain(part.notes, shift, section.range)
      }
    }
  }
}

test "scores that were worked out by hand" {
  tune: List<Note> = [
    Note { pitch: 58, ms: 1000 },
    Note { pitch: 63, ms: 700 },
    Note { pitch: 70, ms: 500 },
  ]
  range = section_of(57, 60, 67, 70).range
  expect Curve.of(tune, -2).strain(range) is none
  expect Curve.of(tune, -1).strain(range) == 1000 * 9 + 500 * 4
  expect Curve.of(tune, 0).strain(range) == 1000 * 4 + 500 * 9
  expect Curve.of(tune, 1).strain(range) is none
}

test "scores match the plain calculation" (seed: u64) {
  var rng = random.new(seed)
  song = samples.any_song(edit rng, "Song", max_parts: 11, max_keys: 7)
  expect_plain_scores(song, samples.any_roster(edit rng, 4).sections)
}

test "scores match the plain calculation for any notes, shifts and range" (
  notes: List<Note>,
  shifts: List<Shift>,
  ends: [Pitch; 4],
) {
  rising = ends.sorted()
  expect_plain_scores(song_of([notes], shifts), [
    section_of(rising[0], rising[1], rising[2], rising[3]),
    section_of(0, rising[1], rising[2], 127),
  ])
}

test "the longest notes, at the ends of the scale and off it" {
  (low, high) = (Note { pitch: 0, ms: max_ms }, Note { pitch: 127, ms: max_ms })
  sections = [section_of(0, 0, 0, 127), section_of(0, 127, 127, 127), section_of(0, 0, 127, 127)]
  song = song_of([[low], [high], [low, high]], [0, -127, -1, 1, 127])
  expect_plain_scores(song, sections)
  expect Curve.of([high], 0).strain(sections[0].range) == 1_393_545_600_000
}

test "a pitch's time can pass 32 bits" {
  notes = List.filled(50, Note { pitch: 0, ms: max_ms })
  expect_plain_scores(song_of([notes], [0]), [section_of(0, 127, 127, 127)])
}
