import random
import ./choirs { Range }
import ./notes { Note, max_ms }
import ./samples
import ./songs

// Returns the best shift for a song of one note.
fn best_shift(note: Str, allowed: Str) -> Shift? {
  roster = choirs.parse("""
    choir,promised,section,singers,lowest,easy_low,easy_high,highest
    Large,0,Alto,10,50,60,65,70
    Small,0,Alto,1,68,68,70,70
    """)
  text = "song:S\nlength:1:00\ntempo:60\nkey:C\nallowed:{allowed}\npart:Alto\nnotes:{note}:1"
  versions = survey(Festival { roster, songs: songs.parse(text) }, 100_000, (take all) => all)[0]
  versions[try best_key(versions)].shift
}

test "the best key has the most singers, then the least strain, then the smallest move" {
  expect best_shift("65", "0 +3") == 3
  expect best_shift("67", "0 -1 -2") == -2
  expect best_shift("62", "-2 +1 +3") == 1
}

test "a song that nobody can reach has no best key" { expect best_shift("80", "-1 0") is none }

fn expect_lineups(festival: Festival, max_strain: Int) {
  for at, versions in survey(festival, max_strain, (take all) => all) {
    keys = festival.songs[at].shifts.size
    expect versions == List.filled_by(keys, key => Version.of_lineup(festival, at, key, max_strain))
  }
}

test "a survey has the totals of the lineups" (seed: u64, max_strain: u16) {
  var rng = random.new(seed)
  var song = samples.any_song(edit rng, "Song", max_parts: 4, max_keys: 4)
  for edit part in song.parts { part.needs = rng.between(1, 15) }
  if rng.chance(0.3) { song.shifts = [-127, -16, -1, 0, 15, 127] }
  roster = samples.any_roster(edit rng, rng.between(1, 20))
  expect_lineups(Festival { roster, songs: [song] }, max_strain)
}

test "and it does if scores or singers are too many for 32 bits" {
  var rng = random.new(1)
  (choir_count, singers, max_strain) =
    each((9, 5, (1 << 29) - 1), (9, 5, 1 << 40), (1200, 1_000_000, 0))
  var festival = samples.any_festival(edit rng, choir_count, song_count: 2)
  for edit section in festival.roster.sections {
    section.singers = singers
    section.range = Range { ..section.range, lowest: 0, highest: 127 }
  }

  for at in 0..2 {
    festival.songs[at].shifts = [0]
    for edit part in festival.songs[at].parts {
      part.notes = [Note { pitch: 60 + 3 * at, ms: max_ms }]
    }
  }

  expect_lineups(festival, max_strain)
}
