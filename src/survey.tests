import ./choirs
import ./songs

// Returns the best shift for a song of one note.
fn best_shift(note: Str, allowed: Str) -> Shift? {
  roster = choirs.parse("""
    choir,promised,section,singers,lowest,easy_low,easy_high,highest
    Large,0,Alto,10,50,60,65,70
    Small,0,Alto,1,68,68,70,70
    """)
  text = "song:S\nlength:1:00\ntempo:60\nkey:C\nallowed:{allowed}\npart:Alto\nnotes:{note}:1"
  versions = survey(Festival { roster, songs: songs.parse(text) }, 100_000)[0]
  versions[try best_key(versions)].shift
}

test "the best key has the most singers, then the least strain, then the smallest move" {
  expect best_shift("65", "0 +3") == 3
  expect best_shift("67", "0 -1 -2") == -2
  expect best_shift("62", "-2 +1 +3") == 1
}

test "a song that nobody can reach has no best key" { expect best_shift("80", "-1 0") is none }
