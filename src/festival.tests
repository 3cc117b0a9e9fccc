import random
import ./samples

test "a name gets a warning just when it's in only one of the files" (seed: u64) {
  var rng = random.new(seed)
  var festival = samples.any_festival(edit rng, choir_count: 3, song_count: rng.between(1, 3))
  names: List<Text> = ["high", "middle", "low", "hihg", "lwo"]
  festival.roster.voices = rng.sample(names, 3)

  var in_songs = Set<Text>()
  for edit song in festival.songs {
    for edit part in song.parts {
      part.sung_by = rng.sample(names, rng.below(3))
      in_songs.extend(part.sung_by)
      if part.sung_by.is_empty() or rng.chance(0.1) { part.sung_by.push("*") }
    }
  }

  // If the songs name no section at all, then no spelling matters.
  warnings = festival.warnings()
  lone = names.filter(
    name => not in_songs.is_empty() and in_songs.has(name) != festival.roster.voices.has(name)
  )
  expect names.filter(name => warnings.any(warning => warning.contains("'{name}'"))) == lone
  expect warnings.size == lone.size
}
