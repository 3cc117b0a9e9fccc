// The committee's two files together.
import ./choirs { Roster }
import ./songs { Song }
import ./times { clock }

pub data Festival { roster: Roster, songs: List<Song> }

pub fn Festival.warnings(self) -> List<Text> {
  @name_warnings() + @alike_warnings() + @songs.filter_map(song => length_warning(song))
}

// One name is the other, a space, and something more. No name ends in a space.
fn are_alike(a: Str, b: Str) -> Bool {
  (shorter, longer) = if a.size < b.size { (a, b) } else { (b, a) }
  longer.get(shorter.size) == ' ' and longer.starts_with(shorter)
}

// Returns the first name that the song calls for that's like this one.
fn first_alike(song: Song, kind: Str) -> Str? {
  for part in song.parts {
    if part.sung_by.first_where(name => are_alike(name, kind)) is some(name) { return name }
  }

  none
}

// Lists the sections that sit out a song, though their names suggest that it's for them too.
fn Festival.alike_warnings(self) -> List<Text> {
  // Names that are alike start with the same word, so other sections needn't be tried in each song.
  var first_words = Set<Str>(), warnings = List<Text>()
  for song in @songs {
    for part in song.parts {
      for name in part.sung_by { first_words.add(name.cut(' ').0) }
    }
  }

  kinds = @roster.kinds.filter(kind => first_words.has(kind.cut(' ').0))
  for song in @songs {
    for kind in kinds {
      name = first_alike(song, kind) else continue
      if not song.parts.any(part => part.calls_for(kind)) {
        warnings.push("{song.title} calls for '{name}', but not for '{kind}' sections")
      }
    }
  }

  warnings
}

fn length_warning(song: Song) -> Text? {
  part = song.parts[try song.unfinished_part()]
  (length, written) = (clock(song.seconds), clock(part.ms / 1000))
  "{song.title} lasts {length}, but its part {part.name} is written out for only {written}"
}

// Lists the names of sections that are in only one of the files, and so may be misspelled.
fn Festival.name_warnings(self) -> List<Text> {
  var warnings = List<Text>(), named = Set<Text>()
  for song in @songs {
    for part in song.parts { named.extend(part.sung_by) }
  }

  // If every part is for every section, no spelling matters.
  if named.all(name => name == songs.any_kind) { return warnings }

  for kind in @roster.kinds {
    if named.has(kind) { continue }
    if named.has(songs.any_kind) {
      warnings.push("no part names '{kind}' sections, so they only sing parts that are for all")
    } else {
      warnings.push("no part is sung by '{kind}' sections")
    }
  }

  var seen = Set.of(@roster.kinds)
  for song in @songs {
    for part in song.parts {
      for kind in part.sung_by {
        if kind != songs.any_kind and seen.add(kind) {
          warnings.push("no choir has a '{kind}' section, which {song.title} calls for")
        }
      }
    }
  }

  warnings
}
