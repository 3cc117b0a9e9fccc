// The output that's meant for people to read.
import unicode
import ./festival { Festival }
import ./songs { Song }
import ./survey { Version }

fn clock(seconds: Int) -> Text {
  (hours, minutes, rest) = (seconds / 3600, seconds / 60 % 60, (seconds % 60).zero_pad(2))
  if hours == 0 { "{minutes}:{rest}" } else { "{hours}:{minutes.zero_pad(2)}:{rest}" }
}

fn indented(text: Str) -> Text { text.lines().map(line => "  {line.trim_end()}\n").join("") }

fn key_table(song: Song, versions: [Version]) -> Text {
  best = survey.best_key(versions)
  var heading: List<Text> = ["Key", "Choirs", "Singers", "Strain"]
  for part in song.parts { heading.push(part.name) }
  var alignments = List.filled(heading.size, unicode.Align.right)
  var rows: List<List<Text>> = [heading]
  alignments[0] = :left

  for version in versions {
    var row: List<Text> = [
      song.key.label_after(version.shift),
      "{version.choirs.count()}",
      "{version.singers}",
      "{version.strain}",
    ]
    for voices in version.voices { row.push("{voices}") }
    if version.thin_part is some(thin) {
      row.push("{song.parts[thin].name} needs {song.parts[thin].needs}")
    } else if best == version.key {
      row.push("best")
    }

    rows.push(row)
  }

  unicode.format_table(rows, alignments)
}

// Compares each song's keys.
pub fn keys(festival: Festival, versions: [List<Version>]) -> Text {
  var tables = List<Text>()
  for at, song in festival.songs {
    tables.push("{song.title}, {clock(song.seconds)}\n{indented(key_table(song, versions[at]))}")
  }

  tables.join("\n")
}
