// The output that's meant for people to read.
import unicode
import ./bits
import ./choirs { Roster }
import ./festival { Festival }
import ./lineup { Rest }
import ./program { Piece, Program, Shortfall }
import ./songs { Song }
import ./survey { Version }

fn clock(seconds: Int) -> Text {
  (hours, minutes, rest) = (seconds / 3600, seconds / 60 % 60, (seconds % 60).zero_pad(2))
  if hours == 0 { "{minutes}:{rest}" } else { "{hours}:{minutes.zero_pad(2)}:{rest}" }
}

fn indented(text: Str) -> Text { text.lines().map(line => "  {line.trim_end()}\n").join("") }

fn key_table(song: Song, versions: [Version]) -> Text {
  best = survey.best_key(versions)
  var heading: List<Text> = ["Key", "Choirs", "Singers", "Strain"]
  for part in song.parts { heading.push(part.name) }
  var alignments = List.filled(heading.size, unicode.Align.right)
  var rows: List<List<Text>> = [heading]
  alignments[0] = :left

  for version in versions {
    var row: List<Text> = [
      song.key.label_after(version.shift),
      "{bits.count(version.choirs)}",
      "{version.singers}",
      "{version.strain}",
    ]
    for voices in version.voices { row.push("{voices}") }
    if version.thin_part is some(thin) {
      row.push("{song.parts[thin].name} needs {song.parts[thin].needs}")
    } else if best == version.key {
      row.push("best")
    }

    rows.push(row)
  }

  unicode.format_table(rows, alignments)
}

// Compares each song's keys.
pub fn keys(festival: Festival, max_strain: Int) -> Text {
  tables = survey.survey(festival, max_strain, (take versions) => {
    song = festival.songs[versions[0].song]
    "{song.title}, {clock(song.seconds)}\n{indented(key_table(song, versions))}"
  })

  tables.join("\n")
}

fn reason_to_rest(rest: Rest, roster: Roster) -> Text {
  match rest {
    :not_called => "no part is for its sections"
    :out_of_reach(section) => "out of reach for its {roster.sections[section].name}"
    :strained(section) => "too much strain for its {roster.sections[section].name}"
  }
}

fn piece_text(festival: Festival, piece: Piece) -> Text {
  song = festival.songs[piece.song]
  lineup = piece.lineup
  var parts = List<Text>(), resting = List<List<Text>>()
  for at, part in song.parts { parts.push("{part.name}: {lineup.voices[at]}") }
  for at, choir in festival.roster.choirs {
    if lineup.rests[at] is some(rest) {
      resting.push([choir.name, reason_to_rest(rest, festival.roster)])
    }
  }

  choirs = (festival.roster.choirs.size - resting.size).with_noun("choir", "choirs")
  singers = lineup.singers().with_noun("singer", "singers")
  var details = "{singers} from {choirs}, with a strain of {lineup.strain()}\n{parts.join(", ")}\n"
  details.add(
    if resting.is_empty() { "No choir rests." } else { titled_table("Resting:", resting) }
  )
  key = song.key.label_after(song.shifts[lineup.key])
  "{song.title} in {key}, {clock(song.seconds)}\n{indented(details)}"
}

fn titled_table(title: Str, rows: [List<Text>]) -> Text {
  "{title}\n{indented(unicode.format_table(rows, []))}"
}

fn left_out_rows(
  festival: Festival,
  versions: [List<Version>],
  program: Program,
) -> List<List<Text>> {
  chosen = Set.of(program.pieces.map(piece => piece.song))
  var rows = List<List<Text>>()
  for at, song in festival.songs {
    if chosen.has(at) { continue }
    is_singable = versions[at].any(version => version.is_singable())
    reason = if is_singable {
      "no time for it"
    } else {
      "too few voices on a part, in every allowed key"
    }

    rows.push([song.title, reason])
  }

  rows
}

// The songs within a choir's reach tell the committee whether more time could help it.
fn shortfall_row(festival: Festival, short: Shortfall, in_reach: Int) -> List<Text> {
  choir = festival.roster.choirs[short.choir]
  [
    choir.name,
    "sings {short.sings} of {choir.promised} promised",
    "{in_reach.with_noun("song is", "songs are")} within its reach",
  ]
}

pub fn plan(festival: Festival, versions: [List<Version>], program: Program, limit: Size) -> Text {
  songs = program.pieces.size.with_noun("song", "songs")
  quality = if program.is_best { "The best program" } else { "The best program that was found" }
  var blocks: List<Text> = [
    "{quality} has {songs}, and takes {clock(program.seconds)} of {clock(limit)}.\n",
  ]
  for at, piece in program.pieces { blocks.push("{at + 1}. {piece_text(festival, piece)}") }

  left_out = left_out_rows(festival, versions, program)
  if not left_out.is_empty() { blocks.push(titled_table("Songs left out:", left_out)) }

  in_reach = survey.songs_in_reach(versions, festival.roster.choirs.size)
  short = program.shortfalls.map(choir => shortfall_row(festival, choir, in_reach.get(choir.choir)))
  blocks.push(
    if short.is_empty() {
      "Every choir sings as many songs as it was promised.\n"
    } else {
      titled_table("Choirs below their promise:", short)
    }
  )
  blocks.join("\n")
}
