// The reports are compared with plain versions, which leave their tables to the unicode library.
import random
import ./lineup { Lineup, Rest }
import ./samples

fn indented(text: Str) -> Text { text.lines().map(line => "  {line.trim_end()}\n").join("") }

fn plain_key_table(song: Song, versions: [Version]) -> Text {
  best = survey.best_key(versions)
  var heading: List<Text> = ["Key", "Choirs", "Singers", "Strain"]
  for part in song.parts { heading.push(part.name) }
  var alignments = List.filled(heading.size, unicode.Align.right)
  var rows: List<List<Text>> = [heading]
  alignments[0] = :left

  for version in versions {
    var row: List<Text> = [
      samples.plain_key_label(song, version.shift),
      "{bits.count(version.choirs)}",
      "{version.singers}",
      "{version.strain}",
    ]
    for voices in version.voices { row.push("{voices}") }
    if version.thin_part is some(thin) {
      doubt = if version.is_in_doubt { ", which another seating might meet" } else { "" }
      row.push("{song.parts[thin].name} needs {song.parts[thin].needs}{doubt}")
    } else if best == version.key {
      row.push("best")
    }

    rows.push(row)
  }

  unicode.format_table(rows, alignments)
}

// Compares each song's keys.
fn plain_keys(festival: Festival, versions: [List<Version>]) -> Text {
  var tables = List<Text>()
  for at, song in festival.songs {
    tables.push(
      "{song.title}, {clock(song.seconds)}\n{indented(plain_key_table(song, versions[at]))}"
    )
  }

  tables.join("\n")
}

fn reason_to_rest(rest: Rest, roster: Roster) -> Text {
  match rest {
    :not_called => "no part is for its sections"
    :out_of_reach(section) => "out of reach for its {roster.sections[section].name}"
    :strained(section) => "too much strain for its {roster.sections[section].name}"
  }
}

fn piece_text(festival: Festival, piece: Version, max_rows: Int?) -> Text {
  song = festival.songs[piece.song]
  lineup = Lineup.of(song, piece.key, festival.roster, 8000)
  audition = Audition(song, song.shifts[piece.key], festival.roster, 8000)
  sections = festival.roster.sections_by_choir()
  var parts = List<Text>(), resting = List<List<Text>>()
  for at, part in song.parts { parts.push("{part.name}: {lineup.voices[at]}") }
  for at, choir in festival.roster.choirs {
    if audition.rest(at, sections[at]) is some(rest) {
      resting.push([choir.name, reason_to_rest(rest, festival.roster)])
    }
  }

  choirs = (festival.roster.choirs.size - resting.size).with_noun("choir", "choirs")
  singers = lineup.singers().with_noun("singer", "singers")
  var details = "{singers} from {choirs}, with a strain of {lineup.strain()}\n{parts.join(", ")}\n"
  details.add(
    if resting.is_empty() { "No choir rests." } else { short_table("Resting:", resting, max_rows) }
  )
  key = samples.plain_key_label(song, song.shifts[lineup.key])
  "{song.title} in {key}, {clock(song.seconds)}\n{indented(details)}"
}

fn titled_table(title: Str, rows: [List<Text>]) -> Text {
  "{title}\n{indented(unicode.format_table(rows, []))}"
}

fn short_table(title: Str, rows: [List<Text>], max_rows: Int?) -> Text {
  if max_rows is some(n) and rows.size > n {
    "{titled_table(title, rows[..n])}  and {rows[n..].size.with_commas()} more\n"
  } else {
    titled_table(title, rows)
  }
}

fn left_out_rows(
  festival: Festival,
  versions: [List<Version>],
  program: Program,
) -> List<List<Text>> {
  chosen = Set.of(program.pieces.map(piece => piece.song))
  var rows = List<List<Text>>()
  for at, song in festival.songs {
    if chosen.has(at) { continue }
    is_singable = versions[at].any(version => version.is_singable())
    reason = if is_singable {
      "no time for it"
    } else if versions[at].any(version => version.is_in_doubt) {
      "no key is known to have enough voices"
    } else {
      "too few voices on a part, in every allowed key"
    }

    rows.push([song.title, reason])
  }

  rows
}

fn doubt_rows(festival: Festival, versions: [List<Version>]) -> List<List<Text>> {
  var rows = List<List<Text>>()
  for at, song in festival.songs {
    keys = versions[at]
      .filter(version => version.is_in_doubt)
      .map(version => samples.plain_key_label(song, song.shifts[version.key]))
    if not keys.is_empty() { rows.push(["{song.title} in {keys.join(", ")}"]) }
  }

  rows
}

// The songs within a choir's reach tell the committee whether more time could help it.
fn shortfall_row(festival: Festival, versions: [List<Version>], short: Shortfall) -> List<Text> {
  choir = festival.roster.choirs[short.choir]
  in_reach =
    versions.count(keys => keys.any(key => key.is_singable() and bits.has(key.choirs, short.choir)))
  [
    choir.name,
    "sings {short.sings} of {choir.promised} promised",
    "{in_reach.with_noun("song is", "songs are")} within its reach",
  ]
}

fn plain_plan(
  festival: Festival,
  versions: [List<Version>],
  program: Program,
  limit: Size,
  max_rows: Int?,
) -> Text {
  songs = program.pieces.size.with_noun("song", "songs")
  quality = if program.is_best { "The best program" } else { "The best program that was found" }
  var blocks: List<Text> = [
    "{quality} has {songs}, and takes {clock(program.schedule.seconds)} of {clock(limit)}.\n",
  ]
  for at, piece in program.pieces {
    blocks.push("{at + 1}. {piece_text(festival, piece, max_rows)}")
  }

  left_out = left_out_rows(festival, versions, program)
  if not left_out.is_empty() {
    blocks.push(short_table("Songs left out:", left_out, max_rows))
  }

  doubts = doubt_rows(festival, versions)
  if not doubts.is_empty() {
    blocks.push(
      titled_table("Keys that weren't used, though another seating might meet their needs:", doubts)
    )
  }

  short = program.shortfalls.map(shortfall => shortfall_row(festival, versions, shortfall))
  blocks.push(
    if short.is_empty() {
      "Every choir sings as many songs as it was promised.\n"
    } else {
      titled_table("Choirs below their promise:", short)
    }
  )
  blocks.join("\n")
}

// No list in these festivals has more than six rows.
const row_limits: List<RowLimit?> = [none, 1, 2, 3, 4, 5, 6]

const names: List<Text> = [
  "A",
  "Jõgeva Lastekoor",
  "日本",
  "e\u{301}",
  "\u{feff}B",
  "Long ".repeat(30) + "name",
]

test "the reports are the plain ones, whatever the names" (seed: u64, limit: u8) {
  var rng = random.new(seed)
  var festival = samples.any_festival(edit rng, choir_count: 6, song_count: 4)
  for edit choir in festival.roster.choirs {
    (choir.name, choir.promised) = (names[rng.below(names.size)], choir.promised * rng.below(5))
  }

  for edit section in festival.roster.sections { section.name = names[rng.below(names.size)] }
  for edit song in festival.songs {
    song.title = names[rng.below(names.size)]
    for edit part in song.parts { part.name = names[rng.below(names.size)] }
  }

  for edit song in festival.songs { samples.spell_keys(edit rng, edit song) }

  all = survey.survey(festival, 8000, (take versions) => versions)
  var keys = List<u8>()
  write_keys(festival, 8000, page => keys.extend(page))
  expect keys.utf8_lossy() == plain_keys(festival, all)

  shortlist = survey.shortlist(festival, 8000)
  timing = Timing { limit, gap: 0 }
  chosen = program.plan(festival, shortlist, timing, 8000)
  for max_rows in row_limits {
    var plan = List<u8>()
    write_plan(festival, shortlist, chosen, timing, 8000, max_rows, page => plan.extend(page))
    expect plan.utf8_lossy() == plain_plan(festival, all, chosen, limit, max_rows)
  }
}

test "the reports are the plain ones, whichever keys are in doubt" (seed: u64, limit: u8) {
  var rng = random.new(seed)
  var festival = samples.any_festival(edit rng, choir_count: 6, song_count: rng.between(1, 6))
  for edit song in festival.songs {
    samples.spell_keys(edit rng, edit song)
    song.parts[0].needs = rng.between(1, 25)
  }

  // A search takes long to give up, so some of the keys that are short are just marked as in doubt.
  var all = survey.survey(festival, 8000, (take versions) => versions)
  var shortlist = survey.shortlist(festival, 8000)
  for edit versions in all {
    for edit version in versions {
      if version.is_singable() or rng.chance(0.6) { continue }
      version.is_in_doubt = true
      shortlist.doubts[version.song].push(version.shift)
    }
  }

  tables = all.map(versions => key_table(festival, versions, 8000))
  expect tables.join("\n") == plain_keys(festival, all)

  timing = Timing { limit: limit % 100, gap: 0 }
  chosen = program.plan(festival, shortlist, timing, 8000)
  expect chosen.is_best == doubt_rows(festival, all).is_empty()
  for max_rows in row_limits {
    var plan = List<u8>()
    write_plan(festival, shortlist, chosen, timing, 8000, max_rows, page => plan.extend(page))
    expect plan.utf8_lossy() == plain_plan(festival, all, chosen, timing.limit, max_rows)
  }
}
