// The output that's meant for people to read.
import unicode
import ./bits
import ./choirs { Roster }
import ./festival { Festival }
import ./lineup { Audition }
import ./page { Page, Phrases, put_spaces, put_span }
import ./program { Program, Refusal, Shortfall, obstacle }
import ./schedule { Timing }
import ./songs { Song }
import ./survey { Shortlist, Version, are_versions }
import ./times { clock }

fn add_spaces(edit text: Text, count: Int) {
  for _ in 0..count { text.push(' ') }
}

fn digit_count(number: i128) -> Int {
  if u64.of(number) is some(small) { max(small, 1).ilog10() + 1 } else { "{number}".size }
}

const key_headings: List<Text> = ["Choirs", "Singers", "Strain"]

// Returns the number under one of `key_headings`, or under a part's name after them.
fn key_cell(version: Version, column: Size) -> i128 {
  match column {
    0 => bits.count(version.choirs)
    1 => version.singers
    2 => version.strain
    else => version.voices[column - key_headings.size]
  }
}

// `versions` has all of a song's keys.
fn key_table(festival: Festival, versions: [Version], max_strain: Int) -> Text {
  proved require if versions.first() is some(first) {
    are_versions(versions, first.song, festival, max_strain)
      and versions.size == festival.songs[first.song].shifts.size
  }

  song = festival.songs[versions[0].song]
  labels = versions.map(version => song.key_label(version.shift))
  label_width = max(labels.map(label => label.size).max() else 0, "Key".size)
  var text = "", widths = List<Int>()
  text.reserve(80 * (versions.size + 1))
  text.add("{song.title}, {clock(song.seconds)}\n  {"Key".pad_end(label_width)}")
  for column in 0..key_headings.size + song.parts.size {
    heading = key_headings.get(column) else song.parts[column - key_headings.size].name
    heading_width = unicode.display_width(heading)
    var width = heading_width
    for version in versions { width = max(width, digit_count(key_cell(version, column))) }
    add_spaces(edit text, 2 + width - heading_width)
    text.add(heading)
    widths.push(width)
  }

  best = survey.best_key(versions)
  for at, version in versions {
    text.add("\n  {labels[at]}")
    add_spaces(edit text, label_width - labels[at].size)
    for column, width in widths {
      number = key_cell(version, column)
      add_spaces(edit text, 2 + width - digit_count(number))
      if Int.of(number) is some(small) { text.add_int(small) } else { text.add("{number}") }
    }

    if version.thin_part is some(thin) {
      text.add("  {song.parts[thin].name} needs {song.parts[thin].needs}")
      if version.is_in_doubt { text.add(", which another seating might meet") }
    } else if best == version.key {
      text.add("  best")
    }
  }

  text.push('\n')
  text
}

// Compares each song's keys.
pub fn write_keys<E>(festival: Festival, max_strain: Int, print: fn([u8]) fails E) {
  tables = survey.survey(
    festival,
    max_strain,
    (take versions) => key_table(festival, versions, max_strain),
  )
  print(tables.join("\n"))
}

// The most rows that a list shows.
pub type RowLimit = Int where it >= 1

// Returns the rows that are shown, and how many others there are.
fn cut(rows: [Size], max_rows: RowLimit?) -> ([Size], Int) {
  spec shown = result.0
  spec others = result.1
  claim shown.size == min(rows.size, max_rows else rows.size) and shown == rows[..shown.size]
  claim shown.size + others == rows.size

  first_rows = if max_rows is some(limit) { rows.first_items(limit) } else { rows }
  (first_rows, rows.size - first_rows.size)
}

// Names that can be the first column of a table.
type Names { texts: Phrases = Phrases(), widths: List<Int> = [] }

fn Names.push(edit self, name: Str) {
  @texts.push(name)
  @widths.push(unicode.display_width(name))
}

const byte_order_mark = "\u{feff}"

// Returns where a name starts in `texts`, past any byte-order mark.
fn Names.start_past_mark(self, row: Size) -> Size {
  @texts.ends[row]
    + if @texts.get(row).starts_with(byte_order_mark) { byte_order_mark.size } else { 0 }
}

// Adds a line for each of the rows, with its name, and then a second column, which `add_rest` adds
// for that position in `rows`. Any rows after the first `max_rows` are just counted.
inline fn Names.add_table(
  self,
  indent: Size,
  rows: [Size],
  max_rows: RowLimit?,
  edit page: Page,
  add_rest: fn(Int, edit Page),
) {
  (shown, others) = cut(rows, max_rows)
  var width = 0
  for row in shown { width = max(width, @widths[row] + 2) }
  for position, row in shown {
    // The plain version in report.tests indents a table with `Str.lines`, which drops a byte-order
    // mark from the start of its text and nowhere else. This matches it byte for byte. The mark has
    // no width, so the table looks the same either way.
    first = if position == 0 { @start_past_mark(row) } else { @texts.ends[row] }
    size = @texts.ends[row + 1] - first
    page.add_with(indent + size + width, (edit out) => {
      var at: Size = 0
      put_spaces(indent, edit out, edit at)
      put_span(@texts.bytes, first, size, edit out, edit at)
      put_spaces(width - @widths[row], edit out, edit at)
      at
    })

    add_rest(position, edit page)
  }

  if others > 0 {
    page.add("{" ".repeat(indent)}and {others.with_commas()} more\n")
  }
}

// What the tables of choirs are made from.
type RosterNames {
  choirs: Names = Names {},
  sections: List<List<Size>>,
  section_names: Phrases = Phrases(),
}

spec fn RosterNames.is_for(self, roster: Roster) -> Bool {
  every choir, positions in @sections { roster.has_sections(choir, positions) }
}

fn RosterNames.new(roster: Roster) -> RosterNames {
  claim result.is_for(roster)

  var names = RosterNames { sections: roster.sections_by_choir() }
  for choir in roster.choirs { names.choirs.push(choir.name) }
  for section in roster.sections { names.section_names.push(section.name) }
  names
}

// Ends a line with these words and a section's name.
inline fn RosterNames.add_section(self, words: Str, section: Size, edit page: Page) {
  page.add_with(words.size + @section_names.longest + 1, (edit out) => {
    out[..words.size].copy_from(words)
    var at: Size = words.size
    @section_names.put(section, edit out, edit at)
    out[at] = '\n'
    at + 1
  })
}

simd fn RosterNames.add_resting(
  self,
  audition: Audition,
  resting: [Size],
  max_rows: RowLimit?,
  edit page: Page,
) {
  proved require @is_for(audition.roster)
  proved require every choir in resting { not audition.casting().sings(choir) }

  @choirs.add_table(4, resting, max_rows, edit page, (row, edit out) => {
    match audition.reason(resting[row], @sections[resting[row]]) {
      :not_called => out.add("no part is for its sections\n")
      :out_of_reach(section) => @add_section("out of reach for its ", section, edit out)
      :strained(section) => @add_section("too much strain for its ", section, edit out)
    }
  })
}

fn add_piece(
  festival: Festival,
  names: RosterNames,
  piece: Version,
  max_strain: Int,
  max_rows: RowLimit?,
  edit page: Page,
) {
  proved require names.is_for(festival.roster) and piece.is_right(festival, max_strain)

  (song, choir_count) = (festival.songs[piece.song], festival.roster.choirs.size)
  (shift, resting) = (song.shifts[piece.key], bits.missing(piece.choirs, choir_count))
  choirs = (choir_count - resting.size).with_noun("choir", "choirs")
  singers = piece.singers.with_noun("singer", "singers")
  parts = List.filled_by(song.parts.size, at => "{song.parts[at].name}: {piece.voices[at]}")
  page.add("{song.title} in {song.key_label(shift)}, {clock(song.seconds)}\n")
  page.add("  {singers} from {choirs}, with a strain of {piece.strain}\n  {parts.join(", ")}\n")
  page.add(if resting.is_empty() { "  No choir rests.\n" } else { "  Resting:\n" })
  names.add_resting(
    Audition(song, shift, festival.roster, max_strain),
    resting,
    max_rows,
    edit page,
  )
}

fn add_left_out(
  festival: Festival,
  shortlist: Shortlist,
  program: Program,
  timing: Timing,
  max_rows: RowLimit?,
  edit page: Page,
) {
  chosen = Set.of(program.pieces.map(piece => piece.song))
  var titles = Names {}, left_out = List<Size>()
  for at, song in festival.songs {
    titles.push(song.title)
    if not chosen.has(at) { left_out.push(at) }
  }

  if left_out.is_empty() { return }
  page.add("\nSongs left out:\n")
  titles.add_table(2, left_out, max_rows, edit page, (row, edit out) => {
    out.add(
      obstacle(left_out[row], festival.songs, shortlist, timing)?.reason else "no time for it"
    )
    out.add("\n")
  })
}

// Every key in doubt has to be named, so this list is never cut.
fn add_doubts(songs: [Song], shortlist: Shortlist, edit page: Page) {
  if not shortlist.has_doubts() { return }
  page.add("\nKeys that weren't used, though another seating might meet their needs:\n")
  for at, shifts in shortlist.doubts {
    if shifts.is_empty() { continue }
    keys = shifts.map(shift => songs[at].key_label(shift))
    page.add("  {songs[at].title} in {keys.join(", ")}\n")
  }
}

fn add_songs_sung(edit line: Text, short: Shortfall, roster: Roster) {
  line.add("sings {short.sings} of {roster.choirs[short.choir].promised} promised")
}

// The songs within a choir's reach tell the committee whether more time could help it. Every choir
// that's below its promise has to be named, so this list is never cut.
fn add_shortfalls(
  roster: Roster,
  names: RosterNames,
  versions: [List<Version>],
  program: Program,
  edit page: Page,
) {
  if program.shortfalls.is_empty() {
    page.add("\nEvery choir sings as many songs as it was promised.\n")
    return
  }

  digits = program.shortfalls.map(
    short => digit_count(short.sings) + digit_count(roster.choirs[short.choir].promised)
  )
  (most_digits, in_reach) =
    (digits.max() else 0, survey.songs_in_reach(versions, roster.choirs.size))
  rows = program.shortfalls.map(short => short.choir)
  var line = ""
  page.add("\nChoirs below their promise:\n")
  names.choirs.add_table(2, rows, max_rows: none, edit page, (row, edit out) => {
    line.clear()
    add_songs_sung(edit line, program.shortfalls[row], roster)
    add_spaces(edit line, 2 + most_digits - digits[row])
    line.add("{in_reach.get(rows[row]).with_noun("song is", "songs are")} within its reach\n")
    out.add(line)
  })
}

// The program was chosen from this shortlist, with this `max_strain`.
pub fn write_plan<E>(
  festival: Festival,
  shortlist: Shortlist,
  program: Program,
  timing: Timing,
  max_strain: Int,
  max_rows: RowLimit?,
  print: fn([u8]) fails E,
) {
  proved require program.is_right(festival, timing, max_strain)

  songs = program.pieces.size.with_noun("song", "songs")
  quality = if program.is_best { "The best program" } else { "The best program that was found" }
  names = RosterNames(festival.roster)
  var page = Page()
  page.add(
    "{quality} has {songs}, and takes {clock(program.schedule.seconds)} of {clock(timing.limit)}.\n"
  )
  for at, piece in program.pieces {
    if timing.breaks is some(breaks) and program.schedule.after_interval[at] {
      page.add("\nInterval, {clock(breaks.interval)}\n")
    }

    page.add("\n{at + 1}. ")
    add_piece(festival, names, piece, max_strain, max_rows, edit page)
    page.print_if_full(print)
  }

  add_left_out(festival, shortlist, program, timing, max_rows, edit page)
  add_doubts(festival.songs, shortlist, edit page)
  add_shortfalls(festival.roster, names, shortlist.versions, program, edit page)
  print(page.text())
}

// Names the choirs that are below their promise, for output that has no place to list them.
pub fn shortfall_lines(program: Program, roster: Roster) -> List<Text> {
  var lines = List<Text>(), line = ""
  for short in program.shortfalls {
    line.clear()
    line.add("{roster.choirs[short.choir].name} ")
    add_songs_sung(edit line, short, roster)
    lines.push(copy line)
  }

  lines
}

pub fn refusal_lines(refusal: Refusal, songs: [Song], timing: Timing) -> List<Text> {
  match refusal {
    :blocked(all) => all.map(
      blocked => "{songs[blocked.song].title} is required, but can't be sung: {blocked.obstacle.reason}"
    )
    :overrun(seconds) => [
      "the required songs take {clock(seconds)}, but --time is {clock(timing.limit)}",
    ]
  }
}
