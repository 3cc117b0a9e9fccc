// The output that's meant for people to read.
import unicode
import ./bits
import ./choirs { Roster }
import ./festival { Festival }
import ./lineup { Audition }
import ./page { Page, Phrases, put_spaces, put_span }
import ./program { Obstacle, Program, Refusal, obstacle }
import ./schedule { Timing }
import ./songs { Song }
import ./survey { Shortlist, Version, are_versions }
import ./times { clock }

fn add_spaces(edit text: Text, count: Int) {
  for _ in 0..count { text.push(' ') }
}

fn digit_count(number: i128) -> Int {
  if u64.of(number) is some(small) { max(small, 1).ilog10() + 1 } else { "{number}".size }
}

const key_headings: List<Text> = ["Choirs", "Singers", "Strain"]

// Returns the number under one of `key_headings`, or under a part's name after them.
fn key_cell(version: Version, column: Size) -> i128 {
  match column {
    0 => bits.count(version.choirs)
    1 => version.singers
    2 => version.strain
    else => version.voices[column - key_headings.size]
  }
}

// `versions` has all of a song's keys.
fn key_table(festival: Festival, versions: [Version], max_strain: Int) -> Text {
  proved require if versions.first() is some(first) {
    are_versions(versions, first.song, festival, max_strain)
      and versions.size == festival.songs[first.song].shifts.size
  }

  song = festival.songs[versions[0].song]
  labels = versions.map(version => song.key_label(version.shift))
  label_width = max(labels.map(label => label.size).max() else 0, "Key".size)
  var text = "", widths = List<Int>()
  text.reserve(80 * (versions.size + 1))
  text.add("{song.title}, {clock(song.seconds)}\n  {"Key".pad_end(label_width)}")
  for column in 0..key_headings.size + song.parts.size {
    heading = key_headings.get(column) else song.parts[column - key_headings.size].name
    heading_width = unicode.display_width(heading)
    var width = heading_width
    for version in versions { width = max(width, digit_count(key_cell(version, column))) }
    add_spaces(edit text, 2 + width - heading_width)
    text.add(heading)
    widths.push(width)
  }

  best = survey.best_key(versions)
  for at, version in versions {
    text.add("\n  {labels[at]}")
    add_spaces(edit text, label_width - labels[at].size)
    for column, width in widths {
      number = key_cell(version, column)
      add_spaces(edit text, 2 + width - digit_count(number))
      if Int.of(number) is some(small) { text.add_int(small) } else { text.add("{number}") }
    }

    if version.thin_part is some(thin) {
      text.add("  {song.parts[thin].name} needs {song.parts[thin].needs}")
      if version.is_in_doubt { text.add(", which another seating might meet") }
    } else if best == version.key {
      text.add("  best")
    }
  }

  text.push('\n')
  text
}

// Compares each song's keys.
pub fn write_keys<E>(festival: Festival, max_strain: Int, print: fn([u8]) fails E) {
  tables = survey.survey(
    festival,
    max_strain,
    (take versions) => key_table(festival, versions, max_strain),
  )
  print(tables.join("\n"))
}

// The most rows that a list shows.
pub type RowLimit = Int where it >= 1

// Returns the rows that are shown, and how many others there are.
fn cut(rows: [Size], max_rows: RowLimit?) -> ([Size], Int) {
  spec shown = result.0
  spec others = result.1
  claim shown.size == min(rows.size, max_rows else rows.size) and shown == rows[..shown.size]
  claim shown.size + others == rows.size

  first_rows = if max_rows is some(limit) { rows.first_items(limit) } else { rows }
  (first_rows, rows.size - first_rows.size)
}

// Names that can be the first column of a table.
type Names { texts: Phrases = Phrases(), widths: List<Int> = [] }

fn Names.push(edit self, name: Str) {
  @texts.push(name)
  @widths.push(unicode.display_width(name))
}

// Adds a line for each of the rows, with its name, and then in a second column what `put_rest`
// puts, which is up to `most` bytes. Any rows after the first `max_rows` are just counted.
inline fn Names.add_table(
  self,
  indent: Size,
  rows: [Size],
  max_rows: RowLimit?,
  most: Int,
  edit page: Page,
  put_rest: fn(Int, edit [u8], edit Size),
) {
  (shown, others) = cut(rows, max_rows)
  var width = 0
  for row in shown { width = max(width, @widths[row] + 2) }
  for position, row in shown {
    // A byte-order mark is dropped from the start of a table.
    skipped = if position == 0 and @texts.get(row).starts_with("\u{feff}") { 3 } else { 0 }
    (first, end) = (@texts.ends[row] + skipped, @texts.ends[row + 1])
    page.add_with(indent + end - first + width + most, (edit out) => {
      var at: Size = 0
      put_spaces(indent, edit out, edit at)
      put_span(@texts.bytes, first, end - first, edit out, edit at)
      put_spaces(width - @widths[row], edit out, edit at)
      put_rest(position, edit out, edit at)
      at
    })
  }

  if others > 0 {
    page.add("{" ".repeat(indent)}and {others.with_commas()} more\n")
  }
}

// What the tables of choirs are made from.
type RosterNames {
  choirs: Names = Names {},
  sections: List<List<Size>>,
  section_names: Phrases = Phrases(),
  reasons: Phrases = Phrases.of([
    "no part is for its sections\n",
    "out of reach for its ",
    "too much strain for its ",
  ]),
}

spec fn RosterNames.is_for(self, roster: Roster) -> Bool {
  every choir, positions in @sections { roster.has_sections(choir, positions) }
}

fn RosterNames.new(roster: Roster) -> RosterNames {
  claim result.is_for(roster)

  var names = RosterNames { sections: roster.sections_by_choir() }
  for choir in roster.choirs { names.choirs.push(choir.name) }
  for section in roster.sections { names.section_names.push(section.name) }
  names
}

simd fn RosterNames.add_resting(
  self,
  audition: Audition,
  resting: [Size],
  max_rows: RowLimit?,
  edit page: Page,
) {
  proved require @is_for(audition.roster)
  proved require every choir in resting { not audition.casting().sings(choir) }

  most = @reasons.longest + @section_names.longest + 1
  @choirs.add_table(4, resting, max_rows, most, edit page, (row, edit out, edit at) => {
    rest = audition.reason(resting[row], @sections[resting[row]])
    match rest {
      :not_called => @reasons.put(0, edit out, edit at)
      :out_of_reach(section) | :strained(section) => {
        @reasons.put(if rest is :out_of_reach(_) { 1 } else { 2 }, edit out, edit at)
        @section_names.put(section, edit out, edit at)
        out[at] = '\n'
        at += 1
      }
    }
  })
}

fn add_piece(
  festival: Festival,
  names: RosterNames,
  piece: Version,
  max_strain: Int,
  max_rows: RowLimit?,
  edit page: Page,
) {
  proved require names.is_for(festival.roster) and piece.is_right(festival, max_strain)

  (song, choir_count) = (festival.songs[piece.song], festival.roster.choirs.size)
  (shift, resting) = (song.shifts[piece.key], bits.missing(piece.choirs, choir_count))
  choirs = (choir_count - resting.size).with_noun("choir", "choirs")
  singers = piece.singers.with_noun("singer", "singers")
  parts = List.filled_by(song.parts.size, at => "{song.parts[at].name}: {piece.voices[at]}")
  page.add("{song.title} in {song.key_label(shift)}, {clock(song.seconds)}\n")
  page.add("  {singers} from {choirs}, with a strain of {piece.strain}\n  {parts.join(", ")}\n")
  page.add(if resting.is_empty() { "  No choir rests.\n" } else { "  Resting:\n" })
  names.add_resting(
    Audition(song, shift, festival.roster, max_strain),
    resting,
    max_rows,
    edit page,
  )
}

fn add_left_out(
  festival: Festival,
  shortlist: Shortlist,
  program: Program,
  timing: Timing,
  max_rows: RowLimit?,
  edit page: Page,
) {
  chosen = Set.of(program.pieces.map(piece => piece.song))
  var titles = Names {}, left_out = List<Size>()
  for at, song in festival.songs {
    titles.push(song.title)
    if not chosen.has(at) { left_out.push(at) }
  }

  if left_out.is_empty() { return }
  page.add("\nSongs left out:\n")
  var reasons = Phrases.of(["no time for it\n"])
  for kind in Obstacle.all { reasons.push("{kind.reason}\n") }
  titles.add_table(2, left_out, max_rows, reasons.longest, edit page, (row, edit out, edit at) => {
    found = obstacle(left_out[row], festival.songs, shortlist, timing)
    reasons.put(if found is some(kind) { 1 + Int(kind) } else { 0 }, edit out, edit at)
  })
}

// Every key in doubt has to be named, so this list is never cut.
fn add_doubts(songs: [Song], shortlist: Shortlist, edit page: Page) {
  if not shortlist.has_doubts() { return }
  page.add("\nKeys that weren't used, though another seating might meet their needs:\n")
  for at, shifts in shortlist.doubts {
    if shifts.is_empty() { continue }
    keys = shifts.map(shift => songs[at].key_label(shift))
    page.add("  {songs[at].title} in {keys.join(", ")}\n")
  }
}

// The songs within a choir's reach tell the committee whether more time could help it. Every choir
// that's below its promise has to be named, so this list is never cut.
fn add_shortfalls(
  roster: Roster,
  names: RosterNames,
  versions: [List<Version>],
  program: Program,
  edit page: Page,
) {
  if program.shortfalls.is_empty() {
    page.add("\nEvery choir sings as many songs as it was promised.\n")
    return
  }

  digits = program.shortfalls.map(
    short => digit_count(short.sings) + digit_count(roster.choirs[short.choir].promised)
  )
  (most_digits, in_reach) =
    (digits.max() else 0, survey.songs_in_reach(versions, roster.choirs.size))
  var details = Phrases(), line = ""
  for row, short in program.shortfalls {
    line.clear()
    line.add("sings {short.sings} of {roster.choirs[short.choir].promised} promised")
    add_spaces(edit line, 2 + most_digits - digits[row])
    line.add("{in_reach.get(short.choir).with_noun("song is", "songs are")} within its reach\n")
    details.push(line)
  }

  page.add("\nChoirs below their promise:\n")
  rows = program.shortfalls.map(short => short.choir)
  names.choirs.add_table(
    2,
    rows,
    max_rows: none,
    details.longest,
    edit page,
    (row, edit out, edit at) => details.put(row, edit out, edit at),
  )
}

// The program was chosen from this shortlist, with this `max_strain`.
pub fn write_plan<E>(
  festival: Festival,
  shortlist: Shortlist,
  program: Program,
  timing: Timing,
  max_strain: Int,
  max_rows: RowLimit?,
  print: fn([u8]) fails E,
) {
  proved require program.is_right(festival, timing, max_strain)

  songs = program.pieces.size.with_noun("song", "songs")
  quality = if program.is_best { "The best program" } else { "The best program that was found" }
  names = RosterNames(festival.roster)
  var page = Page()
  page.add(
    "{quality} has {songs}, and takes {clock(program.schedule.seconds)} of {clock(timing.limit)}.\n"
  )
  for at, piece in program.pieces {
    if timing.breaks is some(breaks) and program.schedule.after_interval[at] {
      page.add("\nInterval, {clock(breaks.interval)}\n")
    }

    page.add("\n{at + 1}. ")
    add_piece(festival, names, piece, max_strain, max_rows, edit page)
    page.print_if_full(print)
  }

  add_left_out(festival, shortlist, program, timing, max_rows, edit page)
  add_doubts(festival.songs, shortlist, edit page)
  add_shortfalls(festival.roster, names, shortlist.versions, program, edit page)
  print(page.text())
}

// Names the choirs that are below their promise, for output that has no place to list them.
pub fn shortfall_lines(program: Program, roster: Roster) -> List<Text> {
  program.shortfalls.map(short => {
    choir = roster.choirs[short.choir]
    "{choir.name} sings {short.sings} of {choir.promised} promised"
  })
}

pub fn refusal_lines(refusal: Refusal, songs: [Song], timing: Timing) -> List<Text> {
  match refusal {
    :blocked(all) => all.map(
      blocked => "{songs[blocked.song].title} is required, but can't be sung: {blocked.obstacle.reason}"
    )
    :overrun(seconds) => [
      "the required songs take {clock(seconds)}, but --time is {clock(timing.limit)}",
    ]
  }
}
