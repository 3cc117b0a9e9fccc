// The output that's meant for a spreadsheet, as CSV. That can be millions of rows, so the csv
// library escapes each name just once, and the rows are made a page at a time.
part scores

import csv
import parallel
import cpu/simd512
import ./choirs { Range, Roster }
import ./festival { Festival }
import ./page { Page, Phrases, has_put, put_number, put_short, put_span, step }
import ./program { Program }
import ./lineup { Lineup, Seat }
import ./notes { Note }
import ./pitch { Shift }
import ./songs { Part, Song }
import ./survey { Version }
import ./strain { Curve, is_within_limits, plain_strain }

// The rows of scores are put together this many at a time.
const run = 256

// The most bytes that a score, its quotes and the end of its row take. A part lasts a day at most,
// so a score has at most 13 digits.
const score_size = 16

// A run of cells, each with a comma after it. A cell that a spreadsheet might run or split has the
// library quote the cells after it too, so there's a `quoted` form for when an earlier one did
// that.
data Cells { bare: Text = "", quoted: Text = "", starts_quotes: Bool = false }

fn new_writer() -> csv.Writer { csv.Writer.for_people(',', line_ending: :lf) }

fn Cells.of(cell: Str, edit writer: csv.Writer) -> Cells {
  writer.write_cell(cell)
  writer.write_cell("0")
  var bare = writer.take_text()
  starts_quotes = bare.ends_with("\"0\"\n")
  bare.truncate(bare.size - if starts_quotes { 4 } else { 2 })
  Cells { quoted: if bare.starts_with("\"") { bare } else { "\"{cell}\"," }, bare, starts_quotes }
}

fn Cells.add(edit self, next: Cells) {
  @bare.add(if @starts_quotes { next.quoted } else { next.bare })
  @quoted.add(next.quoted)
  @starts_quotes = @starts_quotes or next.starts_quotes
}

fn Cells.add_count(edit self, count: Size) {
  if @starts_quotes { @bare.add("\"{count}\",") } else { @bare.add("{count},") }
  @quoted.add("\"{count}\",")
}

fn Cells.clear(edit self) {
  @bare.clear()
  @quoted.clear()
  @starts_quotes = false
}

fn key_cells(song: Song, shift: Shift, edit writer: csv.Writer) -> Cells {
  var cells = Cells.of(song.title, edit writer)
  cells.add(Cells.of(song.key_name(shift), edit writer))
  cells.add(Cells.of("{shift}", edit writer))
  cells
}

// A run of cells for each item of a list.
data Labels {
  bare: Phrases = Phrases(),
  quoted: Phrases = Phrases(),
  starts_quotes: List<Bool> = [],
}

fn Labels.push(edit self, cells: Cells) {
  @bare.push(cells.bare)
  @quoted.push(cells.quoted)
  @starts_quotes.push(cells.starts_quotes)
}

// Each label has the section's choir and name, and perhaps its singers.
fn section_labels(roster: Roster, with_singers: Bool) -> Labels {
  var labels = Labels {}, writer = new_writer(), names = Map<Text, Cells>()
  var cells = Cells {}, choir = Cells {}
  for at, section in roster.sections {
    if at == 0 or section.choir != roster.sections[at - 1].choir {
      choir = Cells.of(roster.choirs[section.choir].name, edit writer)
    }

    cells.clear()
    cells.add(choir)
    cells.add(names.get_or_insert_by(section.name, () => Cells.of(section.name, edit writer)))
    if with_singers { cells.add_count(section.singers) }
    labels.push(cells)
  }

  labels
}

inline fn Labels.form(self, is_quoted: Bool) -> read Phrases {
  if is_quoted { @quoted } else { @bare }
}

// The last cell of a row, and the row's end.
spec fn last_cell(text: [u8], is_quoted: Bool) -> [u8] {
  if is_quoted { ['"'] + text + ['"', '\n'] } else { text + ['\n'] }
}

inline fn put_score(score: Int, is_quoted: Bool, edit out: [u8], edit at: Size) {
  claim has_put(out, at, old out, old at, last_cell(signed_decimal(score), is_quoted))

  out[at] = '"'
  at += Int(is_quoted)
  put_number(score, edit out, edit at)
  out[at] = '"'
  at += Int(is_quoted)
  out[at] = '\n'
  at += 1
}

// Puts a piece's rows for a run of the sections, and returns their size. Here, a cell that needs
// quotes has its whole row quoted. After the parts' names come the blank cells of a section that
// rests.
simd fn put_seats(
  start: Labels,
  sections: Labels,
  parts: Labels,
  seats: [Seat?],
  from: Size,
  edit out: [u8],
) -> Size {
  simd512.enable()

  var at: Size = 0
  for k, seat in seats {
    is_quoted = start.starts_quotes[0]
      or sections.starts_quotes[from + k]
      or (seat is some(taken) and parts.starts_quotes[taken.part])
    start.form(is_quoted).put(0, edit out, edit at)
    sections.form(is_quoted).put(from + k, edit out, edit at)
    if seat is some(taken) {
      parts.form(is_quoted).put(taken.part, edit out, edit at)
      put_score(taken.strain, is_quoted, edit out, edit at)
    } else {
      parts.form(is_quoted).put(parts.starts_quotes.size, edit out, edit at)
    }
  }

  at
}

// The lineup is sound, and its seats add up to the piece's voices and strain.
spec fn is_lineup_for(lineup: Lineup, piece: Version, festival: Festival, max_strain: Int) -> Bool {
  opaque

  piece.song < festival.songs.size
    and lineup.key == piece.key
    and lineup.is_sound(piece.casting(festival, max_strain))
    and piece.has_seats(lineup.parts(), piece.casting(festival, max_strain))
}

fn write_seats<E>(
  festival: Festival,
  piece: Version,
  lineup: Lineup,
  max_strain: Int,
  sections: Labels,
  edit page: Page,
  print: fn([u8]) fails E,
) {
  proved require is_lineup_for(lineup, piece, festival, max_strain)

  song = festival.songs[piece.song]
  var start = Labels {}, parts = Labels {}, writer = new_writer()
  start.push(key_cells(song, song.shifts[lineup.key], edit writer))
  for part in song.parts { parts.push(Cells.of(part.name, edit writer)) }
  parts.bare.push(",\n")
  parts.quoted.push("\"\",\"\"\n")

  row_size = start.quoted.longest + parts.quoted.longest + score_size
  for from in 0..lineup.seats.size by run {
    seats = lineup.seats[from..].first_items(run)
    most = seats.size * row_size + sections.quoted.size_of(from, from + seats.size)
    page.add_with(most, (edit out) => put_seats(start, sections, parts, seats, from, edit out))
    page.print_if_full(print)
  }
}

// Seats each section again, for a piece whose totals may have come from the vector code. The two
// are only tested to share out the sections alike, so this makes sure that `parts` agrees with
// `plan`.
fn lineup_for(piece: Version, festival: Festival, max_strain: Int) -> Lineup {
  proved require piece.is_right(festival, max_strain)
  claim is_lineup_for(result, piece, festival, max_strain)

  lineup = Lineup.of(festival.songs[piece.song], piece.key, festival.roster, max_strain)
  if lineup.voices != piece.voices or lineup.strain() != piece.strain {
    panic("the sections' parts don't add up to the program's totals")
  }

  lineup
}

// A lineup is large, so only this many are kept.
const lineups_at_once = 8

// Writes a row for every section in every song of the program, with a blank part if it rests.
pub fn write_parts<E>(
  festival: Festival,
  program: Program,
  max_strain: Int,
  print: fn([u8]) fails E,
) {
  proved require every piece in program.pieces { piece.is_right(festival, max_strain) }

  sections = section_labels(festival.roster, with_singers: true)
  var page = Page()
  page.add("song,key,shift,choir,section,singers,part,strain\n")
  for pieces in program.pieces.chunks(lineups_at_once) {
    lineups = parallel.map(pieces, piece => lineup_for(piece, festival, max_strain))
    for at, lineup in lineups {
      write_seats(festival, pieces[at], lineup, max_strain, sections, edit page, print)
    }
  }

  print(page.text())
}
