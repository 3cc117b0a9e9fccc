// The output that's meant for a spreadsheet, as CSV. That can be millions of rows, so the csv
// library escapes each name just once, and the rows are made a page at a time.
import csv
import parallel
import cpu/simd512
import ./choirs { Range, Roster }
import ./festival { Festival }
import ./page { Page, Phrases, put_number, put_short, put_span, step }
import ./program { Program }
import ./lineup { Lineup, Seat }
import ./pitch { Shift }
import ./songs { Part, Song }
import ./strain { Curve }

// The rows of scores are put together this many at a time.
const run = 256

// The most bytes that a score, its quotes and the end of its row take. A part lasts a day at most,
// so a score has at most 13 digits.
const score_size = 16

// A run of cells, each with a comma after it. A cell that a spreadsheet might run or split has the
// library quote the cells after it too, so there's a `quoted` form for when an earlier one did
// that.
data Cells { bare: Text = "", quoted: Text = "", starts_quotes: Bool = false }

fn new_writer() -> csv.Writer { csv.Writer.for_people(',', line_ending: :lf) }

fn Cells.of(cell: Str, edit writer: csv.Writer) -> Cells {
  writer.write_cell(cell)
  writer.write_cell("0")
  var bare = writer.take_text()
  starts_quotes = bare.ends_with("\"0\"\n")
  bare.truncate(bare.size - if starts_quotes { 4 } else { 2 })
  Cells { quoted: if bare.starts_with("\"") { bare } else { "\"{cell}\"," }, bare, starts_quotes }
}

fn Cells.add(edit self, next: Cells) {
  @bare.add(if @starts_quotes { next.quoted } else { next.bare })
  @quoted.add(next.quoted)
  @starts_quotes = @starts_quotes or next.starts_quotes
}

fn Cells.add_count(edit self, count: Size) {
  if @starts_quotes { @bare.add("\"{count}\",") } else { @bare.add("{count},") }
  @quoted.add("\"{count}\",")
}

fn Cells.clear(edit self) {
  @bare.clear()
  @quoted.clear()
  @starts_quotes = false
}

fn key_cells(song: Song, shift: Shift, edit writer: csv.Writer) -> Cells {
  var cells = Cells.of(song.title, edit writer)
  cells.add(Cells.of(song.key.name_after(shift), edit writer))
  cells.add(Cells.of("{shift}", edit writer))
  cells
}

// A run of cells for each item of a list.
data Labels {
  bare: Phrases = Phrases(),
  quoted: Phrases = Phrases(),
  starts_quotes: List<Bool> = [],
}

fn Labels.push(edit self, cells: Cells) {
  @bare.push(cells.bare)
  @quoted.push(cells.quoted)
  @starts_quotes.push(cells.starts_quotes)
}

// Each label has the section's choir and name, and perhaps its singers.
fn section_labels(roster: Roster, with_singers: Bool) -> Labels {
  var labels = Labels {}, writer = new_writer(), names = Map<Text, Cells>()
  var cells = Cells {}, choir = Cells {}
  for at, section in roster.sections {
    if at == 0 or section.choir != roster.sections[at - 1].choir {
      choir = Cells.of(roster.choirs[section.choir].name, edit writer)
    }

    cells.clear()
    cells.add(choir)
    cells.add(names.get_or_insert_by(section.name, () => Cells.of(section.name, edit writer)))
    if with_singers { cells.add_count(section.singers) }
    labels.push(cells)
  }

  labels
}

inline fn Labels.form(self, is_quoted: Bool) -> read Phrases {
  if is_quoted { @quoted } else { @bare }
}

inline fn put_score(score: Int, is_quoted: Bool, edit out: [u8], edit at: Size) {
  out[at] = '"'
  at += Int(is_quoted)
  put_number(score, edit out, edit at)
  out[at] = '"'
  at += Int(is_quoted)
  out[at] = '\n'
  at += 1
}

table out_of_reach(is_quoted: Bool) -> Str {
  false => "out of reach\n"
  true  => "\"out of reach\"\n"
}

// What the rows of scores need to know about the sections.
type Strains {
  sections: Labels,
  has_quotes: Bool,
  // One range for each different easy range, with the widest limits of the sections that have it.
  ranges: List<Range>,
  // Each section's limits, and its position among a column's joints if the part is within them.
  lowest: List<i16>,
  highest: List<i16>,
  joint_of: List<u16>,
}

fn Strains.of(roster: Roster) -> Strains {
  sections = section_labels(roster, with_singers: false)
  var ranges = List<Range>(), range_at = Map<(Int, Int), Size>(), joint_of = List<u16>()
  for at, section in roster.sections {
    own = section.range
    shared = range_at.get_or_insert((own.easy_low, own.easy_high), ranges.size)
    if shared == ranges.size { ranges.push(own) }
    edit range = ranges[shared]
    range = Range {
      ..own,
      lowest: min(range.lowest, own.lowest),
      highest: max(range.highest, own.highest),
    }

    joint_of.push(u16(2 * (shared + 1) + Int(sections.starts_quotes[at])))
  }

  lowest = roster.sections.map(section => i16(section.range.lowest))
  highest = roster.sections.map(section => i16(section.range.highest))
  Strains {
    has_quotes: sections.starts_quotes.has(true),
    sections,
    ranges,
    lowest,
    highest,
    joint_of,
  }
}

// What the rows of one part in one key have in common.
//
// A *joint* is the end of one row and the start of the next, so a row takes just two copies. The
// first joints are for rows that are out of reach, and the rest for each range. They're in pairs,
// whose second is for a section whose own cells start the quotes.
data Column {
  is_quoted: Bool,
  lowest: i16,
  highest: i16,
  joints: List<u8>,
  joint_sizes: List<u32>,
  joint_stride: u32,
}

fn Strains.column(self, cells: Cells, curve: Curve) -> Column {
  (start, is_quoted) = (cells.bare[..], cells.starts_quotes)
  (count, stride) = (2 * @ranges.size + 2, (score_size + start.size).round_up(step))
  var joints = List.filled(count * stride, u8(0)), joint_sizes = List.filled(count, u32(0))
  for at in 0..count {
    if at % 2 == 1 and not @has_quotes { continue }
    edit joint = joints[at * stride..]
    var size: Size = 0
    if at < 2 {
      ending = out_of_reach(is_quoted or at == 1)
      joint[..ending.size].copy_from(ending)
      size = ending.size
    } else {
      score = curve.strain(@ranges[at / 2 - 1]) else continue
      put_score(score, is_quoted or at % 2 == 1, edit joint, edit size)
    }

    joint[size..size + start.size].copy_from(start)
    joint_sizes[at] = u32(size + start.size)
  }

  (lowest, highest) = (i16(curve.lowest), i16(curve.highest))
  Column { is_quoted, lowest, highest, joints, joint_sizes, joint_stride: u32(stride) }
}

// Puts the label of each of a run of the sections and the joint after it, and returns their size.
simd fn Strains.put_rows(self, column: Column, from: Size, to: Size, edit out: [u8]) -> Size {
  require from <= to <= from + run

  simd512.enable()

  // Whether a part is in reach is hard to predict, so it's settled here without a branch.
  var picks = [u16(0); run]
  (lowest, highest, joint_of) = (@lowest[from..to], @highest[from..to], @joint_of[from..to])
  (low, high) = (column.lowest, column.highest)
  for k in 0..to - from {
    picks[k] = joint_of[k] & if (lowest[k] <= low) & (high <= highest[k]) { 0xffff } else { 1 }
  }

  labels = @sections.form(column.is_quoted)
  (bytes, joints, sizes) = (labels.bytes[..], column.joints[..], column.joint_sizes[..])
  stride = column.joint_stride
  var at: Size = 0, first: Size = labels.ends[from]
  ends = labels.ends[from + 1..to + 1]
  if labels.longest <= step and stride == step {
    for k, end in ends {
      put_short(bytes, first, end - first, edit out, edit at)
      put_short(joints, Int(picks[k]) * step, sizes[picks[k]], edit out, edit at)
      first = end
    }
  } else {
    for k in 0..ends.size {
      labels.put(from + k, edit out, edit at)
      put_span(joints, Int(picks[k]) * stride, sizes[picks[k]], edit out, edit at)
    }
  }

  at
}

// Writes a row for every part in every allowed key against every section.
pub fn write_strains<E>(festival: Festival, print: fn([u8]) fails E) {
  (strains, section_count) = (Strains.of(festival.roster), festival.roster.sections.size)
  var page = Page(), writer = new_writer()
  page.add("song,key,shift,part,choir,section,strain\n")
  for song in festival.songs {
    names = song.parts.map(part => Cells.of(part.name, edit writer))
    for shift in song.shifts {
      key = key_cells(song, shift, edit writer)
      for at, part in song.parts {
        var start = copy key
        start.add(names[at])

        // allow(slow-guard): it adds one pass over the notes, and the curve takes several.
        column = strains.column(start, Curve.of(part.notes, shift))
        for from in 0..section_count by run {
          to = min(from + run, section_count)
          most = (to - from) * column.joint_stride + strains.sections.quoted.size_of(from, to)
          page.add(start.bare)
          page.add_with(
            most,
            (edit out) => strains.put_rows(column, from, to, edit out) - start.bare.size,
          )
          page.print_if_full(print)
        }
      }
    }
  }

  print(page.text())
}

// Puts a piece's rows for a run of the sections, and returns their size. Here, a cell that needs
// quotes has its whole row quoted. After the parts' names come the blank cells of a section that
// rests.
simd fn put_seats(
  start: Labels,
  sections: Labels,
  parts: Labels,
  seats: [Seat?],
  from: Size,
  edit out: [u8],
) -> Size {
  simd512.enable()

  var at: Size = 0
  for k, seat in seats {
    is_quoted = start.starts_quotes[0]
      or sections.starts_quotes[from + k]
      or (seat is some(taken) and parts.starts_quotes[taken.part])
    start.form(is_quoted).put(0, edit out, edit at)
    sections.form(is_quoted).put(from + k, edit out, edit at)
    if seat is some(taken) {
      parts.form(is_quoted).put(taken.part, edit out, edit at)
      put_score(taken.strain, is_quoted, edit out, edit at)
    } else {
      parts.form(is_quoted).put(parts.starts_quotes.size, edit out, edit at)
    }
  }

  at
}

fn write_seats<E>(
  song: Song,
  lineup: Lineup,
  sections: Labels,
  edit page: Page,
  print: fn([u8]) fails E,
) {
  var start = Labels {}, parts = Labels {}, writer = new_writer()
  start.push(key_cells(song, song.shifts[lineup.key], edit writer))
  for part in song.parts { parts.push(Cells.of(part.name, edit writer)) }
  parts.bare.push(",\n")
  parts.quoted.push("\"\",\"\"\n")

  row_size = start.quoted.longest + parts.quoted.longest + score_size
  for from in 0..lineup.seats.size by run {
    seats = lineup.seats[from..].first_items(run)
    most = seats.size * row_size + sections.quoted.size_of(from, from + seats.size)
    page.add_with(most, (edit out) => put_seats(start, sections, parts, seats, from, edit out))
    page.print_if_full(print)
  }
}

// A lineup is large, so only this many are kept.
const lineups_at_once = 8

// Writes a row for every section in every song of the program, with a blank part if it rests.
pub fn write_parts<E>(
  festival: Festival,
  program: Program,
  max_strain: Int,
  print: fn([u8]) fails E,
) {
  sections = section_labels(festival.roster, with_singers: true)
  var page = Page()
  page.add("song,key,shift,choir,section,singers,part,strain\n")
  for pieces in program.pieces.chunks(lineups_at_once) {
    lineups = parallel.map(
      pieces,
      piece => Lineup.of(festival.songs[piece.song], piece.key, festival.roster, max_strain),
    )
    for at, lineup in lineups {
      write_seats(festival.songs[pieces[at].song], lineup, sections, edit page, print)
    }
  }

  print(page.text())
}
