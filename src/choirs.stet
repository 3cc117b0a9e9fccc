// The choirs and their sections, read from a CSV file that has a row for each section.
import csv
import ./input { Mistake, Singers }
import ./pitch { Pitch }
import ./simple_csv

// A section can't sing outside lowest..=highest, and strains outside easy_low..=easy_high.
pub data Range { lowest: Pitch, easy_low: Pitch, easy_high: Pitch, highest: Pitch }
  where lowest <= easy_low <= easy_high <= highest

// `choir` and `kind` are positions in the Roster's lists.
pub data Section { choir: Size, kind: Size, name: Text, singers: Singers, range: Range }

pub data Choir { name: Text, promised: Size }

// Sections are of one kind if their names match. `kinds` has the `input.name_key` of each kind,
// such as "alto".
pub data Roster { choirs: List<Choir>, kinds: List<Text>, sections: List<Section> }

// These are the positions of all of the choir's sections, and of no others.
pub spec fn Roster.has_sections(self, choir: Int, positions: [Size]) -> Bool {
  (every at in positions { at < @sections.size and @sections[at].choir == choir })
    and every at, section in @sections {
      if section.choir == choir { positions.has(at) }
    }
}

// Returns the positions of each choir's sections, in order.
pub fn Roster.sections_by_choir(self) -> List<List<Size>> {
  claim result.size == @choirs.size
  claim every choir, positions in result { @has_sections(choir, positions) }

  var by_choir = List.filled(@choirs.size, List<Size>())
  for at, section in @sections { by_choir[section.choir].push(at) }

  by_choir
}

// The cells are read as text, so that a message can quote the one that's wrong.
data Row {
  choir: Text,
  promised: Text,
  section: Text,
  singers: Text,
  lowest: Text,
  easy_low: Text,
  easy_high: Text,
  highest: Text,
}

Row is csv.Csv

// A Row's cells, borrowed.
data Cells {
  choir: Str,
  promised: Str,
  section: Str,
  singers: Str,
  lowest: Str,
  easy_low: Str,
  easy_high: Str,
  highest: Str,
}

fn Row.cells(self) -> Cells {
  Cells {
    choir: @choir,
    promised: @promised,
    section: @section,
    singers: @singers,
    lowest: @lowest,
    easy_low: @easy_low,
    easy_high: @easy_high,
    highest: @highest,
  }
}

fn Cells.range(self, line: Int) -> Range {
  lowest = input.read_pitch(@lowest, line)
  easy_low = input.read_pitch(@easy_low, line)
  easy_high = input.read_pitch(@easy_high, line)
  highest = input.read_pitch(@highest, line)
  if not (lowest <= easy_low <= easy_high <= highest) {
    fail Mistake { line, message: "lowest, easy_low, easy_high and highest aren't in rising order" }
  }

  Range { lowest, easy_low, easy_high, highest }
}

// Returns none for a blank cell.
fn Cells.promise(self, line: Int) -> Size? {
  if @promised.is_empty() { return none }
  if @promised.parse_digits(10) is some(number) and Size.of(number) is some(songs) { return songs }
  fail Mistake { line, message: "'{@promised}' isn't a number of songs" }
}

type Builder {
  roster: Roster = Roster { choirs: [], kinds: [], sections: [] },
  choir_by_name: Map<Text, Size> = Map(),
  kind_by_name: Map<Text, Size> = Map(),
  // Each way that a section's cell has been written, with its name and kind.
  spellings: Map<Text, (Text, Size)> = Map(),
  // For each choir, a bit for each of the first 64 kinds that it has. The Set has any others.
  first_kinds: List<u64> = [],
  later_kinds: Set<(Size, Size)> = Set(),
}

// Finds the row's choir, or adds it if this is its first row.
fn Builder.choir_of(edit self, row: Cells, line: Int) -> Size {
  if @roster.sections.last() is some(above) and @roster.choirs[above.choir].name == row.choir {
    promised = @roster.choirs[above.choir].promised
    if (row.promise(line) else promised) == promised { return above.choir }
  }

  name = input.read_name(row.choir, "choir", line)
  promise = row.promise(line)
  choir = @choir_by_name.get_or_insert(input.name_key(name), @roster.choirs.size)
  if choir == @roster.choirs.size {
    promised = promise else fail Mistake { line, message: "{name}'s first row needs its promise" }
    @roster.choirs.push(Choir { name, promised })
    @first_kinds.push(0)
  } else if promise is some(songs) and songs != @roster.choirs[choir].promised {
    fail Mistake { line, message: "{name} has a different promise on an earlier row" }
  }

  choir
}

fn Builder.name_and_kind(edit self, cell: Str, line: Int) -> (Text, Size) {
  if @spellings.get(cell) is some(known) { return known }
  name = input.read_name(cell, "section", line)
  key = input.name_key(name)
  kind = @kind_by_name.get_or_insert(key, @roster.kinds.size)
  if kind == @roster.kinds.size { @roster.kinds.push(key) }
  @spellings[cell] = (name, kind)
  (name, kind)
}

// Returns false if the choir already has the kind.
fn Builder.add_kind(edit self, choir: Size, kind: Size) -> Bool {
  if kind >= 64 { return @later_kinds.add((choir, kind)) }
  is_new = (@first_kinds[choir] >> kind) & 1 == 0
  @first_kinds[choir] |= u64(1) << kind
  is_new
}

fn Builder.add(edit self, row: Cells, line: Int) {
  choir = @choir_of(row, line)
  (name, kind) = @name_and_kind(row.section, line)
  if not @add_kind(choir, kind) {
    fail Mistake { line, message: "{row.choir} already has a section called {name}" }
  }

  singers = input.read_singers(row.singers, line)
  @roster.sections.push(Section { choir, kind, name, singers, range: row.range(line) })
}

fn read_rows(text: Str) -> Roster {
  var rows = csv.named_reader(text, csv.guess_separator(text)), builder = Builder {}
  rows.rename_columns(name => name.trim().lower_ascii())
  while rows.next() {
    // A spreadsheet writes an empty row as a line of separators.
    if rows.row.all(cell => cell.is_blank()) { continue }
    builder.add(rows.decode<Row>(csv.RecordOptions { trim_cells: true }).cells(), rows.line)
  }

  if builder.roster.sections.is_empty() { fail Mistake { line: 1, message: "there are no choirs" } }
  builder.roster
}

// Returns none if the file isn't simple CSV, or has a mistake. `read_rows` then reads it.
fn read_simple_rows(text: Str) -> Roster? {
  var table = try simple_csv.reader(text), builder = Builder {}
  at = try table.find_columns(csv.column_names<Row>())
  builder.roster.sections.reserve(text.bytes.count(byte => byte == '\n'))
  while try table.next() {
    if table.is_blank() { continue }
    row = Cells {
      choir: table.cell(at[0]),
      promised: table.cell(at[1]),
      section: table.cell(at[2]),
      singers: table.cell(at[3]),
      lowest: table.cell(at[4]),
      easy_low: table.cell(at[5]),
      easy_high: table.cell(at[6]),
      highest: table.cell(at[7]),
    }

    builder.add(row, 0) catch _ { return none }
  }

  if builder.roster.sections.is_empty() { none } else { builder.roster }
}

pub fn parse(text: Str) -> Roster fails Mistake {
  if read_simple_rows(text) is some(roster) { return roster }
  read_rows(text) catch failure {
    match failure {
      Mistake(mistake) => fail mistake
      csv.ParseError(e) => fail Mistake { line: e.line, message: "{e.kind.message()}" }
      csv.RecordError(e) => fail Mistake { line: e.line, message: "{e.column}: {e.message}" }
    }
  }
}
