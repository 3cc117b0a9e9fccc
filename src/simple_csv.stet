// Reads CSV without copying its cells. That only works if each row is one line, and no cell has a
// quote inside it, so this gives up on anything else, which is left to the csv library.
import csv
import masks

// The separator is guessed from the first 20 rows, which are sure to be within this many lines.
const guessing_lines = 50

// Returns enough of the text to guess from. A quote might join lines, for some separator.
fn start_of(text: Str) -> Str {
  var end: Size = 0, lines = 0
  for line in text.split('\n') {
    if line.has('"') { break }
    if lines == guessing_lines { return text[..end] }
    end += line.size + 1
    lines += Int(line.bytes.any(byte => byte.is_digit()))
  }

  text
}

pub type Reader {
  text: Str,
  separator: u8,
  names: List<Text>,
  next_line: Size,
  // Where each of the current row's cells starts and ends.
  cells: List<(Size, Size)>,
}

// Columns are named by the first line, in lower case.
pub fn reader(text: Str) -> Reader? {
  (separator, next_line) = (csv.guess_separator(start_of(text)), 1 + try text.find('\n'))
  var header = csv.named_reader(text[..next_line], separator) catch _ { return none }
  header.rename_columns(name => name.trim().lower_ascii()) catch _ { return none }
  cells = List.filled(header.names.size, (Size(0), Size(0)))
  Reader { text, separator: u8(separator), names: header.names, next_line, cells }
}

pub fn Reader.find_columns(self, names: [Text]) -> List<Int>? {
  columns = names.filter_map(name => @names.find(name))
  if columns.size == names.size { columns } else { none }
}

// Returns false at the end of the text, and none if the next row isn't simple.
pub simd fn Reader.next(edit self) -> Bool? {
  (bytes, separator) = (@text.bytes, @separator)
  var start: Size = @next_line, count: Size = 0
  while start < bytes.size and line_ending_size(bytes, start) is some(size) { start += size }
  if start >= bytes.size { return false }

  // Most rows end within one vector, and have no quotes.
  if start + 64 <= bytes.size {
    window = bytes[start..start + 64]
    size = masks
      .bitmask_x64(k => (window[k] == '\n') | (window[k] == '\r') | (window[k] == '"'))
      .trailing_zeros()
    if size < 64 and line_ending_size(bytes, start + size) is some(ending) {
      var ends =
        (masks.bitmask_x64(k => window[k] == separator) & ((u64(1) << size) - 1)) | (u64(1) << size)
      if ends.count_ones() != @cells.size { return none }
      var first = start
      for edit cell in @cells {
        cell = (first, start + ends.trailing_zeros())
        (first, ends) = (cell.1 + 1, masks.clear_first_set_bit(ends))
      }

      @next_line = start + size + ending
      return true
    }
  }

  for edit cell in @cells {
    var end: Size = start
    if bytes.get(start) == '"' {
      end = start + 2 + try bytes[start + 1..].find('"')
      if bytes[start..end].any(byte => byte is '\n' | '\r') { return none }
      cell = (start + 1, end - 1)
    } else {
      while end < bytes.size and bytes[end] != separator and bytes[end] is not '\n' | '\r' | '"' {
        end += 1
      }

      cell = (start, end)
    }

    count += 1
    if count == @names.size {
      @next_line = end + try line_ending_size(bytes, end)
    } else if bytes.get(end) != separator {
      return none
    }

    start = end + 1
  }

  true
}

inline fn line_ending_size(bytes: [u8], at: Size) -> Size? {
  match bytes[at..] {
    [] => 0
    ['\n', ..] => 1
    ['\r', '\n', ..] => 2
    else => none
  }
}

// Returns a cell without the spaces and tabs around it.
pub inline fn Reader.cell(self, column: Size) -> Str {
  var first: Size = @cells[column].0, end: Size = @cells[column].1
  while first < end and @text.bytes[first] is ' ' | '\t' { first += 1 }
  while first < end and @text.bytes[end - 1] is ' ' | '\t' { end -= 1 }
  @text[first..end]
}

pub fn Reader.is_blank(self) -> Bool { @cells.all(cell => cell.0 == cell.1) }
