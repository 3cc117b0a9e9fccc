// Splits a songs file into its fields, which are lines of the form "field: value". What the values
// mean is left to song_file.stet.
import unicode
import ./input { Mistake }
import ./text_lines { TextLine, TextLines }

pub table FieldName | word: Str {
  notes             | "notes"
  part              | "part"
  sung_by           | "sung by"
  needs             | "needs"
  song              | "song"
  length            | "length"
  tempo             | "tempo"
  key               | "key"
  allowed           | "allowed"
  required          | "required"
}

fn FieldName.of(written: Str) -> FieldName? {
  FieldName.all.first_where(name => written.equals_no_case_ascii(name.word))
}

fn FieldName.is_heading(self) -> Bool { self is :song | :part }

// `onward` is the value and all of the text after it.
pub data Field { name: FieldName, value: Str, onward: [u8], line: Int }

// A "song:" or "part:" line, and the lines after it up to the next of either.
pub data Block { heading: Field, fields: [Field] }

pub fn Field.mistake(self, take message: Text) -> Mistake { Mistake { line: @line, message } }

table has_field(heading: FieldName, field: FieldName) -> Bool {
  :song | :length or :tempo or :key or :allowed or :required => true
  :part | :sung_by or :needs or :notes => true
  _     | _                            => false
}

// An editor may show these as the end of a line, though here they don't end one.
fn is_other_ending(c: Char) -> Bool { c is '\u{b}' | '\u{c}' | '\u{85}' | '\u{2028}' | '\u{2029}' }

// Fails if a field looks as if it's on a line of its own, but is in the comment.
fn check_comment(comment: TextLine) {
  if not comment.text.chars.any(is_other_ending) { return }
  for shown in unicode.split_where(comment.text, is_other_ending) {
    if shown.cut(':') is (name, some(_)) and FieldName.of(name.trim()) is some(hidden) {
      fail comment.mistake(
        "this comment hides '{hidden.word}:' behind a line ending that isn't LF or CR LF"
      )
    }
  }
}

// Returns the field that a name means, if it may come next. `block` has the fields from the latest
// heading on.
fn name_in_place(written: Str, block: [Field], line: TextLine) -> FieldName {
  found = FieldName.of(written)
  heading = block.first() else {
    if found == :song { return :song }
    fail line.mistake("the file has to start with 'song:'")
  }

  match found {
    some(name) if name.is_heading() => name
    some(name) if has_field(heading.name, name) => {
      if name is not :notes and block.any(field => field.name == name) {
        fail line.mistake("'{name.word}' is given twice")
      }

      name
    }
    else => fail line.mistake("a {heading.name.word} has no field '{written.lower_ascii()}'")
  }
}

// Returns none if the line has only invisible characters.
fn read_field(line: TextLine, block: [Field]) -> Field? {
  (written, some(after)) = line.text.cut(':') else {
    if line.text.is_blank() { return none }
    fail line.mistake("expected a field, a colon and a value")
  }

  name = name_in_place(written.trim(), block, line)
  value = after.trim_start()
  Field { name, value: value.trim_end(), onward: line.onward_from(value), line: line.number }
}

// A shortcut for most of a file's lines, which are a part's notes. Those need no trimming.
inline fn quick_notes(line: TextLine, block: [Field]) -> Field? {
  if block.first()?.name != :part { return none }
  value = try line.text.strip_prefix("notes:")
  Field { name: :notes, value, onward: line.onward_from(value), line: line.number }
}

pub fn read_fields(text: Str) -> List<Field> {
  var lines = TextLines(text), fields = List<Field>(), heading_at: Size = 0
  while lines.next() is some(line) {
    if line.text.starts_with("#") {
      check_comment(line)
    } else if quick_notes(line, fields[heading_at..]) is some(field) {
      fields.push(field)
    } else if read_field(line, fields[heading_at..]) is some(field) {
      if field.name.is_heading() { heading_at = fields.size }
      fields.push(field)
    }
  }

  fields
}

pub fn blocks_of(fields: [Field]) -> List<Block> {
  var blocks = List<Block>(), heading_at: Size = 0
  for at in 1..=fields.size {
    if at < fields.size and not fields[at].name.is_heading() { continue }
    blocks.push(Block { heading: fields[heading_at], fields: fields[heading_at + 1..at] })
    heading_at = at
  }

  blocks
}

pub fn Block.find(self, name: FieldName) -> read Field? {
  @fields.first_where(field => field.name == name)
}

pub fn Block.find_or_fail(self, name: FieldName) -> read Field {
  @find(name) else fail @heading.mistake("this {@heading.name.word} has no '{name.word}'")
}
