// Splits a songs file into its fields, which are lines of the form "field: value". What the values
// mean is left to song_file.stet.
import unicode
import ./input { Mistake }

pub table Kind | word: Str {
  notes        | "notes"
  part         | "part"
  sung_by      | "sung by"
  needs        | "needs"
  song         | "song"
  length       | "length"
  tempo        | "tempo"
  key          | "key"
  allowed      | "allowed"
  required     | "required"
}

fn Kind.named(name: Str) -> Kind? {
  Kind.all.first_where(kind => name.equals_no_case_ascii(kind.word))
}

// `onward` is the value and all of the text after it.
pub data Field { kind: Kind, value: Str, onward: [u8], line: Int }

// A "song:" or "part:" line, and the lines after it up to the next of either.
pub data Block { heading: Field, fields: [Field] }

pub fn Field.mistake(self, take message: Text) -> Mistake { Mistake { line: @line, message } }

table has_field(heading: Kind, field: Kind) -> Bool {
  :song | :length or :tempo or :key or :allowed or :required => true
  :part | :sung_by or :needs or :notes => true
  _     | _                            => false
}

const blanks = ascii_set(" \t\r\u{c}")

// Returns the position of the first CR that isn't followed by an LF.
fn find_lone_cr(bytes: [u8]) -> Size? {
  var at: Size = 0
  loop {
    at += try bytes[at..].find('\r')
    if bytes.get(at + 1) != '\n' { return at }
    at += 2
  }
}

// An editor may show these as the end of a line, though here they don't end one.
fn is_other_ending(c: Char) -> Bool { c is '\u{b}' | '\u{c}' | '\u{85}' | '\u{2028}' | '\u{2029}' }

// Returns the first field that looks as if it's on a line of its own, but is in the comment.
fn hidden_field(comment: Str) -> Kind? {
  if not comment.chars.any(is_other_ending) { return none }
  for shown in unicode.split_where(comment, is_other_ending) {
    if shown.cut(':') is (name, some(_)) and Kind.named(name.trim()) is some(kind) { return kind }
  }

  none
}

pub fn read_fields(file_text: Str) -> List<Field> {
  // An editor may put a byte-order mark on a file that already has one.
  text = file_text.trim_prefix("\u{feff}").trim_prefix("\u{feff}")
  lone_cr = find_lone_cr(text.bytes)
  var fields = List<Field>(), heading = Kind.song, heading_at: Size = 0, line = 0, next: Size = 0
  while next < text.size {
    start = text.skip(next, blanks)
    end = start + text.bytes[start..].find_or_end('\n')
    (line, next) = (line + 1, end + 1)
    if lone_cr is some(at) and at < end {
      fail Mistake { line, message: "a CR isn't followed by an LF" }
    }

    if start == end { continue }
    if text.bytes[start] == '#' {
      kind = hidden_field(text[start..end]) else continue
      fail Mistake {
        line,
        message: "this comment hides '{kind.word}:' behind a line ending that isn't LF or CR LF",
      }
    }

    // Most lines are like this.
    if heading is :part and text[start..end].strip_prefix("notes:") is some(value) {
      fields.push(Field { kind: :notes, value, onward: text.bytes[end - value.size..], line })
      continue
    }

    (name, some(after)) = text[start..end].cut(':') else {
      if text[start..end].is_blank() { continue }
      fail Mistake { line, message: "expected a field, a colon and a value" }
    }

    written = name.trim()
    found = Kind.named(written)
    if fields.is_empty() and found != :song {
      fail Mistake { line, message: "the file has to start with 'song:'" }
    }

    kind = match found {
      some(kind) if kind is :song | :part or has_field(heading, kind) => kind
      else => fail Mistake {
        line,
        message: "a {heading.word} has no field '{written.lower_ascii()}'",
      }
    }

    if kind is :song | :part {
      (heading, heading_at) = (kind, fields.size)
    } else if kind is not :notes and fields[heading_at..].any(field => field.kind == kind) {
      fail Mistake { line, message: "'{kind.word}' is given twice" }
    }

    value = after.trim_start()
    fields.push(Field {
      kind,
      value: value.trim_end(),
      onward: text.bytes[end - value.size..],
      line,
    })
  }

  fields
}

pub fn blocks_of(fields: [Field]) -> List<Block> {
  var blocks = List<Block>(), heading_at: Size = 0
  for at in 1..=fields.size {
    if at < fields.size and fields[at].kind is not :song | :part { continue }
    blocks.push(Block { heading: fields[heading_at], fields: fields[heading_at + 1..at] })
    heading_at = at
  }

  blocks
}

pub fn Block.find(self, kind: Kind) -> read Field? {
  @fields.first_where(field => field.kind == kind)
}

pub fn Block.find_or_fail(self, kind: Kind) -> read Field {
  @find(kind) else fail @heading.mistake("this {@heading.kind.word} has no '{kind.word}'")
}
