// Splits a songs file into its lines, which end in LF or CR LF.
import ./input { Mistake }

// `text` starts after any indent, and may end in a CR. `onward` is the file from there on.
pub data TextLine { text: Str, onward: [u8], number: Int }

// Returns the file from this last part of the line on.
pub inline fn TextLine.onward_from(self, ending: Str) -> [u8] {
  @onward[@text.size - ending.size..]
}

pub fn TextLine.mistake(self, take message: Text) -> Mistake { Mistake { line: @number, message } }

const blanks = ascii_set(" \t\r\u{c}")

// Returns the position of the first CR that isn't followed by an LF.
fn find_lone_cr(bytes: [u8]) -> Size? {
  var at: Size = 0
  loop {
    at += try bytes[at..].find('\r')
    if bytes.get(at + 1) != '\n' { return at }
    at += 2
  }
}

pub type TextLines { text: Str, lone_cr: Size?, at: Size = 0, number: Int = 0 }

pub fn TextLines.new(file_text: Str) -> TextLines {
  // An editor may put a byte-order mark on a file that already has one.
  text = file_text.trim_prefix("\u{feff}").trim_prefix("\u{feff}")
  TextLines { text, lone_cr: find_lone_cr(text.bytes) }
}

// Returns the next line that isn't empty. It only fails for a lone CR on reaching that line, so
// that an earlier mistake is reported first.
pub inline fn TextLines.next(edit self) -> TextLine? {
  while @at < @text.size {
    start = @text.skip(@at, blanks)
    end = start + @text.bytes[start..].find_or_end('\n')
    (@number, @at) = (@number + 1, end + 1)
    if @lone_cr is some(cr) and cr < end {
      fail Mistake { line: @number, message: "a CR isn't followed by an LF" }
    }

    if start < end {
      return TextLine { text: @text[start..end], onward: @text.bytes[start..], number: @number }
    }
  }

  none
}
