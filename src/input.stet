// What the readers of the committee's two files have in common.
import unicode
import ./pitch { Pitch }

// A mistake in a file. Lines are counted from 1.
pub data Mistake { line: Int, message: Text }

// The limit is far above any real choir, and keeps totals from overflowing.
pub type Singers = Int where 1 <= it <= 1_000_000

pub fn read_singers(text: Str, line: Int) -> Singers {
  if text.parse_digits(10) is some(number) and Singers.of(number) is some(singers) {
    return singers
  }

  fail Mistake { line, message: "'{text}' isn't a number of singers from 1 to 1000000" }
}

pub fn read_pitch(text: Str, line: Int) -> Pitch {
  if pitch.parse(text) is some(found) { return found }
  fail Mistake {
    line,
    message: "'{text}' isn't a pitch such as C4, F#3 or 60{spelling_hint(text)}",
  }
}

// Estonian scores write H for the English B, and B for the English B flat.
pub fn spelling_hint(name: Str) -> Str {
  if name.starts_with("H") { ". Use English names: B for H, and Bb for B" } else { "" }
}

pub fn read_name(text: Str, what: Str, line: Int) -> Text {
  name = unicode.trim(text)
  if name.is_empty() { fail Mistake { line, message: "the {what} has no name" } }
  if name.chars.any(c => c.is_unsafe_to_print()) {
    fail Mistake { line, message: "the {what}'s name has a control character" }
  }

  name
}

// Two names are the same if their keys are. A key is in lower case, with one space between words.
pub fn name_key(name: Str) -> Text {
  has_odd_spaces = name.contains("  ") or name.chars.any(c => c != ' ' and c.is_space())
  if not has_odd_spaces { return unicode.name_key(name) }
  unicode.name_key(unicode.words(name).join(" "))
}
