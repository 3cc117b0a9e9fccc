// A part's notes, written as a pitch and a number of beats each: C4:1 D4:0.5 E4:1/3 | r:2
import ./input { Mistake }
import ./pitch { Pitch }

// No song lasts over a day, which keeps strain scores from overflowing.
pub const max_seconds = 24 * 60 * 60
pub const max_ms = 1000 * max_seconds

pub type Milliseconds = Int where 1 <= it <= max_ms
pub data Note { pitch: Pitch, ms: Milliseconds }

// Reads 2, 1.5 or 1/3 as a numerator and a denominator.
fn parse_beats(text: Str) -> (Int, Int)? {
  if text.cut('/') is (top, some(bottom)) {
    return (try top.parse_digits(10), try bottom.parse_digits(10))
  }

  // A musician means "2." as a dotted note, so it mustn't pass for 2.
  if text.ends_with(".") { return none }
  (whole, after_point) = text.cut('.')
  places = after_point else ""
  (try "{whole}{places}".parse_digits(10), try 10.checked_pow(places.size))
}

// Rounds down, so that notes which exactly fill a song never add up to more than it.
fn parse_length(text: Str, tempo: Int) -> Milliseconds? {
  require tempo >= 1

  (top, bottom) = try parse_beats(text)
  if bottom == 0 { return none }
  Milliseconds.of(try Int.of(i128(top) * 60_000 / (i128(bottom) * tempo)))
}

// Returns a note's pitch and length. A rest has no pitch.
pub fn read_word(word: Str, tempo: Int, line: Int) -> (Pitch?, Milliseconds) {
  require tempo >= 1

  (name, some(beats)) = word.cut(':')
    else fail Mistake { line, message: "'{word}' isn't a pitch and its beats, such as C4:1" }
  ms = parse_length(beats, tempo) else fail Mistake {
    line,
    message: "'{beats}' isn't a number of beats, such as 2, 1.5 or 1/3, that lasts from 1 ms to a day",
  }

  if name == "r" { (none, ms) } else { (input.read_pitch(name, line), ms) }
}
