// Pitches and keys, and the names that people write for them.

// A MIDI note number, which counts semitones. Middle C, or C4, is 60.
pub type Pitch = Int where 0 <= it <= 127
pub const pitch_count = 128

// The semitones by which a song is moved up from its written key.
pub type Shift = Int where -max_shift <= it <= max_shift
pub const max_shift = 127

// A key's tonic is in semitones above C.
pub data Key { tonic: Int, is_minor: Bool } where 0 <= tonic < 12

table natural_semitones(letter: u8) -> Int? {
  'C'  => 0
  'D'  => 2
  'E'  => 4
  'F'  => 5
  'G'  => 7
  'A'  => 9
  'B'  => 11
  else => none
}

// Reads a letter and any sharp or flat. Returns its semitones above C, and the text after it.
fn parse_letter(text: Str) -> (Int, Str)? {
  natural = try natural_semitones(try text.get(0))
  rest = text[1..]
  if rest.strip_prefix("#") is some(after) { return (natural + 1, after) }
  if rest.strip_prefix("b") is some(after) { return (natural - 1, after) }
  (natural, rest)
}

// Reads a name such as C4, F#3 or Bb2, or a MIDI number.
pub fn parse(text: Str) -> Pitch? {
  if text.parse_digits(10) is some(number) { return Pitch.of(number) }
  (semitones, rest) = try parse_letter(text)
  octave = try rest.to_int()
  if not (-1 <= octave <= 9) { return none }
  Pitch.of((octave + 1) * 12 + semitones)
}

// Reads a key such as F, Eb or C#m.
pub fn parse_key(text: Str) -> Key? {
  (semitones, mode) = try parse_letter(text)
  if mode != "" and mode != "m" { return none }
  Key { tonic: semitones.floor_mod(12), is_minor: mode == "m" }
}

// Returns the shortest move to another key. A tritone goes down.
pub fn Key.shift_to(self, other: Key) -> Shift {
  claim -6 <= result <= 5 and (@tonic + result).floor_mod(12) == other.tonic

  (other.tonic - @tonic + 6).floor_mod(12) - 6
}

const major_names: List<Text> = ["C", "Db", "D", "Eb", "E", "F", "F#", "G", "Ab", "A", "Bb", "B"]
const minor_names: List<Text> = ["C", "C#", "D", "Eb", "E", "F", "F#", "G", "G#", "A", "Bb", "B"]

// Names the key that a shift leads to, by the first of `preferred` that means it, if any does.
pub fn Key.name_after(self, shift: Shift, preferred: [Text]) -> Text {
  // However it's spelled, the name means the key that's sung.
  claim parse_key(result) is some(named)
    and named.is_minor == @is_minor
    and (named.tonic - @tonic - shift) % 12 == 0

  key = Key { tonic: (@tonic + shift).floor_mod(12), is_minor: @is_minor }
  if preferred.first_where(name => parse_key(name) == key) is some(name) { return name }
  if @is_minor { "{minor_names[key.tonic]}m" } else { major_names[key.tonic] }
}
