// The songs and their parts, read from lines of the form "field: value".
import unicode
import ./input { Mistake, Singers }
import ./notes { Note, max_seconds }
import ./pitch { Key, Shift }
import ./profile { Profile }

pub type Seconds = Int where 1 <= it <= max_seconds

// Writes a time as 3:05, or from an hour up as 1:03:05.
pub fn clock(seconds: Int) -> Text {
  (hours, minutes, rest) = (seconds / 3600, seconds / 60 % 60, (seconds % 60).zero_pad(2))
  if hours == 0 { "{minutes}:{rest}" } else { "{hours}:{minutes.zero_pad(2)}:{rest}" }
}

// `sung_by` has the `input.name_key` of each kind of section that may take the part. Strain
// doesn't depend on the order of the notes, so all those on one pitch are kept as one long note.
// `ms` is how long its notes and rests last.
pub data Part { name: Text, sung_by: List<Text>, needs: Singers, notes: List<Note>, ms: Size }

// Whether a program has to have a song. The running order goes by `turn`, and then by the file.
pub table Required | turn: Int {
  first            | 0
  yes              | 1
  no               | 1
  last             | 2
}

pub fn Required.is_first_or_last(self) -> Bool { self is :first | :last }

pub data Song {
  title: Text,
  required: Required = :no,
  seconds: Seconds,
  key: Key,
  // The allowed keys, as moves from the written `key`.
  shifts: List<Shift>,
  // How the committee spells keys: the names on the `allowed` line, and then the `key` line's.
  key_names: List<Text> = [],
  parts: List<Part>,
}

// Names the key that a shift leads to, as the committee spells it.
pub fn Song.key_name(self, shift: Shift) -> Text { @key.name_after(shift, @key_names) }

// Names that key with its shift, as in "Eb (-2)".
pub fn Song.key_label(self, shift: Shift) -> Text {
  name = @key_name(shift)
  if shift == 0 { name } else if shift > 0 { "{name} (+{shift})" } else { "{name} ({shift})" }
}

// Returns the position of the shortest part, or the first of equals, if it lasts less than half of
// the song. Then verses are probably missing.
pub fn Song.unfinished_part(self) -> Size? {
  claim (result is none) == every part in @parts { part.ms >= 500 * @seconds }
  claim if result is some(named) {
    named < @parts.size and every at, part in @parts {
      if at < named { part.ms > @parts[named].ms } else { part.ms >= @parts[named].ms }
    }
  }

  shortest = try @parts.find_min_by(part => part.ms)
  if 2 * @parts[shortest].ms < 1000 * @seconds { shortest } else { none }
}

// In `sung_by`, this stands for every section.
pub const any_voice = "*"

pub fn Part.calls_for(self, voice: Str) -> Bool {
  @sung_by.any(name => name == voice or name == any_voice)
}

table Kind | word: Str {
  notes    | "notes"
  part     | "part"
  sung_by  | "sung by"
  needs    | "needs"
  song     | "song"
  length   | "length"
  tempo    | "tempo"
  key      | "key"
  allowed  | "allowed"
  required | "required"
}

fn Kind.named(name: Str) -> Kind? {
  Kind.all.first_where(kind => name.equals_no_case_ascii(kind.word))
}

// `onward` is the value and all of the text after it.
data Field { kind: Kind, value: Str, onward: [u8], line: Int }

// A "song:" or "part:" line, and the lines after it up to the next of either.
data Block { heading: Field, fields: [Field] }

fn Field.mistake(self, take message: Text) -> Mistake { Mistake { line: @line, message } }

table has_field(heading: Kind, field: Kind) -> Bool {
  :song | :length or :tempo or :key or :allowed or :required => true
  :part | :sung_by or :needs or :notes => true
  _     | _                            => false
}

const blanks = ascii_set(" \t\r\u{c}")

// Returns the position of the first CR that isn't followed by an LF.
fn find_lone_cr(bytes: [u8]) -> Size? {
  var at: Size = 0
  loop {
    at += try bytes[at..].find('\r')
    if bytes.get(at + 1) != '\n' { return at }
    at += 2
  }
}

// An editor may show these as the end of a line, though here they don't end one.
fn is_other_ending(c: Char) -> Bool { c is '\u{b}' | '\u{c}' | '\u{85}' | '\u{2028}' | '\u{2029}' }

// Returns the first field that looks as if it's on a line of its own, but is in the comment.
fn hidden_field(comment: Str) -> Kind? {
  if not comment.chars.any(is_other_ending) { return none }
  for shown in unicode.split_where(comment, is_other_ending) {
    if shown.cut(':') is (name, some(_)) and Kind.named(name.trim()) is some(kind) { return kind }
  }

  none
}

fn read_fields(file_text: Str) -> List<Field> {
  // An editor may put a byte-order mark on a file that already has one.
  text = file_text.trim_prefix("\u{feff}").trim_prefix("\u{feff}")
  lone_cr = find_lone_cr(text.bytes)
  var fields = List<Field>(), heading = Kind.song, heading_at: Size = 0, line = 0, next: Size = 0
  while next < text.size {
    start = text.skip(next, blanks)
    end = start + text.bytes[start..].find_or_end('\n')
    (line, next) = (line + 1, end + 1)
    if lone_cr is some(at) and at < end {
      fail Mistake { line, message: "a CR isn't followed by an LF" }
    }

    if start == end { continue }
    if text.bytes[start] == '#' {
      kind = hidden_field(text[start..end]) else continue
      fail Mistake {
        line,
        message: "this comment hides '{kind.word}:' behind a line ending that isn't LF or CR LF",
      }
    }

    // Most lines are like this.
    if heading is :part and text[start..end].strip_prefix("notes:") is some(value) {
      fields.push(Field { kind: :notes, value, onward: text.bytes[end - value.size..], line })
      continue
    }

    (name, some(after)) = text[start..end].cut(':') else {
      if text[start..end].is_blank() { continue }
      fail Mistake { line, message: "expected a field, a colon and a value" }
    }

    written = name.trim()
    found = Kind.named(written)
    if fields.is_empty() and found != :song {
      fail Mistake { line, message: "the file has to start with 'song:'" }
    }

    kind = match found {
      some(kind) if kind is :song | :part or has_field(heading, kind) => kind
      else => fail Mistake {
        line,
        message: "a {heading.word} has no field '{written.lower_ascii()}'",
      }
    }

    if kind is :song | :part {
      (heading, heading_at) = (kind, fields.size)
    } else if kind is not :notes and fields[heading_at..].any(field => field.kind == kind) {
      fail Mistake { line, message: "'{kind.word}' is given twice" }
    }

    value = after.trim_start()
    fields.push(Field {
      kind,
      value: value.trim_end(),
      onward: text.bytes[end - value.size..],
      line,
    })
  }

  fields
}

fn blocks_of(fields: [Field]) -> List<Block> {
  var blocks = List<Block>(), heading_at: Size = 0
  for at in 1..=fields.size {
    if at < fields.size and fields[at].kind is not :song | :part { continue }
    blocks.push(Block { heading: fields[heading_at], fields: fields[heading_at + 1..at] })
    heading_at = at
  }

  blocks
}

fn Block.find(self, kind: Kind) -> read Field? { @fields.first_where(field => field.kind == kind) }

fn Block.required(self, kind: Kind) -> read Field {
  @find(kind) else fail @heading.mistake("this {@heading.kind.word} has no '{kind.word}'")
}

// Reads minutes and seconds, such as 3:05.
fn parse_length(text: Str) -> Seconds? {
  (minutes_text, some(seconds_text)) = text.cut(':') else return none
  minutes = try minutes_text.parse_digits(10)
  seconds = try seconds_text.parse_digits(10)
  if seconds_text.size != 2 or seconds >= 60 or minutes > max_seconds { return none }
  Seconds.of(minutes * 60 + seconds)
}

// Reads a key's name, or a signed number of semitones.
fn parse_shift(word: Str, written: Key) -> Shift? {
  if word.to_int() is some(semitones) { return Shift.of(semitones) }
  key = try pitch.parse_key(word)
  if key.is_minor == written.is_minor { written.shift_to(key) } else { none }
}

// Returns the shifts from the lowest up, and the keys' names in the order that they first appear.
fn read_allowed(allowed: Field, written: Key) -> (List<Shift>, List<Text>) {
  var shifts = List<Shift>(), key_names = List<Text>()
  for word in allowed.value.replace(",", " ").words() {
    mode = if written.is_minor { "minor" } else { "major" }
    shift = parse_shift(word, written) else fail allowed.mistake(
      "'{word}' isn't a {mode} key or a number of semitones{input.spelling_hint(word)}"
    )
    shifts.push_unique(shift)
    if pitch.parse_key(word) is not none { key_names.push_unique(word) }
  }

  if shifts.is_empty() { fail allowed.mistake("no key is allowed") }
  (shifts.sorted(), key_names)
}

// `seen` has the values that the earlier songs have.
fn read_required(field: Field, edit seen: List<Required>) -> Required {
  required = Required.from_name(field.value)
    else fail field.mistake("'{field.value}' isn't yes, first, last or no")
  if required.is_first_or_last() and seen.has(required) {
    fail field.mistake("another song is already {required.name}")
  }

  seen.push_unique(required)
  required
}

fn read_part(block: Block, tempo: Int, seconds: Seconds, edit profile: Profile) -> Part {
  require tempo >= 1

  name = input.read_name(block.heading.value, "part", block.heading.line)
  var sung_by: List<Text> = [input.name_key(name)], needs: Singers = 1
  if block.find(:sung_by) is some(field) {
    sung_by = field.value.split(',')
      .list()
      .map(voice => input.name_key(input.read_name(voice, "section", field.line)))
  }

  if block.find(:needs) is some(field) { needs = input.read_singers(field.value, field.line) }

  var ms = 0
  for field in block.fields {
    if field.kind is not :notes { continue }
    ms += profile.add_line(field.value, field.onward, tempo, field.line)
    if ms > 1000 * seconds { fail field.mistake("these notes go past the song's length") }
  }

  sung = profile.take_notes()
  if sung.is_empty() { fail block.heading.mistake("this part has no notes") }
  Part { name, sung_by, needs, notes: sung, ms }
}

fn read_song(
  block: Block,
  part_blocks: [Block],
  edit profile: Profile,
  edit seen: List<Required>,
) -> Song {
  title = input.read_name(block.heading.value, "song", block.heading.line)
  required = if block.find(:required) is some(field) {
    read_required(field, edit seen)
  } else {
    :no
  }

  length = block.required(:length)
  seconds = parse_length(length.value)
    else fail length.mistake("the length isn't minutes and seconds from 0:01 to 1440:00")

  beats = block.required(:tempo)
  tempo = beats.value.parse_digits(10) else fail beats.mistake("the tempo isn't a whole number")
  if tempo < 1 { fail beats.mistake("the tempo has to be at least 1") }

  written = block.required(:key)
  key = pitch.parse_key(written.value) else fail written.mistake(
    "'{written.value}' isn't a key such as F, Eb or C#m{input.spelling_hint(written.value)}"
  )
  var shifts: List<Shift> = [0], key_names = List<Text>()
  if block.find(:allowed) is some(allowed) { (shifts, key_names) = read_allowed(allowed, key) }
  key_names.push_unique(written.value)

  var parts = List<Part>(), names = Set<Text>()
  for part_block in part_blocks {
    part = read_part(part_block, tempo, seconds, edit profile)
    if not names.add(input.name_key(part.name)) {
      fail part_block.heading.mistake("this song already has a part called {part.name}")
    }

    parts.push(part)
  }

  if parts.is_empty() { fail block.heading.mistake("this song has no parts") }
  Song { title, required, seconds, key, shifts, key_names, parts }
}

// Reads some of a file's songs, which may be none.
pub fn parse_some(text: Str) -> List<Song> fails Mistake {
  fields = read_fields(text)
  blocks = blocks_of(fields)
  var songs = List<Song>(), titles = Set<Text>(), profile = Profile.new(), at = 0
  var seen = List<Required>()
  while at < blocks.size {
    var end = at + 1
    while end < blocks.size and blocks[end].heading.kind is :part { end += 1 }
    song = read_song(blocks[at], blocks[at + 1..end], edit profile, edit seen)
    if not titles.add(input.name_key(song.title)) {
      fail blocks[at].heading.mistake("there's already a song called {song.title}")
    }

    songs.push(song)
    at = end
  }

  songs
}

pub fn parse(text: Str) -> List<Song> fails Mistake {
  songs = parse_some(text)
  if songs.is_empty() { fail Mistake { line: 1, message: "there are no songs" } }
  songs
}
