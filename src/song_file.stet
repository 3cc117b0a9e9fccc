// Reads the songs from the fields of their file.
import ./input { Mistake, Singers }
import ./notes { max_seconds }
import ./pitch { Key, Shift }
import ./profile { Profile }
import ./song_fields { Block, Field }
import ./songs { Part, Required, Seconds, Song }

// Reads minutes and seconds, such as 3:05.
fn parse_length(text: Str) -> Seconds? {
  (minutes_text, some(seconds_text)) = text.cut(':') else return none
  minutes = try minutes_text.parse_digits(10)
  seconds = try seconds_text.parse_digits(10)
  if seconds_text.size != 2 or seconds >= 60 or minutes > max_seconds { return none }
  Seconds.of(minutes * 60 + seconds)
}

// Reads a key's name, or a signed number of semitones.
fn parse_shift(word: Str, written: Key) -> Shift? {
  if word.to_int() is some(semitones) { return Shift.of(semitones) }
  key = try pitch.parse_key(word)
  if key.is_minor == written.is_minor { written.shift_to(key) } else { none }
}

// Returns the shifts from the lowest up, and the keys' names in the order that they first appear.
fn read_allowed(allowed: Field, written: Key) -> (List<Shift>, List<Text>) {
  var shifts = List<Shift>(), key_names = List<Text>()
  for word in allowed.value.replace(",", " ").words() {
    mode = if written.is_minor { "minor" } else { "major" }
    shift = parse_shift(word, written) else fail allowed.mistake(
      "'{word}' isn't a {mode} key or a number of semitones{input.spelling_hint(word)}"
    )
    shifts.push_unique(shift)
    if pitch.parse_key(word) is not none { key_names.push_unique(word) }
  }

  if shifts.is_empty() { fail allowed.mistake("no key is allowed") }
  (shifts.sorted(), key_names)
}

// What the songs so far have taken. No two songs have one title, and only one is first and one
// last.
type Taken { titles: Set<Text> = Set(), ends: List<Required> = [] }

// Returns false if it's already taken.
fn Taken.add_title(edit self, title: Str) -> Bool { @titles.add(input.name_key(title)) }

// Returns false if it's first or last, and already taken.
fn Taken.add_required(edit self, required: Required) -> Bool {
  if @ends.has(required) { return false }
  if required.is_first_or_last() { @ends.push(required) }
  true
}

// Returns true if songs that were read separately could have been read together.
pub fn go_together(songs: [Song]) -> Bool {
  var taken = Taken {}
  for song in songs {
    if not (taken.add_title(song.title) and taken.add_required(song.required)) { return false }
  }

  true
}

fn read_required(field: Field, edit taken: Taken) -> Required {
  required = Required.from_name(field.value)
    else fail field.mistake("'{field.value}' isn't yes, first, last or no")
  if not taken.add_required(required) {
    fail field.mistake("another song is already {required.name}")
  }

  required
}

fn read_part(block: Block, tempo: Int, seconds: Seconds, edit profile: Profile) -> Part {
  require tempo >= 1

  name = input.read_name(block.heading.value, "part", block.heading.line)
  var sung_by: List<Text> = [input.name_key(name)], needs: Singers = 1
  if block.find(:sung_by) is some(field) {
    sung_by = field.value.split(',')
      .list()
      .map(kind => input.name_key(input.read_name(kind, "section", field.line)))
  }

  if block.find(:needs) is some(field) { needs = input.read_singers(field.value, field.line) }

  var ms = 0
  for field in block.fields {
    if field.name is not :notes { continue }
    ms += profile.add_line(field.value, field.onward, tempo, field.line)
    if ms > 1000 * seconds { fail field.mistake("these notes go past the song's length") }
  }

  sung = profile.take_notes()
  if sung.is_empty() { fail block.heading.mistake("this part has no notes") }
  Part { name, sung_by, needs, notes: sung, ms }
}

fn read_song(block: Block, part_blocks: [Block], edit profile: Profile, edit taken: Taken) -> Song {
  title = input.read_name(block.heading.value, "song", block.heading.line)
  required = if block.find(:required) is some(field) {
    read_required(field, edit taken)
  } else {
    :no
  }

  length = block.find_or_fail(:length)
  seconds = parse_length(length.value)
    else fail length.mistake("the length isn't minutes and seconds from 0:01 to 1440:00")

  beats = block.find_or_fail(:tempo)
  tempo = beats.value.parse_digits(10) else fail beats.mistake("the tempo isn't a whole number")
  if tempo < 1 { fail beats.mistake("the tempo has to be at least 1") }

  written = block.find_or_fail(:key)
  key = pitch.parse_key(written.value) else fail written.mistake(
    "'{written.value}' isn't a key such as F, Eb or C#m{input.spelling_hint(written.value)}"
  )
  var shifts: List<Shift> = [0], key_names = List<Text>()
  if block.find(:allowed) is some(allowed) { (shifts, key_names) = read_allowed(allowed, key) }
  key_names.push_unique(written.value)

  var parts = List<Part>(), names = Set<Text>()
  for part_block in part_blocks {
    part = read_part(part_block, tempo, seconds, edit profile)
    if not names.add(input.name_key(part.name)) {
      fail part_block.heading.mistake("this song already has a part called {part.name}")
    }

    parts.push(part)
  }

  if parts.is_empty() { fail block.heading.mistake("this song has no parts") }
  Song { title, required, seconds, key, shifts, key_names, parts }
}

// Reads some of a file's songs, which may be none.
pub fn parse_some(text: Str) -> List<Song> fails Mistake {
  fields = song_fields.read_fields(text)
  blocks = song_fields.blocks_of(fields)
  var songs = List<Song>(), taken = Taken {}, profile = Profile.new(), at = 0
  while at < blocks.size {
    var end = at + 1
    while end < blocks.size and blocks[end].heading.name is :part { end += 1 }
    song = read_song(blocks[at], blocks[at + 1..end], edit profile, edit taken)
    if not taken.add_title(song.title) {
      fail blocks[at].heading.mistake("there's already a song called {song.title}")
    }

    songs.push(song)
    at = end
  }

  songs
}

pub fn parse(text: Str) -> List<Song> fails Mistake {
  songs = parse_some(text)
  if songs.is_empty() { fail Mistake { line: 1, message: "there are no songs" } }
  songs
}
