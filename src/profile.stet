// Reads a part's lines of notes into its profile, which is how long it stays on each pitch.
//
// Notes are nearly all of a songs file, but they're spelled in only a few ways. So words are found
// 64 bytes at a time, and their pitches and lengths are looked up. `notes.read_word` reads any word
// that isn't found, and reports mistakes.
import masks
import ./notes { Note }
import ./pitch { pitch_count }

// This stands in for a pitch.
const rest = pitch_count

// A spelling is filled out to a fixed size with the byte FF, which is never in UTF-8. These are the
// bytes to add to a spelling of each size.
const fillers: List<[u64; 2]> = List.filled_by(16, size => [filler(size), filler(size - 8)])

fn filler(size: Int) -> u64 {
  if size >= 8 { 0 } else { u64.max_value() <<% (8 * max(size, 0)) }
}

// The multiplier was chosen to give each name a slot of its own.
inline fn name_slot(spelling: u32) -> Int { (spelling *% 0x0880_3bd9) >> 22 }

data Name { spelling: u32 = 0, pitch: u8 = 0 }

// Every name of up to three bytes for a pitch or a rest, apart from numbers with leading zeros.
const names = name_table()

fn name_table() -> [Name; 1024] {
  var written: List<Text> = ["r"], table = [Name {}; 1024]
  for number in 0..pitch_count { written.push("{number}") }
  for letter in "CDEFGAB".chars {
    for octave in 0..=9 {
      written.append(["{letter}{octave}", "{letter}#{octave}", "{letter}b{octave}"])
    }
  }

  for name in written {
    number: Int = if name == "r" { rest } else { pitch.parse(name) else continue }
    spelling = u32.wrap(name.bytes.load_le64_padded() | filler(name.size))
    table[name_slot(spelling)] = Name { spelling, pitch: u8(number) }
  }

  table
}

// A number of beats that has been read before.
data Beats { spelling: [u64; 2] = [0, 0], tempo: Int = 0, ms: u32 = 0 }

inline fn beats_slot(spelling: [u64; 2]) -> Int {
  Int(((spelling[0] ^ ~spelling[1]) *% 0x9e37_79b9_7f4a_7c15) >> 56)
}

// 64 bytes to look for words in, and enough after them to load a spelling from any of them.
const window_size = 96

pub type Profile {
  // This has an item for every u8, so that it can be indexed without a guard.
  ms: [Int; 256] = [0; 256],
  beats: [Beats; 256] = [Beats {}; 256],
}

pub fn Profile.new() -> Profile { Profile {} }

// Returns the word's milliseconds.
fn Profile.add_word(edit self, word: Str, tempo: Int, line: Int) -> Int {
  require tempo >= 1

  (sung, ms) = notes.read_word(word, tempo, line)
  @ms[sung else rest] += ms
  if word.cut(':').1 is some(beats) and beats.size < 16 {
    (low, high) = (beats.bytes.first_items(8), beats.bytes[min(beats.size, 8)..])
    spelling = [
      low.load_le64_padded() | filler(low.size),
      high.load_le64_padded() | filler(high.size),
    ]
    @beats[beats_slot(spelling)] = Beats { spelling, tempo, ms: u32(ms) }
  }

  ms
}

// Adds a line of notes, and returns the milliseconds that they and its rests take. `onward` is the
// line and whatever follows it.
pub simd fn Profile.add_line(edit self, text: Str, onward: [u8], tempo: Int, line: Int) -> Int {
  require tempo >= 1

  var total = 0, at: Size = 0
  while at < text.size and at + window_size <= onward.size {
    window = onward[at..at + window_size]
    past_end = if text.size - at < 64 { u64.max_value() <<% (text.size - at) } else { 0 }
    gaps = past_end
      | masks.bitmask_x64(k => (window[k] == ' ') | (window[k] == '\t') | (window[k] | 1 == '\r'))
    colons = masks.bitmask_x64(k => window[k] == ':')
    bar_lines = masks.bitmask_x64(k => window[k] == '|') & ((gaps <<% 1) | 1) & (gaps >> 1)
    words = ~(gaps | bar_lines)

    var starts = words & ~(words <<% 1), ends = ~words & (words <<% 1)
    while ends != 0 {
      (start, end) = (masks.first_set_bit(starts), masks.first_set_bit(ends))
      (starts, ends) = (masks.clear_first_set_bit(starts), masks.clear_first_set_bit(ends))
      name_size = (colons >> start).trailing_zeros()
      beats_at = start + name_size + 1
      if name_size <= 3 and 0 <= end - beats_at < 16 {
        name_spelling = window.load_le32(start) | u32.wrap(fillers[name_size][0])
        fill = fillers[end - beats_at]
        spelling = [window.load_le64(beats_at) | fill[0], window.load_le64(beats_at + 8) | fill[1]]
        (name, beats) = (names[name_slot(name_spelling)], @beats[beats_slot(spelling)])
        if name.spelling == name_spelling
            and beats.spelling[0] == spelling[0]
            and beats.spelling[1] == spelling[1]
            and beats.tempo == tempo {
          @ms[name.pitch] += beats.ms
          total += beats.ms
          continue
        }
      }

      total += @add_word(text[at + start..at + end], tempo, line)
    }

    // Any start that's left is of a word that goes on past the window.
    if starts == 1 { break }
    at += starts.trailing_zeros()
  }

  if at < text.size {
    for word in text[at..].words() {
      if word != "|" { total += @add_word(word, tempo, line) }
    }
  }

  total
}

// Returns one note for each pitch that's sung, from the lowest up, and empties the profile. No
// pitch may have been held for over a day in all.
pub simd fn Profile.take_notes(edit self) -> List<Note> {
  sung = [masks.bitmask_x64(k => @ms[k] != 0), masks.bitmask_x64(k => @ms[64 + k] != 0)]
  var notes = List<Note>()
  notes.reserve(sung[0].count_ones() + sung[1].count_ones())
  for half, pitches in sung {
    var left = pitches
    while left != 0 {
      number = 64 * half + masks.first_set_bit(left)
      notes.push(Note { pitch: number, ms: replace(edit @ms[number], 0) })
      left = masks.clear_first_set_bit(left)
    }
  }

  @ms[rest] = 0
  notes
}
