// Output that's put together from many short, ready-made texts, and printed a page at a time.

// Texts are copied this many bytes at a time.
pub const step = 64

// The runtime grows a pipe to hold one write, and this is the least that gets it a whole megabyte.
const full_size = 512 * 1024 + 1

pub type Page { bytes: List<u8> = List.filled(2 * full_size, u8(0)), size: Size = 0 }

pub fn Page.new() -> Page { Page {} }

pub fn Page.text(self) -> [u8] { @bytes[..@size] }

pub fn Page.print_if_full<E>(edit self, print: fn([u8]) fails E) {
  if @size < full_size { return }
  print(@text())
  @size = 0
}

// Has `write` add up to `most` bytes, and return how many it added. It may spoil a vector's worth
// of bytes after them, as the `put` functions do. Those write at `at`, and move it on.
pub inline fn Page.add_with(edit self, most: Int, write: fn(edit [u8]) -> Size) {
  if @bytes.size < @size + most + step { @bytes.grow_to(@size + most + step, 0) }
  @size += write(edit @bytes[@size..])
}

pub fn Page.add(edit self, text: [u8]) {
  @add_with(text.size, (edit out) => {
    out[..text.size].copy_from(text)
    text.size
  })
}

// Texts with spare bytes after them, so that each can be copied in whole vectors.
pub type Phrases {
  pub readonly bytes: List<u8> = List.filled(step, u8(0)),
  pub readonly ends: List<Size> = [0],
  pub readonly longest: Size = 0,
}

pub fn Phrases.new() -> Phrases { Phrases {} }

pub fn Phrases.push(edit self, text: [u8]) {
  @bytes.truncate(@bytes.size - step)
  @bytes.extend(text)
  @ends.push(@bytes.size)
  @bytes.grow_by(step, 0)
  @longest = max(@longest, text.size)
}

pub fn Phrases.of(texts: [Str]) -> Phrases {
  var phrases = Phrases()
  for text in texts { phrases.push(text) }
  phrases
}

pub fn Phrases.get(self, index: Size) -> [u8] { @bytes[@ends[index]..@ends[index + 1]] }

// Returns the total size of a range of the texts.
pub fn Phrases.size_of(self, first: Size, end: Size) -> Int { @ends[end] - @ends[first] }

pub inline fn Phrases.put(self, index: Size, edit out: [u8], edit at: Size) {
  put_span(@bytes, @ends[index], @ends[index + 1] - @ends[index], edit out, edit at)
}

// Puts `size` bytes from `first` on, which need a vector's worth of bytes after them.
pub inline fn put_span(bytes: [u8], first: Size, size: Size, edit out: [u8], edit at: Size) {
  if size > step { out[at..at + size].copy_from(bytes[first..first + size]) }
  put_short(bytes, first, size, edit out, edit at)
}

// The same, for up to `step` bytes.
pub inline fn put_short(bytes: [u8], first: Size, size: Size, edit out: [u8], edit at: Size) {
  out[at..at + step].copy_from(bytes[first..first + step])
  at += size
}

pub inline fn put_spaces(count: Size, edit out: [u8], edit at: Size) {
  for done in 0..count by step { out[at + done..][..step].copy_from([u8(' '); step]) }
  at += count
}

// Returns a number's digits, with the first in the lowest byte, and how many there are.
inline fn digits_of(number: u64) -> (u64, Int) {
  require number < 100_000_000

  fours = (number / 10_000) | ((number % 10_000) << 32)
  hundreds = ((fours *% 10_486) >> 20) & 0x7f_0000_007f
  twos = hundreds | ((fours -% 100 *% hundreds) <<% 16)
  tens = ((twos *% 103) >> 10) & 0xf_000f_000f_000f
  ones = tens | ((twos -% 10 *% tens) <<% 8)
  zeros = (ones | (1 << 56)).trailing_zeros() / 8
  ((ones | 0x3030_3030_3030_3030) >> (8 * zeros), 8 - zeros)
}

pub inline fn put_number(number: Int, edit out: [u8], edit at: Size) {
  if 0 <= number < 100_000_000 {
    (digits, size) = digits_of(u64(number))
    out.store_le64(at, digits)
    at += size
  } else {
    text = "{number}"
    out[at..at + text.size].copy_from(text)
    at += text.size
  }
}
