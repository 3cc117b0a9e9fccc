// Output that's put together from many short, ready-made texts, and printed a page at a time.

// Texts are copied this many bytes at a time.
pub const step = 64

// The runtime grows a pipe to hold one write, and this is the least that gets it a whole megabyte.
const full_size = 512 * 1024 + 1

pub type Page { bytes: List<u8> = List.filled(2 * full_size, u8(0)), size: Size = 0 }
  where size <= bytes.size

// `out` has what it had before `from`, and then the text, which ends at `at`.
pub spec fn has_put(out: [u8], at: Int, before: [u8], from: Int, text: [u8]) -> Bool {
  0 <= from <= at <= out.size and out.size == before.size and out[..at] == before[..from] + text
}

pub fn Page.new() -> Page { Page {} }

pub fn Page.text(self) -> [u8] { @bytes[..@size] }

pub fn Page.print_if_full<E>(edit self, print: fn([u8]) fails E) {
  if @size < full_size { return }
  print(@text())
  @size = 0
}

// Has `write` add up to `most` bytes, and return how many it added. It may spoil a vector's worth
// of bytes after them, as the `put` functions do. Those write at `at`, and move it on.
pub inline fn Page.add_with(edit self, most: Int, write: fn(edit [u8]) -> Size) {
  if @bytes.size < @size + most + step { @bytes.grow_to(@size + most + step, 0) }
  @size += write(edit @bytes[@size..])
}

pub fn Page.add(edit self, text: [u8]) {
  claim @text() == (old self).text() + text

  @add_with(text.size, (edit out) => {
    out[..text.size].copy_from(text)
    text.size
  })
}

pub fn Page.drop_last(edit self, count: Size) {
  claim @text() == (old self).text()[..(old self).text().size - count]

  @size -= count
}

// Texts with spare bytes after them, so that each can be copied in whole vectors.
pub type Phrases {
  pub readonly bytes: List<u8> = List.filled(step, u8(0)),
  pub readonly ends: List<Size> = [0],
  pub readonly longest: Size = 0,
}
  claim @ends.last() == @bytes.size - step and every end in @ends { end <= @bytes.size - step }
  claim every at in 1..@ends.size { 0 <= @ends[at] - @ends[at - 1] <= @longest }

pub spec fn Phrases.item(self, index: Int) -> [u8] {
  if 0 <= index < @ends.size - 1 { @bytes[@ends[index]..@ends[index + 1]] } else { [] }
}

pub fn Phrases.new() -> Phrases { Phrases {} }

pub fn Phrases.push(edit self, text: [u8]) {
  @bytes.truncate(@bytes.size - step)
  @bytes.extend(text)
  @ends.push(@bytes.size)
  @bytes.grow_by(step, 0)
  @longest = max(@longest, text.size)
}

pub fn Phrases.get(self, index: Size) -> [u8] { @bytes[@ends[index]..@ends[index + 1]] }

// Returns the total size of a range of the texts.
pub fn Phrases.size_of(self, first: Size, end: Size) -> Int { @ends[end] - @ends[first] }

pub inline fn Phrases.put(self, index: Size, edit out: [u8], edit at: Size) {
  claim has_put(out, at, old out, old at, @item(index))

  put_span(@bytes, @ends[index], @ends[index + 1] - @ends[index], edit out, edit at)
}

// Puts `size` bytes from `first` on, which need a vector's worth of bytes after them.
pub inline fn put_span(bytes: [u8], first: Size, size: Size, edit out: [u8], edit at: Size) {
  claim first + size <= bytes.size and has_put(out, at, old out, old at, bytes[first..first + size])

  if size > step { out[at..at + size].copy_from(bytes[first..first + size]) }
  out[at..at + step].copy_from(bytes[first..first + step])
  at += size
}

// The same, for up to `step` bytes.
pub inline fn put_short(bytes: [u8], first: Size, size: Size, edit out: [u8], edit at: Size) {
  claim if size <= step {
    first + size <= bytes.size and has_put(out, at, old out, old at, bytes[first..first + size])
  }

  out[at..at + step].copy_from(bytes[first..first + step])
  at += size
}

pub inline fn put_spaces(count: Size, edit out: [u8], edit at: Size) {
  for done in 0..count by step { out[at + done..][..step].copy_from([u8(' '); step]) }
  at += count
}

spec fn byte_in(word: u64, at: Int) -> Int {
  require 0 <= at < 8

  (word >> (8 * at)) & 0xff
}

// The number that four digits make, from this byte up.
spec fn four_digits(word: u64, at: Int) -> Int {
  require 0 <= at <= 4

  1000 * byte_in(word, at)
    + 100 * byte_in(word, at + 1)
    + 10 * byte_in(word, at + 2)
    + byte_in(word, at + 3)
}

// Returns the eight digits of two numbers, with the first in the lowest byte.
inline fn spread_digits(high: u64, low: u64) -> u64 {
  require high < 10_000, low < 10_000
  claim every at in 0..8 { byte_in(result, at) <= 9 } by bits
  claim four_digits(result, 0) == high and four_digits(result, 4) == low by bits

  fours = high | (low << 32)
  hundreds = ((fours *% 10_486) >> 20) & 0x7f_0000_007f
  twos = hundreds | ((fours -% 100 *% hundreds) <<% 16)
  tens = ((twos *% 103) >> 10) & 0xf_000f_000f_000f
  tens | ((twos -% 10 *% tens) <<% 8)
}

// Returns eight digits as text without their leading zeros, and how many are left.
inline fn trim_digits(ones: u64) -> (u64, Int) {
  proved require every at in 0..8 { byte_in(ones, at) <= 9 }
  spec zeros = 8 - result.1
  claim 0 <= zeros <= 7 and (zeros == 7 or byte_in(ones, zeros) != 0)
  claim every at in 0..8 {
    if at < zeros { byte_in(ones, at) == 0 }
  }

  claim every at in 0..8 {
    if at < result.1 { byte_in(result.0, at) == '0' + byte_in(ones, at + zeros) }
  }

  skipped = (ones | (1 << 56)).trailing_zeros() / 8
  ((ones | 0x3030_3030_3030_3030) >> (8 * skipped), 8 - skipped)
}

// Returns a number's digits, with the first in the lowest byte, and how many there are.
inline fn digits_of(number: u64) -> (u64, Int) {
  require number < 100_000_000
  claim 1 <= result.1 <= 8 and decimal(number).size == result.1
  claim every at in 0..result.1 { decimal(number)[at] == byte_in(result.0, at) }

  ones = spread_digits(number / 10_000, number % 10_000)
  (text, size) = trim_digits(ones)
  spec digits = range_list(0, 8).map(at => byte_in(ones, at))
  proof eight_digits(digits, 8 - size, number)
  (text, size)
}

// The number that the first `count` digits make.
spec fn leading(digits: [Int], count: Int) -> Int {
  require 0 <= count <= digits.size

  if count == 0 { 0 } else { 10 * leading(digits, count - 1) + digits[count - 1] }
}

proof fn leading_is_decimal(digits: [Int], zeros: Int, count: Int) {
  require 0 <= zeros < count <= digits.size, every digit in digits { 0 <= digit <= 9 }
  require every at in 0..zeros { digits[at] == 0 }
  require digits[zeros] != 0 or count == zeros + 1

  spec number = leading(digits, count)
  claim number >= digits[zeros] and decimal(number).size == count - zeros
  claim every at in 0..count - zeros { decimal(number)[at] == '0' + digits[zeros + at] }

  if count > zeros + 1 {
    leading_is_decimal(digits, zeros, count - 1)
  } else {
    prove every n in 0..=zeros { leading(digits, n) == 0 }
  }
}

proof fn eight_digits(digits: [Int], zeros: Int, number: Int) {
  require digits.size == 8, 0 <= zeros <= 7, every digit in digits { 0 <= digit <= 9 }
  require every at in 0..zeros { digits[at] == 0 }
  require digits[zeros] != 0 or zeros == 7
  require number
    == 10_000 * (1000 * digits[0] + 100 * digits[1] + 10 * digits[2] + digits[3])
      + 1000 * digits[4]
      + 100 * digits[5]
      + 10 * digits[6]
      + digits[7]
  claim decimal(number).size == 8 - zeros
  claim every at in 0..8 - zeros { decimal(number)[at] == '0' + digits[zeros + at] }

  leading_is_decimal(digits, zeros, 8)
}

pub inline fn put_number(number: Int, edit out: [u8], edit at: Size) {
  claim has_put(out, at, old out, old at, signed_decimal(number))

  if 0 <= number < 100_000_000 {
    (digits, size) = digits_of(u64(number))
    out.store_le64(at, digits)
    at += size
  } else {
    text = "{number}"
    out[at..at + text.size].copy_from(text)
    at += text.size
  }
}
