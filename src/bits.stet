// Sets of small numbers, and a count for each number, laid out so that a vector holds 512 of them.

import masks

pub const block_bits = 512
pub type Block = [u64; 8]
pub const empty_block: Block = [0; 8]

// Returns a set that has room for the numbers below `size`.
pub fn empty_set(size: Size) -> List<Block> {
  claim result.size == size.ceil_div(block_bits)
  claim every number: Size { not holds(result, number) }

  List.filled(size.ceil_div(block_bits), empty_block)
}

pub spec fn holds(set: [Block], number: Int) -> Bool {
  0 <= number < set.size * block_bits
    and (set[number / block_bits][number / 64 % 8] >> (number % 64)) & 1 != 0
}

pub inline fn has(set: [Block], number: Size) -> Bool {
  claim result == holds(set, number)

  (set[number / block_bits][number / 64 % 8] >> (number % 64)) & 1 != 0
}

pub inline fn add(edit set: [Block], number: Size) {
  claim every other: Size {
    holds(set, other) == (other == number or holds(old set, other))
  }

  set[number / block_bits][number / 64 % 8] |= u64(1) << (number % 64)
}

// Replaces the 64 numbers from `64 * word` on.
pub inline fn set_word(edit set: [Block], word: Size, mask: u64) {
  claim every number: Size {
    holds(set, number)
      == if number / 64 == word { has_bit(mask, number % 64) } else { holds(old set, number) }
  }

  set[word / 8][word % 8] = mask
}

pub simd fn add_all(edit set: [Block], other: [Block]) {
  require set.size == other.size

  for at in 0..set.size {
    for k in 0..8 { set[at][k] |= other[at][k] }
  }
}

pub simd fn count_shared(set: [Block], other: [Block]) -> Int {
  require set.size == other.size

  // A count of bits that are in memory can't overflow.
  var sums = [0; 8], total = 0
  for at in 0..set.size {
    for k in 0..8 {
      sums[k] = sums[k] +% (set[at][k] & other[at][k]).count_ones()
    }
  }

  for k in 0..8 { total = total +% sums[k] }
  total
}

pub fn count(set: [Block]) -> Int { count_shared(set, set) }

// These are the numbers below `size` that aren't in the set, in order.
pub spec fn are_missing(numbers: [Size], set: [Block], size: Int) -> Bool {
  (every number in numbers { number < size and not holds(set, number) })
    and (every number in 0..size { holds(set, number) or numbers.has(number) })
    and every at in 1..numbers.size { numbers[at - 1] < numbers[at] }
}

pub fn missing(set: [Block], size: Size) -> List<Size> {
  claim are_missing(result, set, size)

  var numbers = List<Size>()
  numbers.reserve(size - count(set))
  for word in 0..size.ceil_div(64) {
    invariant are_missing(numbers, set, min(64 * word, size))

    first = 64 * word
    var left = ~set[word / 8][word % 8] & (u64.max_value() >> max(first + 64 - size, 0))
    spec var from = 0
    while left != 0 {
      invariant 0 <= from <= 64 and first + from <= size and are_missing(numbers, set, first + from)
      invariant every k in 0..64 {
        has_bit(left, k) == (from <= k and first + k < size and not holds(set, first + k))
      }

      numbers.push(first + masks.first_set_bit(left))
      spec from = masks.first_set_bit(left) + 1
      left = masks.clear_first_set_bit(left)
    }
  }

  numbers
}

// The counts are in two's complement. The first plane is the set of numbers whose count is odd, the
// next has the twos, and so on, so the last has the numbers whose count is negative.
pub type Counts { size: Size, width: Size, depth: Size, planes: List<Block> }

// No count may ever be further from 0 than `limit`.
pub fn Counts.new(size: Size, limit: Size) -> Counts {
  (width, depth) = (size.ceil_div(block_bits), u64(limit).bit_width() + 1)
  Counts { size, width, depth, planes: List.filled(width * depth, empty_block) }
}

pub fn Counts.of(values: [Int], limit: Size) -> Counts {
  var counts = Counts(values.size, limit)
  for plane in 0..counts.depth {
    for first in 0..values.size by 64 {
      var word: u64 = 0
      for k in 0..min(64, values.size - first) {
        word |= u64((values[first + k] >> plane) & 1) << k
      }

      counts.planes[plane * counts.width + first / block_bits][first / 64 % 8] = word
    }
  }

  counts
}

fn Counts.plane(self, at: Size) -> [Block] { @planes[at * @width..][..@width] }

pub fn Counts.negatives(self) -> [Block] { @planes[@planes.size - @width..] }

pub simd fn Counts.zeros(self) -> List<Block> {
  var set = List.filled(@width, empty_block)
  for first in 0..@size by 64 {
    set[first / block_bits][first / 64 % 8] = u64.max_value() >> max(first + 64 - @size, 0)
  }

  for plane in 0..@depth {
    for at, block in @plane(plane) {
      for k in 0..8 { set[at][k] &= ~block[k] }
    }
  }

  set
}

pub fn Counts.get(self, number: Size) -> Int {
  var count = -Int(has(@negatives(), number))
  for at in reverse 0..@depth - 1 { count = 2 * count + Int(has(@plane(at), number)) }
  count
}

pub fn Counts.copy_from(edit self, other: Counts) { @planes.copy_from(other.planes) }

// A carry goes on past each bit that was 1, and a borrow past each that was 0.
inline fn Counts.ripple(edit self, set: [Block], is_borrow: Bool) {
  (width, depth) = (@width, @depth)
  edit planes = @planes[..]
  for first, block in set {
    var carry = block, at = first
    for _ in 0..depth {
      edit plane = planes[at]
      var sum = empty_block
      for k in 0..8 { sum[k] = plane[k] ^ carry[k] }
      for k in 0..8 {
        carry[k] &= if is_borrow { sum[k] } else { ~sum[k] }
      }

      plane = sum
      at += width
    }
  }
}

pub simd fn Counts.increment(edit self, set: [Block]) { @ripple(set, is_borrow: false) }

pub simd fn Counts.decrement(edit self, set: [Block]) { @ripple(set, is_borrow: true) }
