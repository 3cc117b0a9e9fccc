// Counts how many of a set of choirs sing in each entry of a catalog.
//
// Each choir has a row with a bit for every entry, so adding up the rows with bitwise adders counts
// for 512 entries at a time. The work grows with the set, which is usually a few of the choirs.
import masks
import ./bits { Block, block_bits, empty_block }
import ./catalog { Catalog, lanes }

// Rows are added this many at a time.
const batch = 8

pub type Gains {
  // The count for each place.
  pub readonly rows: List<[i32; lanes]>,
  // The choirs of the set.
  members: List<u32>,
  planes: List<Block> = List.filled(32, empty_block),
}

pub fn Gains.new(catalog: Catalog) -> Gains {
  Gains {
    rows: List.filled(catalog.singing.size, [i32(0); lanes]),
    members: List.filled(u32(catalog.choir_count + batch), u32(0)),
  }
}

// Adds two bits to each bit of the sum, and returns the carries.
inline fn add_two(edit sum: Block, first: Block, second: Block) -> Block {
  var carry = empty_block
  for k in 0..8 {
    carry[k] = (first[k] & second[k]) | ((first[k] ^ second[k]) & sum[k])
    sum[k] ^= first[k] ^ second[k]
  }

  carry
}

// Adds up one block from each member's row. The ones go in the first plane, the twos in the next,
// and so on.
inline fn add_up(blocks: [Block], width: u32, members: [u32], edit planes: [Block]) {
  var ones = empty_block, twos = empty_block, fours = empty_block
  for edit plane in planes[3..] { plane = empty_block }
  for first in 0..members.size by batch {
    at = members[first..first + batch]
    a = add_two(edit ones, blocks[u64(at[0]) * width], blocks[u64(at[1]) * width])
    b = add_two(edit ones, blocks[u64(at[2]) * width], blocks[u64(at[3]) * width])
    c = add_two(edit ones, blocks[u64(at[4]) * width], blocks[u64(at[5]) * width])
    d = add_two(edit ones, blocks[u64(at[6]) * width], blocks[u64(at[7]) * width])
    low = add_two(edit twos, a, b)
    high = add_two(edit twos, c, d)
    var carry = add_two(edit fours, low, high)
    for edit plane in planes[3..] { carry = add_two(edit plane, carry, empty_block) }
  }

  (planes[0], planes[1], planes[2]) = (ones, twos, fours)
}

// Reads 64 numbers from one word of up to eight planes.
inline fn bytes_in(planes: [Block], word: Size) -> [u8; 64] {
  var bytes = [u8(0); 64]
  for plane in reverse planes {
    mask = plane[word]
    for k in 0..64 { bytes[k] = bytes[k] +% bytes[k] }
    for k in 0..64 {
      bytes[k] = if (mask >> k) & 1 != 0 { bytes[k] +% 1 } else { bytes[k] }
    }
  }

  bytes
}

// Counts for the first `places` entries at least.
pub simd fn Gains.count(edit self, catalog: Catalog, choirs: [Block], places: Size) {
  edit members = @members[..]
  var size: Size = 0
  for at, block in choirs {
    var words = u64(0)
    for k in 0..8 {
      words |= if block[k] != 0 { u64(1) << k } else { 0 }
    }

    while words != 0 {
      word = masks.first_set_bit(words)
      first = at * block_bits + word * 64
      var left = block[word], next: Size = size
      size += left.count_ones()

      // Writing a whole batch, and some of it in vain, saves a branch that's hard to predict.
      while next < size {
        edit slots = members[next..next + batch]
        for k in 0..batch {
          slots[k] = u32.wrap(first + left.trailing_zeros())
          left &= left -% 1
        }

        next += batch
      }

      words = masks.clear_first_set_bit(words)
    }
  }

  members[size..size + batch].fill(u32(catalog.choir_count))
  edit planes = @planes[..max(u64(size).bit_width(), 3)]
  for block in 0..places.ceil_div(block_bits) {
    add_up(
      catalog.places_by_choir[block..],
      u32(catalog.row_width),
      members[..size.round_up(batch)],
      edit planes,
    )
    for word in 0..min(8, (places - block * block_bits).ceil_div(64)) {
      edit rows = @rows[(block * 8 + word) * 4..][..4]
      low = bytes_in(planes.first_items(8), word)
      for row in 0..4 {
        for k in 0..lanes { rows[row][k] = i32(low[row * lanes + k]) }
      }

      for first in 8..planes.size by 8 {
        high = bytes_in(planes[first..].first_items(8), word)
        for row in 0..4 {
          for k in 0..lanes { rows[row][k] |= i32(high[row * lanes + k]) <<% first }
        }
      }
    }
  }
}

pub inline fn Gains.at(self, place: Size) -> Int { @rows[place / lanes][place % lanes] }
