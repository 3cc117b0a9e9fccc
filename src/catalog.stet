// A problem's entries from the shortest to the longest, laid out so that a search can weigh them
// all at once. An entry's position in that order is its *place*. The entries that fit in the time
// that's left are then always those in the first places.
import ./bits { Block, block_bits, empty_block }
import ./draft { Entry }

pub const lanes = 16
pub type Rates = [F32; lanes]

// One of the costs that entries have, and the place after the last entry that has it.
pub data Length { cost: Int, end: Size }

pub data Places { first: Size, end: Size }

pub type Catalog {
  // For each place, its entry's position in the problem.
  pub readonly entry_at: List<Size>,
  // A song's keys are next to each other.
  pub readonly places_of_song: List<Places>,
  // These start with a cost of 0, which no entry has.
  pub readonly lengths: List<Length>,
  // For each place, its entry's singer-seconds, and 1 over its cost.
  pub readonly singing: List<Rates>,
  pub readonly per_second: List<Rates>,
  // A row for each choir, which is the set of places that it sings in, and then an empty row.
  pub readonly places_by_choir: List<Block>,
  pub readonly row_width: Size,
  pub readonly choir_count: Size,
  // `longest_within` for each time from `too_short` on.
  length_by_time: List<u32>,
  too_short: Int,
}

// Swaps bit i of rows[j][k] with bit j of rows[i][k].
inline fn transpose(edit rows: [Block; 64]) {
  var mask: u64 = 0xffff_ffff
  for level in reverse 0..6 {
    step = 1 << level
    for low in 0..64 {
      if low & step != 0 { continue }
      var first = rows[low], second = rows[low | step]
      for k in 0..8 {
        moved = ((first[k] >> step) ^ second[k]) & mask
        first[k] ^= moved <<% step
        second[k] ^= moved
      }

      (rows[low], rows[low | step]) = (first, second)
    }

    mask ^= mask <<% (step / 2)
  }
}

// Fills in the rows of one block of choirs.
simd fn index_choirs(entries: [Entry], entry_at: [Size], block: Size, edit rows: [Block]) {
  width = entry_at.size.ceil_div(block_bits)
  var tile = [empty_block; 64]
  for first in 0..entry_at.size by 64 {
    for k in 0..64 {
      tile[k] = if entry_at.get(first + k) is some(at) {
        entries[at].choirs[block]
      } else {
        empty_block
      }
    }

    transpose(edit tile)
    for choir in 0..rows.size / width {
      rows[choir * width + first / block_bits][first / 64 % 8] = tile[choir % 64][choir / 64]
    }
  }
}

pub fn Catalog.of(entries: [Entry], song_count: Size, choir_count: Size) -> Catalog {
  var entry_at = List.filled_by(entries.size, at => Size(at))
  entry_at.sort_by_int(at => entries[at].cost)

  row_count = entries.size.round_up(64) / lanes
  var singing = List.filled(row_count, [F32(0); lanes]), per_second = copy singing
  var lengths: List<Length> = [Length { cost: 0, end: 0 }]
  var places_of_song = List.filled(song_count, Places { first: 0, end: 0 })
  for place, at in entry_at {
    entry = entries[at]
    edit own = places_of_song[entry.song]
    own = Places { first: if own.end == 0 { place } else { own.first }, end: place + 1 }
    singing[place / lanes][place % lanes] = F32(entry.singing)
    per_second[place / lanes][place % lanes] = 1.0 / F32(entry.cost)
    if lengths[lengths.size - 1].cost < entry.cost {
      lengths.push(Length { cost: entry.cost, end: 0 })
    }

    lengths[lengths.size - 1].end = place + 1
  }

  too_short = (lengths.get(1)?.cost else 1) - 1
  var length_by_time: List<u32> = [0]
  for at in 1..lengths.size {
    length_by_time.grow_to(lengths[at].cost - too_short, u32(at - 1))
    length_by_time.push(u32(at))
  }

  row_width = entries.size.ceil_div(block_bits)
  var places_by_choir = List.filled((choir_count + 1) * row_width, empty_block)
  if row_width > 0 {
    chunk = block_bits * row_width
    places_by_choir[..choir_count * row_width].parallel_chunks(chunk, (first, edit rows) => {
      index_choirs(entries, entry_at, first / chunk, edit rows)
    })
  }

  Catalog {
    entry_at,
    places_of_song,
    lengths,
    singing,
    per_second,
    places_by_choir,
    row_width,
    choir_count,
    length_by_time,
    too_short,
  }
}

// Returns the position in `lengths` of the longest that fits in this time.
pub inline fn Catalog.longest_within(self, time: Int) -> Size {
  @length_by_time[min(max(time - @too_short, 0), @length_by_time.size - 1)]
}

// Returns the number of entries that fit in this time.
pub fn Catalog.places_within(self, time: Int) -> Size { @lengths[@longest_within(time)].end }
