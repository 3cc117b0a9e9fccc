// A problem's entries from the shortest to the longest, laid out so that a search can weigh them
// all at once. An entry's position in that order is its *place*. The entries that fit in the time
// that's left are then always those in the first places.
import ./bits { Block, block_bits, empty_block }
import ./draft { Entry }

pub const lanes = 16
pub type Rates = [F32; lanes]

// One of the costs that entries have, and the place after the last entry that has it.
pub data Length { cost: Int, end: Size }

pub data Places { first: Size, end: Size }

pub type Catalog {
  // For each place, its entry's position in the problem.
  pub readonly entry_at: List<Size>,
  // A song's keys are next to each other.
  pub readonly places_of_song: List<Places>,
  // These start with a cost of 0, which no entry has.
  pub readonly lengths: List<Length>,
  // For each place, its entry's singer-seconds, and 1 over its cost.
  pub readonly singing: List<Rates>,
  pub readonly per_second: List<Rates>,
  // A row for each choir, which is the set of places that it sings in, and then an empty row.
  pub readonly places_by_choir: List<Block>,
  pub readonly row_width: Size,
  pub readonly choir_count: Size,
  // `longest_within` for each time from `too_short` on.
  length_by_time: List<u32>,
  too_short: Int,
}

// Swaps bit i of rows[j][k] with bit j of rows[i][k].
inline fn transpose(edit rows: [Block; 64]) {
  var mask: u64 = 0xffff_ffff
  for level in reverse 0..6 {
    step = 1 << level
    for low in 0..64 {
      if low & step != 0 { continue }
      var first = rows[low], second = rows[low | step]
      for k in 0..8 {
        moved = ((first[k] >> step) ^ second[k]) & mask
        first[k] ^= moved <<% step
        second[k] ^= moved
      }

      (rows[low], rows[low | step]) = (first, second)
    }

    mask ^= mask <<% (step / 2)
  }
}

// Fills in the rows of one block of choirs.
simd fn index_choirs(entries: [Entry], entry_at: [Size], block: Size, edit rows: [Block]) {
  width = entry_at.size.ceil_div(block_bits)
  var tile = [empty_block; 64]
  for first in 0..entry_at.size by 64 {
    for k in 0..64 {
      tile[k] = if entry_at.get(first + k) is some(at) {
        entries[at].choirs[block]
      } else {
        empty_block
      }
    }

    transpose(edit tile)
    for choir in 0..rows.size / width {
      rows[choir * width + first / block_bits][first / 64 % 8] = tile[choir % 64][choir / 64]
    }
  }
}

// They're in the order of their songs, and a song's entries all have the same cost.
pub spec fn are_by_song(entries: [Entry]) -> Bool {
  every j in 0..entries.size {
    every i in 0..j {
      entries[i].song < entries[j].song
        or (entries[i].song == entries[j].song and entries[i].cost == entries[j].cost)
    }
  }
}

// Each entry has a place, by its cost and then by its position.
spec fn is_order_of(entry_at: [Size], entries: [Entry]) -> Bool {
  entry_at.size == entries.size
    and (every at in entry_at { at < entries.size })
    and (every at in 0..entries.size { entry_at.has(at) })
    and every q in 0..entry_at.size {
      every p in 0..q {
        entries[entry_at[p]].cost < entries[entry_at[q]].cost
          or (entries[entry_at[p]].cost == entries[entry_at[q]].cost and entry_at[p] < entry_at[q])
      }
    }
}

fn shortest_first(entries: [Entry]) -> List<Size> {
  claim is_order_of(result, entries)

  var entry_at = List.filled_by(entries.size, at => Size(at))
  entry_at.sort_by_int(at => entries[at].cost)
  entry_at
}

// Of the first `count` places, each song has just those that are its entries'.
spec fn are_places(
  places_of_song: [Places],
  entry_at: [Size],
  entries: [Entry],
  count: Int,
) -> Bool {
  count <= entry_at.size
    and (every place in 0..count {
      entry_at[place] < entries.size and entries[entry_at[place]].song < places_of_song.size
    })
    and every song, own in places_of_song {
      own.end <= count and (own.end == 0 or own.first < own.end) and every place in 0..count {
        (own.first <= place < own.end) == (entries[entry_at[place]].song == song)
      }
    }
}

fn find_places(entries: [Entry], entry_at: [Size], song_count: Size) -> List<Places> {
  proved require are_by_song(entries) and is_order_of(entry_at, entries)
  claim result.size == song_count and are_places(result, entry_at, entries, entries.size)

  var places_of_song = List.filled(song_count, Places { first: 0, end: 0 })
  for place, at in entry_at {
    edit own = places_of_song[entries[at].song]

    // A song's entries cost the same and the sort is stable, so no other song comes between them.
    prove if own.end > 0 { entries[entry_at[own.end - 1]].song == entries[at].song }
    prove if own.end > 0 { entries[entry_at[own.end]].song == entries[at].song }
    own = Places { first: if own.end == 0 { place } else { own.first }, end: place + 1 }
  }

  places_of_song
}

// None of the places before the length's end costs more than it.
spec fn Length.covers(self, entry_at: [Size], entries: [Entry]) -> Bool {
  @end <= entry_at.size
    and every at in entry_at[..@end] { at < entries.size and entries[at].cost <= @cost }
}

fn find_lengths(entries: [Entry], entry_at: [Size]) -> List<Length> {
  proved require is_order_of(entry_at, entries) and every entry in entries { entry.cost > 0 }
  claim result.first() == Length { cost: 0, end: 0 }
  claim every length in result { length.covers(entry_at, entries) }

  var lengths: List<Length> = [Length { cost: 0, end: 0 }]
  for place, at in entry_at {
    cost = entries[at].cost
    if lengths[lengths.size - 1].cost < cost { lengths.push(Length { cost, end: 0 }) }
    lengths[lengths.size - 1].end = place + 1
  }

  lengths
}

// Each time from `too_short` on has a length that fits in it, or else the empty one.
spec fn is_index_by_time(length_by_time: [u32], too_short: Int, lengths: [Length]) -> Bool {
  length_by_time.first() == 0 and every extra, at in length_by_time {
    at == 0 or (at < lengths.size and lengths[at].cost <= too_short + extra)
  }
}

fn index_by_time(lengths: [Length], too_short: Int) -> List<u32> {
  claim is_index_by_time(result, too_short, lengths)

  var length_by_time: List<u32> = [0]
  for at in 1..lengths.size {
    length_by_time.grow_to(lengths[at].cost - too_short, u32(at - 1))
    length_by_time.push(u32(at))
  }

  length_by_time
}

pub spec fn Catalog.is_for(self, entries: [Entry]) -> Bool {
  opaque

  is_order_of(@entry_at, entries)
    and are_places(@places_of_song, @entry_at, entries, entries.size)
    and @lengths.first() == Length { cost: 0, end: 0 }
    and (every length in @lengths { length.covers(@entry_at, entries) })
    and is_index_by_time(@length_by_time, @too_short, @lengths)
}

// Each place has an entry, and each song has just the places of its own entries.
pub proof fn songs_have_their_places(catalog: Catalog, entries: [Entry]) {
  require catalog.is_for(entries)
  claim catalog.entry_at.size == entries.size and every at in catalog.entry_at { at < entries.size }
  claim every at, entry in entries {
    entry.song < catalog.places_of_song.size and catalog.places_of_song[entry.song].end > 0
  } by {
    prove catalog.entry_at.has(at)
  }

  claim every song, own in catalog.places_of_song {
    own.end <= entries.size
      and (own.end == 0 or own.first < own.end)
      and every place, at in catalog.entry_at {
        (own.first <= place < own.end) == (entries[at].song == song)
      }
  }
}

pub fn Catalog.of(entries: [Entry], song_count: Size, choir_count: Size) -> Catalog {
  proved require are_by_song(entries) and every entry in entries { entry.cost > 0 }
  claim result.is_for(entries)

  entry_at = shortest_first(entries)
  places_of_song = find_places(entries, entry_at, song_count)
  lengths = find_lengths(entries, entry_at)
  too_short = (lengths.get(1)?.cost else 1) - 1
  length_by_time = index_by_time(lengths, too_short)

  row_count = entries.size.round_up(64) / lanes
  var singing = List.filled(row_count, [F32(0); lanes]), per_second = copy singing
  for place, at in entry_at {
    singing[place / lanes][place % lanes] = F32(entries[at].singing)
    per_second[place / lanes][place % lanes] = 1.0 / F32(entries[at].cost)
  }

  row_width = entries.size.ceil_div(block_bits)
  var places_by_choir = List.filled((choir_count + 1) * row_width, empty_block)
  if row_width > 0 {
    chunk = block_bits * row_width
    places_by_choir[..choir_count * row_width].parallel_chunks(chunk, (first, edit rows) => {
      index_choirs(entries, entry_at, first / chunk, edit rows)
    })
  }

  Catalog {
    entry_at,
    places_of_song,
    lengths,
    singing,
    per_second,
    places_by_choir,
    row_width,
    choir_count,
    length_by_time,
    too_short,
  }
}

// Returns the position in `lengths` of the longest that fits in this time.
pub inline fn Catalog.longest_within(self, time: Int) -> Size {
  @length_by_time[min(max(time - @too_short, 0), @length_by_time.size - 1)]
}

// Returns the number of entries that fit in this time.
pub fn Catalog.places_within(self, time: Int) -> Size {
  claim every entries: List<Entry> {
    if @is_for(entries) {
      result <= @entry_at.size
        and every at in @entry_at[..result] { at < entries.size and entries[at].cost <= time }
    }
  }

  @lengths[@longest_within(time)].end
}
