import random { Rng }
import ./draft { Entry, Merit }

fn any_set(edit rng: Rng, size: Size) -> List<Block> {
  var set = bits.empty_set(size)
  is_full = rng.chance(0.3)
  for first in 0..size by 64 {
    word = if is_full { u64.max_value() } else { rng.next() }
    set[first / block_bits][first / 64 % 8] = word >> max(first + 64 - size, 0)
  }

  set
}

test "each gain is the number of choirs that an entry shares with the set" {
  (choir_count, entry_count) = (each(1, 9, 512, 700), each(1, 64, 600))
  var rng = random.new(choir_count + entry_count)
  var sets = List<List<Block>>()
  var entries = List<Entry>()
  for _ in 0..entry_count { sets.push(any_set(edit rng, choir_count)) }
  for song, choirs in sets {
    entries.push(Entry {
      song,
      key: 0,
      cost: rng.between(5, 9),
      choirs,
      merit: Merit {},
      singing: 1.0,
    })
  }

  catalog = Catalog.of(entries, entry_count, choir_count)
  var gains = Gains(catalog)
  for time in 4..=10 {
    (choirs, places) = (any_set(edit rng, choir_count), catalog.places_within(time))
    expect places == entries.count(entry => entry.cost <= time)
    gains.count(catalog, choirs, places)
    for place, at in catalog.entry_at[..places] {
      expect entries[at].cost <= time and gains.at(place) == bits.count_shared(choirs, sets[at])
    }
  }
}
