// Looks for a way to meet the parts' needs by trying every way that might. That's as hard as
// packing bins, so the search gives up after a fixed amount of work.
import graph { Network }
import ./input { Singers }
import ./seating { Choice }

// A section that can take several parts.
pub data Mover { singers: Singers, choices: [Choice] }

// `found` has a position in each mover's choices.
pub type Fit = found(picks: List<Size>) | impossible | gave_up

// A step costs this much, and one more for each of the network's edges. The search may spend about
// 50 ms, but it counts steps and not time, so that runs agree.
const step_cost = 20
const max_cost = 2_000_000

// The movers that have the same parts to choose from, less those that have been seated.
data Pool { parts: List<Size>, singers: Int = 0, sections: Int = 0 }

// The network's other nodes are the parts, and then the pools.
const source = 0
const sink = 1

type Search {
  movers: [Mover],
  // The voices on each part, less what it needs.
  spare: List<Int>,
  // The choices of the first movers, which have been seated.
  picks: List<Size> = [],
  pools: List<Pool>,
  pool_of: List<Size>,
  // For each mover, the greatest number that divides its size and those of all the later ones.
  units: List<Int>,
  // An edge from each part to the sink, and for each pool, one to it and one to each of its parts.
  network: Network,
}

fn Search.new(movers: [Mover], take spare: List<Int>) -> Search {
  var pools = List<Pool>(), pool_by_parts = Map<List<Size>, Size>()
  var pool_of = List<Size>(), parts = List<Size>()
  for mover in movers {
    parts.clear()
    for choice in mover.choices { parts.push(choice.part) }
    at = pool_by_parts.get_or_insert(parts, pools.size)
    if at == pools.size { pools.push(Pool { parts }) }
    pools[at].singers += mover.singers
    pools[at].sections += 1
    pool_of.push(at)
  }

  var units = List.filled(movers.size + 1, 0)
  for at, mover in reverse movers { units[at] = units[at + 1].gcd(mover.singers) }

  var edges = List.filled_by(spare.size, part => (2 + part, sink))
  for at, pool in pools {
    node = 2 + spare.size + at
    edges.push((source, node))
    for part in pool.parts { edges.push((node, 2 + part)) }
  }

  network = Network.from_edges(2 + spare.size + pools.size, edges)
    else panic("each edge joins two of the nodes")
  Search { movers, spare, pools, pool_of, units, network }
}

// Adds the mover to one of its choices, or with a sign of -1, takes it off again.
fn Search.count(edit self, at: Size, pick: Size, sign: Int) {
  mover = @movers[at]
  @spare[mover.choices[pick].part] += sign * mover.singers
  edit pool = @pools[@pool_of[at]]
  pool.singers -= sign * mover.singers
  pool.sections -= sign
}

// Returns false if the pools can't give each part what it wants, even by splitting sections.
fn Search.can_supply(self, wants: [Int], supply: fn(Pool) -> Int) -> Bool {
  // Only thousands of parts could want too much for the network, and then nothing is ruled out.
  total = u32.of(wants.sum()) else return true
  var capacities = wants.map(wanted => u32(wanted))
  for pool in @pools {
    capacities.grow_by(1 + pool.parts.size, u32(min(supply(pool), total)))
  }

  @network.max_flow(source, sink, capacities).total == total
}

// Returns false if the movers that are left surely can't make up the voices that are missing.
fn Search.has_hope(self, missing: [Int]) -> Bool {
  if missing.all(voices => voices == 0) { return true }
  largest = @movers.get(@picks.size)?.singers else return false
  unit = @units[@picks.size]

  // There have to be enough singers, who come in whole units, and enough sections.
  @can_supply(missing.map(voices => voices.round_up(unit)), pool => pool.singers)
    and @can_supply(missing.map(voices => voices.ceil_div(largest)), pool => pool.sections)
}

// Returns the next mover's picks, with the best last. That's the part that has the fewest voices to
// spare, and then the least strain.
fn Search.next_picks(self) -> List<Size> {
  choices = @movers[@picks.size].choices
  var picks = List.filled_by(choices.size, pick => Size(pick))
  picks.sort_by(pick => (@spare[choices[pick].part], choices[pick].strain))
  picks.reversed()
}

// The movers go from the largest down. `spare` has each part's voices without them, less what it
// needs.
pub fn find(movers: [Mover], take spare: List<Int>) -> Fit {
  require every at in 1..movers.size { movers[at - 1].singers >= movers[at].singers }

  var search = Search(movers, spare), cost = 0
  var seen = Set<(Size, List<Int>)>(), untried = List<List<Size>>()
  while cost < max_cost {
    cost += step_cost + search.network.edge_count
    missing = search.spare.map(voices => max(-voices, 0))

    // If the search has been here before, it came to nothing.
    if seen.add((search.picks.size, missing)) and search.has_hope(missing) {
      if search.picks.size == movers.size { return :found(search.picks) }
      untried.push(search.next_picks())
    }

    // Goes on with the latest mover that has another pick to try.
    loop {
      if untried.is_empty() { return :impossible }
      at = untried.size - 1
      if at < search.picks.size { search.count(at, search.picks.remove(at), sign: -1) }
      if untried[at].pop() is some(pick) {
        search.count(at, pick, sign: 1)
        search.picks.push(pick)
        break
      }

      untried.truncate(at)
    }
  }

  :gave_up
}
