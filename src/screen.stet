// Shows, for most shakes of one draft, that no way of filling the time that's left would make up
// for them. That takes a few additions, and the search can then skip them without changing its
// course.
//
// Each entry gets three values. A program gains no more promised songs over the draft than it gains
// in either of the first two, summed over its entries, and it gains just as much singing as in the
// third.
import ./catalog { Catalog }
import ./draft { Draft, Problem }
import ./gains { Gains }
import ./shake { Shake }

type Values = [F64; 4]
const zeros: Values = [0.0; 4]

// An entry's choirs that are below their promise in the draft, those that are at or below it, and
// its singer-seconds.
const below_lane = 0
const at_or_below_lane = 1
const singing_lane = 2

// This makes a bound safe from rounding.
const margin = 1.000_000_001

// With more dropped songs than this, a trial is quicker than trying every choice of them.
const max_returns = 5

// The most that one entry has of each value, and the most for each second of its cost.
data Most { value: Values = zeros, rate: Values = zeros }

pub type Screen {
  by_entry: List<Values>,
  // The most that any of a song's keys has.
  by_song: List<Values>,
  // For each of the catalog's lengths, this covers the songs that aren't sung and are no longer.
  by_length: List<Most>,
  below: Gains,
  at_promise: Gains,
}

pub fn Screen.new(problem: Problem) -> Screen {
  Screen {
    by_entry: List.filled(problem.entries.size, zeros),
    by_song: List.filled(problem.song_count, zeros),
    by_length: List.filled(problem.catalog.lengths.size, Most {}),
    below: Gains(problem.catalog),
    at_promise: Gains(problem.catalog),
  }
}

inline fn larger(a: F64, b: F64) -> F64 {
  if a > b { a } else { b }
}

inline fn smaller(a: F64, b: F64) -> F64 {
  if a < b { a } else { b }
}

inline fn sum(a: Values, b: Values) -> Values {
  var total = zeros
  for k in 0..4 { total[k] = a[k] + b[k] }
  total
}

pub simd fn Screen.measure(edit self, problem: Problem, draft: Draft) {
  catalog = problem.catalog
  @below.count(catalog, draft.waiting(), problem.entries.size)
  @at_promise.count(catalog, draft.at_promise(), problem.entries.size)

  var most = Most {}, place: Size = 0
  for at in 1..catalog.lengths.size {
    length = catalog.lengths[at]
    while place < length.end {
      song = problem.entries[catalog.entry_at[place]].song
      var best = zeros
      while place < catalog.places_of_song[song].end {
        entry = catalog.entry_at[place]
        below = @below.at(place)
        values = [
          F64(below),
          F64(below + @at_promise.at(place)),
          problem.entries[entry].singing,
          0.0,
        ]
        for k in 0..4 { best[k] = larger(best[k], values[k]) }
        @by_entry[entry] = values
        place += 1
      }

      @by_song[song] = best
      if draft.has_song(problem, song) { continue }
      for k in 0..4 { most.value[k] = larger(most.value[k], best[k]) }
    }

    for k in 0..4 {
      most.rate[k] = larger(most.rate[k], most.value[k] / F64(length.cost))
    }

    @by_length[at] = most
  }
}

// Returns true if the shake is sure to lose promised songs. If `singing_counts`, it's also enough
// that it can't gain any and is sure to lose singing.
pub inline fn Screen.rules_out(self, problem: Problem, shake: Shake, singing_counts: Bool) -> Bool {
  time = shake.time_left
  most = @by_length[problem.catalog.longest_within(time)]
  forced_song = problem.entries[shake.forced].song

  // What's added is at most the best song's value for each song that fits, and at most the best
  // rate for all of the time. A song that's dropped may come back, in any key, and raise either.
  var lost = zeros, by_song = most.value, by_time = zeros
  for k in 0..4 { by_time[k] = most.rate[k] * F64(time) }
  for at in shake.dropped() {
    entry = problem.entries[at]
    may_return = F64(Int((entry.cost <= time) & (entry.song != forced_song)))
    (values, best) = (@by_entry[at], @by_song[entry.song])
    for k in 0..4 {
      lost[k] += values[k]
      by_song[k] = larger(by_song[k], may_return * best[k])
      by_time[k] += larger(may_return * best[k] - most.rate[k] * F64(entry.cost), 0.0)
    }
  }

  // A required song that was drawn is sure to come back, in any key.
  var forced = @by_entry[shake.forced]
  for at in shake.rekeyed {
    lost = sum(lost, @by_entry[at])
    forced = sum(forced, @by_song[problem.entries[at].song])
  }

  songs = F64(time / problem.catalog.lengths[1].cost)
  var added = zeros
  for k in 0..4 {
    added[k] = forced[k] + smaller(songs * by_song[k], by_time[k])
  }

  if falls_short(added, lost, singing_counts) { return true }
  shake.dropped().size <= max_returns
    and @always_falls_short(problem, shake, 0, time, forced, lost, singing_counts)
}

inline fn falls_short(added: Values, lost: Values, singing_counts: Bool) -> Bool {
  var gain = zeros
  for k in 0..4 { gain[k] = added[k] * margin - lost[k] }
  promised_songs = smaller(gain[below_lane], gain[at_or_below_lane])
  (promised_songs < 0.0) | (singing_counts & (promised_songs < 1.0) & (gain[singing_lane] < 0.0))
}

// Returns the most that the songs which aren't in the draft could add in this time.
inline fn Screen.most_in(self, catalog: Catalog, time: Int) -> Values {
  // If there are several, the longest leaves room for another, and the others take half at most.
  shortest = catalog.lengths[1].cost
  only = @by_length[catalog.longest_within(time)]
  longest = @by_length[catalog.longest_within(time - shortest)].value
  other = @by_length[catalog.longest_within(time / 2)].value
  others = F64(time / shortest - 1)
  var most = zeros
  for k in 0..4 {
    most[k] =
      smaller(larger(only.value[k], longest[k] + others * other[k]), only.rate[k] * F64(time))
  }

  most
}

// A closer look, which tries each choice of the dropped songs to bring back, from `first` on.
simd fn Screen.always_falls_short(
  self,
  problem: Problem,
  shake: Shake,
  first: Size,
  time: Int,
  added: Values,
  lost: Values,
  singing_counts: Bool,
) -> Bool {
  if not falls_short(sum(added, @most_in(problem.catalog, time)), lost, singing_counts) {
    return false
  }

  for at in first..shake.dropped().size {
    entry = problem.entries[shake.dropped()[at]]
    if entry.cost > time or entry.song == problem.entries[shake.forced].song { continue }
    with_it = sum(added, @by_song[entry.song])
    if not @always_falls_short(
      problem,
      shake,
      at + 1,
      time - entry.cost,
      with_it,
      lost,
      singing_counts,
    ) {
      return false
    }
  }

  true
}
