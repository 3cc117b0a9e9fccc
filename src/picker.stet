// Picks the entry to add to a draft, from all those that it has room for.
import masks
import ./catalog { Rates, lanes }
import ./draft { Draft, Problem, toggle }
import ./gains { Gains }
import ./room { Stretches }

// Rates are first worked out as F32s, which are off by less than one part in a million.
const nearly: F32 = 0.999_998

// This is only scratch space.
pub type Picker {
  gains: Gains,
  rates: List<Rates>,
  // A bit for each place, which is set if the intervals leave no room for its entry.
  crowded: List<u64>,
}

pub fn Picker.new(problem: Problem) -> Picker {
  crowded = List.filled(problem.entries.size.ceil_div(64), u64(0))
  Picker { gains: Gains(problem.catalog), rates: problem.catalog.singing, crowded }
}

// Marks the places whose entries are crowded out, and returns a cost that no other entry is above.
simd fn Picker.mark_crowded(
  edit self,
  problem: Problem,
  draft: Draft,
  stretches: Stretches,
) -> Int {
  (catalog, room) = (problem.catalog, stretches.room_in(problem, draft))
  (least, most) = (room.min() else never, room.max() else never)
  if catalog.places_within(least) == catalog.places_within(most) {
    @crowded.fill(0)
    return most
  }

  @crowded.fill(u64.max_value())
  var first_song: Size = 0
  for position, cost in room {
    next_sung = draft.sung.get(position).map(at => problem.entries[at].song) else problem.song_count
    places = catalog.places_within(cost)
    if places > 0 {
      for own in catalog.places_of_song[first_song..next_sung] {
        if own.end <= places { toggle(edit @crowded, own) }
      }
    }

    first_song = next_sung + 1
  }

  most
}

// Returns the number of places to pick from.
inline fn Picker.narrow(edit self, problem: Problem, draft: Draft) -> Size {
  claim result <= problem.catalog.entry_at.size
  claim every at in problem.catalog.entry_at[..result] {
    at < problem.entries.size and problem.entries[at].cost <= draft.time_left
  }

  var time = draft.time_left
  if problem.stretches is some(stretches) {
    time = min(time, @mark_crowded(problem, draft, stretches))
  }

  problem.catalog.places_within(time)
}

inline fn larger(a: F32, b: F32) -> F32 {
  if a > b { a } else { b }
}

// The word's places are all before `end`, and none is for a song that's in the draft.
spec fn are_open(places: u64, word: Int, end: Int, draft: Draft) -> Bool {
  every k in 0..64 {
    if has_bit(places, k) { 64 * word + k < end and not draft.has_place(64 * word + k) }
  }
}

// Returns the first of the entries that do the most for each second that they take. A promised song
// counts as `weight` singer-seconds.
pub simd fn Picker.best_rate(edit self, problem: Problem, draft: Draft, weight: F64) -> Size? {
  proved require draft.is_sound(problem)
  claim if result is some(at) { draft.can_add(problem, at) }

  catalog = problem.catalog
  places = @narrow(problem, draft)
  if places == 0 { return none }
  @gains.count(catalog, draft.waiting(), places)

  rough_weight = F32(weight)
  var highest = [F32(0); lanes]
  for word in 0..places.ceil_div(64) {
    open = draft.open_places(word, places) & ~@crowded[word]
    (gains, singing) = (@gains.rows[4 * word..][..4], catalog.singing[4 * word..][..4])
    per_second = catalog.per_second[4 * word..][..4]
    edit rates = @rates[4 * word..][..4]
    for row in 0..4 {
      mask = u16.wrap(open >> (row * lanes))
      var rate = [F32(0); lanes]
      for k in 0..lanes {
        rate[k] = (rough_weight * F32(gains[row][k]) + singing[row][k]) * per_second[row][k]
      }

      for k in 0..lanes {
        rate[k] = if (mask >> k) & 1 != 0 { rate[k] } else { 0.0 }
      }

      for k in 0..lanes { highest[k] = larger(rate[k], highest[k]) }

      rates[row] = rate
    }
  }

  var half = [F32(0); 8], quarter = [F32(0); 4]
  for k in 0..8 { half[k] = larger(highest[k], highest[k + 8]) }
  for k in 0..4 { quarter[k] = larger(half[k], half[k + 4]) }
  top = larger(larger(quarter[0], quarter[1]), larger(quarter[2], quarter[3]))
  if top == 0.0 { return none }

  near_top = top * nearly
  var best: Size = 0, best_rate = 0.0, is_found = false
  for word in 0..places.ceil_div(64) {
    rates = @rates[4 * word..][..4]
    var left: u64 = 0
    for row in 0..4 {
      left |= u64(masks.bitmask_x16(k => rates[row][k] >= near_top)) << (row * lanes)
    }

    left &= draft.open_places(word, places)
    while left != 0 {
      invariant if is_found { draft.can_add(problem, best) }
      invariant are_open(left, word, places, draft)

      place = 64 * word + masks.first_set_bit(left)
      at = catalog.entry_at[place]
      entry = problem.entries[at]
      rate = (weight * F64(@gains.at(place)) + entry.singing) / F64(entry.cost)
      if rate > best_rate or (rate == best_rate and at < best) {
        (best, best_rate, is_found) = (at, rate, true)
      }

      left = masks.clear_first_set_bit(left)
    }
  }

  if is_found { best } else { none }
}

// Returns the first of the entries that add the most merit.
pub fn Picker.best_merit(edit self, problem: Problem, draft: Draft) -> Size? {
  proved require draft.is_sound(problem)
  claim if result is some(at) { draft.can_add(problem, at) }

  places = @narrow(problem, draft)
  if places == 0 { return none }
  @gains.count(problem.catalog, draft.waiting(), places)

  var best: Size = 0, best_gain = -1, best_singing = F32(0)
  for word in reverse 0..places.ceil_div(64) {
    var left = draft.open_places(word, places) & ~@crowded[word]
    while left != 0 {
      invariant if best_gain >= 0 { draft.can_add(problem, best) }
      invariant are_open(left, word, places, draft)

      place = word * 64 + masks.first_set_bit(left)
      left = masks.clear_first_set_bit(left)
      (gain, singing) = (@gains.at(place), problem.catalog.singing[place / lanes][place % lanes])
      if (gain < best_gain) | ((gain == best_gain) & (singing < best_singing)) { continue }

      at = problem.catalog.entry_at[place]
      if gain > best_gain
          or (problem.entries[at].merit, -at) > (problem.entries[best].merit, -best) {
        (best, best_gain, best_singing) = (at, gain, singing)
      }
    }
  }

  if best_gain >= 0 { best } else { none }
}
