// How intervals limit what can be added to a draft. As in the rest of the search, a song's cost is
// its time and one gap.
import ./draft { Draft, Problem }
import ./schedule { Breaks }
import ./songs { Song }

// Some songs in as few stretches as can be, with the least cost in the stretch that's still open.
// They may be packed from either end of the running order.
pub data Packing { intervals: Int = 0, open: Int = 0 }

inline fn Packing.add(edit self, cost: Int, capacity: Int) {
  is_full = @open + cost > capacity
  @intervals += Int(is_full)
  @open = if is_full { cost } else { @open + cost }
}

pub type Stretches {
  // The most that the songs of a stretch can cost.
  capacity: Int,
  // What an interval takes beyond the gap that it replaces.
  surcharge: Int,
  // A draft is in the file's order, so the first and last songs are packed here instead.
  opening: Packing,
  closing: Packing,
}

pub fn Stretches.of(songs: [Song], gap: Size, breaks: Breaks) -> Stretches {
  capacity = breaks.stretch + gap
  var opening = Packing {}, closing = Packing {}
  for song in songs {
    if song.required is :first { opening.add(song.seconds + gap, capacity) }
  }

  for song in reverse songs {
    if song.required is :last { closing.add(song.seconds + gap, capacity) }
  }

  Stretches { capacity, surcharge: breaks.interval - gap, opening, closing }
}

// Returns an entry's cost, or 0 if it's for the first or last song.
inline fn cost_between_ends(problem: Problem, at: Size) -> Int {
  entry = problem.entries[at]
  if problem.required[entry.song].is_first_or_last() { 0 } else { entry.cost }
}

// Returns the time that intervals add, if songs of these costs come between the first and the last.
fn Stretches.extra_time(self, costs: [Int]) -> Size {
  var packing = @opening
  for cost in costs { packing.add(cost, @capacity) }
  packing.add(@closing.open, @capacity)
  (packing.intervals + @closing.intervals) * @surcharge
}

// Keeps track of the intervals that a draft would need, with one entry added and others dropped.
pub type Forecast {
  // The draft's costs, with the added entry's in its place. A dropped entry's is 0.
  costs: List<Int> = [],
  added_at: Size = 0,
}

pub fn Forecast.new() -> Forecast { Forecast {} }

pub inline fn Forecast.reset(edit self, problem: Problem, draft: Draft, added: Size) {
  if problem.stretches is none { return }
  @costs.clear()
  for at in draft.sung { @costs.push(cost_between_ends(problem, at)) }
  @added_at = draft.position_for(added)
  @costs.insert(@added_at, cost_between_ends(problem, added))
}

// Drops the entry at this position in the draft's `sung`.
pub inline fn Forecast.drop(edit self, problem: Problem, position: Size) {
  if problem.stretches is not none { @costs[position + Int(position >= @added_at)] = 0 }
}

pub inline fn Forecast.interval_time(self, problem: Problem) -> Size {
  if problem.stretches is some(stretches) { stretches.extra_time(@costs) } else { 0 }
}

// Returns the greatest cost that fits between these songs. It may share a stretch with both sides,
// with one, or with neither.
inline fn Stretches.most_between(self, before: Packing, after: Packing, time_left: Int) -> Int {
  time = time_left - (before.intervals + after.intervals) * @surcharge
  with_both = min(time, @capacity - before.open - after.open)
  with_one = min(time - @surcharge, @capacity - min(before.open, after.open))
  alone = min(time - 2 * @surcharge, @capacity)
  max(with_both, max(with_one, alone))
}

// Returns the greatest cost that could go before each of the draft's entries, and after them all.
pub fn Stretches.room_in(self, problem: Problem, draft: Draft) -> List<Int> {
  costs = draft.sung.map(at => cost_between_ends(problem, at))
  var before = List.filled(costs.size + 1, @opening), packing = @opening
  for position, cost in costs {
    packing.add(cost, @capacity)
    before[position + 1] = packing
  }

  var room = List.filled(costs.size + 1, 0), after = @closing
  for position in reverse 0..room.size {
    room[position] = @most_between(before[position], after, draft.time_left)
    if position > 0 { after.add(costs[position - 1], @capacity) }
  }

  room
}

// Returns those of the songs that could be added to the draft, with the intervals that it would
// then need. They keep their order.
pub fn songs_that_fit(problem: Problem, draft: Draft, songs: [Size]) -> List<Size> {
  proved require draft.is_sound(problem)
  claim every song in result { draft.can_add_song(problem, song) }

  if not problem.has_entry_within(draft.time_left) { return [] }
  var fitting = songs.filter(song => draft.has_time_for(problem, song))
  prove every song in fitting { draft.can_add_song(problem, song) }
  if problem.stretches is some(stretches) and not fitting.is_empty() {
    room = stretches.room_in(problem, draft)
    fitting.retain(
      song => problem.cost_of_song(song) <= room[draft.position_for(problem.first_entry(song))]
    )
  }

  fitting
}
