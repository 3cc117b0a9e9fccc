// The search, written plainly. The real one has to choose just the same entries.
import random { Rng }
import ./bits
import ./draft { Entry, Merit }

// The entries are in the order of their songs.
pub data Task { entries: [Entry], song_count: Size, promised: List<Int>, budget: Int }

pub data Choice { chosen: List<Size?>, time_left: Int, merit: Merit = Merit {}, owed: List<Int> }

fn Choice.empty(task: Task) -> Choice {
  chosen = List<Size?>.filled(task.song_count, none)
  Choice { chosen, time_left: task.budget, owed: task.promised }
}

pub fn Choice.sung(self) -> List<u32> { @chosen.filter_map(at => u32(try at)) }

fn Choice.has_room_for(self, entry: Entry) -> Bool {
  entry.cost <= @time_left and @chosen[entry.song] is none
}

fn Choice.gain(self, entry: Entry) -> Int {
  var gain = 0
  for choir, songs in @owed { gain += Int(songs > 0 and bits.has(entry.choirs, choir)) }
  gain
}

fn Choice.merit_with(self, entry: Entry, sign: Int = 1) -> Merit {
  Merit {
    promised_songs: @merit.promised_songs + sign * @gain(entry),
    singer_seconds: @merit.singer_seconds + sign * entry.merit.singer_seconds,
    ease: @merit.ease + sign * entry.merit.ease,
    nearness: @merit.nearness + sign * entry.merit.nearness,
  }
}

fn Choice.add(edit self, task: Task, at: Size) {
  entry = task.entries[at]
  @chosen[entry.song] = at
  @time_left -= entry.cost
  @merit = @merit_with(entry)
  for choir in 0..@owed.size { @owed[choir] -= Int(bits.has(entry.choirs, choir)) }
}

fn Choice.remove(edit self, task: Task, song: Size) {
  entry = task.entries[@chosen[song].take() else return]
  for choir in 0..@owed.size { @owed[choir] += Int(bits.has(entry.choirs, choir)) }
  @time_left += entry.cost
  @merit = @merit_with(entry, sign: -1)
}

// Returns the number of programs that it tried.
fn try_all(task: Task, end: Size, edit choice: Choice, edit best: Choice) -> Int {
  if choice.merit > best.merit { best = copy choice }
  var programs = 1
  for at, entry in task.entries[..end] {
    if not choice.has_room_for(entry) { continue }
    choice.add(task, at)
    programs += try_all(task, at, edit choice, edit best)
    choice.remove(task, entry.song)
  }

  programs
}

// Returns the best program, and the number of programs.
pub fn best_of_all(task: Task) -> (Choice, Int) {
  var choice = Choice.empty(task), best = Choice.empty(task)
  programs = try_all(task, task.entries.size, edit choice, edit best)
  (best, programs)
}

fn fill(task: Task, edit choice: Choice, weight: F64) {
  loop {
    var best: Size? = none, best_rate = -1.0
    for at, entry in task.entries {
      if not choice.has_room_for(entry) { continue }
      worth = weight * F64(choice.gain(entry)) + F64(entry.merit.singer_seconds)
      rate = worth / F64(entry.cost)
      if rate > best_rate { (best, best_rate) = (at, rate) }
    }

    choice.add(task, best else return)
  }
}

fn neighbor(task: Task, choice: Choice, weight: F64, edit rng: Rng) -> Choice {
  var trial = copy choice
  forced = rng.below(task.entries.size)
  entry = task.entries[forced]
  trial.remove(task, entry.song)

  var songs = trial.sung().map(at => task.entries[at].song), extra = rng.below(4)
  while not songs.is_empty() and (extra > 0 or not trial.has_room_for(entry)) {
    trial.remove(task, songs.swap_remove(rng.below(songs.size)))
    extra -= 1
  }

  trial.add(task, forced)
  fill(task, edit trial, weight)
  trial
}

fn polish(task: Task, edit choice: Choice) {
  loop {
    before = choice.merit
    for song in 0..task.song_count {
      var best = choice.chosen[song], best_merit = choice.merit
      choice.remove(task, song)
      for at, entry in task.entries {
        if not choice.has_room_for(entry) { continue }
        merit = choice.merit_with(entry)
        if merit > best_merit { (best, best_merit) = (at, merit) }
      }

      if best is some(at) { choice.add(task, at) }
    }

    if choice.merit == before { return }
  }
}

pub fn climb(task: Task, seed: u64, rounds: Int) -> Choice {
  var rng = random.new(seed), choice = Choice.empty(task)
  fill(task, edit choice, F64(1 << 26))
  for _ in 0..rounds {
    if choice.owed.all(songs => songs <= 0) { break }
    trial = neighbor(task, choice, F64(1 << 26), edit rng)
    if trial.merit.promised_songs >= choice.merit.promised_songs { choice = trial }
  }

  for _ in 0..rounds {
    weight = F64(1 << rng.between(10, 26))
    trial = neighbor(task, choice, weight, edit rng)
    if trial.merit >= choice.merit { choice = trial }
  }

  polish(task, edit choice)
  choice
}
