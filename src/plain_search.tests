// The search, written plainly. The real one has to choose just the same entries.
import random { Rng }
import ./bits
import ./draft { Entry, Merit }
import ./samples
import ./schedule { Timing }
import ./songs { Required }

// The entries are in the order of their songs.
pub data Task {
  entries: [Entry],
  song_count: Size,
  required: List<Required>,
  promised: List<Int>,
  timing: Timing,
}

pub data Choice { chosen: List<Size?>, merit: Merit = Merit {}, owed: List<Int> }

fn Choice.empty(task: Task) -> Choice {
  chosen = List<Size?>.filled(task.song_count, none)
  Choice { chosen, owed: task.promised }
}

pub fn Choice.sung(self) -> List<u32> { @chosen.filter_map(at => u32(try at)) }

fn Choice.has_room_for(self, task: Task, entry: Entry) -> Bool {
  if @chosen[entry.song] is not none { return false }
  var songs = List<(Required, Int)>()
  for song, chosen in @chosen {
    cost = if song == entry.song { entry.cost } else { task.entries[chosen else continue].cost }
    songs.push((task.required[song], cost - task.timing.gap))
  }

  samples.plain_time(songs, task.timing.gap, task.timing.breaks) is some(seconds)
    and seconds <= task.timing.limit
}

fn Choice.has_required(self, task: Task) -> Bool {
  for song, required in task.required {
    if required is not :no and @chosen[song] is none { return false }
  }

  true
}

fn Choice.gain(self, entry: Entry) -> Int {
  var gain = 0
  for choir, songs in @owed { gain += Int(songs > 0 and bits.has(entry.choirs, choir)) }
  gain
}

fn Choice.merit_with(self, entry: Entry, sign: Int = 1) -> Merit {
  Merit {
    promised_songs: @merit.promised_songs + sign * @gain(entry),
    singer_seconds: @merit.singer_seconds + sign * entry.merit.singer_seconds,
    ease: @merit.ease + sign * entry.merit.ease,
    nearness: @merit.nearness + sign * entry.merit.nearness,
  }
}

fn Choice.add(edit self, task: Task, at: Size) {
  entry = task.entries[at]
  @chosen[entry.song] = at
  @merit = @merit_with(entry)
  for choir in 0..@owed.size { @owed[choir] -= Int(bits.has(entry.choirs, choir)) }
}

fn Choice.remove(edit self, task: Task, song: Size) {
  entry = task.entries[@chosen[song].take() else return]
  for choir in 0..@owed.size { @owed[choir] += Int(bits.has(entry.choirs, choir)) }
  @merit = @merit_with(entry, sign: -1)
}

// Returns the number of programs that it tried.
fn try_all(task: Task, end: Size, edit choice: Choice, edit best: Choice) -> Int {
  var programs = 0
  if choice.has_required(task) {
    if choice.merit > best.merit { best = copy choice }
    programs = 1
  }

  for at, entry in task.entries[..end] {
    if not choice.has_room_for(task, entry) { continue }
    choice.add(task, at)
    programs += try_all(task, at, edit choice, edit best)
    choice.remove(task, entry.song)
  }

  programs
}

// Returns the best program, and the number of programs.
pub fn best_of_all(task: Task) -> (Choice, Int) {
  var choice = Choice.empty(task), best = Choice.empty(task)
  programs = try_all(task, task.entries.size, edit choice, edit best)
  (best, programs)
}

fn choose_key(task: Task, edit choice: Choice, song: Size) {
  var best = choice.chosen[song] else panic("a required song is sung"), best_merit = choice.merit
  choice.remove(task, song)
  for at, entry in task.entries {
    if entry.song != song { continue }
    merit = choice.merit_with(entry)
    if merit > best_merit { (best, best_merit) = (at, merit) }
  }

  choice.add(task, best)
}

fn fill(task: Task, edit choice: Choice, weight: F64) {
  loop {
    var best: Size? = none, best_rate = -1.0
    for at, entry in task.entries {
      if not choice.has_room_for(task, entry) { continue }
      worth = weight * F64(choice.gain(entry)) + F64(entry.merit.singer_seconds)
      rate = worth / F64(entry.cost)
      if rate > best_rate { (best, best_rate) = (at, rate) }
    }

    choice.add(task, best else return)
  }
}

fn neighbor(task: Task, choice: Choice, weight: F64, edit rng: Rng) -> Choice? {
  var trial = copy choice
  forced = rng.below(task.entries.size)
  entry = task.entries[forced]
  trial.remove(task, entry.song)

  var songs = trial.sung().map(at => task.entries[at].song), extra = rng.below(4)
  var rekeyed = List<Size>()
  while not songs.is_empty() and (extra > 0 or not trial.has_room_for(task, entry)) {
    song = songs.swap_remove(rng.below(songs.size))
    if task.required[song] is :no {
      trial.remove(task, song)
    } else if extra > 0 {
      rekeyed.push(song)
    }

    extra -= 1
  }

  if not trial.has_room_for(task, entry) { return none }
  trial.add(task, forced)
  for song in rekeyed { choose_key(task, edit trial, song) }
  fill(task, edit trial, weight)
  trial
}

fn polish(task: Task, edit choice: Choice) {
  loop {
    before = choice.merit
    for song in 0..task.song_count {
      if task.required[song] is not :no {
        choose_key(task, edit choice, song)
        continue
      }

      var best = choice.chosen[song], best_merit = choice.merit
      choice.remove(task, song)
      for at, entry in task.entries {
        if not choice.has_room_for(task, entry) { continue }
        merit = choice.merit_with(entry)
        if merit > best_merit { (best, best_merit) = (at, merit) }
      }

      if best is some(at) { choice.add(task, at) }
    }

    if choice.merit == before { return }
  }
}

pub fn climb(task: Task, seed: u64, rounds: Int) -> Choice {
  var rng = random.new(seed), choice = Choice.empty(task)
  for at, entry in task.entries {
    if task.required[entry.song] is not :no and choice.chosen[entry.song] is none {
      choice.add(task, at)
    }
  }

  fill(task, edit choice, F64(1 << 26))
  for _ in 0..rounds {
    if choice.owed.all(songs => songs <= 0) { break }
    trial = neighbor(task, choice, F64(1 << 26), edit rng) else continue
    if trial.merit.promised_songs >= choice.merit.promised_songs { choice = trial }
  }

  for _ in 0..rounds {
    weight = F64(1 << rng.between(10, 26))
    trial = neighbor(task, choice, weight, edit rng) else continue
    if trial.merit >= choice.merit { choice = trial }
  }

  polish(task, edit choice)
  choice
}
