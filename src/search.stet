// Looks for the program of the greatest merit. That's as hard as set cover, so only a small problem
// is solved exactly. A larger one gets a local search, with fixed seeds so that runs agree.
import parallel
import random { Rng }
import ./draft { Draft, Merit, Problem }
import ./picker { Picker }
import ./room { songs_that_fit }
import ./screen { Screen }
import ./shake { Shake }

const max_exact_programs = 200_000
const starts = 8
const rounds_per_start = 10_000

// A promised song is weighed as a power of two singer-seconds in this range.
const min_weight_bits = 10
const max_weight_bits = 26

// Measuring a draft for the screen costs about as much as this many trials, so it waits until that
// many have left the draft as it was.
const trials_before_screen = 12

// `is_best` means that every program was tried.
pub data Found { draft: Draft, is_best: Bool }

// The required songs have to fit by themselves. Each search starts from them, and never drops one.
pub fn search(problem: Problem) -> Found {
  claim result.draft.is_sound(problem)

  if has_at_most(problem, max_exact_programs) {
    Found { draft: best_of_all(problem), is_best: true }
  } else {
    Found { draft: best_nearby(problem, rounds_per_start), is_best: false }
  }
}

// A song's cost, and its number of keys.
data Slot { cost: Int, keys: Int }

// Counts off the programs that add some of these songs to a choice that can be made in `ways` ways.
// Returns false if the allowance runs out. The songs go from the shortest to the longest.
fn count_off(songs: [Slot], ways: Int, time_left: Int, edit allowance: Int) -> Bool {
  allowance -= ways
  if allowance < 0 { return false }
  for at, song in songs {
    if song.cost > time_left { break }
    if not count_off(songs[..at], ways * song.keys, time_left - song.cost, edit allowance) {
      return false
    }
  }

  true
}

// The same, for adding one or more of the songs to a draft with intervals, where a short song may
// not fit though a longer one does.
fn count_off_with_intervals(
  problem: Problem,
  songs: [Size],
  ways: Int,
  edit draft: Draft,
  edit allowance: Int,
) -> Bool {
  proved require draft.is_sound(problem)
  claim draft.is_sound(problem) and is_restored(draft, old draft)

  fitting = songs_that_fit(problem, draft, songs)
  for done, song in fitting {
    invariant is_restored(draft, old draft)

    entries = problem.entries_of(song)
    ways_with_it = ways * entries.size
    allowance -= ways_with_it
    if allowance < 0 { return false }

    time_left = draft.time_left - problem.cost_of_song(song)
    if done == 0 or problem.cost_of_song(fitting[0]) > time_left { continue }
    short_enough =
      fitting[..done].partition_point(other => problem.cost_of_song(other) <= time_left)
    draft.add(problem, entries[0])
    is_within = count_off_with_intervals(
      problem,
      fitting[..short_enough],
      ways_with_it,
      edit draft,
      edit allowance,
    )
    draft.remove(problem, entries[0])
    if not is_within { return false }
  }

  true
}

fn has_at_most(problem: Problem, programs: Int) -> Bool {
  var optional = List<Size>(), allowance = programs, ways = 1
  for song in problem.songs() {
    if problem.is_required(song) {
      ways *= problem.entries_of(song).size
      if ways > programs { return false }
    } else {
      optional.push(song)
    }
  }

  optional.sort_by_int(song => problem.cost_of_song(song))
  var draft = Draft.of_required(problem)
  if problem.stretches is not none {
    allowance -= ways  // Those are the programs that add no song.
    return allowance >= 0
      and count_off_with_intervals(problem, optional, ways, edit draft, edit allowance)
  }

  slots = optional.map(song => Slot {
    cost: problem.cost_of_song(song),
    keys: problem.entries_of(song).size,
  })

  count_off(slots, ways, draft.time_left, edit allowance)
}

// The draft has the same entries, and as much time left.
spec fn is_restored(draft: Draft, before: Draft) -> Bool {
  draft.time_left == before.time_left
    and every at: u32 { draft.sung.has(at) == before.sung.has(at) }
}

spec fn can_add_each(draft: Draft, problem: Problem, songs: [Size]) -> Bool {
  every song in songs { draft.can_add_song(problem, song) }
}

// Tries every key of the `required` songs, which the draft has in their first, with every choice of
// the `optional` ones, which each fit by themselves. Both lists are in the file's order.
//
// A song is only changed once every choice of the earlier ones has been tried, and the first of
// equal programs is kept. So ties go to the earlier songs and keys.
simd fn try_all(
  problem: Problem,
  required: [Size],
  optional: [Size],
  edit draft: Draft,
  edit best: Draft,
) {
  proved require draft.is_sound(problem) and best.is_sound(problem)
  proved require can_add_each(draft, problem, optional)
  claim draft.is_sound(problem) and best.is_sound(problem)
  claim is_restored(draft, old draft)

  var tried: Size = 0
  if required is [.., last] {
    tried = optional.partition_point(song => song < last)
    try_keys(problem, last, required[..required.size - 1], optional[..tried], edit draft, edit best)
  } else if draft.merit > best.merit {
    best.copy_from(draft)
  }

  for at in tried..optional.size {
    invariant is_restored(draft, old draft)

    try_adding(problem, optional[at], required, optional[..at], edit draft, edit best)
  }
}

// Tries a required song in each key, with every choice of the earlier songs. A key takes no more
// time than another, so the same optional songs fit.
inline fn try_keys(
  problem: Problem,
  song: Size,
  required: [Size],
  optional: [Size],
  edit draft: Draft,
  edit best: Draft,
) {
  proved require draft.is_sound(problem) and best.is_sound(problem)
  proved require can_add_each(draft, problem, optional)
  claim draft.is_sound(problem) and best.is_sound(problem)
  claim is_restored(draft, old draft)

  try_all(problem, required, optional, edit draft, edit best)
  first_key = draft.sung[draft.find(problem, song) else return]
  draft.remove(problem, first_key)
  spec without = draft
  for at in problem.entries_of(song)[1..] {
    invariant is_restored(draft, without)

    draft.add(problem, at)
    try_all(problem, required, optional, edit draft, edit best)
    draft.remove(problem, at)
  }

  draft.add(problem, first_key)
}

// Tries adding an optional song in each key, with every choice of the earlier songs that still fit.
// That keeps the recursion shallow, since n songs are only added after 2^(n - 1) programs.
inline fn try_adding(
  problem: Problem,
  song: Size,
  required: [Size],
  optional: [Size],
  edit draft: Draft,
  edit best: Draft,
) {
  proved require draft.is_sound(problem) and best.is_sound(problem)
  proved require draft.can_add_song(problem, song)
  claim draft.is_sound(problem) and best.is_sound(problem)
  claim is_restored(draft, old draft)

  is_last_choice = required.is_empty()
    and (optional.is_empty()
      or not problem.has_entry_within(draft.time_left - problem.cost_of_song(song)))
  for at in problem.entries_of(song) {
    if is_last_choice and draft.merit_with(problem.entries[at]) <= best.merit { continue }
    draft.add(problem, at)
    try_all(problem, required, songs_that_fit(problem, draft, optional), edit draft, edit best)
    draft.remove(problem, at)
  }
}

// Returns the best program that has the draft's songs. Its required songs are in their first keys.
fn best_from(problem: Problem, take start: Draft) -> Draft {
  proved require start.is_sound(problem)
  claim result.is_sound(problem)

  songs = problem.songs()
  required = songs.filter(song => problem.is_required(song) and problem.entries_of(song).size > 1)
  var draft = start, best = copy draft
  try_all(problem, required, songs_that_fit(problem, draft, songs), edit draft, edit best)
  best
}

fn best_of_all(problem: Problem) -> Draft {
  claim result.is_sound(problem)

  best_from(problem, Draft.of_required(problem))
}

// Keeps adding the entry that does the most for each second that it takes. A promised song counts
// as `weight` singer-seconds.
fn fill(problem: Problem, edit draft: Draft, weight: F64, edit picker: Picker) {
  proved require draft.is_sound(problem)
  claim draft.is_sound(problem)

  while picker.best_rate(problem, draft, weight) is some(at) { draft.add(problem, at) }
}

// Goes on until no single addition, swap or change of key improves the draft.
fn polish(problem: Problem, edit draft: Draft, edit picker: Picker) {
  proved require draft.is_sound(problem)
  claim draft.is_sound(problem)

  loop {
    before = draft.merit
    for song in 0..problem.song_count {
      if problem.is_required(song) {
        draft.choose_key(problem, song)
        continue
      }

      merit = draft.merit
      var best = draft.find(problem, song).map(own => Size(draft.sung[own]))
      if best is some(at) { draft.remove(problem, at) }
      if picker.best_merit(problem, draft) is some(at)
          and draft.merit_with(problem.entries[at]) > merit {
        best = at
      }

      if best is some(at) { draft.add(problem, at) }
    }

    if draft.merit == before { return }
  }
}

fn is_as_good(merit: Merit, other: Merit, singing_counts: Bool) -> Bool {
  if singing_counts { merit >= other } else { merit.promised_songs >= other.promised_songs }
}

simd fn climb(problem: Problem, seed: u64, rounds: Int) -> Draft {
  claim result.is_sound(problem)

  var rng = random.new(seed), picker = Picker(problem), shake = Shake(problem)
  var draft = Draft.of_required(problem), trial = Draft.empty(problem)
  var screen = Screen(problem), idle_trials = 0
  fill(problem, edit draft, F64(1 << max_weight_bits), edit picker)

  // At first only promises count, which leaves the search free to wander among equal programs. Then
  // the weight varies, to bring in large songs that keep the promises just as well.
  for singing_counts in [false, true] {
    for _ in 0..rounds {
      if not singing_counts and draft.merit.promised_songs == problem.promised_songs { break }
      weight_bits = if singing_counts {
        rng.between(min_weight_bits, max_weight_bits)
      } else {
        max_weight_bits
      }

      shake.draw(problem, draft, edit rng)
      if shake.time_left < 0 { continue }
      if idle_trials >= trials_before_screen and screen.rules_out(problem, shake, singing_counts) {
        continue
      }

      trial.copy_from(draft)
      shake.apply(problem, edit trial)
      fill(problem, edit trial, F64(1 << weight_bits), edit picker)
      if is_as_good(trial.merit, draft.merit, singing_counts) and trial.sung != draft.sung {
        swap(edit draft, edit trial)
        idle_trials = 0
      } else {
        idle_trials += 1
        if idle_trials == trials_before_screen { screen.measure(problem, draft) }
      }
    }
  }

  polish(problem, edit draft, edit picker)
  draft
}

fn best_nearby(problem: Problem, rounds: Int) -> Draft {
  require not problem.entries.is_empty()
  claim result.is_sound(problem)

  drafts = parallel.filled_by(starts, start => climb(problem, u64(start), rounds))
  drafts.max_by(draft => draft.merit) else panic("there's at least one start")
}
