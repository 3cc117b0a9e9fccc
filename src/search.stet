// Looks for the program of the greatest merit. That's as hard as set cover, so only a small problem
// is solved exactly. A larger one gets a local search, with fixed seeds so that runs agree.
import parallel
import random { Rng }
import ./draft { Draft, Merit, Problem }
import ./picker { Picker }
import ./room { Stretches }
import ./screen { Screen }
import ./shake { Shake }

const max_exact_programs = 200_000
const starts = 8
const rounds_per_start = 10_000

// A promised song is weighed as a power of two singer-seconds in this range.
const min_weight_bits = 10
const max_weight_bits = 26

// Measuring a draft for the screen costs about as much as this many trials, so it waits until that
// many have left the draft as it was.
const trials_before_screen = 12

// `is_best` means that every program was tried.
pub data Found { draft: Draft, is_best: Bool }

// The required songs have to fit by themselves. Each search starts from them, and never drops one.
pub fn search(problem: Problem) -> Found {
  claim result.draft.is_sound(problem)

  if has_at_most(problem, max_exact_programs) {
    Found { draft: best_of_all(problem), is_best: true }
  } else {
    Found { draft: best_nearby(problem, rounds_per_start), is_best: false }
  }
}

// A song, with the position of its first entry.
data Slot { cost: Int, keys: Int, at: Size }

// Counts off the programs that add some of these songs to a choice that can be made in `ways` ways.
// Returns false if the allowance runs out. The songs go from the shortest to the longest.
fn count_off(songs: [Slot], ways: Int, time_left: Int, edit allowance: Int) -> Bool {
  allowance -= ways
  if allowance < 0 { return false }
  for at, song in songs {
    if song.cost > time_left { break }
    if not count_off(songs[..at], ways * song.keys, time_left - song.cost, edit allowance) {
      return false
    }
  }

  true
}

// The same, for songs that are added to a draft with intervals, where a short song may not fit
// though a longer one does.
fn count_off_with_intervals(
  problem: Problem,
  stretches: Stretches,
  songs: [Slot],
  ways: Int,
  edit draft: Draft,
  edit allowance: Int,
) -> Bool {
  proved require draft.is_sound(problem)
  claim draft.is_sound(problem)
  claim every at in old draft.sung { draft.sung.has(at) }

  allowance -= ways
  if allowance < 0 { return false }
  if songs.is_empty() or songs[0].cost > draft.time_left { return true }
  room = stretches.room_in(problem, draft)
  for done, song in songs {
    if not draft.has_room_for(problem, problem.entries[song.at]) { break }
    if song.cost > room[draft.position_for(song.at)] { continue }
    draft.add(problem, song.at)
    is_within = count_off_with_intervals(
      problem,
      stretches,
      songs[..done],
      ways * song.keys,
      edit draft,
      edit allowance,
    )
    draft.remove(problem, song.at)
    if not is_within { return false }
  }

  true
}

fn has_at_most(problem: Problem, programs: Int) -> Bool {
  var songs = List<Slot>(), allowance = programs, ways = 1, at: Size = 0
  for keys in problem.entries.chunks_by(entry => entry.song) {
    if problem.is_required(keys[0].song) {
      ways *= keys.size
      if ways > programs { return false }
    } else {
      songs.push(Slot { cost: keys[0].cost, keys: keys.size, at })
    }

    at += keys.size
  }

  songs.sort_by_int(song => song.cost)
  var draft = Draft.of_required(problem)
  match problem.stretches {
    some(stretches) =>
      count_off_with_intervals(problem, stretches, songs, ways, edit draft, edit allowance)
    none => count_off(songs, ways, draft.time_left, edit allowance)
  }
}

// The draft still has all of its entries, and as much time left.
spec fn is_restored(draft: Draft, before: Draft) -> Bool {
  draft.time_left == before.time_left and every at in before.sung { draft.sung.has(at) }
}

// Tries every way to add some of these songs, and every key of the required ones, which start in
// their first. Going from the first song keeps the recursion shallow, since a depth of n is only
// reached after 2^(n - 1) programs.
fn try_all(problem: Problem, songs: [Size], edit draft: Draft, edit best: Draft) {
  proved require draft.is_sound(problem) and best.is_sound(problem)
  claim draft.is_sound(problem) and best.is_sound(problem)
  claim is_restored(draft, old draft)

  if draft.merit > best.merit { best.copy_from(draft) }

  // Only the earlier songs that offered a choice are tried again with each later one, since a song
  // that doesn't fit now can't fit in a fuller program.
  var earlier = List<Size>(), earlier_required = List<Size>(), room = List<Int>()
  earlier.reserve(songs.size)
  for song in songs {
    invariant is_restored(draft, old draft)

    keys = problem.entries_of(song)
    if problem.is_required(song) {
      if keys.size == 1 { continue }
      first_key = draft.sung[draft.find(problem, song) else continue]
      for at in keys[1..] {
        invariant is_restored(draft, old draft) and draft.sung.has(first_key)

        draft.remove(problem, first_key)
        draft.add(problem, at)
        try_all(problem, earlier, edit draft, edit best)
        draft.remove(problem, at)
        draft.add(problem, first_key)
      }

      earlier.push(song)
      earlier_required.push(song)
      continue
    }

    // A song takes the same time in all of its keys.
    entry = problem.entries[keys[0]]
    if not draft.has_room_for(problem, entry) { continue }
    if problem.stretches is some(stretches) {
      if room.is_empty() { room = stretches.room_in(problem, draft) }
      if entry.cost > room[draft.position_for(keys[0])] { continue }
    }

    // A required song's other keys take no time, so they're left to try even when no song fits.
    is_full = problem.catalog.longest_within(draft.time_left - entry.cost) == 0
    left_to_try = if is_full { earlier_required[..] } else { earlier[..] }
    for at in keys {
      invariant is_restored(draft, old draft) and not problem.has_song(draft.sung, song)

      if left_to_try.is_empty() and draft.merit_with(problem.entries[at]) <= best.merit { continue }
      draft.add(problem, at)
      try_all(problem, left_to_try, edit draft, edit best)
      draft.remove(problem, at)
    }

    earlier.push(song)
  }
}

fn best_of_all(problem: Problem) -> Draft {
  claim result.is_sound(problem)

  var draft = Draft.of_required(problem), best = copy draft
  try_all(problem, problem.songs(), edit draft, edit best)
  best
}

// Keeps adding the entry that does the most for each second that it takes. A promised song counts
// as `weight` singer-seconds.
fn fill(problem: Problem, edit draft: Draft, weight: F64, edit picker: Picker) {
  proved require draft.is_sound(problem)
  claim draft.is_sound(problem)

  while picker.best_rate(problem, draft, weight) is some(at) { draft.add(problem, at) }
}

// Goes on until no single addition, swap or change of key improves the draft.
fn polish(problem: Problem, edit draft: Draft, edit picker: Picker) {
  proved require draft.is_sound(problem)
  claim draft.is_sound(problem)

  loop {
    before = draft.merit
    for song in 0..problem.song_count {
      if problem.is_required(song) {
        draft.choose_key(problem, song)
        continue
      }

      merit = draft.merit
      var best = draft.find(problem, song).map(own => Size(draft.sung[own]))
      if best is some(at) { draft.remove(problem, at) }
      if picker.best_merit(problem, draft) is some(at)
          and draft.merit_with(problem.entries[at]) > merit {
        best = at
      }

      if best is some(at) { draft.add(problem, at) }
    }

    if draft.merit == before { return }
  }
}

fn is_as_good(merit: Merit, other: Merit, singing_counts: Bool) -> Bool {
  if singing_counts { merit >= other } else { merit.promised_songs >= other.promised_songs }
}

simd fn climb(problem: Problem, seed: u64, rounds: Int) -> Draft {
  claim result.is_sound(problem)

  var rng = random.new(seed), picker = Picker(problem), shake = Shake(problem)
  var draft = Draft.of_required(problem), trial = Draft.empty(problem)
  var screen = Screen(problem), idle_trials = 0
  fill(problem, edit draft, F64(1 << max_weight_bits), edit picker)

  // At first only promises count, which leaves the search free to wander among equal programs. Then
  // the weight varies, to bring in large songs that keep the promises just as well.
  for singing_counts in [false, true] {
    for _ in 0..rounds {
      if not singing_counts and draft.merit.promised_songs == problem.promised_songs { break }
      weight_bits = if singing_counts {
        rng.between(min_weight_bits, max_weight_bits)
      } else {
        max_weight_bits
      }

      shake.draw(problem, draft, edit rng)
      if shake.time_left < 0 { continue }
      if idle_trials >= trials_before_screen and screen.rules_out(problem, shake, singing_counts) {
        continue
      }

      trial.copy_from(draft)
      shake.apply(problem, edit trial)
      fill(problem, edit trial, F64(1 << weight_bits), edit picker)
      if is_as_good(trial.merit, draft.merit, singing_counts) and trial.sung != draft.sung {
        swap(edit draft, edit trial)
        idle_trials = 0
      } else {
        idle_trials += 1
        if idle_trials == trials_before_screen { screen.measure(problem, draft) }
      }
    }
  }

  polish(problem, edit draft, edit picker)
  draft
}

fn best_nearby(problem: Problem, rounds: Int) -> Draft {
  require not problem.entries.is_empty()
  claim result.is_sound(problem)

  drafts = parallel.filled_by(starts, start => climb(problem, u64(start), rounds))
  drafts.max_by(draft => draft.merit) else panic("there's at least one start")
}
