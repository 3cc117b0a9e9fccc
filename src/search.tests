import random { Rng }
import ./bits
import ./festival { Festival }
import ./plain_search { Task }
import ./program
import ./samples
import ./schedule { Breaks, Schedule, Timing }
import ./songs { Required }
import ./survey { Version }

const max_strain = 8000

// Returns the merit of singing each song in the key given, or none if the rules don't allow that.
fn plain_merit(
  festival: Festival,
  versions: [List<Version>],
  timing: Timing,
  keys: [Size?],
) -> Merit? {
  var merit = Merit {}, sung = List.filled(festival.roster.choirs.size, 0)
  var songs = List<(Required, Int)>()
  for at, song in festival.songs {
    if song.required is not :no and keys[at] is none { return none }
    version = versions[at][keys[at] else continue]
    if version.thin_part is not none { return none }
    songs.push((song.required, song.seconds))
    merit.singer_seconds += version.singers * song.seconds
    merit.ease -= version.strain
    merit.nearness -= version.shift.abs()
    for choir in 0..sung.size { sung[choir] += Int(bits.has(version.choirs, choir)) }
  }

  for at, choir in festival.roster.choirs { merit.promised_songs += min(sung[at], choir.promised) }
  seconds = try samples.plain_time(songs, timing.gap, timing.breaks)
  if seconds <= timing.limit { merit } else { none }
}

fn plain_best(
  festival: Festival,
  versions: [List<Version>],
  timing: Timing,
  keys: [Size?],
) -> Merit {
  if keys.size == versions.size {
    return plain_merit(festival, versions, timing, keys) else Merit {}
  }

  var best = plain_best(festival, versions, timing, keys + [none])
  for key in 0..versions[keys.size].size {
    merit = plain_best(festival, versions, timing, keys + [some(key)])
    if merit > best { best = merit }
  }

  best
}

fn keys_of(draft: Draft, problem: Problem) -> List<Size?> {
  var keys = List<Size?>.filled(problem.song_count, none)
  for at in draft.sung { keys[problem.entries[at].song] = problem.entries[at].key }
  keys
}

data Sample { festival: Festival, shortlist: List<List<Version>> }

fn Sample.new(seed: u64, song_count: Int, choir_count: Int = 20) -> Sample {
  var rng = random.new(seed)
  festival = samples.any_festival(edit rng, choir_count, song_count)
  Sample { shortlist: survey.shortlist(festival, max_strain).versions, festival }
}

// With this many choirs, most songs have several keys that a program could want.
fn Sample.half_required(seed: u64, song_count: Int) -> Sample {
  var sample = Sample(seed, song_count, choir_count: 30)
  for at in 0..song_count by 2 {
    if not sample.shortlist[at].is_empty() { sample.festival.songs[at].required = :yes }
  }

  sample
}

// Most songs have several keys that a program could want, whether or not they're required.
fn Sample.of_rivals(edit rng: Rng, song_count: Int) -> Sample {
  festival = samples.any_rival_festival(edit rng, rng.between(4, 12), song_count)
  Sample { shortlist: survey.shortlist(festival, max_strain).versions, festival }
}

// Requires some of the songs that can be sung, and returns a timing that they fit. It may have
// intervals.
fn Sample.constrain(edit self, edit rng: Rng, most_spare: Int) -> Timing {
  var timing = Timing { limit: 0, gap: rng.below(8) }
  timing.breaks = samples.any_breaks(edit rng, timing.gap)
  for at, required in samples.any_required(edit rng, @shortlist.size) {
    if @shortlist[at].is_empty() or timing.is_over_a_stretch(@festival.songs[at].seconds) {
      continue
    }

    @festival.songs[at].required = required
  }

  required =
    @festival.songs.filter(song => song.required is not :no).sorted_by(song => song.required.turn)
  timing.limit =
    Schedule.of(required.map(song => song.seconds), timing).seconds + rng.below(most_spare)
  timing
}

fn Sample.problem(self, limit: Size, gap: Size = 5) -> Problem {
  Problem.of(@festival, @shortlist, Timing { limit, gap })
}

fn Sample.task(self, problem: Problem, timing: Timing) -> Task {
  promised = @festival.roster.choirs.map(choir => Int(choir.promised))
  Task {
    entries: problem.entries,
    song_count: problem.song_count,
    required: @festival.songs.map(song => song.required),
    promised,
    timing,
  }
}

test "promises outweigh singing, which outweighs strain, which outweighs transposing" {
  expect Merit { promised_songs: 1 } > Merit { singer_seconds: 9 }
  expect Merit { singer_seconds: 1, ease: -9 } > Merit {}
  expect Merit { nearness: -9 } > Merit { ease: -1 }
}

// The exact search

test "only a problem with few programs is solved exactly" {
  small = Sample(1, song_count: 6)
  expect search(small.problem(limit: 120)).is_best and search(small.problem(limit: 0)).is_best

  // Each of 10 songs is left out or sung in one of its entries' keys.
  sample = Sample(1, song_count: 10)
  problem = sample.problem(limit: 1000)
  var programs = 1
  for song in 0..10 {
    programs *= 1 + problem.entries.count(entry => entry.song == song)
  }

  expect has_at_most(problem, programs) and not has_at_most(problem, programs - 1)
}

test "trying every program finds the best that the rules allow" (seed: u64, limit: u8, gap: u8) {
  var rng = random.new(seed)
  festival = samples.any_festival(edit rng, choir_count: 6, song_count: 4)
  versions = survey.survey(festival, max_strain, (take all) => all)
  timing = Timing { limit, gap: gap % 16 }
  shortlist = survey.shortlist(festival, max_strain).versions
  problem = Problem.of(festival, shortlist, timing)
  best = best_of_all(problem)
  expect plain_merit(festival, versions, timing, keys_of(best, problem)) == best.merit
  expect best.merit == plain_best(festival, versions, timing, [])
}

// The exact search counts as many programs as the plain one, and chooses the same. Returns its
// merit.
fn Sample.expect_plain_best_of_all(self, timing: Timing) -> Merit {
  problem = Problem.of(@festival, @shortlist, timing)
  (plain, programs) = plain_search.best_of_all(@task(problem, timing))
  best = best_of_all(problem)
  expect best.sung == plain.sung()
  expect has_at_most(problem, programs) and not has_at_most(problem, programs - 1)
  best.merit
}

test "the exact search counts and chooses as the plain one does" (seed: u64, limit: u8) {
  sample = Sample(seed, song_count: 6, choir_count: 3)
  _ = sample.expect_plain_best_of_all(Timing { limit, gap: 5 })
}

test "with required songs and intervals, the exact search counts and chooses as the plain ones do" (
  seed: u64,
) {
  var rng = random.new(seed), sample = Sample(seed, song_count: 6, choir_count: 3)
  timing = sample.constrain(edit rng, most_spare: 200)
  merit = sample.expect_plain_best_of_all(timing)
  versions = survey.survey(sample.festival, max_strain, (take all) => all)
  expect merit == plain_best(sample.festival, versions, timing, [])
}

test "programs are counted exactly, though a short song may not fit where a longer one does" {
  sample = Sample(u64(each(0..10)), song_count: 9, choir_count: 3)
  timing = Timing { limit: 190, gap: 0, breaks: Breaks { stretch: 50, interval: 80 } }
  _ = sample.expect_plain_best_of_all(timing)
}

test "among rival keys, the exact search counts and breaks ties as the plain one does" (seed: u64) {
  var rng = random.new(seed), sample = Sample.of_rivals(edit rng, song_count: 6)
  for edit song in sample.festival.songs { song.seconds = 10 * rng.between(1, 3) }
  timing = sample.constrain(edit rng, most_spare: 100)
  _ = sample.expect_plain_best_of_all(timing)
}

// Checks what `plan` tells the committee against trying every song in every allowed key. Returns
// the program's running time.
fn expect_best_plan(festival: Festival, timing: Timing) -> Int {
  versions = survey.survey(festival, max_strain, (take all) => all)
  chosen = program.plan(festival, survey.shortlist(festival, max_strain), timing, max_strain)
  var keys = List<Size?>.filled(festival.songs.size, none)
  for piece in chosen.pieces { keys[piece.song] = piece.key }

  // There's no time for any song that's left out and can be sung.
  for version in versions.flat_map(song => song) {
    if keys[version.song] is not none { continue }
    var with_it = copy keys
    with_it[version.song] = version.key
    expect plain_merit(festival, versions, timing, with_it) is none
  }

  expect chosen.is_best
  expect plain_merit(festival, versions, timing, keys) == plain_best(festival, versions, timing, [])
  chosen.schedule.seconds
}

test "no program is better than the best, and no song that's left out fits, at any time limit" (
  seed: u64,
) {
  var rng = random.new(seed), sample = Sample.of_rivals(edit rng, song_count: 5)
  var timing = sample.constrain(edit rng, most_spare: 1)
  least = timing.limit

  // Each program is tried with its time exactly filled, and then with a second too little.
  var limit: Int = least + rng.below(300)
  while limit >= least {
    timing.limit = limit
    limit = min(expect_best_plan(sample.festival, timing), limit - 1)
  }
}

// The local search

fn expect_no_better_change(
  festival: Festival,
  versions: [List<Version>],
  timing: Timing,
  problem: Problem,
) {
  found = best_nearby(problem, rounds: 2)
  keys = keys_of(found, problem)
  expect plain_merit(festival, versions, timing, keys) == found.merit
  for dropped in 0..keys.size {
    for version in versions.flat_map(song => song) {
      var changed = copy keys
      changed[dropped] = none
      changed[version.song] = version.key
      if plain_merit(festival, versions, timing, changed) is some(merit) {
        expect merit <= found.merit
      }
    }
  }
}

test "the local search keeps to the rules, and no single change improves its program" (
  seed: u64,
  limit: u8,
) {
  var rng = random.new(seed)
  festival = samples.any_festival(edit rng, choir_count: 8, song_count: 7)
  versions = survey.survey(festival, max_strain, (take all) => all)
  timing = Timing { limit, gap: 5 }
  shortlist = survey.shortlist(festival, max_strain).versions
  problem = Problem.of(festival, shortlist, timing)
  if problem.entries.is_empty() { return }

  expect_no_better_change(festival, versions, timing, problem)
}

test "with required songs and intervals, no single change improves the local search's program" (
  seed: u64,
) {
  var rng = random.new(seed), sample = Sample(seed, song_count: 10, choir_count: 8)
  timing = sample.constrain(edit rng, most_spare: 200)
  problem = Problem.of(sample.festival, sample.shortlist, timing)
  versions = survey.survey(sample.festival, max_strain, (take all) => all)
  if not problem.entries.is_empty() {
    expect_no_better_change(sample.festival, versions, timing, problem)
  }
}

test "on these problems, the local search finds the best program" {
  sample = Sample(u64(each(0..10)), song_count: 14)
  problem = sample.problem(limit: 120)
  expect best_nearby(problem, rounds: 100).merit == best_of_all(problem).merit
}

test "with required songs and intervals, the local search finds the best on these problems" {
  seed = u64(each(0..10))
  var rng = random.new(seed), sample = Sample(seed, song_count: 14)
  timing = sample.constrain(edit rng, most_spare: 120)
  problem = Problem.of(sample.festival, sample.shortlist, timing)
  expect best_nearby(problem, rounds: 100).merit == best_of_all(problem).merit
}

fn Sample.expect_plain_climb(self, timing: Timing, seed: u64, rounds: Int) {
  problem = Problem.of(@festival, @shortlist, timing)
  if problem.entries.is_empty() { return }
  (found, plain) =
    (climb(problem, seed, rounds), plain_search.climb(@task(problem, timing), seed, rounds))
  expect found.sung == plain.sung() and found.merit == plain.merit
}

test "the local search ends where the plain one does" (seed: u64) {
  var rng = random.new(seed)
  sample = Sample(seed, song_count: rng.between(1, 30), choir_count: rng.between(1, 12))
  timing = Timing { limit: rng.between(10, 250), gap: rng.below(8) }
  sample.expect_plain_climb(timing, seed, rounds: rng.below(120))
}

test "with required songs and intervals, the local search ends where the plain one does" (
  seed: u64,
) {
  var rng = random.new(seed)
  var sample = Sample(seed, song_count: rng.between(1, 30), choir_count: rng.between(1, 12))
  timing = sample.constrain(edit rng, most_spare: 300)
  sample.expect_plain_climb(timing, seed, rounds: rng.below(120))
}

test "the local search ends where the plain one does on problems too large for a vector" {
  set_time_limit(120s)
  (song_count, choir_count, limit) = each((700, 12, 60), (12, 600, 90), (120, 5, 2100))
  sample = Sample(7, song_count, choir_count)
  problem = sample.problem(limit)
  expect problem.entries.size > 512
    or choir_count > 512
    or climb(problem, 7, rounds: 0).sung.size > 64
  sample.expect_plain_climb(Timing { limit, gap: 5 }, 7, rounds: 100)
  breaks = Breaks { stretch: 50, interval: 8 }
  sample.expect_plain_climb(Timing { limit: limit * 11 / 10, gap: 5, breaks }, 7, rounds: 100)
}

test "the last pass gives each required song its best key" {
  sample = Sample.half_required(u64(each(0..5)), song_count: 12)
  timing = Timing { limit: 300, gap: 5 }
  sample.expect_plain_climb(timing, 1, rounds: 0)
}

// The screen

test "no way to fill the time makes up for a shake that the screen rules out" (seed: u64) {
  var rng = random.new(seed)
  sample = Sample(seed, song_count: 8, choir_count: rng.between(1, 12))
  problem = sample.problem(limit: rng.between(40, 150))
  if problem.entries.is_empty() { return }

  draft = climb(problem, seed, rounds: 0)
  var screen = Screen(problem), shake = Shake(problem)
  screen.measure(problem, draft)
  for _ in 0..20 {
    singing_counts = rng.chance(0.5)
    shake.draw(problem, draft, edit rng)
    if not screen.rules_out(problem, shake, singing_counts) { continue }

    var trial = copy draft
    shake.apply(problem, edit trial)
    expect not is_as_good(best_from(problem, trial).merit, draft.merit, singing_counts)
  }
}

test "the screen allows for a required song's better key" {
  seed = u64(each(0..20))
  sample = Sample.half_required(seed, song_count: 12)
  problem = sample.problem(limit: 1000)

  // Each required song is still in its first key.
  var draft = Draft.of_required(problem), picker = Picker(problem), rng = random.new(seed)
  fill(problem, edit draft, 1.0, edit picker)
  var screen = Screen(problem), shake = Shake(problem)
  screen.measure(problem, draft)
  for _ in 0..200 {
    shake.draw(problem, draft, edit rng)
    if not screen.rules_out(problem, shake, singing_counts: true) { continue }
    var trial = copy draft
    shake.apply(problem, edit trial)
    fill(problem, edit trial, 1.0, edit picker)
    expect trial.merit < draft.merit
  }
}
