import random { Rng }
import ./draft { Merit, Timing }
import ./festival { Festival }
import ./samples
import ./survey { Version }

const max_strain = 8000

// Returns the merit of singing each song in the key given, or none if the rules don't allow that.
fn plain_merit(
  festival: Festival,
  versions: [List<Version>],
  timing: Timing,
  keys: [Size?],
) -> Merit? {
  var merit = Merit {}, seconds = 0, sung = List.filled(festival.roster.choirs.size, 0)
  for at, song in festival.songs {
    version = versions[at][keys[at] else continue]
    if version.thin_part is not none { return none }
    seconds += song.seconds + if seconds > 0 { timing.gap } else { 0 }
    merit.singer_seconds += version.singers * song.seconds
    merit.ease -= version.strain
    merit.nearness -= version.shift.abs()
    for choir in version.choirs.list() { sung[choir] += 1 }
  }

  for at, choir in festival.roster.choirs { merit.promised_songs += min(sung[at], choir.promised) }
  if seconds <= timing.limit { merit } else { none }
}

fn plain_best(
  festival: Festival,
  versions: [List<Version>],
  timing: Timing,
  keys: [Size?],
) -> Merit {
  if keys.size == versions.size {
    return plain_merit(festival, versions, timing, keys) else Merit {}
  }

  var best = plain_best(festival, versions, timing, keys + [none])
  for key in 0..versions[keys.size].size {
    merit = plain_best(festival, versions, timing, keys + [some(key)])
    if merit > best { best = merit }
  }

  best
}

fn keys_of(draft: Draft, problem: Problem) -> List<Size?> {
  draft.chosen.map(chosen => chosen.map(at => problem.entries[at].key))
}

test "promises outweigh singing, which outweighs strain, which outweighs transposing" {
  expect Merit { promised_songs: 1 } > Merit { singer_seconds: 9 }
  expect Merit { singer_seconds: 1, ease: -9 } > Merit {}
  expect Merit { nearness: -9 } > Merit { ease: -1 }
}

test "trying every program finds the best that the rules allow" (seed: u64, limit: u8, gap: u8) {
  var rng = random.new(seed)
  festival = samples.any_festival(edit rng, choir_count: 6, song_count: 4)
  versions = survey.survey(festival, max_strain)
  timing = Timing { limit, gap: gap % 16 }
  problem = Problem.of(festival, versions, timing)
  best = best_of_all(problem)
  expect plain_merit(festival, versions, timing, keys_of(best, problem)) == best.merit
  expect best.merit == plain_best(festival, versions, timing, [])
}

test "the local search keeps to the rules, and no single change improves its program" (
  seed: u64,
  limit: u8,
) {
  var rng = random.new(seed)
  festival = samples.any_festival(edit rng, choir_count: 8, song_count: 7)
  versions = survey.survey(festival, max_strain)
  timing = Timing { limit, gap: 5 }
  problem = Problem.of(festival, versions, timing)
  if problem.entries.is_empty() { return }

  found = best_nearby(problem, rounds: 2)
  keys = keys_of(found, problem)
  expect plain_merit(festival, versions, timing, keys) == found.merit
  for dropped in 0..keys.size {
    for version in versions.flat_map(song => song) {
      var changed = copy keys
      changed[dropped] = none
      changed[version.song] = version.key
      if plain_merit(festival, versions, timing, changed) is some(merit) {
        expect merit <= found.merit
      }
    }
  }
}

fn sample_problem(seed: u64, song_count: Int, limit: Size) -> Problem {
  var rng = random.new(seed)
  festival = samples.any_festival(edit rng, choir_count: 20, song_count)
  Problem.of(festival, survey.survey(festival, max_strain), Timing { limit, gap: 5 })
}

test "on these problems, the local search finds the best program" {
  problem = sample_problem(u64(each(0..10)), song_count: 14, limit: 120)
  expect best_nearby(problem, rounds: 100).merit == best_of_all(problem).merit
}

test "only a problem with few programs is solved exactly" {
  expect search(sample_problem(1, song_count: 6, limit: 120)).is_best
  expect search(sample_problem(1, song_count: 6, limit: 0)).is_best

  // Each of 10 songs is left out or sung in one of its entries' keys.
  problem = sample_problem(1, song_count: 10, limit: 1000)
  var programs = 1
  for song in 0..10 {
    programs *= 1 + problem.entries.count(entry => entry.song == song)
  }

  var enough = programs, too_few = programs - 1
  expect has_few_programs(problem, problem.entries.size, problem.budget, edit enough)
  expect not has_few_programs(problem, problem.entries.size, problem.budget, edit too_few)
}
