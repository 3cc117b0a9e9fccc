import random

const any_part: List<Choice> = List.filled_by(30, part => Choice { part, strain: 0 })

// Sections of these sizes can each take any of the first `choice_count` parts.
fn fit(sizes: [Int], choice_count: Size, needs: [Int]) -> Fit {
  largest_first = sizes.sorted().reversed()
  movers = largest_first.map(singers => Mover { singers, choices: any_part[..choice_count] })
  find(movers, needs.map(voices => -voices))
}

test "hundreds of sections are divided between two parts to the last singer" (seed: u64) {
  var rng = random.new(seed), sizes = List<Int>(), needs = [0, 0]
  for _ in 0..rng.between(1, 300) {
    singers = rng.between(3, 40)
    sizes.push(singers)
    needs[rng.below(2)] += singers
  }

  :found(picks) = fit(sizes, 2, needs) else panic("there's a way")
  for at, singers in sizes.sorted().reversed() { needs[picks[at]] -= singers }
  expect needs == [0, 0]
}

test "once the needs are met, the other sections still even out the parts" {
  expect fit([9, 7, 3, 2], 2, [1, 1]) == :found([0, 1, 1, 0])
}

test "a plain lack is seen at once, however many ways there are" {
  sizes = List.filled_by(1000, at => 10 + 5 * (at % 7))
  total = sizes.sum()
  expect fit(sizes, 3, [5000, 5000, total - 10_000]) is :found(_)

  // There are too few singers, or none for a part, or their sizes only add up to multiples of five.
  expect fit(sizes, 3, [5000, 5000, total - 9995]) == :impossible
  expect fit(sizes, 3, [5000, 5000, 5000, 1]) == :impossible
  expect fit(sizes, 3, [5001, 4999, total - 10_000]) == :impossible

  // There are fewer sections than parts.
  expect fit(List.filled_by(29, at => 3 + at), 30, List.filled(30, 1)) == :impossible
}

test "a search that would take too long gives up, and doesn't say that there's no way" {
  // Every part needs an odd number and has none to spare, but just one section's size is odd.
  sizes = List.filled_by(100, at => 4 + 2 * (at % 19)) + [1]
  expect fit(sizes, 5, [401, 401, 401, 401, sizes.sum() - 1604]) == :gave_up
}
