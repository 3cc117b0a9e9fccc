import random

test "counts match a list of Ints" (seed: u64) {
  var rng = random.new(seed)
  size = rng.between(1, 600)
  var plain = List<Int>()
  for _ in 0..size { plain.push(rng.between(-3, 3)) }

  var counts = Counts.of(plain, limit: 7)
  for _ in 0..4 {
    step = 2 * rng.below(2) - 1
    var set = empty_set(size)
    for number in 0..size {
      if rng.chance(0.3) { continue }
      add(edit set, number)
      plain[number] += step
    }

    if step > 0 { counts.increment(set) } else { counts.decrement(set) }
  }

  expect List.filled_by(size, number => counts.get(number)) == plain
  expect count(counts.negatives()) == plain.count(value => value < 0)
  expect count(counts.zeros()) == plain.count(value => value == 0)
}
