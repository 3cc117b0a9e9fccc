import random

test "a deck draws as swap_remove does, however much was drawn before its reset" (seed: u64) {
  var rng = random.new(seed), deck = Deck(8)
  for _ in 0..10 {
    count = rng.between(1, 8)
    set_aside: Size? = if rng.chance(0.5) { rng.below(count) } else { none }
    deck.reset(count, set_aside)

    var positions = List.filled_by(count, at => Size(at)).filter(at => set_aside != at)
    for _ in 0..rng.between(0, positions.size) {
      var same_rng = copy rng
      expect deck.draw(edit rng) == positions.swap_remove(same_rng.below(positions.size))
    }

    expect deck.size == positions.size
  }
}
