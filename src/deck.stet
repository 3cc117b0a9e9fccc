// Draws positions in a list at random, without drawing any twice.
import random { Rng }

// It draws as `swap_remove` would from a list of the positions, but a search needs too many decks
// to fill a list for each. So `order` is 0, 1, 2 and so on, apart from the first `drawn` of
// `picks`.
pub type Deck {
  // How many positions are left to draw.
  pub readonly size: Size = 0,
  // The numbers in `order` skip this position.
  set_aside: Size? = none,
  order: List<Size>,
  picks: List<Size>,
  drawn: Size = 0,
}
  claim @size <= @order.size and @drawn <= @picks.size
  claim every at, number in @order { number == at or @picks[..@drawn].has(at) }
  claim every j in 0..@size {
    every i in 0..j { @order[i] != @order[j] }
  }

inline fn skipping(number: Size, set_aside: Size?) -> Int {
  if set_aside is some(skipped) { number + Int(number >= skipped) } else { number }
}

// The position is left to draw.
pub spec fn Deck.has(self, position: Int) -> Bool {
  any at in 0..@size { skipping(@order[at], @set_aside) == position }
}

// It's for lists of up to `most` items.
pub fn Deck.new(most: Size) -> Deck {
  Deck { order: List.filled_by(most, at => Size(at)), picks: List.filled(most, Size(0)) }
}

// Starts again with the positions below `count`, apart from one that may be set aside.
pub inline fn Deck.reset(edit self, count: Size, set_aside: Size?) {
  require count <= @order.size
  proved require if set_aside is some(position) { position < count }
  claim every position: Size {
    if @has(position) { position < count and set_aside != position }
  }

  for pick in @picks[..@drawn] { @order[pick] = pick }
  (@size, @set_aside, @drawn) = (count - Int(set_aside is not none), set_aside, 0)
}

pub inline fn Deck.draw(edit self, edit rng: Rng) -> Size {
  require @size > 0
  claim (old self).has(result)
  claim every position: Size {
    if @has(position) { (old self).has(position) and position != result }
  }

  pick = rng.below(@size)
  number = @order[pick]
  @order[pick] = @order[@size - 1]
  @picks[@drawn] = pick
  (@size, @drawn) = (@size - 1, @drawn + 1)
  skipping(number, @set_aside)
}
