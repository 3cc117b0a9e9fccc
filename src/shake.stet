// A random change to a draft, which takes out a few songs and forces in an entry.
import random { Rng }
import ./draft { Draft, Problem }

pub type Shake {
  pub readonly forced: Size = 0,
  // The time that's left after the change.
  pub readonly time_left: Int = 0,
  drop_count: Size = 0,
  drops: List<Size>,
  // Songs are drawn from `order` as if by `swap_remove`, to save copying the draft's list. Between
  // draws it holds 0, 1, 2 and so on, and `picks` has the positions that have to be put back.
  order: List<Size>,
  picks: List<Size>,
}

pub fn Shake.new(problem: Problem) -> Shake {
  zeros = List.filled(problem.song_count, Size(0))
  Shake { drops: zeros, order: List.filled_by(problem.song_count, at => Size(at)), picks: zeros }
}

// The entries that are taken out.
pub inline fn Shake.dropped(self) -> [Size] { @drops[..@drop_count] }

// Takes out the forced entry's song and up to three others, and then more if it needs room.
pub inline fn Shake.draw(edit self, problem: Problem, draft: Draft, edit rng: Rng) {
  @forced = rng.below(problem.entries.size)
  (entry, sung) = (problem.entries[@forced], draft.sung[..])
  var time_left = draft.time_left - entry.cost, count: Size = 0

  own = draft.find(problem, entry.song) else sung.size
  if own < sung.size {
    @drops[0] = sung[own]
    (time_left, count) = (draft.time_left, 1)
  }

  at_least = count + rng.below(4)
  while (count < sung.size) & ((count < at_least) | (time_left < 0)) {
    pick = rng.below(sung.size - count)
    position = @order[pick]
    @order[pick] = @order[sung.size - count - 1]
    at = sung[position + Int(position >= own)]
    (@picks[count], @drops[count]) = (pick, at)
    time_left += problem.entries[at].cost
    count += 1
  }

  for pick in @picks[..count] { @order[pick] = pick }
  (@time_left, @drop_count) = (time_left, count)
}

pub fn Shake.apply(self, problem: Problem, edit draft: Draft) {
  for at in @dropped() { draft.remove(problem, at) }
  draft.add(problem, @forced)
}
