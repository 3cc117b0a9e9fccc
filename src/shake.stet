// A random change to a draft, which takes out a few songs and forces in an entry. A required song
// stays in, and has its key chosen again.
import random { Rng }
import ./draft { Draft, Problem }
import ./room { cost_between_ends }

pub type Shake {
  pub readonly forced: Size = 0,
  // The time that's left after the change, and its intervals. It's below 0 if the required songs
  // leave no room.
  pub readonly time_left: Int = 0,
  // The entries of the required songs that were drawn.
  pub readonly rekeyed: List<Size> = [],
  drop_count: Size = 0,
  drops: List<Size>,
  // Songs are drawn from `order` as if by `swap_remove`, to save copying the draft's list. Between
  // draws it holds 0, 1, 2 and so on, and `picks` has the positions that have to be put back.
  order: List<Size>,
  picks: List<Size>,
  // With intervals, the costs of the songs after the change. A dropped song's is 0.
  costs: List<Int> = [],
}
  claim every at, position in @order { position == at }

// The drops are different entries that are sung. They include any for the forced entry's song, and
// leave time for it.
pub spec fn Shake.suits(self, draft: Draft, problem: Problem) -> Bool {
  @forced < problem.entries.size
    and @drop_count <= @drops.size
    and are_drops(@drops[..@drop_count], problem.entries[@forced].song, draft, problem)
    and draft.time_left + freed_by(@drops[..@drop_count], problem) >= problem.entries[@forced].cost
}

spec fn are_drops(drops: [Size], song: Int, draft: Draft, problem: Problem) -> Bool {
  (every at in drops {
    any own in draft.sung { own == at }
  })
    and (every j in 0..drops.size {
      every i in 0..j { drops[i] != drops[j] }
    })
    and every own in draft.sung {
      if problem.entries.get(own)?.song == song { drops.has(own) }
    }
}

spec fn freed_by(drops: [Size], problem: Problem) -> Int {
  drops.sum(at => problem.entries.get(at)?.cost else 0)
}

pub fn Shake.new(problem: Problem) -> Shake {
  zeros = List.filled(problem.song_count, Size(0))
  Shake { drops: zeros, order: List.filled_by(problem.song_count, at => Size(at)), picks: zeros }
}

// The entries that are taken out.
pub inline fn Shake.dropped(self) -> [Size] { @drops[..@drop_count] }

// Takes out the forced entry's song and up to three others, and then more if it needs room.
pub inline fn Shake.draw(edit self, problem: Problem, draft: Draft, edit rng: Rng) {
  proved require draft.is_sound(problem)
  claim if @time_left >= 0 { @suits(draft, problem) }

  @forced = rng.below(problem.entries.size)
  (entry, sung) = (problem.entries[@forced], draft.sung[..])
  var time_left = draft.time_left - entry.cost, count: Size = 0

  own = draft.find(problem, entry.song) else sung.size
  if own < sung.size {
    @drops[0] = sung[own]
    (time_left, count) = (draft.time_left, 1)
  }

  var interval_time: Size = 0, forced_at = own
  if problem.stretches is some(stretches) {
    @costs.clear()
    for at in sung { @costs.push(cost_between_ends(problem, at)) }
    if own == sung.size {
      forced_at = draft.position_for(@forced)
      @costs.insert(forced_at, entry.cost)
    }

    interval_time = stretches.extra_time(@costs)
  }

  // These are the entries that haven't been drawn, in the order that they're drawn from.
  spec var kept = if own < sung.size { sung.without(own) } else { sung }
  at_least = count + rng.below(4)
  var drawn: Size = count
  @rekeyed.clear()
  while (drawn < sung.size) & ((drawn < at_least) | (time_left < interval_time)) {
    invariant count <= @drops.size and kept.size == sung.size - drawn
    invariant every i, left in kept {
      if @order.get(i) is some(p) { sung.get(p + Int(p >= own)) == left }
    }

    invariant every j in 0..kept.size {
      every i in 0..j { kept[i] != kept[j] }
    }

    invariant every left in kept { not @drops[..count].has(left) }
    invariant are_drops(@drops[..count], entry.song, draft, problem)
    invariant time_left == draft.time_left + freed_by(@drops[..count], problem) - entry.cost
    invariant every i, p in @order { p == i or (drawn <= @picks.size and @picks[..drawn].has(i)) }

    pick = rng.below(sung.size - drawn)
    position = @order[pick]
    @order[pick] = @order[sung.size - drawn - 1]
    at = sung[position + Int(position >= own)]
    if not problem.is_required(problem.entries[at].song) {
      @drops[count] = at
      time_left += problem.entries[at].cost
      count += 1
      if problem.stretches is some(stretches) {
        @costs[position + Int(position >= forced_at)] = 0
        interval_time = stretches.extra_time(@costs)
      }
    } else if drawn < at_least {
      @rekeyed.push(at)
    }

    @picks[drawn] = pick
    drawn += 1
    spec kept = kept.swap_removed(pick)
  }

  for pick in @picks[..drawn] { @order[pick] = pick }

  (@time_left, @drop_count) = (time_left - interval_time, count)
}

pub fn Shake.apply(self, problem: Problem, edit draft: Draft) {
  proved require draft.is_sound(problem) and @suits(draft, problem)
  claim draft.is_sound(problem)

  drops = @dropped()
  for done, at in drops {
    invariant draft.is_sound(problem)
    invariant draft.time_left == old draft.time_left + freed_by(drops[..done], problem)
    invariant every own: u32 {
      draft.sung.has(own) == ((old draft.sung).has(own) and not drops[..done].has(own))
    }

    draft.remove(problem, at)
  }

  draft.add(problem, @forced)
  for at in @rekeyed { draft.choose_key(problem, problem.entries[at].song) }
}
