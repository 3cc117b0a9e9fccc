// A random change to a draft, which takes out a few songs and forces in an entry. A required song
// stays in, and has its key chosen again.
import random { Rng }
import ./deck { Deck }
import ./draft { Draft, Problem }
import ./room { Forecast }

pub type Shake {
  pub readonly forced: Size = 0,
  // The time that's left after the change, and its intervals. It's below 0 if the required songs
  // leave no room.
  pub readonly time_left: Int = 0,
  // The entries of the required songs that were drawn.
  pub readonly rekeyed: List<Size> = [],
  drop_count: Size = 0,
  drops: List<Size>,
  // The positions in the draft's `sung` that haven't been drawn.
  deck: Deck,
  forecast: Forecast = Forecast(),
}

// The drops are different entries that are sung. They include any for the forced entry's song, and
// leave time for it.
pub spec fn Shake.suits(self, draft: Draft, problem: Problem) -> Bool {
  @has_drops_from(draft, problem) and @time_after(draft, problem) >= 0
}

spec fn Shake.has_drops_from(self, draft: Draft, problem: Problem) -> Bool {
  @forced < problem.entries.size
    and @drop_count <= @drops.size
    and are_drops(@drops[..@drop_count], problem.entries[@forced].song, draft, problem)
}

// The time that the change would leave, before any intervals.
spec fn Shake.time_after(self, draft: Draft, problem: Problem) -> Int {
  require @has_drops_from(draft, problem)

  draft.time_left + freed_by(@drops[..@drop_count], problem) - problem.entries[@forced].cost
}

// This holds between the steps of a draw, until the intervals are taken from `time_left`.
spec fn Shake.is_under_way(self, draft: Draft, problem: Problem) -> Bool {
  @has_drops_from(draft, problem)
    and @time_left == @time_after(draft, problem)
    and every position: Size {
      if @deck.has(position) {
        position < draft.sung.size and not @drops[..@drop_count].has(draft.sung[position])
      }
    }
}

spec fn are_drops(drops: [Size], song: Int, draft: Draft, problem: Problem) -> Bool {
  (every at in drops {
    any own in draft.sung { own == at }
  })
    and (every j in 0..drops.size {
      every i in 0..j { drops[i] != drops[j] }
    })
    and every own in draft.sung {
      if problem.entries.get(own)?.song == song { drops.has(own) }
    }
}

spec fn freed_by(drops: [Size], problem: Problem) -> Int {
  drops.sum(at => problem.entries.get(at)?.cost else 0)
}

pub fn Shake.new(problem: Problem) -> Shake {
  Shake { drops: List.filled(problem.song_count, Size(0)), deck: Deck(problem.song_count) }
}

// The entries that are taken out.
pub inline fn Shake.dropped(self) -> [Size] { @drops[..@drop_count] }

// Takes out the forced entry's song and up to three others, and then more if it needs room.
pub inline fn Shake.draw(edit self, problem: Problem, draft: Draft, edit rng: Rng) {
  proved require draft.is_sound(problem)
  claim if @time_left >= 0 { @suits(draft, problem) }

  @force_in(problem, draft, rng.below(problem.entries.size))
  for _ in 0..min(rng.below(4), @deck.size) {
    invariant @is_under_way(draft, problem)

    position = @deck.draw(edit rng)
    if is_required_at(position, draft, problem) {
      @rekeyed.push(draft.sung[position])
    } else {
      @drop(problem, draft, position)
    }
  }

  @make_room(problem, draft, edit rng)
}

inline fn is_required_at(position: Size, draft: Draft, problem: Problem) -> Bool {
  problem.is_required(problem.entries[draft.sung[position]].song)
}

// Starts a change that adds this entry, in place of any other that the draft has for its song.
inline fn Shake.force_in(edit self, problem: Problem, draft: Draft, at: Size) {
  proved require draft.is_sound(problem)
  claim @is_under_way(draft, problem)

  entry = problem.entries[at]
  replaced = draft.find(problem, entry.song)
  (@forced, @time_left, @drop_count) = (at, draft.time_left - entry.cost, 0)
  @rekeyed.clear()
  @deck.reset(draft.sung.size, set_aside: replaced)
  @forecast.reset(problem, draft, added: at)
  if replaced is some(position) { @drop(problem, draft, position) }
}

inline fn Shake.drop(edit self, problem: Problem, draft: Draft, position: Size) {
  at = draft.sung[position]
  @drops[@drop_count] = at
  @drop_count += 1
  @time_left += problem.entries[at].cost
  @forecast.drop(problem, position)
}

// Drops songs until there's time for the forced entry and the intervals, or just required songs are
// left.
inline fn Shake.make_room(edit self, problem: Problem, draft: Draft, edit rng: Rng) {
  proved require draft.is_sound(problem) and @is_under_way(draft, problem)
  claim if @time_left >= 0 { @suits(draft, problem) }

  var interval_time = @forecast.interval_time(problem)
  while @time_left < interval_time and @deck.size > 0 {
    invariant @is_under_way(draft, problem)

    position = @deck.draw(edit rng)
    if is_required_at(position, draft, problem) { continue }
    @drop(problem, draft, position)
    interval_time = @forecast.interval_time(problem)
  }

  @time_left -= interval_time
}

pub fn Shake.apply(self, problem: Problem, edit draft: Draft) {
  proved require draft.is_sound(problem) and @suits(draft, problem)
  claim draft.is_sound(problem)

  drops = @dropped()
  for done, at in drops {
    invariant draft.is_sound(problem)
    invariant draft.time_left == old draft.time_left + freed_by(drops[..done], problem)
    invariant every own: u32 {
      draft.sung.has(own) == ((old draft.sung).has(own) and not drops[..done].has(own))
    }

    draft.remove(problem, at)
  }

  draft.add(problem, @forced)
  for at in @rekeyed { draft.choose_key(problem, problem.entries[at].song) }
}
