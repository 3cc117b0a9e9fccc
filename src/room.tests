import random
import ./samples
import ./schedule { Schedule, Timing }
import ./survey

fn time_taken(songs: [Song], sung: [Size], timing: Timing) -> Int {
  order = sung.sorted_by(at => (songs[at].required.turn, at))
  Schedule.of(order.map(at => songs[at].seconds), timing).seconds
}

test "there's room for a song just when the schedule with it fits" (seed: u64) {
  var rng = random.new(seed)
  var festival = samples.any_festival(edit rng, choir_count: 12, song_count: 12)
  shortlist = survey.shortlist(festival, 1_000_000).versions
  for at, required in samples.any_required(edit rng, 12) {
    if not shortlist[at].is_empty() { festival.songs[at].required = required }
  }

  gap = rng.below(4)
  breaks = Breaks { stretch: rng.between(40, 120), interval: gap + rng.below(30) }
  var timing = Timing { limit: 0, gap, breaks }
  var sung = List.filled_by(12, at => Size(at)).filter(at => festival.songs[at].required is not :no)
  timing.limit = time_taken(festival.songs, sung, timing) + rng.below(400)
  problem = Problem.of(festival, shortlist, timing)
  stretches = Stretches.of(festival.songs, gap, breaks)

  var draft = Draft.of_required(problem)
  loop {
    room = stretches.room_in(problem, draft)
    var fitting = List<Size>()
    for at, entry in problem.entries {
      if sung.has(entry.song) { continue }
      fits = time_taken(festival.songs, sung + [entry.song], timing) <= timing.limit
      expect fits == (entry.cost <= room[draft.position_for(at)])
      if fits { fitting.push(at) }
    }

    added = rng.choice(fitting) else break
    draft.add(problem, added)
    sung.push(problem.entries[added].song)
    extra = stretches.extra_time(draft.sung.map(at => cost_between_ends(problem, at)))
    expect draft.time_left - extra == timing.limit - time_taken(festival.songs, sung, timing)
  }
}
