import random
import ./samples
import ./survey

test "a program fits its limit, and names just the choirs that are short" (
  seed: u64,
  limit: u8,
  gap: u8,
) {
  var rng = random.new(seed)
  festival = samples.any_festival(edit rng, choir_count: 6, song_count: 5)
  timing = Timing { limit, gap: gap % 16 }
  program = plan(festival, survey.shortlist(festival, 8000), timing, 8000)

  var seconds = 0, sung = List.filled(6, 0)
  for at, piece in program.pieces {
    song = festival.songs[piece.song]
    seconds += song.seconds + if at > 0 { timing.gap } else { 0 }
    for choir in 0..6 {
      shift = song.shifts[piece.key]
      if samples.plain_choir_sings(song, shift, festival.roster, choir, 8000) { sung[choir] += 1 }
    }
  }

  expect program.schedule.seconds == seconds and seconds <= limit
  var short = List<Shortfall>()
  for at, choir in festival.roster.choirs {
    if sung[at] < choir.promised { short.push(Shortfall { choir: at, sings: sung[at] }) }
  }

  expect program.shortfalls == short
}

test "a program has the required songs and fits with its intervals, or is refused for cause" (
  seed: u64,
) {
  var rng = random.new(seed)
  var festival = samples.any_festival(edit rng, choir_count: 8, song_count: 6)
  for at, required in samples.any_required(edit rng, 6) { festival.songs[at].required = required }
  (gap, songs, shortlist) = (rng.below(8), festival.songs, survey.shortlist(festival, 20_000))
  timing = Timing { limit: rng.below(300), gap, breaks: samples.any_breaks(edit rng, gap) }
  all = List.filled_by(6, at => Size(at))
  required = all.filter(at => songs[at].required is not :no)
  unusable =
    all.filter(at => shortlist.versions[at].is_empty() or time_of([at], songs, timing) is none)
  blocked = required.filter(at => unusable.has(at))

  program = plan(festival, shortlist, timing, 20_000) catch refusal {
    match refusal {
      :blocked(named) => expect not named.is_empty() and named.map(one => one.song) == blocked
      :overrun(seconds) => expect blocked.is_empty()
        and time_of(required, songs, timing) == seconds
        and seconds > timing.limit
    }

    return
  }

  sung = program.pieces.map(piece => piece.song)
  expect sung
    == all.filter(at => songs[at].required is :first)
      + all.filter(at => songs[at].required is :yes or (songs[at].required is :no and sung.has(at)))
      + all.filter(at => songs[at].required is :last)
  expect time_of(sung, songs, timing) == program.schedule.seconds
    and program.schedule.seconds <= timing.limit
  for at in all {
    expect (obstacle(at, songs, shortlist, timing) is not none) == unusable.has(at)
    if sung.has(at) or unusable.has(at) { continue }
    expect time_of(sung + [at], songs, timing) is some(seconds) and seconds > timing.limit
  }
}

fn time_of(sung: [Size], songs: [Song], timing: Timing) -> Int? {
  samples.plain_time(
    sung.sorted().map(at => (songs[at].required, Int(songs[at].seconds))),
    timing.gap,
    timing.breaks,
  )
}
