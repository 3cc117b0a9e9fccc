import random
import ./samples
import ./survey

test "a program fits its limit, and names just the choirs that are short" (
  seed: u64,
  limit: u8,
  gap: u8,
) {
  var rng = random.new(seed)
  festival = samples.any_festival(edit rng, choir_count: 6, song_count: 5)
  timing = Timing { limit, gap: gap % 16 }
  program = plan(festival, survey.shortlist(festival, 8000), timing, 8000)

  var seconds = 0, sung = List.filled(6, 0)
  for at, piece in program.pieces {
    song = festival.songs[piece.song]
    seconds += song.seconds + if at > 0 { timing.gap } else { 0 }
    for choir in 0..6 {
      shift = song.shifts[piece.key]
      if samples.plain_choir_sings(song, shift, festival.roster, choir, 8000) { sung[choir] += 1 }
    }
  }

  expect program.schedule.seconds == seconds and seconds <= limit
  var short = List<Shortfall>()
  for at, choir in festival.roster.choirs {
    if sung[at] < choir.promised { short.push(Shortfall { choir: at, sings: sung[at] }) }
  }

  expect program.shortfalls == short
}
