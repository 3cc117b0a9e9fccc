// The recommended program. The search only proposes songs and keys. The running time and the
// shortfalls are worked out again here.
import ./bits
import ./draft { Problem }
import ./festival { Festival }
import ./schedule { Schedule, Timing, running_time }
import ./search
import ./songs { Seconds, Song }
import ./survey { Shortlist, Version, is_shortlist }

// A choir that sings fewer songs than it was promised.
pub data Shortfall { choir: Size, sings: Int }

// A piece is a song in the key that it's sung in, and the pieces are in their running order.
// `is_best` means that no other program is better.
pub data Program {
  pieces: List<Version>,
  schedule: Schedule,
  shortfalls: List<Shortfall>,
  is_best: Bool,
}

// The piece is in an allowed key, and each part has the voices that it needs.
pub spec fn can_be_sung(piece: Version, festival: Festival) -> Bool {
  piece.song < festival.songs.size
    and piece.key < festival.songs[piece.song].shifts.size
    and piece.voices.size == festival.songs[piece.song].parts.size
    and every p, part in festival.songs[piece.song].parts { piece.voices[p] >= part.needs }
}

// The first song opens, the last closes, and the others keep the file's order.
pub spec fn comes_before(earlier: Int, later: Int, songs: [Song]) -> Bool {
  (a, b) = (songs.get(earlier)?.required, songs.get(later)?.required)
  earlier != later
    and (a == :first or b == :last or (a != :last and b != :first and earlier < later))
}

pub spec fn lengths_of(pieces: [Version], songs: [Song]) -> [Seconds] {
  pieces.map(piece => songs.get(piece.song)?.seconds else 1)
}

// The pieces in which the rules have the choir sing.
pub spec fn songs_sung(choir: Int, pieces: [Version], festival: Festival, max_strain: Int) -> Int {
  pieces.count(
    piece => piece.song < festival.songs.size and piece.casting(festival, max_strain).sings(choir)
  )
}

// The list has every choir that's below its promise and no other, with the number that it sings.
pub spec fn are_the_shortfalls(
  shortfalls: [Shortfall],
  pieces: [Version],
  festival: Festival,
  max_strain: Int,
) -> Bool {
  choirs = festival.roster.choirs
  (every short in shortfalls {
    short.choir < choirs.size
      and short.sings == songs_sung(short.choir, pieces, festival, max_strain)
      and short.sings < choirs[short.choir].promised
  })
    and every at, choir in choirs {
      if songs_sung(at, pieces, festival, max_strain) < choir.promised {
        any short in shortfalls { short.choir == at }
      }
    }
}

pub spec fn has_required(pieces: [Version], songs: [Song]) -> Bool {
  every at, song in songs {
    song.required is :no or any piece in pieces { piece.song == at }
  }
}

// Each piece is right and can be sung, none that's required is missing, the songs are in order with
// none twice, the program fits its time limit, and its shortfalls are the true ones.
pub spec fn Program.is_right(self, festival: Festival, timing: Timing, max_strain: Int) -> Bool {
  (every piece in @pieces {
    piece.is_right(festival, max_strain) and can_be_sung(piece, festival)
  })
    and has_required(@pieces, festival.songs)
    and (every j in 0..@pieces.size {
      every i in 0..j {
        comes_before(@pieces[i].song, @pieces[j].song, festival.songs)
      }
    })
    and @schedule.is_right(lengths_of(@pieces, festival.songs), timing)
    and @schedule.seconds <= timing.limit
    and are_the_shortfalls(@shortfalls, @pieces, festival, max_strain)
}

fn find_shortfalls(festival: Festival, pieces: [Version], max_strain: Int) -> List<Shortfall> {
  proved require every piece in pieces { piece.is_right(festival, max_strain) }
  claim are_the_shortfalls(result, pieces, festival, max_strain)

  var shortfalls = List<Shortfall>()
  for at, choir in festival.roster.choirs {
    sings = pieces.count(piece => bits.has(piece.choirs, at))
    prove sings == songs_sung(at, pieces, festival, max_strain)
    if sings < choir.promised { shortfalls.push(Shortfall { choir: at, sings }) }
  }

  shortfalls
}

// The song has no usable key, or is longer than a stretch.
pub spec fn cannot_be_sung(
  song: Size,
  songs: [Song],
  shortlist: Shortlist,
  timing: Timing,
) -> Bool {
  song < min(songs.size, shortlist.versions.size)
    and (shortlist.versions[song].is_empty()
      or (timing.breaks is some(breaks) and songs[song].seconds > breaks.stretch))
}

// Why a song can't be in any program, however long.
pub table Obstacle | reason: Str {
  too_few_voices   | "too few voices on a part, in every allowed key"
  in_doubt         | "no key is known to have enough voices"
  too_long         | "longer than a stretch"
}

pub fn obstacle(song: Size, songs: [Song], shortlist: Shortlist, timing: Timing) -> Obstacle? {
  require song < songs.size
  claim (result is not none) == cannot_be_sung(song, songs, shortlist, timing)

  if shortlist.versions[song].is_empty() {
    return if shortlist.doubts[song].is_empty() {
      Obstacle.too_few_voices
    } else {
      Obstacle.in_doubt
    }
  }

  if timing.is_over_a_stretch(songs[song].seconds) { Obstacle.too_long } else { none }
}

pub data Blocked { song: Size, obstacle: Obstacle }

// Why no program has every required song.
pub type Refusal = blocked(List<Blocked>) | overrun(seconds: Int)

// These are just the required songs that can't be sung, in the file's order.
pub spec fn are_blocked(
  named: [Blocked],
  songs: [Song],
  shortlist: Shortlist,
  timing: Timing,
) -> Bool {
  (every one in named {
    cannot_be_sung(one.song, songs, shortlist, timing) and songs[one.song].required is not :no
  })
    and (every at, song in songs {
      if song.required is not :no and cannot_be_sung(at, songs, shortlist, timing) {
        any one in named { one.song == at }
      }
    })
    and every at in 1..named.size { named[at - 1].song < named[at].song }
}

// These are just the required songs, in their running order.
pub spec fn are_required(order: [Size], songs: [Song]) -> Bool {
  (every at in order { at < songs.size and songs[at].required is not :no })
    and (every at, song in songs { song.required is :no or order.has(at) })
    and every j in 0..order.size {
      every i in 0..j { comes_before(order[i], order[j], songs) }
    }
}

pub spec fn required_songs_take(seconds: Int, songs: [Song], timing: Timing) -> Bool {
  any order: List<Size> {
    are_required(order, songs) and any schedule: Schedule {
      schedule.is_right(order.map(at => songs.get(at)?.seconds else 1), timing)
        and schedule.seconds == seconds
    }
  }
}

pub spec fn Refusal.is_true(self, songs: [Song], shortlist: Shortlist, timing: Timing) -> Bool {
  match self {
    :blocked(named) => not named.is_empty() and are_blocked(named, songs, shortlist, timing)
    :overrun(seconds) => are_blocked([], songs, shortlist, timing)
      and required_songs_take(seconds, songs, timing)
      and seconds > timing.limit
  }
}

fn find_blocked(songs: [Song], shortlist: Shortlist, timing: Timing) -> List<Blocked> {
  claim are_blocked(result, songs, shortlist, timing)

  var blocked = List<Blocked>()
  for at, song in songs {
    if song.required is not :no and obstacle(at, songs, shortlist, timing) is some(found) {
      blocked.push(Blocked { song: at, obstacle: found })
    }
  }

  blocked
}

fn required_in_order(songs: [Song]) -> List<Size> {
  claim are_required(result, songs)

  var order = List<Size>()
  for at, song in songs {
    invariant every j in 0..order.size {
      order[j] < at and every i in 0..j { order[i] < order[j] }
    }

    if song.required is not :no { order.push(at) }
  }

  order.sort_by_int(at => songs[at].required.turn)
  order
}

fn refusal(songs: [Song], shortlist: Shortlist, timing: Timing) -> Refusal? {
  claim if result is some(reason) { reason.is_true(songs, shortlist, timing) }

  blocked = find_blocked(songs, shortlist, timing)
  if not blocked.is_empty() { return Refusal.blocked(blocked) }
  order = required_in_order(songs)
  schedule = Schedule.of(order.map(at => songs[at].seconds), timing)
  if schedule.seconds > timing.limit { Refusal.overrun(schedule.seconds) } else { none }
}

// The search is only tested to keep the required songs, so this makes sure.
fn check_required(pieces: [Version], songs: [Song]) {
  claim has_required(pieces, songs)

  chosen = Set.of(pieces.map(piece => piece.song))
  for at, song in songs {
    if song.required is not :no and not chosen.has(at) {
      panic("the search dropped a required song")
    }
  }
}

// The shortlist is the festival's, for this `max_strain`.
pub fn plan(festival: Festival, shortlist: Shortlist, timing: Timing, max_strain: Int) -> Program {
  proved require is_shortlist(shortlist.versions, festival, max_strain)
  claim if succeeds { result.is_right(festival, timing, max_strain) }
  claim if fails Refusal(reason) { reason.is_true(festival.songs, shortlist, timing) }

  // A program is never called the best while any key is in doubt.
  claim if succeeds and result.is_best {
    every shifts in shortlist.doubts { shifts.is_empty() }
  }

  if refusal(festival.songs, shortlist, timing) is some(reason) { fail reason }

  versions = shortlist.versions
  problem = Problem.of(festival, versions, timing)
  found = search.search(problem)

  var pieces = List<Version>()
  spec sung = found.draft.sung
  for done, at in found.draft.sung {
    invariant pieces.size == done
    invariant every i, piece in pieces {
      piece.song == problem.entries[sung[i]].song and versions[piece.song].has(piece)
    }

    invariant lengths_of(pieces, festival.songs).sum() + done * timing.gap
      == problem.cost_of(sung[..done])

    entry = problem.entries[at]
    piece = versions[entry.song].first_where(version => version.key == entry.key)
    prove piece is not none  // So the next line can't panic.
    pieces.push(piece else never)
  }

  pieces.sort_by_int(piece => festival.songs[piece.song].required.turn)
  check_required(pieces, festival.songs)
  schedule = Schedule.of(pieces.map(piece => festival.songs[piece.song].seconds), timing)

  // The search is proved to count the gaps, but only tested to count the intervals.
  if timing.breaks is not none and schedule.seconds > timing.limit {
    panic("the intervals take the program past its time limit")
  }

  shortfalls = find_shortfalls(festival, pieces, max_strain)
  Program { pieces, schedule, shortfalls, is_best: found.is_best and not shortlist.has_doubts() }
}
