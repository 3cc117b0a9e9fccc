// The recommended program. The search only proposes songs and keys. The running time and the
// shortfalls are worked out again here.
import ./bits
import ./choirs { Roster }
import ./draft { Problem, Timing }
import ./festival { Festival }
import ./search
import ./songs { Song }
import ./survey { Version }

// A choir that sings fewer songs than it was promised.
pub data Shortfall { choir: Size, sings: Int }

// `is_best` means that no other program is better.
pub data Program { pieces: List<Version>, seconds: Int, shortfalls: List<Shortfall>, is_best: Bool }

// The piece is in an allowed key, and each part has the voices that it needs.
pub spec fn can_be_sung(piece: Version, festival: Festival) -> Bool {
  piece.song < festival.songs.size
    and piece.key < festival.songs[piece.song].shifts.size
    and piece.voices.size == festival.songs[piece.song].parts.size
    and every p, part in festival.songs[piece.song].parts { piece.voices[p] >= part.needs }
}

// When the last song ends, if each starts a gap after the one before.
pub spec fn end_time(songs: [Song], pieces: [Version], gap: Int) -> Int {
  last = pieces.last() else return 0
  start = if pieces.size == 1 { 0 } else { end_time(songs, pieces[..pieces.size - 1], gap) + gap }
  start + (songs.get(last.song)?.seconds else 0)
}

pub spec fn songs_sung(choir: Int, pieces: [Version]) -> Int {
  pieces.count(piece => bits.holds(piece.choirs, choir))
}

// The list has every choir that's below its promise and no other, with the number that it sings.
pub spec fn are_the_shortfalls(shortfalls: [Shortfall], pieces: [Version], roster: Roster) -> Bool {
  (every short in shortfalls {
    short.choir < roster.choirs.size
      and short.sings == songs_sung(short.choir, pieces)
      and short.sings < roster.choirs[short.choir].promised
  })
    and every at, choir in roster.choirs {
      if songs_sung(at, pieces) < choir.promised {
        any short in shortfalls { short.choir == at }
      }
    }
}

fn running_time(songs: [Song], pieces: [Version], gap: Size) -> Int {
  claim result == end_time(songs, pieces, gap)

  var seconds = 0
  for at, piece in pieces {
    if at > 0 { seconds += gap }
    seconds += songs[piece.song].seconds
  }

  seconds
}

fn find_shortfalls(festival: Festival, pieces: [Version]) -> List<Shortfall> {
  claim are_the_shortfalls(result, pieces, festival.roster)

  var shortfalls = List<Shortfall>()
  for at, choir in festival.roster.choirs {
    sings = pieces.count(piece => bits.has(piece.choirs, at))
    if sings < choir.promised { shortfalls.push(Shortfall { choir: at, sings }) }
  }

  shortfalls
}

fn suits(piece: Version, song: Song) -> Bool {
  claim result
    == (piece.key < song.shifts.size
      and piece.voices.size == song.parts.size
      and every p, part in song.parts { piece.voices[p] >= part.needs })

  if piece.key >= song.shifts.size or piece.voices.size != song.parts.size { return false }
  for p, part in song.parts {
    if piece.voices[p] < part.needs { return false }
  }

  true
}

// `versions` is the festival's shortlist.
pub fn plan(festival: Festival, versions: [List<Version>], timing: Timing) -> Program {
  claim every piece in result.pieces { can_be_sung(piece, festival) }
  claim result.seconds == end_time(festival.songs, result.pieces, timing.gap)
  claim result.seconds <= timing.limit
  claim are_the_shortfalls(result.shortfalls, result.pieces, festival.roster)

  // No song is sung twice.
  claim every at in 1..result.pieces.size { result.pieces[at - 1].song < result.pieces[at].song }

  problem = Problem.of(festival, versions, timing)
  found = search.search(problem)

  var keys = List<Size?>.filled(festival.songs.size, none), pieces = List<Version>()
  for at in found.draft.sung { keys[problem.entries[at].song] = problem.entries[at].key }
  for at, song in festival.songs {
    invariant every piece in pieces { piece.song < at }

    key = keys[at] else continue
    piece =
      versions[at].first_where(version => version.key == key) else panic("it's on the shortlist")
    if piece.song != at or not suits(piece, song) {
      panic("the search chose a key that can't be sung")
    }

    pieces.push(piece)
  }

  seconds = running_time(festival.songs, pieces, timing.gap)
  if seconds > timing.limit { panic("the search went over the time limit") }
  shortfalls = find_shortfalls(festival, pieces)
  Program { pieces, seconds, shortfalls, is_best: found.is_best }
}
