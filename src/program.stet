// The recommended program. The search only proposes songs and keys. All that's reported about them
// is worked out again here, from their lineups.
import ./choirs { Roster }
import ./draft { Problem, Timing }
import ./festival { Festival }
import ./lineup { Lineup, has_seat }
import ./search
import ./songs { Song }
import ./survey { Version }

// `song` is a position in the festival's songs.
pub data Piece { song: Size, lineup: Lineup }

// A choir that sings fewer songs than it was promised.
pub data Shortfall { choir: Size, sings: Int }

// `is_best` means that no other program is better.
pub data Program { pieces: List<Piece>, seconds: Int, shortfalls: List<Shortfall>, is_best: Bool }

// The piece is in an allowed key, its lineup is sound, and each part has the voices that it needs.
pub spec fn Piece.can_be_sung(self, festival: Festival) -> Bool {
  @song < festival.songs.size
    and @lineup.is_sound(festival.songs[@song], festival.roster)
    and every p, part in festival.songs[@song].parts { @lineup.voices[p] >= part.needs }
}

// When the last song ends, if each starts a gap after the one before.
pub spec fn end_time(songs: [Song], pieces: [Piece], gap: Int) -> Int {
  last = pieces.last() else return 0
  start = if pieces.size == 1 { 0 } else { end_time(songs, pieces[..pieces.size - 1], gap) + gap }
  start + (songs.get(last.song)?.seconds else 0)
}

pub spec fn songs_sung(choir: Int, pieces: [Piece], roster: Roster) -> Int {
  pieces.count(piece => has_seat(choir, piece.lineup.seats, roster.sections))
}

// The list has every choir that's below its promise and no other, with the number that it sings.
pub spec fn are_the_shortfalls(shortfalls: [Shortfall], pieces: [Piece], roster: Roster) -> Bool {
  (every short in shortfalls {
    short.choir < roster.choirs.size
      and short.sings == songs_sung(short.choir, pieces, roster)
      and short.sings < roster.choirs[short.choir].promised
  })
    and every at, choir in roster.choirs {
      if songs_sung(at, pieces, roster) < choir.promised {
        any short in shortfalls { short.choir == at }
      }
    }
}

fn running_time(songs: [Song], pieces: [Piece], gap: Size) -> Int {
  claim result == end_time(songs, pieces, gap)

  var seconds = 0
  for at, piece in pieces {
    if at > 0 { seconds += gap }
    seconds += songs[piece.song].seconds
  }

  seconds
}

fn find_shortfalls(festival: Festival, pieces: [Piece]) -> List<Shortfall> {
  proved require every piece in pieces { piece.can_be_sung(festival) }
  claim are_the_shortfalls(result, pieces, festival.roster)

  var shortfalls = List<Shortfall>()
  for at, choir in festival.roster.choirs {
    sings = pieces.count(piece => piece.lineup.rests[at] is none)
    if sings < choir.promised { shortfalls.push(Shortfall { choir: at, sings }) }
  }

  shortfalls
}

// `versions` is the festival's shortlist, with the same `max_strain`.
pub fn plan(
  festival: Festival,
  versions: [List<Version>],
  timing: Timing,
  max_strain: Int,
) -> Program {
  claim every piece in result.pieces { piece.can_be_sung(festival) }
  claim result.seconds == end_time(festival.songs, result.pieces, timing.gap)
  claim result.seconds <= timing.limit
  claim are_the_shortfalls(result.shortfalls, result.pieces, festival.roster)

  // No song is sung twice.
  claim every at in 1..result.pieces.size { result.pieces[at - 1].song < result.pieces[at].song }

  problem = Problem.of(festival, versions, timing)
  found = search.search(problem)

  var keys = List<Size?>.filled(festival.songs.size, none), pieces = List<Piece>()
  for at in found.draft.sung { keys[problem.entries[at].song] = problem.entries[at].key }
  for at, song in festival.songs {
    key = keys[at] else continue
    lineup = Lineup.of(song, key, festival.roster, max_strain)
    if lineup.thin_part(song) is not none { panic("the search chose a key that can't be sung") }
    pieces.push(Piece { song: at, lineup })
  }

  seconds = running_time(festival.songs, pieces, timing.gap)
  if seconds > timing.limit { panic("the search went over the time limit") }
  shortfalls = find_shortfalls(festival, pieces)
  Program { pieces, seconds, shortfalls, is_best: found.is_best }
}
