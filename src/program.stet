// The recommended program. The search only proposes songs and keys. All that's reported about them
// is worked out again here, from their lineups.
import ./choirs { Choir }
import ./draft { Problem, Timing }
import ./festival { Festival }
import ./lineup { Audition, Lineup }
import ./search
import ./songs { Song }
import ./survey { Version }

// `song` is a position in the festival's songs.
pub data Piece { song: Size, lineup: Lineup }

// A choir that sings fewer songs than it was promised.
pub data Shortfall { choir: Size, sings: Int }

// `is_best` means that no other program is better.
pub data Program { pieces: List<Piece>, seconds: Int, shortfalls: List<Shortfall>, is_best: Bool }

fn running_time(songs: [Song], pieces: [Piece], gap: Size) -> Int {
  pieces.sum(piece => songs[piece.song].seconds) + gap * max(pieces.size - 1, 0)
}

fn find_shortfalls(choirs: [Choir], pieces: [Piece]) -> List<Shortfall> {
  var shortfalls = List<Shortfall>()
  for at, choir in choirs {
    sings = pieces.count(piece => piece.lineup.rests[at] is none)
    if sings < choir.promised { shortfalls.push(Shortfall { choir: at, sings }) }
  }

  shortfalls
}

// `versions` is the festival's survey, with the same `max_strain`.
pub fn plan(
  festival: Festival,
  versions: [List<Version>],
  timing: Timing,
  max_strain: Int,
) -> Program {
  problem = Problem.of(festival, versions, timing)
  found = search.search(problem)

  var pieces = List<Piece>()
  for at, song in festival.songs {
    key = problem.entries[found.draft.chosen[at] else continue].key
    lineup = Audition.new(song, festival.roster, max_strain).lineup(key)
    if lineup.thin_part(song) is not none { panic("the search chose a key that can't be sung") }
    pieces.push(Piece { song: at, lineup })
  }

  seconds = running_time(festival.songs, pieces, timing.gap)
  if seconds > timing.limit { panic("the search went over the time limit") }
  shortfalls = find_shortfalls(festival.roster.choirs, pieces)
  Program { pieces, seconds, shortfalls, is_best: found.is_best }
}
