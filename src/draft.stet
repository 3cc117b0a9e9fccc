// The problem of choosing a program, and a choice that a search can add to and take from.
import ./bits { Block, Counts }
import ./festival { Festival }
import ./songs { Seconds }
import ./survey { Version }

// The time that a program may take, and the pause between one song and the next, in seconds.
pub data Timing { limit: Size, gap: Size }

// Greater is better, and an earlier field outweighs all the later ones.
pub data Merit {
  // Each song that a choir sings counts, up to the number that it was promised.
  promised_songs: Int = 0,
  singer_seconds: i128 = 0,
  // These two are totals with a minus sign, since less strain and less transposing are better.
  ease: i128 = 0,
  nearness: Int = 0,
}

pub Merit is Ordered

// A song in a key that can be sung.
pub data Entry {
  song: Size,
  key: Size,
  // The song's seconds and the gap after it.
  cost: Int,
  choirs: [Block],
  // This leaves out promised_songs, which depends on the rest of the program.
  merit: Merit,
}

pub data Problem {
  // They're in the order of their songs, and each fits the time limit by itself.
  entries: List<Entry>,
  song_count: Size,
  // The time limit and one gap, since the last song needs none.
  budget: Int,
  // The sum of the choirs' promises.
  promised_songs: i128,
  // An empty draft's `ahead`.
  ahead: Counts,
}

fn Entry.of(version: Version, seconds: Seconds, timing: Timing) -> Entry {
  merit = Merit {
    singer_seconds: i128(version.singers) * seconds,
    ease: -version.strain,
    nearness: -version.shift.abs(),
  }

  Entry {
    song: version.song,
    key: version.key,
    cost: seconds + timing.gap,
    choirs: version.choirs,
    merit,
  }
}

// `versions` is the festival's shortlist.
pub fn Problem.of(festival: Festival, versions: [List<Version>], timing: Timing) -> Problem {
  budget = timing.limit + timing.gap
  var entries = List<Entry>(), most_songs = 0
  entries.reserve(versions.sum(keys => keys.size))
  for at, song in festival.songs {
    if song.seconds > timing.limit { continue }
    for version in versions[at] { entries.push(Entry.of(version, song.seconds, timing)) }
    most_songs = max(most_songs, min(budget / (song.seconds + timing.gap), festival.songs.size))
  }

  // The part of a promise that no program could keep makes no difference to any program's merit.
  in_reach = survey.songs_in_reach(versions, festival.roster.choirs.size)
  var ahead = List<Int>(), promised_songs: i128 = 0
  for at, choir in festival.roster.choirs {
    ahead.push(-min(choir.promised, min(in_reach.get(at), most_songs)))
    promised_songs += choir.promised
  }

  song_count = festival.songs.size
  Problem { entries, song_count, budget, promised_songs, ahead: Counts.of(ahead, most_songs) }
}

pub type Draft {
  // The positions of the program's entries, in rising order.
  pub readonly sung: List<Size> = [],
  pub readonly time_left: Int,
  pub readonly merit: Merit = Merit {},
  is_sung: List<Bool>,
  // For each choir, the songs that it sings less those that it was promised.
  ahead: Counts,
}

pub fn Draft.empty(problem: Problem) -> Draft {
  is_sung = List.filled(problem.song_count, false)
  Draft { time_left: problem.budget, is_sung, ahead: problem.ahead }
}

pub fn Draft.has_room_for(self, entry: Entry) -> Bool {
  entry.cost <= @time_left and not @is_sung[entry.song]
}

// Returns the song's position in `sung`.
pub fn Draft.find(self, problem: Problem, song: Size) -> Size? {
  if not @is_sung[song] { return none }
  @sung.partition_point(at => problem.entries[at].song < song)
}

// The choirs that are still owed a song.
pub fn Draft.waiting(self) -> [Block] { @ahead.negatives() }

// Returns how many promised songs the entry would add.
pub fn Draft.gain(self, entry: Entry) -> Int { bits.count_shared(@waiting(), entry.choirs) }

pub fn Draft.merit_with(self, entry: Entry) -> Merit {
  Merit {
    promised_songs: @merit.promised_songs + @gain(entry),
    singer_seconds: @merit.singer_seconds + entry.merit.singer_seconds,
    ease: @merit.ease + entry.merit.ease,
    nearness: @merit.nearness + entry.merit.nearness,
  }
}

pub fn Draft.add(edit self, problem: Problem, at: Size) {
  require @has_room_for(problem.entries[at])

  entry = problem.entries[at]
  @sung.insert(@sung.partition_point(other => other < at), at)
  @is_sung[entry.song] = true
  @time_left -= entry.cost
  @merit = @merit_with(entry)
  @ahead.increment(entry.choirs)
}

pub fn Draft.remove(edit self, problem: Problem, at: Size) {
  entry = problem.entries[at]
  @sung.remove(@sung.find(at) else panic("only an entry that's sung is removed"))
  @is_sung[entry.song] = false
  @ahead.decrement(entry.choirs)
  @time_left += entry.cost
  @merit = Merit {
    promised_songs: @merit.promised_songs - @gain(entry),
    singer_seconds: @merit.singer_seconds - entry.merit.singer_seconds,
    ease: @merit.ease - entry.merit.ease,
    nearness: @merit.nearness - entry.merit.nearness,
  }
}
