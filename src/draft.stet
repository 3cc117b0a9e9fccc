// The problem of choosing a program, and a choice that a search can add to and take from.
import bitset { BitSet }
import ./festival { Festival }
import ./songs { Seconds }
import ./survey { Version }

// The time that a program may take, and the pause between one song and the next, in seconds.
pub data Timing { limit: Size, gap: Size }

// Greater is better, and an earlier field outweighs all the later ones.
pub data Merit {
  // Each song that a choir sings counts, up to the number that it was promised.
  promised_songs: Int = 0,
  singer_seconds: i128 = 0,
  // These two are totals with a minus sign, since less strain and less transposing are better.
  ease: i128 = 0,
  nearness: Int = 0,
}

pub Merit is Ordered

// A song in a key that can be sung.
pub data Entry {
  song: Size,
  key: Size,
  // The song's seconds and the gap after it.
  cost: Int,
  choirs: BitSet,
  // This leaves out promised_songs, which depends on the rest of the program.
  merit: Merit,
}

// The budget is the time limit and one gap, since the last song needs none.
pub data Problem { entries: List<Entry>, song_count: Size, promised: List<Size>, budget: Int }

fn Entry.of(version: Version, seconds: Seconds, timing: Timing) -> Entry {
  merit = Merit {
    singer_seconds: i128(version.singers) * seconds,
    ease: -version.strain,
    nearness: -version.shift.abs(),
  }

  Entry {
    song: version.song,
    key: version.key,
    cost: seconds + timing.gap,
    choirs: version.choirs,
    merit,
  }
}

// Returns true if this key is better than the other in every program.
fn Entry.outdoes(self, other: Entry) -> Bool {
  @merit > other.merit and @choirs.has_all(other.choirs)
}

// The entries are in the order of their songs, and each fits the time limit by itself.
pub fn Problem.of(festival: Festival, versions: [List<Version>], timing: Timing) -> Problem {
  var entries = List<Entry>()
  for at, song in festival.songs {
    if song.seconds > timing.limit { continue }
    keys = versions[at].filter(v => v.is_singable()).map(v => Entry.of(v, song.seconds, timing))
    entries.append(keys.filter(entry => not keys.any(other => other.outdoes(entry))))
  }

  Problem {
    entries,
    song_count: festival.songs.size,
    promised: festival.roster.choirs.map(choir => choir.promised),
    budget: timing.limit + timing.gap,
  }
}

pub type Draft {
  // For each song, the position of its entry if it's in the program.
  pub readonly chosen: List<Size?>,
  pub readonly time_left: Int,
  pub readonly merit: Merit = Merit {},
  // For each choir, its promised songs less those that it sings.
  owed: List<Int>,
  // The choirs that are still owed a song.
  waiting: BitSet,
}

pub fn Draft.empty(problem: Problem) -> Draft {
  var waiting = BitSet.new()
  for choir, songs in problem.promised {
    if songs > 0 { waiting.add(choir) }
  }

  Draft {
    chosen: List<Size?>.filled(problem.song_count, none),
    time_left: problem.budget,
    owed: problem.promised.map(songs => Int(songs)),
    waiting,
  }
}

pub fn Draft.has_room_for(self, entry: Entry) -> Bool {
  entry.cost <= @time_left and @chosen[entry.song] is none
}

pub fn Draft.keeps_every_promise(self) -> Bool { @waiting.is_empty() }

// Returns how many promised songs the entry would add.
pub fn Draft.gain(self, entry: Entry) -> Int { @waiting.count_shared(entry.choirs) }

pub fn Draft.merit_with(self, entry: Entry) -> Merit {
  Merit {
    promised_songs: @merit.promised_songs + @gain(entry),
    singer_seconds: @merit.singer_seconds + entry.merit.singer_seconds,
    ease: @merit.ease + entry.merit.ease,
    nearness: @merit.nearness + entry.merit.nearness,
  }
}

pub fn Draft.add(edit self, problem: Problem, at: Size) {
  require @has_room_for(problem.entries[at])

  entry = problem.entries[at]
  @chosen[entry.song] = at
  @time_left -= entry.cost
  @merit = @merit_with(entry)
  for choir in entry.choirs.iter() {
    @owed[choir] -= 1
    if @owed[choir] == 0 { @waiting.remove(choir) }
  }
}

// Does nothing if the song isn't in the program.
pub fn Draft.remove(edit self, problem: Problem, song: Size) {
  at = @chosen[song].take() else return
  entry = problem.entries[at]
  for choir in entry.choirs.iter() {
    if @owed[choir] == 0 { @waiting.add(choir) }
    @owed[choir] += 1
  }

  @time_left += entry.cost
  @merit = Merit {
    promised_songs: @merit.promised_songs - @gain(entry),
    singer_seconds: @merit.singer_seconds - entry.merit.singer_seconds,
    ease: @merit.ease - entry.merit.ease,
    nearness: @merit.nearness - entry.merit.nearness,
  }
}
