// The problem of choosing a program, and a choice that a search can add to and take from.
import ./bits { Block, Counts }
import ./catalog { Catalog, are_by_song }
import ./festival { Festival }
import ./songs { Seconds }
import ./survey { Version }

// The time that a program may take, and the pause between one song and the next, in seconds.
pub data Timing { limit: Size, gap: Size }

// Greater is better, and an earlier field outweighs all the later ones.
pub data Merit {
  // Each song that a choir sings counts, up to the number that it was promised.
  promised_songs: Int = 0,
  singer_seconds: i128 = 0,
  // These two are totals with a minus sign, since less strain and less transposing are better.
  ease: i128 = 0,
  nearness: Int = 0,
}

pub Merit is Ordered

// A song in a key that can be sung.
pub data Entry {
  song: Size,
  key: Size,
  // The song's seconds and the gap after it.
  cost: Int,
  choirs: [Block],
  // This leaves out promised_songs, which depends on the rest of the program.
  merit: Merit,
  // The merit's singer-seconds.
  singing: F64,
}

pub type Problem {
  // They're in the order of their songs, and each fits the time limit by itself.
  pub readonly entries: List<Entry>,
  pub readonly catalog: Catalog,
  pub readonly song_count: Size,
  // The time limit and one gap, since the last song needs none.
  pub readonly budget: Int,
  // The sum of the choirs' promises.
  pub readonly promised_songs: i128,
  // An empty draft's `ahead`.
  pub readonly ahead: Counts,
}
  claim are_by_song(@entries) and @catalog.is_for(@entries)
  claim @budget >= 0 and every entry in @entries { 0 < entry.cost <= @budget }

fn Entry.of(version: Version, seconds: Seconds, timing: Timing) -> Entry {
  merit = Merit {
    singer_seconds: i128(version.singers) * seconds,
    ease: -version.strain,
    nearness: -version.shift.abs(),
  }

  Entry {
    song: version.song,
    key: version.key,
    cost: seconds + timing.gap,
    choirs: version.choirs,
    merit,
    singing: F64(merit.singer_seconds),
  }
}

// The entry is for a version on the shortlist, and costs its song's time and a gap.
pub spec fn Entry.is_from(self, versions: [[Version]], festival: Festival, timing: Timing) -> Bool {
  @song < min(versions.size, festival.songs.size)
    and (any version in versions[@song] { version.key == @key })
    and @cost == festival.songs[@song].seconds + timing.gap
    and @cost <= timing.limit + timing.gap
}

// `versions` is the festival's shortlist.
pub fn Problem.of(festival: Festival, versions: [List<Version>], timing: Timing) -> Problem {
  proved require every at, keys in versions {
    every version in keys { version.song == at }
  }

  claim result.budget == timing.limit + timing.gap
  claim every entry in result.entries { entry.is_from(versions, festival, timing) }

  budget = timing.limit + timing.gap
  var entries = List<Entry>(), most_songs = 0
  entries.reserve(versions.sum(keys => keys.size))
  for at, song in festival.songs {
    invariant are_by_song(entries)
    invariant every entry in entries {
      entry.song < at and entry.is_from(versions, festival, timing)
    }

    if song.seconds > timing.limit { continue }
    for version in versions[at] {
      invariant are_by_song(entries)
      invariant every entry in entries {
        entry.song <= at and entry.is_from(versions, festival, timing)
      }

      entries.push(Entry.of(version, song.seconds, timing))
    }

    most_songs = max(most_songs, min(budget / (song.seconds + timing.gap), festival.songs.size))
  }

  // The part of a promise that no program could keep makes no difference to any program's merit.
  in_reach = survey.songs_in_reach(versions, festival.roster.choirs.size)
  var ahead = List<Int>(), promised_songs: i128 = 0
  for at, choir in festival.roster.choirs {
    ahead.push(-min(choir.promised, min(in_reach.get(at), most_songs)))
    promised_songs += choir.promised
  }

  song_count = festival.songs.size
  catalog = Catalog.of(entries, song_count, ahead.size)
  Problem {
    entries,
    catalog,
    song_count,
    budget,
    promised_songs,
    ahead: Counts.of(ahead, most_songs),
  }
}

pub type Draft {
  // The positions of the program's entries, in rising order.
  pub readonly sung: List<u32> = [],
  pub readonly time_left: Int,
  pub readonly merit: Merit = Merit {},
  // A bit for each place in the catalog, which is set if its song is in the program.
  taken: List<u64>,
  // For each choir, the songs that it sings less those that it was promised.
  ahead: Counts,
}

pub fn Draft.empty(problem: Problem) -> Draft {
  taken = List.filled(problem.entries.size.ceil_div(64), u64(0))
  Draft { time_left: problem.budget, taken, ahead: problem.ahead }
}

// Unlike an assignment, this reuses the draft's memory.
pub fn Draft.copy_from(edit self, other: Draft) {
  @sung.clear()
  @sung.extend(other.sung)
  (@time_left, @merit) = (other.time_left, other.merit)
  @taken.copy_from(other.taken)
  @ahead.copy_from(other.ahead)
}

pub inline fn Draft.has_song(self, problem: Problem, song: Size) -> Bool {
  places = problem.catalog.places_of_song[song]
  places.end > 0 and (@taken[places.first / 64] >> (places.first % 64)) & 1 != 0
}

fn Draft.toggle_song(edit self, problem: Problem, song: Size) {
  places = problem.catalog.places_of_song[song]
  var place = places.first
  while place < places.end {
    size = min(places.end - place, 64 - place % 64)
    @taken[place / 64] ^= (u64.max_value() >> (64 - size)) << (place % 64)
    place += size
  }
}

// Returns one word of the set of places before `end` whose songs aren't in the program.
pub inline fn Draft.open_places(self, word: Size, end: Size) -> u64 {
  ~@taken[word] & (u64.max_value() >> max(64 * (word + 1) - end, 0))
}

pub fn Draft.has_room_for(self, problem: Problem, entry: Entry) -> Bool {
  entry.cost <= @time_left and not @has_song(problem, entry.song)
}

inline fn Draft.position_of(self, at: Size) -> Size {
  entry = u32(at)
  if @sung.size <= 64 {
    @sung.count(other => other < entry)
  } else {
    @sung.partition_point(other => other < entry)
  }
}

// Returns the song's position in `sung`.
pub inline fn Draft.find(self, problem: Problem, song: Size) -> Size? {
  if not @has_song(problem, song) { return none }
  @sung.partition_point(at => problem.entries[at].song < song)
}

// The choirs that are still owed a song.
pub fn Draft.waiting(self) -> [Block] { @ahead.negatives() }

// The choirs that have no song to spare, and aren't owed one.
pub fn Draft.at_promise(self) -> List<Block> { @ahead.zeros() }

// Returns how many promised songs the entry would add.
pub fn Draft.gain(self, entry: Entry) -> Int { bits.count_shared(@waiting(), entry.choirs) }

pub fn Draft.merit_with(self, entry: Entry) -> Merit {
  Merit {
    promised_songs: @merit.promised_songs + @gain(entry),
    singer_seconds: @merit.singer_seconds + entry.merit.singer_seconds,
    ease: @merit.ease + entry.merit.ease,
    nearness: @merit.nearness + entry.merit.nearness,
  }
}

pub simd fn Draft.add(edit self, problem: Problem, at: Size) {
  require @has_room_for(problem, problem.entries[at])

  entry = problem.entries[at]
  @sung.insert(@position_of(at), u32(at))
  @toggle_song(problem, entry.song)
  @time_left -= entry.cost
  @merit = @merit_with(entry)
  @ahead.increment(entry.choirs)
}

pub simd fn Draft.remove(edit self, problem: Problem, at: Size) {
  entry = problem.entries[at]
  if @sung.remove(@position_of(at)) != at { panic("only an entry that's sung is removed") }
  @toggle_song(problem, entry.song)
  @ahead.decrement(entry.choirs)
  @time_left += entry.cost
  @merit = Merit {
    promised_songs: @merit.promised_songs - @gain(entry),
    singer_seconds: @merit.singer_seconds - entry.merit.singer_seconds,
    ease: @merit.ease - entry.merit.ease,
    nearness: @merit.nearness - entry.merit.nearness,
  }
}
