// The problem of choosing a program, and a choice that a search can add to and take from.
import ./bits { Block, Counts }
import ./catalog { Catalog, Places, are_by_song, songs_have_their_places }
import ./festival { Festival }
import ./room { Stretches }
import ./schedule { Timing }
import ./songs { Required, Seconds }
import ./survey { Version }

// Greater is better, and an earlier field outweighs all the later ones.
pub data Merit {
  // Each song that a choir sings counts, up to the number that it was promised.
  promised_songs: Int = 0,
  singer_seconds: i128 = 0,
  // These two are totals with a minus sign, since less strain and less transposing are better.
  ease: i128 = 0,
  nearness: Int = 0,
}

pub Merit is Ordered

// A song in a key that can be sung.
pub data Entry {
  song: Size,
  key: Size,
  // The song's seconds and the gap after it.
  cost: Int,
  choirs: [Block],
  // This leaves out promised_songs, which depends on the rest of the program.
  merit: Merit,
  // The merit's singer-seconds.
  singing: F64,
}

pub type Problem {
  // They're in the order of their songs, and each fits the time limit and a stretch by itself.
  pub readonly entries: List<Entry>,
  pub readonly catalog: Catalog,
  pub readonly song_count: Size,
  // This is by song.
  pub readonly required: List<Required>,
  // The time limit and one gap, since the last song needs none.
  pub readonly budget: Int,
  pub readonly stretches: Stretches?,
  // The sum of the choirs' promises.
  pub readonly promised_songs: i128,
  // An empty draft's `ahead`.
  pub readonly ahead: Counts,
}
  claim are_by_song(@entries) and @catalog.is_for(@entries)
  claim @budget >= 0 and every entry in @entries { 0 < entry.cost <= @budget }

fn Entry.of(version: Version, seconds: Seconds, timing: Timing) -> Entry {
  merit = Merit {
    singer_seconds: i128(version.singers) * seconds,
    ease: -version.strain,
    nearness: -version.shift.abs(),
  }

  Entry {
    song: version.song,
    key: version.key,
    cost: seconds + timing.gap,
    choirs: version.choirs,
    merit,
    singing: F64(merit.singer_seconds),
  }
}

// The entry is for a version on the shortlist, and costs its song's time and a gap.
pub spec fn Entry.is_from(self, versions: [[Version]], festival: Festival, timing: Timing) -> Bool {
  @song < min(versions.size, festival.songs.size)
    and (any version in versions[@song] { version.key == @key })
    and @cost == festival.songs[@song].seconds + timing.gap
    and @cost <= timing.limit + timing.gap
    and not timing.is_over_a_stretch(festival.songs[@song].seconds)
}

// `versions` is the festival's shortlist.
pub fn Problem.of(festival: Festival, versions: [List<Version>], timing: Timing) -> Problem {
  proved require every at, keys in versions {
    every version in keys { version.song == at }
  }

  claim result.budget == timing.limit + timing.gap
  claim every entry in result.entries { entry.is_from(versions, festival, timing) }

  budget = timing.limit + timing.gap
  var entries = List<Entry>(), most_songs = 0
  entries.reserve(versions.sum(keys => keys.size))
  for at, song in festival.songs {
    invariant are_by_song(entries)
    invariant every entry in entries {
      entry.song < at and entry.is_from(versions, festival, timing)
    }

    if song.seconds > timing.limit or timing.is_over_a_stretch(song.seconds) { continue }
    for version in versions[at] { entries.push(Entry.of(version, song.seconds, timing)) }

    most_songs = max(most_songs, min(budget / (song.seconds + timing.gap), festival.songs.size))
  }

  // The part of a promise that no program could keep makes no difference to any program's merit.
  in_reach = survey.songs_in_reach(versions, festival.roster.choirs.size)
  var ahead = List<Int>(), promised_songs: i128 = 0
  for at, choir in festival.roster.choirs {
    ahead.push(-min(choir.promised, min(in_reach.get(at), most_songs)))
    promised_songs += choir.promised
  }

  song_count = festival.songs.size
  catalog = Catalog.of(entries, song_count, ahead.size)
  Problem {
    entries,
    catalog,
    song_count,
    required: festival.songs.map(song => song.required),
    budget,
    stretches: timing.breaks.map(breaks => Stretches.of(festival.songs, timing.gap, breaks)),
    promised_songs,
    ahead: Counts.of(ahead, most_songs),
  }
}

pub inline fn Problem.is_required(self, song: Size) -> Bool { @required[song] is not :no }

// Returns the songs that have entries, in the file's order.
pub fn Problem.songs(self) -> List<Size> {
  var songs = @entries.map(entry => entry.song)
  songs.dedup()
  songs
}

// Returns the positions of a song's entries, in rising order.
pub inline fn Problem.entries_of(self, song: Size) -> [Size] {
  claim every at in result { at < @entries.size and @entries[at].song == song }

  places = @catalog.places_of_song[song]
  @catalog.entry_at[places.first..places.end]
}

// Returns the position of a song's first entry.
pub inline fn Problem.first_entry(self, song: Size) -> Size { @entries_of(song)[0] }

pub inline fn Problem.cost_of_song(self, song: Size) -> Int {
  claim every entry in @entries {
    if entry.song == song { entry.cost == result }
  }

  @entries[@first_entry(song)].cost
}

// Returns false if every entry costs more than this.
pub inline fn Problem.has_entry_within(self, time: Int) -> Bool {
  @catalog.longest_within(time) > 0
}

pub type Draft {
  // The positions of the program's entries, in rising order.
  pub readonly sung: List<u32> = [],
  // Any intervals have to come out of this.
  pub readonly time_left: Int,
  pub readonly merit: Merit = Merit {},
  // A bit for each place in the catalog, which is set if its song is in the program.
  taken: List<u64>,
  // For each choir, the songs that it sings less those that it was promised.
  ahead: Counts,
}

pub spec fn Problem.cost_of(self, sung: [u32]) -> Int {
  sung.sum(at => @entries.get(at)?.cost else 0)
}

// They're positions of entries, in the order of their songs, and no song is there twice.
pub spec fn Problem.is_program(self, sung: [u32]) -> Bool {
  (every at in sung { at < @entries.size }) and every j in 0..sung.size {
    every i in 0..j {
      sung[i] < sung[j] and @entries[sung[i]].song < @entries[sung[j]].song
    }
  }
}

pub spec fn Problem.has_song(self, sung: [u32], song: Int) -> Bool {
  any at in sung { @entries.get(at)?.song == song }
}

pub spec fn is_set(words: [u64], place: Int) -> Bool {
  0 <= place < 64 * words.size and has_bit(words[place / 64], place % 64)
}

pub spec fn Draft.marks_its_songs(self, problem: Problem) -> Bool {
  opaque

  every place, at in problem.catalog.entry_at {
    at < problem.entries.size
      and is_set(@taken, place) == problem.has_song(@sung, problem.entries[at].song)
  }
}

// The draft has no song twice, and keeps within the problem's time.
pub spec fn Draft.is_sound(self, problem: Problem) -> Bool {
  problem.is_program(@sung)
    and @time_left == problem.budget - problem.cost_of(@sung)
    and @time_left >= 0
    and @marks_its_songs(problem)
}

// The entry fits in the time that's left, and its song isn't sung yet.
pub spec fn Draft.can_add(self, problem: Problem, at: Int) -> Bool {
  problem.entries.get(at) is some(entry)
    and entry.cost <= @time_left
    and not problem.has_song(@sung, entry.song)
}

// The song isn't sung yet, and each of its entries fits in the time that's left.
pub spec fn Draft.can_add_song(self, problem: Problem, song: Size) -> Bool {
  not problem.has_song(@sung, song) and every entry in problem.entries {
    if entry.song == song { entry.cost <= @time_left }
  }
}

pub fn Draft.empty(problem: Problem) -> Draft {
  claim result.is_sound(problem) and result.sung.is_empty()

  taken = List.filled(problem.entries.size.ceil_div(64), u64(0))
  Draft { time_left: problem.budget, taken, ahead: problem.ahead }
}

// Returns a draft of just the required songs, each in its first key. They have to fit.
pub fn Draft.of_required(problem: Problem) -> Draft {
  claim result.is_sound(problem)

  var draft = Draft.empty(problem)
  for at, entry in problem.entries {
    if problem.is_required(entry.song) and draft.has_time_for(problem, entry.song) {
      draft.add(problem, at)
    }
  }

  draft
}

// Unlike an assignment, this reuses the draft's memory.
pub fn Draft.copy_from(edit self, other: Draft) {
  claim @sung == other.sung and @time_left == other.time_left
  claim every problem: Problem {
    if other.is_sound(problem) { @is_sound(problem) }
  }

  @sung.clear()
  @sung.extend(other.sung)
  (@time_left, @merit) = (other.time_left, other.merit)
  @taken.copy_from(other.taken)
  @ahead.copy_from(other.ahead)
}

pub inline fn Draft.has_song(self, problem: Problem, song: Size) -> Bool {
  claim if @is_sound(problem) { result == problem.has_song(@sung, song) }

  proof songs_have_their_places(problem.catalog, problem.entries)
  places = problem.catalog.places_of_song[song]
  places.end > 0 and (@taken[places.first / 64] >> (places.first % 64)) & 1 != 0
}

// Returns a word with `size` bits set, from `first` up.
inline fn run_of_bits(first: Size, size: Size) -> u64 {
  require size > 0, first + size <= 64
  claim every k in 0..64 { has_bit(result, k) == (first <= k < first + size) }

  (u64.max_value() >> (64 - size)) << first
}

pub fn toggle(edit taken: [u64], places: Places) {
  claim every p: Size {
    is_set(taken, p) == (is_set(old taken, p) != (places.first <= p < places.end))
  }

  var place = places.first
  while place < places.end {
    invariant places.first <= place and place <= max(places.first, places.end)

    size = min(places.end - place, 64 - place % 64)
    taken[place / 64] ^= run_of_bits(place % 64, size)
    place += size
  }
}

pub spec fn Draft.has_place(self, place: Int) -> Bool { is_set(@taken, place) }

// Returns one word of the set of places before `end` whose songs aren't in the program.
pub inline fn Draft.open_places(self, word: Size, end: Size) -> u64 {
  claim every k in 0..64 {
    if has_bit(result, k) { 64 * word + k < end and not @has_place(64 * word + k) }
  }

  ~@taken[word] & (u64.max_value() >> max(64 * (word + 1) - end, 0))
}

// The song isn't sung yet, and fits in `time_left`. That leaves out intervals, which
// `room.songs_that_fit` allows for.
pub inline fn Draft.has_time_for(self, problem: Problem, song: Size) -> Bool {
  claim if @is_sound(problem) { result == @can_add_song(problem, song) }

  problem.cost_of_song(song) <= @time_left and not @has_song(problem, song)
}

spec fn is_rising(sung: [u32]) -> Bool {
  every j in 0..sung.size {
    every i in 0..j { sung[i] < sung[j] }
  }
}

proof fn count_is_position(sung: [u32], entry: u32) {
  require is_rising(sung)
  claim every i, other in sung { (i < sung.count(own => own < entry)) == (other < entry) }

  if sung.size > 0 { count_is_position(sung[..sung.size - 1], entry) }
}

inline fn position_in(sung: [u32], entry: u32) -> Size {
  proved require is_rising(sung)
  claim result <= sung.size and every i, other in sung { (i < result) == (other < entry) }

  proof count_is_position(sung, entry)
  if sung.size <= 64 {
    sung.count(other => other < entry)
  } else {
    sung.partition_point(other => other < entry)
  }
}

// Returns where an entry would go in `sung`.
pub inline fn Draft.position_for(self, at: Size) -> Size { position_in(@sung, u32(at)) }

// Returns the song's position in `sung`.
pub inline fn Draft.find(self, problem: Problem, song: Size) -> Size? {
  proved require @is_sound(problem)
  claim (result is not none) == problem.has_song(@sung, song)
  claim if result is some(own) {
    own < @sung.size and problem.entries[@sung[own]].song == song
  }

  if not @has_song(problem, song) { return none }
  @sung.partition_point(at => problem.entries[at].song < song)
}

// The choirs that are still owed a song.
pub fn Draft.waiting(self) -> [Block] { @ahead.negatives() }

// The choirs that have no song to spare, and aren't owed one.
pub fn Draft.at_promise(self) -> List<Block> { @ahead.zeros() }

// Returns how many promised songs the entry would add.
pub fn Draft.gain(self, entry: Entry) -> Int { bits.count_shared(@waiting(), entry.choirs) }

pub fn Draft.merit_with(self, entry: Entry) -> Merit {
  Merit {
    promised_songs: @merit.promised_songs + @gain(entry),
    singer_seconds: @merit.singer_seconds + entry.merit.singer_seconds,
    ease: @merit.ease + entry.merit.ease,
    nearness: @merit.nearness + entry.merit.nearness,
  }
}

pub simd fn Draft.add(edit self, problem: Problem, at: Size) {
  proved require @is_sound(problem) and @can_add(problem, at)
  claim @is_sound(problem) and @time_left == old @time_left - problem.entries[at].cost
  claim every other: u32 { @sung.has(other) == (other == at or (old @sung).has(other)) }
  claim any own in @sung { own == at }

  entry = problem.entries[at]
  position = position_in(@sung, u32(at))
  @sung.insert(position, u32(at))
  toggle(edit @taken, problem.catalog.places_of_song[entry.song])
  prove every song: Size {
    problem.has_song(@sung, song) == (song == entry.song or problem.has_song(old @sung, song))
  }

  proof songs_have_their_places(problem.catalog, problem.entries)
  proof unfold (old self).marks_its_songs(problem)
  @time_left -= entry.cost
  @merit = @merit_with(entry)
  @ahead.increment(entry.choirs)
}

pub simd fn Draft.remove(edit self, problem: Problem, at: Size) {
  proved require @is_sound(problem) and any own in @sung { own == at }
  claim @is_sound(problem) and @time_left == old @time_left + problem.entries[at].cost
  claim every other: u32 { @sung.has(other) == (other != at and (old @sung).has(other)) }
  claim every song: Size {
    problem.has_song(@sung, song)
      == (song != problem.entries[at].song and problem.has_song(old @sung, song))
  }

  entry = problem.entries[at]
  position = position_in(@sung, u32(at))
  prove @sung.get(position) == at  // The entry is there, so it's the one that goes.
  @sung.remove(position)
  toggle(edit @taken, problem.catalog.places_of_song[entry.song])
  prove every song: Size {
    problem.has_song(@sung, song) == (song != entry.song and problem.has_song(old @sung, song))
  }

  proof songs_have_their_places(problem.catalog, problem.entries)
  proof unfold (old self).marks_its_songs(problem)
  @ahead.decrement(entry.choirs)
  @time_left += entry.cost
  @merit = Merit {
    promised_songs: @merit.promised_songs - @gain(entry),
    singer_seconds: @merit.singer_seconds - entry.merit.singer_seconds,
    ease: @merit.ease - entry.merit.ease,
    nearness: @merit.nearness - entry.merit.nearness,
  }
}

// If the song is sung, this gives it the key that's best with the rest of the draft.
pub fn Draft.choose_key(edit self, problem: Problem, song: Size) {
  proved require @is_sound(problem)
  claim @is_sound(problem)

  var best: Size = @sung[@find(problem, song) else return], best_merit = @merit
  @remove(problem, best)
  for at in problem.entries_of(song) {
    merit = @merit_with(problem.entries[at])
    if merit > best_merit { (best, best_merit) = (at, merit) }
  }

  @add(problem, best)
}
