// Tries every song in every allowed key, and keeps what's needed to choose among them.
import parallel
import ./bits { Block, Counts }
import ./festival { Festival }
import ./lineup { Lineup, is_thin_part, thin_part }
import ./pitch { Shift }
import ./rehearsal { Rehearsal }
import ./rules { Casting }
import ./stage { Stage }
import ./strain { key_span }

// One song in one key. `song` and `key` are positions in the festival's songs and the song's
// shifts.
pub data Version {
  song: Size,
  key: Size,
  shift: Shift,
  voices: List<Int>,
  singers: Int,
  strain: i128,
  choirs: List<Block>,
  thin_part: Size?,
  // A part is short, but other seats might have met every need.
  is_in_doubt: Bool,
}

pub spec fn Version.casting(self, festival: Festival, max_strain: Int) -> Casting {
  require @song < festival.songs.size

  Casting { song: festival.songs[@song], shift: @shift, roster: festival.roster, max_strain }
}

// The rules allow these seats, and the version's voices and strain are their plain totals.
pub spec fn Version.has_seats(self, seats: [Size?], casting: Casting) -> Bool {
  casting.allows(seats)
    and @voices.size == casting.song.parts.size
    and (every part, voices in @voices { voices == casting.singers_on(part, seats) })
    and @strain == casting.total_strain(seats)
}

// All that `plan` and `keys` show of a song in one key is true of one way to seat the sections.
pub spec fn Version.is_right(self, festival: Festival, max_strain: Int) -> Bool {
  opaque

  claim if result { @song < festival.songs.size }

  if @song >= festival.songs.size { return false }
  (song, casting) = (festival.songs[@song], @casting(festival, max_strain))
  song.shifts.get(@key) == @shift
    and (any seats: List<Size?> { @has_seats(seats, casting) })
    and @singers == @voices.sum()
    and (every choir: Size { bits.holds(@choirs, choir) == casting.sings(choir) })
    and is_thin_part(@thin_part, @voices, song)
}

// A version counts a choir as singing just when one of its sections has a seat.
pub proof fn choirs_have_seats(
  version: Version,
  seats: [Size?],
  choir: Size,
  festival: Festival,
  max_strain: Int,
) {
  require version.is_right(festival, max_strain)
  require version.has_seats(seats, version.casting(festival, max_strain))
  claim bits.holds(version.choirs, choir) == any s, section in festival.roster.sections {
    section.choir == choir and seats[s] is not none
  }
}

fn Version.of_lineup(festival: Festival, at: Size, key: Size, max_strain: Int) -> Version {
  claim result.song == at and result.key == key and result.is_right(festival, max_strain)

  song = festival.songs[at]
  lineup = Lineup.of(song, key, festival.roster, max_strain)
  Version {
    song: at,
    key,
    shift: song.shifts[key],
    voices: lineup.voices,
    singers: lineup.singers(),
    strain: lineup.strain(),
    choirs: lineup.choirs(festival.roster),
    thin_part: thin_part(lineup.voices, song),
    is_in_doubt: lineup.is_in_doubt,
  }
}

fn Version.of_lane(
  festival: Festival,
  at: Size,
  key: Size,
  rehearsal: Rehearsal,
  lane: Size,
) -> Version {
  spec casting = rehearsal.scene.in_lane(lane)
  proved require festival.songs.get(at) == casting.song
    and casting.song.shifts.get(key) == casting.shift
  proved require casting.roster == festival.roster
  claim result.song == at and result.key == key and result.is_right(festival, casting.max_strain)

  song = festival.songs[at]
  voices = rehearsal.voices(song, lane)
  version = Version {
    song: at,
    key,
    shift: song.shifts[key],
    singers: voices.sum(),
    thin_part: thin_part(voices, song),
    voices,
    strain: rehearsal.strain(lane),
    choirs: rehearsal.choirs(lane),
    is_in_doubt: false,
  }

  // These are the seats that `is_right` asks for.
  prove version.has_seats(rehearsal.seats(lane), casting)
  version
}

// These are the song's first keys, in order.
pub spec fn are_versions(
  versions: [Version],
  song: Int,
  festival: Festival,
  max_strain: Int,
) -> Bool {
  every key, version in versions {
    version.song == song and version.key == key and version.is_right(festival, max_strain)
  }
}

// One rehearsal usually covers all of a song's keys. A key that it can't settle gets a whole
// lineup.
fn versions_of(festival: Festival, stage: Stage?, at: Size, max_strain: Int) -> List<Version> {
  proved require if stage is some(on) { on.roster == festival.roster }
  claim result.size == festival.songs[at].shifts.size
    and are_versions(result, at, festival, max_strain)

  song = festival.songs[at]
  called = lineup.parts_by_kind(song, festival.roster)
  var versions = List<Version>()
  versions.reserve(song.shifts.size)
  while versions.size < song.shifts.size {
    top = min(song.shifts[versions.size] + key_span - 1, pitch.max_shift)
    rehearsal = if stage is some(on) {
      Rehearsal.of(song, top, on, called, max_strain)
    } else {
      none
    }

    for key in versions.size..song.shifts.size {
      invariant versions.size == key and are_versions(versions, at, festival, max_strain)

      lane = top - song.shifts[key]
      if not (0 <= lane < key_span) { break }
      if rehearsal is some(held) and held.is_settled(lane) {
        versions.push(Version.of_lane(festival, at, key, held, lane))
      } else {
        versions.push(Version.of_lineup(festival, at, key, max_strain))
      }
    }
  }

  versions
}

// Returns what `keep` makes of each song's versions, which go from its lowest key to its highest.
// It's inline so that a caller's proof can see what `keep` is given.
pub inline fn survey<T>(
  festival: Festival,
  max_strain: Int,
  keep: pure fn(take List<Version>) -> T,
) -> List<T> {
  stage = Stage.of(festival.roster)
  parallel.filled_by(festival.songs.size, at => keep(versions_of(festival, stage, at, max_strain)))
}

pub fn Version.is_singable(self) -> Bool { @thin_part is none }

// The best key has the most singers, then the least strain, and then is nearest the written one.
fn Version.rank(self) -> (Int, i128, Int) { (-@singers, @strain, @shift.abs()) }

pub fn best_key(versions: [Version]) -> Size? {
  best = try versions.min_by(version => (not version.is_singable(), version.rank()))
  if best.is_singable() { best.key } else { none }
}

// Returns true if this key is better than the other in every program.
fn Version.outdoes(self, other: Version) -> Bool {
  @rank() < other.rank() and bits.count_shared(@choirs, other.choirs) == bits.count(other.choirs)
}

fn contenders(take versions: List<Version>) -> List<Version> {
  claim every version in result { version.is_singable() and (old versions).has(version) }

  versions.retain(version => version.is_singable())
  versions.filter(version => not versions.any(other => other.outdoes(version)))
}

// Each song has only versions of its own, which are right and can be sung.
pub spec fn is_shortlist(shortlist: [[Version]], festival: Festival, max_strain: Int) -> Bool {
  shortlist.size == festival.songs.size and every at, versions in shortlist {
    every version in versions {
      version.song == at and version.is_right(festival, max_strain) and version.thin_part is none
    }
  }
}

pub data Shortlist {
  // For each song, just the versions that a program could want: those that can be sung, and that no
  // other of its keys outdoes.
  versions: List<List<Version>> = [],
  // For each song, the keys that were left off although there may be a way to sing them.
  doubts: List<List<Shift>> = [],
}

pub fn Shortlist.has_doubts(self) -> Bool { @doubts.any(shifts => not shifts.is_empty()) }

pub fn shortlist(festival: Festival, max_strain: Int) -> Shortlist {
  claim is_shortlist(result.versions, festival, max_strain)

  by_song = survey(festival, max_strain, (take versions) => {
    doubts = versions.filter_map(version => if version.is_in_doubt { version.shift } else { none })
    (contenders(versions), doubts)
  })

  var shortlist = Shortlist {}
  for (versions, doubts) in take by_song {
    shortlist.versions.push(versions)
    shortlist.doubts.push(doubts)
  }

  shortlist
}

// For each choir, counts the songs of a shortlist that it can sing in some key.
pub fn songs_in_reach(shortlist: [List<Version>], choir_count: Size) -> Counts {
  var counts = Counts(choir_count, shortlist.size), choirs = bits.empty_set(choir_count)
  for versions in shortlist {
    choirs.fill(bits.empty_block)
    for version in versions { bits.add_all(edit choirs, version.choirs) }
    counts.increment(choirs)
  }

  counts
}
