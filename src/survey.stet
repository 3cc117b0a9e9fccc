// Tries every song in every allowed key, and keeps what's needed to choose among them.
import parallel
import ./bits { Block, Counts }
import ./festival { Festival }
import ./lineup { Lineup, thin_part }
import ./pitch { Shift }
import ./rehearsal { Rehearsal }
import ./stage { Stage }
import ./strain { key_span }

// One song in one key. `song` and `key` are positions in the festival's songs and the song's
// shifts.
pub data Version {
  song: Size,
  key: Size,
  shift: Shift,
  voices: List<Int>,
  singers: Int,
  strain: i128,
  choirs: List<Block>,
  thin_part: Size?,
}

fn Version.of_lineup(festival: Festival, at: Size, key: Size, max_strain: Int) -> Version {
  song = festival.songs[at]
  lineup = Lineup.of(song, key, festival.roster, max_strain)
  var choirs = bits.empty_set(festival.roster.choirs.size)
  for s, seat in lineup.seats {
    if seat is not none { bits.add(edit choirs, festival.roster.sections[s].choir) }
  }

  Version {
    song: at,
    key,
    shift: song.shifts[key],
    voices: lineup.voices,
    singers: lineup.singers(),
    strain: lineup.strain(),
    choirs,
    thin_part: thin_part(lineup.voices, song),
  }
}

fn Version.of_lane(
  festival: Festival,
  at: Size,
  key: Size,
  rehearsal: Rehearsal,
  lane: Size,
) -> Version {
  proved require at < festival.songs.size and rehearsal.scene.song == festival.songs[at]

  song = festival.songs[at]
  voices = rehearsal.voices(song, lane)
  thin = thin_part(voices, song)
  Version {
    song: at,
    key,
    shift: song.shifts[key],
    singers: voices.sum(),
    voices,
    strain: rehearsal.strain(lane),
    choirs: rehearsal.choirs(lane),
    thin_part: thin,
  }
}

// One rehearsal usually covers all of a song's keys. A key that it can't settle gets a whole
// lineup.
fn versions_of(festival: Festival, stage: Stage?, at: Size, max_strain: Int) -> List<Version> {
  proved require if stage is some(on) { on.roster == festival.roster }

  song = festival.songs[at]
  called = lineup.parts_by_voice(song, festival.roster)
  var versions = List<Version>()
  versions.reserve(song.shifts.size)
  while versions.size < song.shifts.size {
    top = min(song.shifts[versions.size] + key_span - 1, pitch.max_shift)
    rehearsal = if stage is some(on) {
      Rehearsal.of(song, top, on, called, max_strain)
    } else {
      none
    }

    for key in versions.size..song.shifts.size {
      lane = top - song.shifts[key]
      if not (0 <= lane < key_span) { break }
      if rehearsal is some(held) and held.is_settled(lane) {
        versions.push(Version.of_lane(festival, at, key, held, lane))
      } else {
        versions.push(Version.of_lineup(festival, at, key, max_strain))
      }
    }
  }

  versions
}

// Returns what `keep` makes of each song's versions, which go from its lowest key to its highest.
pub fn survey<T>(
  festival: Festival,
  max_strain: Int,
  keep: pure fn(take List<Version>) -> T,
) -> List<T> {
  stage = Stage.of(festival.roster)
  parallel.filled_by(festival.songs.size, at => keep(versions_of(festival, stage, at, max_strain)))
}

pub fn Version.is_singable(self) -> Bool { @thin_part is none }

// The best key has the most singers, then the least strain, and then is nearest the written one.
fn Version.rank(self) -> (Int, i128, Int) { (-@singers, @strain, @shift.abs()) }

pub fn best_key(versions: [Version]) -> Size? {
  best = try versions.min_by(version => (not version.is_singable(), version.rank()))
  if best.is_singable() { best.key } else { none }
}

// Returns true if this key is better than the other in every program.
fn Version.outdoes(self, other: Version) -> Bool {
  @rank() < other.rank() and bits.count_shared(@choirs, other.choirs) == bits.count(other.choirs)
}

fn contenders(take versions: List<Version>) -> List<Version> {
  versions.retain(version => version.is_singable())
  versions.filter(version => not versions.any(other => other.outdoes(version)))
}

// Returns just the versions that a program could want: those that can be sung, and that no other
// key of their song outdoes.
pub fn shortlist(festival: Festival, max_strain: Int) -> List<List<Version>> {
  survey(festival, max_strain, contenders)
}

// For each choir, counts the songs of a shortlist that it can sing in some key.
pub fn songs_in_reach(shortlist: [List<Version>], choir_count: Size) -> Counts {
  var counts = Counts(choir_count, shortlist.size), choirs = bits.empty_set(choir_count)
  for versions in shortlist {
    choirs.fill(bits.empty_block)
    for version in versions { bits.add_all(edit choirs, version.choirs) }
    counts.increment(choirs)
  }

  counts
}
