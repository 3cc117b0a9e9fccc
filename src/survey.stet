// Tries every song in every allowed key, and keeps what's needed to choose among them.
import parallel
import ./bits { Block, Counts }
import ./festival { Festival }
import ./lineup { Lineup }
import ./pitch { Shift }

// One song in one key. `song` and `key` are positions in the festival's songs and the song's
// shifts.
pub data Version {
  song: Size,
  key: Size,
  shift: Shift,
  voices: List<Int>,
  singers: Int,
  strain: i128,
  choirs: List<Block>,
  thin_part: Size?,
}

fn versions_of(festival: Festival, at: Size, max_strain: Int) -> List<Version> {
  song = festival.songs[at]
  var versions = List<Version>()
  for key, shift in song.shifts {
    lineup = Lineup.of(song, key, festival.roster, max_strain)
    var choirs = bits.empty_set(lineup.rests.size)
    for choir, rest in lineup.rests {
      if rest is none { bits.add(edit choirs, choir) }
    }

    versions.push(Version {
      song: at,
      key,
      shift,
      voices: lineup.voices,
      singers: lineup.singers(),
      strain: lineup.strain(),
      choirs,
      thin_part: lineup.thin_part(song),
    })
  }

  versions
}

// Returns each song's versions, from its lowest key to its highest.
pub fn survey(festival: Festival, max_strain: Int) -> List<List<Version>> {
  parallel.filled_by(festival.songs.size, at => versions_of(festival, at, max_strain))
}

pub fn Version.is_singable(self) -> Bool { @thin_part is none }

// The best key has the most singers, then the least strain, and then is nearest the written one.
fn Version.rank(self) -> (Int, i128, Int) { (-@singers, @strain, @shift.abs()) }

pub fn best_key(versions: [Version]) -> Size? {
  best = try versions.min_by(version => (not version.is_singable(), version.rank()))
  if best.is_singable() { best.key } else { none }
}

// Returns true if this key is better than the other in every program.
fn Version.outdoes(self, other: Version) -> Bool {
  @rank() < other.rank() and bits.count_shared(@choirs, other.choirs) == bits.count(other.choirs)
}

fn contenders(take versions: List<Version>) -> List<Version> {
  versions.retain(version => version.is_singable())
  versions.filter(version => not versions.any(other => other.outdoes(version)))
}

// Returns just the versions that a program could want: those that can be sung, and that no other
// key of their song outdoes.
pub fn shortlist(festival: Festival, max_strain: Int) -> List<List<Version>> {
  parallel.filled_by(festival.songs.size, at => contenders(versions_of(festival, at, max_strain)))
}

// For each choir, counts the songs of a shortlist that it can sing in some key.
pub fn songs_in_reach(shortlist: [List<Version>], choir_count: Size) -> Counts {
  var counts = Counts(choir_count, shortlist.size), choirs = bits.empty_set(choir_count)
  for versions in shortlist {
    choirs.fill(bits.empty_block)
    for version in versions { bits.add_all(edit choirs, version.choirs) }
    counts.increment(choirs)
  }

  counts
}
