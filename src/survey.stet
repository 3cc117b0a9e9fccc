// Tries every song in every allowed key, and keeps what's needed to choose among them.
import bitset { BitSet }
import parallel
import ./festival { Festival }
import ./lineup { Audition }
import ./pitch { Shift }

// One song in one key. `song` and `key` are positions in the festival's songs and the song's
// shifts.
pub data Version {
  song: Size,
  key: Size,
  shift: Shift,
  voices: List<Int>,
  singers: Int,
  strain: i128,
  choirs: BitSet,
  thin_part: Size?,
}

fn versions_of(festival: Festival, at: Size, max_strain: Int) -> List<Version> {
  song = festival.songs[at]
  audition = Audition.new(song, festival.roster, max_strain)
  var versions = List<Version>()
  for key, shift in song.shifts {
    lineup = audition.lineup(key)
    var choirs = BitSet.new()
    for choir, rest in lineup.rests {
      if rest is none { choirs.add(choir) }
    }

    versions.push(Version {
      song: at,
      key,
      shift,
      voices: lineup.voices,
      singers: lineup.singers(),
      strain: lineup.strain(),
      choirs,
      thin_part: lineup.thin_part(song),
    })
  }

  versions
}

// Returns each song's versions, from its lowest key to its highest.
pub fn survey(festival: Festival, max_strain: Int) -> List<List<Version>> {
  parallel.filled_by(festival.songs.size, at => versions_of(festival, at, max_strain))
}

pub fn Version.is_singable(self) -> Bool { @thin_part is none }

// The best key has the most singers, then the least strain, and then is nearest the written one.
pub fn best_key(versions: [Version]) -> Size? {
  singable = versions.filter(version => version.is_singable())
  singable.min_by(version => (-version.singers, version.strain, version.shift.abs()))?.key
}
