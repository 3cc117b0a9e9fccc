// The committee's two files together.
import ./choirs { Roster }
import ./songs { Song }

pub data Festival { roster: Roster, songs: List<Song> }

// Lists the names of sections that are in only one of the files, and so may be misspelled.
pub fn Festival.warnings(self) -> List<Text> {
  var warnings = List<Text>()
  for voice in @roster.voices {
    if not @songs.any(song => song.parts.any(part => part.calls_for(voice))) {
      warnings.push("no part is sung by '{voice}' sections")
    }
  }

  var seen = Set.of(@roster.voices)
  for song in @songs {
    for part in song.parts {
      for voice in part.sung_by {
        if voice != songs.any_voice and seen.add(voice) {
          warnings.push("no choir has a '{voice}' section, which {song.title} calls for")
        }
      }
    }
  }

  warnings
}
