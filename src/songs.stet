// The songs and their parts.
import ./input { Singers }
import ./notes { Note, max_seconds }
import ./pitch { Key, Shift }

pub type Seconds = Int where 1 <= it <= max_seconds

// `sung_by` has the `input.name_key` of each kind of section that may take the part. Strain
// doesn't depend on the order of the notes, so all those on one pitch are kept as one long note.
// `ms` is how long its notes and rests last.
pub data Part { name: Text, sung_by: List<Text>, needs: Singers, notes: List<Note>, ms: Size }

// Whether a program has to have a song. The running order goes by `turn`, and then by the file.
pub table Required | turn: Int {
  first            | 0
  yes              | 1
  no               | 1
  last             | 2
}

pub fn Required.is_first_or_last(self) -> Bool { self is :first | :last }

pub data Song {
  title: Text,
  required: Required = :no,
  seconds: Seconds,
  key: Key,
  // The allowed keys, as moves from the written `key`.
  shifts: List<Shift>,
  // How the committee spells keys: the names on the `allowed` line, and then the `key` line's.
  key_names: List<Text> = [],
  parts: List<Part>,
}

// Names the key that a shift leads to, as the committee spells it.
pub fn Song.key_name(self, shift: Shift) -> Text { @key.name_after(shift, @key_names) }

// Names that key with its shift, as in "Eb (-2)".
pub fn Song.key_label(self, shift: Shift) -> Text {
  name = @key_name(shift)
  if shift == 0 { name } else if shift > 0 { "{name} (+{shift})" } else { "{name} ({shift})" }
}

// Returns the position of the shortest part, or the first of equals, if it lasts less than half of
// the song. Then verses are probably missing.
pub fn Song.unfinished_part(self) -> Size? {
  claim (result is none) == every part in @parts { part.ms >= 500 * @seconds }
  claim if result is some(named) {
    named < @parts.size and every at, part in @parts {
      if at < named { part.ms > @parts[named].ms } else { part.ms >= @parts[named].ms }
    }
  }

  shortest = try @parts.find_min_by(part => part.ms)
  if 2 * @parts[shortest].ms < 1000 * @seconds { shortest } else { none }
}

// In `sung_by`, this stands for every section.
pub const any_kind = "*"

pub fn Part.calls_for(self, kind: Str) -> Bool {
  @sung_by.any(name => name == kind or name == any_kind)
}
