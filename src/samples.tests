// Helpers for the other tests: plain calculations, and made-up choirs and songs.
import random { Rng }
import ./choirs { Choir, Range, Roster, Section }
import ./festival { Festival }
import ./notes { Note, max_ms }
import ./pitch { Key, Pitch, Shift }
import ./schedule { Breaks }
import ./songs { Part, Required, Song }

// Works out a score note by note, or returns none if a note is outside the limits.
pub fn plain_strain(notes: [Note], shift: Int, range: Range) -> Int? {
  var total = 0
  for note in notes {
    sung = note.pitch + shift
    if sung < range.lowest or sung > range.highest { return none }
    if sung < range.easy_low { total += note.ms * (range.easy_low - sung).pow(2) }
    if sung > range.easy_high { total += note.ms * (sung - range.easy_high).pow(2) }
  }

  total
}

pub fn plain_calls(part: Part, kind: Text) -> Bool {
  part.sung_by.has(kind) or part.sung_by.has("*")
}

pub fn plain_choir_sings(
  song: Song,
  shift: Int,
  roster: Roster,
  choir: Int,
  max_strain: Int,
) -> Bool {
  var is_called = false
  for section in roster.sections {
    if section.choir != choir { continue }
    parts = song.parts.filter(part => plain_calls(part, roster.kinds[section.kind]))
    if parts.is_empty() { continue }
    is_called = true
    strains = parts.filter_map(part => plain_strain(part.notes, shift, section.range))
    if not strains.any(strain => strain <= max_strain) { return false }
  }

  is_called
}

// Every way to write each tonic, from C up. The first is its usual name in a major key.
pub const tonics: List<List<Text>> = [
  ["C", "B#"],
  ["Db", "C#"],
  ["D"],
  ["Eb", "D#"],
  ["E", "Fb"],
  ["F", "E#"],
  ["F#", "Gb"],
  ["G"],
  ["Ab", "G#"],
  ["A"],
  ["Bb", "A#"],
  ["B", "Cb"],
]

pub fn plain_key_name(song: Song, shift: Int) -> Text {
  mode = if song.key.is_minor { "m" } else { "" }
  ways = tonics[(song.key.tonic + shift + 120 * 12) % 12].map(tonic => "{tonic}{mode}")
  for name in song.key_names {
    if ways.has(name) { return name }
  }

  if ways[0] is "Dbm" | "Abm" { ways[1] } else { ways[0] }
}

pub fn plain_key_label(song: Song, shift: Int) -> Text {
  name = plain_key_name(song, shift)
  if shift == 0 { name } else { "{name} ({if shift > 0 { "+" } else { "-" }}{shift.abs()})" }
}

// Gives the song any written key, and names of its own for some keys.
pub fn spell_keys(edit rng: Rng, edit song: Song) {
  song.key = Key { tonic: rng.below(12), is_minor: rng.chance(0.5) }
  names = tonics.flat_map(ways => ways.map(way => if song.key.is_minor { "{way}m" } else { way }))
  song.key_names = rng.sample(names, rng.between(1, names.size))
}

const kinds: List<Text> = ["high", "middle", "low"]

// Ranges and notes stay near middle C, so that they often meet at their ends.
fn any_range(edit rng: Rng) -> Range {
  (easy_low, easy_high) = (rng.between(55, 60), rng.between(60, 65))
  Range { lowest: easy_low - rng.below(6), easy_low, easy_high, highest: easy_high + rng.below(6) }
}

pub fn any_roster(edit rng: Rng, choir_count: Int) -> Roster {
  var roster = Roster { choirs: [], kinds, sections: [] }
  for choir in 0..choir_count {
    roster.choirs.push(Choir { name: "Choir {choir}", promised: rng.below(4) })
    for kind in rng.sample([0, 1, 2], rng.between(1, 3)) {
      singers = rng.between(1, 9)
      roster.sections.push(Section {
        choir,
        kind,
        name: kinds[kind],
        singers,
        range: any_range(edit rng),
      })
    }
  }

  roster
}

pub fn any_song(edit rng: Rng, title: Str, max_parts: Int, max_keys: Int) -> Song {
  var parts = List<Part>()
  for part in 0..rng.between(1, max_parts) {
    var notes = List<Note>()
    for _ in 0..rng.between(1, 4) {
      notes.push(Note { pitch: rng.between(55, 65), ms: 500 * rng.between(1, 4) })
    }

    sung_by = rng.sample(kinds, rng.between(1, 3))
    parts.push(Part { name: "Part {part}", sung_by, needs: 1, notes, ms: 0 })
  }

  all_shifts: List<Shift> = [-3, -2, -1, 0, 1, 2, 3]
  shifts = rng.sample(all_shifts, rng.between(1, max_keys)).sorted()
  seconds = rng.between(10, 40)

  // Rests fill out each part.
  for edit part in parts { part.ms = 1000 * seconds }
  Song { title, seconds, key: Key { tonic: 0, is_minor: false }, shifts, parts }
}

pub fn any_festival(edit rng: Rng, choir_count: Int, song_count: Int) -> Festival {
  var songs = List<Song>()
  for at in 0..song_count {
    songs.push(any_song(edit rng, "Song {at}", max_parts: 2, max_keys: 3))
  }

  Festival { roster: any_roster(edit rng, choir_count), songs }
}

// Each choir has one section, of a narrow range, so each key of a song suits different choirs.
pub fn any_rival_festival(edit rng: Rng, choir_count: Int, song_count: Int) -> Festival {
  var roster = Roster { choirs: [], kinds: kinds[..1], sections: [] }
  for choir in 0..choir_count {
    roster.choirs.push(Choir { name: "Choir {choir}", promised: rng.below(4) })
    lowest = 56 + choir % 5
    range = Range {
      lowest,
      easy_low: lowest + rng.below(2),
      easy_high: lowest + 5,
      highest: lowest + 5,
    }

    singers = rng.between(1, 9)
    roster.sections.push(Section { choir, kind: 0, name: kinds[0], singers, range })
  }

  var songs = List<Song>()
  for at in 0..song_count {
    var song = any_song(edit rng, "Song {at}", max_parts: 1, max_keys: 1)
    all_shifts: List<Shift> = [-2, -1, 0, 1, 2]
    song.shifts = rng.sample(all_shifts, rng.between(2, 3)).sorted()
    song.parts[0].sung_by = roster.kinds
    song.parts[0].notes = [
      Note { pitch: 58, ms: 500 },
      Note { pitch: rng.between(61, 63), ms: 500 },
    ]
    songs.push(song)
  }

  Festival { roster, songs }
}

// Returns a value for each song. None, some or most are required.
pub fn any_required(edit rng: Rng, song_count: Size) -> List<Required> {
  var values = List<Required>()
  share = [0.0, 0.2, 0.8][rng.below(3)]
  for _ in 0..song_count {
    values.push(if rng.chance(share) { :yes } else { :no })
  }

  for end in [Required.first, Required.last] {
    if rng.chance(0.5) { values[rng.below(song_count)] = end }
  }

  values
}

// Some of `any_song`'s songs may be longer than a stretch.
pub fn any_breaks(edit rng: Rng, gap: Size) -> Breaks? {
  if rng.chance(0.3) { return none }
  Breaks { stretch: rng.between(25, 120), interval: gap + rng.below(40) }
}

// Returns the time that songs take with as few intervals as can be, or none if one is longer than a
// stretch. They're given in the file's order.
pub fn plain_time(songs: [(Required, Int)], gap: Int, breaks: Breaks?) -> Int? {
  order = songs.filter(song => song.0 is :first)
    + songs.filter(song => song.0 is :yes | :no)
    + songs.filter(song => song.0 is :last)
  var clock = 0, stretch_start = 0
  for (_, seconds) in order {
    if breaks is some(rule) and seconds > rule.stretch { return none }
    if breaks is some(rule) and clock > 0 and clock + gap + seconds - stretch_start > rule.stretch {
      clock += rule.interval
      stretch_start = clock
    } else if clock > 0 {
      clock += gap
    }

    clock += seconds
  }

  clock
}

fn pitch_near(edit rng: Rng, center: Int, distance: Int) -> Pitch {
  (center + rng.between(-distance, distance)).clamp(0, 127)
}

// Returns a festival of one song, which may be anywhere on the scale and in any keys. Its sections
// and notes may be of any size, and its choirs' rows aren't together.
pub fn any_extreme_festival(edit rng: Rng, choir_count: Int) -> Festival {
  center = [0, 3, 124, 127, rng.below(128)][rng.below(5)]
  written = [center, center, 0, 127][rng.below(4)]
  (width, most_singers) = ([6, 20, 127][rng.below(3)], [3, 1000, 1_000_000][rng.below(3)])
  longest = [2, 2000, max_ms / 3][rng.below(3)]

  var roster = Roster { choirs: [], kinds: kinds + ["other"], sections: [] }
  for choir in 0..choir_count {
    roster.choirs.push(Choir { name: "Choir {choir}", promised: rng.below(2) })
    for kind in rng.sample([0, 1, 2, 3], rng.between(1, 2)) {
      var ends = List<Pitch>()
      for _ in 0..4 { ends.push(pitch_near(edit rng, center, width)) }
      ends.sort()
      roster.sections.push(Section {
        choir,
        kind,
        name: roster.kinds[kind],
        singers: rng.between(1, most_singers),
        range: Range { lowest: ends[0], easy_low: ends[1], easy_high: ends[2], highest: ends[3] },
      })
    }
  }

  rng.shuffle(edit roster.sections)

  var song = any_song(edit rng, "Song", max_parts: 5, max_keys: 1)
  for edit part in song.parts {
    part.sung_by = if rng.chance(0.1) { ["*"] } else { rng.sample(kinds, rng.between(1, 2)) }
    part.needs = rng.between(1, min(most_singers * choir_count / 8 + 1, 1_000_000))
    for edit note in part.notes {
      note = Note { pitch: pitch_near(edit rng, written, 2), ms: rng.between(1, longest) }
    }
  }

  song.shifts.clear()
  for move in [0, rng.between(-2, 2), rng.between(-17, 17), rng.between(-17, 17)] {
    song.shifts.push_unique((center - written + move).clamp(-127, 127))
  }

  song.shifts.sort()
  Festival { roster, songs: [song] }
}
