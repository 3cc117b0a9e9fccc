import random
import unicode
import ./notes { Note }
import ./samples

const sample = """
  # A comment.
  song: Koit: I
  length: 0:10
  tempo: 120
  key: F
  allowed: G, Eb F +7 -2

  part: High
    sung by: Soprano, Treble
    needs: 40
    notes: C5:1 r:1
    notes: F#5:2
  part: Bass
    notes: F2:20

  Song: Öö
  length: 2:05
  tempo: 60
  key: Am
  part: All
  sung by: *
  notes: A3:1
  """

fn mistake_in(text: Str) -> Text {
  _ = parse(text) catch e { return "{e.line}: {e.message}" }
  "none"
}

test "songs are read with their keys and parts" {
  songs = parse(each(sample, "\u{feff}{sample.replace("\n", "\r\n")}"))
  expect songs.map(song => "{song.title} {song.seconds} {song.shifts}")
    == ["Koit: I 10 [-2, 0, 2, 7]", "Öö 125 [0]"]
  expect songs[0].parts == [
    Part {
      name: "High",
      sung_by: ["soprano", "treble"],
      needs: 40,
      notes: [Note { pitch: 72, ms: 500 }, Note { pitch: 78, ms: 1000 }],
      ms: 2000,
    },
    Part {
      name: "Bass",
      sung_by: ["bass"],
      needs: 1,
      notes: [Note { pitch: 41, ms: 10_000 }],
      ms: 10_000,
    },
  ]
  expect songs[1].parts[0].calls_for("alto") and not songs[0].parts[0].calls_for("alto")
}

test "a line of invisible characters is blank" {
  expect parse(sample.replace("\n\n", "\n\u{a0}\u{200b}\n")) == parse(sample)
}

test "the written key isn't allowed if a list leaves it out" {
  expect parse(sample.replace("G, Eb F +7 -2", "G"))[0].shifts == [2]
}

fn song_in(key: Str, allowed: Str) -> Song {
  parse("song:S\nlength:0:01\ntempo:60\nkey:{key}\nallowed:{allowed}\npart:A\nnotes:C4:1")[0]
}

fn labels(key: Str, allowed: Str) -> List<Text> {
  song = song_in(key, allowed)
  song.shifts.map(shift => song.key_label(shift))
}

test "a key is named with its shift" {
  expect labels("F", "0 -2") == ["Eb (-2)", "F"]
  expect labels("Am", "+4") == ["C#m (+4)"] and labels("C", "-12") == ["C (-12)"]
}

test "a name may cross the octave's end, and holds in every octave" {
  expect labels("C", "Cb,B#,B -13 +120") == ["Cb (-13)", "Cb (-1)", "B#", "B# (+120)"]
}

test "a key is spelled as the allowed line first has it, or the key line, or as usual" (seed: u64) {
  var rng = random.new(seed)
  (tonic, mode) = (rng.below(12), if rng.chance(0.5) { "m" } else { "" })
  ways = samples.tonics.map(names => names.map(name => "{name}{mode}"))
  written = rng.sample(ways[tonic], 1)[0]
  var words = List<Text>()
  for _ in 0..rng.between(1, 20) {
    name = rng.sample(ways[rng.below(12)], 1)[0]
    words.push(if rng.chance(0.3) { "{rng.between(-127, 127)}" } else { name })
  }

  song = song_in(written, words.join(if rng.chance(0.5) { " " } else { "," }))
  for shift in -127..=127 {
    same = ways[(tonic + shift).floor_mod(12)]
    usual = samples.plain_key_name(Song { ..song, key_names: [] }, shift)
    expected =
      words.first_where(word => same.has(word)) else (if shift % 12 == 0 { written } else { usual })
    expect song.key_name(shift) == expected and same.has(expected)
  }
}

test "a mistake is reported with its line" {
  (right, wrong, message) = each(
    ("# A comment.", "part: X", "1: the file has to start with 'song:'"),
    ("tempo: 120", "tempo 120", "4: expected a field, a colon and a value"),
    ("tempo: 120", "speed: 120", "4: a song has no field 'speed'"),
    ("tempo: 120", "key: G", "5: 'key' is given twice"),
    ("tempo: 120", "", "2: this song has no 'tempo'"),
    ("tempo: 120", "tempo: 0", "4: the tempo has to be at least 1"),
    ("0:10", "0:60", "3: the length isn't minutes and seconds from 0:01 to 1440:00"),
    ("0:10", "1440:01", "3: the length isn't minutes and seconds from 0:01 to 1440:00"),
    ("key: F", "key: Fis", "5: 'Fis' isn't a key such as F, Eb or C#m"),
    ("G, Eb", "Gm", "6: 'Gm' isn't a major key or a number of semitones"),
    ("G, Eb F +7 -2", "", "6: no key is allowed"),
    ("F2:20", "F2:20 r:0.01", "14: these notes go past the song's length"),
    ("F2:20", "r:1", "13: this part has no notes"),
    ("Treble", "", "9: the section has no name"),
    ("part: Bass", "part: HIGH", "13: this song already has a part called HIGH"),
    ("Öö", "koit: i", "16: there's already a song called koit: i"),
    ("part: All\nsung by: *\nnotes: A3:1", "", "16: this song has no parts"),
    (sample, "", "1: there are no songs"),
  )
  expect mistake_in(sample.replace(right, wrong)) == message
}

// Each song takes seven lines, and its second has the value.
fn songs_with(values: [Str]) -> Text {
  rest = "length:0:01\ntempo:60\nkey:C\npart:A\nnotes:C4:1\n"
  List.filled_by(values.size, at => "song: {at}\nRequired: {values[at]} \n{rest}").join("")
}

test "any songs may be required, but only one is first and one last" {
  expect parse(sample).all(song => song.required is :no)
  songs = parse(songs_with(["last", "yes", "no", "first", "no", "yes"]))
  expect songs.map(song => song.required) == [:last, :yes, :no, :first, :no, :yes]
  expect mistake_in(songs_with(["first", "last", "first"])) == "16: another song is already first"
  expect mistake_in(songs_with(["last", "last"])) == "9: another song is already last"
  for wrong in ["", "Yes", "true", "first last"] {
    expect mistake_in(songs_with(["no", wrong])) == "9: '{wrong}' isn't yes, first, last or no"
  }

  expect mistake_in(songs_with(["no\nrequired: no"])) == "3: 'required' is given twice"
  expect mistake_in("{sample}\nrequired: yes") == "23: a part has no field 'required'"
}

// These are all that Unicode has, and two that a bad conversion leaves.
const endings: List<Text> = [
  "\n",
  "\r\n",
  "\r",
  "\u{b}",
  "\u{c}",
  "\u{85}",
  "\u{2028}",
  "\u{2029}",
  "\n\r",
  "\r\r\n",
]

test "however a run of lines is ended, every song is read or the file is refused" {
  ending = each(endings)
  plain = "# Avalaul\n{songs_with(["first"])}{sample}".replace("needs", "# Many.\nneeds")
  (lines, whole) = (plain.lines(), parse(plain))
  for first in 0..lines.size {
    for last in first..lines.size {
      var text = ""
      for at, line in lines {
        text.add("{line}{if first <= at <= last { ending } else { "\n" }}")
      }

      songs = parse(text) catch _ { continue }
      expect songs == whole
    }
  }
}

test "a comment may have another line ending, so long as no field follows it" {
  ending = each("\u{b}", "\u{c}", "\u{85}", "\u{2028}", "\u{2029}")
  for harmless in ["", "song", "Words: Kuhlbars", "# song: Meri"] {
    expect parse(sample.replace("comment.", "song: no{ending}{harmless}")) == parse(sample)
  }

  expect mistake_in(sample.replace("tempo: 120", "tempo: 120\n# Avalaul{ending} Required : first"))
    == "5: this comment hides 'required:' behind a line ending that isn't LF or CR LF"
}

test "a CR is a mistake wherever it is, unless an LF follows it" {
  text = "{sample}\n# The end.".replace("\n", each("\n", "\r\n"))
  for at in unicode.char_indices(text).map(found => found.0) + [text.size] {
    (before, after) = (text[..at], text[at..])
    if after.starts_with("\n") and not before.ends_with("\r") {
      expect parse("{before}\r{after}") == parse(text)
    } else {
      expect mistake_in("{before}\r{after}")
        == "{1 + before.count("\n")}: a CR isn't followed by an LF"
    }
  }
}

test "a damaged file is read or refused" (position: u16, byte: u8?) {
  var bytes = copy sample.bytes
  at = Int(position) % bytes.size
  if byte is some(new) { bytes[at] = new } else { bytes.truncate(at) }
  _ = mistake_in(bytes.utf8_lossy())
}
