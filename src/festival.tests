import random { Rng }
import ./input
import ./samples
import ./song_file

test "a name gets a warning just when it's in only one of the files" (seed: u64) {
  var rng = random.new(seed)
  var festival = samples.any_festival(edit rng, choir_count: 3, song_count: rng.between(1, 3))
  names: List<Text> = ["high", "middle", "low", "hihg", "lwo"]
  festival.roster.kinds = rng.sample(names, 3)

  var in_songs = Set<Text>()
  for edit song in festival.songs {
    for edit part in song.parts {
      part.sung_by = rng.sample(names, rng.below(3))
      in_songs.extend(part.sung_by)
      if part.sung_by.is_empty() or rng.chance(0.1) { part.sung_by.push("*") }
    }
  }

  // If the songs name no section at all, then no spelling matters.
  warnings = festival.warnings()
  lone = names.filter(
    name => not in_songs.is_empty() and in_songs.has(name) != festival.roster.kinds.has(name)
  )
  expect names.filter(name => warnings.any(warning => warning.contains("'{name}'"))) == lone
  expect warnings.size == lone.size
}

// One name's words are the first of the other's, which has more.
fn plain_alike(a: Str, b: Str) -> Bool {
  (a_words, b_words) = (a.words().list(), b.words().list())
  shared = min(a_words.size, b_words.size)
  a_words.size != b_words.size and a_words[..shared] == b_words[..shared]
}

test "a section that a song passes over gets a warning just when it calls for a name that's alike" (
  seed: u64,
) {
  var rng = random.new(seed)
  var festival = samples.any_festival(edit rng, choir_count: 3, song_count: rng.between(1, 4))
  names: List<Text> = [
    "alt", "alt 1", "alt 12", "alt 1 b", "alt 2", "alto", "alt1", "1 alt", "a1", "öö", "öö ö",
  ]
  festival.roster.kinds = rng.sample(names, rng.between(3, names.size))

  var alike = List<Text>(), unfinished = List<Text>()
  for edit song in festival.songs {
    var called = List<Text>()
    for edit part in song.parts {
      part.sung_by = rng.sample(names + ["*"], rng.between(1, 2))
      called.extend(part.sung_by)
    }

    for kind in festival.roster.kinds {
      if called.has(kind) or called.has("*") { continue }
      name = called.first_where(name => plain_alike(name, kind)) else continue
      alike.push("{song.title} calls for '{name}', but not for '{kind}' sections")
    }

    if rng.chance(0.3) {
      song.parts[0].ms = 1000
      unfinished.push(
        "{song.title} lasts 0:{song.seconds}, but its part Part 0 is written out for only 0:01"
      )
    }
  }

  expect festival.warnings() == festival.name_warnings() + alike + unfinished
}

// Writes lines of notes and rests that last this long, at a tempo of 60.
fn any_notes(edit rng: Rng, ms: Int) -> Text {
  var text = "notes: C4:0.001", left = ms - 1
  while left > 0 {
    length = min(left, 250 * rng.between(1, 4))
    start = if rng.chance(0.1) { "\nnotes:" } else { "" }
    text.add("{start} {if rng.chance(0.3) { "r" } else { "D4" }}:{length}/1000")
    left -= length
  }

  text
}

test "a song gets a warning just when a part lasts less than half of it" (seed: u64) {
  var rng = random.new(seed), text = "", expected = List<Text>()

  // With every part for every section, the names get no warnings.
  for song in 0..rng.between(1, 4) {
    seconds = rng.between(1, 59)
    half = 500 * seconds
    text.add("song: S{song}\nlength: 0:{seconds.zero_pad(2)}\ntempo: 60\nkey: C\n")
    var shortest = half, warning: Text? = none
    for part in 0..rng.between(1, 4) {
      ms = [half - 2, half - 1, half, half + 1, 2 * half, rng.between(1, 2 * half)][rng.below(6)]
      text.add("part: P{part}\nsung by: *\n{any_notes(edit rng, ms)}\n")
      if ms >= shortest { continue }
      shortest = ms
      warning = "S{song} lasts 0:{seconds.zero_pad(2)}, but its part P{part} is written out "
        + "for only 0:{(ms / 1000).zero_pad(2)}"
    }

    if warning is some(line) { expected.push(line) }
  }

  festival = Festival { roster: samples.any_roster(edit rng, 2), songs: song_file.parse(text) }
  expect festival.warnings() == expected
}

// These are Unicode's space separators.
const spaces = " \u{a0}\u{1680}\u{2000}\u{2001}\u{2002}\u{2003}\u{2004}\u{2005}\u{2006}\u{2007}"
  + "\u{2008}\u{2009}\u{200a}\u{202f}\u{205f}\u{3000}"

// Puts a run of spaces in place of each underscore.
fn any_spacing(edit rng: Rng, text: Str) -> Text {
  var spaced = ""
  for c in text.chars {
    if c != '_' {
      spaced.push_char(c)
      continue
    }

    for _ in 0..rng.between(1, 3) {
      spaced.push_char(if rng.chance(0.5) { ' ' } else { rng.sample(spaces.char_list(), 1)[0] })
    }
  }

  spaced
}

test "the spaces between words never change which choir or section a name means" (seed: u64) {
  var rng = random.new(seed)
  rows = ["Võru_Noorte_Koor,1,Alto_1", "Võru_NoorteKoor,1,Alto_1", "võru_noorte_koor,,Alto1"].map(
    row => any_spacing(edit rng, "{row},5,F3,A3,C5,E5\n")
  )
  text = "choir,promised,section,singers,lowest,easy_low,easy_high,highest\n{rows.join("")}"
  roster = choirs.parse(text)
  expect roster.sections.map(section => (section.choir, section.kind)) == [(0, 0), (1, 0), (0, 1)]
  expect roster.kinds == ["alto 1", "alto1"]
  expect rows[0].starts_with("{roster.choirs[0].name},1,{roster.sections[0].name},")

  again = any_spacing(edit rng, "Võru_Noorte_Koor,,Alto_1,5,F3,A3,C5,E5")
  expect choirs.parse(text + again) fails input.Mistake { line: 5, .. }
  expect choirs.parse(text.replace("NoorteKoor", "Uus\tKoor")) fails input.Mistake { line: 3, .. }
}

test "the spaces between words never change which song, part or section a songs file means" (
  seed: u64,
) {
  var rng = random.new(seed)
  part = "part: Alto_1\nnotes: C4:1\n"
  song = "song: Mu_isamaa\nlength: 0:01\ntempo: 60\nkey: C\n{part}"
  text = any_spacing(edit rng, "{song}part: Alto1\nsung by: Alto_1,_Väike_alt_2\nnotes: C4:1\n")
  found = song_file.parse(text)[0]
  expect found.parts.map(one => one.sung_by.join("|")) == ["alto 1", "alto 1|väike alt 2"]
  expect text.starts_with("song: {found.title}\n") and text.contains(" {found.parts[0].name}\n")

  for again in [song, part] {
    expect song_file.parse(text + any_spacing(edit rng, again)) fails input.Mistake { line: 10, .. }
  }

  expect song_file.parse(text.replace("Väike", "Väike\t")) fails input.Mistake { line: 8, .. }
}
