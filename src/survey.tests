import random { Rng }
import ./choirs { Range, Roster }
import ./notes { Note, max_ms }
import ./samples
import ./songs { Song }
import ./song_file

// Returns the best shift for a song of one note.
fn best_shift(note: Str, allowed: Str) -> Shift? {
  roster = choirs.parse("""
    choir,promised,section,singers,lowest,easy_low,easy_high,highest
    Large,0,Alto,10,50,60,65,70
    Small,0,Alto,1,68,68,70,70
    """)
  text = "song:S\nlength:1:00\ntempo:60\nkey:C\nallowed:{allowed}\npart:Alto\nnotes:{note}:1"
  versions =
    survey(Festival { roster, songs: song_file.parse(text) }, 100_000, (take all) => all)[0]
  versions[try best_key(versions)].shift
}

test "the best key has the most singers, then the least strain, then the smallest move" {
  expect best_shift("65", "0 +3") == 3
  expect best_shift("67", "0 -1 -2") == -2
  expect best_shift("62", "-2 +1 +3") == 1
}

test "a song that nobody can reach has no best key" { expect best_shift("80", "-1 0") is none }

fn expect_lineups(festival: Festival, max_strain: Int) {
  for at, versions in survey(festival, max_strain, (take all) => all) {
    keys = festival.songs[at].shifts.size
    expect versions == List.filled_by(keys, key => Version.of_lineup(festival, at, key, max_strain))
  }
}

test "a survey has the totals of the lineups" (seed: u64, max_strain: u16) {
  var rng = random.new(seed)
  var song = samples.any_song(edit rng, "Song", max_parts: 4, max_keys: 4)
  for edit part in song.parts { part.needs = rng.between(1, 15) }
  if rng.chance(0.3) { song.shifts = [-127, -16, -1, 0, 15, 127] }
  roster = samples.any_roster(edit rng, rng.between(1, 20))
  expect_lineups(Festival { roster, songs: [song] }, max_strain)
}

test "a survey has the lineups' totals if scores or singers are too many for 32 bits" {
  var rng = random.new(1)
  (choir_count, singers, max_strain) =
    each((9, 5, (1 << 29) - 1), (9, 5, 1 << 40), (1200, 1_000_000, 0))
  var festival = samples.any_festival(edit rng, choir_count, song_count: 2)
  for edit section in festival.roster.sections {
    section.singers = singers
    section.range = Range { ..section.range, lowest: 0, highest: 127 }
  }

  for at in 0..2 {
    festival.songs[at].shifts = [0]
    for edit part in festival.songs[at].parts {
      part.notes = [Note { pitch: 60 + 3 * at, ms: max_ms }]
    }
  }

  expect_lineups(festival, max_strain)
}

// The last two are on either side of the most that a lane is trusted with.
const strain_limits: List<Int> = [0, 5, 120_000, Int.max_value(), (1 << 29) - 1, 1 << 29]

fn expect_extreme_survey(seed: u64, choir_count: Int) {
  var rng = random.new(seed)
  festival = samples.any_extreme_festival(edit rng, choir_count)
  (song, roster) = (festival.songs[0], festival.roster)
  max_strain = strain_limits[rng.below(strain_limits.size)]
  expect_lineups(festival, max_strain)

  for version in survey(festival, max_strain, (take all) => all)[0] {
    sings = List.filled_by(
      choir_count,
      choir => samples.plain_choir_sings(song, version.shift, roster, choir, max_strain),
    )
    expect List.filled_by(choir_count, choir => bits.has(version.choirs, choir)) == sings
    expect bits.count(version.choirs) == sings.count(does => does)
    expect bits.missing(version.choirs, choir_count)
      == List.filled_by(choir_count, choir => Size(choir)).filter(choir => not sings[choir])

    called = roster.sections.filter(
      section => song.parts.any(part => samples.plain_calls(part, roster.kinds[section.kind]))
    )
    expect version.singers
      == called.sum(section => if sings[section.choir] { Int(section.singers) } else { 0 })
  }
}

test "a survey has the lineups' totals at the ends of the scale, for sections and notes of any size" (
  seed: u64,
) {
  expect_extreme_survey(seed, choir_count: [1, 2, 7, 20, 63, 64, 65][Int(seed % 7)])
}

test "a survey has the lineups' totals where needs are only just met, or just missed" (seed: u64) {
  var rng = random.new(seed)
  var song = samples.any_song(edit rng, "Song", max_parts: 4, max_keys: 3)
  roster = samples.any_roster(edit rng, rng.between(3, 30))
  for at, voices in Lineup.of(song, 0, roster, 8000).voices {
    song.parts[at].needs = max(voices + rng.between(-6, 6), 1)
  }

  expect_lineups(Festival { roster, songs: [song] }, 8000)
}

test "a survey has the lineups' totals on either side of a whole block of choirs" {
  set_time_limit(120s)
  choir_count = each(511, 512, 513, 1025)
  expect_extreme_survey(u64(choir_count + each(0..6) * 10_000), choir_count)
}

test "a survey has the lineups' totals with a lane's most singers, on one part or shared out" {
  set_time_limit(120s)
  var rng = random.new(1)
  var song = samples.any_song(edit rng, "Song", max_parts: 1, max_keys: 1)
  part = songs.Part {
    name: "All",
    sung_by: ["*"],
    needs: 1,
    notes: [Note { pitch: 60, ms: 1 }],
    ms: 1,
  }

  song.parts = List.filled(each(1, 2, 3), part)
  song.parts[0].needs = 1_000_000
  if each(false, true) { song.parts[0].notes[0].pitch = 0 }
  song.shifts = [0]

  var roster = samples.any_roster(edit rng, 1200)
  roster.sections.truncate(1074)
  for edit section in roster.sections { section.singers = 1_000_000 }
  roster.sections[0].singers = (1 << 30) - 1073 * 1_000_000
  expect Stage.of(roster) is not none
  expect_lineups(Festival { roster, songs: [song] }, 0)
}

test "an ordinary song is settled by the vector code, with no need for a whole lineup" {
  var rng = random.new(1)
  festival = samples.any_festival(edit rng, choir_count: 70, song_count: 5)
  stage = Stage.of(festival.roster) else panic("the singers are few")
  for song in festival.songs {
    called = lineup.parts_by_kind(song, festival.roster)
    expect Rehearsal.of(song, 3, stage, called, 120_000) is some(held) and held.is_settled(3)
  }
}

// Returns each singing section's size, and the parts that it can take.
fn plain_offers(song: Song, shift: Int, roster: Roster) -> List<(Int, List<Int>)> {
  var offers = List<(Int, List<Int>)>()
  for section in roster.sections {
    if not samples.plain_choir_sings(song, shift, roster, section.choir, 8000) { continue }
    var parts = List<Int>()
    for at, part in song.parts {
      strain = samples.plain_strain(part.notes, shift, section.range) else continue
      if strain <= 8000 and samples.plain_calls(part, section.name) { parts.push(at) }
    }

    if not parts.is_empty() { offers.push((section.singers, parts)) }
  }

  offers
}

// Tries every way to seat the sections.
fn can_meet(offers: [(Int, List<Int>)], edit needs: [Int]) -> Bool {
  (singers, parts) = offers.first() else return needs.all(voices => voices <= 0)
  for part in parts {
    needs[part] -= singers
    is_met = can_meet(offers[1..], edit needs)
    needs[part] += singers
    if is_met { return true }
  }

  false
}

// In its first key, the song needs every voice of one way to seat the sections.
fn any_tight_festival(edit rng: Rng, section_count: Size) -> Festival {
  var song = samples.any_song(edit rng, "Song", max_parts: 4, max_keys: 3)
  var roster = samples.any_roster(edit rng, choir_count: section_count)
  roster.sections.truncate(section_count)
  for edit section in roster.sections {
    section.singers = rng.between(3, 40)
    if rng.chance(0.8) {
      section.range = Range { lowest: 50, easy_low: 53, easy_high: 67, highest: 70 }
    }
  }

  var voices = List.filled(song.parts.size, 0)
  for (singers, parts) in plain_offers(song, song.shifts[0], roster) {
    voices[parts[rng.below(parts.size)]] += singers
  }

  for at, total in voices { song.parts[at].needs = max(total, 1) }
  Festival { roster, songs: [song] }
}

test "a key can be sung just when some way to seat the sections meets its needs" (seed: u64) {
  var rng = random.new(seed)
  var festival = any_tight_festival(edit rng, section_count: rng.between(3, 8))
  for edit part in festival.songs[0].parts { part.needs = max(part.needs + rng.between(-2, 1), 1) }

  song = festival.songs[0]
  var needs = song.parts.map(part => Int(part.needs))
  for version in survey(festival, 8000, (take all) => all)[0] {
    offers = plain_offers(song, version.shift, festival.roster)
    expect version.is_singable() == can_meet(offers, edit needs)
    expect not version.is_in_doubt
  }
}

test "with more sections, a key that has a way is sung or else said to be in doubt" (seed: u64) {
  var rng = random.new(seed)
  festival = any_tight_festival(edit rng, section_count: rng.between(9, 60))
  version = survey(festival, 8000, (take all) => all)[0][0]
  has_a_way = festival.songs[0].parts.sum(part => Int(part.needs)) == version.singers
  if has_a_way { expect version.is_singable() != version.is_in_doubt }
}
