import random { Rng }
import ./samples
import ./schedule { Timing }

const name_fragments: List<Text> = [
  "a", "Õie", "12", " ", ",", ";", "\"", "'", "=", "-", "+", "@", "ID", "sep=",
]

fn any_name(edit rng: Rng) -> Text {
  if rng.chance(0.7) {
    return "x".repeat(if rng.chance(0.9) { 3 } else { rng.between(30, 140) })
  }

  rng.sample(name_fragments, rng.between(1, 3)).join("")
}

fn any_festival(seed: u64, choir_count: Int) -> Festival {
  var rng = random.new(seed)
  var festival = samples.any_festival(edit rng, choir_count, song_count: 2)
  for edit choir in festival.roster.choirs { choir.name = any_name(edit rng) }
  for edit section in festival.roster.sections { section.name = any_name(edit rng) }
  for edit song in festival.songs {
    song.title = any_name(edit rng)
    for edit part in song.parts { part.name = any_name(edit rng) }
  }

  for edit song in festival.songs { samples.spell_keys(edit rng, edit song) }
  festival
}

fn plain_strains(festival: Festival) -> Text {
  var sheet = new_writer()
  sheet.write_row(["song", "key", "shift", "part", "choir", "section", "strain"])
  for song in festival.songs {
    for shift in song.shifts {
      for part in song.parts {
        for section in festival.roster.sections {
          score = samples.plain_strain(part.notes, shift, section.range)
          sheet.write_cell(song.title)
          sheet.write_cell(samples.plain_key_name(song, shift))
          sheet.write_cell("{shift}")
          sheet.write_cell(part.name)
          sheet.write_cell(festival.roster.choirs[section.choir].name)
          sheet.write_cell(section.name)
          sheet.write_cell(if score is some(n) { "{n}" } else { "out of reach" })
          sheet.end_row()
        }
      }
    }
  }

  sheet.take_text()
}

fn plain_parts(festival: Festival, chosen: Program) -> Text {
  var sheet = new_writer()
  sheet.write_row(["song", "key", "shift", "choir", "section", "singers", "part", "strain"])
  for piece in chosen.pieces {
    song = festival.songs[piece.song]
    shift = song.shifts[piece.key]
    lineup = Lineup.of(song, piece.key, festival.roster, 8000)
    for at, section in festival.roster.sections {
      var row: List<Text> = [song.title, samples.plain_key_name(song, shift), "{shift}"]
      row.append([festival.roster.choirs[section.choir].name, section.name, "{section.singers}"])
      match lineup.seats[at] {
        some(seat) => row.append([song.parts[seat.part].name, "{seat.strain}"])
        none => row.append(["", ""])
      }

      sheet.write_row(row)
    }
  }

  sheet.take_text()
}

fn expect_plain_sheets(festival: Festival) {
  var strains = List<u8>(), parts = List<u8>()
  write_strains(festival, page => strains.extend(page))
  expect strains.utf8_lossy() == plain_strains(festival)

  chosen =
    program.plan(festival, survey.shortlist(festival, 8000), Timing { limit: 99, gap: 0 }, 8000)
  write_parts(festival, chosen, 8000, page => parts.extend(page))
  expect parts.utf8_lossy() == plain_parts(festival, chosen)
}

test "the sheets are what the csv library writes, whatever the names" (seed: u64) {
  expect_plain_sheets(any_festival(seed, choir_count: 3))
}

test "the sheets are what the csv library writes when they take several pages" {
  var festival = any_festival(1, choir_count: 200)
  for edit song in festival.songs { song.title = "Long".repeat(300) }
  expect_plain_sheets(festival)
}

test "the sheets are the plain ones at the ends of the scale, with scores of any size" (seed: u64) {
  var rng = random.new(seed)
  expect_plain_sheets(samples.any_extreme_festival(edit rng, choir_count: rng.between(1, 12)))
}
