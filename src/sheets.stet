// The output that's meant for a spreadsheet, as CSV.
import csv
import ./festival { Festival }
import ./program { Program }
import ./strain { Curve }

// Writes a row for every part in every allowed key against every section. That can be millions of
// rows, so they go to `add` a part at a time.
pub fn write_strains<E>(festival: Festival, add: fn([u8]) fails E) {
  roster = festival.roster
  var sheet = csv.Writer.for_people(',', line_ending: :lf)
  sheet.write_row(["song", "key", "shift", "part", "choir", "section", "strain"])
  for song in festival.songs {
    for shift in song.shifts {
      key_name = song.key.name_after(shift)
      for part in song.parts {
        curve = Curve.of(part.notes, shift)
        for section in roster.sections {
          sheet.write_cell(song.title)
          sheet.write_cell(key_name)
          sheet.write_cell("{shift}")
          sheet.write_cell(part.name)
          sheet.write_cell(roster.choirs[section.choir].name)
          sheet.write_cell(section.name)
          sheet.write_cell(
            if curve.strain(section.range) is some(n) { "{n}" } else { "out of reach" }
          )
          sheet.end_row()
        }

        add(sheet.take_text())
      }
    }
  }
}

// Writes a row for every section in every song of the program, with a blank part if it rests.
pub fn write_parts<E>(festival: Festival, program: Program, add: fn([u8]) fails E) {
  roster = festival.roster
  var sheet = csv.Writer.for_people(',', line_ending: :lf)
  sheet.write_row(["song", "key", "shift", "choir", "section", "singers", "part", "strain"])
  add(sheet.take_text())
  for piece in program.pieces {
    song = festival.songs[piece.song]
    shift = song.shifts[piece.lineup.key]
    for s, section in roster.sections {
      var row: List<Text> = [
        song.title,
        song.key.name_after(shift),
        "{shift}",
        roster.choirs[section.choir].name,
        section.name,
        "{section.singers}",
      ]
      match piece.lineup.seats[s] {
        some(seat) => row.append([song.parts[seat.part].name, "{seat.strain}"])
        none => row.append(["", ""])
      }

      sheet.write_row(row)
    }

    add(sheet.take_text())
  }
}
