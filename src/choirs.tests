import sim

const header = "choir,promised,section,singers,lowest,easy_low,easy_high,highest\n"

fn mistake_in(text: Str) -> Text {
  _ = parse(text) catch e { return "{e.line}: {e.message}" }
  "none"
}

test "a choir's rows needn't be together, and names ignore case" {
  roster = parse(
    header + "Õie,3,Alto,12,F3,A3,C5,E5\nKaja,0,ALTO,7,53,57,72,76\nõie,,Bass,9,E2,G2,A3,D4\n"
  )
  expect roster.choirs == [Choir { name: "Õie", promised: 3 }, Choir { name: "Kaja", promised: 0 }]
  expect roster.kinds == ["alto", "bass"]
  expect roster.sections.map(s => (s.choir, s.kind, s.singers))
    == [(0, 0, 12), (1, 0, 7), (0, 1, 9)]
  expect roster.sections[0].range == Range { lowest: 53, easy_low: 57, easy_high: 72, highest: 76 }
  expect roster.sections[1].range == roster.sections[0].range
}

test "a name is the same with its accents typed apart, but not without them" {
  rows = ["Õie,3,Alto", "O\u{303}IE,,Bass", "Oie,1,Alto"].map(row => "{row},5,F3,A3,C5,E5\n")
  expect parse(header + rows.join("")).sections.map(section => section.choir) == [0, 0, 1]
}

test "a spreadsheet's export is read, with its semicolons, extra columns and empty rows" {
  roster = parse(
    "\u{feff}Choir;Town;Section;Singers;Lowest;Easy_low;Easy_high;Highest;Promised\r\n"
      + "\"Kaja; naiskoor\";Tartu;Alto; 12 ;F3;A3;C5;E5;2\r\n;;;;;;;;\r\n"
  )
  expect roster.choirs == [Choir { name: "Kaja; naiskoor", promised: 2 }]
  expect roster.sections.map(s => s.singers) == [12]
}

test "a mistake is reported with its line" {
  (row, message) = each(
    ("A,1,alto,5,F3,A3,C5,E5", "A already has a section called alto"),
    ("A,2,Bass,5,F3,A3,C5,E5", "A has a different promise on an earlier row"),
    ("B,,Bass,5,F3,A3,C5,E5", "B's first row needs its promise"),
    ("B,-1,Bass,5,F3,A3,C5,E5", "'-1' isn't a number of songs"),
    ("B,1,Bass,0,F3,A3,C5,E5", "'0' isn't a number of singers from 1 to 1000000"),
    ("B,1,Bass,5,A3,F3,C5,E5", "lowest, easy_low, easy_high and highest aren't in rising order"),
    (
      "B,1,Bass,5,H2,A3,C5,E5",
      "'H2' isn't a pitch such as C4, F#3 or 60. Use English names: B for H, and Bb for B",
    ),
    (" ,1,Bass,5,F3,A3,C5,E5", "the choir has no name"),
    ("B,1,\u{1b}[2J,5,F3,A3,C5,E5", "the section's name has a control character"),
    ("\"B,1,Bass,5,F3,A3,C5,E5", "a quote isn't closed"),
  )
  expect mistake_in("{header}A,1,Alto,5,F3,A3,C5,E5\n{row}\n") == "3: {message}"
}

test "a file needs its columns and a choir" {
  expect mistake_in(each("", header)) == "1: there are no choirs"
  expect mistake_in("choir,section\nA,Alto\n") == "2: promised: there's no column with this name"
}

test "a damaged file is read or refused" (position: u8, byte: u8?) {
  var bytes = copy "{header}A,1,Alto,5,F3,A3,C5,E5\nA,,Bass,9,40,43,57,62\n".bytes
  at = Int(position) % bytes.size
  if byte is some(new) { bytes[at] = new } else { bytes.truncate(at) }
  _ = mistake_in(bytes.utf8_lossy())
}

test "a simple file is read as the csv library reads it, even when it's damaged" (changes: u8) {
  var text = "\u{feff}Town,{header}"
  for number in 0..sim.one_of([2, 30]) {
    name = sim.one_of(["Õie", "\"Kaja, naiskoor", " Kaja", "Long".repeat(20)])
    choir = "{name} {number}{if name.has('"') { "\"" } else { "" }}"
    text.add("Tartu,{choir},3,Alto,12,F3,A3,C5,E5\n{sim.one_of(["", "", "\n", ",,,,,,,,\n"])}")
    text.add(",{choir},,Bass,\t9 ,40,43,57,62\n")
  }

  text = text.replace(",", sim.one_of([",", ";"])).replace("\n", sim.one_of(["\n", "\r\n"]))
  expect read_simple_rows(text) == read_rows(text)

  var bytes = copy text.bytes
  for _ in 0..=changes % 3 {
    bytes.insert(Sim.below(bytes.size + 1), sim.one_of("\n\r\t ,;\"\"x0".bytes))
  }

  damaged = bytes.utf8_lossy()
  if read_simple_rows(damaged) is some(roster) { expect read_rows(damaged) == roster }
}

test "a repeated section is noticed however many kinds there are" {
  rows = List.filled_by(70, kind => "A,1,Voice {kind},5,F3,A3,C5,E5\n")
  expect parse(header + rows.join("")).kinds.size == 70
  kind = each(63, 64)
  expect mistake_in(header + rows.join("") + rows[kind])
    == "72: A already has a section called Voice {kind}"
}
