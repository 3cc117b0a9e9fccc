// How the two files are read, and their mistakes reported.
import server/scenarios { CommandResult, run_command }
import ../main { run_with, with_tool }
import ./texts { altos, basses, choirs_header, song_text, sopranos }

const ten_sopranos = "{choirs_header}Kaja,1,Soprano,10,C4,D4,E5,G5\n"

test "a spreadsheet's export is read, and a note is rounded down to a millisecond" with scenarios {
  with_tool(() => {
    export = """
      \u{feff}Choir;Town;Section;Singers;Lowest;Easy_low;Easy_high;Highest;Promised\r
      "Kaja; naiskoor";Tartu;Alto; 12 ;F3;A3;C5;E5;1\r
      ;;;;;;;;\r
      Lind;Võru;ALTO;8;55;57;69;74;1\r

      """
    triplets =
      "song: Koit\nlength: 0:03\ntempo: 70\nkey: C\n" + altos("D5:1/3 D5:1/3 D5:1/3 | A4:1 r:1")
    expect run_with("plan c s --time 3s", export, triplets) == CommandResult {
      stdout: """
        The best program has 1 song, and takes 0:03 of 0:03.

        1. Koit in C, 0:03
          20 singers from 2 choirs, with a strain of 24795
          Alto: 20
          No choir rests.

        Every choir sings as many songs as it was promised.

        """,
    }
  })
}

test "a title that's used twice is reported before a later song's mistake" with scenarios {
  with_tool(() => {
    too_many_seconds = "song: Meri\nlength: 1:60\ntempo: 60\nkey: C\n{sopranos("G4:60")}"
    text = song_text("Mu isamaa", 60) + song_text("MU  ISAMAA", 60) + too_many_seconds
    expect run_with("keys c s", ten_sopranos, text) == CommandResult {
      exit_code: 1,
      stderr: "reach: s, line 7: there's already a song called MU  ISAMAA\n",
    }
  })
}

test "a comment that hides a song behind a form feed is refused" with scenarios {
  with_tool(() => {
    text = "{song_text("Koit", 60)}# Teine laul\u{c}{song_text("Meri", 60)}"
    expect run_with("keys c s", ten_sopranos, text) == CommandResult {
      exit_code: 1,
      stderr: "reach: s, line 7: this comment hides 'song:' behind a line ending that isn't LF or CR LF\n",
    }
  })
}

test "a comment that ends in a lone CR is refused, and doesn't hide a song" with scenarios {
  with_tool(() => {
    koit = song_text("Koit", 60, required: "first").replace("\n", "\r")
    text = "# Laulupidu\r\n\n# Avalaul\r{koit}\n{song_text("Meri", 60)}"
    expect run_with("plan c s --time 5m", ten_sopranos, text)
      == CommandResult { exit_code: 1, stderr: "reach: s, line 3: a CR isn't followed by an LF\n" }
  })
}

test "a number of beats may have a point, but can't end in one" with scenarios {
  with_tool(() => {
    song = "song: Koit\nlength: 1:00\ntempo: 60\nkey: C\npart: Soprano\n  notes: G4:56 |"
    pointed = "# Avalaul\n{song} F5:1.5 F#5:2.0 G5:.5\n".replace("\n", "\r\n")
    expect run_with("strain c s", ten_sopranos, pointed) == CommandResult {
      stdout: "song,key,shift,part,choir,section,strain\nKoit,C,0,Soprano,Kaja,Soprano,14000\n",
    }

    expect run_with("strain c s", ten_sopranos, "{song} F5:2. G4:1\n") == CommandResult {
      exit_code: 1,
      stderr: "reach: s, line 6: '2.' isn't a number of beats, such as 2, 1.5 or 1/3, "
        + "that lasts from 1 ms to a day\n",
    }
  })
}

test "a double bar line is a mistake" with scenarios {
  with_tool(() => {
    song = song_text("Koit", 60, parts: [sopranos("G4:30 | A4:30 ||")])
    expect run_with("strain c s", ten_sopranos, song) == CommandResult {
      exit_code: 1,
      stderr: "reach: s, line 6: '||' isn't a pitch and its beats, such as C4:1\n",
    }
  })
}

test "a choir with a stray space in one row rests as a whole" with scenarios {
  with_tool(() => {
    four_sections = choirs_header + """
      Tartu Koor,1,Soprano,20,C4,D4,E5,F5
      Tartu  Koor,1,Bass,30,D2,F2,B3,E4
      Lind,1,Soprano,12,C4,D4,G5,A5
      Lind,,Bass,8,D2,F2,B3,E4
      """
    song = song_text("Koit", 60, parts: [sopranos("G5:10 G4:50"), basses("C3:60")])
    expect run_with("plan c s --time 1m", four_sections, song) == CommandResult {
      stdout: """
        The best program has 1 song, and takes 1:00 of 1:00.

        1. Koit in C, 1:00
          20 singers from 1 choir, with a strain of 0
          Soprano: 12, Bass: 8
          Resting:
            Tartu Koor  out of reach for its Soprano

        Choirs below their promise:
          Tartu Koor  sings 0 of 1 promised  0 songs are within its reach

        """,
    }
  })
}

test "a doubled or no-break space keeps nobody out of a part" with scenarios {
  with_tool(() => {
    three_sections = choirs_header + """
      Tartu Koor,1,Soprano  1,20,C4,D4,E5,G5
      Tartu\u{a0}Koor,,Bass,30,D2,F2,B3,E4
      Lind,1,Soprano 1,12,C4,D4,E5,G5
      """
    song = """
      song: Koit\nlength: 1:00\ntempo: 60\nkey: C
      part: Melody\nsung by: Soprano\u{a0}1\nnotes: G4:60
      part: Bass\nnotes: C3:60
      """
    expect run_with("plan c s --time 1m", three_sections, song) == CommandResult {
      stdout: """
        The best program has 1 song, and takes 1:00 of 1:00.

        1. Koit in C, 1:00
          62 singers from 2 choirs, with a strain of 0
          Melody: 32, Bass: 30
          No choir rests.

        Every choir sings as many songs as it was promised.

        """,
    }

    // A choir is printed as its first row has it, and a section as its own row does.
    expect run_command("parts c s --time 1m") == CommandResult {
      stdout: """
        song,key,shift,choir,section,singers,part,strain
        Koit,C,0,Tartu Koor,Soprano  1,20,Melody,0
        Koit,C,0,Tartu Koor,Bass,30,Bass,0
        Koit,C,0,Lind,Soprano 1,12,Melody,0

        """,
    }
  })
}
