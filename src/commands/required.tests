// Required songs: their order, their keys, and when they're refused.
import server/scenarios { CommandResult, run_command, write_file }
import ../main { planners, run_with, with_tool }
import ./texts {
  altos, basses, choirs_header, many_altos, one_soprano_choir, song_text, sopranos, tight_song,
}

test "keys and strain ignore what's required, but every command refuses a second first"
    with scenarios {
  with_tool(() => {
    koit = song_text("Koit", 60, required: "first")
    for command in ["keys c s", "strain c s"] {
      expect run_with(command, one_soprano_choir, song_text("Meri", 60, required: "last") + koit)
        == run_with(command, one_soprano_choir, song_text("Meri", 60) + song_text("Koit", 60))
    }

    for command in [
      "keys c s",
      "strain c s",
      "plan c s --time 1h",
      "parts c s --time 1h",
      "timetable c s --time 1h --start 9:30",
    ] {
      expect run_with(command, one_soprano_choir, koit + song_text("Meri", 60, required: "first"))
        == CommandResult {
          exit_code: 1,
          stderr: "reach: s, line 9: another song is already first\n",
        }
    }
  })
}

test "the first song opens, the last closes, and the others keep the file's order" with scenarios {
  with_tool(() => {
    five_songs = song_text("Isamaa", 60, required: "last")
      + song_text("Öö", 60)
      + song_text("Tuljak", 60, required: "yes")
      + song_text("Meri", 60)
      + song_text("Koit", 60, required: "first")
    order: List<Text> = ["Koit", "Öö", "Tuljak", "Meri", "Isamaa"]
    plan = run_with("plan c s --time 5m", one_soprano_choir, five_songs).stdout
    for at, title in order { expect plan.contains("\n{at + 1}. {title} in C") }
    parts = run_command("parts c s --time 5m").stdout
    expect parts.lines()[1..].map(row => "{row.cut(',').0}") == order
  })
}

test "required songs displace a better one, and count toward the promises" with scenarios {
  with_tool(() => {
    write_file("c", "{choirs_header}Kaja,2,Soprano,20,C4,D4,F5,A5\nKalev,4,Bass,30,E2,G2,B3,D4\n")
    write_file(
      "s",
      song_text("Isamaa", 180, required: "last", parts: [sopranos("G4:180"), basses("C3:180")])
        + song_text("Meri", 240, required: "no", parts: [sopranos("G4:240"), basses("C3:240")])
        + song_text("Öö", 60, parts: [basses("C3:60")])
        + song_text("Tuljak", 120, required: "yes")
        + song_text("Koit", 120, required: "first", parts: [sopranos("G4:120"), basses("C3:120")]),
    )
    expect run_command("plan c s --time 10m --gap 30s") == CommandResult {
      stdout: """
        The best program has 4 songs, and takes 9:30 of 10:00.

        1. Koit in C, 2:00
          50 singers from 2 choirs, with a strain of 0
          Soprano: 20, Bass: 30
          No choir rests.

        2. Öö in C, 1:00
          30 singers from 1 choir, with a strain of 0
          Bass: 30
          Resting:
            Kaja  no part is for its sections

        3. Tuljak in C, 2:00
          20 singers from 1 choir, with a strain of 0
          Soprano: 20
          Resting:
            Kalev  no part is for its sections

        4. Isamaa in C, 3:00
          50 singers from 2 choirs, with a strain of 0
          Soprano: 20, Bass: 30
          No choir rests.

        Songs left out:
          Meri  no time for it

        Choirs below their promise:
          Kalev  sings 3 of 4 promised  4 songs are within its reach

        """,
    }
  })
}

test "a required song's key is chosen with the rest of the program" with scenarios {
  with_tool(() => {
    write_file("c", "{choirs_header}Kaja,1,Soprano,20,C4,C4,G5,G5\nÕie,1,Soprano,10,D4,D4,Ab5,A5\n")
    write_file(
      "s",
      song_text("Isamaa", 60, required: "last", allowed: "0 +2", parts: [sopranos("C4:30 G5:30")])
        + song_text("Meri", 60, parts: [sopranos("C4:60")]),
    )
    expect run_command("parts c s --time 2m") == CommandResult {
      stdout: """
        song,key,shift,choir,section,singers,part,strain
        Meri,C,0,Kaja,Soprano,20,Soprano,0
        Meri,C,0,Õie,Soprano,10,,
        Isamaa,D,2,Kaja,Soprano,20,,
        Isamaa,D,2,Õie,Soprano,10,Soprano,30000

        """,
    }
  })
}

// Kaja can only sing a `two_key_song` in C, and Õie only in D. `promised` is for Õie.
fn rival_choirs(promised: Int) -> Text {
  "{choirs_header}Kaja,0,Soprano,10,C4,C4,G5,G5\nÕie,{promised},Soprano,40,D4,D4,A5,A5\n"
}

fn two_key_song(title: Str, required: Str) -> Text {
  song_text(title, 180, required, allowed: "C D", parts: [sopranos("C4:90 G5:90")])
}

test "a song that just fits is sung beside a required song in its better key" with scenarios {
  with_tool(() => {
    two_songs = two_key_song("Koit", "first") + song_text("Meri", 60)
    expect run_with("plan c s --time 4m", rival_choirs(promised: 2), two_songs) == CommandResult {
      stdout: """
        The best program has 2 songs, and takes 4:00 of 4:00.

        1. Koit in D (+2), 3:00
          40 singers from 1 choir, with a strain of 0
          Soprano: 40
          Resting:
            Kaja  out of reach for its Soprano

        2. Meri in C, 1:00
          50 singers from 2 choirs, with a strain of 0
          Soprano: 50
          No choir rests.

        Every choir sings as many songs as it was promised.

        """,
    }

    expect run_command("plan c s --time 239s") == CommandResult {
      stdout: """
        The best program has 1 song, and takes 3:00 of 3:59.

        1. Koit in D (+2), 3:00
          40 singers from 1 choir, with a strain of 0
          Soprano: 40
          Resting:
            Kaja  out of reach for its Soprano

        Songs left out:
          Meri  no time for it

        Choirs below their promise:
          Õie  sings 1 of 2 promised  2 songs are within its reach

        """,
    }
  })
}

test "the last minute goes to the better song, though it's after a required one" with scenarios {
  with_tool(() => {
    three_songs = song_text("Öö", 60, parts: [sopranos("A5:60")])
      + two_key_song("Koit", "yes")
      + song_text("Meri", 60)
    expect run_with("parts c s --time 4m", rival_choirs(promised: 2), three_songs)
      == CommandResult {
        stdout: """
          song,key,shift,choir,section,singers,part,strain
          Koit,D,2,Kaja,Soprano,10,,
          Koit,D,2,Õie,Soprano,40,Soprano,0
          Meri,C,0,Kaja,Soprano,10,Soprano,0
          Meri,C,0,Õie,Soprano,40,Soprano,0

          """,
      }
  })
}

test "a song just fits with an interval, and a last song in its better key" with scenarios {
  with_tool(() => {
    command = "timetable c s --time 5m --gap 30s --stretch 3m --interval 1m --start 19:00"
    two_songs = two_key_song("Koit", "last") + song_text("Meri", 60)
    expect run_with(command, rival_choirs(promised: 2), two_songs) == CommandResult {
      stdout: """
        19:00:00  Meri in C
        19:01:00  Interval
        19:02:00  Koit in D (+2)
        19:05:00  End

        """,
    }
  })
}

test "a song just fits between two required songs in their better keys" with scenarios {
  with_tool(() => {
    three_songs =
      two_key_song("Isamaa", "last") + two_key_song("Koit", "first") + song_text("Meri", 60)
    command = "timetable c s --time 8m --gap 30s --start 12:00"
    expect run_with(command, rival_choirs(promised: 3), three_songs) == CommandResult {
      stdout: """
        12:00:00  Koit in D (+2)
        12:03:30  Meri in C
        12:05:00  Isamaa in D (+2)
        12:08:00  End

        """,
    }
  })
}

fn refused(lines: [Str]) -> CommandResult {
  CommandResult { exit_code: 3, stderr: lines.map(line => "reach: {line}\n").join("") }
}

test "each required song with no usable key is named, in the file's order" with scenarios {
  with_tool(() => {
    write_file("c", many_altos())
    write_file(
      "s",
      tight_song("Meri", "+24", required: "last")
        + tight_song("Öö", "+24")
        + song_text("Hümn", 60, required: "yes", parts: [altos("E4:60")])
        + tight_song("Koit", "D", required: "first"),
    )

    // The required songs overrun too, but that isn't said.
    for command in planners {
      expect run_command("{command} --time 1s") == refused([
        "Meri is required, but can't be sung: too few voices on a part, in every allowed key",
        "Koit is required, but can't be sung: no key is known to have enough voices",
      ])
    }
  })
}

test "timetable refuses a required song that has too few voices" with scenarios {
  with_tool(() => {
    text = song_text("Meri", 60)
      + song_text("Koit", 120, required: "first", parts: [sopranos("G4:120", needs: 21)])
    expect run_with("timetable c s --time 1m --start 9:30", one_soprano_choir, text) == refused([
      "Koit is required, but can't be sung: too few voices on a part, in every allowed key",
    ])
  })
}

test "required songs are refused if they overrun by a second" with scenarios {
  with_tool(() => {
    text = song_text("Koit", 120, required: "yes")
      + song_text("Öö", 9)
      + song_text("Meri", 150, required: "first")
    for command in planners {
      expect run_with("{command} --time 299s --gap 30s", one_soprano_choir, text)
        == refused(["the required songs take 5:00, but --time is 4:59"])
      expect run_command("{command} --time 0s")
        == refused(["the required songs take 4:30, but --time is 0:00"])
      expect run_command("{command} --time 300s --gap 30s").exit_code == 0
    }
  })
}

test "required songs are refused if their intervals overrun, or one is longer than a stretch"
    with scenarios {
  with_tool(() => {
    text = song_text("Koit", 120, required: "yes")
      + song_text("Meri", 150, required: "yes")
      + song_text("Tuljak", 120, required: "yes")
    for command in planners {
      options = "--gap 30s --interval 2m --stretch"
      expect run_with("{command} --time 539s {options} 5m", one_soprano_choir, text)
        == refused(["the required songs take 9:00, but --time is 8:59"])
      expect run_command("{command} --time 540s {options} 5m").exit_code == 0
      expect run_command("{command} --time 1h {options} 150s").exit_code == 0
      expect run_command("{command} --time 1h {options} 149s")
        == refused(["Meri is required, but can't be sung: longer than a stretch"])
      expect run_with("{command} --time 1h {options} 0s", one_soprano_choir, text + "needs: 21\n")
        == refused([
          "Koit is required, but can't be sung: longer than a stretch",
          "Meri is required, but can't be sung: longer than a stretch",
          "Tuljak is required, but can't be sung: too few voices on a part, in every allowed key",
        ])
    }
  })
}
