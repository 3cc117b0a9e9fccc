// These tests run the real main on a simulated machine. Those here show each command's plain use,
// and the files in commands/ take a subject each.
import server/scenarios { CommandResult, run_command, start_command, write_file }
import ./commands/texts { altos, basses, choirs_header, song_text }

pub const choirs_text = """
  choir,promised,section,singers,lowest,easy_low,easy_high,highest
  Kaja,1,Alto,10,F3,A3,C5,E5
  Kaja,,Bass,5,E2,G2,A3,D4
  Õie,2,Alto,7,G3,A3,A4,C5
  """

fn alto_and_bass_song(title: Str, allowed: Str) -> Text {
  song_text(title, 120, allowed: allowed, parts: [altos("C5:2 r:118"), basses("C3:2 r:118")])
}

pub const songs_text = alto_and_bass_song("Koit", "C D")

// What `parts` and `timetable` say of those choirs if the program is empty.
pub const no_song_warnings = """
  reach: warning: Kaja sings 0 of 1 promised
  reach: warning: Õie sings 0 of 2 promised

  """

// The commands that choose a program.
pub const planners: List<Text> = ["plan c s", "parts c s", "timetable c s --start 9:30"]

// The files c and s start with `choirs_text` and `songs_text`.
pub fn with_tool(scene: fn()) {
  scenarios.run(main, autostart: false, files: [("c", choirs_text), ("s", songs_text)], scene)
}

// Writes the files c and s, which later commands can read too, and runs the command.
pub fn run_with(command: Str, choirs: Str, songs: Str) -> CommandResult {
  write_file("c", choirs)
  write_file("s", songs)
  run_command(command)
}

test "strain prints every score" with scenarios {
  expected = """
    song,key,shift,part,choir,section,strain
    Koit,C,0,Alto,Kaja,Alto,0
    Koit,C,0,Alto,Kaja,Bass,out of reach
    Koit,C,0,Alto,Õie,Alto,18000
    Koit,C,0,Bass,Kaja,Alto,out of reach
    Koit,C,0,Bass,Kaja,Bass,0
    Koit,C,0,Bass,Õie,Alto,out of reach
    Koit,D,2,Alto,Kaja,Alto,8000
    Koit,D,2,Alto,Kaja,Bass,out of reach
    Koit,D,2,Alto,Õie,Alto,out of reach
    Koit,D,2,Bass,Kaja,Alto,out of reach
    Koit,D,2,Bass,Kaja,Bass,0
    Koit,D,2,Bass,Õie,Alto,out of reach

    """
  with_tool(() => expect run_command("strain c s") == CommandResult { stdout: expected })
}

test "strain quotes a name with a comma, and the rest of a row from a minus sign on"
    with scenarios {
  with_tool(() => {
    two_choirs = choirs_header + """
      "Kaja, naiskoor",1,Alto,12,F3,A3,C5,E5
      Lind,1,Alto,8,G3,A3,A4,D5
      """
    song = song_text("Koit", 20, allowed: "Bb C", parts: [altos("E5:10 G4:10")])
    expect run_with("strain c s", two_choirs, song) == CommandResult {
      stdout: """
        song,key,shift,part,choir,section,strain
        Koit,Bb,"-2","Alto","Kaja, naiskoor","Alto","40000"
        Koit,Bb,"-2","Alto","Lind","Alto","250000"
        Koit,C,0,Alto,"Kaja, naiskoor",Alto,160000
        Koit,C,0,Alto,Lind,Alto,out of reach

        """,
    }
  })
}

test "plan shows the voices, the rests and the broken promises" with scenarios {
  with_tool(() => {
    write_file("s", songs_text + alto_and_bass_song("Öö", "D"))
    expect run_command("plan c s --time 4m10s --gap 10s") == CommandResult {
      stdout: """
        The best program has 2 songs, and takes 4:10 of 4:10.

        1. Koit in C, 2:00
          22 singers from 2 choirs, with a strain of 18000
          Alto: 17, Bass: 5
          No choir rests.

        2. Öö in D (+2), 2:00
          15 singers from 1 choir, with a strain of 8000
          Alto: 10, Bass: 5
          Resting:
            Õie  out of reach for its Alto

        Choirs below their promise:
          Õie  sings 1 of 2 promised  1 song is within its reach

        """,
    }

    one_second_less = run_command("plan c s --time 4m9s --gap 10s").stdout
    expect one_second_less.starts_with("The best program has 1 song, and takes 2:00 of 4:09.")
    expect one_second_less.contains("Songs left out:\n  Öö  no time for it\n")

    gentle = run_command("plan c s --time 2h --max-strain 0").stdout
    expect gentle.contains("Õie  too much strain for its Alto\n")
    expect gentle.contains("Öö  too few voices on a part, in every allowed key\n")
  })
}

test "plan with no time, and with more than can be used" with scenarios {
  with_tool(() => {
    expect run_command("plan c s --time 0s").stdout == """
      The best program has 0 songs, and takes 0:00 of 0:00.

      Songs left out:
        Koit  no time for it

      Choirs below their promise:
        Kaja  sings 0 of 1 promised  1 song is within its reach
        Õie   sings 0 of 2 promised  1 song is within its reach

      """

    write_file("c", choirs_text.replace("Õie,2", "Õie,1"))
    endless = run_command("plan c s --time 1000000h --gap 1000000h").stdout
    expect endless.ends_with("\nEvery choir sings as many songs as it was promised.\n")
  })
}

test "parts lists what each section sings" with scenarios {
  with_tool(() => {
    header = "song,key,shift,choir,section,singers,part,strain\n"
    expect run_command("parts c s --time 0s")
      == CommandResult { stdout: header, stderr: no_song_warnings }

    write_file("s", alto_and_bass_song("Koit", "D"))
    expect run_command("parts c s --time 2m").stdout == header + """
      Koit,D,2,Kaja,Alto,10,Alto,8000
      Koit,D,2,Kaja,Bass,5,Bass,0
      Koit,D,2,Õie,Alto,7,,

      """
  })
}

test "keys compares a song's keys" with scenarios {
  with_tool(() => {
    expect run_command("keys c s") == CommandResult {
      stdout: """
        Koit, 2:00
          Key     Choirs  Singers  Strain  Alto  Bass
          C            2       22   18000    17     5  best
          D (+2)       1       15    8000    10     5

        """,
    }

    expect run_command("keys c s --max-strain 0").stdout == """
      Koit, 2:00
        Key     Choirs  Singers  Strain  Alto  Bass
        C            1       15       0    10     5  best
        D (+2)       0        0       0     0     0  Alto needs 1

      """
  })
}

test "each way to fail has its exit code" with scenarios {
  with_tool(() => {
    expect run_command("strain c c") == CommandResult {
      exit_code: 1,
      stderr: "reach: c, line 1: expected a field, a colon and a value\n",
    }

    expect run_command("strain x s")
      == CommandResult { exit_code: 2, stderr: "reach: \"x\": no such file or folder\n" }
    for wrong in ["strain c", "plan c s", "plan c s --time 1.5s", "keys c s --max-strain -1"] {
      expect run_command(wrong).exit_code == 2
    }

    process = start_command("strain c s")
    process.close_output()
    expect process.wait_for_exit(1m) == 141
  })
}
