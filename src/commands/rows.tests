// Cutting a plan's lists with --rows.
import server/scenarios { CommandResult, run_command, write_file }
import ../main { run_with, with_tool }
import ./texts { altos, basses, choirs_header, many_altos, song_text, sopranos, tight_song }

// `promised` is for Pärnu Meeskoor.
fn five_choirs(promised: Int) -> Text {
  choirs_header + """
    Kaja,1,Soprano,10,C4,C4,G5,G5
    Õie,1,Soprano,40,D4,D4,A5,A5
    Lind,1,Alto,12,G3,G3,D5,D5
    Pärnu Meeskoor,{promised},Bass,20,E2,E2,C4,C4
    Saare,0,Alto,8,G3,G3,D5,D5
    """
}

const songs_to_list = song_text("Koit", 180, required: "first", parts: [sopranos("C4:90 G5:90")])
  + song_text("Meri", 60, parts: [sopranos("G4:60"), altos("E4:60"), basses("C3:60")])
  + song_text("Öö", 60, parts: [altos("E4:60")])
  + song_text("Tuul", 120, parts: [basses("C3:120")])
  + song_text("Kodumaa kellad", 60, parts: [altos("C3:60")])

test "--rows cuts a list, counts the others, and lines up what's shown" with scenarios {
  with_tool(() => {
    expect run_with("plan c s --time 4m --rows 2", five_choirs(promised: 1), songs_to_list)
      == CommandResult {
        stdout: """
          The best program has 2 songs, and takes 4:00 of 4:00.

          1. Koit in C, 3:00
            10 singers from 1 choir, with a strain of 0
            Soprano: 10
            Resting:
              Õie   out of reach for its Soprano
              Lind  no part is for its sections
              and 2 more

          2. Meri in C, 1:00
            90 singers from 5 choirs, with a strain of 0
            Soprano: 50, Alto: 20, Bass: 20
            No choir rests.

          Songs left out:
            Öö    no time for it
            Tuul  no time for it
            and 1 more

          Every choir sings as many songs as it was promised.

          """,
      }
  })
}

test "each list is counted by itself, and one that just fits is whole" with scenarios {
  with_tool(() => {
    expect run_with("plan c s --time 4m --rows 3", five_choirs(promised: 1), songs_to_list)
      == CommandResult {
        stdout: """
          The best program has 2 songs, and takes 4:00 of 4:00.

          1. Koit in C, 3:00
            10 singers from 1 choir, with a strain of 0
            Soprano: 10
            Resting:
              Õie             out of reach for its Soprano
              Lind            no part is for its sections
              Pärnu Meeskoor  no part is for its sections
              and 1 more

          2. Meri in C, 1:00
            90 singers from 5 choirs, with a strain of 0
            Soprano: 50, Alto: 20, Bass: 20
            No choir rests.

          Songs left out:
            Öö              no time for it
            Tuul            no time for it
            Kodumaa kellad  too few voices on a part, in every allowed key

          Every choir sings as many songs as it was promised.

          """,
      }

    expect run_with("plan c s --time 4m --rows 4", five_choirs(promised: 1), songs_to_list)
      == CommandResult {
        stdout: """
          The best program has 2 songs, and takes 4:00 of 4:00.

          1. Koit in C, 3:00
            10 singers from 1 choir, with a strain of 0
            Soprano: 10
            Resting:
              Õie             out of reach for its Soprano
              Lind            no part is for its sections
              Pärnu Meeskoor  no part is for its sections
              Saare           no part is for its sections

          2. Meri in C, 1:00
            90 singers from 5 choirs, with a strain of 0
            Soprano: 50, Alto: 20, Bass: 20
            No choir rests.

          Songs left out:
            Öö              no time for it
            Tuul            no time for it
            Kodumaa kellad  too few voices on a part, in every allowed key

          Every choir sings as many songs as it was promised.

          """,
      }

    expect run_command("plan c s --time 4m --rows {Int.max_value()}")
      == run_command("plan c s --time 4m")
  })
}

test "--rows leaves every song and interval in" with scenarios {
  with_tool(() => {
    command = "plan c s --time 10m --gap 30s --stretch 5m --interval 2m --rows 1"
    expect run_with(command, five_choirs(promised: 3), songs_to_list) == CommandResult {
      stdout: """
        The best program has 4 songs, and takes 10:00 of 10:00.

        1. Koit in C, 3:00
          10 singers from 1 choir, with a strain of 0
          Soprano: 10
          Resting:
            Õie  out of reach for its Soprano
            and 3 more

        2. Meri in C, 1:00
          90 singers from 5 choirs, with a strain of 0
          Soprano: 50, Alto: 20, Bass: 20
          No choir rests.

        Interval, 2:00

        3. Öö in C, 1:00
          20 singers from 2 choirs, with a strain of 0
          Alto: 20
          Resting:
            Kaja  no part is for its sections
            and 2 more

        4. Tuul in C, 2:00
          20 singers from 1 choir, with a strain of 0
          Bass: 20
          Resting:
            Kaja  no part is for its sections
            and 3 more

        Songs left out:
          Kodumaa kellad  too few voices on a part, in every allowed key

        Choirs below their promise:
          Pärnu Meeskoor  sings 2 of 3 promised  2 songs are within its reach

        """,
    }
  })
}

test "the count of the other rows has commas" with scenarios {
  with_tool(() => {
    basses = List.filled_by(1205, at => "Koor {at},0,Bass,5,E2,G2,A3,D4\n").join("")
    write_file("c", "{choirs_header}Kaja,1,Soprano,20,C4,D4,F5,A5\n{basses}")
    write_file("s", song_text("Koit", 60))
    expect run_command("plan c s --time 1m --rows 1").stdout
      .contains("  Resting:\n    Koor 0  no part is for its sections\n    and 1,204 more\n\n")
  })
}

test "--rows still names every choir below its promise, and every key in doubt" with scenarios {
  set_time_limit(120s)
  with_tool(() => {
    write_file("c", many_altos() + "Kaja,1,Bass,5,E2,G2,A3,D4\nÕie,2,Bass,5,E2,G2,A3,D4\n")
    write_file("s", tight_song("Koit", "C") + tight_song("Öö", "D"))
    expect run_command("plan c s --time 2m --rows 1").stdout == """
      The best program that was found has 0 songs, and takes 0:00 of 2:00.

      Songs left out:
        Koit  no key is known to have enough voices
        and 1 more

      Keys that weren't used, though another seating might meet their needs:
        Koit in C
        Öö in D (+2)

      Choirs below their promise:
        Kaja  sings 0 of 1 promised  0 songs are within its reach
        Õie   sings 0 of 2 promised  0 songs are within its reach

      """
  })
}

test "--rows is a whole number from 1, and only plan takes it" with scenarios {
  with_tool(() => {
    for wrong in [
      "plan c s --time 4m --rows 0",
      "plan c s --time 4m --rows -1",
      "plan c s --time 4m --rows 1.5",
      "plan c s --time 4m --rows two",
      "plan c s --time 4m --rows=",
      "plan c s --time 4m --rows",
      "parts c s --time 4m --rows 2",
      "timetable c s --time 4m --start 9:30 --rows 2",
      "keys c s --rows 2",
      "strain c s --rows 2",
    ] {
      result = run_with(wrong, five_choirs(promised: 1), songs_to_list)
      expect result.exit_code == 2 and result.stdout == "" and result.stderr.contains("--rows")
    }

    expect run_command("plan --help").stdout.contains("--rows N")
  })
}
