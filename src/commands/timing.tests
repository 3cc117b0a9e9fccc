// Intervals, and the timetable.
import server/scenarios { CommandResult, run_command }
import ../main { no_song_warnings, planners, run_with, with_tool }
import ./texts { one_soprano_choir, song_text, sopranos }

test "an interval takes the place of a gap, and affects which program is best" with scenarios {
  with_tool(() => {
    six_songs = song_text("Kantaat", 301)
      + song_text("Meri", 150)
      + song_text("Öö", 180)
      + song_text("Tuljak", 120)
      + song_text("Koit", 120, required: "first")
      + song_text("Missa", 360, parts: [sopranos("G4:360", needs: 21)])
    options = "--time 9m --gap 30s --stretch 5m --interval 2m"
    expect run_with("plan c s {options}", one_soprano_choir, six_songs) == CommandResult {
      stdout: """
        The best program has 3 songs, and takes 9:00 of 9:00.

        1. Koit in C, 2:00
          20 singers from 1 choir, with a strain of 0
          Soprano: 20
          No choir rests.

        2. Meri in C, 2:30
          20 singers from 1 choir, with a strain of 0
          Soprano: 20
          No choir rests.

        Interval, 2:00

        3. Tuljak in C, 2:00
          20 singers from 1 choir, with a strain of 0
          Soprano: 20
          No choir rests.

        Songs left out:
          Kantaat  longer than a stretch
          Öö       no time for it
          Missa    too few voices on a part, in every allowed key

        Every choir sings as many songs as it was promised.

        """,
    }

    expect run_command("parts c s {options}").stdout.lines()[1..].map(row => "{row.cut(',').0}")
      == ["Koit", "Meri", "Tuljak"]
  })
}

test "a stretch and an interval go together, and an interval is at least a gap" with scenarios {
  with_tool(() => {
    for command in planners {
      for (options, message) in [
        ("--stretch 5m", "--stretch and --interval have to be given together"),
        ("--interval 5m", "--stretch and --interval have to be given together"),
        ("--stretch 5m --interval 59s", "--interval can't be shorter than --gap"),
        ("--stretch 300.5s --interval 1m", "whole number of seconds"),
        ("--stretch 5m --interval 60.5s", "whole number of seconds"),
      ] {
        result = run_command("{command} --time 10m --gap 60s {options}")
        expect result.exit_code == 2 and result.stdout == "" and result.stderr.contains(message)
      }

      expect run_command("{command} --time 10m --gap 60s --stretch 5m --interval 60s").exit_code
        == 0
    }
  })
}

test "timetable says when each song and interval starts, past midnight" with scenarios {
  with_tool(() => {
    four_songs = song_text("Isamaa", 150, required: "last")
      + song_text("Meri", 180)
      + song_text("Koit", 180, required: "first", allowed: "+2")
      + song_text("Öö", 180)
    command = "timetable c s --time 1h --gap 60s --stretch 12m --interval 5m --start 23:50"
    expect run_with(command, one_soprano_choir, four_songs) == CommandResult {
      stdout: """
        23:50:00  Koit in D (+2)
        23:54:00  Meri in C
        23:57:00  Interval
        00:02:00  Öö in C
        00:06:00  Isamaa in C
        00:08:30  End

        """,
    }

    // The clock may go round more than once.
    expect run_with(
      "timetable c s --time 99h --gap 49h1s --start 0:00",
      one_soprano_choir,
      song_text("Meri", 60) + song_text("Öö", 61),
    ).stdout == "00:00:00  Meri in C\n01:01:01  Öö in C\n01:02:02  End\n"
  })
}

test "timetable needs a time of day, and an empty program just ends" with scenarios {
  with_tool(() => {
    for (start, end) in [
      ("0:00", "00:00"),
      ("9:30", "09:30"),
      ("09:30", "09:30"),
      ("23:59", "23:59"),
    ] {
      expect run_command("timetable c s --time 0s --start {start}")
        == CommandResult { stdout: "{end}:00  End\n", stderr: no_song_warnings }
    }

    for wrong in [
      "24:00", "9:60", "9:5", "9:030", "009:30", "9:30:00", "930", ":30", "9:", "+9:30", "-0:30",
      "9:+3", "9.30", "9h", "",
    ] {
      result = run_command("timetable c s --time 1h --start={wrong}")
      expect result.exit_code == 2
        and result.stdout == ""
        and result.stderr.contains("from 0:00 to 23:59")
    }

    expect run_command("timetable c s --time 1h").exit_code == 2
    expect run_command("plan c s --time 1h --start 9:30").exit_code == 2
  })
}
