// The warnings, in the order that they're printed.
import random
import server/scenarios { CommandResult, run_command, write_file }
import ../main { choirs_text, planners, run_with, songs_text, with_tool }
import ./texts { basses, choirs_header, part_text, song_text, sopranos }

test "the kinds of warning come in a fixed order" with scenarios {
  with_tool(() => {
    two_choirs = "{choirs_header}Kaja,2,Soprano,12,C4,D4,E5,G5\nLind,1,Soprano 1,9,C4,D4,E5,G5\n"
    song = song_text("Koit", 60, parts: [part_text("Melody", "G4:29", sung_by: "Soprano, Treble")])
    expect run_with("timetable c s --time 1m --start 9:30", two_choirs, song) == CommandResult {
      stdout: "09:30:00  Koit in C\n09:31:00  End\n",
      stderr: """
        reach: warning: no part is sung by 'soprano 1' sections
        reach: warning: no choir has a 'treble' section, which Koit calls for
        reach: warning: Koit calls for 'soprano', but not for 'soprano 1' sections
        reach: warning: Koit lasts 1:00, but its part Melody is written out for only 0:29
        reach: warning: Kaja sings 1 of 2 promised
        reach: warning: Lind sings 0 of 1 promised

        """,
    }
  })
}

test "a section's name that's in only one file gets a warning" with scenarios {
  with_tool(() => {
    write_file("s", songs_text.replace("Bass", "Basses"))
    expect run_command("strain c s").stderr == """
      reach: warning: no part is sung by 'bass' sections
      reach: warning: no choir has a 'basses' section, which Koit calls for

      """
  })
}

test "a misspelled section gets its warning even if some part is for every section" with scenarios {
  with_tool(() => {
    write_file("c", choirs_text.replace("Kaja,1,Alto", "Kaja,1,Altto"))
    write_file(
      "s",
      """
        {songs_text}
        song: Hümn
        length: 1:00
        tempo: 60
        key: C
        part: Everyone
        sung by: *
        notes: C4:1 r:59
        """,
    )
    expect run_command("plan c s --time 1h").stderr
      == "reach: warning: no part names 'altto' sections, so they only sing parts that are for all\n"
  })
}

test "every command warns of sections that sit out a song for a name like theirs" with scenarios {
  with_tool(() => {
    five_sections = choirs_header + """
      Kaja,2,Soprano 1,30,C4,D4,E5,G5
      Kaja,,Soprano 2,30,C4,D4,E5,G5
      Kaja,,Alto,5,F3,A3,C5,E5
      Lind,1,Soprano,12,C4,D4,E5,G5
      Lind,,Alto,8,F3,A3,C5,E5
      """
    two_songs = """
      song: Koit\nlength: 1:00\ntempo: 60\nkey: C
      part: Soprano\nnotes: G4:60\npart: Alto\nnotes: E4:60
      song: Meri\nlength: 1:00\ntempo: 60\nkey: C
      part: Soprano 2\nnotes: G4:60\npart: Soprano 1\nnotes: C5:60
      """
    warnings = """
      reach: warning: Koit calls for 'soprano', but not for 'soprano 1' sections
      reach: warning: Koit calls for 'soprano', but not for 'soprano 2' sections
      reach: warning: Meri calls for 'soprano 2', but not for 'soprano' sections

      """
    expect run_with("plan c s --time 2m", five_sections, two_songs) == CommandResult {
      stdout: """
        The best program has 2 songs, and takes 2:00 of 2:00.

        1. Koit in C, 1:00
          25 singers from 2 choirs, with a strain of 0
          Soprano: 12, Alto: 13
          No choir rests.

        2. Meri in C, 1:00
          60 singers from 1 choir, with a strain of 0
          Soprano 2: 30, Soprano 1: 30
          Resting:
            Lind  no part is for its sections

        Every choir sings as many songs as it was promised.

        """,
      stderr: warnings,
    }

    for command in planners.map(command => "{command} --time 2m") + ["keys c s", "strain c s"] {
      result = run_command(command)
      expect result.exit_code == 0 and result.stderr == warnings
    }
  })
}

test "every command warns of a part that lasts less than half of its song" with scenarios {
  with_tool(() => {
    write_file(
      "c",
      choirs_header + """
        Kaja,1,Soprano,20,C4,D4,F5,A5
        Kaja,,Alto,15,F3,A3,C5,E5
        Kaja,,Tenor,8,B2,D3,F4,A4
        """,
    )
    song = """
      song: Koit
      length: 2:00
      tempo: 60
      key: C
      part: Soprano
        notes: G4:10 r:50
      part: Alto
        notes: E4:30 r:29.5
      part: Tenor
        notes: C4:59.5
      """
    warning = "reach: warning: Koit lasts 2:00, but its part Alto is written out for only 0:59\n"
    write_file("s", song)
    expect run_command("plan c s --time 2m") == CommandResult {
      stdout: """
        The best program has 1 song, and takes 2:00 of 2:00.

        1. Koit in C, 2:00
          43 singers from 1 choir, with a strain of 0
          Soprano: 20, Alto: 15, Tenor: 8
          No choir rests.

        Every choir sings as many songs as it was promised.

        """,
      stderr: warning,
    }

    // Rests that bring the parts to exactly half take away the warning, and change nothing else.
    write_file("half", song.replace(".5", ".5 r:0.5"))
    for command in ["plan c s --time 2m", "parts c s --time 2m", "keys c s", "strain c s"] {
      quiet = run_command(command.replace(" c s", " c half"))
      expect quiet.stderr == ""
      expect run_command(command) == CommandResult { stdout: quiet.stdout, stderr: warning }
    }
  })
}

test "unfinished songs are warned of in the file's order, after the names" with scenarios {
  with_tool(() => {
    title = "Öö".repeat(400)
    write_file(
      "s",
      [
        "song: {title}\nlength: 1440:00\ntempo: 60\nkey: C\npart: Alto\nnotes: C4:43199.999",
        "song: Meri\nlength: 0:01\ntempo: 60\nkey: C\npart: Tenor\nnotes: C4:0.5",
        // Each of these notes is rounded down to 166 ms, so they fall just short of half.
        "song: Koit\nlength: 0:01\ntempo: 120\nkey: C\npart: Bass\nnotes: C3:1/3 C3:1/3 C3:1/3",
      ].join("\n"),
    )
    expect run_command("keys c s").stderr == """
      reach: warning: no choir has a 'tenor' section, which Meri calls for
      reach: warning: {title} lasts 24:00:00, but its part Alto is written out for only 11:59:59
      reach: warning: Koit lasts 0:01, but its part Bass is written out for only 0:00

      """
  })
}

test "timetable and parts warn of each choir that's below its promise" with scenarios {
  with_tool(() => {
    three_choirs = choirs_header + """
      Pärnu Meeskoor,3,Bass,26,D2,F2,B3,E4
      Kaja,2,Soprano,10,C4,D4,E5,G5
      Helin,4,Soprano,15,C4,D4,E5,G5
      """
    two_songs =
      song_text("Koit", 60, parts: [sopranos("G4:60"), basses("C3:60")]) + song_text("Meri", 60)
    expect run_with("timetable c s --time 3m --gap 15s --start 19:00", three_choirs, two_songs)
      == CommandResult {
        stdout: "19:00:00  Koit in C\n19:01:15  Meri in C\n19:02:15  End\n",
        stderr: """
          reach: warning: Pärnu Meeskoor sings 1 of 3 promised
          reach: warning: Helin sings 2 of 4 promised

          """,
      }

    expect run_command("parts c s --time 1m") == CommandResult {
      stdout: """
        song,key,shift,choir,section,singers,part,strain
        Koit,C,0,Pärnu Meeskoor,Bass,26,Bass,0
        Koit,C,0,Kaja,Soprano,10,Soprano,0
        Koit,C,0,Helin,Soprano,15,Soprano,0

        """,
      stderr: """
        reach: warning: Pärnu Meeskoor sings 1 of 3 promised
        reach: warning: Kaja sings 1 of 2 promised
        reach: warning: Helin sings 1 of 4 promised

        """,
    }
  })
}

test "plan, parts and timetable name just the choirs that sing less than promised" (seed: u64)
    with scenarios {
  set_time_limit(120s)
  var rng = random.new(seed), rows: Text = choirs_header, text = ""
  var promises = List<(Text, Int)>()
  for name in rng.sample(["Õie", "Kaja", "Pärnu Meeskoor", "Helin", "Lind"], rng.between(1, 5)) {
    promised = [0, 1, 2, 3, 1000][rng.below(5)]
    voice = ["Soprano", "Alto", "Alto 1"][rng.below(3)]
    promises.push((name, promised))
    rows.add("{name},{promised},{voice},10,C4,D4,E5,{rng.between(77, 81)}\n")
  }

  // Some songs have warnings of their own, for their names or for being unfinished.
  for at in 0..rng.between(1, 4) {
    text.add("song: S{at}\nlength: 1:00\ntempo: 60\nkey: C\npart: Melody\n")
    text.add("sung by: {["Soprano", "Alto", "*"][rng.below(3)]}\n")
    text.add("notes: {rng.between(76, 80)}:1 r:{rng.between(20, 59)}\n")
  }

  options = "--time {rng.below(5)}m"
  with_tool(() => {
    parts = run_with("parts c s {options}", rows, text)
    seats = parts.stdout.lines().filter(row => row.contains(",Melody,"))
    short = promises.filter_map(((name, promised)) => {
      sings = seats.count(row => row.contains(",{name},"))
      if sings < promised { "{name} sings {sings} of {promised} promised" } else { none }
    })

    plan = run_command("plan c s {options}")
    listed = plan.stdout.lines().filter(line => line.ends_with("within its reach"))
    expect listed.map(line => "{line.cut_text("promised").0}promised".words().list().join(" "))
      == short
    expect plan.stderr == run_command("keys c s").stderr

    warnings = plan.stderr + short.map(line => "reach: warning: {line}\n").join("")
    for result in [parts, run_command("timetable c s {options} --start 9:30")] {
      expect result.exit_code == 0 and result.stderr == warnings
    }
  })
}
