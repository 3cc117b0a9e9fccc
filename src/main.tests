// These tests run the real main on a simulated machine.
import random
import server/scenarios { CommandResult, run_command, start_command, write_file }
import ./commands/texts {
  altos, basses, choirs_header, many_altos, one_soprano_choir, part_text, song_text, sopranos,
  tight_song,
}

const choirs_text = """
  choir,promised,section,singers,lowest,easy_low,easy_high,highest
  Kaja,1,Alto,10,F3,A3,C5,E5
  Kaja,,Bass,5,E2,G2,A3,D4
  Õie,2,Alto,7,G3,A3,A4,C5
  """

fn alto_and_bass_song(title: Str, allowed: Str) -> Text {
  song_text(title, 120, allowed: allowed, parts: [altos("C5:2 r:118"), basses("C3:2 r:118")])
}

const songs_text = alto_and_bass_song("Koit", "C D")

// The files c and s start with those choirs and that song.
fn with_tool(scene: fn()) {
  scenarios.run(main, autostart: false, files: [("c", choirs_text), ("s", songs_text)], scene)
}

// Writes the files c and s, which later commands can read too, and runs the command.
fn run_with(command: Str, choirs: Str, songs: Str) -> CommandResult {
  write_file("c", choirs)
  write_file("s", songs)
  run_command(command)
}

test "strain prints every score" with scenarios {
  expected = """
    song,key,shift,part,choir,section,strain
    Koit,C,0,Alto,Kaja,Alto,0
    Koit,C,0,Alto,Kaja,Bass,out of reach
    Koit,C,0,Alto,Õie,Alto,18000
    Koit,C,0,Bass,Kaja,Alto,out of reach
    Koit,C,0,Bass,Kaja,Bass,0
    Koit,C,0,Bass,Õie,Alto,out of reach
    Koit,D,2,Alto,Kaja,Alto,8000
    Koit,D,2,Alto,Kaja,Bass,out of reach
    Koit,D,2,Alto,Õie,Alto,out of reach
    Koit,D,2,Bass,Kaja,Alto,out of reach
    Koit,D,2,Bass,Kaja,Bass,0
    Koit,D,2,Bass,Õie,Alto,out of reach

    """
  with_tool(() => expect run_command("strain c s") == CommandResult { stdout: expected })
}

test "plan shows the voices, the rests and the broken promises" with scenarios {
  with_tool(() => {
    write_file("s", songs_text + alto_and_bass_song("Öö", "D"))
    expect run_command("plan c s --time 4m10s --gap 10s") == CommandResult {
      stdout: """
        The best program has 2 songs, and takes 4:10 of 4:10.

        1. Koit in C, 2:00
          22 singers from 2 choirs, with a strain of 18000
          Alto: 17, Bass: 5
          No choir rests.

        2. Öö in D (+2), 2:00
          15 singers from 1 choir, with a strain of 8000
          Alto: 10, Bass: 5
          Resting:
            Õie  out of reach for its Alto

        Choirs below their promise:
          Õie  sings 1 of 2 promised  1 song is within its reach

        """,
    }

    one_second_less = run_command("plan c s --time 4m9s --gap 10s").stdout
    expect one_second_less.starts_with("The best program has 1 song, and takes 2:00 of 4:09.")
    expect one_second_less.contains("Songs left out:\n  Öö  no time for it\n")

    gentle = run_command("plan c s --time 2h --max-strain 0").stdout
    expect gentle.contains("Õie  too much strain for its Alto\n")
    expect gentle.contains("Öö  too few voices on a part, in every allowed key\n")
  })
}

test "plan with no time, and with more than can be used" with scenarios {
  with_tool(() => {
    expect run_command("plan c s --time 0s").stdout == """
      The best program has 0 songs, and takes 0:00 of 0:00.

      Songs left out:
        Koit  no time for it

      Choirs below their promise:
        Kaja  sings 0 of 1 promised  1 song is within its reach
        Õie   sings 0 of 2 promised  1 song is within its reach

      """

    write_file("c", choirs_text.replace("Õie,2", "Õie,1"))
    endless = run_command("plan c s --time 1000000h --gap 1000000h").stdout
    expect endless.ends_with("\nEvery choir sings as many songs as it was promised.\n")
  })
}

const no_song_warnings = """
  reach: warning: Kaja sings 0 of 1 promised
  reach: warning: Õie sings 0 of 2 promised

  """

test "parts lists what each section sings" with scenarios {
  with_tool(() => {
    header = "song,key,shift,choir,section,singers,part,strain\n"
    expect run_command("parts c s --time 0s")
      == CommandResult { stdout: header, stderr: no_song_warnings }

    write_file("s", alto_and_bass_song("Koit", "D"))
    expect run_command("parts c s --time 2m").stdout == header + """
      Koit,D,2,Kaja,Alto,10,Alto,8000
      Koit,D,2,Kaja,Bass,5,Bass,0
      Koit,D,2,Õie,Alto,7,,

      """
  })
}

test "keys compares a song's keys" with scenarios {
  with_tool(() => {
    expect run_command("keys c s") == CommandResult {
      stdout: """
        Koit, 2:00
          Key     Choirs  Singers  Strain  Alto  Bass
          C            2       22   18000    17     5  best
          D (+2)       1       15    8000    10     5

        """,
    }

    expect run_command("keys c s --max-strain 0").stdout == """
      Koit, 2:00
        Key     Choirs  Singers  Strain  Alto  Bass
        C            1       15       0    10     5  best
        D (+2)       0        0       0     0     0  Alto needs 1

      """
  })
}

test "keys keeps the committee's spelling, in any octave" with scenarios {
  with_tool(() => {
    song = song_text("Koit", 30, key: "Gb", allowed: "+12 C# 0 +2", parts: [sopranos("Gb4:30")])
    expect run_with("keys c s", one_soprano_choir, song) == CommandResult {
      stdout: """
        Koit, 0:30
          Key       Choirs  Singers  Strain  Soprano
          C# (-5)        1       20   30000       20
          Gb             1       20       0       20  best
          Ab (+2)        1       20       0       20
          Gb (+12)       1       20   30000       20

        """,
    }
  })
}

test "plan spells each song's key in that song's own way" with scenarios {
  with_tool(() => {
    three_songs = song_text("Öö", 30, key: "D#m", parts: [sopranos("D#4:30")])
      + song_text("Koit", 30, key: "F#", allowed: "0 Gb F#", parts: [sopranos("F#4:30")])
      + song_text("Meri", 30, key: "E", allowed: "+2", parts: [sopranos("E4:30")])
    expect run_with("plan c s --time 2m", one_soprano_choir, three_songs) == CommandResult {
      stdout: """
        The best program has 3 songs, and takes 1:30 of 2:00.

        1. Öö in D#m, 0:30
          20 singers from 1 choir, with a strain of 0
          Soprano: 20
          No choir rests.

        2. Koit in Gb, 0:30
          20 singers from 1 choir, with a strain of 0
          Soprano: 20
          No choir rests.

        3. Meri in F# (+2), 0:30
          20 singers from 1 choir, with a strain of 0
          Soprano: 20
          No choir rests.

        Every choir sings as many songs as it was promised.

        """,
    }
  })
}

test "parts and strain keep the committee's spelling too" with scenarios {
  with_tool(() => {
    major = song_text("Koit", 30, key: "C", allowed: "C C#", parts: [sopranos("C4:30")])
    expect run_with("parts c s --time 1m", one_soprano_choir, major) == CommandResult {
      stdout: """
        song,key,shift,choir,section,singers,part,strain
        Koit,C#,1,Kaja,Soprano,20,Soprano,30000

        """,
    }

    minor = song_text("Öö", 30, key: "Gm", allowed: "0 Abm +13", parts: [sopranos("G4:30")])
    expect run_with("strain c s", one_soprano_choir, minor) == CommandResult {
      stdout: """
        song,key,shift,part,choir,section,strain
        Öö,Gm,0,Soprano,Kaja,Soprano,0
        Öö,Abm,1,Soprano,Kaja,Soprano,0
        Öö,Abm,13,Soprano,Kaja,Soprano,270000

        """,
    }
  })
}

test "a song is sung if two sections only have to change places" with scenarios {
  with_tool(() => {
    write_file(
      "c",
      """
        choir,promised,section,singers,lowest,easy_low,easy_high,highest
        Kaja,1,Alto,30,F3,A3,C5,E5
        Õie,1,Alto,20,F3,A3,C5,E5
        Leelo,1,Alto,20,F3,A3,C5,E5
        """,
    )
    write_file(
      "s",
      """
        song: Koit
        length: 2:00
        tempo: 60
        key: C
        part: Alto 1
        sung by: Alto
        needs: 35
        notes: E4:2
        part: Alto 2
        sung by: Alto
        needs: 25
        notes: C4:2
        """,
    )
    expect run_command("plan c s --time 2m").stdout == """
      The best program has 1 song, and takes 2:00 of 2:00.

      1. Koit in C, 2:00
        70 singers from 3 choirs, with a strain of 0
        Alto 1: 40, Alto 2: 30
        No choir rests.

      Every choir sings as many songs as it was promised.

      """
  })
}

test "and if its altos and its tenors each have to" with scenarios {
  with_tool(() => {
    write_file(
      "c",
      choirs_header + """
        Kaja,1,Alto,30,F3,A3,C5,E5
        Kaja,,Tenor,30,B2,D3,F4,A4
        Õie,1,Alto,20,F3,A3,C5,E5
        Õie,,Tenor,20,B2,D3,F4,A4
        Leelo,1,Alto,20,F3,A3,C5,E5
        Leelo,,Tenor,20,B2,D3,F4,A4
        """,
    )
    write_file(
      "s",
      """
        song: Koit\nlength: 2:00\ntempo: 60\nkey: C
        part: Alto 1\nsung by: Alto\nneeds: 35\nnotes: E4:120
        part: Alto 2\nsung by: Alto\nneeds: 25\nnotes: C4:120
        part: Tenor 1\nsung by: Tenor\nneeds: 35\nnotes: G3:120
        part: Tenor 2\nsung by: Tenor\nneeds: 25\nnotes: E3:120
        """,
    )
    expect run_command("plan c s --time 2m") == CommandResult {
      stdout: """
        The best program has 1 song, and takes 2:00 of 2:00.

        1. Koit in C, 2:00
          140 singers from 3 choirs, with a strain of 0
          Alto 1: 40, Alto 2: 30, Tenor 1: 40, Tenor 2: 30
          No choir rests.

        Every choir sings as many songs as it was promised.

        """,
    }
  })
}

test "a key that the search can't settle is said to be in doubt" with scenarios {
  with_tool(() => {
    song = tight_song("Koit", "C +12")
    write_file("c", many_altos())
    write_file("s", song)
    expect run_command("plan c s --time 2m").stdout == """
      The best program that was found has 0 songs, and takes 0:00 of 2:00.

      Songs left out:
        Koit  no key is known to have enough voices

      Keys that weren't used, though another seating might meet their needs:
        Koit in C

      Every choir sings as many songs as it was promised.

      """

    keys = run_command("keys c s").stdout.lines().map(line => "{line}")
    expect keys[2].ends_with(" needs 401, which another seating might meet")
    expect keys[3].ends_with("  Alto 1 needs 401")

    // A part that nobody can sing settles it.
    write_file("s", song + part_text("Low", "C2:1", sung_by: "Alto"))
    settled = run_command("plan c s --time 2m").stdout
    expect settled.starts_with("The best program has 0 songs")
    expect settled.contains("Koit  too few voices on a part, in every allowed key\n\nEvery choir")
  })
}

test "and it is with an ordinary song before or after it" with scenarios {
  song = tight_song("Koit", "D")
  ordinary = song_text("Hümn", 60, parts: [altos("E4:60")])
  both = each(ordinary + song, song + ordinary)
  with_tool(() => {
    write_file("c", many_altos())
    write_file("s", both)
    expect run_command("plan c s --time 5m") == CommandResult {
      stdout: """
        The best program that was found has 1 song, and takes 1:00 of 5:00.

        1. Hümn in C, 1:00
          2,131 singers from 101 choirs, with a strain of 0
          Alto: 2131
          No choir rests.

        Songs left out:
          Koit  no key is known to have enough voices

        Keys that weren't used, though another seating might meet their needs:
          Koit in D (+2)

        Every choir sings as many songs as it was promised.

        """,
    }
  })
}

test "each doubt is given for its own song and key, even if another key can be sung"
    with scenarios {
  set_time_limit(120s)
  with_tool(() => {
    // This choir settles the written key, and reaches no other. Nobody reaches two octaves away.
    write_file("c", many_altos() + "Suur,0,Alto,500,A4,A4,A4,A4\n")
    write_file(
      "s",
      song_text("Hümn", 60, parts: [altos("E4:60")])
        + tight_song("Meri", "+24")
        + tight_song("Koit", "-24 A# D")
        + tight_song("Öö", "C C#"),
    )
    doubts = """
      Keys that weren't used, though another seating might meet their needs:
        Koit in A# (-2), D (+2)
        Öö in C# (+1)
      """
    expect run_command("plan c s --time 1m").stdout.contains("""
      Songs left out:
        Meri  too few voices on a part, in every allowed key
        Koit  no key is known to have enough voices
        Öö    no time for it

      {doubts}

      Every choir
      """)

    longer = run_command("plan c s --time 3m").stdout
    expect longer.contains("\n2. Öö in C, 2:00\n") and longer.contains("\n\n{doubts}\n\n")

    keys = run_command("keys c s").stdout
    marked = keys.lines().filter(line => line.ends_with("might meet"))
    expect marked.map(line => "{line[2..9]}") == ["A# (-2)", "D (+2) ", "C# (+1)"]
  })
}

test "a section's name that's in only one file gets a warning" with scenarios {
  with_tool(() => {
    write_file("s", songs_text.replace("Bass", "Basses"))
    expect run_command("strain c s").stderr == """
      reach: warning: no part is sung by 'bass' sections
      reach: warning: no choir has a 'basses' section, which Koit calls for

      """
  })
}

test "a misspelled section gets its warning even if some part is for every section" with scenarios {
  with_tool(() => {
    write_file("c", choirs_text.replace("Kaja,1,Alto", "Kaja,1,Altto"))
    write_file(
      "s",
      """
        {songs_text}
        song: Hümn
        length: 1:00
        tempo: 60
        key: C
        part: Everyone
        sung by: *
        notes: C4:1 r:59
        """,
    )
    expect run_command("plan c s --time 1h").stderr
      == "reach: warning: no part names 'altto' sections, so they only sing parts that are for all\n"
  })
}

test "every command warns of a part that lasts less than half of its song" with scenarios {
  with_tool(() => {
    write_file(
      "c",
      choirs_header + """
        Kaja,1,Soprano,20,C4,D4,F5,A5
        Kaja,,Alto,15,F3,A3,C5,E5
        Kaja,,Tenor,8,B2,D3,F4,A4
        """,
    )
    song = """
      song: Koit
      length: 2:00
      tempo: 60
      key: C
      part: Soprano
        notes: G4:10 r:50
      part: Alto
        notes: E4:30 r:29.5
      part: Tenor
        notes: C4:59.5
      """
    warning = "reach: warning: Koit lasts 2:00, but its part Alto is written out for only 0:59\n"
    write_file("s", song)
    expect run_command("plan c s --time 2m") == CommandResult {
      stdout: """
        The best program has 1 song, and takes 2:00 of 2:00.

        1. Koit in C, 2:00
          43 singers from 1 choir, with a strain of 0
          Soprano: 20, Alto: 15, Tenor: 8
          No choir rests.

        Every choir sings as many songs as it was promised.

        """,
      stderr: warning,
    }

    // Rests that bring the parts to exactly half take away the warning, and change nothing else.
    write_file("half", song.replace(".5", ".5 r:0.5"))
    for command in ["plan c s --time 2m", "parts c s --time 2m", "keys c s", "strain c s"] {
      quiet = run_command(command.replace(" c s", " c half"))
      expect quiet.stderr == ""
      expect run_command(command) == CommandResult { stdout: quiet.stdout, stderr: warning }
    }
  })
}

test "unfinished songs are warned of in the file's order, after the names" with scenarios {
  with_tool(() => {
    title = "Öö".repeat(400)
    write_file(
      "s",
      [
        "song: {title}\nlength: 1440:00\ntempo: 60\nkey: C\npart: Alto\nnotes: C4:43199.999",
        "song: Meri\nlength: 0:01\ntempo: 60\nkey: C\npart: Tenor\nnotes: C4:0.5",
        // Each of these notes is rounded down to 166 ms, so they fall just short of half.
        "song: Koit\nlength: 0:01\ntempo: 120\nkey: C\npart: Bass\nnotes: C3:1/3 C3:1/3 C3:1/3",
      ].join("\n"),
    )
    expect run_command("keys c s").stderr == """
      reach: warning: no choir has a 'tenor' section, which Meri calls for
      reach: warning: {title} lasts 24:00:00, but its part Alto is written out for only 11:59:59
      reach: warning: Koit lasts 0:01, but its part Bass is written out for only 0:00

      """
  })
}

test "keys and strain ignore what's required, but every command refuses a second first"
    with scenarios {
  with_tool(() => {
    koit = song_text("Koit", 60, required: "first")
    for command in ["keys c s", "strain c s"] {
      expect run_with(command, one_soprano_choir, song_text("Meri", 60, required: "last") + koit)
        == run_with(command, one_soprano_choir, song_text("Meri", 60) + song_text("Koit", 60))
    }

    for command in [
      "keys c s",
      "strain c s",
      "plan c s --time 1h",
      "parts c s --time 1h",
      "timetable c s --time 1h --start 9:30",
    ] {
      expect run_with(command, one_soprano_choir, koit + song_text("Meri", 60, required: "first"))
        == CommandResult {
          exit_code: 1,
          stderr: "reach: s, line 9: another song is already first\n",
        }
    }
  })
}

test "the first song opens, the last closes, and the others keep the file's order" with scenarios {
  with_tool(() => {
    five_songs = song_text("Isamaa", 60, required: "last")
      + song_text("Öö", 60)
      + song_text("Tuljak", 60, required: "yes")
      + song_text("Meri", 60)
      + song_text("Koit", 60, required: "first")
    order: List<Text> = ["Koit", "Öö", "Tuljak", "Meri", "Isamaa"]
    plan = run_with("plan c s --time 5m", one_soprano_choir, five_songs).stdout
    for at, title in order { expect plan.contains("\n{at + 1}. {title} in C") }
    parts = run_command("parts c s --time 5m").stdout
    expect parts.lines()[1..].map(row => "{row.cut(',').0}") == order
  })
}

test "required songs displace a better one, and count toward the promises" with scenarios {
  with_tool(() => {
    write_file("c", "{choirs_header}Kaja,2,Soprano,20,C4,D4,F5,A5\nKalev,4,Bass,30,E2,G2,B3,D4\n")
    write_file(
      "s",
      song_text("Isamaa", 180, required: "last", parts: [sopranos("G4:180"), basses("C3:180")])
        + song_text("Meri", 240, required: "no", parts: [sopranos("G4:240"), basses("C3:240")])
        + song_text("Öö", 60, parts: [basses("C3:60")])
        + song_text("Tuljak", 120, required: "yes")
        + song_text("Koit", 120, required: "first", parts: [sopranos("G4:120"), basses("C3:120")]),
    )
    expect run_command("plan c s --time 10m --gap 30s") == CommandResult {
      stdout: """
        The best program has 4 songs, and takes 9:30 of 10:00.

        1. Koit in C, 2:00
          50 singers from 2 choirs, with a strain of 0
          Soprano: 20, Bass: 30
          No choir rests.

        2. Öö in C, 1:00
          30 singers from 1 choir, with a strain of 0
          Bass: 30
          Resting:
            Kaja  no part is for its sections

        3. Tuljak in C, 2:00
          20 singers from 1 choir, with a strain of 0
          Soprano: 20
          Resting:
            Kalev  no part is for its sections

        4. Isamaa in C, 3:00
          50 singers from 2 choirs, with a strain of 0
          Soprano: 20, Bass: 30
          No choir rests.

        Songs left out:
          Meri  no time for it

        Choirs below their promise:
          Kalev  sings 3 of 4 promised  4 songs are within its reach

        """,
    }
  })
}

test "a required song's key is chosen with the rest of the program" with scenarios {
  with_tool(() => {
    write_file("c", "{choirs_header}Kaja,1,Soprano,20,C4,C4,G5,G5\nÕie,1,Soprano,10,D4,D4,Ab5,A5\n")
    write_file(
      "s",
      song_text("Isamaa", 60, required: "last", allowed: "0 +2", parts: [sopranos("C4:30 G5:30")])
        + song_text("Meri", 60, parts: [sopranos("C4:60")]),
    )
    expect run_command("parts c s --time 2m") == CommandResult {
      stdout: """
        song,key,shift,choir,section,singers,part,strain
        Meri,C,0,Kaja,Soprano,20,Soprano,0
        Meri,C,0,Õie,Soprano,10,,
        Isamaa,D,2,Kaja,Soprano,20,,
        Isamaa,D,2,Õie,Soprano,10,Soprano,30000

        """,
    }
  })
}

// Kaja can only sing a `two_key_song` in C, and Õie only in D. `promised` is for Õie.
fn rival_choirs(promised: Int) -> Text {
  "{choirs_header}Kaja,0,Soprano,10,C4,C4,G5,G5\nÕie,{promised},Soprano,40,D4,D4,A5,A5\n"
}

fn two_key_song(title: Str, required: Str) -> Text {
  song_text(title, 180, required, allowed: "C D", parts: [sopranos("C4:90 G5:90")])
}

test "a song that just fits is sung beside a required song in its better key" with scenarios {
  with_tool(() => {
    two_songs = two_key_song("Koit", "first") + song_text("Meri", 60)
    expect run_with("plan c s --time 4m", rival_choirs(promised: 2), two_songs) == CommandResult {
      stdout: """
        The best program has 2 songs, and takes 4:00 of 4:00.

        1. Koit in D (+2), 3:00
          40 singers from 1 choir, with a strain of 0
          Soprano: 40
          Resting:
            Kaja  out of reach for its Soprano

        2. Meri in C, 1:00
          50 singers from 2 choirs, with a strain of 0
          Soprano: 50
          No choir rests.

        Every choir sings as many songs as it was promised.

        """,
    }

    expect run_command("plan c s --time 239s") == CommandResult {
      stdout: """
        The best program has 1 song, and takes 3:00 of 3:59.

        1. Koit in D (+2), 3:00
          40 singers from 1 choir, with a strain of 0
          Soprano: 40
          Resting:
            Kaja  out of reach for its Soprano

        Songs left out:
          Meri  no time for it

        Choirs below their promise:
          Õie  sings 1 of 2 promised  2 songs are within its reach

        """,
    }
  })
}

test "the last minute goes to the better song, though it's after a required one" with scenarios {
  with_tool(() => {
    three_songs = song_text("Öö", 60, parts: [sopranos("A5:60")])
      + two_key_song("Koit", "yes")
      + song_text("Meri", 60)
    expect run_with("parts c s --time 4m", rival_choirs(promised: 2), three_songs)
      == CommandResult {
        stdout: """
          song,key,shift,choir,section,singers,part,strain
          Koit,D,2,Kaja,Soprano,10,,
          Koit,D,2,Õie,Soprano,40,Soprano,0
          Meri,C,0,Kaja,Soprano,10,Soprano,0
          Meri,C,0,Õie,Soprano,40,Soprano,0

          """,
      }
  })
}

test "a song just fits with an interval, and a last song in its better key" with scenarios {
  with_tool(() => {
    command = "timetable c s --time 5m --gap 30s --stretch 3m --interval 1m --start 19:00"
    two_songs = two_key_song("Koit", "last") + song_text("Meri", 60)
    expect run_with(command, rival_choirs(promised: 2), two_songs) == CommandResult {
      stdout: """
        19:00:00  Meri in C
        19:01:00  Interval
        19:02:00  Koit in D (+2)
        19:05:00  End

        """,
    }
  })
}

test "a song just fits between two required songs in their better keys" with scenarios {
  with_tool(() => {
    three_songs =
      two_key_song("Isamaa", "last") + two_key_song("Koit", "first") + song_text("Meri", 60)
    command = "timetable c s --time 8m --gap 30s --start 12:00"
    expect run_with(command, rival_choirs(promised: 3), three_songs) == CommandResult {
      stdout: """
        12:00:00  Koit in D (+2)
        12:03:30  Meri in C
        12:05:00  Isamaa in D (+2)
        12:08:00  End

        """,
    }
  })
}

const planners: List<Text> = ["plan c s", "parts c s", "timetable c s --start 9:30"]

fn refused(lines: [Str]) -> CommandResult {
  CommandResult { exit_code: 3, stderr: lines.map(line => "reach: {line}\n").join("") }
}

test "each required song with no usable key is named, in the file's order" with scenarios {
  with_tool(() => {
    write_file("c", many_altos())
    write_file(
      "s",
      tight_song("Meri", "+24", required: "last")
        + tight_song("Öö", "+24")
        + song_text("Hümn", 60, required: "yes", parts: [altos("E4:60")])
        + tight_song("Koit", "D", required: "first"),
    )

    // The required songs overrun too, but that isn't said.
    for command in planners {
      expect run_command("{command} --time 1s") == refused([
        "Meri is required, but can't be sung: too few voices on a part, in every allowed key",
        "Koit is required, but can't be sung: no key is known to have enough voices",
      ])
    }
  })
}

test "required songs are refused if they overrun by a second" with scenarios {
  with_tool(() => {
    text = song_text("Koit", 120, required: "yes")
      + song_text("Öö", 9)
      + song_text("Meri", 150, required: "first")
    for command in planners {
      expect run_with("{command} --time 299s --gap 30s", one_soprano_choir, text)
        == refused(["the required songs take 5:00, but --time is 4:59"])
      expect run_command("{command} --time 0s")
        == refused(["the required songs take 4:30, but --time is 0:00"])
      expect run_command("{command} --time 300s --gap 30s").exit_code == 0
    }
  })
}

test "an interval takes the place of a gap, and affects which program is best" with scenarios {
  with_tool(() => {
    six_songs = song_text("Kantaat", 301)
      + song_text("Meri", 150)
      + song_text("Öö", 180)
      + song_text("Tuljak", 120)
      + song_text("Koit", 120, required: "first")
      + song_text("Missa", 360, parts: [sopranos("G4:360", needs: 21)])
    options = "--time 9m --gap 30s --stretch 5m --interval 2m"
    expect run_with("plan c s {options}", one_soprano_choir, six_songs) == CommandResult {
      stdout: """
        The best program has 3 songs, and takes 9:00 of 9:00.

        1. Koit in C, 2:00
          20 singers from 1 choir, with a strain of 0
          Soprano: 20
          No choir rests.

        2. Meri in C, 2:30
          20 singers from 1 choir, with a strain of 0
          Soprano: 20
          No choir rests.

        Interval, 2:00

        3. Tuljak in C, 2:00
          20 singers from 1 choir, with a strain of 0
          Soprano: 20
          No choir rests.

        Songs left out:
          Kantaat  longer than a stretch
          Öö       no time for it
          Missa    too few voices on a part, in every allowed key

        Every choir sings as many songs as it was promised.

        """,
    }

    expect run_command("parts c s {options}").stdout.lines()[1..].map(row => "{row.cut(',').0}")
      == ["Koit", "Meri", "Tuljak"]
  })
}

test "required songs are refused if their intervals overrun, or one is longer than a stretch"
    with scenarios {
  with_tool(() => {
    text = song_text("Koit", 120, required: "yes")
      + song_text("Meri", 150, required: "yes")
      + song_text("Tuljak", 120, required: "yes")
    for command in planners {
      options = "--gap 30s --interval 2m --stretch"
      expect run_with("{command} --time 539s {options} 5m", one_soprano_choir, text)
        == refused(["the required songs take 9:00, but --time is 8:59"])
      expect run_command("{command} --time 540s {options} 5m").exit_code == 0
      expect run_command("{command} --time 1h {options} 150s").exit_code == 0
      expect run_command("{command} --time 1h {options} 149s")
        == refused(["Meri is required, but can't be sung: longer than a stretch"])
      expect run_with("{command} --time 1h {options} 0s", one_soprano_choir, text + "needs: 21\n")
        == refused([
          "Koit is required, but can't be sung: longer than a stretch",
          "Meri is required, but can't be sung: longer than a stretch",
          "Tuljak is required, but can't be sung: too few voices on a part, in every allowed key",
        ])
    }
  })
}

test "a stretch and an interval go together, and an interval is at least a gap" with scenarios {
  with_tool(() => {
    for command in planners {
      for (options, message) in [
        ("--stretch 5m", "--stretch and --interval have to be given together"),
        ("--interval 5m", "--stretch and --interval have to be given together"),
        ("--stretch 5m --interval 59s", "--interval can't be shorter than --gap"),
        ("--stretch 300.5s --interval 1m", "whole number of seconds"),
        ("--stretch 5m --interval 60.5s", "whole number of seconds"),
      ] {
        result = run_command("{command} --time 10m --gap 60s {options}")
        expect result.exit_code == 2 and result.stdout == "" and result.stderr.contains(message)
      }

      expect run_command("{command} --time 10m --gap 60s --stretch 5m --interval 60s").exit_code
        == 0
    }
  })
}

test "timetable says when each song and interval starts, past midnight" with scenarios {
  with_tool(() => {
    four_songs = song_text("Isamaa", 150, required: "last")
      + song_text("Meri", 180)
      + song_text("Koit", 180, required: "first", allowed: "+2")
      + song_text("Öö", 180)
    command = "timetable c s --time 1h --gap 60s --stretch 12m --interval 5m --start 23:50"
    expect run_with(command, one_soprano_choir, four_songs) == CommandResult {
      stdout: """
        23:50:00  Koit in D (+2)
        23:54:00  Meri in C
        23:57:00  Interval
        00:02:00  Öö in C
        00:06:00  Isamaa in C
        00:08:30  End

        """,
    }

    // The clock may go round more than once.
    expect run_with(
      "timetable c s --time 99h --gap 49h1s --start 0:00",
      one_soprano_choir,
      song_text("Meri", 60) + song_text("Öö", 61),
    ).stdout == "00:00:00  Meri in C\n01:01:01  Öö in C\n01:02:02  End\n"
  })
}

test "timetable needs a time of day, and an empty program just ends" with scenarios {
  with_tool(() => {
    for (start, end) in [
      ("0:00", "00:00"),
      ("9:30", "09:30"),
      ("09:30", "09:30"),
      ("23:59", "23:59"),
    ] {
      expect run_command("timetable c s --time 0s --start {start}")
        == CommandResult { stdout: "{end}:00  End\n", stderr: no_song_warnings }
    }

    for wrong in [
      "24:00", "9:60", "9:5", "9:030", "009:30", "9:30:00", "930", ":30", "9:", "+9:30", "-0:30",
      "9:+3", "9.30", "9h", "",
    ] {
      result = run_command("timetable c s --time 1h --start={wrong}")
      expect result.exit_code == 2
        and result.stdout == ""
        and result.stderr.contains("from 0:00 to 23:59")
    }

    expect run_command("timetable c s --time 1h").exit_code == 2
    expect run_command("plan c s --time 1h --start 9:30").exit_code == 2
  })
}

test "timetable refuses a required song that has too few voices" with scenarios {
  with_tool(() => {
    text = song_text("Meri", 60)
      + song_text("Koit", 120, required: "first", parts: [sopranos("G4:120", needs: 21)])
    expect run_with("timetable c s --time 1m --start 9:30", one_soprano_choir, text) == refused([
      "Koit is required, but can't be sung: too few voices on a part, in every allowed key",
    ])
  })
}

// `promised` is for Pärnu Meeskoor.
fn five_choirs(promised: Int) -> Text {
  choirs_header + """
    Kaja,1,Soprano,10,C4,C4,G5,G5
    Õie,1,Soprano,40,D4,D4,A5,A5
    Lind,1,Alto,12,G3,G3,D5,D5
    Pärnu Meeskoor,{promised},Bass,20,E2,E2,C4,C4
    Saare,0,Alto,8,G3,G3,D5,D5
    """
}

const songs_to_list = song_text("Koit", 180, required: "first", parts: [sopranos("C4:90 G5:90")])
  + song_text("Meri", 60, parts: [sopranos("G4:60"), altos("E4:60"), basses("C3:60")])
  + song_text("Öö", 60, parts: [altos("E4:60")])
  + song_text("Tuul", 120, parts: [basses("C3:120")])
  + song_text("Kodumaa kellad", 60, parts: [altos("C3:60")])

test "--rows cuts a list, counts the others, and lines up what's shown" with scenarios {
  with_tool(() => {
    expect run_with("plan c s --time 4m --rows 2", five_choirs(promised: 1), songs_to_list)
      == CommandResult {
        stdout: """
          The best program has 2 songs, and takes 4:00 of 4:00.

          1. Koit in C, 3:00
            10 singers from 1 choir, with a strain of 0
            Soprano: 10
            Resting:
              Õie   out of reach for its Soprano
              Lind  no part is for its sections
              and 2 more

          2. Meri in C, 1:00
            90 singers from 5 choirs, with a strain of 0
            Soprano: 50, Alto: 20, Bass: 20
            No choir rests.

          Songs left out:
            Öö    no time for it
            Tuul  no time for it
            and 1 more

          Every choir sings as many songs as it was promised.

          """,
      }
  })
}

test "each list is counted by itself, and one that just fits is whole" with scenarios {
  with_tool(() => {
    expect run_with("plan c s --time 4m --rows 3", five_choirs(promised: 1), songs_to_list)
      == CommandResult {
        stdout: """
          The best program has 2 songs, and takes 4:00 of 4:00.

          1. Koit in C, 3:00
            10 singers from 1 choir, with a strain of 0
            Soprano: 10
            Resting:
              Õie             out of reach for its Soprano
              Lind            no part is for its sections
              Pärnu Meeskoor  no part is for its sections
              and 1 more

          2. Meri in C, 1:00
            90 singers from 5 choirs, with a strain of 0
            Soprano: 50, Alto: 20, Bass: 20
            No choir rests.

          Songs left out:
            Öö              no time for it
            Tuul            no time for it
            Kodumaa kellad  too few voices on a part, in every allowed key

          Every choir sings as many songs as it was promised.

          """,
      }

    expect run_with("plan c s --time 4m --rows 4", five_choirs(promised: 1), songs_to_list)
      == CommandResult {
        stdout: """
          The best program has 2 songs, and takes 4:00 of 4:00.

          1. Koit in C, 3:00
            10 singers from 1 choir, with a strain of 0
            Soprano: 10
            Resting:
              Õie             out of reach for its Soprano
              Lind            no part is for its sections
              Pärnu Meeskoor  no part is for its sections
              Saare           no part is for its sections

          2. Meri in C, 1:00
            90 singers from 5 choirs, with a strain of 0
            Soprano: 50, Alto: 20, Bass: 20
            No choir rests.

          Songs left out:
            Öö              no time for it
            Tuul            no time for it
            Kodumaa kellad  too few voices on a part, in every allowed key

          Every choir sings as many songs as it was promised.

          """,
      }

    expect run_command("plan c s --time 4m --rows {Int.max_value()}")
      == run_command("plan c s --time 4m")
  })
}

test "--rows leaves every song and interval in" with scenarios {
  with_tool(() => {
    command = "plan c s --time 10m --gap 30s --stretch 5m --interval 2m --rows 1"
    expect run_with(command, five_choirs(promised: 3), songs_to_list) == CommandResult {
      stdout: """
        The best program has 4 songs, and takes 10:00 of 10:00.

        1. Koit in C, 3:00
          10 singers from 1 choir, with a strain of 0
          Soprano: 10
          Resting:
            Õie  out of reach for its Soprano
            and 3 more

        2. Meri in C, 1:00
          90 singers from 5 choirs, with a strain of 0
          Soprano: 50, Alto: 20, Bass: 20
          No choir rests.

        Interval, 2:00

        3. Öö in C, 1:00
          20 singers from 2 choirs, with a strain of 0
          Alto: 20
          Resting:
            Kaja  no part is for its sections
            and 2 more

        4. Tuul in C, 2:00
          20 singers from 1 choir, with a strain of 0
          Bass: 20
          Resting:
            Kaja  no part is for its sections
            and 3 more

        Songs left out:
          Kodumaa kellad  too few voices on a part, in every allowed key

        Choirs below their promise:
          Pärnu Meeskoor  sings 2 of 3 promised  2 songs are within its reach

        """,
    }
  })
}

test "the count of the other rows has commas" with scenarios {
  with_tool(() => {
    basses = List.filled_by(1205, at => "Koor {at},0,Bass,5,E2,G2,A3,D4\n").join("")
    write_file("c", "{choirs_header}Kaja,1,Soprano,20,C4,D4,F5,A5\n{basses}")
    write_file("s", song_text("Koit", 60))
    expect run_command("plan c s --time 1m --rows 1").stdout
      .contains("  Resting:\n    Koor 0  no part is for its sections\n    and 1,204 more\n\n")
  })
}

test "--rows still names every choir below its promise, and every key in doubt" with scenarios {
  set_time_limit(120s)
  with_tool(() => {
    write_file("c", many_altos() + "Kaja,1,Bass,5,E2,G2,A3,D4\nÕie,2,Bass,5,E2,G2,A3,D4\n")
    write_file("s", tight_song("Koit", "C") + tight_song("Öö", "D"))
    expect run_command("plan c s --time 2m --rows 1").stdout == """
      The best program that was found has 0 songs, and takes 0:00 of 2:00.

      Songs left out:
        Koit  no key is known to have enough voices
        and 1 more

      Keys that weren't used, though another seating might meet their needs:
        Koit in C
        Öö in D (+2)

      Choirs below their promise:
        Kaja  sings 0 of 1 promised  0 songs are within its reach
        Õie   sings 0 of 2 promised  0 songs are within its reach

      """
  })
}

test "--rows is a whole number from 1, and only plan takes it" with scenarios {
  with_tool(() => {
    for wrong in [
      "plan c s --time 4m --rows 0",
      "plan c s --time 4m --rows -1",
      "plan c s --time 4m --rows 1.5",
      "plan c s --time 4m --rows two",
      "plan c s --time 4m --rows=",
      "plan c s --time 4m --rows",
      "parts c s --time 4m --rows 2",
      "timetable c s --time 4m --start 9:30 --rows 2",
      "keys c s --rows 2",
      "strain c s --rows 2",
    ] {
      result = run_with(wrong, five_choirs(promised: 1), songs_to_list)
      expect result.exit_code == 2 and result.stdout == "" and result.stderr.contains("--rows")
    }

    expect run_command("plan --help").stdout.contains("--rows N")
  })
}

const ten_sopranos = "{choirs_header}Kaja,1,Soprano,10,C4,D4,E5,G5\n"

test "a comment that ends in a lone CR is refused, and doesn't hide a song" with scenarios {
  with_tool(() => {
    koit = song_text("Koit", 60, required: "first").replace("\n", "\r")
    text = "# Laulupidu\r\n\n# Avalaul\r{koit}\n{song_text("Meri", 60)}"
    expect run_with("plan c s --time 5m", ten_sopranos, text)
      == CommandResult { exit_code: 1, stderr: "reach: s, line 3: a CR isn't followed by an LF\n" }
  })
}

test "a number of beats may have a point, but can't end in one" with scenarios {
  with_tool(() => {
    song = "song: Koit\nlength: 1:00\ntempo: 60\nkey: C\npart: Soprano\n  notes: G4:56 |"
    pointed = "# Avalaul\n{song} F5:1.5 F#5:2.0 G5:.5\n".replace("\n", "\r\n")
    expect run_with("strain c s", ten_sopranos, pointed) == CommandResult {
      stdout: "song,key,shift,part,choir,section,strain\nKoit,C,0,Soprano,Kaja,Soprano,14000\n",
    }

    expect run_with("strain c s", ten_sopranos, "{song} F5:2. G4:1\n") == CommandResult {
      exit_code: 1,
      stderr: "reach: s, line 6: '2.' isn't a number of beats, such as 2, 1.5 or 1/3, "
        + "that lasts from 1 ms to a day\n",
    }
  })
}

test "every command warns of sections that sit out a song for a name like theirs" with scenarios {
  with_tool(() => {
    five_sections = choirs_header + """
      Kaja,2,Soprano 1,30,C4,D4,E5,G5
      Kaja,,Soprano 2,30,C4,D4,E5,G5
      Kaja,,Alto,5,F3,A3,C5,E5
      Lind,1,Soprano,12,C4,D4,E5,G5
      Lind,,Alto,8,F3,A3,C5,E5
      """
    two_songs = """
      song: Koit\nlength: 1:00\ntempo: 60\nkey: C
      part: Soprano\nnotes: G4:60\npart: Alto\nnotes: E4:60
      song: Meri\nlength: 1:00\ntempo: 60\nkey: C
      part: Soprano 2\nnotes: G4:60\npart: Soprano 1\nnotes: C5:60
      """
    warnings = """
      reach: warning: Koit calls for 'soprano', but not for 'soprano 1' sections
      reach: warning: Koit calls for 'soprano', but not for 'soprano 2' sections
      reach: warning: Meri calls for 'soprano 2', but not for 'soprano' sections

      """
    expect run_with("plan c s --time 2m", five_sections, two_songs) == CommandResult {
      stdout: """
        The best program has 2 songs, and takes 2:00 of 2:00.

        1. Koit in C, 1:00
          25 singers from 2 choirs, with a strain of 0
          Soprano: 12, Alto: 13
          No choir rests.

        2. Meri in C, 1:00
          60 singers from 1 choir, with a strain of 0
          Soprano 2: 30, Soprano 1: 30
          Resting:
            Lind  no part is for its sections

        Every choir sings as many songs as it was promised.

        """,
      stderr: warnings,
    }

    for command in planners.map(command => "{command} --time 2m") + ["keys c s", "strain c s"] {
      result = run_command(command)
      expect result.exit_code == 0 and result.stderr == warnings
    }
  })
}

test "a choir with a stray space in one row rests as a whole" with scenarios {
  with_tool(() => {
    four_sections = choirs_header + """
      Tartu Koor,1,Soprano,20,C4,D4,E5,F5
      Tartu  Koor,1,Bass,30,D2,F2,B3,E4
      Lind,1,Soprano,12,C4,D4,G5,A5
      Lind,,Bass,8,D2,F2,B3,E4
      """
    song = song_text("Koit", 60, parts: [sopranos("G5:10 G4:50"), basses("C3:60")])
    expect run_with("plan c s --time 1m", four_sections, song) == CommandResult {
      stdout: """
        The best program has 1 song, and takes 1:00 of 1:00.

        1. Koit in C, 1:00
          20 singers from 1 choir, with a strain of 0
          Soprano: 12, Bass: 8
          Resting:
            Tartu Koor  out of reach for its Soprano

        Choirs below their promise:
          Tartu Koor  sings 0 of 1 promised  0 songs are within its reach

        """,
    }
  })
}

test "a doubled or no-break space keeps nobody out of a part" with scenarios {
  with_tool(() => {
    three_sections = choirs_header + """
      Tartu Koor,1,Soprano  1,20,C4,D4,E5,G5
      Tartu\u{a0}Koor,,Bass,30,D2,F2,B3,E4
      Lind,1,Soprano 1,12,C4,D4,E5,G5
      """
    song = """
      song: Koit\nlength: 1:00\ntempo: 60\nkey: C
      part: Melody\nsung by: Soprano\u{a0}1\nnotes: G4:60
      part: Bass\nnotes: C3:60
      """
    expect run_with("plan c s --time 1m", three_sections, song) == CommandResult {
      stdout: """
        The best program has 1 song, and takes 1:00 of 1:00.

        1. Koit in C, 1:00
          62 singers from 2 choirs, with a strain of 0
          Melody: 32, Bass: 30
          No choir rests.

        Every choir sings as many songs as it was promised.

        """,
    }

    // A choir is printed as its first row has it, and a section as its own row does.
    expect run_command("parts c s --time 1m") == CommandResult {
      stdout: """
        song,key,shift,choir,section,singers,part,strain
        Koit,C,0,Tartu Koor,Soprano  1,20,Melody,0
        Koit,C,0,Tartu Koor,Bass,30,Bass,0
        Koit,C,0,Lind,Soprano 1,12,Melody,0

        """,
    }
  })
}

test "timetable and parts warn of each choir that's below its promise" with scenarios {
  with_tool(() => {
    three_choirs = choirs_header + """
      Pärnu Meeskoor,3,Bass,26,D2,F2,B3,E4
      Kaja,2,Soprano,10,C4,D4,E5,G5
      Helin,4,Soprano,15,C4,D4,E5,G5
      """
    two_songs =
      song_text("Koit", 60, parts: [sopranos("G4:60"), basses("C3:60")]) + song_text("Meri", 60)
    expect run_with("timetable c s --time 3m --gap 15s --start 19:00", three_choirs, two_songs)
      == CommandResult {
        stdout: "19:00:00  Koit in C\n19:01:15  Meri in C\n19:02:15  End\n",
        stderr: """
          reach: warning: Pärnu Meeskoor sings 1 of 3 promised
          reach: warning: Helin sings 2 of 4 promised

          """,
      }

    expect run_command("parts c s --time 1m") == CommandResult {
      stdout: """
        song,key,shift,choir,section,singers,part,strain
        Koit,C,0,Pärnu Meeskoor,Bass,26,Bass,0
        Koit,C,0,Kaja,Soprano,10,Soprano,0
        Koit,C,0,Helin,Soprano,15,Soprano,0

        """,
      stderr: """
        reach: warning: Pärnu Meeskoor sings 1 of 3 promised
        reach: warning: Kaja sings 1 of 2 promised
        reach: warning: Helin sings 1 of 4 promised

        """,
    }
  })
}

test "plan, parts and timetable name just the choirs that sing less than promised" (seed: u64)
    with scenarios {
  set_time_limit(120s)
  var rng = random.new(seed), rows: Text = choirs_header, text = ""
  var promises = List<(Text, Int)>()
  for name in rng.sample(["Õie", "Kaja", "Pärnu Meeskoor", "Helin", "Lind"], rng.between(1, 5)) {
    promised = [0, 1, 2, 3, 1000][rng.below(5)]
    voice = ["Soprano", "Alto", "Alto 1"][rng.below(3)]
    promises.push((name, promised))
    rows.add("{name},{promised},{voice},10,C4,D4,E5,{rng.between(77, 81)}\n")
  }

  // Some songs have warnings of their own, for their names or for being unfinished.
  for at in 0..rng.between(1, 4) {
    text.add("song: S{at}\nlength: 1:00\ntempo: 60\nkey: C\npart: Melody\n")
    text.add("sung by: {["Soprano", "Alto", "*"][rng.below(3)]}\n")
    text.add("notes: {rng.between(76, 80)}:1 r:{rng.between(20, 59)}\n")
  }

  options = "--time {rng.below(5)}m"
  with_tool(() => {
    parts = run_with("parts c s {options}", rows, text)
    seats = parts.stdout.lines().filter(row => row.contains(",Melody,"))
    short = promises.filter_map(((name, promised)) => {
      sings = seats.count(row => row.contains(",{name},"))
      if sings < promised { "{name} sings {sings} of {promised} promised" } else { none }
    })

    plan = run_command("plan c s {options}")
    listed = plan.stdout.lines().filter(line => line.ends_with("within its reach"))
    expect listed.map(line => "{line.cut_text("promised").0}promised".words().list().join(" "))
      == short
    expect plan.stderr == run_command("keys c s").stderr

    warnings = plan.stderr + short.map(line => "reach: warning: {line}\n").join("")
    for result in [parts, run_command("timetable c s {options} --start 9:30")] {
      expect result.exit_code == 0 and result.stderr == warnings
    }
  })
}

test "each way to fail has its exit code" with scenarios {
  with_tool(() => {
    expect run_command("strain c c") == CommandResult {
      exit_code: 1,
      stderr: "reach: c, line 1: expected a field, a colon and a value\n",
    }

    expect run_command("strain x s")
      == CommandResult { exit_code: 2, stderr: "reach: \"x\": no such file or folder\n" }
    for wrong in ["strain c", "plan c s", "plan c s --time 1.5s", "keys c s --max-strain -1"] {
      expect run_command(wrong).exit_code == 2
    }

    process = start_command("strain c s")
    process.close_output()
    expect process.wait_for_exit(1m) == 141
  })
}
