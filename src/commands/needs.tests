// Sharing out the sections to meet the parts' needs, and the keys that are left in doubt.
import server/scenarios { CommandResult, run_command, write_file }
import ../main { run_with, with_tool }
import ./texts { altos, choirs_header, many_altos, part_text, song_text, tight_song }

test "a song is sung if two sections only have to change places" with scenarios {
  with_tool(() => {
    write_file(
      "c",
      """
        choir,promised,section,singers,lowest,easy_low,easy_high,highest
        Kaja,1,Alto,30,F3,A3,C5,E5
        Õie,1,Alto,20,F3,A3,C5,E5
        Leelo,1,Alto,20,F3,A3,C5,E5
        """,
    )
    write_file(
      "s",
      """
        song: Koit
        length: 2:00
        tempo: 60
        key: C
        part: Alto 1
        sung by: Alto
        needs: 35
        notes: E4:2
        part: Alto 2
        sung by: Alto
        needs: 25
        notes: C4:2
        """,
    )
    expect run_command("plan c s --time 2m").stdout == """
      The best program has 1 song, and takes 2:00 of 2:00.

      1. Koit in C, 2:00
        70 singers from 3 choirs, with a strain of 0
        Alto 1: 40, Alto 2: 30
        No choir rests.

      Every choir sings as many songs as it was promised.

      """
  })
}

test "a song is sung if its altos and its tenors each have to change places" with scenarios {
  with_tool(() => {
    write_file(
      "c",
      choirs_header + """
        Kaja,1,Alto,30,F3,A3,C5,E5
        Kaja,,Tenor,30,B2,D3,F4,A4
        Õie,1,Alto,20,F3,A3,C5,E5
        Õie,,Tenor,20,B2,D3,F4,A4
        Leelo,1,Alto,20,F3,A3,C5,E5
        Leelo,,Tenor,20,B2,D3,F4,A4
        """,
    )
    write_file(
      "s",
      """
        song: Koit\nlength: 2:00\ntempo: 60\nkey: C
        part: Alto 1\nsung by: Alto\nneeds: 35\nnotes: E4:120
        part: Alto 2\nsung by: Alto\nneeds: 25\nnotes: C4:120
        part: Tenor 1\nsung by: Tenor\nneeds: 35\nnotes: G3:120
        part: Tenor 2\nsung by: Tenor\nneeds: 25\nnotes: E3:120
        """,
    )
    expect run_command("plan c s --time 2m") == CommandResult {
      stdout: """
        The best program has 1 song, and takes 2:00 of 2:00.

        1. Koit in C, 2:00
          140 singers from 3 choirs, with a strain of 0
          Alto 1: 40, Alto 2: 30, Tenor 1: 40, Tenor 2: 30
          No choir rests.

        Every choir sings as many songs as it was promised.

        """,
    }
  })
}

test "parts for every section are evened out, and a key is short if one gets nobody"
    with scenarios {
  with_tool(() => {
    three_choirs = choirs_header + """
      Kaja,1,Soprano,12,C4,C4,G5,G5
      Kaja,,Alto,30,G3,G3,G5,G5
      Lind,1,Treble,9,C4,C4,G5,G5
      Õie,1,Soprano,20,C4,C4,G5,G5
      """
    parts = [
      part_text("I", "E4:30", sung_by: "*"),
      part_text("II", "G4:30", sung_by: "*"),
      part_text("III", "G5:30", sung_by: "*"),
    ]
    canon = song_text("Kaanon", 30, allowed: "C D", parts: parts)
    expect run_with("keys c s", three_choirs, canon) == CommandResult {
      stdout: """
        Kaanon, 0:30
          Key     Choirs  Singers  Strain   I  II  III
          C            3       71       0  30  20   21  best
          D (+2)       3       71       0  39  32    0  III needs 1

        """,
    }
  })
}

test "a song that's short of voices is in nobody's reach, but one that's too long is"
    with scenarios {
  with_tool(() => {
    two_choirs = "{choirs_header}Kaja,3,Alto,12,F3,A3,C5,E5\nLind,3,Alto,8,G3,A3,B4,E5\n"

    // Koit takes Kaja just to the limit of strain, and Öö takes it a millisecond further.
    four_songs = song_text("Koit", 20, parts: [altos("D5:10 G4:10")])
      + song_text("Meri", 30, parts: [part_text("Alto", "G4:30", needs: 21)])
      + song_text("Kantaat", 120, parts: [altos("G4:120")])
      + song_text("Öö", 20, parts: [altos("D5:10.001 G4:9")])
    command = "plan c s --time 1m --max-strain 40000"
    expect run_with(command, two_choirs, four_songs) == CommandResult {
      stdout: """
        The best program has 1 song, and takes 0:20 of 1:00.

        1. Koit in C, 0:20
          12 singers from 1 choir, with a strain of 40000
          Alto: 12
          Resting:
            Lind  too much strain for its Alto

        Songs left out:
          Meri     too few voices on a part, in every allowed key
          Kantaat  no time for it
          Öö       too few voices on a part, in every allowed key

        Choirs below their promise:
          Kaja  sings 1 of 3 promised  2 songs are within its reach
          Lind  sings 0 of 3 promised  1 song is within its reach

        """,
    }
  })
}

test "a key that the search can't settle is said to be in doubt" with scenarios {
  with_tool(() => {
    song = tight_song("Koit", "C +12")
    write_file("c", many_altos())
    write_file("s", song)
    expect run_command("plan c s --time 2m").stdout == """
      The best program that was found has 0 songs, and takes 0:00 of 2:00.

      Songs left out:
        Koit  no key is known to have enough voices

      Keys that weren't used, though another seating might meet their needs:
        Koit in C

      Every choir sings as many songs as it was promised.

      """

    keys = run_command("keys c s").stdout.lines().map(line => "{line}")
    expect keys[2].ends_with(" needs 401, which another seating might meet")
    expect keys[3].ends_with("  Alto 1 needs 401")

    // A part that nobody can sing settles it.
    write_file("s", song + part_text("Low", "C2:1", sung_by: "Alto"))
    settled = run_command("plan c s --time 2m").stdout
    expect settled.starts_with("The best program has 0 songs")
    expect settled.contains("Koit  too few voices on a part, in every allowed key\n\nEvery choir")
  })
}

test "a key is still said to be in doubt with an ordinary song before or after it" with scenarios {
  song = tight_song("Koit", "D")
  ordinary = song_text("Hümn", 60, parts: [altos("E4:60")])
  both = each(ordinary + song, song + ordinary)
  with_tool(() => {
    write_file("c", many_altos())
    write_file("s", both)
    expect run_command("plan c s --time 5m") == CommandResult {
      stdout: """
        The best program that was found has 1 song, and takes 1:00 of 5:00.

        1. Hümn in C, 1:00
          2,131 singers from 101 choirs, with a strain of 0
          Alto: 2131
          No choir rests.

        Songs left out:
          Koit  no key is known to have enough voices

        Keys that weren't used, though another seating might meet their needs:
          Koit in D (+2)

        Every choir sings as many songs as it was promised.

        """,
    }
  })
}

test "each doubt is given for its own song and key, even if another key can be sung"
    with scenarios {
  set_time_limit(120s)
  with_tool(() => {
    // This choir settles the written key, and reaches no other. Nobody reaches two octaves away.
    write_file("c", many_altos() + "Suur,0,Alto,500,A4,A4,A4,A4\n")
    write_file(
      "s",
      song_text("Hümn", 60, parts: [altos("E4:60")])
        + tight_song("Meri", "+24")
        + tight_song("Koit", "-24 A# D")
        + tight_song("Öö", "C C#"),
    )
    doubts = """
      Keys that weren't used, though another seating might meet their needs:
        Koit in A# (-2), D (+2)
        Öö in C# (+1)
      """
    expect run_command("plan c s --time 1m").stdout.contains("""
      Songs left out:
        Meri  too few voices on a part, in every allowed key
        Koit  no key is known to have enough voices
        Öö    no time for it

      {doubts}

      Every choir
      """)

    longer = run_command("plan c s --time 3m").stdout
    expect longer.contains("\n2. Öö in C, 2:00\n") and longer.contains("\n\n{doubts}\n\n")

    keys = run_command("keys c s").stdout
    marked = keys.lines().filter(line => line.ends_with("might meet"))
    expect marked.map(line => "{line[2..9]}") == ["A# (-2)", "D (+2) ", "C# (+1)"]
  })
}
