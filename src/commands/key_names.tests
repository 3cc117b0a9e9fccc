// How each command spells a key.
import server/scenarios { CommandResult }
import ../main { run_with, with_tool }
import ./texts { one_soprano_choir, song_text, sopranos }

test "keys keeps the committee's spelling, in any octave" with scenarios {
  with_tool(() => {
    song = song_text("Koit", 30, key: "Gb", allowed: "+12 C# 0 +2", parts: [sopranos("Gb4:30")])
    expect run_with("keys c s", one_soprano_choir, song) == CommandResult {
      stdout: """
        Koit, 0:30
          Key       Choirs  Singers  Strain  Soprano
          C# (-5)        1       20   30000       20
          Gb             1       20       0       20  best
          Ab (+2)        1       20       0       20
          Gb (+12)       1       20   30000       20

        """,
    }
  })
}

test "plan spells each song's key in that song's own way" with scenarios {
  with_tool(() => {
    three_songs = song_text("Öö", 30, key: "D#m", parts: [sopranos("D#4:30")])
      + song_text("Koit", 30, key: "F#", allowed: "0 Gb F#", parts: [sopranos("F#4:30")])
      + song_text("Meri", 30, key: "E", allowed: "+2", parts: [sopranos("E4:30")])
    expect run_with("plan c s --time 2m", one_soprano_choir, three_songs) == CommandResult {
      stdout: """
        The best program has 3 songs, and takes 1:30 of 2:00.

        1. Öö in D#m, 0:30
          20 singers from 1 choir, with a strain of 0
          Soprano: 20
          No choir rests.

        2. Koit in Gb, 0:30
          20 singers from 1 choir, with a strain of 0
          Soprano: 20
          No choir rests.

        3. Meri in F# (+2), 0:30
          20 singers from 1 choir, with a strain of 0
          Soprano: 20
          No choir rests.

        Every choir sings as many songs as it was promised.

        """,
    }
  })
}

test "parts and strain keep the committee's spelling too" with scenarios {
  with_tool(() => {
    major = song_text("Koit", 30, key: "C", allowed: "C C#", parts: [sopranos("C4:30")])
    expect run_with("parts c s --time 1m", one_soprano_choir, major) == CommandResult {
      stdout: """
        song,key,shift,choir,section,singers,part,strain
        Koit,C#,1,Kaja,Soprano,20,Soprano,30000

        """,
    }

    minor = song_text("Öö", 30, key: "Gm", allowed: "0 Abm +13", parts: [sopranos("G4:30")])
    expect run_with("strain c s", one_soprano_choir, minor) == CommandResult {
      stdout: """
        song,key,shift,part,choir,section,strain
        Öö,Gm,0,Soprano,Kaja,Soprano,0
        Öö,Abm,1,Soprano,Kaja,Soprano,0
        Öö,Abm,13,Soprano,Kaja,Soprano,270000

        """,
    }
  })
}
