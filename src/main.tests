// These tests run the real main on a simulated machine.
import server/scenarios { CommandResult, run_command, start_command, write_file }

const choirs_text = """
  choir,promised,section,singers,lowest,easy_low,easy_high,highest
  Kaja,1,Alto,10,F3,A3,C5,E5
  Kaja,,Bass,5,E2,G2,A3,D4
  Õie,2,Alto,7,G3,A3,A4,C5
  """

const songs_text = """
  song: Koit
  length: 2:00
  tempo: 60
  key: C
  allowed: C D
  part: Alto
  notes: C5:2
  part: Bass
  notes: C3:2
  """

fn with_tool(scene: fn()) {
  scenarios.run(main, autostart: false, files: [("c", choirs_text), ("s", songs_text)], scene)
}

test "strain prints every score" with scenarios {
  expected = """
    song,key,shift,part,choir,section,strain
    Koit,C,0,Alto,Kaja,Alto,0
    Koit,C,0,Alto,Kaja,Bass,out of reach
    Koit,C,0,Alto,Õie,Alto,18000
    Koit,C,0,Bass,Kaja,Alto,out of reach
    Koit,C,0,Bass,Kaja,Bass,0
    Koit,C,0,Bass,Õie,Alto,out of reach
    Koit,D,2,Alto,Kaja,Alto,8000
    Koit,D,2,Alto,Kaja,Bass,out of reach
    Koit,D,2,Alto,Õie,Alto,out of reach
    Koit,D,2,Bass,Kaja,Alto,out of reach
    Koit,D,2,Bass,Kaja,Bass,0
    Koit,D,2,Bass,Õie,Alto,out of reach

    """
  with_tool(() => expect run_command("strain c s") == CommandResult { stdout: expected })
}

test "keys compares a song's keys" with scenarios {
  with_tool(() => {
    expect run_command("keys c s") == CommandResult {
      stdout: """
        Koit, 2:00
          Key     Choirs  Singers  Strain  Alto  Bass
          C            2       22   18000    17     5  best
          D (+2)       1       15    8000    10     5

        """,
    }

    expect run_command("keys c s --max-strain 0").stdout == """
      Koit, 2:00
        Key     Choirs  Singers  Strain  Alto  Bass
        C            1       15       0    10     5  best
        D (+2)       0        0       0     0     0  Alto needs 1

      """
  })
}

test "a section's name that's in only one file gets a warning" with scenarios {
  with_tool(() => {
    write_file("s", songs_text.replace("Bass", "Basses"))
    expect run_command("strain c s").stderr == """
      reach: warning: no part is sung by 'bass' sections
      reach: warning: no choir has a 'basses' section, which Koit calls for

      """
  })
}

test "each way to fail has its exit code" with scenarios {
  with_tool(() => {
    expect run_command("strain c c") == CommandResult {
      exit_code: 1,
      stderr: "reach: c, line 1: expected a field, a colon and a value\n",
    }

    expect run_command("strain x s")
      == CommandResult { exit_code: 2, stderr: "reach: \"x\": no such file or folder\n" }
    expect run_command("strain c").exit_code == 2

    process = start_command("strain c s")
    process.close_output()
    expect process.wait_for_exit(1m) == 141
  })
}
