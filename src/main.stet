// reach COMMAND CHOIRS SONGS
//
// Reads the command line and the committee's two files, and prints what the command asks for.
import cli
import io
import system
import ./choirs
import ./festival { Festival }
import ./input { Mistake }
import ./parallel_read
import ./program { Program }
import ./report
import ./schedule { Breaks, Timing }
import ./sheets
import ./song_file
import ./survey { Shortlist }
import ./timetable { Start }

// Checks every song in every allowed key against every choir's voices.
type Command =
  | plan(choirs: cli.File, songs: cli.File, Plan, Lists)  // recommend keys and a program
  | parts(choirs: cli.File, songs: cli.File, Plan)  // print who sings what in it, as CSV
  | timetable(choirs: cli.File, songs: cli.File, Plan, Timetable)  // print when each song starts
  | keys(choirs: cli.File, songs: cli.File, Keys)  // compare each song's keys
  | strain(choirs: cli.File, songs: cli.File)  // print every strain score, as CSV

// This is as much as 30 seconds of singing two semitones outside the easy range.
const default_max_strain = 120_000

type Span = Duration
  where it >= 0s and it.micros() % 1_000_000 == 0, "must be a whole number of seconds"

data Plan {
  time: Span,                             // the program's time limit, such as 90m or 2h30m
  gap: Span = 0s,                         // the pause between songs
  stretch: Span?,                         // the longest that songs may run with no interval
  interval: Span?,                        // how long an interval lasts
  max_strain: Size = default_max_strain,  // the most that a song may ask of a section
}
  where (stretch is none) == (interval is none),
    "--stretch and --interval have to be given together",
    (interval else gap) >= gap, "--interval can't be shorter than --gap"

fn Plan.breaks(self) -> Breaks? {
  Breaks { stretch: (try @stretch).seconds(), interval: (try @interval).seconds() }
}

fn Plan.timing(self) -> Timing {
  Timing { limit: @time.seconds(), gap: @gap.seconds(), breaks: @breaks() }
}

data Lists {
  rows: report.RowLimit?,  // show only the first N in each list of resting choirs or songs left out
}

data Timetable {
  start: Start,  // the time of day that it begins, such as 9:30
}

data Keys {
  max_strain: Size = default_max_strain,  // the most that a song may ask of a section
}

Command is cli.Cli
Plan is cli.Cli
Lists is cli.Cli
Timetable is cli.Cli { start as "--start H:MM" }
Keys is cli.Cli

data Stop { exit_code: u8, message: Text }
data NoProgram { reasons: List<Text> }

fn read_file<T: Owned>(file: cli.File, parse: fn(Str) -> T fails Mistake) -> T {
  text = io.read_text(file.path()) catch e { fail Stop { exit_code: 2, message: "{e}" } }
  parse(text) catch e {
    fail Stop { exit_code: 1, message: "{file.text()}, line {e.line}: {e.message}" }
  }
}

// There can be thousands, so they're written at once. No name in them has a control character.
fn warn(warnings: [Text]) {
  if warnings.is_empty() { return }
  io.print_error(warnings.map(warning => "reach: warning: {warning}").join("\n"))
}

fn read_festival(choirs_file: cli.File, songs_file: cli.File) -> Festival {
  festival = parallel_read.read_festival(choirs_file.path(), songs_file.path()) else Festival {
    roster: read_file(choirs_file, text => choirs.parse(text)),
    songs: read_file(songs_file, text => song_file.parse(text)),
  }

  warn(festival.warnings())
  festival
}

// A program, and what it was chosen from.
data Planned { festival: Festival, shortlist: Shortlist, program: Program }

fn read_and_plan(choirs_file: cli.File, songs_file: cli.File, options: Plan) -> Planned {
  claim if succeeds {
    result.program.is_right(result.festival, options.timing(), options.max_strain)
  }

  festival = read_festival(choirs_file, songs_file)
  shortlist = survey.shortlist(festival, options.max_strain)
  chosen = program.plan(festival, shortlist, options.timing(), options.max_strain) catch refusal {
    fail NoProgram { reasons: report.refusal_lines(refusal, festival.songs, options.timing()) }
  }

  Planned { festival, shortlist, program: chosen }
}

fn Planned.warn_of_shortfalls(self) { warn(report.shortfall_lines(@program, @festival.roster)) }

fn run(command: Command) {
  match command {
    :plan(choirs_file, songs_file, options, lists) => {
      planned = read_and_plan(choirs_file, songs_file, options)
      io.with_stdout(
        add => report.write_plan(
          planned.festival,
          planned.shortlist,
          planned.program,
          options.timing(),
          options.max_strain,
          lists.rows,
          add,
        )
      )
    }
    :parts(choirs_file, songs_file, options) => {
      planned = read_and_plan(choirs_file, songs_file, options)
      planned.warn_of_shortfalls()
      io.with_stdout(
        add => sheets.write_parts(planned.festival, planned.program, options.max_strain, add)
      )
    }
    :timetable(choirs_file, songs_file, options, when) => {
      planned = read_and_plan(choirs_file, songs_file, options)
      planned.warn_of_shortfalls()
      io.with_stdout(
        add => add(timetable.text_of(planned.program, planned.festival.songs, when.start))
      )
    }
    :keys(choirs_file, songs_file, options) => {
      festival = read_festival(choirs_file, songs_file)
      io.with_stdout(add => report.write_keys(festival, options.max_strain, add))
    }
    :strain(choirs_file, songs_file) => {
      festival = read_festival(choirs_file, songs_file)
      io.with_stdout(add => sheets.write_strains(festival, add))
    }
  }
}

fn main() -> u8 {
  command = cli.read<Command>("reach") catch e { return cli.report(e) }
  run(command) catch failure {
    return match failure {
      Stop(stop) => io.report(stop.exit_code, "reach: {system.unquoted_line(stop.message)}")
      NoProgram(refused) => {
        for reason in refused.reasons { Log.line("reach: {system.unquoted_line(reason)}") }
        3
      }
      io.Error(e) => io.report(101, "reach: the output is incomplete: {e}")
    }
  }

  0
}
