// When each song and interval of a program starts, by the clock.
import ./program { Program }
import ./songs { Seconds, Song }

const seconds_per_day = 24 * 60 * 60

// A time of day, in minutes after midnight.
pub type Start { minutes: Size }

pub Start is Shown {
  fn text(self) -> Text { "{@minutes / 60}:{(@minutes % 60).zero_pad(2)}" }
}

pub Start is FromText {
  misfit = "must be a time of day from 0:00 to 23:59"

  fn read(text: Str) -> Start? {
    (hours_text, some(minutes_text)) = text.cut(':') else return none
    if hours_text.size > 2 or minutes_text.size != 2 { return none }
    (hours, minutes) = (try hours_text.parse_digits(10), try minutes_text.parse_digits(10))
    if hours < 24 and minutes < 60 { Start { minutes: 60 * hours + minutes } } else { none }
  }
}

fn time_of_day(start: Start, seconds_later: Int) -> Text {
  seconds = (60 * start.minutes + seconds_later) % seconds_per_day
  "{(seconds / 3600).zero_pad(2)}:{(seconds / 60 % 60).zero_pad(2)}:{(seconds % 60).zero_pad(2)}"
}

pub fn text_of(program: Program, songs: [Song], start: Start) -> Text {
  var text = "", last_end = 0
  for at, piece in program.pieces {
    (song, song_start) = (songs[piece.song], program.schedule.starts[at])
    if program.schedule.after_interval[at] {
      text.add("{time_of_day(start, last_end)}  Interval\n")
    }

    text.add("{time_of_day(start, song_start)}  {song.title} in {song.key_label(piece.shift)}\n")
    last_end = song_start + song.seconds
  }

  text + "{time_of_day(start, program.schedule.seconds)}  End\n"
}
