// Where the intervals go in a running order, and when each song starts. Times are in seconds.
import ./songs { Seconds }

// The longest that songs and their gaps may run without an interval, and how long an interval is.
pub data Breaks { stretch: Size, interval: Size }

// The time that a program may take, and the pause between one song and the next.
pub data Timing { limit: Size, gap: Size, breaks: Breaks? = none }
  where (breaks?.interval else gap) >= gap

pub fn Timing.is_over_a_stretch(self, seconds: Seconds) -> Bool {
  @breaks is some(breaks) and seconds > breaks.stretch
}

pub data Schedule {
  // For each song, whether an interval comes before it, in place of a gap.
  after_interval: List<Bool>,
  starts: List<Int>,
  seconds: Int,
}

// The songs, their intervals and a gap at each other change of song.
pub spec fn running_time(lengths: [Seconds], marks: [Bool], timing: Timing) -> Int {
  intervals = marks.count(is_marked => is_marked)
  lengths.sum()
    + intervals * (timing.breaks?.interval else timing.gap)
    + (max(lengths.size - 1, 0) - intervals) * timing.gap
}

// Marks the songs that follow an interval, if each comes only when the next song would take the
// stretch past `longest`. No other way has fewer intervals, or has one later.
fn latest_intervals(lengths: [Seconds], gap: Size, longest: Int) -> List<Bool> {
  var marks = List<Bool>(), stretch = 0
  for at, length in lengths {
    is_due = at > 0 and stretch + gap + length > longest
    stretch = if at == 0 or is_due { length } else { stretch + gap + length }
    marks.push(is_due)
  }

  marks
}

// Looks for the shortest limit on a stretch that needs no more intervals than `stretch` does.
fn even_intervals(lengths: [Seconds], gap: Size, stretch: Size) -> List<Bool> {
  var best = latest_intervals(lengths, gap, stretch)
  fewest = best.count(is_marked => is_marked)
  var low: Int = lengths.max() else 0, high: Int = stretch
  while low < high {
    middle = low + (high - low) / 2
    marks = latest_intervals(lengths, gap, middle)
    if marks.count(is_marked => is_marked) <= fewest {
      (best, high) = (marks, middle)
    } else {
      low = middle + 1
    }
  }

  best
}

// Takes the songs' lengths in their running order.
pub fn Schedule.of(lengths: [Seconds], timing: Timing) -> Schedule {
  require every length in lengths { not timing.is_over_a_stretch(length) }
  claim result.seconds == running_time(lengths, result.after_interval, timing)

  (after_interval, interval) = match timing.breaks {
    some(breaks) => (even_intervals(lengths, timing.gap, breaks.stretch), breaks.interval)
    none => (List.filled(lengths.size, false), timing.gap)
  }

  var starts = List<Int>(), seconds = 0
  for at, length in lengths {
    if at > 0 {
      seconds += if after_interval[at] { interval } else { timing.gap }
    }

    starts.push(seconds)
    seconds += length
  }

  Schedule { after_interval, starts, seconds }
}
