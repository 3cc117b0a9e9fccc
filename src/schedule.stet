// Where the intervals go in a running order, and when each song starts. Times are in seconds.
import ./songs { Seconds }

// The longest that songs and their gaps may run without an interval, and how long an interval is.
pub data Breaks { stretch: Size, interval: Size }

// The time that a program may take, and the pause between one song and the next.
pub data Timing { limit: Size, gap: Size, breaks: Breaks? = none }
  where (breaks?.interval else gap) >= gap

pub fn Timing.is_over_a_stretch(self, seconds: Seconds) -> Bool {
  @breaks is some(breaks) and seconds > breaks.stretch
}

pub data Schedule {
  // For each song, whether an interval comes before it, in place of a gap.
  after_interval: List<Bool>,
  starts: List<Int>,
  seconds: Int,
}

// In the rules that follow, `marks` says for each song whether an interval comes before it.
pub spec fn interval_count(marks: [Bool]) -> Int { marks.count(is_marked => is_marked) }

// The songs, their intervals and a gap at each other change of song.
pub spec fn running_time(lengths: [Seconds], intervals: Int, timing: Timing) -> Int {
  lengths.sum()
    + intervals * (timing.breaks?.interval else timing.gap)
    + (max(lengths.size - 1, 0) - intervals) * timing.gap
}

// How long the stretch has run when the last song that `marks` covers is over.
pub spec fn last_stretch(lengths: [Seconds], marks: [Bool], gap: Size) -> Int {
  claim result >= 0

  if marks.is_empty() { return 0 }
  last = marks.size - 1
  before = if last == 0 or marks[last] {
    0
  } else {
    last_stretch(lengths, marks[..last], gap) + gap
  }

  before + (lengths.get(last) else 0)
}

pub spec fn longest_stretch(lengths: [Seconds], marks: [Bool], gap: Size) -> Int {
  claim result >= 0
  claim every at in 0..min(marks.size, lengths.size) { lengths[at] <= result }

  if marks.is_empty() { return 0 }
  max(longest_stretch(lengths, marks[..marks.size - 1], gap), last_stretch(lengths, marks, gap))
}

// Intervals only come between songs, and no stretch passes the limit.
pub spec fn keeps_within(lengths: [Seconds], marks: [Bool], gap: Size, stretch: Int) -> Bool {
  marks.size == lengths.size
    and marks.first() != true
    and longest_stretch(lengths, marks, gap) <= stretch
}

// Where the two ways first differ, it's the other that has an interval.
pub spec fn is_as_late(marks: [Bool], other: [Bool]) -> Bool {
  every at in 0..min(marks.size, other.size) {
    if marks[..at] == other[..at] and marks[at] { other[at] }
  }
}

// The fewest intervals win, then the shortest longest stretch, and then the latest intervals.
pub spec fn is_as_good(lengths: [Seconds], marks: [Bool], other: [Bool], gap: Size) -> Bool {
  (longest, other_longest) =
    (longest_stretch(lengths, marks, gap), longest_stretch(lengths, other, gap))
  if interval_count(marks) != interval_count(other) {
    interval_count(marks) < interval_count(other)
  } else if longest != other_longest {
    longest < other_longest
  } else {
    is_as_late(marks, other)
  }
}

pub spec fn is_best_placing(lengths: [Seconds], marks: [Bool], gap: Size, stretch: Int) -> Bool {
  opaque

  claim if result { keeps_within(lengths, marks, gap, stretch) }

  keeps_within(lengths, marks, gap, stretch) and every other: List<Bool> {
    if keeps_within(lengths, other, gap, stretch) { is_as_good(lengths, marks, other, gap) }
  }
}

// Each song starts a gap or an interval after the one before it ends.
pub spec fn are_starts(starts: [Int], lengths: [Seconds], marks: [Bool], timing: Timing) -> Bool {
  starts.size <= min(lengths.size, marks.size)
    and (starts.first() else 0) == 0
    and every at in 1..starts.size {
      pause = if marks[at] { timing.breaks?.interval else timing.gap } else { timing.gap }
      starts[at] == starts[at - 1] + lengths[at - 1] + pause
    }
}

// The intervals are in their best places, and the times add up.
pub spec fn Schedule.is_right(self, lengths: [Seconds], timing: Timing) -> Bool {
  @after_interval.size == lengths.size
    and @starts.size == lengths.size
    and (match timing.breaks {
      some(breaks) => is_best_placing(lengths, @after_interval, timing.gap, breaks.stretch)
      none => not @after_interval.has(true)
    })
    and are_starts(@starts, lengths, @after_interval, timing)
    and @seconds == (@starts.last() else 0) + (lengths.last() else 0)
    and @seconds == running_time(lengths, interval_count(@after_interval), timing)
}

// Each interval comes just when the next song would take the stretch past `longest`.
spec fn are_last_minute(lengths: [Seconds], marks: [Bool], gap: Size, longest: Int) -> Bool {
  marks.size <= lengths.size and every at, is_marked in marks {
    is_marked == (at > 0 and last_stretch(lengths, marks[..at], gap) + gap + lengths[at] > longest)
  }
}

// After any number of songs, putting intervals off has taken no more of them than another way.
proof fn last_minute_stays_ahead(
  lengths: [Seconds],
  marks: [Bool],
  other: [Bool],
  gap: Size,
  longest: Int,
) {
  require marks.size == other.size, are_last_minute(lengths, marks, gap, longest)
  require longest_stretch(lengths, other, gap) <= longest
  claim interval_count(marks) <= interval_count(other)
  claim if interval_count(marks) == interval_count(other) {
    last_stretch(lengths, marks, gap) <= last_stretch(lengths, other, gap)
  }

  claim is_as_late(marks, other)

  if marks.size > 0 {
    last = marks.size - 1
    last_minute_stays_ahead(lengths, marks[..last], other[..last], gap, longest)
  }
}

fn latest_intervals(lengths: [Seconds], gap: Size, longest: Int) -> List<Bool> {
  proved require longest >= 0 and every length in lengths { length <= longest }
  claim keeps_within(lengths, result, gap, longest)
  claim every other: List<Bool> {
    if keeps_within(lengths, other, gap, longest) {
      interval_count(result) <= interval_count(other) and is_as_late(result, other)
    }
  } by {
    if keeps_within(lengths, other, gap, longest) {
      last_minute_stays_ahead(lengths, result, other, gap, longest)
    }
  }

  var marks = List<Bool>(), stretch = 0
  for at, length in lengths {
    invariant marks.size == at and stretch == last_stretch(lengths, marks, gap)

    is_due = at > 0 and stretch + gap + length > longest
    stretch = if at == 0 or is_due { length } else { stretch + gap + length }
    marks.push(is_due)
  }

  marks
}

// Looks for the shortest limit on a stretch that needs no more intervals than `stretch` does.
fn even_intervals(lengths: [Seconds], gap: Size, stretch: Size) -> List<Bool> {
  proved require every length in lengths { length <= stretch }
  claim is_best_placing(lengths, result, gap, stretch)

  var best = latest_intervals(lengths, gap, stretch)
  fewest = best.count(is_marked => is_marked)
  var low: Int = lengths.max() else 0, high: Int = stretch
  while low < high {
    invariant 0 <= low <= high <= stretch and every length in lengths { length <= low }
    invariant keeps_within(lengths, best, gap, high) and interval_count(best) <= fewest
    invariant every other: List<Bool> {
      if keeps_within(lengths, other, gap, high) { is_as_late(best, other) }
    }

    invariant every other: List<Bool> {
      if keeps_within(lengths, other, gap, low - 1) { interval_count(other) > fewest }
    }

    middle = low + (high - low) / 2
    marks = latest_intervals(lengths, gap, middle)
    if marks.count(is_marked => is_marked) <= fewest {
      (best, high) = (marks, middle)
    } else {
      low = middle + 1
    }
  }

  best
}

// Takes the songs' lengths in their running order.
pub fn Schedule.of(lengths: [Seconds], timing: Timing) -> Schedule {
  proved require every length in lengths { not timing.is_over_a_stretch(length) }
  claim result.is_right(lengths, timing)

  (after_interval, interval) = match timing.breaks {
    some(breaks) => (even_intervals(lengths, timing.gap, breaks.stretch), breaks.interval)
    none => (List.filled(lengths.size, false), timing.gap)
  }

  var starts = List<Int>(), seconds = 0
  for at, length in lengths {
    invariant starts.size == at and are_starts(starts, lengths, after_interval, timing)
    invariant seconds == if at == 0 { 0 } else { starts[at - 1] + lengths[at - 1] }
    invariant seconds == running_time(lengths[..at], interval_count(after_interval[..at]), timing)

    if at > 0 {
      seconds += if after_interval[at] { interval } else { timing.gap }
    }

    starts.push(seconds)
    seconds += length
  }

  Schedule { after_interval, starts, seconds }
}
