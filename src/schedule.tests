import random

fn songs_after_intervals(lengths: [Seconds], gap: Size, stretch: Size) -> List<Int> {
  timing = Timing { limit: 0, gap, breaks: Breaks { stretch, interval: 900 } }
  marks = Schedule.of(lengths, timing).after_interval
  List.filled_by(marks.size, at => at).filter(at => marks[at])
}

test "a stretch has the gaps between its songs, and may last just as long as the limit" {
  expect songs_after_intervals([120, 150], gap: 30, stretch: 300) == []
  expect songs_after_intervals([120, 150], gap: 30, stretch: 299) == [1]
  expect songs_after_intervals([], gap: 30, stretch: 0) == []
}

test "stretches are as even as can be, and then intervals are as late" {
  expect songs_after_intervals([3, 3, 3, 3], gap: 0, stretch: 9) == [2]
  expect songs_after_intervals([3, 3, 3], gap: 0, stretch: 8) == [2]
  expect songs_after_intervals([9, 1, 1, 1, 1, 9], gap: 0, stretch: 12) == [3]
  expect songs_after_intervals([9, 1, 1, 8, 1, 1], gap: 0, stretch: 9) == [1, 3, 5]
}

// Tries every way to place intervals. The least rank has the fewest, then the shortest longest
// stretch, and then the latest intervals.
fn plain_schedule(lengths: [Seconds], gap: Int, breaks: Breaks) -> Schedule {
  var ways = List<((Int, Int, List<Int>), Schedule)>()
  for way in 0..1 << max(lengths.size - 1, 0) {
    var schedule = Schedule { after_interval: [], starts: [], seconds: 0 }
    var stretch_start = 0, longest = 0, earliness = List<Int>()
    for at, length in lengths {
      is_marked = at > 0 and (way >> (at - 1)) & 1 == 1
      if is_marked {
        schedule.seconds += breaks.interval
        stretch_start = schedule.seconds
        earliness.push(-at)
      } else if at > 0 {
        schedule.seconds += gap
      }

      schedule.after_interval.push(is_marked)
      schedule.starts.push(schedule.seconds)
      schedule.seconds += length
      longest = max(longest, schedule.seconds - stretch_start)
    }

    if longest <= breaks.stretch { ways.push(((earliness.size, longest, earliness), schedule)) }
  }

  (ways.min_by(way => way.0) else panic("each song fits in a stretch")).1
}

test "a schedule is the best of every way to place the intervals" (seed: u64) {
  var rng = random.new(seed), lengths = List<Seconds>()
  (longest, gap) = (rng.between(1, 9), rng.below(3))
  for _ in 0..rng.below(9) { lengths.push(rng.between(1, longest)) }
  breaks = Breaks { stretch: longest + rng.below(20), interval: gap + rng.below(3) }
  expect Schedule.of(lengths, Timing { limit: 0, gap, breaks })
    == plain_schedule(lengths, gap, breaks)
  expect Schedule.of(lengths, Timing { limit: 0, gap })
    == plain_schedule(lengths, gap, Breaks { ..breaks, stretch: 1000 })
}
