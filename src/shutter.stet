// Decides when the GIF's pictures are taken. A lighter GIF has some of the full one's pictures:
// the regular ones, and an extra one for each marked frame that those would miss.
import ./clip { Rest }
import ./show { Hold }

// The full GIF's pictures are this far apart. Browsers slow down one that's any quicker.
pub const picture_time = 20ms
pub const full_rate = 50

// A picture can always be taken during a hold.
claim every hold: Hold { hold >= picture_time }

// Regular pictures a second.
pub type PictureRate = Int where it is 1 | 2 | 5 | 10 | 25 | 50

pub fn interval(rate: PictureRate) -> Duration { 1s / rate }

spec fn is_regular(rate: Int, time: Duration) -> Bool { time.micros() * rate % 1_000_000 == 0 }

// Returns the time of the last picture before `from`, and then of each that's in `from..to`.
// `rests` has to go back an interval before `from`.
pub fn times(rate: PictureRate, rests: [Rest], from: Duration, to: Duration) -> List<Duration> {
  require 0s < from <= to
  claim every time: Duration {
    if from <= time < to and is_regular(rate, time) { result[1..].has(time) }
  }

  claim every rest in rests {
    if extra_time(rate, rest) is some(time) and from <= time < to { result[1..].has(time) }
  }

  claim result.is_sorted() and result[0] < from
  claim every time in result[1..] {
    from <= time < to
      and (is_regular(rate, time) or any rest in rests { extra_time(rate, rest) == time })
  }

  extras = rests.filter_map(rest => extra_time(rate, rest)).filter(time => time < to)
  var all = regular_times(rate, from - interval(rate), to) + extras
  all.sort()
  all.split_off(all.partition_point(time => time < from) - 1)
}

fn regular_times(rate: PictureRate, from: Duration, to: Duration) -> List<Duration> {
  claim every time: Duration {
    result.has(time) == (from <= time < to and is_regular(rate, time))
  }

  var all = List<Duration>(), next = from.round_up(interval(rate))
  while next < to {
    invariant next >= from and (next >= to or is_regular(rate, next))
    invariant every time: Duration {
      all.has(time) == (from <= time < min(next, to) and is_regular(rate, time))
    }

    all.push(next)
    next += interval(rate)
  }

  all
}

// Returns none if a regular picture is taken during the rest.
fn extra_time(rate: PictureRate, rest: Rest) -> Duration? {
  claim if result is none {
    any time: Duration { rest.from <= time < rest.to and is_regular(rate, time) }
  }

  // Even the shortest hold has one of the full GIF's pictures, which is only added if it's needed.
  claim if result is some(extra) and rest.to - rest.from >= 20ms {
    rest.from <= extra < rest.to and is_regular(50, extra) and every time: Duration {
      if rest.from <= time < rest.to { not is_regular(rate, time) }
    }
  }

  regular = rest.from.round_up(interval(rate))
  prove is_regular(rate, regular) or regular >= rest.to
  if regular < rest.to { return none }
  rest.from.round_up(picture_time)
}
