// Decides when the GIF's pictures are taken. A lighter GIF has some of the full one's pictures:
// the regular ones, and an extra one for each marked frame that those would miss.
import ./clip { Rest }

// The full GIF's pictures are this far apart. Browsers slow down one that's any quicker.
pub const picture_time = 20ms
pub const full_rate = 50

// Regular pictures a second.
pub type PictureRate = Int where it is 1 | 2 | 5 | 10 | 25 | 50

pub fn interval(rate: PictureRate) -> Duration { 1s / rate }

// Returns the time of the last picture before `from`, and then of each that's in `from..to`.
// `rests` has to go back an interval before `from`.
pub fn times(rate: PictureRate, rests: [Rest], from: Duration, to: Duration) -> List<Duration> {
  require 0s < from <= to

  step = interval(rate)
  first = from.round_up(step) - step
  var all = List.filled_by((to.round_up(step) - first) / step, index => first + index * step)
  for rest in rests {
    if extra_time(rate, rest) is some(time) and time < to { all.push(time) }
  }

  all.sort()
  all.split_off(all.partition_point(time => time < from) - 1)
}

// Returns none if a regular picture is taken during the rest.
fn extra_time(rate: PictureRate, rest: Rest) -> Duration? {
  if rest.from.round_up(interval(rate)) < rest.to { return none }
  rest.from.round_up(picture_time)
}
