// Decides when the GIF's pictures are taken. A lighter GIF has some of the full one's pictures.

// The full GIF's pictures are this far apart. Browsers slow down one that's any quicker.
pub const picture_time = 20ms
pub const full_rate = 50

// Pictures a second.
pub type PictureRate = Int where it is 1 | 2 | 5 | 10 | 25 | 50

pub fn interval(rate: PictureRate) -> Duration { 1s / rate }

// Returns the time of the last picture before `from`, and then of each that's in `from..to`.
pub fn times(rate: PictureRate, from: Duration, to: Duration) -> List<Duration> {
  require 0s < from <= to

  step = interval(rate)
  first = from.round_up(step) - step
  List.filled_by((to.round_up(step) - first) / step, index => first + index * step)
}
