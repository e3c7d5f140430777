// The player as the rules describe it, on the plain driver. It keeps nothing from one frame's trial
// to the next, and tries every frame, however far it is from a cue.
import ./bitmap { Bitmap }
import ./plain_driver { PlainDriver }
import ./show { Cue, Show }
import ./stage { Staged }

// Returns when each frame is due, and then when the last one's time is up.
pub fn due_times(show: Show) -> List<Duration> {
  var latest = Cue { frame: 0, time: 0s }, times = List<Duration>()
  for index in 0..=show.frame_count() {
    if show.cues.first_where(cue => cue.frame == index) is some(cue) { latest = cue }
    times.push(latest.time + (index - latest.frame) * 1000s / show.rate)
  }

  times
}

fn rest_time(driver: PlainDriver) -> Duration {
  var time = driver.now
  for (rest, _) in driver.turning { time = max(time, rest) }
  time
}

// Returns the driver once it has sent the frame from `start`, or got to the cutoff.
fn after(
  before: PlainDriver,
  frame: Bitmap,
  start: Duration,
  cutoff: Duration = 1000h,
) -> PlainDriver {
  var driver = before
  driver.wait_until(start)
  driver.aim(frame)
  while driver.unsent() > 0 and driver.now < cutoff {
    if driver.fire().is_empty() { driver.wait_until(min(driver.turning[0].0, cutoff)) }
  }

  driver
}

fn changes_nothing(driver: PlainDriver, frame: Bitmap) -> Bool {
  after(driver, frame, 0s, cutoff: 0s).unsent() == 0
}

// Returns the driver after a cue's pulses. If it can be on time, it may be early.
fn after_cue(
  driver: PlainDriver,
  frame: Bitmap,
  due: Duration,
  held_until: Duration,
) -> PlainDriver {
  if changes_nothing(driver, frame) { return driver }
  earliest = max(driver.now, held_until)
  rest = max(earliest, rest_time(driver))
  ideal = due - (rest_time(after(driver, frame, rest)) - rest)
  punctual = after(driver, frame, max(ideal, earliest))
  if rest_time(punctual) <= due { punctual } else { after(driver, frame, earliest) }
}

// Returns when each frame was sent, or landed if it's a cue, or none if it was skipped.
pub fn times_done(staged: Staged) -> List<Duration?> {
  (show, frames, due) = (staged.show, staged.frames, due_times(staged.show))
  var driver = PlainDriver(show.wall, show.start), held_until = 0s, times = List<Duration?>()
  for index, frame in frames {
    if show.cues.first_where(cue => cue.frame == index) is some(cue) {
      driver = after_cue(driver, frame, cue.time, held_until)
      landing = max(rest_time(driver), cue.time)
      held_until = max(held_until, landing + (cue.hold else show.hold))
      times.push(landing)
      continue
    }

    start =
      max(max(driver.now, due[index]), if changes_nothing(driver, frame) { 0s } else { held_until })
    if show.is_marked[index] or index == frames.size - 1 {
      driver = after(driver, frame, start)
      held_until = max(held_until, rest_time(driver) + show.hold)
      times.push(driver.now)
      continue
    }

    mark = show.is_marked[index..].find(true).map(distance => index + distance)
    if due[index + 1] <= start {
      times.push(none)
    } else if show.cues.first_where(cue => mark == cue.frame) is some(cue) {
      sent = after(driver, frame, start)
      then = rest_time(after_cue(sent, frames[cue.frame], cue.time, held_until))
      straight = rest_time(after_cue(driver, frames[cue.frame], cue.time, held_until))
      fits = then <= cue.time or then <= straight
      if fits { driver = sent }
      times.push(if fits { driver.now } else { none })
    } else {
      driver = after(driver, frame, start, cutoff: mark.map(marked => due[marked]) else 1000h)
      times.push(if driver.unsent() == 0 { driver.now } else { none })
    }
  }

  times
}
