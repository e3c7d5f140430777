// Decides which frame the wall works on, and when.
//
// A frame's pulses start when it's due, and the next frame's may follow while its discs still turn.
// A wall that has fallen behind finishes the frame that it has begun, and then jumps to the newest
// one that's due, but never past a marked one.
import ./bitmap { Bitmap }
import ./driver { Driver }
import ./volley { Pulse }
import ./wall { Wall }

// Frames in 1,000 seconds, so that a rate such as 29.97 is exact.
pub type Rate = Int where 1 <= it <= 1_000_000_000

pub data Frame { picture: Bitmap, is_marked: Bool = false }

pub data Show {
  wall: Wall,
  start: Bitmap,  // What the wall holds beforehand.
  frames: List<Frame>,
  rate: Rate,
  hold: Duration,  // How long a marked frame, or the last, has to stay at rest.
}

// `sent` holds the time from which the frame needed no more current.
pub type Outcome = sent(Duration) | skipped

pub data Summary {
  outcomes: List<Outcome> = [],  // One for each frame.
  length: Duration = 0s,
  pulse_count: Size = 0,
  flip_count: Size = 0,
  peak_dots: Size = 0,  // The most that were pulsed at once.
}

pub fn Show.due(self, index: Size) -> Duration { (index * 1_000_000_000 / @rate) * 1us }

// Calls `visit` for each volley in turn, with the index of its frame, its start and its pulses. A
// show always plays the same way, so each output plays it again and nothing has to keep the pulses.
pub fn Show.play<E>(self, visit: fn(Size, Duration, [Pulse]) fails E) -> Summary {
  claim if succeeds { result.outcomes.size == @frames.size }
  claim if succeeds {
    every i, outcome in result.outcomes {
      if outcome is :skipped { @may_skip(i) }
    }
  }

  var driver = Driver(@wall, @start), summary = Summary {}
  var next_mark = find_mark(@frames, 0), held_until = 0s
  while summary.outcomes.size < @frames.size {
    invariant summary.outcomes.size <= next_mark <= @frames.size
    invariant every i in summary.outcomes.size..next_mark { not @frames[i].is_marked }
    invariant every i, outcome in summary.outcomes {
      if outcome is :skipped { @may_skip(i) }
    }

    driver.wait_until(@due(summary.outcomes.size))
    while summary.outcomes.size < next_mark and @is_overtaken(summary.outcomes.size, driver.now) {
      summary.outcomes.push(:skipped)
    }

    index = summary.outcomes.size
    is_marked = index == next_mark
    if is_marked { next_mark = find_mark(@frames, index + 1) }
    driver.aim(@frames[index].picture)

    // A frame that changes nothing doesn't have to wait for the hold to end.
    if driver.unsent > 0 {
      if not is_marked and @is_overtaken(index, held_until) {
        summary.outcomes.push(:skipped)
        continue
      }

      driver.wait_until(held_until)
    }

    // An ordinary frame gives way as soon as a marked one is due.
    cutoff = if is_marked or next_mark == @frames.size { none } else { some(@due(next_mark)) }
    outcome = send_frame(edit driver, cutoff, (start, volley, dots) => {
      summary.count(volley.size, dots)
      visit(index, start, volley)
    })

    summary.outcomes.push(outcome)
    if is_marked { held_until = @end_of_hold(driver) }
  }

  summary.length = max(@due(@frames.size), @end_of_hold(driver))
  summary
}

spec fn Show.may_skip(self, index: Int) -> Bool {
  0 <= index < @frames.size - 1 and not @frames[index].is_marked
}

// Returns the index of the first marked frame from `from` on, or the number of frames.
fn find_mark(frames: [Frame], from: Size) -> Size {
  from + (frames[from..].find_where(frame => frame.is_marked) else frames.size - from)
}

// Returns true if a newer frame is due by `time`.
fn Show.is_overtaken(self, index: Size, time: Duration) -> Bool {
  index + 1 < @frames.size and @due(index + 1) <= time
}

fn Show.end_of_hold(self, driver: Driver) -> Duration { max(driver.now, driver.still_from) + @hold }

// Fires until the driver has sent all of its frame, or until the cutoff.
fn send_frame<E>(
  edit driver: Driver,
  cutoff: Duration?,
  visit: fn(Duration, [Pulse], Size) fails E,
) -> Outcome {
  claim if succeeds and result is :sent(_) { driver.unsent == 0 }
  claim if succeeds and cutoff is none { result is :sent(_) }

  var volley = List<Pulse>()
  while driver.unsent > 0 {
    if cutoff is some(time) and time <= driver.now { return :skipped }
    (start, unsent) = (driver.now, driver.unsent)
    driver.fire(edit volley)
    if volley.is_empty() {
      rest = driver.next_rest() else panic("only a turning disc can hold up an unsent dot")
      driver.wait_until(min(rest, cutoff else rest))
    } else {
      visit(start, volley, unsent - driver.unsent)
    }
  }

  :sent(driver.now)
}

fn Summary.count(edit self, pulses: Size, dots: Size) {
  @pulse_count += pulses
  @flip_count += dots
  @peak_dots = max(@peak_dots, dots)
}
