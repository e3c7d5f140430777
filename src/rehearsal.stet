// Works out when a cue's pulses have to go, and which frames fit before it, by trying them on
// copies of the driver. A frame is only tried if an estimate leaves it in doubt.
//
// A driver always does the same from the same state, so the real one then keeps to the plan.
import ./bitmap { Bitmap }
import ./driver { Driver }
import ./estimate { Estimate, time_for }
import ./volley { Pulse }
import ./wall { Wall }

// The cue lands at `landing`, if the driver waits until `start` and makes the pause.
pub data Plan { start: Duration, landing: Duration, pause: Pause? = none }

// The last volley could be fired at `from`, but waits until `to`.
pub data Pause { from: Duration, to: Duration }

// The driver is aimed at the cue's picture, and may not fire before `held_until`.
pub fn plan(driver: Driver, held_until: Duration, due: Duration) -> Plan {
  claim result.landing >= due

  if driver.unsent == 0 {
    return Plan { start: due, landing: max(due, driver.landing()) }
  }

  // Once the wall is at rest, the pulses take the same time whenever they start.
  earliest = max(driver.now, held_until)
  from_rest = rehearse(driver, max(earliest, driver.still_from))
  ideal = due - (from_rest.landing - from_rest.start)
  if ideal >= from_rest.start { return Plan { start: ideal, landing: due } }

  // Before that, discs that are turning can hold them up, or change how they're grouped.
  if ideal > earliest {
    run = rehearse(driver, ideal)
    if run.landing <= due { return run.plan(due) }
  }

  soonest = if earliest == from_rest.start { from_rest } else { rehearse(driver, earliest) }
  soonest.plan(due)
}

// A cue that's coming up.
pub type Approach {
  picture: Bitmap,
  held_until: Duration,
  due: Duration,
  straight: Plan,              // If the wall skips straight to it from here.
  is_estimated: Bool = false,  // If so, that plan is on time, but a later start might be too.
}

pub fn Approach.new(
  driver: Driver,
  take picture: Bitmap,
  held_until: Duration,
  due: Duration,
) -> Approach {
  straight = plan_for(picture, driver, held_until, due)
  Approach { picture, held_until, due, straight }
}

// Returns true if the frame that the driver is aimed at can be sent whole from `start`, and leave
// the cue no later. It then has to be sent.
pub fn Approach.admit(edit self, driver: Driver, wall: Wall, start: Duration) -> Bool {
  at_rest = max(start, driver.still_from)
  if driver.unsent == 0 {
    if @is_estimated and at_rest > @straight.start {
      (@straight, @is_estimated) = (plan_for(@picture, driver, @held_until, @due), false)
    }

    // A still leaves a cue that starts from rest with the same pulses, and so the same start.
    if driver.still_from <= @straight.start { return start <= @straight.start }
  }

  frame = Estimate(wall, driver.unsent_by_panel())
  cue = Estimate(wall, driver.changes_to(@picture))
  if start + time_for(frame.fewest + cue.fewest, wall) > @straight.landing { return false }

  // One of the frame's volleys may be under way when the earlier discs come to rest.
  safe_start = @due - time_for(cue.most, wall)
  if max(at_rest + wall.pulse + time_for(frame.most, wall), @held_until) <= safe_start {
    (@straight, @is_estimated) = (Plan { start: safe_start, landing: @due }, true)
    return true
  }

  var trial = copy driver
  trial.wait_until(start)
  _ = send_all(edit trial)
  afterward = plan_for(@picture, trial, @held_until, @due)
  if afterward.landing > @straight.landing { return false }
  (@straight, @is_estimated) = (afterward, false)
  true
}

fn plan_for(picture: Bitmap, take driver: Driver, held_until: Duration, due: Duration) -> Plan {
  var trial = driver
  trial.aim(picture)
  plan(trial, held_until, due)
}

// How a frame went, with each volley fired as soon as it could be.
type Run { start: Duration, last_volley: Duration, landing: Duration }

fn rehearse(driver: Driver, start: Duration) -> Run {
  var trial = copy driver
  trial.wait_until(start)
  last_volley = send_all(edit trial) else panic("a frame with no pulses isn't rehearsed")
  Run { start, last_volley, landing: trial.landing() }
}

// Only the last volley is put off. It takes every dot that's left, so waiting can't change it.
fn Run.plan(self, due: Duration) -> Plan {
  if @landing >= due { return Plan { start: @start, landing: @landing } }
  pause = Pause { from: @last_volley, to: @last_volley + (due - @landing) }
  Plan { start: @start, landing: due, pause }
}

// Returns when the last volley started, if there were any.
fn send_all(edit driver: Driver) -> Duration? {
  var pulses = List<Pulse>(), last_volley: Duration? = none
  while driver.unsent > 0 {
    if driver.fire(edit pulses) is some(volley) {
      last_volley = volley.start
    } else {
      driver.wait_until(driver.next_rest() else panic("only a turning disc can hold up a dot"))
    }
  }

  last_volley
}
