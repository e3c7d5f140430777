// Works out when a cue's pulses have to go, by trying them on copies of the driver.
//
// A driver always does the same from the same state, so the real one then keeps to the plan.
import ./bitmap { Bitmap }
import ./driver { Driver }
import ./volley { Pulse }

// The cue lands at `landing`, if the driver waits until `start` and makes the pause.
pub data Plan { start: Duration, landing: Duration, pause: Pause? = none }

// The last volley could be fired at `from`, but waits until `to`.
pub data Pause { from: Duration, to: Duration }

// The driver is aimed at the cue's picture, and may not fire before `held_until`.
pub fn plan(driver: Driver, held_until: Duration, due: Duration) -> Plan {
  claim result.landing >= due

  if driver.unsent == 0 {
    return Plan { start: due, landing: max(due, driver.landing()) }
  }

  // Once the wall is at rest, the pulses take the same time whenever they start.
  earliest = max(driver.now, held_until)
  from_rest = rehearse(driver, max(earliest, driver.still_from))
  ideal = due - (from_rest.landing - from_rest.start)
  if ideal >= from_rest.start { return Plan { start: ideal, landing: due } }

  // Before that, discs that are turning can hold them up, or change how they're grouped.
  if ideal > earliest {
    run = rehearse(driver, ideal)
    if run.landing <= due { return run.plan(due) }
  }

  soonest = if earliest == from_rest.start { from_rest } else { rehearse(driver, earliest) }
  soonest.plan(due)
}

// The same, for a driver that's aimed at some other picture, which is dropped.
pub fn plan_for(picture: Bitmap, take driver: Driver, held_until: Duration, due: Duration) -> Plan {
  var trial = driver
  trial.aim(picture)
  plan(trial, held_until, due)
}

// Returns a copy of the driver that has sent its whole frame, from `start`.
pub fn after_sending(driver: Driver, start: Duration) -> Driver {
  var trial = copy driver
  trial.wait_until(start)
  _ = send_all(edit trial)
  trial
}

// How a frame went, with each volley fired as soon as it could be.
type Run { start: Duration, last_volley: Duration, landing: Duration }

fn rehearse(driver: Driver, start: Duration) -> Run {
  var trial = copy driver
  trial.wait_until(start)
  last_volley = send_all(edit trial) else panic("a frame with no pulses isn't rehearsed")
  Run { start, last_volley, landing: trial.landing() }
}

// Only the last volley is put off. It takes every dot that's left, so waiting can't change it.
fn Run.plan(self, due: Duration) -> Plan {
  if @landing >= due { return Plan { start: @start, landing: @landing } }
  pause = Pause { from: @last_volley, to: @last_volley + (due - @landing) }
  Plan { start: @start, landing: due, pause }
}

// Returns when the last volley started, if there were any.
fn send_all(edit driver: Driver) -> Duration? {
  var pulses = List<Pulse>(), last_volley: Duration? = none
  while driver.unsent > 0 {
    if driver.fire(edit pulses) is some(volley) {
      last_volley = volley.start
    } else {
      driver.wait_until(driver.next_rest() else panic("only a turning disc can hold up a dot"))
    }
  }

  last_volley
}
