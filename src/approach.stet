// Decides whether an ordinary frame fits before a cue. It does if it can be sent whole, and the cue
// then lands no later than if the wall skipped straight to it. No cue lands before it's due, so any
// frame fits that leaves the cue on time.
//
// A rehearsal of the frame and the cue always tells, but takes as long as planning both. So four
// shortcuts come first, in the order that they have here. Each answers only where the rehearsal
// would say the same, which show.tests checks against a plain player that takes no shortcut.
//
// They rely on this: from rest, a cue's pulses take the same time whenever they start. So if the
// wall is at rest early enough, the cue is on time.
import ./bitmap { Bitmap }
import ./driver { Driver }
import ./estimate { Estimate, longest_frame, time_for }
import ./rehearsal { Plan }
import ./wall { Wall }

// Shortcut 1: a frame fits if there's time for any two pictures to land, one after the other. The
// player asks this before it makes an Approach, which takes loading the cue's picture and
// rehearsing it. Later frames start no sooner, so a cue that has been near is never far again.
pub fn is_far(wall: Wall, start: Duration, held_until: Duration, due: Duration) -> Bool {
  max(start, held_until) + 2 * longest_frame(wall) <= due
}

// A cue that's near.
pub type Approach { picture: Bitmap, held_until: Duration, due: Duration, straight: Straight }

// What's known of how the cue would go, if the wall skipped straight to it from the last frame that
// it sent. An estimated cue is on time if the wall is at rest by `safe_start`. That's only a bound,
// and its real start may be later.
type Straight = rehearsed(Plan) | estimated(safe_start: Duration)

pub fn Approach.new(
  driver: Driver,
  take picture: Bitmap,
  held_until: Duration,
  due: Duration,
) -> Approach {
  straight = Straight.rehearsed(rehearsal.plan_for(picture, driver, held_until, due))
  Approach { picture, held_until, due, straight }
}

// Returns true if the frame that the driver is aimed at fits, from `start`. It then has to be sent,
// since later frames are judged as if it had been.
pub fn Approach.admit(edit self, driver: Driver, wall: Wall, start: Duration) -> Bool {
  if driver.unsent == 0 and @judge_still(driver, start) is some(fits) { return fits }

  frame = Estimate(wall, driver.unsent_by_panel())
  cue = Estimate(wall, driver.changes_to(@picture))

  // Shortcut 3: it doesn't fit if the cue would be later even at best, with the fewest volleys for
  // both and no wait for a disc.
  if start + time_for(frame.fewest + cue.fewest, wall) > @landing() { return false }

  // Shortcut 4: it fits if the cue would be on time even at worst. Then the frame does nothing
  // until the earlier discs are at rest and any volley that's under way is over, the cue waits for
  // the frame's discs and the hold, and both take the most volleys.
  frame_at_rest = max(start, driver.still_from) + wall.pulse + time_for(frame.most, wall)
  safe_start = @due - time_for(cue.most, wall)
  if max(frame_at_rest, @held_until) <= safe_start {
    @straight = :estimated(safe_start)
    return true
  }

  afterward = @rehearse(rehearsal.after_sending(driver, start))
  if afterward.landing > @landing() { return false }
  @straight = :rehearsed(afterward)
  true
}

// Shortcut 2, for a still, which changes no dot and only keeps the cue from starting before it. A
// cue that starts from rest has the same pulses afterward, so the still fits just if it's no later
// than that start. Returns none if discs are turning then, since waiting could regroup the pulses.
fn Approach.judge_still(edit self, driver: Driver, start: Duration) -> Bool? {
  plan = match @straight {
    :rehearsed(known) => known
    :estimated(safe_start) if max(start, driver.still_from) <= safe_start => return true
    // A bound can't show that a still is too late, so this takes the real start.
    :estimated(_) => @rehearse(driver)
  }

  @straight = :rehearsed(plan)
  if driver.still_from <= plan.start { start <= plan.start } else { none }
}

// Returns when the cue lands if no more frames are sent. That's exact, even from an estimate.
fn Approach.landing(self) -> Duration {
  match @straight {
    :rehearsed(plan) => plan.landing
    :estimated(_) => @due
  }
}

fn Approach.rehearse(self, take driver: Driver) -> Plan {
  rehearsal.plan_for(@picture, driver, @held_until, @due)
}
