// Decides which frame the wall works on, and when.
//
// A frame's pulses start when it's due, and the next frame's may follow while its discs still turn.
// A wall that has fallen behind finishes the frame that it has begun, and then jumps to the newest
// one that's due, but never past a marked one.
//
// A cue is a marked frame whose pulses go early, so that it lands when it's due. An ordinary frame
// before it is sent whole if that leaves the cue no later, and otherwise not at all.
import ./approach { Approach }
import ./bitmap { Bitmap }
import ./driver { Driver }
import ./estimate
import ./rehearsal { Pause }
import ./rules
import ./volley { Pulse, Volley }
import ./wall { Wall }

// Frames in 1,000 seconds, so that a rate such as 29.97 is exact.
pub type Rate = Int where 1 <= it <= 1_000_000_000

// How long a user may have a frame stay at rest. The shortest is one picture of the GIF.
pub type Hold = Duration where 20ms <= it <= 1h, "has to be from 20ms to 1h"

// A frame that's to land at a set time. `frame` is its index, and `hold` replaces the show's.
pub data Cue { frame: Size, time: Duration, hold: Duration? = none }

// The frames themselves are loaded as they're played.
pub data Show {
  wall: Wall,
  start: Bitmap,          // What the wall holds beforehand.
  is_marked: List<Bool>,  // One for each frame.
  rate: Rate,
  hold: Duration,        // How long a marked frame, or the last, has to stay at rest.
  cues: List<Cue> = [],  // In order.
} where every cue in cues { is_marked.get(cue.frame) == true }

// `sent` holds the time from which the frame needed no more current. `landed` is for a cue, and
// holds the time from which every disc was at rest too.
pub type Outcome = sent(Duration) | landed(Duration) | skipped

pub data Summary {
  outcomes: List<Outcome> = [],               // One for each frame.
  first_pulses: Map<Size, Duration> = Map(),  // By frame, for each cue that had any.
  length: Duration = 0s,
  pulse_count: Size = 0,
  flip_count: Size = 0,
  peak_dots: Size = 0,  // The most that were pulsed at once.
}

pub fn Show.frame_count(self) -> Size { @is_marked.size }

// Returns the show with these cues, and their frames marked.
pub fn Show.with_cues(take self, take cues: List<Cue>) -> Show {
  var is_marked = take @is_marked
  for cue in cues { is_marked[cue.frame] = true }
  Show { wall: take @wall, start: take @start, is_marked, rate: @rate, hold: @hold, cues }
}

pub fn Show.due(self, index: Size) -> Duration { due_after(@latest_cue(index), index, @rate) }

// Returns when a frame is due, given the latest cue up to it.
pub fn due_after(cue: Cue?, index: Size, rate: Rate) -> Duration {
  (first, time) = if cue is some(latest) { (latest.frame, latest.time) } else { (0, 0s) }
  time + ((index - first) * 1_000_000_000 / rate) * 1us
}

// Returns a time that the show can't outlast, without playing it.
pub fn Show.longest(self) -> Duration {
  // Once every frame is due, there's at most the one that's begun, the marked ones and the last.
  frames_left = @is_marked.count(is_marked => is_marked) + 2
  hold = max(@hold, @cues.filter_map(cue => cue.hold).max() else @hold)
  @due(@frame_count()) + frames_left * (estimate.longest_frame(@wall) + hold)
}

// An ordinary frame gives way at its cutoff, which is when a marked one is due, unless that's a
// cue.
type Sending = frame(cutoff: Duration?) | cue(pause: Pause?)

// How things stood when the player was done with a frame.
spec data Ending {
  picture: Bitmap,  // The last that it had loaded.
  history: List<Volley>,
  still_from: Duration,
}

// Plays a show a volley at a time. A show always plays the same way, so nothing keeps its pulses.
pub type Player {
  pub readonly show: Show,
  pub readonly summary: Summary = Summary {},  // So far. It gets its length when the show is over.
  pulses: List<Pulse> = [],                    // Scratch space for the driver.
  driver: Driver,
  picture: Bitmap,
  sending: Sending? = none,
  next_mark: Size,
  approach: Approach? = none,  // For the next mark, once that's a cue and is near.
  held_until: Duration = 0s,
  endings: ProofOnly<List<Ending>> = proof_only([]),  // One for each outcome.
}
  claim @endings.size == @summary.outcomes.size
  claim @driver.wall == @show.wall and @driver.start == @show.start
  claim @frame() <= @next_mark <= @show.frame_count()
  claim every i in @frame()..@next_mark { not @show.is_marked[i] }
  claim if @sending is some(:frame(some(_))) { @show.may_skip(@frame()) }
  claim if @sending is some(sending) { (sending is :cue(_)) == @show.is_cue(@frame()) }
  // A marked frame, or the last, is never skipped.
  claim every i, outcome in @summary.outcomes {
    if outcome is :skipped { @show.may_skip(i) }
  }
  // A frame that counts as sent is complete. By then it was due, and its pulses were over.
  claim every i, ending in @endings {
    if @summary.outcomes.get(i) is some(:sent(time)) {
      rules.shows(ending.picture, ending.history, @show.start, @driver.layout.tiles)
        and ending.history.is_prefix_of(@driver.history)
        and @show.due(i) <= time <= ending.still_from
        and every volley in ending.history { volley.start + @show.wall.pulse <= time }
    }
  }
  // A cue lands, and is then complete. That's never before it's due, and it's when its hold begins.
  claim every i, outcome in @summary.outcomes { (outcome is :landed(_)) == @show.is_cue(i) }
  claim every i, ending in @endings {
    if @summary.outcomes.get(i) is some(:landed(time)) {
      rules.shows(ending.picture, ending.history, @show.start, @driver.layout.tiles)
        and @show.due(i) <= time
        and time == ending.still_from
        and every volley in ending.history { volley.start + @show.wall.pulse <= time }
    }
  }
  // A marked frame, or the last, comes to rest and is held.
  claim every i, ending in @endings {
    @show.may_skip(i) or ending.is_held(@show.hold_of(i), @driver.history, @show.wall)
  }
  // That's because no pulse is sent until the holds so far are over.
  claim every i, ending in @endings {
    ending.still_from <= max(@driver.now, @driver.still_from)
      and (@show.may_skip(i) or ending.still_from + @show.hold_of(i) <= @held_until)
  }
  claim if @sending is not none {
    @frame() < @show.frame_count()
      and @driver.frame == @picture
      and (@show.is_cue(@frame()) or @show.due(@frame()) <= @driver.now)
      and (@driver.unsent == 0 or @held_until <= @driver.now)
  }
  claim every method { @show == old @show }

spec fn Ending.is_held(self, hold: Duration, history: [Volley], wall: Wall) -> Bool {
  rules.is_held(@history, history, @still_from, @still_from + hold, wall)
}

pub fn Player.new(show: Show) -> Player {
  claim result.show == show and result.driver.history.is_empty()

  driver = Driver(show.wall, show.start)
  Player { show, driver, picture: show.start, next_mark: show.find_mark(0) }
}

// Returns the index of the frame that's being sent, or is next.
pub fn Player.frame(self) -> Size { @summary.outcomes.size }

// Fires the next volley, or returns none if the show is over. `load` is given the index of a
// frame, and replaces a picture with it.
pub fn Player.advance<E>(edit self, load: fn(Size, edit Bitmap) fails E) -> Volley? {
  claim if succeeds and result is none { @summary.outcomes.size == @show.frame_count() }
  claim if succeeds and result is none {
    every i, ending in @endings {
      @show.may_skip(i) or ending.still_from + @show.hold_of(i) <= @summary.length
    }
  }

  // Only cues go early.
  claim if succeeds and result is some(volley) {
    @show.is_cue(@frame()) or @show.due(@frame()) <= volley.start
  }

  // It gives out each volley that's fired, and that one only corrects dots for the latest picture.
  claim if succeeds and result is some(volley) {
    @driver.history == old @driver.history + [volley]
      and rules.only_corrects(
        volley.pulses,
        @picture,
        old @driver.history,
        @show.start,
        @driver.layout.tiles,
      )
  } else {
    @driver.history == old @driver.history
  }

  while @frame() < @show.frame_count() {
    sending = @sending else {
      @begin_frame(load)
      continue
    }

    cutoff = if sending is :frame(time) { time } else { none }
    if @driver.unsent == 0 {
      @complete_frame(sending)
    } else if cutoff is some(time) and time <= @driver.now {
      @end_frame(:skipped)
    } else if @fire() is some(volley) {
      return volley
    } else {
      rest = @driver.next_rest() else panic("only a turning disc can hold up an unsent dot")
      @driver.wait_until(min(rest, cutoff else rest))
    }
  }

  @summary.length = max(@show.due(@show.frame_count()), @held_until)
  none
}

// Skips any frames that it has to, aims the driver at the next, and either waits for that one's
// start or skips it too. No time passes for a frame that's skipped, since a cue may go before it's
// due.
fn Player.begin_frame<E>(edit self, load: fn(Size, edit Bitmap) fails E) {
  proved require @sending is none, @frame() < @show.frame_count()
  claim @driver.history == old @driver.history

  while @frame() < @next_mark and @show.is_overtaken(@frame(), @driver.now) { @end_frame(:skipped) }
  is_marked = @frame() == @next_mark
  load(@frame(), edit @picture)
  @driver.aim(@picture)

  due = @show.due(@frame())
  if @show.is_cue(@frame()) {
    plan = rehearsal.plan(@driver, @held_until, due)
    @start_sending(plan.start, :cue(plan.pause))
  } else if is_marked {
    @start_sending(due, :frame(none))
  } else if @driver.unsent > 0 and @show.is_overtaken(@frame(), @held_until) {
    @end_frame(:skipped)
  } else if not @show.is_cue(@next_mark) {
    has_cutoff = @next_mark < @show.frame_count()
    @start_sending(due, :frame(if has_cutoff { @show.due(@next_mark) } else { none }))
  } else if @fits_before_cue(@start_after(due), load) {
    @start_sending(due, :frame(none))
  } else {
    @end_frame(:skipped)
  }
}

// Returns true if the frame that the driver is aimed at is to be sent, from `start`.
fn Player.fits_before_cue<E>(
  edit self,
  start: Duration,
  load: fn(Size, edit Bitmap) fails E,
) -> Bool {
  due = @show.due(@next_mark)
  if approach.is_far(@show.wall, start, @held_until, due) { return true }

  if @approach is none {
    var picture = Bitmap.dark(@picture.width, @picture.height)
    load(@next_mark, edit picture)
    @approach = Approach(@driver, picture, @held_until, due)
  }

  edit near = @approach else panic("it was just made")
  near.admit(@driver, @show.wall, start)
}

// Returns when the frame that the driver is aimed at can begin, from `time` on. One that changes
// nothing doesn't have to wait for the hold to end.
fn Player.start_after(self, time: Duration) -> Duration {
  max(time, if @driver.unsent > 0 { max(@driver.now, @held_until) } else { @driver.now })
}

fn Player.start_sending(edit self, time: Duration, sending: Sending) {
  proved require @frame() < @show.frame_count(), @driver.frame == @picture
  proved require (sending is :cue(_)) == @show.is_cue(@frame())
  proved require @show.is_cue(@frame()) or @show.due(@frame()) <= time
  proved require if sending is :frame(some(_)) { @show.may_skip(@frame()) }

  @driver.wait_until(@start_after(time))
  @sending = sending
}

fn Player.complete_frame(edit self, sending: Sending) {
  proved require @sending == sending, @driver.unsent == 0

  // A cue's pulses may end before it's due, but nothing else can happen until then.
  if sending is :cue(_) { @driver.wait_until(@show.due(@frame())) }
  has_to_appear = @show.is_marked[@frame()] or @frame() == @show.frame_count() - 1
  if has_to_appear { @held_until = max(@held_until, @end_of_hold()) }
  @end_frame(if sending is :cue(_) { :landed(@driver.landing()) } else { :sent(@driver.now) })
}

fn Player.end_frame(edit self, outcome: Outcome) {
  proved require @frame() < @show.frame_count()
  proved require match outcome {
    :sent(time) => time == @driver.now and not @show.is_cue(@frame())
    :landed(time) => time == @driver.landing() and @show.is_cue(@frame())
    :skipped => @show.may_skip(@frame())
  }

  proved require if outcome is not :skipped {
    @sending is not none
      and @driver.unsent == 0
      and @show.due(@frame()) <= @driver.now
      and (@show.may_skip(@frame()) or @end_of_hold() <= @held_until)
  }

  if @frame() == @next_mark {
    (@next_mark, @approach) = (@show.find_mark(@next_mark + 1), none)
  }

  @summary.outcomes.push(outcome)
  spec still_from = max(@driver.now, @driver.still_from)
  @endings =
    proof_only(@endings + [Ending { picture: @picture, history: @driver.history, still_from }])
  @sending = none
}

// Returns none if every unsent dot is still turning.
fn Player.fire(edit self) -> Volley? {
  proved require @sending is not none, @driver.unsent > 0

  if @sending is some(:cue(some(pause))) and pause.from <= @driver.now {
    @driver.wait_until(pause.to)
  }

  unsent = @driver.unsent
  volley = try @driver.fire(edit @pulses)
  if @sending is some(:cue(_)) and not @summary.first_pulses.has(@frame()) {
    @summary.first_pulses[@frame()] = volley.start
  }

  @summary.count(volley.pulses.size, unsent - @driver.unsent)
  volley
}

fn Player.end_of_hold(self) -> Duration { @driver.landing() + @show.hold_of(@frame()) }

spec fn Show.may_skip(self, index: Int) -> Bool {
  0 <= index < @frame_count() - 1 and not @is_marked[index]
}

// Returns the last cue that's for this frame or an earlier one.
fn Show.latest_cue(self, index: Int) -> Cue? {
  @cues[..@cues.partition_point(cue => cue.frame <= index)].last()
}

fn Show.is_cue(self, index: Int) -> Bool { @latest_cue(index)?.frame == index }

fn Show.hold_of(self, index: Int) -> Duration {
  if @latest_cue(index) is some(cue) and cue.frame == index { cue.hold else @hold } else { @hold }
}

pub spec fn are_in_order(cues: [Cue]) -> Bool {
  every j, later in cues {
    every i in 0..j { cues[i].frame < later.frame }
  }
}

// The player and its claims share the helpers above, so this ties them to the list of cues.
pub proof fn cues_are_found(show: Show, index: Size) {
  require are_in_order(show.cues)
  claim show.is_cue(index) == any cue in show.cues { cue.frame == index }
  claim if not show.is_cue(index) { show.hold_of(index) == show.hold }
  claim every cue in show.cues {
    if cue.frame == index {
      show.due(index) == cue.time and show.hold_of(index) == (cue.hold else show.hold)
    }
  }
}

// Returns the index of the first marked frame from `from` on, or the number of frames.
fn Show.find_mark(self, from: Size) -> Size {
  from + (@is_marked[from..].find(true) else @frame_count() - from)
}

// Returns true if a newer frame is due by `time`.
fn Show.is_overtaken(self, index: Size, time: Duration) -> Bool {
  index + 1 < @frame_count() and @due(index + 1) <= time
}

fn Summary.count(edit self, pulses: Size, dots: Size) {
  @pulse_count += pulses
  @flip_count += dots
  @peak_dots = max(@peak_dots, dots)
}
