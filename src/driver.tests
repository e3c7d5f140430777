import random { Rng }
import ./plain_driver { PlainDriver }
import ./referee { Referee }
import ./samples { WallKind, random_picture, random_wall, random_wall_of }

// Each coil draws 1A for 1ms, and each disc turns for 50ms.
fn wall_of(panels: Str, amps: Int, width: Size, height: Size) -> Wall {
  Wall.parse("limit {amps}A\ncoil 1A\npulse 1ms\nturn 50ms\n{panels}", width, height)
}

fn one_row(width: Size, dots: u64) -> Bitmap {
  var picture = Bitmap.dark(width, 1)
  picture.light(0, 0, dots)
  picture
}

// Fires one volley, and returns each pulse's panel and number of dots.
fn Driver.fired(edit self) -> List<(Int, Int)> {
  var pulses = List<Pulse>()
  @fire(edit pulses)
  pulses.map(pulse => (Int(@layout.grids[pulse.tile].panel), pulse.lines().dot_count()))
}

test "panels fire together, and the last gets what's left of the supply" {
  var driver = Driver(wall_of("panel 4x1 repeat 3x1 dots 4", 10, 12, 1), one_row(12, 0))
  driver.aim(one_row(12, 0xfff))
  expect driver.fired() == [(0, 4), (1, 4), (2, 2)]
  expect driver.fired() == [(2, 2)]
  expect driver.unsent == 0 and driver.now == 2ms and driver.still_from == 51ms
}

test "the busiest panel goes first, so that it isn't left to finish alone" {
  var driver = Driver(wall_of("panel 4x1 repeat 3x1 dots 1", 2, 12, 1), one_row(12, 0))
  driver.aim(one_row(12, 0xf33))
  for _ in 0..4 { expect driver.fired().has((2, 1)) }
  expect driver.unsent == 0
}

test "a weak panel goes before a strong one that has more dots but fewer pulses to go" {
  var driver =
    Driver(wall_of("panel 8x1 dots 4\npanel 3x1 at 8,0 dots 1", 4, 11, 1), one_row(11, 0))
  driver.aim(one_row(11, 0x7ff))
  for _ in 0..3 { expect driver.fired().has((1, 1)) }
  expect driver.unsent == 0
}

test "a panel's strength counts only as far as it can be used" {
  panels = "panel 8x1 dots 1\npanel 3x1 at 8,0 dots 1000000000"
  driver = Driver(wall_of(panels, 4, 11, 1), one_row(11, 0))
  expect driver.backlogs.map(backlog => backlog.slowness) == [3, 1]
}

test "a disc has to come to rest before it goes back, but its neighbor needn't wait" {
  var driver = Driver(wall_of("panel 2x1 dots 2", 2, 2, 1), one_row(2, 0))
  driver.aim(one_row(2, 0b01))
  expect driver.fired() == [(0, 1)]
  driver.aim(one_row(2, 0b10))
  expect driver.fired() == [(0, 1)]
  driver.wait_until(49_999us)
  expect driver.fired().is_empty() and driver.next_rest() == 50ms
  driver.wait_until(50ms)
  expect driver.fired() == [(0, 1)] and driver.unsent == 0
}

test "a picture that the wall already holds takes no pulse" {
  var driver = Driver(wall_of("panel 8x1 dots 2", 2, 8, 1), one_row(8, 0x5a))
  driver.aim(one_row(8, 0x5a))
  expect driver.unsent == 0 and driver.fired().is_empty() and driver.now == 0s
}

test "a panel of several tiles still fires one pulse at a time" {
  wall = wall_of("panel 130x70 dots 9999", 9999, 130, 70)
  var full = Bitmap.dark(130, 70), driver = Driver(wall, Bitmap.dark(130, 70))
  for y in 0..70 {
    for x in 0..130 { full.light(x, y, 1) }
  }

  driver.aim(full)
  for dots in [64 * 64, 64 * 64, 2 * 64, 64 * 6, 64 * 6, 2 * 6] {
    expect driver.fired() == [(0, dots)]
  }

  expect driver.unsent == 0
}

test "every pulse is legal, and the picture is reached, even if the aim keeps changing" (
  seed: u64,
) {
  var rng = random.new(seed), pulses = List<Pulse>()
  wall = random_wall(edit rng)
  start = random_picture(edit rng, wall)
  var driver = Driver(wall, start), judge = Referee(wall, start)
  for round in 0..5 {
    frame = random_picture(edit rng, wall)
    driver.aim(frame)
    gives_up_at = if round < 4 { driver.now + rng.below(80) * 1ms } else { 1h }
    while driver.unsent > 0 and driver.now < gives_up_at {
      now = driver.now
      driver.fire(edit pulses)
      for pulse in referee.fired(wall, now, pulses) { judge.receive(pulse, frame) }
      if pulses.is_empty() {
        driver.wait_until(driver.next_rest() else panic("it's stuck"))
      }
    }

    expect judge.shows_from(frame) == if driver.unsent == 0 { driver.still_from } else { none }
  }

  expect driver.unsent == 0
}

fn expect_plain_pulses(wall: Wall, edit rng: Rng) {
  var pulses = List<Pulse>()
  start = random_picture(edit rng, wall)
  var driver = Driver(wall, start), plain = PlainDriver(wall, start)
  for _ in 0..4 {
    frame = random_picture(edit rng, wall)
    driver.aim(frame)
    plain.aim(frame)
    for _ in 0..rng.below(150) {
      driver.fire(edit pulses)
      expect pulses == plain.fire()
      expect driver.now == plain.now and driver.unsent == plain.unsent()
      if pulses.is_empty() {
        time = driver.now + rng.below(9) * 1ms
        driver.wait_until(time)
        plain.wait_until(time)
      }
    }
  }
}

test "the driver fires the very pulses that the plain one does" (seed: u64, kind: WallKind) {
  var rng = random.new(seed)
  wall = random_wall_of(kind, edit rng)
  expect_plain_pulses(wall, edit rng)
}

test "the driver agrees with the plain one when the supply runs out in one of several batches" {
  var rng = random.new(1)
  amps = each(511, 512, 513, 531, 2000)
  expect_plain_pulses(wall_of("panel 3x1 repeat 30x10 dots 2", amps, 90, 10), edit rng)
}

test "a volley of several batches uses all of the supply, and no more" {
  amps = each(511, 512, 513, 531, 1024, 1199, 1200)
  var full = Bitmap.dark(60, 20)
  for y in 0..20 { full.light(0, y, (1 << 60) - 1) }
  var driver = Driver(wall_of("panel 2x1 repeat 30x20 dots 2", amps, 60, 20), Bitmap.dark(60, 20))
  driver.aim(full)
  expect driver.fired().sum(pulse => pulse.1) == amps
}

// Batches give the same pulses, so no other test would notice if they were never used.
test "a wall is batched if each of its panels is one block" {
  (width, height) = (each(1, 32, 33, 65), each(1, 16, 17))
  wall = wall_of("panel {width}x{height} repeat 3x1 dots 1", 9, 3 * width, height)
  driver = Driver(wall, Bitmap.dark(3 * width, height))
  expect (driver.packed_wirings is not none) == (width <= 32 and height <= 16)
}
