import ./samples { row_show }
import ./wall { Wall }

// Sends all but the last frame of the drawing without a break, and aims at that one. A pulse lasts
// 10ms and reaches up to `dots`, and a turn lasts 50ms.
fn driver_for(drawing: Str, dots: Int = 1) -> Driver {
  staged = row_show(drawing, 10ms, 50ms)
  width = staged.show.wall.width
  text = "limit 9A\ncoil 1A\npulse 10ms\nturn 50ms\npanel {width}x1 dots {dots}"
  var driver = Driver(Wall.parse(text, width, 1), staged.show.start)
  for frame in staged.frames {
    _ = send_all(edit driver)
    driver.aim(frame)
  }

  driver
}

test "from rest, a cue's pulses start just early enough" {
  expect plan(driver_for("###"), 0s, 1s) == Plan { start: 930ms, landing: 1s }
  expect plan(driver_for("###"), 930ms, 1s) == Plan { start: 930ms, landing: 1s }
}

test "a cue that can't land in time starts as soon as it can" {
  expect plan(driver_for("###"), 0s, 0s) == Plan { start: 0s, landing: 70ms }
  expect plan(driver_for("###"), 931ms, 1s) == Plan { start: 931ms, landing: 1001ms }
  expect plan(driver_for("#. .#"), 0s, 99ms) == Plan { start: 10ms, landing: 100ms }
}

test "a cue with no pulses waits for the wall to come to rest, but not for a hold" {
  expect plan(driver_for("## ##"), 1h, 1s).landing == 1s
  expect plan(driver_for("## ##"), 0s, 30ms).landing == 60ms
}

test "discs that are turning don't make a cue start sooner, if they needn't" {
  expect plan(driver_for("#. .#"), 0s, 105ms) == Plan { start: 45ms, landing: 105ms }
}

test "if turning discs split up a pulse, a cue starts at once, and its last volley waits" {
  // From rest, the first two dots would share a pulse, and the cue would take 60ms. But they turn
  // until 100ms and 110ms, so a start at 105ms would need a pulse for each, and land at 175ms.
  expect plan(driver_for("### .## ..# ##.", dots: 3), 0s, 165ms)
    == Plan { start: 70ms, landing: 165ms, pause: Pause { from: 110ms, to: 115ms } }
}

test "a cue doesn't land until a pulse that outlasts the turn has ended" {
  staged = row_show("##", 80ms, 1ms)
  var driver = Driver(staged.show.wall, staged.show.start)
  driver.aim(staged.frames[0])
  expect plan(driver, 0s, 1s) == Plan { start: 840ms, landing: 1s }
}
