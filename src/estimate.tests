import random
import ./driver { Driver }
import ./samples { WallKind, random_picture, random_wall_of }
import ./volley { Pulse }

fn estimate_for(panels: Str, amps: Int, changes: [Int]) -> Estimate {
  text = "limit {amps}A\ncoil 1A\npulse 1ms\nturn 50ms\npanel {panels}"
  Estimate(Wall.parse(text, 128, 10), changes)
}

test estimate_for {
  "128x10 dots 1", 9, [0]                  => Estimate { fewest: 0, most: 0 }
  "128x10 dots 1", 9, [999]                => Estimate { fewest: 999, most: 999 }
  "128x10 dots 8", 9, [1280]               => Estimate { fewest: 160, most: 195 }
  "128x10 dots 8", 2, [1280]               => Estimate { fewest: 640, most: 660 }
  "64x10 repeat 2x1 dots 1", 2, [600, 100] => Estimate { fewest: 600, most: 600 }
  "64x10 repeat 2x1 dots 1", 1, [600, 100] => Estimate { fewest: 700, most: 700 }
  "64x10 repeat 2x1 dots 4", 6, [40, 40]   => Estimate { fewest: 14, most: 38 }
}

test "the driver keeps within both bounds, whether or not discs are turning" (
  seed: u64,
  kind: WallKind,
) {
  var rng = random.new(seed), pulses = List<Pulse>()
  wall = random_wall_of(kind, edit rng)
  var driver = Driver(wall, random_picture(edit rng, wall))
  for _ in 0..4 {
    frame = random_picture(edit rng, wall)
    changes = driver.changes_to(frame)
    if rng.below(2) == 0 { driver.wait_until(driver.landing()) }
    driver.aim(frame)
    expect driver.unsent_by_panel() == changes

    (begun, at_rest) = (driver.now, driver.still_from)
    var starts = List<Duration>()
    while driver.unsent > 0 {
      if driver.fire(edit pulses) is some(volley) {
        starts.push(volley.start)
      } else {
        driver.wait_until(driver.next_rest() else panic("it's stuck"))
      }
    }

    estimate = Estimate(wall, changes)
    expect starts.size >= estimate.fewest
    expect starts.count(start => start >= at_rest) <= estimate.most
    expect driver.landing() <= begun + longest_frame(wall)
  }
}
