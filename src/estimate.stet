// Bounds how long a frame takes, without planning it. `longest_frame` is a loose bound for any
// picture, from the wall alone. An Estimate is much closer, but is for one picture, and needs a
// count of the dots that each panel has to change.
import ./wall { Panel, Wall }

// Returns the most that any frame can take from when it begins until it lands.
pub fn longest_frame(wall: Wall) -> Duration {
  // Once the earlier discs are at rest, a volley either draws all the power, or takes a dot from
  // every panel that has any left.
  areas = wall.panels.map(panel => panel.width * panel.height)
  volleys = areas.sum() / (wall.limit / wall.coil) + (areas.max() else panic("a wall has panels"))

  // One turn is for those discs, and one for the frame's own. One more volley may be under way when
  // the first turn ends.
  (volleys + 1) * wall.pulse + 2 * wall.turn
}

// A frame takes at least `fewest`, and no more than `most` once the earlier discs are at rest.
pub data Estimate { fewest: Int, most: Int }

// `changes` has a count for each panel.
pub fn Estimate.new(wall: Wall, changes: [Int]) -> Estimate {
  (supply, total) = (wall.limit / wall.coil, changes.sum())
  var demand = 0
  for index, panel in wall.panels { demand += min(changes[index], panel.largest_pulse()) }

  var fewest = total.ceil_div(supply), most = 0
  for index, panel in wall.panels {
    own = changes[index]
    if own == 0 { continue }
    fewest = max(fewest, own.ceil_div(panel.largest_pulse()))

    // This is the most of one row that a pulse can take. A panel is never short of power if the
    // supply can feed every panel's largest pulse at once.
    reach = min(min(panel.wiring.columns, 64), min(panel.largest_pulse(), supply))
    starved = if demand <= supply { 0 } else { most_starved(own, total, reach, supply) }

    // The frame lasts until its slowest panel is done, which has a pulse or starves in each volley.
    most = max(most, most_pulses(panel, own, reach) + starved)
  }

  Estimate { fewest, most }
}

// A pulse takes `reach` of the dots in one row of a tile that wait for one face, or else all of
// them. So each such group needs at most one pulse that's smaller.
fn most_pulses(panel: Panel, changes: Int, reach: Int) -> Int {
  groups = min(changes, 2 * panel.height * panel.width.ceil_div(64))
  groups + (changes - groups) / reach
}

// Returns the most volleys in which a panel starves, which means that too little power is left for
// a pulse that most_pulses counts. The panel has `own` of the frame's `total` changes.
inline fn most_starved(own: Int, total: Int, reach: Int, supply: Int) -> Int {
  // It takes any power that is left, so each such volley pulses `supply` of the frame's dots.
  full_volleys = total / supply

  // It's left `reach - 1` at most, so each also pulses the rest of the supply on other panels.
  taken_by_others = (total - own) / (supply - reach + 1)
  min(full_volleys, taken_by_others)
}

// Returns how long some volleys take without a break, until they're over and their discs rest.
pub fn time_for(volleys: Int, wall: Wall) -> Duration {
  if volleys == 0 { 0s } else { (volleys - 1) * wall.pulse + max(wall.pulse, wall.turn) }
}
