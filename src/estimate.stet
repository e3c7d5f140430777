// Bounds how many volleys a frame takes, just from how many dots each panel has to change.
import ./wall { Panel, Wall }

// A frame takes at least `fewest`, and no more than `most` once the earlier discs are at rest.
pub data Estimate { fewest: Int, most: Int }

// `changes` has a count for each panel.
pub fn Estimate.new(wall: Wall, changes: [Int]) -> Estimate {
  (supply, total) = (wall.limit / wall.coil, changes.sum())
  var demand = 0
  for index, panel in wall.panels { demand += min(changes[index], panel.largest_pulse()) }

  var fewest = total.ceil_div(supply), most = 0
  for index, panel in wall.panels {
    own = changes[index]
    if own == 0 { continue }
    fewest = max(fewest, own.ceil_div(panel.largest_pulse()))

    // A panel only gets less than this of a row if the volley draws all the power, and the other
    // panels have left too little.
    reach = min(min(panel.wiring.columns, 64), min(panel.largest_pulse(), supply))
    starved = if demand <= supply {
      0
    } else {
      min(total / supply, (total - own) / (supply - reach + 1))
    }

    most = max(most, most_pulses(panel, own, reach) + starved)
  }

  Estimate { fewest, most }
}

// A pulse takes `reach` of the dots in one row of a tile that wait for one face, or else all of
// them. So each such group needs at most one pulse that's smaller.
fn most_pulses(panel: Panel, changes: Int, reach: Int) -> Int {
  groups = min(changes, 2 * panel.height * panel.width.ceil_div(64))
  groups + (changes - groups) / reach
}

// Returns how long they take without a break, until they're over and their discs are at rest.
pub fn time_for(volleys: Int, wall: Wall) -> Duration {
  if volleys == 0 { 0s } else { (volleys - 1) * wall.pulse + max(wall.pulse, wall.turn) }
}
