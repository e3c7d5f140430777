// Runs all of a wall's panels from one supply, while their discs turn.
//
// The panels fire in volleys. Each gives at most one pulse to a volley, and a volley is over before
// the next begins, so the wall's current is just that of one volley.
import ./bitmap { Bitmap, Span }
import ./matrix { Lines, Row }
import ./queue { Queue }
import ./tile { Tile, tiles_of }
import ./volley { Pulse, Volleys }
import ./units { Microamps }
import ./wall { Panel, Wall, Wiring }

type PanelState {
  wiring: Wiring,
  slowness: Size,  // How many times as many dots the strongest panel can pulse.
  first_tile: Size,
  end_tile: Size,
  current_tile: Size,       // Where the search for a pulse resumes.
  unsent: Size = 0,         // How many of its dots still need a pulse.
  is_queued: Bool = false,  // False if it's finished, or can only wait for discs to come to rest.
}

inline fn PanelState.work(self) -> Size { @unsent * @slowness }

pub type Driver {
  pub readonly now: Duration = 0s,
  pub readonly still_from: Duration = 0s,  // When every disc that was pulsed will be at rest.
  pub readonly unsent: Size = 0,           // How many dots still need a pulse.
  pulse: Duration,
  turn: Duration,
  limit: Microamps,
  coil: Microamps,
  tiles: List<Tile>,
  first_rows: List<Size>,  // Where each tile starts in `rows`.
  is_idle: List<Bool>,     // For each tile, whether it's known to have no dot that's ready.
  rows: List<Row>,
  panels: List<PanelState>,
  queue: Queue = Queue(),
  recent: Volleys = Volleys(),
  rested: Size = 0,  // How many of those have come to rest.
}
  claim every method { @limit == old @limit and @coil == old @coil }

// The wall starts at rest, showing `picture`.
pub fn Driver.new(wall: Wall, picture: Bitmap) -> Driver {
  claim result.limit == wall.limit and result.coil == wall.coil

  tiles = tiles_of(wall)
  var first_rows = List<Size>(), rows = List<Row>(), panels = List<PanelState>()
  strongest = wall.panels.map(largest_pulse).max() else panic("a wall has panels")
  for index, panel in wall.panels {
    first_tile = first_rows.size
    while tiles.get(first_rows.size) is some(tile) and tile.panel == index {
      first_rows.push(rows.size)
      for y in tile.y..tile.y + tile.height {
        dots = picture.dots_at(tile.x, y, tile.width)
        rows.push(Row { target: dots, sent: dots })
      }
    }

    panels.push(PanelState {
      wiring: panel.wiring,
      slowness: strongest / largest_pulse(panel),
      first_tile,
      end_tile: first_rows.size,
      current_tile: first_tile,
    })
  }

  Driver {
    pulse: wall.pulse,
    turn: wall.turn,
    limit: wall.limit,
    coil: wall.coil,
    is_idle: List.filled(tiles.size, false),
    tiles,
    first_rows,
    rows,
    panels,
  }
}

fn largest_pulse(panel: Panel) -> Size {
  rows = min(min(panel.wiring.rows, panel.height), 64)
  columns = min(min(panel.wiring.columns, panel.width), 64)
  min(panel.wiring.dots, rows * columns)
}

// Makes `frame` the picture to work toward. Whatever was unsent of the last one is dropped.
pub fn Driver.aim(edit self, frame: Bitmap) {
  var most_work = 0
  @unsent = 0
  for edit panel in @panels {
    var unsent = 0
    for index in panel.first_tile..panel.end_tile {
      tile = @tiles[index]
      for down, edit row in @rows[@first_rows[index]..@first_rows[index] + tile.height] {
        row.target = frame.dots_at(tile.x, tile.y + down, tile.width)
        unsent += row.changes().count_ones()
      }
    }

    panel.unsent = unsent
    panel.current_tile = panel.first_tile
    panel.is_queued = false
    most_work = max(most_work, panel.work())
    @unsent += unsent
  }

  @is_idle.fill(false)
  @queue.reset(most_work)
  for index in 0..@panels.size { @enqueue(index) }
}

// Fires as many pulses as the supply can feed, puts them in `volley`, and waits for them to end.
// If every unsent dot is still turning, the volley is empty and no time passes.
pub fn Driver.fire(edit self, edit volley: List<Pulse>) {
  claim volley.sum(coils_on) * @coil <= @limit

  volley.clear()
  var spare = @limit / @coil
  while spare > 0 and @queue.pop() is some(panel) {
    invariant spare >= 0 and volley.sum(coils_on) + spare == @limit / @coil

    @panels[panel].is_queued = false
    pulse = @next_pulse(panel, spare) else continue
    @send(pulse)
    spare -= pulse.lines().dot_count()
    volley.push(pulse)
  }

  if volley.is_empty() { return }

  // These go back only now, so that no panel fires twice at once.
  for pulse in volley { @enqueue(@tiles[pulse.tile].panel) }
  @recent.push(@now, volley)
  @still_from = @now + @turn
  @wait_until(@now + @pulse)
}

// Returns when the next disc comes to rest, if any is turning.
pub fn Driver.next_rest(self) -> Duration? { (try @recent.starts.get(@rested)) + @turn }

// A time that has passed means no wait.
pub fn Driver.wait_until(edit self, time: Duration) {
  @now = max(@now, time)
  while @next_rest() is some(rest) and rest <= @now {
    for index in 0..@recent.pulses_of(@rested).size {
      pulse = @recent.pulses_of(@rested)[index]
      matrix.each_one(pulse.rows, down => {
        @rows[@first_rows[pulse.tile] + down].turning &= ~pulse.columns
      })

      @is_idle[pulse.tile] = false
      @enqueue(@tiles[pulse.tile].panel)
    }

    @rested += 1
  }

  // Removing volleys moves those that are left, so it waits until they're few.
  if 4 * @rested > 3 * @recent.count() { @recent.remove_first(replace(edit @rested, 0)) }
}

fn Driver.enqueue(edit self, index: Size) {
  edit panel = @panels[index]
  if panel.is_queued or panel.unsent == 0 { return }
  panel.is_queued = true
  @queue.push(index, panel.work())
}

fn Driver.next_pulse(edit self, index: Size, spare: Int) -> Pulse? {
  claim if result is some(pulse) { @is_harmless(pulse) and pulse.lines().dot_count() <= spare }
  claim if result is some(pulse) { matrix.is_within(pulse.lines(), @panels[index].wiring) }

  edit panel = @panels[index]
  for _ in panel.first_tile..panel.end_tile {
    if not @is_idle[panel.current_tile] {
      tile = @tiles[panel.current_tile]
      rows = @rows[@first_rows[panel.current_tile]..][..tile.height]
      if matrix.choose(rows, panel.wiring, spare) is some(lines) {
        return Pulse(u32(panel.current_tile), lines)
      }

      @is_idle[panel.current_tile] = true
    }

    panel.current_tile += 1
    if panel.current_tile == panel.end_tile { panel.current_tile = panel.first_tile }
  }

  none
}

fn Driver.send(edit self, pulse: Pulse) {
  proved require @is_harmless(pulse)

  matrix.each_one(pulse.rows, down => {
    edit row = @rows[@first_rows[pulse.tile] + down]
    row.sent ^= pulse.columns
    row.turning |= pulse.columns
  })

  @panels[@tiles[pulse.tile].panel].unsent -= pulse.lines().dot_count()
  @unsent -= pulse.lines().dot_count()
}

spec fn Driver.is_harmless(self, pulse: Pulse) -> Bool {
  end = @first_rows[pulse.tile] + @tiles[pulse.tile].height
  end <= @rows.size and matrix.is_harmless(pulse.lines(), @rows[@first_rows[pulse.tile]..end])
}

spec fn coils_on(pulse: Pulse) -> Int { pulse.rows.count_ones() * pulse.columns.count_ones() }
