// Runs all of a wall's panels from one supply, while their discs turn.
//
// The panels fire in volleys. Each gives at most one pulse to a volley, and a volley is over before
// the next begins, so the wall's current is just that of one volley.
import cpu/simd512
import ./bitmap { Bitmap }
import ./matrix { Block, Shape, block_height, block_width }
import ./queue { Queue }
import ./tile { Tile, tiles_of }
import ./volley { Pulse, Volleys }
import ./units { Microamps }
import ./wall { Panel, Wall, Wiring }

// Where a tile's matrix is in the driver's blocks.
type Grid {
  panel: u32,
  first_block: u32,
  shape: Shape,
  is_one_block: Bool,
  is_idle: Bool = false,  // True if it's known to have no dot that's ready.
}

// Most panels have this shape. Passing it as a constant leaves no loops in the matrix's code.
const one_block = Shape { across: 1, down: 1 }

inline fn Grid.size(self) -> Size { @shape.across * @shape.down }

// The dots of the wall that a block stands for.
type Place { panel: Size, x: Size, y: Size, width: u8, height: u8 }

type PanelState {
  wiring: Wiring,
  slowness: Size,    // How many times as many dots the strongest panel can pulse.
  unsent: Size = 0,  // How many of its dots still need a pulse.
  first_tile: u32,
  end_tile: u32,
  current_tile: u32,        // Where the search for a pulse resumes.
  only_block: u32?,         // None if it has several.
  is_queued: Bool = false,  // False if it's finished, or can only wait for discs to come to rest.
}

inline fn PanelState.work(self) -> Size { @unsent * @slowness }

pub type Driver {
  pub readonly now: Duration = 0s,
  pub readonly still_from: Duration = 0s,  // When every disc that was pulsed will be at rest.
  pub readonly unsent: Size = 0,           // How many dots still need a pulse.
  pulse: Duration,
  turn: Duration,
  limit: Microamps,
  coil: Microamps,
  blocks: List<Block>,
  places: List<Place>,  // One for each block.
  grids: List<Grid>,    // One for each tile.
  panels: List<PanelState>,
  queue: Queue = Queue(),
  recent: Volleys = Volleys(),
  rested: Size = 0,  // How many of those have come to rest.
}
  claim every method { @limit == old @limit and @coil == old @coil }

// The wall starts at rest, showing `picture`.
pub fn Driver.new(wall: Wall, picture: Bitmap) -> Driver {
  claim result.limit == wall.limit and result.coil == wall.coil

  tiles = tiles_of(wall)
  var places = List<Place>(), grids = List<Grid>(), panels = List<PanelState>()
  strongest = wall.panels.map(largest_pulse).max() else panic("a wall has panels")
  for index, panel in wall.panels {
    (first_tile, first_block) = (u32(grids.size), u32(places.size))
    while tiles.get(grids.size) is some(tile) and tile.panel == index {
      grids.push(lay_out(tile, edit places))
    }

    panels.push(PanelState {
      wiring: panel.wiring,
      slowness: strongest / largest_pulse(panel),
      first_tile,
      end_tile: u32(grids.size),
      current_tile: first_tile,
      only_block: if places.size == first_block + 1 { first_block } else { none },
    })
  }

  var blocks = List.filled(places.size, Block {})
  load_targets(edit blocks, places, picture)
  for edit block in blocks { block.sent = block.target }
  Driver {
    pulse: wall.pulse,
    turn: wall.turn,
    limit: wall.limit,
    coil: wall.coil,
    blocks,
    places,
    grids,
    panels,
  }
}

// Adds the places of a tile's blocks.
fn lay_out(tile: Tile, edit places: List<Place>) -> Grid {
  first_block = u32(places.size)
  for y in 0..tile.height by block_height {
    for x in 0..tile.width by block_width {
      (width, height) =
        (u8(min(tile.width - x, block_width)), u8(min(tile.height - y, block_height)))
      places.push(Place { panel: tile.panel, x: tile.x + x, y: tile.y + y, width, height })
    }
  }

  shape = Shape {
    across: tile.width.ceil_div(block_width),
    down: tile.height.ceil_div(block_height),
  }

  Grid { panel: u32(tile.panel), first_block, shape, is_one_block: shape == one_block }
}

simd fn load_targets(edit blocks: [Block], places: [Place], frame: Bitmap) {
  require blocks.size == places.size

  for index, place in places {
    frame.copy_rows(place.x, place.y, place.width, edit blocks[index].target[..place.height])
  }
}

fn largest_pulse(panel: Panel) -> Size {
  rows = min(min(panel.wiring.rows, panel.height), 64)
  columns = min(min(panel.wiring.columns, panel.width), 64)
  min(panel.wiring.dots, rows * columns)
}

// Makes `frame` the picture to work toward. Whatever was unsent of the last one is dropped.
pub simd fn Driver.aim(edit self, frame: Bitmap) {
  simd512.enable()
  load_targets(edit @blocks, @places, frame)
  for edit grid in @grids { grid.is_idle = false }
  for edit panel in @panels {
    (panel.unsent, panel.current_tile, panel.is_queued) = (0, panel.first_tile, false)
  }

  for index, block in @blocks { @panels[@places[index].panel].unsent += block.change_count() }
  var most_work = 0
  for panel in @panels { most_work = max(most_work, panel.work()) }
  @unsent = @panels.sum(panel => panel.unsent)
  @queue.reset(most_work)
  for index in 0..@panels.size { @enqueue(u32(index)) }
}

// Fires as many pulses as the supply can feed, puts them in `volley`, and waits for them to end.
// If every unsent dot is still turning, the volley is empty and no time passes.
pub simd fn Driver.fire(edit self, edit volley: List<Pulse>) {
  tested claim volley.sum(coils_on) * @coil <= @limit

  simd512.enable()
  volley.clear()
  var spare = @limit / @coil
  while spare > 0 and @queue.pop() is some(panel) {
    invariant spare >= 0 and volley.sum(coils_on) + spare == @limit / @coil

    @panels[panel].is_queued = false
    pulse = @pulse_panel(panel, spare) else continue
    @panels[panel].unsent -= pulse.lines().dot_count()
    spare -= pulse.lines().dot_count()
    volley.push(pulse)
  }

  if volley.is_empty() { return }

  // These go back only now, so that no panel fires twice at once.
  for pulse in volley { @enqueue(@grids[pulse.tile].panel) }
  @unsent -= @limit / @coil - spare
  @recent.push(@now, volley)
  @still_from = @now + @turn
  @wait_until(@now + @pulse)
}

// Returns when the next disc comes to rest, if any is turning.
pub fn Driver.next_rest(self) -> Duration? { (try @recent.starts.get(@rested)) + @turn }

// A time that has passed means no wait.
pub simd fn Driver.wait_until(edit self, time: Duration) {
  simd512.enable()
  @now = max(@now, time)
  while @next_rest() is some(rest) and rest <= @now {
    for index in 0..@recent.pulses_of(@rested).size {
      pulse = @recent.pulses_of(@rested)[index]
      edit grid = @grids[pulse.tile]
      if grid.is_one_block {
        matrix.settle(edit @blocks.chunk(grid.first_block, 1), one_block, pulse.lines())
      } else {
        matrix.settle(edit @blocks[grid.first_block..][..grid.size()], grid.shape, pulse.lines())
      }

      grid.is_idle = false
      @enqueue(grid.panel)
    }

    @rested += 1
  }

  // Removing volleys moves those that are left, so it waits until they're few.
  if 4 * @rested > 3 * @recent.count() { @recent.remove_first(replace(edit @rested, 0)) }
}

inline fn Driver.enqueue(edit self, index: u32) {
  edit panel = @panels[index]
  if panel.is_queued or panel.unsent == 0 { return }
  panel.is_queued = true
  @queue.push(index, panel.work())
}

// Sends a panel's next pulse, if it has a dot that's ready.
inline fn Driver.pulse_panel(edit self, index: Size, spare: Int) -> Pulse? {
  tested claim if result is some(pulse) { pulse.lines().dot_count() <= spare }
  tested claim if result is some(pulse) { matrix.is_within(pulse.lines(), @panels[index].wiring) }

  edit panel = @panels[index]
  block =
    panel.only_block else return pulse_large_panel(edit panel, edit @grids, edit @blocks, spare)
  Pulse(
    panel.first_tile,
    try pulse_matrix(edit @blocks.chunk(block, 1), one_block, panel.wiring, spare),
  )
}

simd fn pulse_large_panel(
  edit panel: PanelState,
  edit grids: [Grid],
  edit blocks: [Block],
  spare: Int,
) -> Pulse? {
  simd512.enable()
  for _ in panel.first_tile..panel.end_tile {
    edit grid = grids[panel.current_tile]
    if not grid.is_idle {
      edit own = blocks[grid.first_block..][..grid.size()]
      if pulse_matrix(edit own, grid.shape, panel.wiring, spare) is some(lines) {
        return Pulse(panel.current_tile, lines)
      }

      grid.is_idle = true
    }

    panel.current_tile += 1
    if panel.current_tile == panel.end_tile { panel.current_tile = panel.first_tile }
  }

  none
}

inline fn pulse_matrix(
  edit blocks: [Block],
  shape: Shape,
  wiring: Wiring,
  spare: Int,
) -> matrix.Lines? {
  tested claim if result is some(lines) { matrix.is_harmless(lines, old blocks, shape) }

  lines = try matrix.choose(blocks, shape, wiring, spare)
  matrix.send(edit blocks, shape, lines)
  lines
}

spec fn coils_on(pulse: Pulse) -> Int { pulse.rows.count_ones() * pulse.columns.count_ones() }
