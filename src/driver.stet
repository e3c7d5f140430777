// Runs all of a wall's panels from one supply, while their discs turn.
//
// The panels fire in volleys. Each gives at most one pulse to a volley, and a volley is over before
// the next begins, so the wall's current is just that of one volley.
import ./bitmap { Bitmap, Span }
import ./matrix { Lines, Row }
import ./queue { Queue }
import ./units { Microamps }
import ./wall { Panel, Wall, Wiring }

// A part of a panel whose lines fit in a word each way. Most panels are just one tile.
pub data Tile {
  index: Size,
  panel: Size,
  x: Size,
  y: Size,
  width: Span,
  height: Span,
  first_row: Size,
}

// Bit 0 of the lines is the tile's top row, or its left column.
pub data Pulse { start: Duration, tile: Tile, lines: Lines }

type PanelState {
  wiring: Wiring,
  slowness: Size,  // How many times as many dots the strongest panel can pulse.
  first_tile: Size,
  end_tile: Size,
  current_tile: Size,       // Where the search for a pulse resumes.
  unsent: Size = 0,         // How many of its dots still need a pulse.
  is_queued: Bool = false,  // False if it's finished, or can only wait for discs to come to rest.
}

inline fn PanelState.work(self) -> Size { @unsent * @slowness }

pub type Driver {
  pub readonly now: Duration = 0s,
  pub readonly still_from: Duration = 0s,  // When every disc that was pulsed will be at rest.
  pub readonly unsent: Size = 0,           // How many dots still need a pulse.
  pulse: Duration,
  turn: Duration,
  limit: Microamps,
  coil: Microamps,
  tiles: List<Tile>,
  is_idle: List<Bool>,  // For each tile, whether it's known to have no dot that's ready.
  rows: List<Row>,
  panels: List<PanelState>,
  queue: Queue = Queue(),
  turning: Deque<Pulse> = Deque(),  // Oldest first, which is the order that they come to rest in.
}
  claim every method { @limit == old @limit and @coil == old @coil }

// The wall starts at rest, showing `picture`.
pub fn Driver.new(wall: Wall, picture: Bitmap) -> Driver {
  claim result.limit == wall.limit and result.coil == wall.coil

  var tiles = List<Tile>(), rows = List<Row>(), panels = List<PanelState>()
  strongest = wall.panels.map(largest_pulse).max() else panic("a wall has panels")
  for index, panel in wall.panels {
    first_tile = tiles.size
    (right, bottom) = (panel.x + panel.width, panel.y + panel.height)
    for y in panel.y..bottom by 64 {
      for x in panel.x..right by 64 {
        (width, height) = (min(right - x, 64), min(bottom - y, 64))
        tiles.push(Tile {
          index: tiles.size,
          panel: index,
          x,
          y,
          width,
          height,
          first_row: rows.size,
        })

        for row in y..y + height {
          dots = picture.dots_at(x, row, width)
          rows.push(Row { target: dots, sent: dots })
        }
      }
    }

    panels.push(PanelState {
      wiring: panel.wiring,
      slowness: strongest / largest_pulse(panel),
      first_tile,
      end_tile: tiles.size,
      current_tile: first_tile,
    })
  }

  Driver {
    pulse: wall.pulse,
    turn: wall.turn,
    limit: wall.limit,
    coil: wall.coil,
    is_idle: List.filled(tiles.size, false),
    tiles,
    rows,
    panels,
  }
}

fn largest_pulse(panel: Panel) -> Size {
  rows = min(min(panel.wiring.rows, panel.height), 64)
  columns = min(min(panel.wiring.columns, panel.width), 64)
  min(panel.wiring.dots, rows * columns)
}

// Makes `frame` the picture to work toward. Whatever was unsent of the last one is dropped.
pub fn Driver.aim(edit self, frame: Bitmap) {
  var most_work = 0
  @unsent = 0
  for edit panel in @panels {
    var unsent = 0
    for tile in @tiles[panel.first_tile..panel.end_tile] {
      for down, edit row in @rows[tile.first_row..tile.first_row + tile.height] {
        row.target = frame.dots_at(tile.x, tile.y + down, tile.width)
        unsent += row.changes().count_ones()
      }
    }

    panel.unsent = unsent
    panel.current_tile = panel.first_tile
    panel.is_queued = false
    most_work = max(most_work, panel.work())
    @unsent += unsent
  }

  @is_idle.fill(false)
  @queue.reset(most_work)
  for index in 0..@panels.size { @enqueue(index) }
}

// Fires as many pulses as the supply can feed, puts them in `volley`, and waits for them to end.
// If every unsent dot is still turning, the volley is empty and no time passes.
pub fn Driver.fire(edit self, edit volley: List<Pulse>) {
  claim volley.sum(coils_on) * @coil <= @limit

  volley.clear()
  var spare = @limit / @coil
  while spare > 0 and @queue.pop() is some(panel) {
    invariant spare >= 0 and volley.sum(coils_on) + spare == @limit / @coil

    @panels[panel].is_queued = false
    pulse = @next_pulse(panel, spare) else continue
    @send(pulse)
    spare -= pulse.lines.dot_count()
    volley.push(pulse)
  }

  if volley.is_empty() { return }

  // These go back only now, so that no panel fires twice at once.
  for pulse in volley { @enqueue(pulse.tile.panel) }
  @still_from = @now + @turn
  @wait_until(@now + @pulse)
}

// Returns when the next disc comes to rest, if any is turning.
pub fn Driver.next_rest(self) -> Duration? { (try @turning.first()).start + @turn }

// A time that has passed means no wait.
pub fn Driver.wait_until(edit self, time: Duration) {
  @now = max(@now, time)
  while @turning.first() is some(pulse) and pulse.start + @turn <= @now {
    matrix.each_one(pulse.lines.rows, down => {
      @rows[pulse.tile.first_row + down].turning &= ~pulse.lines.columns
    })

    @is_idle[pulse.tile.index] = false
    @enqueue(pulse.tile.panel)
    @turning.pop_front()
  }
}

fn Driver.enqueue(edit self, index: Size) {
  edit panel = @panels[index]
  if panel.is_queued or panel.unsent == 0 { return }
  panel.is_queued = true
  @queue.push(index, panel.work())
}

fn Driver.next_pulse(edit self, index: Size, spare: Int) -> Pulse? {
  claim if result is some(pulse) { @is_harmless(pulse) and pulse.lines.dot_count() <= spare }
  claim if result is some(pulse) { matrix.is_within(pulse.lines, @panels[index].wiring) }

  edit panel = @panels[index]
  for _ in panel.first_tile..panel.end_tile {
    if not @is_idle[panel.current_tile] {
      tile = @tiles[panel.current_tile]
      rows = @rows[tile.first_row..tile.first_row + tile.height]
      if matrix.choose(rows, panel.wiring, spare) is some(lines) {
        return Pulse { start: @now, tile, lines }
      }

      @is_idle[panel.current_tile] = true
    }

    panel.current_tile += 1
    if panel.current_tile == panel.end_tile { panel.current_tile = panel.first_tile }
  }

  none
}

fn Driver.send(edit self, pulse: Pulse) {
  proved require @is_harmless(pulse)

  matrix.each_one(pulse.lines.rows, down => {
    edit row = @rows[pulse.tile.first_row + down]
    row.sent ^= pulse.lines.columns
    row.turning |= pulse.lines.columns
  })

  @panels[pulse.tile.panel].unsent -= pulse.lines.dot_count()
  @unsent -= pulse.lines.dot_count()
  @turning.push_back(pulse)
}

spec fn Driver.is_harmless(self, pulse: Pulse) -> Bool {
  end = pulse.tile.first_row + pulse.tile.height
  end <= @rows.size and matrix.is_harmless(pulse.lines, @rows[pulse.tile.first_row..end])
}

spec fn coils_on(pulse: Pulse) -> Int {
  pulse.lines.rows.count_ones() * pulse.lines.columns.count_ones()
}
