// The planner as it's most simply written, a row at a time. The real one has to fire exactly the
// same pulses, in the same order.
import ./bitmap { Bitmap }
import ./bits { each_one }
import ./matrix { Face, Lines }
import ./tile { Tile, tiles_of }
import ./volley { Pulse }
import ./wall { Wall, Wiring }

pub data Row { target: u64 = 0, sent: u64 = 0, turning: u64 = 0 }

fn Row.ready(self, face: Face) -> u64 {
  (@target ^ @sent) & ~@turning & if face is :bright { @target } else { ~@target }
}

pub fn choose(rows: [Row], wiring: Wiring, spare: Int) -> Lines? {
  first = try rows.find_where(row => row.ready(:dark) | row.ready(:bright) != 0)
  face: Face = if rows[first].ready(:bright) != 0 { :bright } else { :dark }
  most_dots = min(wiring.dots, spare)
  var columns = rows[first].ready(face)
  while columns.count_ones() > min(wiring.columns, most_dots) {
    columns ^= u64(1) << (columns.bit_width() - 1)
  }

  var chosen = u64(1) << first, height = 1
  for index in first + 1..rows.size {
    if height == wiring.rows or (height + 1) * columns.count_ones() > most_dots { break }
    if columns & ~rows[index].ready(face) == 0 {
      chosen |= u64(1) << index
      height += 1
    }
  }

  Lines { rows: chosen, columns, face }
}

// The search for a pulse resumes at tiles[current].
type PanelState { tiles: List<Int>, slowness: Int, current: Int = 0, unsent: Int = 0 }

type Waiting { panel: Int, level: Int }

pub type PlainDriver {
  pub readonly now: Duration = 0s,
  wall: Wall,
  tiles: List<Tile>,
  rows: List<List<Row>>,
  panels: List<PanelState>,
  queue: List<Waiting> = [],
  work_per_level: Int = 1,
  pub readonly turning: Deque<(Duration, Pulse)> = Deque(),
}

pub fn PlainDriver.new(wall: Wall, picture: Bitmap) -> PlainDriver {
  tiles = tiles_of(wall)
  rows = tiles.map(tile => List.filled_by(tile.height, down => Row {
    sent: picture.dots_at(tile.x, tile.y + down, tile.width),
  }))

  strengths = wall.panels.map(panel => {
    height = min(min(panel.wiring.rows, panel.height), 64)
    min(panel.wiring.dots, height * min(min(panel.wiring.columns, panel.width), 64))
  })

  strongest = strengths.max() else panic("a wall has panels")
  var panels = strengths.map(strength => PanelState { tiles: [], slowness: strongest / strength })
  for index, tile in tiles { panels[tile.panel].tiles.push(index) }
  PlainDriver { wall, tiles, rows, panels }
}

pub fn PlainDriver.unsent(self) -> Int { @panels.sum(panel => panel.unsent) }

pub fn PlainDriver.aim(edit self, frame: Bitmap) {
  for edit panel in @panels { (panel.current, panel.unsent) = (0, 0) }
  for index, tile in @tiles {
    for down, edit row in @rows[index] {
      row.target = frame.dots_at(tile.x, tile.y + down, tile.width)
      @panels[tile.panel].unsent += (row.target ^ row.sent).count_ones()
    }
  }

  @queue.clear()
  @work_per_level = 1
  while @panels.any(panel => panel.unsent * panel.slowness >= 64 * @work_per_level) {
    @work_per_level *= 2
  }

  for panel in 0..@panels.size { @enqueue(panel) }
}

pub fn PlainDriver.fire(edit self) -> List<Pulse> {
  var pulses = List<Pulse>(), spare = @wall.limit / @wall.coil
  @queue.sort_by(waiting => -waiting.level)
  while spare > 0 and not @queue.is_empty() {
    panel = @queue.remove(0).panel
    pulse = @next_pulse(panel, spare) else continue
    each_one(pulse.rows, down => {
      @rows[pulse.tile][down].sent ^= pulse.columns
      @rows[pulse.tile][down].turning |= pulse.columns
      @panels[panel].unsent -= pulse.columns.count_ones()
      spare -= pulse.columns.count_ones()
    })

    @turning.push_back((@now + @wall.turn, pulse))
    pulses.push(pulse)
  }

  for pulse in pulses { @enqueue(@tiles[pulse.tile].panel) }
  if not pulses.is_empty() { @wait_until(@now + @wall.pulse) }
  pulses
}

pub fn PlainDriver.wait_until(edit self, time: Duration) {
  @now = max(@now, time)
  while @turning.first() is some((rest, pulse)) and rest <= @now {
    each_one(pulse.rows, down => { @rows[pulse.tile][down].turning &= ~pulse.columns })
    @enqueue(@tiles[pulse.tile].panel)
    @turning.pop_front()
  }
}

fn PlainDriver.enqueue(edit self, panel: Int) {
  work = @panels[panel].unsent * @panels[panel].slowness
  if work > 0 and @queue.all(waiting => waiting.panel != panel) {
    @queue.push(Waiting { panel, level: work / @work_per_level })
  }
}

fn PlainDriver.next_pulse(edit self, index: Int, spare: Int) -> Pulse? {
  edit panel = @panels[index]
  for _ in 0..panel.tiles.size {
    tile = panel.tiles[panel.current]
    if choose(@rows[tile], @wall.panels[index].wiring, spare) is some(lines) {
      return Pulse(u32(tile), lines)
    }

    panel.current = (panel.current + 1) % panel.tiles.size
  }

  none
}
