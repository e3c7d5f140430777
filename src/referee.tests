// A plain wall, a dot at a time, that takes the planner's pulses and expects each to be legal.
import ./bitmap { Bitmap }
import ./matrix { Lines }
import ./tile { Tile, tiles_of }
import ./volley { Pulse }
import ./wall { Panel, Wall }

// A pulse, with when and where it was fired.
pub data Fired { start: Duration, tile: Tile, lines: Lines }

pub fn fired(wall: Wall, start: Duration, pulses: [Pulse]) -> List<Fired> {
  tiles = tiles_of(wall)
  pulses.map(pulse => Fired { start, tile: tiles[pulse.tile], lines: pulse.lines() })
}

pub data Disc { is_bright: Bool, still_from: Duration = 0s }

type Load { until: Duration, panel: Size, dots: Int }

pub type Referee {
  wall: Wall,
  pub readonly discs: List<List<Disc>>,
  loads: List<Load> = [],
  latest: Duration = 0s,
}

pub fn is_bright(picture: Bitmap, x: Int, y: Int) -> Bool { picture.dots_at(x, y, 1) == 1 }

pub fn is_on(panel: Panel, x: Int, y: Int) -> Bool {
  panel.x <= x < panel.x + panel.width and panel.y <= y < panel.y + panel.height
}

// Returns every crossing of a pulse's rows and columns, as (x, y).
pub fn crossings(pulse: Fired) -> List<(Int, Int)> {
  var dots = List<(Int, Int)>()
  for down in 0..pulse.lines.rows.bit_width() {
    for across in 0..pulse.lines.columns.bit_width() {
      if (pulse.lines.rows >> down) & (pulse.lines.columns >> across) & 1 == 1 {
        dots.push((pulse.tile.x + across, pulse.tile.y + down))
      }
    }
  }

  dots
}

pub fn Referee.new(wall: Wall, start: Bitmap) -> Referee {
  discs = List.filled_by(wall.height, y => List.filled_by(wall.width, x => Disc {
    is_bright: is_bright(start, x, y),
  }))

  Referee { wall, discs }
}

// Takes a pulse that's meant for `frame`.
pub fn Referee.receive(edit self, pulse: Fired, frame: Bitmap) {
  expect pulse.start >= @latest
  @latest = pulse.start

  panel = @wall.panels[pulse.tile.panel]
  dots = crossings(pulse)
  for (x, y) in dots {
    expect is_on(panel, x, y)
    edit disc = @discs[y][x]
    expect disc.is_bright != is_bright(frame, x, y)
    expect (pulse.lines.face is :bright) == is_bright(frame, x, y)
    expect disc.still_from <= pulse.start
    disc = Disc { is_bright: pulse.lines.face is :bright, still_from: pulse.start + @wall.turn }
  }

  expect 1 <= dots.size <= panel.wiring.dots
  expect Set.of(dots.map(dot => dot.0)).size <= panel.wiring.columns
  expect Set.of(dots.map(dot => dot.1)).size <= panel.wiring.rows

  @loads.retain(load => load.until > pulse.start)
  expect @loads.all(load => load.panel != pulse.tile.panel)
  @loads.push(Load { until: pulse.start + @wall.pulse, panel: pulse.tile.panel, dots: dots.size })
  expect @current() <= @wall.limit
}

// Returns the current at the start of the latest pulse.
pub fn Referee.current(self) -> Int { @loads.sum(load => load.dots) * @wall.coil }

// Returns when the wall comes to rest showing `frame`, or none if it isn't going to.
pub fn Referee.shows_from(self, frame: Bitmap) -> Duration? {
  var time = 0s
  for panel in @wall.panels {
    for y in panel.y..panel.y + panel.height {
      for x in panel.x..panel.x + panel.width {
        if @discs[y][x].is_bright != is_bright(frame, x, y) { return none }
        time = max(time, @discs[y][x].still_from)
      }
    }
  }

  time
}
