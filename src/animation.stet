// Films a show as a GIF. After the first picture, each holds only the discs that have moved.
import cpu/simd512
import ./clip { Clip, Cuts }
import ./disc { Pose, bright_pose, dark_pose }
import ./gif { Area, Color }
import ./matrix
import ./show { Show }
import ./tile { Tile, tiles_of }
import ./volley { Pulse }
import ./wall { Wall }

// Browsers slow down a GIF that's any quicker. A hold is at least this long, so that a picture is
// always taken during it.
pub const picture_time = 20ms
const picture_centiseconds: u16 = 2

// A dot in a patch is a Pose, or one of these.
type Cell = u8 where it < 16
const no_disc: Cell = 14
const unchanged: Cell = 15

// A rectangle of the wall, in dots.
type Bounds {
  left: Int = Int.max_value(),
  top: Int = Int.max_value(),
  right: Int = 0,
  bottom: Int = 0,
}

// Its cells are followed by enough more for a stroke to be drawn at the last.
type Patch { x: Size, y: Size, width: Size, height: Size, cells: List<Cell> }

const stroke_width = 32

// The discs that a pulse turns in one row, from (x, y) on. They're drawn as one vector.
type Stroke { x: u16, y: u16, discs: u32, face: matrix.Face }

// A volley has the strokes from `first` to `end` of a list.
type Drawing { start: Duration, first: Size, end: Size, bounds: Bounds }

// Takes a clip's pictures.
pub type Camera {
  turn: Duration,
  dot_size: Size,
  sprites: List<Color>,  // A square of pixels for each kind of Cell, and then one vector more.
  by_pixel: List<[Color; 16]>,  // For each pixel of a small square, its color in each kind of Cell.
  tiles: List<Tile>,
}

// A picture's image, or none if nothing has moved since the one before.
pub type Picture = List<u8>?

// Joins the pictures up. An image isn't written until the next one says how long it's shown for.
pub type Splicer { latest: List<u8>, centiseconds: u16 = picture_centiseconds }

pub fn default_dot_size(wall: Wall) -> Size { (1024 / max(wall.width, wall.height)).clamp(1, 16) }

// Returns false if the picture would be larger than a GIF can be.
pub fn fits(wall: Wall, dot_size: Size) -> Bool {
  max(wall.width, wall.height) <= 65_535 / dot_size
}

// Pictures are compressed three at a time, and each shows what has moved since the one before.
pub fn cuts(wall: Wall) -> Cuts {
  step = 3 * picture_time
  Cuts { lookback: picture_time + wall.turn, step, longest: 4 * step, enough_pulses: 1 << 18 }
}

pub fn Splicer.begin<E>(show: Show, camera: Camera, add: fn([u8]) fails E) -> Splicer {
  size = camera.dot_size
  add(gif.header(u16(show.wall.width * size), u16(show.wall.height * size), disc.palette))
  Splicer { latest: camera.image_of(opening(show)) }
}

pub fn Splicer.splice<E>(
  edit self,
  take pictures: List<Picture>,
  camera: Camera,
  add: fn([u8]) fails E,
) {
  for picture in take pictures {
    if picture is none and @centiseconds <= 65_535 - picture_centiseconds {
      @centiseconds += picture_centiseconds
      continue
    }

    @write_latest(add)
    nothing = Patch { x: 0, y: 0, width: 1, height: 1, cells: [unchanged] }
    self = Splicer { latest: picture else camera.image_of(nothing) }
  }
}

pub fn Splicer.finish<E>(self, add: fn([u8]) fails E) {
  @write_latest(add)
  add(gif.trailer)
}

fn Splicer.write_latest<E>(self, add: fn([u8]) fails E) {
  add(gif.control(@centiseconds))
  add(@latest)
}

pub fn Camera.new(wall: Wall, dot_size: Size) -> Camera {
  require dot_size > 0, fits(wall, dot_size)

  sprites = draw_sprites(dot_size)
  var by_pixel = List.filled(min(dot_size * dot_size, 4), [gif.clear; 16])
  for pixel, edit colors in by_pixel {
    for cell in 0..16 { colors[cell] = sprites[cell * dot_size * dot_size + pixel] }
  }

  Camera { turn: wall.turn, dot_size, sprites, by_pixel, tiles: tiles_of(wall) }
}

fn draw_sprites(dot_size: Size) -> List<Color> {
  var pixels = List<Color>()
  for pose in dark_pose..=bright_pose { pixels.append(disc.sprite(u8(pose), dot_size)) }
  pixels.grow_by(dot_size * dot_size, disc.backing)
  pixels.grow_by(dot_size * dot_size + 16, gif.clear)
  pixels
}

fn opening(show: Show) -> Patch {
  (width, height) = (show.wall.width, show.wall.height)
  var cells = List.filled(width * height, no_disc)
  for panel in show.wall.panels {
    for y in panel.y..panel.y + panel.height {
      for x in panel.x..panel.x + panel.width {
        cells[y * width + x] = if show.start.dots_at(x, y, 1) == 1 {
          bright_pose
        } else {
          dark_pose
        }
      }
    }
  }

  Patch { x: 0, y: 0, width, height, cells }
}

// The picture at time 0 is left out, since that's the opening.
pub fn Camera.film(self, clip: Clip) -> List<Picture> {
  first = max(clip.from.round_up(picture_time), picture_time)
  var strokes = List<Stroke>()
  strokes.reserve(2 * clip.volleys.pulses.size)
  drawings = List.filled_by(clip.volleys.count(), index => {
    @draw(clip.volleys.starts[index], clip.volleys.pulses_of(index), edit strokes)
  })

  gif.images(
    (clip.to.round_up(picture_time) - first) / picture_time,
    index => {
      patch = try @movement(drawings, strokes, first + index * picture_time)
      (@area(patch), patch)
    },
    (patch, y, edit row) => @paint(patch, y, edit row),
  )
}

// Adds a volley's strokes, which then serve every picture that it's in.
simd fn Camera.draw(self, start: Duration, pulses: [Pulse], edit strokes: List<Stroke>) -> Drawing {
  first = strokes.size
  var bounds = Bounds {}
  for pulse in pulses {
    tile = @tiles[pulse.tile]
    bounds = bounds.joined(Bounds {
      left: tile.x + pulse.columns.trailing_zeros(),
      top: tile.y + pulse.rows.trailing_zeros(),
      right: tile.x + pulse.columns.bit_width(),
      bottom: tile.y + pulse.rows.bit_width(),
    })

    var x = tile.x + pulse.columns.trailing_zeros()
    var discs = pulse.columns >> pulse.columns.trailing_zeros()
    while discs != 0 {
      matrix.each_one(pulse.rows, down => {
        strokes.push(Stroke {
          x: u16(x),
          y: u16(tile.y + down),
          discs: u32.wrap(discs),
          face: pulse.face,
        })
      })

      (x, discs) = (x + stroke_width, discs >> stroke_width)
    }
  }

  Drawing { start, first, end: strokes.size, bounds }
}

inline fn Bounds.joined(self, other: Bounds) -> Bounds {
  Bounds {
    left: min(@left, other.left),
    top: min(@top, other.top),
    right: max(@right, other.right),
    bottom: max(@bottom, other.bottom),
  }
}

// Returns the discs whose pose has changed since the picture before, if there are any.
fn Camera.movement(self, drawings: [Drawing], strokes: [Stroke], time: Duration) -> Patch? {
  var bounds = Bounds {}
  @each_move(drawings, time, (drawing, _) => { bounds = bounds.joined(drawing.bounds) })
  if bounds.right == 0 { return none }

  (width, height) = (bounds.right - bounds.left, bounds.bottom - bounds.top)
  cells = List.filled(width * height + stroke_width, unchanged)
  var patch = Patch { x: bounds.left, y: bounds.top, width, height, cells }
  @each_move(
    drawings,
    time,
    (drawing, steps) => patch.pose(strokes[drawing.first..drawing.end], steps),
  )
  patch
}

// Shows the strokes' discs that many steps into their turn.
simd fn Patch.pose(edit self, strokes: [Stroke], steps: Pose) {
  simd512.enable()
  width = Int(u16(@width))
  corner = Int(u16(@y)) * width + @x
  poses: [Pose; 2] = [bright_pose - steps, steps]
  edit all = @cells[..]
  for stroke in strokes {
    at = Int(stroke.y) * width + stroke.x - corner
    pose = poses[Int(stroke.face)]
    edit cells = all[at..at + stroke_width]
    for k in 0..stroke_width {
      cells[k] = if stroke.discs & (u32(1) << k) != 0 { pose } else { cells[k] }
    }
  }
}

// The oldest volley comes first, so a disc that has been pulsed again ends in its newer pose.
inline fn Camera.each_move(self, drawings: [Drawing], time: Duration, visit: fn(Drawing, Pose)) {
  at_rest = drawings.partition_point(drawing => drawing.start + @turn <= time - picture_time)
  for drawing in drawings[at_rest..] {
    elapsed = time - drawing.start
    if elapsed <= 0s { break }
    steps = steps_turned(elapsed, @turn)
    if steps != steps_turned(elapsed - picture_time, @turn) { visit(drawing, u8(steps)) }
  }
}

// A disc is in a resting pose only if it really is at rest.
inline fn steps_turned(elapsed: Duration, turn: Duration) -> Int {
  if elapsed <= 0s { return 0 }
  if elapsed >= turn { return bright_pose }
  1 + elapsed * (bright_pose - 1) / turn
}

fn Camera.image_of(self, patch: Patch) -> List<u8> {
  images =
    gif.images(1, _ => some((@area(patch), ())), (_, y, edit row) => @paint(patch, y, edit row))
  images[0] else panic("no image was left out")
}

fn Camera.area(self, patch: Patch) -> Area {
  Area {
    x: u16(patch.x * @dot_size),
    y: u16(patch.y * @dot_size),
    width: u16(patch.width * @dot_size),
    height: u16(patch.height * @dot_size),
  }
}

// Copies one line of the sprite of each cell in a row.
simd fn Camera.paint(self, patch: Patch, y: Size, edit row: [Color]) {
  require row.size == patch.width * @dot_size

  size = @dot_size
  (cells, line) = (patch.cells.chunk(y / size, patch.width), y % size)
  if size == 1 and cells.size >= 32 {
    colors = @by_pixel[0]
    each_vector(cells.size, x => {
      edit pixels = row[x..x + 32]
      for k, cell in cells[x..x + 32] { pixels[k] = colors[cell] }
    })
  } else if size == 2 and cells.size >= 32 {
    (left, right) = (@by_pixel[2 * line], @by_pixel[2 * line + 1])
    each_vector(cells.size, x => {
      edit pixels = row[2 * x..2 * x + 64]
      for k, cell in cells[x..x + 32] {
        (pixels[2 * k], pixels[2 * k + 1]) = (left[cell], right[cell])
      }
    })
  } else {
    for x, cell in cells {
      (from, to) = ((Int(cell) * size + line) * size, x * size)

      // A whole vector is quicker to copy than less, and the next cell covers the excess.
      if size <= 16 and to + 16 <= row.size {
        row[to..to + 16].copy_from(@sprites[from..from + 16])
      } else {
        row[to..to + size].copy_from(@sprites[from..from + size])
      }
    }
  }
}

// Calls `visit` with where each 32 cells of a row start. The last may overlap those before.
inline fn each_vector(count: Size, visit: fn(Size)) {
  require count >= 32

  for x in 0..count by 32 { visit(min(x, count - 32)) }
}
