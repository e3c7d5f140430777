// Films a show as a GIF. After the first picture, each holds only the discs that have moved.
import cpu/simd512
import ./bits { each_one }
import ./clip { Clip, Cuts }
import ./disc { Pose, bright_pose, dark_pose }
import ./gif { Area, Color }
import ./show { Show }
import ./shutter { PictureRate, picture_time }
import ./tile { Tile, tiles_of }
import ./volley { Volley }
import ./wall { Wall }

pub data Format { dot_size: Size, rate: PictureRate = shutter.full_rate }

// A GIF counts how long an image is shown for in 16 bits of these.
const centisecond = 10ms

// A dot in a patch is a Pose, or one of these.
type Cell = u8 where it < 16
const no_disc: Cell = 14
const unchanged: Cell = 15

// A rectangle of the wall, in dots.
type Bounds {
  left: Int = Int.max_value(),
  top: Int = Int.max_value(),
  right: Int = 0,
  bottom: Int = 0,
}

// There's a margin before and after its cells, since a stroke may reach past either end.
type Patch { x: Size, y: Size, width: Size, height: Size, cells: List<Cell> }

const stroke_width = 32
const margin = stroke_width

// The discs that a pulse turns in one row, which are drawn as one vector. The low half has a bit
// for each column from x on, and the high half has 16 bits of x and then of y.
type Stroke = u64

inline fn stroke_x(stroke: Stroke) -> Int { Int((stroke >> 32) & 0xffff) }

inline fn stroke_y(stroke: Stroke) -> Int { Int(stroke >> 48) }

// A volley's strokes, which serve every picture that it's in. Those to the dark face come first.
type Drawing { start: Duration, strokes: List<Stroke>, dark_count: Size, bounds: Bounds }

// Takes a clip's pictures.
pub type Camera {
  turn: Duration,
  dot_size: Size,
  rate: PictureRate,
  sprites: List<Color>,  // A square of pixels for each kind of Cell, and then one vector more.
  by_pixel: List<[Color; 16]>,  // For each pixel of a small square, its color in each kind of Cell.
  tiles: List<Tile>,
}

// It has no image if nothing has moved since the one before.
pub type Picture { time: Duration, image: List<u8>? }

// Joins the pictures up. An image isn't written until the next one says how long it's shown for.
pub type Splicer { latest: List<u8>, shown_from: Duration = 0s }

pub fn default_dot_size(wall: Wall) -> Size { (1024 / max(wall.width, wall.height)).clamp(1, 16) }

// Returns false if the picture would be larger than a GIF can be.
pub fn fits(wall: Wall, dot_size: Size) -> Bool {
  max(wall.width, wall.height) <= 65_535 / dot_size
}

// Pictures are compressed three at a time, and each shows what has moved since the one before.
// A lower rate doesn't get longer clips, since their sound and pulses would fill the memory.
pub fn cuts(wall: Wall, rate: PictureRate) -> Cuts {
  (lookback, step) = (shutter.interval(rate) + wall.turn, 3 * picture_time)
  Cuts { lookback, step, longest: 4 * step, enough_pulses: 1 << 18 }
}

pub fn Splicer.begin<E>(show: Show, camera: Camera, add: fn([u8]) fails E) -> Splicer {
  size = camera.dot_size
  add(gif.header(u16(show.wall.width * size), u16(show.wall.height * size), disc.palette))
  Splicer { latest: camera.image_of(opening(show)) }
}

pub fn Splicer.splice<E>(
  edit self,
  take pictures: List<Picture>,
  camera: Camera,
  add: fn([u8]) fails E,
) {
  for picture in take pictures {
    Picture { time, image } = take picture
    can_stay = time + shutter.interval(camera.rate) - @shown_from <= 65_535 * centisecond
    if image is none and can_stay { continue }

    @write_latest(time, add)
    nothing = Patch(Bounds { left: 0, top: 0, right: 1, bottom: 1 }, unchanged)
    self = Splicer { latest: image else camera.image_of(nothing), shown_from: time }
  }
}

pub fn Splicer.finish<E>(self, length: Duration, add: fn([u8]) fails E) {
  @write_latest(length.round_up(picture_time), add)
  add(gif.trailer)
}

fn Splicer.write_latest<E>(self, until: Duration, add: fn([u8]) fails E) {
  add(gif.control(u16((until - @shown_from) / centisecond)))
  add(@latest)
}

pub fn Camera.new(wall: Wall, format: Format) -> Camera {
  require format.dot_size > 0, fits(wall, format.dot_size)

  Format { dot_size, rate } = format
  sprites = draw_sprites(dot_size)
  var by_pixel = List.filled(min(dot_size * dot_size, 4), [gif.clear; 16])
  for pixel, edit colors in by_pixel {
    for cell in 0..16 { colors[cell] = sprites[cell * dot_size * dot_size + pixel] }
  }

  Camera { turn: wall.turn, dot_size, rate, sprites, by_pixel, tiles: tiles_of(wall) }
}

fn draw_sprites(dot_size: Size) -> List<Color> {
  var pixels = List<Color>()
  for pose in dark_pose..=bright_pose { pixels.append(disc.sprite(u8(pose), dot_size)) }
  pixels.grow_by(dot_size * dot_size, disc.backing)
  pixels.grow_by(dot_size * dot_size + 16, gif.clear)
  pixels
}

fn Patch.new(bounds: Bounds, cell: Cell) -> Patch {
  (width, height) = (bounds.right - bounds.left, bounds.bottom - bounds.top)
  Patch {
    x: bounds.left,
    y: bounds.top,
    width,
    height,
    cells: List.filled(width * height + 2 * margin, cell),
  }
}

inline fn Patch.row(self, y: Size) -> edit [Cell] { @cells[margin..].chunk(y, @width) }

fn opening(show: Show) -> Patch {
  var patch =
    Patch(Bounds { left: 0, top: 0, right: show.wall.width, bottom: show.wall.height }, no_disc)
  for panel in show.wall.panels {
    for y in panel.y..panel.y + panel.height {
      edit cells = patch.row(y)
      for x in panel.x..panel.x + panel.width {
        cells[x] = if show.start.dots_at(x, y, 1) == 1 { bright_pose } else { dark_pose }
      }
    }
  }

  patch
}

// The picture at time 0 is left out, since that's the opening.
pub fn Camera.film(self, clip: Clip) -> List<Picture> {
  times = shutter.times(@rate, clip.rests, max(clip.from, 1us), clip.to)
  if times.size == 1 { return [] }

  drawings = clip.volleys.map(volley => @draw(volley))
  var images = gif.images(
    times.size - 1,
    index => {
      patch = try @movement(drawings, times[index], times[index + 1])
      (@area(patch), patch)
    },
    (patch, y, edit row) => @paint(patch, y, edit row),
  )

  List.filled_by(images.size, i => Picture { time: times[i + 1], image: images[i].take() })
}

simd fn Camera.draw(self, volley: Volley) -> Drawing {
  count = volley.pulses.sum(pulse => {
    halves = Int(u32.wrap(pulse.columns) != 0) + Int(pulse.columns >> stroke_width != 0)
    halves * pulse.rows.count_ones()
  })

  // The list is filled from both ends.
  var strokes = List.filled(count, Stroke(0)), dark_count = 0, bright_from = count
  for pulse in volley.pulses {
    tile = @tiles[pulse.tile]
    (height, is_bright) = (pulse.rows.count_ones(), Int(pulse.face is :bright))
    var corner = (u64(u16(tile.y)) << 48) | (u64(u16(tile.x)) << 32), discs = pulse.columns
    while discs != 0 {
      if u32.wrap(discs) != 0 {
        bright_from -= height * is_bright
        var at = dark_count + (bright_from - dark_count) * is_bright
        dark_count += height * (1 - is_bright)
        each_one(pulse.rows, down => {
          strokes[at] = (corner + (u64(down) << 48)) | u32.wrap(discs)
          at += 1
        })
      }

      (corner, discs) = (corner + (stroke_width << 32), discs >> stroke_width)
    }
  }

  Drawing { start: volley.start, bounds: bounds_of(strokes), strokes, dark_count }
}

simd fn bounds_of(strokes: [Stroke]) -> Bounds {
  simd512.enable()
  var left = Int.max_value(), top = Int.max_value(), right = 0, bottom = 0
  for stroke in strokes {
    left = min(left, stroke_x(stroke) + stroke.trailing_zeros())
    top = min(top, stroke_y(stroke))
    right = max(right, stroke_x(stroke) + (stroke & 0xffff_ffff).bit_width())
    bottom = max(bottom, stroke_y(stroke) + 1)
  }

  Bounds { left, top, right, bottom }
}

inline fn Bounds.joined(self, other: Bounds) -> Bounds {
  Bounds {
    left: min(@left, other.left),
    top: min(@top, other.top),
    right: max(@right, other.right),
    bottom: max(@bottom, other.bottom),
  }
}

// Returns the discs whose pose has changed since the picture at `before`, if there are any.
fn Camera.movement(self, drawings: [Drawing], before: Duration, time: Duration) -> Patch? {
  var bounds = Bounds {}
  @each_move(drawings, before, time, (drawing, _) => { bounds = bounds.joined(drawing.bounds) })
  if bounds.right == 0 { return none }
  var patch = Patch(bounds, unchanged)
  @each_move(drawings, before, time, (drawing, steps) => {
    patch.pose(drawing.strokes[..drawing.dark_count], bright_pose - steps)
    patch.pose(drawing.strokes[drawing.dark_count..], steps)
  })

  patch
}

simd fn Patch.pose(edit self, strokes: [Stroke], pose: Pose) {
  simd512.enable()
  width = Int(u16(@width))
  corner = Int(u16(@y)) * width + @x - margin
  edit all = @cells[..]
  for stroke in strokes {
    at = stroke_y(stroke) * width + stroke_x(stroke) - corner
    edit cells = all[at..at + stroke_width]
    for k in 0..stroke_width {
      cells[k] = if u32.wrap(stroke) & (u32(1) << k) != 0 { pose } else { cells[k] }
    }
  }
}

// The oldest volley comes first, so a disc that has been pulsed again ends in its newer pose.
inline fn Camera.each_move(
  self,
  drawings: [Drawing],
  before: Duration,
  time: Duration,
  visit: fn(Drawing, Pose),
) {
  at_rest = drawings.partition_point(drawing => drawing.start + @turn <= before)
  for drawing in drawings[at_rest..] {
    elapsed = time - drawing.start
    if elapsed <= 0s { break }
    steps = steps_turned(elapsed, @turn)
    if steps != steps_turned(before - drawing.start, @turn) { visit(drawing, u8(steps)) }
  }
}

// A disc is in a resting pose only if it really is at rest.
inline fn steps_turned(elapsed: Duration, turn: Duration) -> Int {
  if elapsed <= 0s { return 0 }
  if elapsed >= turn { return bright_pose }
  1 + elapsed * (bright_pose - 1) / turn
}

fn Camera.image_of(self, patch: Patch) -> List<u8> {
  images =
    gif.images(1, _ => some((@area(patch), ())), (_, y, edit row) => @paint(patch, y, edit row))
  images[0] else panic("no image was left out")
}

fn Camera.area(self, patch: Patch) -> Area {
  Area {
    x: u16(patch.x * @dot_size),
    y: u16(patch.y * @dot_size),
    width: u16(patch.width * @dot_size),
    height: u16(patch.height * @dot_size),
  }
}

// Copies one line of the sprite of each cell in a row.
simd fn Camera.paint(self, patch: Patch, y: Size, edit row: [Color]) {
  require row.size == patch.width * @dot_size

  size = @dot_size
  (cells, line) = (patch.row(y / size), y % size)
  if size == 1 and cells.size >= 32 {
    colors = @by_pixel[0]
    each_vector(cells.size, x => {
      edit pixels = row[x..x + 32]
      for k, cell in cells[x..x + 32] { pixels[k] = colors[cell] }
    })
  } else if size == 2 and cells.size >= 32 {
    (left, right) = (@by_pixel[2 * line], @by_pixel[2 * line + 1])
    each_vector(cells.size, x => {
      edit pixels = row[2 * x..2 * x + 64]
      for k, cell in cells[x..x + 32] {
        (pixels[2 * k], pixels[2 * k + 1]) = (left[cell], right[cell])
      }
    })
  } else {
    for x, cell in cells {
      (from, to) = ((Int(cell) * size + line) * size, x * size)

      // A whole vector is quicker to copy than less, and the next cell covers the excess.
      if size <= 16 and to + 16 <= row.size {
        row[to..to + 16].copy_from(@sprites[from..from + 16])
      } else {
        row[to..to + size].copy_from(@sprites[from..from + size])
      }
    }
  }
}

// Calls `visit` with where each 32 cells of a row start. The last may overlap those before.
inline fn each_vector(count: Size, visit: fn(Size)) {
  require count >= 32

  for x in 0..count by 32 { visit(min(x, count - 32)) }
}
