// Films a show as a GIF. After the first picture, each holds only the discs that have moved.
import parallel
import ./bitmap { Bitmap }
import ./disc { Pose, bright_pose, dark_pose }
import ./gif { Color }
import ./matrix
import ./show { Show }
import ./tile { Tile, tiles_of }
import ./volley { Pulse, Volleys }
import ./wall { Wall }

// Browsers slow down a GIF that's any quicker. A hold is at least this long, so that a picture is
// always taken during it.
pub const picture_time = 20ms
const picture_centiseconds: u16 = 2

const batch_size = 96  // This many pictures are drawn side by side.

// A dot in a patch is a Pose, or one of these.
type Cell = u8 where it < 16
const no_disc: Cell = 14
const unchanged: Cell = 15

// A rectangle of the wall, in dots.
type Patch { x: Size, y: Size, width: Size, height: Size, cells: List<Cell> }

type Camera {
  turn: Duration,
  dot_size: Size,
  sprites: List<Color>,  // A square of pixels for each kind of Cell.
  next_time: Duration = picture_time,
  tiles: List<Tile>,
  moving: Volleys = Volleys(),  // Those whose discs haven't yet been filmed at rest, in order.
  latest: Image,
}

// An image isn't written until the next one says how long it's shown for.
type Image { bytes: List<u8>, centiseconds: u16 = picture_centiseconds }

pub fn default_dot_size(wall: Wall) -> Size { (1024 / max(wall.width, wall.height)).clamp(1, 16) }

// Returns false if the picture would be larger than a GIF can be.
pub fn fits(wall: Wall, dot_size: Size) -> Bool {
  max(wall.width, wall.height) <= 65_535 / dot_size
}

pub fn write<E>(
  show: Show,
  dot_size: Size,
  load: fn(Size, edit Bitmap) fails E,
  add: fn([u8]) fails E,
) {
  require dot_size > 0, fits(show.wall, dot_size)

  add(gif.header(u16(show.wall.width * dot_size), u16(show.wall.height * dot_size), disc.palette))
  var camera = Camera(show, dot_size)
  summary = show.play(load, (_, start, volley) => {
    // A picture can be taken once every pulse before it is known.
    while camera.next_time + (batch_size - 1) * picture_time <= start {
      camera.take_pictures(batch_size, add)
    }

    camera.moving.push(start, volley)
  })

  while camera.next_time < summary.length {
    remaining = (summary.length - camera.next_time).round_up(picture_time) / picture_time
    camera.take_pictures(min(remaining, batch_size), add)
  }

  camera.latest.write(add)
  add(gif.trailer)
}

fn Camera.new(show: Show, dot_size: Size) -> Camera {
  sprites = draw_sprites(dot_size)
  latest = Image { bytes: opening(show).image(sprites, dot_size) }
  Camera { turn: show.wall.turn, dot_size, sprites, tiles: tiles_of(show.wall), latest }
}

fn draw_sprites(dot_size: Size) -> List<Color> {
  var pixels = List<Color>()
  for pose in dark_pose..=bright_pose { pixels.append(disc.sprite(u8(pose), dot_size)) }
  pixels.grow_by(dot_size * dot_size, disc.backing)
  pixels.grow_by(dot_size * dot_size, gif.clear)
  pixels
}

fn opening(show: Show) -> Patch {
  (width, height) = (show.wall.width, show.wall.height)
  var cells = List.filled(width * height, no_disc)
  for panel in show.wall.panels {
    for y in panel.y..panel.y + panel.height {
      for x in panel.x..panel.x + panel.width {
        cells[y * width + x] = if show.start.dots_at(x, y, 1) == 1 {
          bright_pose
        } else {
          dark_pose
        }
      }
    }
  }

  Patch { x: 0, y: 0, width, height, cells }
}

fn Camera.take_pictures<E>(edit self, count: Size, add: fn([u8]) fails E) {
  images = parallel
    .filled_by(count.ceil_div(12), part => {
      gif.images(
        min(12, count - 12 * part),
        i => @movement(@next_time + (12 * part + i) * picture_time)
          .map(patch => (patch.area(@dot_size), patch)),
        (patch, y, edit row) => patch.paint(@sprites, @dot_size, y, edit row),
      )
    })
    .flatten()

  for image in take images {
    if image is none and @latest.centiseconds <= 65_535 - picture_centiseconds {
      @latest.centiseconds += picture_centiseconds
      continue
    }

    @latest.write(add)
    nothing = Patch { x: 0, y: 0, width: 1, height: 1, cells: [unchanged] }
    @latest = Image { bytes: image else nothing.image(@sprites, @dot_size) }
  }

  @next_time += count * picture_time
  @moving.remove_first(@count_at_rest(@next_time - picture_time))
}

fn Image.write<E>(self, add: fn([u8]) fails E) {
  add(gif.control(@centiseconds))
  add(@bytes)
}

fn Camera.count_at_rest(self, time: Duration) -> Size {
  @moving.starts.partition_point(start => start + @turn <= time)
}

// Returns the discs whose pose has changed since the picture before, if there are any.
fn Camera.movement(self, time: Duration) -> Patch? {
  var left = Int.max_value(), top = Int.max_value(), right = 0, bottom = 0
  @each_move(time, (pulse, tile, _) => {
    left = min(left, tile.x + pulse.columns.trailing_zeros())
    top = min(top, tile.y + pulse.rows.trailing_zeros())
    right = max(right, tile.x + pulse.columns.bit_width())
    bottom = max(bottom, tile.y + pulse.rows.bit_width())
  })

  if right == 0 { return none }
  (width, height) = (right - left, bottom - top)
  var cells = List.filled(width * height, unchanged)
  @each_move(time, (pulse, tile, pose) => matrix.each_one(pulse.rows, down => {
    row_start = (tile.y + down - top) * width + tile.x - left
    matrix.each_one(pulse.columns, across => { cells[row_start + across] = pose })
  }))

  Patch { x: left, y: top, width, height, cells }
}

// The oldest pulse comes first, so a disc that has been pulsed again ends in its newer pose.
inline fn Camera.each_move(self, time: Duration, visit: fn(Pulse, Tile, Pose)) {
  for index in @count_at_rest(time - picture_time)..@moving.count() {
    elapsed = time - @moving.starts[index]
    if elapsed <= 0s { break }
    steps = steps_turned(elapsed, @turn)
    if steps == steps_turned(elapsed - picture_time, @turn) { continue }
    for pulse in @moving.pulses_of(index) {
      visit(
        pulse,
        @tiles[pulse.tile],
        u8(if pulse.face is :bright { steps } else { bright_pose - steps }),
      )
    }
  }
}

// A disc is in a resting pose only if it really is at rest.
inline fn steps_turned(elapsed: Duration, turn: Duration) -> Int {
  if elapsed <= 0s { return 0 }
  if elapsed >= turn { return bright_pose }
  1 + elapsed * (bright_pose - 1) / turn
}

fn Patch.area(self, size: Size) -> gif.Area {
  gif.Area {
    x: u16(@x * size),
    y: u16(@y * size),
    width: u16(@width * size),
    height: u16(@height * size),
  }
}

fn Patch.paint(self, sprites: [Color], size: Size, y: Size, edit row: [Color]) {
  paint_row(@cells.chunk(y / size, @width), sprites, size, y % size, edit row)
}

fn Patch.image(self, sprites: [Color], size: Size) -> List<u8> {
  images = gif.images(
    1,
    _ => some((@area(size), 0)),
    (_, y, edit row) => @paint(sprites, size, y, edit row),
  )
  images[0] else panic("no image was left out")
}

// Copies one line of each cell's sprite.
simd fn paint_row(cells: [Cell], sprites: [Color], size: Size, line: Size, edit row: [Color]) {
  require row.size == cells.size * size

  if size == 1 {
    var colors = [gif.clear; 16]
    colors.copy_from(sprites)
    for x, cell in cells { row[x] = colors[cell] }
    return
  }

  for x, cell in cells {
    from = (Int(cell) * size + line) * size
    row[x * size..(x + 1) * size].copy_from(sprites[from..from + size])
  }
}
