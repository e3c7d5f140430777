import ./gif_reader
import ./referee { Fired, is_bright, is_on }
import ./samples { WallKind, each_random_show, random_cued_show, row_show }
import ./stage { Performance, PlayedVolley, Staged }
import ./studio { Output }

fn filmed(staged: Staged, dot_size: Size, rate: PictureRate = 50) -> List<gif_reader.Picture> {
  gif_reader.read(staged.file([:gif], Format { dot_size, rate }))
}

// Draws the wall from nothing, a pixel at a time, given the pose of the disc at each (x, y).
fn drawn(
  wall: Wall,
  size: Size,
  looks: [List<Color>],
  pose_at: fn(Int, Int) -> Int,
) -> List<List<u8>> {
  List.filled_by(wall.height * size, y => List.filled_by(wall.width * size, x => {
    if not wall.panels.any(panel => is_on(panel, x / size, y / size)) { return u8(disc.backing) }
    u8(looks[pose_at(x / size, y / size)][y % size * size + x % size])
  }))
}

fn looks_at(size: Size) -> List<List<Color>> {
  List.filled_by(14, pose => disc.sprite(u8(pose), size))
}

type DotSize = Int where 1 <= it <= 3

test "every picture shows each disc where its latest pulse has turned it" (
  seed: u64,
  wanted: DotSize,
) {
  staged = each_random_show(seed)
  show = staged.show
  size = if show.wall.width * show.wall.height * wanted < 800 { wanted } else { 1 }
  looks = looks_at(size)
  var pulses = Deque<Fired>(), latest = Map<(Int, Int), Fired>(), time = 0s
  Performance { volleys, summary } = staged.play()
  for volley in volleys {
    for pulse in volley.pulses { pulses.push_back(pulse) }
  }

  for picture in filmed(staged, size) {
    expect picture.centiseconds > 0 and picture.centiseconds % 2 == 0
    for _ in 0..picture.centiseconds / 2 {
      while pulses.first() is some(pulse) and pulse.start < time {
        for dot in referee.crossings(pulse) { latest[dot] = pulse }
        pulses.pop_front()
      }

      expect picture.rows == drawn(show.wall, size, looks, (x, y) => {
        pulse = latest.get((x, y)) else return if is_bright(show.start, x, y) { 13 } else { 0 }
        steps = min(1 + (time - pulse.start) * 12 / show.wall.turn, 13)
        if pulse.lines.face is :bright { steps } else { 13 - steps }
      })

      time += 20ms
    }
  }

  expect time == summary.length.round_up(20ms)
}

fn expect_marked_frames_filmed(seed: u64, kind: WallKind, rate: PictureRate = 50) {
  var staged = each_random_show(seed, kind)
  staged.show.hold = picture_time
  show = staged.show
  pictures = filmed(staged, 1, rate)
  looks = looks_at(1)
  var at = 0
  for index, frame in staged.frames {
    complete = drawn(show.wall, 1, looks, (x, y) => if is_bright(frame, x, y) { 13 } else { 0 })
    if show.is_marked[index] {
      at += pictures[at..].find_where(picture => picture.rows == complete)
        else panic("frame {index} is missing")
    }

    if index == staged.frames.size - 1 { expect pictures[pictures.size - 1].rows == complete }
  }
}

test "the marked frames are in the GIF in order, and it ends on the last" (seed: u64) {
  expect_marked_frames_filmed(seed, :small)
}

test "the marked frames are in the GIF on large panels, and on panels that are batched" {
  expect_marked_frames_filmed(u64(each(0..3)), each(WallKind.large, :batched))
}

test "a pause that's too long for one picture takes two" {
  var staged = row_show("#", 1ms, 20ms)
  staged.show.rate = 1
  pictures = filmed(staged, 1)
  expect pictures.map(picture => picture.centiseconds) == [2, 65_534, 34_464]
  expect pictures[1].rows == [[disc.bright_face]] and pictures[2].rows == pictures[1].rows
}

test "a GIF can be up to 65,535 pixels each way" {
  wall = row_show("###", 1ms, 1ms).show.wall
  expect fits(wall, 21_845) and not fits(wall, 21_846)
}

test "a row of any length is painted with its cells' sprites, at any size" {
  (size, width) = (each(1, 2, 3, 17), each(1, 31, 32, 77))
  camera = Camera(row_show("#", 1ms, 1ms).show.wall, Format { dot_size: size })
  var patch = Patch(Bounds { left: 0, top: 0, right: width, bottom: 1 }, unchanged)
  for x, edit cell in patch.row(0) { cell = Cell(x * 7 % 15) }
  var row = List.filled(width * size, gif.clear)
  for y in 0..size {
    camera.paint(patch, y, edit row)
    for x, color in row {
      expect color == camera.sprites[(Int(patch.row(0)[x / size]) * size + y) * size + x % size]
    }
  }
}

const lighter_rates: [PictureRate; 5] = [1, 2, 5, 10, 25]

fn delays(staged: Staged, rate: PictureRate) -> List<Int> {
  filmed(staged, 1, rate).map(picture => picture.centiseconds)
}

// Returns the index of the picture that's on the screen in each hundredth of a second.
fn screenings(pictures: [gif_reader.Picture]) -> List<Int> {
  var indexes = List<Int>()
  for index, picture in pictures { indexes.grow_by(picture.centiseconds, index) }
  indexes
}

// Returns the times of the full GIF's pictures that show a frame at rest, going by the pulses.
fn times_at_rest(
  volleys: [PlayedVolley],
  frame: Int,
  turn: Duration,
  length: Duration,
) -> List<Duration> {
  List.filled_by(length.round_up(20ms) / 20ms, index => index * 20ms).filter(time => {
    volleys.all(volley => if volley.frame <= frame {
      volley.start + turn <= time
    } else {
      time <= volley.start
    })
  })
}

// Returns the times of the pictures that marked frames need, besides one every 1/N of a second.
fn extra_times(staged: Staged, rate: Int) -> List<Duration> {
  Performance { volleys, summary } = staged.play()
  var extras = List<Duration>()
  for frame, is_marked in staged.show.is_marked {
    if not is_marked and frame < staged.frames.size - 1 { continue }
    times = times_at_rest(volleys, frame, staged.show.wall.turn, summary.length)
    if times.all(time => time.ms() * rate % 1000 != 0) { extras.push(times[0]) }
  }

  extras
}

test "a lighter GIF shows what the full one does every 1/N of a second, for as long" (seed: u64) {
  staged = each_random_show(seed)
  full = filmed(staged, 1)
  in_full = screenings(full)
  for rate in lighter_rates {
    light = filmed(staged, 1, rate)
    in_light = screenings(light)
    expect in_light.size == in_full.size and light.all(picture => picture.centiseconds >= 2)
    extras = extra_times(staged, rate)
    for time, index in in_light {
      if time % (100 / rate) == 0 or extras.has(time * 10ms) {
        expect light[index].rows == full[in_full[time]].rows
      } else {
        expect index == in_light[time - 1]
      }
    }
  }
}

test "a lighter GIF's last picture may be a short one" {
  var staged = row_show("#... ##.. ###. ####", 10ms, 50ms)
  staged.show.hold = 100ms
  expect staged.summary().length == 450ms
  expect delays(staged, 10) == [10, 10, 10, 10, 6]
}

test "a lighter GIF has the marked frames in order, and ends on the last" (seed: u64) {
  expect_marked_frames_filmed(seed, :small, lighter_rates[seed % 5])
}

test "a lighter GIF has the marked frames on large panels, and on panels that are batched" {
  expect_marked_frames_filmed(3, each(WallKind.large, :batched), 2)
}

test "a marked frame between two pictures gets its own, and so does a last frame after them" {
  pictures = filmed(row_show("#.. ##.! ... ..#", 10ms, 50ms), 1, 1)
  expect pictures.map(picture => picture.centiseconds) == [16, 20, 4]
  expect pictures.map(picture => picture.rows[0].count(color => color == disc.bright_face))
    == [0, 2, 1]
}

test "a lighter GIF splits a long pause at one of its own pictures" {
  var staged = row_show("#", 1ms, 20ms)
  staged.show.rate = 1
  expect delays(staged, 1) == [100, 65_500, 34_400]
  expect delays(staged, 25) == [4, 65_532, 34_464]
}

test "the sound and the pulses are the same beside a lighter GIF" (seed: u64) {
  (staged, output) = (random_cued_show(seed), each(Output.wav, :pulses))
  format = Format { dot_size: 1, rate: lighter_rates[seed % 5] }
  expect staged.file([output, :gif], format) == staged.file([output])
}
