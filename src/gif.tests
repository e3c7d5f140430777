import random
import ./gif_reader { Picture }

const black = [[u8(0); 3]; 16]

fn image(area: Area, paint: fn(Size, edit [Color])) -> List<u8> {
  images(1, _ => some((area, 0)), (_, y, edit row) => paint(y, edit row))[0]
    else panic("it's missing")
}

// Writes the rows as a GIF, and reads them back. A clear pixel comes back as 255.
fn expect_round_trip(rows: [List<Color>]) {
  area = Area { x: 0, y: 0, width: u16(rows[0].size), height: u16(rows.size) }
  pixels = image(area, (y, edit row) => row.copy_from(rows[y]))
  file = concat([header(area.width, area.height, black), control(2), pixels, trailer])
  expected = rows.map(row => row.map(color => if color == clear { u8(255) } else { u8(color) }))
  expect gif_reader.read(file) == [Picture { centiseconds: 2, rows: expected }]
}

test "a later image covers only its own area, apart from its clear pixels" {
  file = concat([
    header(3, 2, black),
    control(7),
    image(Area { x: 0, y: 0, width: 3, height: 2 }, (y, edit row) => row.fill(u8(y))),
    control(65_535),
    image(Area { x: 1, y: 1, width: 2, height: 1 }, (_, edit row) => row.copy_from([clear, 9])),
    trailer,
  ])
  expect gif_reader.read(file) == [
    Picture { centiseconds: 7, rows: [[0, 0, 0], [1, 1, 1]] },
    Picture { centiseconds: 65_535, rows: [[0, 0, 0], [1, 1, 9]] },
  ]
}

// A row can't be over 65,535 pixels long.
type Runs = List<(Color, u8)> where it.size <= 256

test "runs of any color and length read back" (runs: Runs) {
  var row: List<Color> = [clear]
  for (color, length) in runs { row.grow_by(length, color) }
  expect_round_trip([row, row.reversed(), row])
}

test "an image may end at any width of code" {
  var rng = random.new(1), row = List<Color>()
  for _ in 0..200 {
    row.push(u8(rng.below(16)))
    expect_round_trip([row])
  }
}

test "a large image reads back after its codes have run out" {
  var rng = random.new(2), rows = List<List<Color>>()
  for _ in 0..150 {
    var row = List<Color>()
    while row.size < 400 {
      if rng.below(30) == 0 {
        row.grow_by(rng.below(90), clear)
      } else {
        row.push(u8(rng.below(16)))
      }
    }

    row.truncate(400)
    rows.push(row)
  }

  expect_round_trip(rows)
}

// LZW as it's most simply written, a pixel and a bit at a time.
fn plain_compress(pixels: [Color]) -> List<u8> {
  var longer = Map<(Int, Int), Int>(), matched = Int(pixels[0]), codes: List<(Int, Int)> = [(16, 5)]
  for pixel in pixels[1..] {
    if longer.get((matched, Int(pixel))) is some(code) {
      matched = code
      continue
    }

    next_code = 18 + longer.size
    codes.push((matched, u64(next_code - 1).bit_width()))
    longer[(matched, Int(pixel))] = next_code
    matched = pixel
    if next_code == 4096 {
      codes.push((16, 12))
      longer.clear()
    }
  }

  codes.push((matched, u64(17 + longer.size).bit_width()))
  codes.push((17, min(u64(18 + longer.size).bit_width(), 12)))
  var bytes = List<u8>(), at = 0
  for (code, width) in codes {
    for bit in 0..width {
      if at % 8 == 0 { bytes.push(0) }
      bytes[at / 8] |= u8(((code >> bit) & 1) << (at % 8))
      at += 1
    }
  }

  bytes
}

// Noise, between runs of clear pixels. It may be tiny, or need several bands and sets of codes.
fn random_image(edit rng: random.Rng) -> (Area, List<Color>) {
  most = if rng.below(3) == 0 { 200 } else { 30 }
  area = Area { x: 0, y: 0, width: u16(1 + rng.below(most)), height: u16(1 + rng.below(most)) }
  (size, longest_run) = (Int(area.width) * area.height, 4 << rng.below(8))
  var pixels = List<Color>()
  while pixels.size < size {
    pixels.grow_by(rng.below(longest_run), clear)
    for _ in 0..rng.below(80) { pixels.push(u8(rng.below(16))) }
  }

  pixels.truncate(size)
  (area, pixels)
}

fn expect_plain_bytes(pictures: [(Area, List<Color>)?]) {
  expect images(
    pictures.size,
    i => pictures[i],
    (pixels, y, edit row) => row.copy_from(pixels.chunk(y, row.size)),
  )
    == pictures.map(
      picture => picture.map(((area, pixels)) => image_of(area, plain_compress(pixels)))
    )
}

test "images that are compressed together have the plain version's bytes" (seed: u64) {
  var rng = random.new(seed)
  expect_plain_bytes(List.filled_by(rng.below(8), _ => if rng.below(5) == 0 {
    none
  } else {
    some(random_image(edit rng))
  }))
}

test "the codes may run out within a run of clear pixels, in the longest row" {
  var rng = random.new(3)
  var pixels: List<Color> =
    List.filled_by(each(9000, 9300, 9600, 9900, 10_200), _ => Color(rng.below(16)))
  pixels.grow_to(65_535, clear)
  expect_plain_bytes([some((Area { x: 0, y: 0, width: 65_535, height: 1 }, pixels))])
}
