import random
import ./gif_reader { Picture }

const black = [[u8(0); 3]; 16]

// Writes the rows as a GIF, and reads them back. A clear pixel comes back as 255.
fn expect_round_trip(rows: [List<Color>]) {
  area = Area { x: 0, y: 0, width: u16(rows[0].size), height: u16(rows.size) }
  pixels = image(area, (y, edit row) => row.copy_from(rows[y]))
  file = concat([header(area.width, area.height, black), control(2), pixels, trailer])
  expected = rows.map(row => row.map(color => if color == clear { u8(255) } else { u8(color) }))
  expect gif_reader.read(file) == [Picture { centiseconds: 2, rows: expected }]
}

test "a later image covers only its own area, apart from its clear pixels" {
  file = concat([
    header(3, 2, black),
    control(7),
    image(Area { x: 0, y: 0, width: 3, height: 2 }, (y, edit row) => row.fill(u8(y))),
    control(65_535),
    image(Area { x: 1, y: 1, width: 2, height: 1 }, (_, edit row) => row.copy_from([clear, 9])),
    trailer,
  ])
  expect gif_reader.read(file) == [
    Picture { centiseconds: 7, rows: [[0, 0, 0], [1, 1, 1]] },
    Picture { centiseconds: 65_535, rows: [[0, 0, 0], [1, 1, 9]] },
  ]
}

// A row can't be over 65,535 pixels long.
type Runs = List<(Color, u8)> where it.size <= 256

test "runs of any color and length read back" (runs: Runs) {
  var row: List<Color> = [clear]
  for (color, length) in runs { row.grow_by(length, color) }
  expect_round_trip([row, row.reversed(), row])
}

test "an image may end at any width of code" {
  var rng = random.new(1), row = List<Color>()
  for _ in 0..200 {
    row.push(u8(rng.below(16)))
    expect_round_trip([row])
  }
}

test "a large image reads back after its codes have run out" {
  var rng = random.new(2), rows = List<List<Color>>()
  for _ in 0..150 {
    var row = List<Color>()
    while row.size < 400 {
      if rng.below(30) == 0 {
        row.grow_by(rng.below(90), clear)
      } else {
        row.push(u8(rng.below(16)))
      }
    }

    row.truncate(400)
    rows.push(row)
  }

  expect_round_trip(rows)
}
