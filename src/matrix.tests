import random
import ./bits { each_one }
import ./plain_driver { Row }

// Chooses from a matrix that's just large enough for the rows.
fn choose_from(rows: [Row], wiring: Wiring, spare: Int) -> Lines? {
  is_wide = rows.any(row => (row.target | row.sent) >> 32 != 0)
  shape = Shape { across: if is_wide { 2 } else { 1 }, down: max(rows.size.ceil_div(16), 1) }
  var blocks = List.filled(shape.across * shape.down, Block {})
  for y, row in rows {
    for side in 0..shape.across {
      edit block = blocks[y / 16 * shape.across + side]
      block.target[y % 16] = u32.wrap(row.target >> (32 * side))
      block.sent[y % 16] = u32.wrap(row.sent >> (32 * side))
      block.turning[y % 16] = u32.wrap(row.turning >> (32 * side))
    }
  }

  choose(blocks, shape, wiring, spare)
}

const strong = Wiring { dots: 4096, rows: 64, columns: 64 }

// Returns the pulses that it takes to reach the targets, if every disc turned at once.
fn pulses_for(take start: List<Row>, wiring: Wiring) -> List<Lines> {
  var rows = start, pulses = List<Lines>()
  while choose_from(rows, wiring, 4096) is some(lines) {
    each_one(lines.rows, index => { rows[index].sent ^= lines.columns })
    pulses.push(lines)
  }

  expect rows.all(row => row.sent == row.target)
  pulses
}

fn from_dark(targets: [u64]) -> List<Row> { targets.map(target => Row { target }) }

test "a whole matrix takes one pulse, and a checkerboard two" {
  all = u64.max_value()
  expect pulses_for(from_dark([all; 64]), strong)
    == [Lines { rows: all, columns: all, face: :bright }]
  expect pulses_for(from_dark([0b0101, 0b1010, 0b0101, 0b1010]), strong) == [
    Lines { rows: 0b0101, columns: 0b0101, face: :bright },
    Lines { rows: 0b1010, columns: 0b1010, face: :bright },
  ]
}

test "a diagonal can't be grouped, since its other crossings would flip" {
  expect pulses_for(from_dark([0b001, 0b010, 0b100]), strong).size == 3
}

test "a line that moves takes a pulse for each face" {
  expect pulses_for(List.filled(7, Row { target: 0b10, sent: 0b01 }), strong) == [
    Lines { rows: 0x7f, columns: 0b10, face: :bright },
    Lines { rows: 0x7f, columns: 0b01, face: :dark },
  ]
}

test "each of the wiring's limits splits a block" {
  block = from_dark([0xf; 4])
  expect pulses_for(block, Wiring { ..strong, dots: 8 }).size == 2
  expect pulses_for(block, Wiring { ..strong, rows: 1 }).size == 4
  expect pulses_for(block, Wiring { ..strong, columns: 1 }).size == 4
}

test "a turning disc is left out, and keeps its row from sharing a pulse" {
  rows = [Row { target: 0b11 }, Row { target: 0b11, turning: 0b10 }, Row { target: 0b11 }]
  expect choose_from(rows, strong, 99) == Lines { rows: 0b101, columns: 0b11, face: :bright }
  expect choose_from([Row { target: 1, turning: 1 }], strong, 99) is none
}

type Few = Int where 1 <= it <= 12
type SmallRows = List<(u8, u8, u8)> where it.size <= 64

test "a pulse crosses only waiting dots, within every limit" (
  words: SmallRows,
  limits: (Few, Few, Few),
  spare: Few,
) {
  rows = words.map(((target, sent, turning)) => Row { target, sent, turning })
  wiring = Wiring { dots: limits.0, rows: limits.1, columns: limits.2 }
  lines = choose_from(rows, wiring, spare) else {
    expect rows.all(row => row.target | row.turning == row.sent | row.turning)
    return
  }

  var dots = 0
  for y in 0..64 {
    for x in 0..64 {
      if (lines.rows >> y) & (lines.columns >> x) & 1 == 0 { continue }
      wanted: u64 = if lines.face is :bright { 1 } else { 0 }
      expect (rows[y].target >> x) & 1 == wanted and (rows[y].sent >> x) & 1 != wanted
      expect (rows[y].turning >> x) & 1 == 0
      dots += 1
    }
  }

  expect dots == lines.dot_count() and 1 <= dots <= min(spare, wiring.dots)
  expect lines.rows.count_ones() <= wiring.rows and lines.columns.count_ones() <= wiring.columns
}

test "grouping never takes more pulses than a row at a time" (words: SmallRows, dots: Few) {
  rows = words.map(((target, sent, _)) => Row { target, sent })
  row_by_row = rows.sum(row => {
    (row.target & ~row.sent).count_ones().ceil_div(dots)
      + (row.sent & ~row.target).count_ones().ceil_div(dots)
  })

  expect pulses_for(rows, Wiring { ..strong, dots }).size <= row_by_row
}

test "the pulse that's chosen is the plain version's, on a matrix of any size" (seed: u64) {
  var rng = random.new(seed)
  pattern = u64(rng.below(1 << 32)) << rng.below(33)
  rows = List.filled_by(1 + rng.below(64), _ => {
    odd_dot = u64(1) << rng.below(pattern.bit_width().clamp(1, 64))
    match rng.below(6) {
      0 => Row { target: pattern }
      1 => Row { target: pattern, turning: odd_dot }
      2 => Row { sent: pattern | odd_dot }
      else => Row { target: pattern, sent: pattern }
    }
  })

  wiring = Wiring { dots: 1 + rng.below(600), rows: 1 + rng.below(20), columns: 1 + rng.below(30) }
  spare = 1 + rng.below(600)
  expect choose_from(rows, wiring, spare) == plain_driver.choose(rows, wiring, spare)
}
