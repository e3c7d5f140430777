// Lemmas that tie a matrix's words to its dots.
part of matrix

proof fn fewer_still_wait(band: [Block], all: u64, fewer: u64, y: Lane16, face: Face) {
  require band_waits(band, all, y, face), fewer & ~all == 0
  claim band_waits(band, fewer, y, face)
}

proof fn blocks_make_the_matrix(
  event: Event,
  lines: Lines,
  before: [Block],
  after: [Block],
  shape: Shape,
) {
  require before.size == shape.across * shape.down, after.size == before.size
  require every i in 0..after.size {
    after[i].follows(before[i], lines.rows_in(shape, i), lines.columns_in(shape, i), event)
  }

  claim if lines.are_inside(shape) { is_noted(event, lines, before, after, shape) }

  prove every y in 0..16 * shape.down {
    every x in 0..32 * shape.across {
      shape.block_at(x, y) < after.size
        and has(lines.rows_in(shape, shape.block_at(x, y)), y % 16) == has(lines.rows, y)
        and has(lines.columns_in(shape, shape.block_at(x, y)), x % 32) == has(lines.columns, x)
    }
  }
}

spec fn Block.is_wrong_at(self, rows: u16, columns: u32) -> Bool {
  every y in 0..16 {
    if has(rows, y) { columns & ~(@target[y] ^ @sent[y]) == 0 }
  }
}

spec fn ones_below(rows: u16, y: Int) -> Int {
  require 0 <= y <= 16

  (u32(rows) & ((u32(1) << y) - 1)).count_ones()
}

proof fn flips_are_counted(before: Block, after: Block, rows: u16, columns: u32, y: Int) {
  require 0 <= y <= 16, before.is_wrong_at(rows, columns)
  require after.target == before.target, is_flipped(before.sent, after.sent, rows, columns)
  claim after.wrong_above(y) == before.wrong_above(y) - ones_below(rows, y) * columns.count_ones()

  if y > 0 {
    flips_are_counted(before, after, rows, columns, y - 1)
    prove ones_below(rows, y) == ones_below(rows, y - 1) + Int(has(rows, y - 1))
    if has(rows, y - 1) {
      row_is_counted(before.target[y - 1], before.sent[y - 1], columns)
    }
  }
}

proof fn row_is_counted(target: u32, sent: u32, columns: u32) {
  require columns & ~(target ^ sent) == 0
  claim (target ^ (sent ^ columns)).count_ones()
    == (target ^ sent).count_ones() - columns.count_ones()
}

proof fn part_is_wrong(lines: Lines, blocks: [Block], shape: Shape, index: Size) {
  require is_harmless(lines, blocks, shape), index < blocks.size
  claim blocks[index].is_wrong_at(lines.rows_in(shape, index), lines.columns_in(shape, index))

  (block, rows, columns) =
    (blocks[index], lines.rows_in(shape, index), lines.columns_in(shape, index))
  prove every y in 0..16 {
    if has(rows, y) { columns & ~(block.target[y] ^ block.sent[y]) == 0 }
  }
}

// How many of the lines' crossings are in the blocks before this one.
spec fn Lines.dots_before(self, shape: Shape, block: Int) -> Int {
  require 0 <= block <= shape.across * shape.down

  if block == 0 { return 0 }
  in_last = @rows_in(shape, block - 1).count_ones() * @columns_in(shape, block - 1).count_ones()
  @dots_before(shape, block - 1) + in_last
}

proof fn parts_add_up(lines: Lines, shape: Shape) {
  require lines.are_inside(shape)
  claim lines.dots_before(shape, shape.across * shape.down) == lines.dot_count()

  (rows, columns) = (lines.rows, lines.columns)
  if rows != 0 and columns != 0 {
    prove has(rows, rows.bit_width() - 1) and has(columns, columns.bit_width() - 1)
  }

  prove columns.count_ones()
    == u32.wrap(columns).count_ones() + u32.wrap(columns >> 32).count_ones()
  prove rows.count_ones() == lines.rows_above(4)
  bands_add_up(lines, shape, shape.down)
  prove if columns != 0 { lines.rows_above(shape.down) == rows.count_ones() }

  prove if rows != 0 { lines.columns_within(shape) == columns.count_ones() }
}

spec fn Lines.rows_above(self, band: Int) -> Int {
  require 0 <= band <= 4

  if band == 0 {
    0
  } else {
    @rows_above(band - 1) + u16.wrap(@rows >> (16 * (band - 1))).count_ones()
  }
}

spec fn Lines.columns_within(self, shape: Shape) -> Int {
  u32.wrap(@columns).count_ones()
    + if shape.across == 2 { u32.wrap(@columns >> 32).count_ones() } else { 0 }
}

proof fn bands_add_up(lines: Lines, shape: Shape, bands: Int) {
  require 0 <= bands <= shape.down
  claim lines.dots_before(shape, shape.across * bands)
    == lines.rows_above(bands) * lines.columns_within(shape)

  if bands > 0 { bands_add_up(lines, shape, bands - 1) }
}
