// Lemmas that tie a matrix's words to its dots.
part of matrix

proof fn fewer_still_wait(band: [Block], all: u64, fewer: u64, y: Lane16, face: Face) {
  require band_waits(band, all, y, face), fewer & ~all == 0
  claim band_waits(band, fewer, y, face)
}

proof fn blocks_make_the_matrix(
  event: Event,
  lines: Lines,
  before: [Block],
  after: [Block],
  shape: Shape,
) {
  require before.size == shape.across * shape.down, after.size == before.size
  require every i in 0..after.size {
    after[i].follows(before[i], lines.rows_in(shape, i), lines.columns_in(shape, i), event)
  }

  claim if lines.are_inside(shape) { is_noted(event, lines, before, after, shape) }

  prove every y in 0..16 * shape.down {
    every x in 0..32 * shape.across {
      shape.block_at(x, y) < after.size
        and has(lines.rows_in(shape, shape.block_at(x, y)), y % 16) == has(lines.rows, y)
        and has(lines.columns_in(shape, shape.block_at(x, y)), x % 32) == has(lines.columns, x)
    }
  }
}
