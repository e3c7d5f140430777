// Lemmas that carry a change to one tile's matrix over to the whole record, and add changes up.
part of record

// The event is noted in the pulse's own matrix, and the other blocks are as they were.
spec fn is_noted_in_tile(
  event: Event,
  pulse: Pulse,
  before: [Block],
  after: [Block],
  layout: Layout,
) -> Bool {
  grid = layout.grids.get(pulse.tile) else return false
  (was, now) = (matrix_of(pulse.tile, before, layout), matrix_of(pulse.tile, after, layout))
  before.size == layout.places.size
    and after.size == before.size
    and matrix.is_noted(event, pulse.lines(), was, now, grid.shape)
    and every i in 0..after.size {
      grid.first_block <= i < grid.end_block() or after[i] == before[i]
    }
}

proof fn one_is_noted(event: Event, pulse: Pulse, before: [Block], after: [Block], layout: Layout) {
  require is_noted_in_tile(event, pulse, before, after, layout)
  claim is_noted(event, [pulse], before, after, layout)
}

proof fn one_is_sent(pulse: Pulse, before: [Block], after: [Block], layout: Layout) {
  require is_noted_in_tile(:pulse, pulse, before, after, layout)
  require matrix.is_harmless(
    pulse.lines(),
    matrix_of(pulse.tile, before, layout),
    layout.grids[pulse.tile].shape,
  )
  require wrong_dots(after) == wrong_dots(before) - coils_on(pulse)
  claim are_sent([pulse], before, after, layout)

  one_is_noted(:pulse, pulse, before, after, layout)
  prove every dot: Dot {
    if pulse.crosses(dot) { state_of(dot, before, layout).waits_for(pulse.face) }
  }
}

proof fn turning_is_inside(pulse: Pulse, blocks: [Block], layout: Layout) {
  require pulse.tile < layout.grids.size
  require every dot: Dot {
    if pulse.crosses(dot) { state_of(dot, blocks, layout).turning }
  }

  claim pulse.lines().are_inside(layout.grids[pulse.tile].shape)

  shape = layout.grids[pulse.tile].shape
  prove every y in 0..64 {
    every x in 0..64 {
      dot = Dot { tile: pulse.tile, x, y }
      if has(pulse.rows, y) and has(pulse.columns, x) {
        state_of(dot, blocks, layout).turning and x < 32 * shape.across and y < 16 * shape.down
      }
    }
  }
}

pub proof fn none_is_sent(blocks: [Block], layout: Layout) {
  claim are_sent([], blocks, blocks, layout)
}

// The earlier pulses left their dots turning, so the next can't cross any of those.
pub proof fn one_more_is_sent(
  earlier: [Pulse],
  next: Pulse,
  before: [Block],
  between: [Block],
  after: [Block],
  layout: Layout,
) {
  require are_sent(earlier, before, between, layout), are_sent([next], between, after, layout)
  claim are_sent(earlier + [next], before, after, layout)

  unfold are_sent(earlier + [next], before, after, layout)
  prove every dot: Dot {
    if next.crosses(dot) { not reaches(earlier, dot) }
  }

  prove every dot: Dot {
    reaches(earlier + [next], dot) == (reaches(earlier, dot) or next.crosses(dot))
  }
}

proof fn only_part_is_recounted(before: [Block], after: [Block], from: Int, to: Int) {
  require 0 <= from <= to <= before.size, after.size == before.size
  require every i in 0..after.size { from <= i < to or after[i] == before[i] }
  claim wrong_dots(after) - wrong_dots(before)
    == wrong_dots(after[from..to]) - wrong_dots(before[from..to])
}

pub proof fn none_wrong_is_complete(blocks: [Block], layout: Layout) {
  claim if wrong_dots(blocks) == 0 { is_complete(blocks, layout) }
}

spec fn is_loaded(block: Block, place: Place, frame: Bitmap) -> Bool {
  every y in 0..16 {
    if y < place.height {
      frame.has_row(place.x, place.y + y, place.width, block.target[y])
    } else {
      block.target[y] == 0
    }
  }
}

proof fn dot_is_loaded(dot: Dot, blocks: [Block], layout: Layout, frame: Bitmap) {
  require blocks.size == layout.places.size
  require every i in 0..blocks.size { is_loaded(blocks[i], layout.places[i], frame) }
  claim state_of(dot, blocks, layout).target == rules.is_bright_in(frame, dot, layout.tiles)
}
