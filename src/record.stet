// The planner's record of the whole wall, which is a list of blocks and their layout. Every change
// to it is made here, with a claim about what that does to each dot.
import ./bitmap { Bitmap }
import ./bits { has }
import ./layout { Layout, Place }
import ./matrix { Block, DotState, Event, Shape, wrong_dots }
import ./rules
import ./tile { Dot }
import ./volley { Pulse, coils_on, reaches }

part proofs/record

// Returns the record of a wall that's at rest, and has nothing to change.
pub fn showing(picture: Bitmap, layout: Layout) -> List<Block> {
  claim result.size == layout.places.size and wrong_dots(result) == 0
  claim every dot: Dot {
    is_bright = rules.is_bright_in(picture, dot, layout.tiles)
    state_of(dot, result, layout) == DotState { target: is_bright, sent: is_bright }
  }

  var blocks = List.filled(layout.places.size, Block {})
  load_targets(edit blocks, layout, picture)
  spec loaded = blocks
  for edit block in blocks { block.sent = block.target }
  prove every dot: Dot {
    is_bright = state_of(dot, loaded, layout).target
    state_of(dot, blocks, layout) == DotState { target: is_bright, sent: is_bright }
  }

  blocks
}

pub simd fn load_targets(edit blocks: [Block], layout: Layout, frame: Bitmap) {
  require blocks.size == layout.places.size
  claim every i, block in blocks {
    block.sent == (old blocks)[i].sent and block.turning == (old blocks)[i].turning
  }

  claim every dot: Dot {
    target = rules.is_bright_in(frame, dot, layout.tiles)
    state_of(dot, blocks, layout) == DotState { ..state_of(dot, old blocks, layout), target }
  }

  for index, place in layout.places {
    frame.copy_rows(place.x, place.y, place.width, place.height, edit blocks[index].target)
  }

  prove every dot: Dot {
    state_of(dot, blocks, layout).target == rules.is_bright_in(frame, dot, layout.tiles)
  } by {
    dot_is_loaded(dot, blocks, layout, frame)
  }
}

// Notes a pulse. The caller says where its tile is, since a shape that's a constant is much
// quicker.
pub inline fn send(
  edit blocks: [Block],
  first: u32,
  shape: Shape,
  pulse: Pulse,
  layout: ProofOnly<Layout>,
) {
  proved require blocks.size == layout.places.size, layout.puts(pulse.tile, first, shape)
  proved require matrix.is_harmless(pulse.lines(), matrix_of(pulse.tile, blocks, layout), shape)
  claim are_sent([pulse], old blocks, blocks, layout)

  matrix.send(edit blocks[first..][..shape.across * shape.down], shape, pulse.lines())
  proof only_part_is_recounted(old blocks, blocks, first, first + shape.across * shape.down)
  proof one_is_sent(pulse, old blocks, blocks, layout)
}

// Notes that the discs of a volley have come to rest. `locate` returns a tile's first block and its
// shape.
pub inline fn rest_all(
  edit blocks: [Block],
  pulses: [Pulse],
  layout: ProofOnly<Layout>,
  locate: fn(u32) -> (u32, Shape),
) {
  proved require blocks.size == layout.places.size, rules.is_one_per_panel(pulses, layout.tiles)
  proved require every pulse in pulses {
    layout.puts(pulse.tile, locate(pulse.tile).0, locate(pulse.tile).1)
  }

  proved require every dot: Dot {
    if reaches(pulses, dot) { state_of(dot, blocks, layout).turning }
  }

  claim is_noted(:rest, pulses, old blocks, blocks, layout)
  claim wrong_dots(blocks) == wrong_dots(old blocks)

  for done, pulse in pulses {
    invariant is_noted(:rest, pulses[..done], old blocks, blocks, layout)

    (first, shape) = locate(pulse.tile)
    rest(edit blocks, first, shape, pulse, layout)
  }
}

inline fn rest(
  edit blocks: [Block],
  first: u32,
  shape: Shape,
  pulse: Pulse,
  layout: ProofOnly<Layout>,
) {
  proved require blocks.size == layout.places.size, layout.puts(pulse.tile, first, shape)
  proved require every dot: Dot {
    if pulse.crosses(dot) { state_of(dot, blocks, layout).turning }
  }

  claim is_noted(:rest, [pulse], old blocks, blocks, layout)
  claim wrong_dots(blocks) == wrong_dots(old blocks)

  proof turning_is_inside(pulse, blocks, layout)
  matrix.rest(edit blocks[first..][..shape.across * shape.down], shape, pulse.lines())
  proof one_is_noted(:rest, pulse, old blocks, blocks, layout)
}

pub spec fn matrix_of(tile: Int, blocks: [Block], layout: Layout) -> [Block] {
  if layout.grids.get(tile) is some(grid) and grid.end_block() <= blocks.size {
    blocks[grid.first_block..grid.end_block()]
  } else {
    []
  }
}

pub spec fn state_of(dot: Dot, blocks: [Block], layout: Layout) -> DotState {
  opaque
  grid = layout.grids.get(dot.tile) else return DotState {}
  matrix.state_at(matrix_of(dot.tile, blocks, layout), grid.shape, dot.x, dot.y)
}

// The event has happened to every dot that the pulses reach, and to no other.
pub spec fn is_noted(
  event: Event,
  pulses: [Pulse],
  before: [Block],
  after: [Block],
  layout: Layout,
) -> Bool {
  every dot: Dot {
    was = state_of(dot, before, layout)
    state_of(dot, after, layout) == if reaches(pulses, dot) { was.after(event) } else { was }
  }
}

// Each dot that a pulse crosses is waiting for its face.
pub spec fn are_harmless(pulses: [Pulse], blocks: [Block], layout: Layout) -> Bool {
  every pulse in pulses {
    every dot: Dot {
      if pulse.crosses(dot) { state_of(dot, blocks, layout).waits_for(pulse.face) }
    }
  }
}

// The pulses were harmless, and are all that has changed the record.
pub spec fn are_sent(pulses: [Pulse], before: [Block], after: [Block], layout: Layout) -> Bool {
  opaque
  are_harmless(pulses, before, layout)
    and is_noted(:pulse, pulses, before, after, layout)
    and wrong_dots(after) == wrong_dots(before) - pulses.sum(coils_on)
}

pub spec fn is_complete(blocks: [Block], layout: Layout) -> Bool {
  every dot: Dot {
    state_of(dot, blocks, layout).sent == state_of(dot, blocks, layout).target
  }
}
