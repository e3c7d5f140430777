// The planner's record of the whole wall, which is a list of blocks and their layout. Every change
// to it is made here, with a claim about what that does to each dot.
import ./layout { Layout }
import ./matrix { Block, DotState, Event, Shape, wrong_dots }
import ./tile { Dot }
import ./volley { Pulse, coils_on, reaches }

part proofs/record

// Notes a pulse. The caller says where its tile is, since a shape that's a constant is much
// quicker.
pub inline fn send(
  edit blocks: [Block],
  first: u32,
  shape: Shape,
  pulse: Pulse,
  layout: ProofOnly<Layout>,
) {
  proved require blocks.size == layout.places.size, layout.puts(pulse.tile, first, shape)
  proved require matrix.is_harmless(pulse.lines(), matrix_of(pulse.tile, blocks, layout), shape)
  claim are_sent([pulse], old blocks, blocks, layout)

  matrix.send(edit blocks[first..][..shape.across * shape.down], shape, pulse.lines())
  proof only_part_is_recounted(old blocks, blocks, first, first + shape.across * shape.down)
  proof one_is_sent(pulse, old blocks, blocks, layout)
}

pub spec fn matrix_of(tile: Int, blocks: [Block], layout: Layout) -> [Block] {
  if layout.grids.get(tile) is some(grid) and grid.end_block() <= blocks.size {
    blocks[grid.first_block..grid.end_block()]
  } else {
    []
  }
}

pub spec fn state_of(dot: Dot, blocks: [Block], layout: Layout) -> DotState {
  opaque
  grid = layout.grids.get(dot.tile) else return DotState {}
  matrix.state_at(matrix_of(dot.tile, blocks, layout), grid.shape, dot.x, dot.y)
}

// The event has happened to every dot that the pulses reach, and to no other.
pub spec fn is_noted(
  event: Event,
  pulses: [Pulse],
  before: [Block],
  after: [Block],
  layout: Layout,
) -> Bool {
  every dot: Dot {
    was = state_of(dot, before, layout)
    state_of(dot, after, layout) == if reaches(pulses, dot) { was.after(event) } else { was }
  }
}

// Each dot that a pulse crosses is waiting for its face.
pub spec fn are_harmless(pulses: [Pulse], blocks: [Block], layout: Layout) -> Bool {
  every pulse in pulses {
    every dot: Dot {
      if pulse.crosses(dot) { state_of(dot, blocks, layout).waits_for(pulse.face) }
    }
  }
}

// The pulses were harmless, and are all that has changed the record.
pub spec fn are_sent(pulses: [Pulse], before: [Block], after: [Block], layout: Layout) -> Bool {
  opaque
  are_harmless(pulses, before, layout)
    and is_noted(:pulse, pulses, before, after, layout)
    and wrong_dots(after) == wrong_dots(before) - pulses.sum(coils_on)
}

pub spec fn is_complete(blocks: [Block], layout: Layout) -> Bool {
  every dot: Dot {
    state_of(dot, blocks, layout).sent == state_of(dot, blocks, layout).target
  }
}
