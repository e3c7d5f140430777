// Chooses and sends the pulses of many panels together, where each panel is a single block. They're
// the pulses that matrix.choose would give if power were no object.
//
// Choosing one pulse is a long chain of steps that each wait for the last. Here a step is done for
// every panel before the next begins, which lets them overlap, and the arithmetic use vectors.
import ./bits { has }
import ./layout { Layout }
import ./matrix { Block, Face, block_height, block_width, one_block }
import ./queue { are_distinct, is_drawn_from }
import ./record
import ./volley { Pulse, coils_on }
import ./wall { Panel }

pub const capacity = 256

// A block's wiring in one lane: its dots in the top half, and then a byte of rows and of columns.
type PackedWiring = u32

// The wiring of each of a wall's panels.
pub type Wirings { packed: List<PackedWiring>, pub readonly panels: ProofOnly<List<Panel>> }
  claim @packed.size == @panels.size
    and every i, panel in @panels { is_safe_for(@packed[i], panel) }

pub fn Wirings.new(panels: [Panel]) -> Wirings {
  claim result.panels == panels

  Wirings { packed: panels.map(pack), panels: proof_only(panels) }
}

fn pack(panel: Panel) -> PackedWiring {
  claim is_safe_for(result, panel)

  dots = u32(min(panel.largest_pulse(), block_width * block_height))
  rows = u32(min(panel.wiring.rows, block_height))
  columns = u32(min(min(panel.wiring.columns, dots), block_width))
  (dots << 16) | (rows << 8) | columns
}

spec fn is_safe_for(packed: PackedWiring, panel: Panel) -> Bool {
  packed >> 16 <= panel.largest_pulse()
    and (packed >> 8) & 0xff <= panel.wiring.rows
    and packed & 0xff <= panel.wiring.columns
}

// Scratch space. The first array has an item for each panel that was offered, and the rest for each
// of those that has a dot ready.
pub type Batch {
  ready_rows: [u32; capacity] = [0; capacity],
  pub readonly panels: [u32; capacity] = [0; capacity],
  wirings: [PackedWiring; capacity] = [0; capacity],
  other_faces: [u32; capacity] = [0; capacity],  // All ones for a pulse to the dark face, or 0.
  columns: [u32; capacity] = [0; capacity],
  rows: [u32; capacity] = [0; capacity],
  pub readonly dot_counts: [u32; capacity] = [0; capacity],
}

pub fn Batch.new() -> Batch { Batch {} }

// This has to be called with the block of each panel that's about to be offered.
pub inline fn Batch.look_at(edit self, index: Size, block: Block) {
  @ready_rows[index] = block.ready_rows()
}

// Chooses a pulse for each of the offered panels that has a dot ready, and returns how many it
// chose. `blocks` has an item for each of the wall's panels.
pub inline fn Batch.choose(edit self, offered: [u32], blocks: [Block], wirings: Wirings) -> Size {
  proved require are_distinct(offered)
  claim result <= min(offered.size, capacity) and is_drawn_from(@panels[..result], offered)
  claim every i in 0..result {
    is_legal(@pulse(i), blocks, wirings) and @dot_counts[i] == coils_on(@pulse(i))
  }

  count = @find_first_rows(offered, blocks, wirings.packed)
  @trim_columns(count)
  @find_waiting_rows(count, blocks)
  spec waiting = @rows
  @trim_rows(count)
  prove every i in 0..count {
    is_legal(@pulse(i), blocks, wirings) and @dot_counts[i] == coils_on(@pulse(i))
  } by {
    pulse = @pulse(i)
    fewer_rows_are_harmless(
      blocks.chunk(pulse.tile, 1),
      waiting[i],
      u16(@rows[i]),
      @columns[i],
      pulse.face,
    )
  }

  count
}

pub inline fn Batch.pulse(self, index: Size) -> Pulse {
  require index < capacity

  face: Face = if @other_faces[index] == 0 { :bright } else { :dark }
  Pulse { rows: @rows[index], columns: @columns[index], tile: @panels[index], face }
}

// Sends the `count` pulses that were chosen, adds them to `pulses`, and returns their total of
// dots.
pub inline fn Batch.send(
  self,
  count: Size,
  edit blocks: [Block],
  edit pulses: List<Pulse>,
  layout: ProofOnly<Layout>,
  start: ProofOnly<List<Block>>,
) -> Int {
  require count <= capacity
  proved require blocks.size == layout.places.size, layout.has_block_panels()
  proved require are_distinct(@panels[..count]), record.are_sent(pulses, start, blocks, layout)
  proved require every i in 0..count {
    is_harmless(@pulse(i), blocks) and @dot_counts[i] == coils_on(@pulse(i))
  }

  claim record.are_sent(pulses, start, blocks, layout)
  claim @is_added(count, old pulses, pulses)
  claim pulses.sum(coils_on) == (old pulses).sum(coils_on) + result
  claim result == @dot_counts[..count].sum(dots => Int(dots))

  var total = 0
  for i in 0..count {
    invariant every j in i..count {
      @panels[j] < blocks.size and blocks[@panels[j]] == (old blocks)[@panels[j]]
    }

    pulse = @pulse(i)
    spec between = blocks
    prove record.matrix_of(pulse.tile, blocks, layout) == (old blocks).chunk(pulse.tile, 1)
    record.send(edit blocks, pulse.tile, one_block, pulse, layout)
    proof record.one_more_is_sent(pulses, pulse, start, between, blocks, layout)
    pulses.push(pulse)
    total += @dot_counts[i]
  }

  total
}

// The batch's first `count` pulses have been added to the volley.
pub spec fn Batch.is_added(self, count: Int, before: [Pulse], after: [Pulse]) -> Bool {
  0 <= count <= capacity and after.size == before.size + count and every i, pulse in after {
    pulse == if i < before.size { before[i] } else { @pulse(i - before.size) }
  }
}

// Leaves each first row's ready dots in `columns`, and its target in `other_faces`.
inline fn Batch.find_first_rows(
  edit self,
  offered: [u32],
  blocks: [Block],
  wirings: [PackedWiring],
) -> Size {
  require offered.size <= capacity, wirings.size == blocks.size
  proved require are_distinct(offered)
  claim result <= offered.size and is_drawn_from(@panels[..result], offered)
  claim every j in 0..result {
    @panels[j] < blocks.size and @wirings[j] == wirings[@panels[j]]
  }

  var count = 0
  for index, panel in offered {
    invariant 0 <= count <= index and is_drawn_from(@panels[..count], offered[..index])

    // A panel with nothing ready gets its last row, and is then overwritten.
    rows = @ready_rows[index]
    y = (rows | 0x8000).trailing_zeros()
    (@columns[count], @other_faces[count]) = (blocks[panel].ready(y), blocks[panel].target[y])
    (@panels[count], @wirings[count]) = (panel, wirings[panel])
    count += Int(rows != 0)
  }

  count
}

inline fn Batch.trim_columns(edit self, count: Size) {
  require count <= capacity
  claim every j in 0..count {
    @columns[j].count_ones() <= @wirings[j] & 0xff
      and (@other_faces[j] == 0 or @other_faces[j] == u32.max_value())
  }

  for i in 0..count.round_up(16) {
    to_bright = @columns[i] & @other_faces[i]
    @other_faces[i] = if to_bright != 0 { 0 } else { u32.max_value() }
    @columns[i] =
      lowest_ones(if to_bright != 0 { to_bright } else { @columns[i] }, @wirings[i] & 0xff)
  }
}

inline fn Batch.find_waiting_rows(edit self, count: Size, blocks: [Block]) {
  require count <= capacity
  claim every j in 0..count {
    @panels[j] < blocks.size
      and rows_wait(blocks[@panels[j]], @rows[j], @columns[j], @other_faces[j])
  }

  for i in 0..count {
    @rows[i] = blocks[@panels[i]].waiting_rows(@columns[i], @other_faces[i])
  }
}

inline fn Batch.trim_rows(edit self, count: Size) {
  require count <= capacity
  claim every j in 0..count {
    @rows[j] & ~(old @rows)[j] == 0
      and @rows[j].count_ones() <= (@wirings[j] >> 8) & 0xff
      and @dot_counts[j] == @rows[j].count_ones() * @columns[j].count_ones()
      and @dot_counts[j] <= @wirings[j] >> 16
  }

  for i in 0..count.round_up(16) {
    (dots, most) = (@wirings[i] >> 16, (@wirings[i] >> 8) & 0xff)
    width = u32(@columns[i].count_ones())
    @rows[i] = first_rows(@rows[i], most, width, dots)
    @dot_counts[i] = width * u32(@rows[i].count_ones())
  }
}

inline fn first_rows(rows: u32, most: u32, width: u32, dots: u32) -> u32 {
  require width <= 32
  claim result & ~rows == 0
  claim result.count_ones() <= most and result.count_ones() * width <= dots

  longest_start(rows, height => (height <= most) & (height * width <= dots))
}

inline fn lowest_ones(bits: u32, most: u32) -> u32 {
  claim result.count_ones() <= most

  if u32(bits.count_ones()) <= most { bits } else { longest_start(bits, count => count <= most) }
}

// Keeps as many of the low 31 bits as it can while the number that are set `fits`, by bisection.
inline fn longest_start(bits: u32, fits: fn(u32) -> Bool) -> u32 {
  var mask = u32(0)
  for step in [16, 8, 4, 2, 1] {
    wider = ~(~mask <<% step)
    mask = if fits(u32((bits & wider).count_ones())) { wider } else { mask }
  }

  bits & mask
}

// The pulse is harmless, and within its panel's wiring.
pub spec fn is_legal(pulse: Pulse, blocks: [Block], wirings: Wirings) -> Bool {
  is_harmless(pulse, blocks)
    and pulse.tile < wirings.panels.size
    and matrix.is_within(pulse.lines(), wirings.panels[pulse.tile].wiring)
    and coils_on(pulse) <= wirings.panels[pulse.tile].largest_pulse()
}

spec fn is_harmless(pulse: Pulse, blocks: [Block]) -> Bool {
  pulse.tile < blocks.size
    and matrix.is_harmless(pulse.lines(), blocks.chunk(pulse.tile, 1), one_block)
}

spec fn rows_wait(block: Block, rows: u32, columns: u32, other_face: u32) -> Bool {
  rows <= 0xffff and every y in 0..16 {
    if has(rows, y) { block.all_wait(columns, y, other_face) }
  }
}

proof fn fewer_rows_are_harmless(
  blocks: [Block],
  waiting: u32,
  rows: u16,
  columns: u32,
  face: Face,
) {
  require blocks.size == 1, u32(rows) & ~waiting == 0
  require rows_wait(blocks[0], waiting, columns, face.opposite_row())
  claim matrix.is_harmless(matrix.Lines { rows, columns, face }, blocks, one_block)
}
