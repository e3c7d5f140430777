// Chooses and sends the pulses of many panels together, where each panel is a single block. They're
// the pulses that matrix.choose would give if power were no object.
//
// Choosing one pulse is a long chain of steps that each wait for the last. Here a step is done for
// every panel before the next begins, which lets them overlap, and the arithmetic use vectors.
import ./matrix { Block, Face, block_height, block_width }
import ./volley { Pulse }
import ./wall { Wiring }

pub const capacity = 256

// A block's wiring in one lane: its dots in the top half, and then a byte of rows and of columns.
pub type PackedWiring = u32

pub fn pack(wiring: Wiring) -> PackedWiring {
  dots = u32(min(wiring.dots, block_width * block_height))
  rows = u32(min(wiring.rows, block_height))
  columns = u32(min(min(wiring.columns, wiring.dots), block_width))
  (dots << 16) | (rows << 8) | columns
}

// Scratch space. The first two arrays have an item for each panel that was added, and the rest for
// each of those that has a dot ready.
pub type Batch {
  added: [u32; capacity] = [0; capacity],
  ready_rows: [u32; capacity] = [0; capacity],
  panels: [u32; capacity] = [0; capacity],
  wirings: [PackedWiring; capacity] = [0; capacity],
  other_faces: [u32; capacity] = [0; capacity],  // All ones for a pulse to the dark face, or 0.
  columns: [u32; capacity] = [0; capacity],
  rows: [u32; capacity] = [0; capacity],
  dot_counts: [u32; capacity] = [0; capacity],
}

pub fn Batch.new() -> Batch { Batch {} }

pub inline fn Batch.add(edit self, index: Size, panel: u32, block: Block) {
  (@added[index], @ready_rows[index]) = (panel, block.ready_rows())
}

// Of the first `added` panels, each that has a dot ready adds its pulse to `volley`, and is passed
// to `sent` with its number of dots. `blocks` and `wirings` have an item for each of the wall's.
pub inline fn Batch.fire(
  edit self,
  added: Size,
  edit blocks: [Block],
  wirings: [PackedWiring],
  edit volley: List<Pulse>,
  sent: fn(u32, Int),
) {
  count = @find_first_rows(added, blocks, wirings)
  @trim_columns(count)
  @find_waiting_rows(count, blocks)
  @trim_rows(count)
  volley.grow_by(count, Pulse { rows: 0, columns: 0, tile: 0, face: :dark })
  edit pulses = volley.last_items(count)
  for i in 0..count {
    face: Face = if @other_faces[i] == 0 { :bright } else { :dark }
    (panel, rows, columns) = (@panels[i], u16.wrap(@rows[i]), @columns[i])
    pulses[i] = Pulse { rows, columns, tile: panel, face }
    edit block = blocks[panel]
    matrix.flip(edit block.sent, rows, columns)
    matrix.flip(edit block.turning, rows, columns)
  }

  for i in 0..count { sent(@panels[i], @dot_counts[i]) }
}

// Leaves each first row's ready dots in `columns`, and its target in `other_faces`.
inline fn Batch.find_first_rows(
  edit self,
  added: Size,
  blocks: [Block],
  wirings: [PackedWiring],
) -> Size {
  require added <= capacity, wirings.size == blocks.size

  var count = 0
  for index in 0..added {
    invariant 0 <= count <= index

    // A panel with nothing ready gets its last row, and is then overwritten.
    (panel, rows) = (@added[index], @ready_rows[index])
    y = (rows | 0x8000).trailing_zeros()
    (@columns[count], @other_faces[count]) = (blocks[panel].ready(y), blocks[panel].target[y])
    (@panels[count], @wirings[count]) = (panel, wirings[panel])
    count += Int(rows != 0)
  }

  count
}

inline fn Batch.trim_columns(edit self, count: Size) {
  require count <= capacity

  for i in 0..count.round_up(16) {
    to_bright = @columns[i] & @other_faces[i]
    @other_faces[i] = if to_bright != 0 { 0 } else { u32.max_value() }
    @columns[i] =
      lowest_ones(if to_bright != 0 { to_bright } else { @columns[i] }, @wirings[i] & 0xff)
  }
}

inline fn Batch.find_waiting_rows(edit self, count: Size, blocks: [Block]) {
  require count <= capacity

  for i in 0..count {
    @rows[i] = blocks[@panels[i]].waiting_rows(@columns[i], @other_faces[i])
  }
}

inline fn Batch.trim_rows(edit self, count: Size) {
  require count <= capacity

  for i in 0..count.round_up(16) {
    (dots, most) = (@wirings[i] >> 16, (@wirings[i] >> 8) & 0xff)
    width = u32(@columns[i].count_ones())
    @rows[i] = longest_start(@rows[i], height => (height <= most) & (height * width <= dots))
    @dot_counts[i] = width * u32(@rows[i].count_ones())
  }
}

inline fn lowest_ones(bits: u32, most: u32) -> u32 {
  if u32(bits.count_ones()) <= most { bits } else { longest_start(bits, count => count <= most) }
}

// Keeps as many of the low 31 bits as it can while the number that are set `fits`, by bisection.
inline fn longest_start(bits: u32, fits: fn(u32) -> Bool) -> u32 {
  var mask = u32(0)
  for step in [16, 8, 4, 2, 1] {
    wider = ~(~mask <<% step)
    mask = if fits(u32((bits & wider).count_ones())) { wider } else { mask }
  }

  bits & mask
}
