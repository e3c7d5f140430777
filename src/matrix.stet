// Groups changes into pulses, on a matrix of up to 64 rows and 64 columns.
//
// A driver can't reach one dot by itself. It switches on some rows and some columns, and current
// flows through the coil at every crossing, in the direction for one face. So a pulse is only
// harmless if every one of its crossings is a dot that's waiting for that face.
//
// A matrix is kept as blocks of 32 columns and 16 rows, across and then down. A block's rows fill
// one vector, so they're all tested or changed at once, with no branch on what they hold.
import masks { Lane16, bitmask_x16 }
import ./bits { has }
import ./wall { Wiring }

part proofs/matrix

pub type Face = dark | bright

// Returns a whole row of the other face.
pub inline fn Face.opposite_row(self) -> u32 {
  if self is :bright { 0 } else { u32.max_value() }
}

pub const block_width = 32
pub const block_height = 16

// Each row has a bit for each dot. In `target` and `sent`, a 1 is the bright face.
pub data Block {
  target: [u32; block_height] = [0; block_height],   // What the frame asks for.
  sent: [u32; block_height] = [0; block_height],     // What each disc shows, or is turning to show.
  turning: [u32; block_height] = [0; block_height],  // The discs that haven't come to rest.
}

// How many blocks a matrix has each way. A row of blocks is a band.
pub data Shape { across: Int where 1 <= it <= 2, down: Int where 1 <= it <= 4 }

// Most panels have this shape. Passing it as a constant leaves no loops in the code below.
pub const one_block = Shape { across: 1, down: 1 }

// The lines that one pulse switches on, with a bit for each.
pub data Lines { rows: u64, columns: u64, face: Face }

pub inline fn Lines.dot_count(self) -> Int { @rows.count_ones() * @columns.count_ones() }

pub inline fn Block.change_count(self) -> Size {
  claim result == @wrong_dots()

  var count = u32(0)
  for y in 0..block_height { count += u32((@target[y] ^ @sent[y]).count_ones()) }

  count
}

// Returns the dots of a row that can be pulsed now.
pub inline fn Block.ready(self, y: Lane16) -> u32 { (@target[y] ^ @sent[y]) & ~@turning[y] }

pub inline fn Block.ready_rows(self) -> u16 {
  claim every y in 0..16 { has(result, y) == (@ready(y) != 0) }

  bitmask_x16(y => @ready(y) != 0)
}

// Returns the rows in which all of the columns are waiting for one face. `other_face` is a whole
// row of the opposite one.
pub inline fn Block.waiting_rows(self, columns: u32, other_face: u32) -> u16 {
  claim every y in 0..16 { has(result, y) == @all_wait(columns, y, other_face) }

  bitmask_x16(y => columns & ~(@ready(y) & (@target[y] ^ other_face)) == 0)
}

// Flips the bits at the crossings, in one of a block's arrays.
inline fn flip(edit dots: [u32; block_height], rows: u16, columns: u32) {
  claim is_flipped(old dots, dots, rows, columns)

  for y in 0..block_height {
    dots[y] ^= if rows & (u16(1) << y) != 0 { columns } else { 0 }
  }
}

inline fn Block.send(edit self, rows: u16, columns: u32) {
  proved require @is_wrong_at(rows, columns)
  claim @follows(old self, rows, columns, :pulse)
  claim @wrong_dots() == (old self).wrong_dots() - rows.count_ones() * columns.count_ones()

  flip(edit @sent, rows, columns)
  flip(edit @turning, rows, columns)
  proof flips_are_counted(old self, self, rows, columns, block_height)
}

inline fn Block.rest(edit self, rows: u16, columns: u32) {
  claim @follows(old self, rows, columns, :rest)

  flip(edit @turning, rows, columns)
}

// Returns a pulse of at most `spare` dots, or none if no dot is ready.
//
// The fewest pulses are NP-hard to find. This takes as much as it can of the first row that has
// work, and adds the later rows that are waiting for all the same columns. Dropping columns to gain
// rows would make some pulses larger, but leaves scraps that often cost more than that saves. This
// way, a picture never takes more pulses than it would a row at a time.
pub inline fn choose(blocks: [Block], shape: Shape, wiring: Wiring, spare: Int) -> Lines? {
  require blocks.size == shape.across * shape.down, spare >= 1
  claim if result is some(lines) { is_harmless(lines, blocks, shape) }
  claim if result is some(lines) { is_within(lines, wiring) and 1 <= lines.dot_count() <= spare }

  claim if result is none {
    every block in blocks {
      every y in 0..16 { block.ready(y) == 0 }
    }
  }

  (top, y) = try first_ready_row(blocks, shape)
  (face, ready) = next_face(blocks.chunk(top, shape.across), y)
  most_dots = min(wiring.dots, spare)
  prove ready.count_ones() >= 1
  columns = lowest_ones(ready, min(wiring.columns, most_dots))

  proof fewer_still_wait(blocks.chunk(top, shape.across), ready, columns, y, face)

  most_rows = min(wiring.rows, most_dots / columns.count_ones())
  var rows = u64(0), room = most_rows
  for band in top..shape.down {
    invariant room >= 0 and rows.count_ones() + room == most_rows
    invariant band == top or rows.count_ones() >= 1
    invariant every row in 0..64 {
      if has(rows, row) {
        row < 16 * band
          and band_waits(blocks.chunk(row / 16, shape.across), columns, row % 16, face)
      }
    }

    waiting = waiting_rows(blocks.chunk(band, shape.across), columns, face)
    prove if band == top { has(waiting, y) }
    prove if has(waiting, y) { waiting.count_ones() >= 1 } by bits
    chosen = first_rows(waiting, room)
    rows = with_band(rows, band, chosen)
    room -= chosen.count_ones()
  }

  proof rows_are_harmless(Lines { rows, columns, face }, blocks, shape)
  Lines { rows, columns, face }
}

// Adds a band's rows to those of the bands above it.
inline fn with_band(above: u64, band: Size, rows: u16) -> u64 {
  require band < 4
  proved require above >> (16 * band) == 0
  claim result.count_ones() == above.count_ones() + rows.count_ones() by { cases band }
  claim band == 3 or result >> (16 * band + 16) == 0
  claim every y in 0..64 {
    has(result, y) == (has(above, y) or y / 16 == band and has(rows, y % 16))
  } by bits

  above | (u64(rows) << (block_height * band))
}

// Notes that the discs at the lines' crossings have been pulsed.
pub inline fn send(edit blocks: [Block], shape: Shape, lines: Lines) {
  require blocks.size == shape.across * shape.down
  proved require is_harmless(lines, blocks, shape)
  claim is_noted(:pulse, lines, old blocks, blocks, shape)
  claim wrong_dots(blocks) == wrong_dots(old blocks) - lines.dot_count()

  proof parts_add_up(lines, shape)
  for index in 0..blocks.size {
    invariant wrong_dots(blocks) == wrong_dots(old blocks) - lines.dots_before(shape, index)
    invariant every i in index..blocks.size { blocks[i] == (old blocks)[i] }
    invariant every i in 0..index {
      blocks[i].follows(
        (old blocks)[i],
        lines.rows_in(shape, i),
        lines.columns_in(shape, i),
        :pulse,
      )
    }

    proof part_is_wrong(lines, old blocks, shape, index)
    blocks[index].send(lines.rows_in(shape, index), lines.columns_in(shape, index))
  }

  proof blocks_make_the_matrix(:pulse, lines, old blocks, blocks, shape)
}

// Notes that they have come to rest.
pub inline fn rest(edit blocks: [Block], shape: Shape, lines: Lines) {
  require blocks.size == shape.across * shape.down
  claim if lines.are_inside(shape) { is_noted(:rest, lines, old blocks, blocks, shape) }

  for index in 0..blocks.size {
    blocks[index].rest(lines.rows_in(shape, index), lines.columns_in(shape, index))
  }

  proof blocks_make_the_matrix(:rest, lines, old blocks, blocks, shape)
}

// These two return the part of the lines that runs through one of a matrix's blocks.
inline fn Lines.rows_in(self, shape: Shape, block: Size) -> u16 {
  require block < shape.across * shape.down

  band = if shape.across == 2 { block / 2 } else { block }
  u16.wrap(@rows >> (block_height * band))
}

inline fn Lines.columns_in(self, shape: Shape, block: Size) -> u32 {
  side = if shape.across == 2 { block % 2 } else { 0 }
  u32.wrap(@columns >> (block_width * side))
}

// Returns the band of the first row that has a dot ready, and its place in that band.
inline fn first_ready_row(blocks: [Block], shape: Shape) -> (Size, Lane16)? {
  require blocks.size == shape.across * shape.down
  claim if result is none {
    every block in blocks {
      every y in 0..16 { block.ready(y) == 0 }
    }
  }

  claim if result is some((band, y)) {
    band < shape.down and any block in blocks.chunk(band, shape.across) { block.ready(y) != 0 }
  }

  for band in 0..shape.down {
    var rows = blocks[band * shape.across].ready_rows()
    if shape.across == 2 { rows |= blocks[2 * band + 1].ready_rows() }
    if rows != 0 { return (band, rows.trailing_zeros()) }
  }

  none
}

// Returns the face to pulse a row of a band to, and the dots there that are waiting for it.
inline fn next_face(band: [Block], y: Lane16) -> (Face, u64) {
  require 1 <= band.size <= 2
  claim band_waits(band, result.1, y, result.0)
  claim if any block in band { block.ready(y) != 0 } { result.1 != 0 }

  var ready = u64(band[0].ready(y)), to_bright = u64(band[0].ready(y) & band[0].target[y])
  if band.size == 2 {
    ready |= u64(band[1].ready(y)) << block_width
    to_bright |= u64(band[1].ready(y) & band[1].target[y]) << block_width
  }

  if to_bright != 0 { (:bright, to_bright) } else { (:dark, ready) }
}

// Returns the rows of a band in which all of the columns are waiting for `face`.
inline fn waiting_rows(band: [Block], columns: u64, face: Face) -> u16 {
  require 1 <= band.size <= 2
  claim if band.size == 2 or columns >> 32 == 0 {
    every y in 0..16 { has(result, y) == band_waits(band, columns, y, face) }
  }

  rows = band[0].waiting_rows(u32.wrap(columns), face.opposite_row())
  if band.size == 1 { return rows }
  rows & band[1].waiting_rows(u32(columns >> block_width), face.opposite_row())
}

// Keeps the first `count` of a band's rows.
inline fn first_rows(rows: u16, count: Size) -> u16 {
  claim every y in 0..16 {
    if has(result, y) { has(rows, y) }
  } by bits

  claim result.count_ones() == min(rows.count_ones(), count) by bits

  most = u16(min(count, block_height))
  rows & bitmask_x16(y => u16((rows & (u16.max_value() >> (15 - y))).count_ones()) <= most)
}

// Keeps the lowest `count` bits that are set.
inline fn lowest_ones(bits: u64, count: Int) -> u64 {
  require count >= 1
  claim result & ~bits == 0
  claim result.count_ones() == min(bits.count_ones(), count)

  if bits.count_ones() <= count { return bits }
  var rest = bits
  for done in 0..count {
    invariant rest & ~bits == 0 and rest.count_ones() == bits.count_ones() - done

    rest &= rest - 1
  }

  bits ^ rest
}

// The rules, a dot at a time. The claims above say that the words agree with them.

// One dot's bit from each of a block's arrays.
pub spec data DotState { target: Bool = false, sent: Bool = false, turning: Bool = false }

// The dot is wrong, it's at rest, and `face` would make it right.
pub spec fn DotState.waits_for(self, face: Face) -> Bool {
  @sent != @target and not @turning and @target == (face is :bright)
}

pub spec type Event = pulse | rest

pub spec fn DotState.after(self, event: Event) -> DotState {
  DotState { target: @target, sent: @sent != (event is :pulse), turning: not @turning }
}

pub spec fn Block.state(self, x: Int, y: Lane16) -> DotState {
  DotState { target: has(@target[y], x), sent: has(@sent[y], x), turning: has(@turning[y], x) }
}

// A dot outside the matrix is dark, and never waits for anything.
pub spec fn state_at(blocks: [Block], shape: Shape, x: Int, y: Int) -> DotState {
  is_inside = 0 <= x < 32 * shape.across and 0 <= y < 16 * shape.down
  if is_inside and blocks.get(shape.block_at(x, y)) is some(block) {
    block.state(x % 32, y % 16)
  } else {
    DotState {}
  }
}

pub spec fn Shape.block_at(self, x: Int, y: Int) -> Int {
  if @across == 2 { y / 16 * 2 + x / 32 } else { y / 16 }
}

// Every crossing of the lines is a dot that's waiting for their face.
pub spec fn is_harmless(lines: Lines, blocks: [Block], shape: Shape) -> Bool {
  blocks.size == shape.across * shape.down and every y in 0..64 {
    every x in 0..64 {
      if has(lines.rows, y) and has(lines.columns, x) {
        state_at(blocks, shape, x, y).waits_for(lines.face)
      }
    }
  }
}

pub spec fn Lines.are_inside(self, shape: Shape) -> Bool {
  every y in 0..64 {
    every x in 0..64 {
      if has(@rows, y) and has(@columns, x) { x < 32 * shape.across and y < 16 * shape.down }
    }
  }
}

// The event has happened at every crossing of the lines, and nowhere else.
pub spec fn is_noted(
  event: Event,
  lines: Lines,
  before: [Block],
  after: [Block],
  shape: Shape,
) -> Bool {
  every y in 0..64 {
    every x in 0..64 {
      was = state_at(before, shape, x, y)
      state_at(after, shape, x, y)
        == if has(lines.rows, y) and has(lines.columns, x) { was.after(event) } else { was }
    }
  }
}

// The same, for one block.
spec fn Block.follows(self, before: Block, rows: u16, columns: u32, event: Event) -> Bool {
  every y in 0..16 {
    every x in 0..32 {
      was = before.state(x, y)
      @state(x, y) == if has(rows, y) and has(columns, x) { was.after(event) } else { was }
    }
  }
}

spec fn is_flipped(before: [u32; 16], after: [u32; 16], rows: u16, columns: u32) -> Bool {
  every y in 0..16 {
    after[y] == if has(rows, y) { before[y] ^ columns } else { before[y] }
  }
}

// How many dots were last sent to another face than their target's.
pub spec fn wrong_dots(blocks: [Block]) -> Int { blocks.sum(block => block.wrong_dots()) }

pub spec fn Block.wrong_dots(self) -> Int { @wrong_above(block_height) }

spec fn Block.wrong_above(self, y: Int) -> Int {
  require 0 <= y <= block_height
  claim result >= 0
  claim (result == 0) == every row in 0..y { @target[row] == @sent[row] }

  if y == 0 {
    0
  } else {
    @wrong_above(y - 1) + (@target[y - 1] ^ @sent[y - 1]).count_ones()
  }
}

pub spec fn is_within(lines: Lines, wiring: Wiring) -> Bool {
  lines.rows.count_ones() <= wiring.rows
    and lines.columns.count_ones() <= wiring.columns
    and lines.rows.count_ones() * lines.columns.count_ones() <= wiring.dots
}

// The code asks whether several columns are waiting at once. The rest ties that to the rules.
pub spec fn Block.all_wait(self, columns: u32, y: Lane16, other_face: u32) -> Bool {
  columns & ~(@ready(y) & (@target[y] ^ other_face)) == 0
}

spec fn band_waits(band: [Block], columns: u64, y: Lane16, face: Face) -> Bool {
  band.size >= 1
    and band[0].all_wait(u32.wrap(columns), y, face.opposite_row())
    and if band.size == 1 {
      columns >> 32 == 0
    } else {
      band[1].all_wait(u32(columns >> 32), y, face.opposite_row())
    }
}

pub proof fn rows_are_harmless(lines: Lines, blocks: [Block], shape: Shape) {
  require blocks.size == shape.across * shape.down
  require every y in 0..64 {
    if has(lines.rows, y) {
      y < 16 * shape.down
        and band_waits(blocks.chunk(y / 16, shape.across), lines.columns, y % 16, lines.face)
    }
  }

  claim is_harmless(lines, blocks, shape)
}
