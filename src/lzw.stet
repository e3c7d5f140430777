// GIF's compression, for 16 colors. Each code stands for a string of pixels, and the first 16 for
// one pixel each.
//
// A pixel's lookup has to wait for the last one's, and whether it ends a string can't be predicted.
// So three images are compressed in step, by a loop with no branch. It stops only for one of them
// to pass over a long run of clear pixels, to start its codes afresh or to get more pixels.
import masks { bitmask_x64 }
import cpu/simd512
import ./bits { each_one }

pub type Color = u8 where it < 16

// Most of an image is this color.
pub const clear: Color = 15

pub const color_bits = 4
const reset_code = 16
const end_code = 17
const first_free_code = 18
const code_limit = 4096

// A string is given code_limit when there's none left. The codes start afresh before that's used.
type Code = u16 where it <= code_limit

const most_pixels = 65_535  // A band has to hold the longest row that a GIF can have.
const scan_size = 512       // This many pixels are searched for runs at once.

// Compresses one image after another, a band of pixels at a time.
pub type Stream {
  // Item code_limit * color + code is the code for that string with one more pixel. If there's
  // none yet, it's just the color, which is what the next string starts as.
  longer: [Code; 16 * code_limit + 32] = [0; 16 * code_limit + 32],
  pixels: [Color; most_pixels + scan_size + 1] = [0; most_pixels + scan_size + 1],
  // Item n is the string that ended when code n was made. These are what's written.
  ended: [Code; code_limit + 32] = [0; code_limit + 32],
  // Item n is the code for n + 1 clear pixels, and `run_index` goes from such a code back to n.
  // They're only listed as a long run comes to them.
  clear_runs: [Code; code_limit] = [0; code_limit],
  run_index: [u16; code_limit + 32] = [0; code_limit + 32],
  clear_bits: [u8; (most_pixels + 1) / 8] = [0; (most_pixels + 1) / 8],  // One for each pixel.
  // Where the band's long runs are noticed and where they end, in turn, in groups of 8 pixels.
  edges: [u16; most_pixels / 16] = [0; most_pixels / 16],
  run_count: Size = 1,
  edge_count: Size = 0,
  next_edge: Size = 0,
  size: u16 = 0,      // Of the band.
  at: u16 = 0,        // The next pixel.
  stop: u16 = 0,      // Where the next long run or the band's end is.
  matched: Code = 0,  // The pixels that have been read, and whose string hasn't ended.
  next_code: Int where first_free_code <= it <= code_limit + 1 = code_limit,
  is_started: Bool = false,
}

pub type Streams = [Stream; 3]

pub fn new_streams() -> Box<Streams> { Box.of([Stream {}; 3]) }

pub fn Stream.begin_image(edit self, edit out: BitWriter) {
  @forget_codes()
  (@is_started, @at, @stop, @size) = (false, 0, 0, 0)
  out.add([reset_code], color_bits + 1)
}

// Takes the image's next `count` pixels from `paint`, once the last band has been used up.
pub fn Stream.load(edit self, count: Size, paint: fn(edit [Color])) {
  require 1 <= count <= most_pixels, @at == @size

  paint(edit @pixels[..count])
  (@at, @size) = (0, u16(count))
  if not @is_started { (@is_started, @matched, @at) = (true, @pixels[0], 1) }
  @find_runs()
  @find_stop()
}

pub fn Stream.end_image(edit self, edit out: BitWriter) {
  @ended[@next_code] = @matched
  @write_codes(@next_code + 1, edit out)

  // The reader makes a code for the last string, as for any other.
  out.add([end_code], min(u64(@next_code).bit_width(), 12))
}

// Gives a stream that has no more images something to do, so that the others can go on.
pub fn Stream.idle(edit self) {
  (@at, @stop, @size) = (0, 2048, 2048)
  (@next_code, @next_edge) = (first_free_code, @edge_count)
}

// Compresses until one of the streams has used up its band, and returns which.
pub simd fn compress(edit streams: Streams, edit outs: [BitWriter]) -> Size {
  loop {
    (first, second, third) = (streams[0].leeway(), streams[1].leeway(), streams[2].leeway())
    count = min(first, min(second, third))
    run_in_step(edit streams, count)

    index = Int(first != count) + Int((first != count) & (second != count))
    edit stream = streams[index]
    if stream.next_code > code_limit { stream.start_afresh(edit outs[index]) }
    if stream.at == stream.size { return index }
    if stream.at == stream.stop { stream.pass_run(edit outs[index]) }
  }
}

// Returns how many pixels can be read with no test, since each makes at most one code.
inline fn Stream.leeway(self) -> Int { min(Int(@stop) - @at, code_limit + 1 - @next_code) }

inline fn run_in_step(edit streams: Streams, count: Int) {
  require 0 <= count <= streams[0].leeway(),
    count <= streams[1].leeway(),
    count <= streams[2].leeway()

  (at0, at1, at2) = (Int(streams[0].at), Int(streams[1].at), Int(streams[2].at))
  var matched0: Int = streams[0].matched, next0: Int = streams[0].next_code
  var matched1: Int = streams[1].matched, next1: Int = streams[1].next_code
  var matched2: Int = streams[2].matched, next2: Int = streams[2].next_code
  for i in 0..count {
    // Each pixel makes at most one code, so these keep every index in range with no test.
    invariant first_free_code <= next0 <= code_limit + 1 - (count - i)
    invariant first_free_code <= next1 <= code_limit + 1 - (count - i)
    invariant first_free_code <= next2 <= code_limit + 1 - (count - i)

    streams[0].step(streams[0].pixels[at0 + i], edit matched0, edit next0)
    streams[1].step(streams[1].pixels[at1 + i], edit matched1, edit next1)
    streams[2].step(streams[2].pixels[at2 + i], edit matched2, edit next2)
  }

  streams[0].note(at0 + count, matched0, next0)
  streams[1].note(at1 + count, matched1, next1)
  streams[2].note(at2 + count, matched2, next2)
}

// Reads one pixel. It always stores, though that changes nothing unless the string has ended.
inline fn Stream.step(edit self, color: Color, edit matched: Int, edit next_code: Int) {
  slot = code_limit * Int(color) + matched
  @ended[next_code] = u16(matched)
  matched = @longer[slot]
  has_ended = u64(matched) < 16
  entry = if has_ended { next_code } else { matched }
  next_code += Int(has_ended)
  @longer[slot] = u16(entry)
}

inline fn Stream.note(edit self, at: Int, matched: Int, next_code: Int) {
  (@at, @matched, @next_code) = (u16(at), u16(matched), next_code)
}

// Passing over a run costs about as much as reading 20 pixels, so it's only done for one that
// covers this many groups of 8.
const long_run = 4

// The first group of a run is read as usual. By then, the string from before it has mostly ended.
const lead_in = 8

simd fn Stream.find_runs(edit self) {
  simd512.enable()
  @pixels[@size..Int(@size) + scan_size].fill(0)
  scans = Int(@size) / scan_size + 1
  for word in 0..8 * scans {
    @clear_bits.store_le64(8 * word, bitmask_x64(k => @pixels[64 * word + k] == clear))
  }

  var before = u64(0), was_long = u64(0), count = 0
  for scan in 0..scans {
    groups = bitmask_x64(k => @clear_bits[64 * scan + k] == 0xff)
    var long = groups
    for back in 1..long_run { long &= (groups <<% back) | (before >> (64 - back)) }
    each_one(long ^ ((long <<% 1) | was_long), group => {
      @edges[count] = u16(64 * scan + group)
      count += 1
    })

    (before, was_long) = (groups, long >> 63)
  }

  (@next_edge, @edge_count) = (0, count)
}

inline fn Stream.find_stop(edit self) {
  @stop = if @next_edge < @edge_count {
    8 * (@edges[@next_edge] - (long_run - 1)) + lead_in
  } else {
    @size
  }
}

// Makes the codes that reading a run a pixel at a time would, but takes a step for each code.
inline fn Stream.pass_run(edit self, edit out: BitWriter) {
  last_group = Int(@edges[@next_edge + 1])
  end = 8 * last_group + (~@clear_bits[last_group]).trailing_zeros()
  var left = end - @at, matched = @matched
  loop {
    index: Int = @run_index[matched]
    is_run = (index < @run_count) & (@clear_runs[index] == matched)
    if is_run {
      skipped = min(left, @run_count - 1 - index)
      (matched, left) = (@clear_runs[index + skipped], left - skipped)
    }

    if left == 0 { break }
    left -= 1
    slot = code_limit * Int(clear) + matched
    has_ended = @longer[slot] == clear
    if has_ended { @longer[slot] = u16(@next_code) }
    if is_run { @list_run(@longer[slot]) }
    if not has_ended {
      matched = @longer[slot]
      continue
    }

    (@ended[@next_code], matched) = (matched, clear)
    @next_code += 1
    if @next_code > code_limit { @start_afresh(edit out) }
  }

  (@at, @matched) = (u16(end), matched)
  @next_edge += 2
  @find_stop()
}

inline fn Stream.list_run(edit self, code: Code) {
  (@clear_runs[@run_count], @run_index[code]) = (code, u16(@run_count))
  @run_count += 1
}

fn Stream.start_afresh(edit self, edit out: BitWriter) {
  @write_codes(@next_code, edit out)
  out.add([reset_code], 12)
  @forget_codes()
}

simd fn Stream.forget_codes(edit self) {
  simd512.enable()
  for color in 0..16 {
    for edit code in @longer.chunk(color, code_limit).first_items(@next_code) { code = u16(color) }
  }

  (@next_code, @clear_runs[0], @run_count) = (first_free_code, clear, 1)
}

// A code is written with enough bits for the newest one that had been made.
simd fn Stream.write_codes(self, end: Size, edit out: BitWriter) {
  for width in 5..=10 { out.add(@codes_of_width(width, end), width) }

  // Most codes have these two widths, which are quicker as constants.
  out.add(@codes_of_width(11, end), 11)
  out.add(@codes_of_width(12, end), 12)
}

inline fn Stream.codes_of_width(self, width: Int, end: Size) -> [Code] {
  from = max((1 << (width - 1)) + 1, first_free_code)
  @ended[min(from, end)..min((1 << width) + 1, end)]
}

// Packs numbers into bytes, lowest bit first.
pub type BitWriter { bytes: List<u8> = [], bit_count: Size = 0 }

pub fn BitWriter.new() -> BitWriter { BitWriter {} }

pub fn BitWriter.written(self) -> [u8] { @bytes[..@bit_count.ceil_div(8)] }

pub fn BitWriter.clear(edit self) { @bit_count = 0 }

inline fn BitWriter.add(edit self, codes: [Code], width: Int) {
  require 1 <= width <= 12

  @bytes.grow_to((@bit_count + codes.size * width) / 8 + 8, 0)
  edit bytes = @bytes[..]
  var at: Int = @bit_count / 8, pending_size = @bit_count % 8
  var pending = u64(bytes[at]) & ((u64(1) << pending_size) - 1)
  for four in 0..codes.size / 4 {
    var bits = u64(0)
    for i in reverse 0..4 { bits = (bits <<% width) | codes[4 * four + i] }
    pending |= bits <<% pending_size
    bytes.store_le64(at, pending)
    size = pending_size + 4 * width
    (at, pending, pending_size) = (at + size / 8, pending >> (size & 56), size % 8)
  }

  for i, code in codes.last_items(codes.size % 4) {
    pending |= u64(code) << (pending_size + i * width)
  }

  bytes.store_le64(at, pending)
  @bit_count += codes.size * width
}
