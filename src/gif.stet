// Writes a looping GIF of 16 colors, a piece at a time: `header`, then `control` and `image` for
// each picture, and then `trailer`. Each picture is drawn over those before it.

pub type Color = u8 where it < 16

// A pixel of this color leaves what was there before.
pub const clear: Color = 15

pub data Area { x: u16, y: u16, width: u16, height: u16 }

pub const trailer = ";"

pub fn header(width: u16, height: u16, palette: [[u8; 3]; 16]) -> List<u8> {
  var out = copy "GIF89a".bytes
  out.put_le16(width)
  out.put_le16(height)
  out.extend([0xf3, 0, 0])  // A palette of 16 colors follows.
  for color in palette { out.extend(color) }
  out.extend([0x21, 0xff, 11])
  out.extend("NETSCAPE2.0")
  out.extend([3, 1, 0, 0, 0])  // Loop forever.
  out
}

// Says how long the next image is shown for.
pub fn control(centiseconds: u16) -> [u8; 8] {
  [low, high] = centiseconds.le_bytes()
  [0x21, 0xf9, 4, 0b101, low, high, clear, 0]  // The image stays, and has a clear color.
}

// `paint` is given the number of each row of the area in turn, and fills it in.
pub fn image(area: Area, paint: fn(Size, edit [Color])) -> List<u8> {
  var compressor = Compressor.new(), row = List.filled(area.width, clear)
  for y in 0..Int(area.height) {
    paint(y, edit row)
    compressor.add(row)
  }

  var out: List<u8> = [0x2c]
  for number in [area.x, area.y, area.width, area.height] { out.put_le16(number) }
  out.extend([0, color_bits])
  for block in compressor.finish().chunks(255) {
    out.push(u8(block.size))
    out.extend(block)
  }

  out.push(0)
  out
}

// The rest is LZW. Each code stands for a string of pixels, and the first 16 for one pixel each.
const color_bits = 4
const reset_code = 16
const end_code = 17
const first_free_code = 18
const code_limit = 4096

type Code = u16 where it < code_limit

type Compressor {
  // Item 16 * code + color is the code for that string with one more pixel, or 0 if there's none
  // yet. With so few colors this fits in the cache, and needs no hashing.
  longer: List<Code>,
  // Item n is the code for n + 1 clear pixels. Most of a picture is clear, and this lets a run be
  // passed over without a lookup for each pixel.
  clear_runs: List<Code> = [clear],
  next_code: Size = first_free_code,
  matched: Code? = none,  // The pixels that have been added but not yet written.
  matched_run: Size = 0,  // How many those are if they're all clear, or else 0.
  bits: BitWriter = BitWriter {},
}

fn Compressor.new() -> Compressor {
  var compressor = Compressor { longer: List.filled(16 * code_limit, Code(0)) }
  compressor.write(reset_code)
  compressor
}

simd fn Compressor.add(edit self, pixels: [Color]) {
  require pixels.size > 0

  var at = 0, code: Code = @matched else pixels[0], run = @matched_run
  if @matched is none { (at, run) = (1, Int(pixels[0] == clear)) }
  while at < pixels.size {
    if run > 0 {
      ahead = pixels[at..].first_items(@clear_runs.size - run)
      skipped = ahead.find_where(color => color != clear) else ahead.size
      (at, run) = (at + skipped, run + skipped)
      code = @clear_runs[run - 1]
      if at == pixels.size { break }
    }

    color = pixels[at]
    at += 1
    slot = 16 * Int(code) + color
    if @longer[slot] != 0 {
      (code, run) = (@longer[slot], 0)
      continue
    }

    @write(code)
    @learn(slot, run > 0 and color == clear)
    (code, run) = (color, Int(color == clear))
  }

  @matched = code
  @matched_run = run
}

// Gives a code to a new string, or starts afresh if there are none left.
inline fn Compressor.learn(edit self, slot: Size, is_clear_run: Bool) {
  if @next_code < code_limit {
    @longer[slot] = u16(@next_code)
    if is_clear_run { @clear_runs.push(u16(@next_code)) }
    @next_code += 1
  } else {
    @write(reset_code)
    @longer.fill(0)
    @clear_runs.truncate(1)
    @next_code = first_free_code
  }
}

fn Compressor.finish(take self) -> List<u8> {
  if @matched is some(code) {
    @write(code)
    @next_code = min(@next_code + 1, code_limit)  // The reader makes a code here, as for any other.
  }

  @write(end_code)
  @bits.finish()
}

// A code is written with enough bits for the newest one that has been made.
inline fn Compressor.write(edit self, code: Code) {
  @bits.add(code, u64(@next_code - 1).bit_width())
}

// Packs numbers into bytes, lowest bit first.
type BitWriter { bytes: List<u8> = [], pending: u64 = 0, pending_size: Size = 0 }

inline fn BitWriter.add(edit self, value: u16, size: Int) {
  @pending |= u64(value) << @pending_size
  @pending_size += size
  if @pending_size >= 32 {
    @bytes.put_le32(u32.wrap(@pending))
    @pending >>= 32
    @pending_size -= 32
  }
}

fn BitWriter.finish(take self) -> List<u8> {
  var bytes = take @bytes
  bytes.extend(@pending.le_bytes()[..@pending_size.ceil_div(8)])
  bytes
}
