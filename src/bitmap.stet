// A black-and-white picture, with a bit for each dot.
import cpu/simd512
import ./bits { has }

// How many dots of one row are taken together. They have to fit in a word.
pub type Span = Int where 1 <= it <= 64

// Each row starts a new byte. Its dot x is bit x % 8 of its byte x / 8, and is 1 if it's bright.
// The bits past the end of a row mean nothing.
pub type Bitmap { pub readonly width: Size, pub readonly height: Size, bytes: List<u8> }

const padding = 8  // Spare bytes at the end, so that a word can be loaded at any dot.

pub fn Bitmap.dark(width: Size, height: Size) -> Bitmap {
  Bitmap { width, height, bytes: List.filled(width.ceil_div(8) * height + padding, u8(0)) }
}

pub spec fn Bitmap.is_bright(self, x: Int, y: Int) -> Bool {
  @bytes.get(y * @stride() + x / 8) is some(byte) and has(byte, x % 8)
}

// The word has the `width` dots that start at (x, y), and no others.
pub spec fn Bitmap.has_row(self, x: Int, y: Int, width: Int, row: u32) -> Bool {
  every across in 0..32 {
    has(row, across) == (across < width and @is_bright(x + across, y))
  }
}

// Returns the `count` dots that start at (x, y), with the leftmost in bit 0.
pub inline fn Bitmap.dots_at(self, x: Size, y: Size, count: Span) -> u64 {
  require x + count <= @width, y < @height

  at = y * @stride() + x / 8
  join(@bytes.load_le64(at), @bytes[at + 8], x % 8) & low_bits(count)
}

// Copies a rectangle's dots, with a row in each item. The items past its height are left dark.
pub inline fn Bitmap.copy_rows(
  self,
  x: Size,
  y: Size,
  width: Span,
  height: Span,
  edit rows: [u32; 16],
) {
  require width <= 32, height <= 16, x + width <= @width, y + height <= @height
  claim every down in 0..16 {
    if down < height { @has_row(x, y + down, width, rows[down]) } else { rows[down] == 0 }
  }

  (stride, offset, mask) = (@stride(), x % 8, low_bits(width))
  bytes = @bytes[y * stride + x / 8..]

  // A loop of a fixed length is unrolled, and needs just one test of its bounds.
  if height == 16 and 15 * stride + 8 <= bytes.size {
    for down in 0..16 { rows[down] = row_at(bytes, down * stride, offset, mask) }
  } else {
    rows = [0; 16]
    for down in 0..height { rows[down] = row_at(bytes, down * stride, offset, mask) }
  }

  prove every down in 0..height { @has_row(x, y + down, width, rows[down]) } by {
    row_is_copied(self, x, y, down, width)
  }
}

inline fn row_at(bytes: [u8], at: Size, offset: Int, mask: u64) -> u32 {
  require 0 <= offset < 8, at + 8 <= bytes.size

  u32.wrap((bytes.load_le64(at) >> offset) & mask)
}

// Makes the dots bright that have a 1 in `dots`, whose bit 0 stands for (x, y).
pub inline fn Bitmap.light(edit self, x: Size, y: Size, dots: u64) {
  require x < @width, x + dots.bit_width() <= @width, y < @height

  at = y * @stride() + x / 8
  offset = x % 8
  @bytes.store_le64(at, @bytes.load_le64(at) | (dots <<% offset))
  @bytes[at + 8] |= u8((dots >> 1) >> (63 - offset))
}

// Replaces every dot, from the raster that `fill` writes. Its rows are as long as ours, but as in a
// raw PBM file, each byte has its leftmost dot in its top bit, and a 1 is dark.
pub fn Bitmap.load_raster<E>(edit self, fill: fn(edit [u8]) fails E) {
  edit raster = @bytes[..@bytes.size - padding]
  fill(edit raster)
  convert_raster(edit raster)
}

simd fn convert_raster(edit raster: [u8]) {
  simd512.enable()
  for edit byte in raster { byte = ~byte.reverse_bits() }
}

inline fn Bitmap.stride(self) -> Size { (@width + 7) / 8 }

// Returns the 64 bits that start at `offset` in `first` and run on into `second`.
inline fn join(first: u64, second: u64, offset: Int) -> u64 {
  require 0 <= offset < 64

  (first >> offset) | ((second <<% 1) <<% (63 - offset))
}

pub inline fn low_bits(count: Span) -> u64 { u64.max_value() >> (64 - count) }

proof fn row_is_copied(picture: Bitmap, x: Size, y: Size, down: Size, width: Span) {
  spec first = y * picture.stride() + x / 8
  spec at = down * picture.stride()

  require width <= 32, first + at + 8 <= picture.bytes.size

  claim picture.has_row(
    x,
    y + down,
    width,
    row_at(picture.bytes[first..], at, x % 8, low_bits(width)),
  )

  bytes = picture.bytes[first..]
  (word, row) = (bytes.load_le64(at), row_at(bytes, at, x % 8, low_bits(width)))
  prove every across in 0..32 {
    has(row, across) == (across < width and picture.is_bright(x + across, y + down))
  } by {
    bit = x % 8 + across
    word_has_bytes(bytes, at, bit)
  }
}

proof fn word_has_bytes(bytes: [u8], at: Size, bit: Int) {
  require at + 8 <= bytes.size, 0 <= bit < 64
  claim has(bytes.load_le64(at), bit) == has(bytes[at + bit / 8], bit % 8)
}
