// A black-and-white picture, with 64 dots to a word.

// How many dots of one row are taken together. They have to fit in a word.
pub type Span = Int where 1 <= it <= 64

// Each row starts a new word. Its dot x is bit x % 64 of its word x / 64, and is 1 if it's bright.
// The bits past the end of a row mean nothing.
pub type Bitmap { pub readonly width: Size, pub readonly height: Size, words: List<u64> }

pub fn Bitmap.dark(width: Size, height: Size) -> Bitmap {
  Bitmap { width, height, words: List.filled(width.ceil_div(64) * height, u64(0)) }
}

// Returns the `count` dots that start at (x, y), with the leftmost in bit 0.
pub inline fn Bitmap.dots_at(self, x: Size, y: Size, count: Span) -> u64 {
  require x + count <= @width, y < @height

  at = @word_index(x, y)
  offset = x % 64
  next = if offset + count > 64 { @words[at + 1] } else { 0 }
  join(@words[at], next, offset) & low_bits(count)
}

// Makes the dots bright that have a 1 in `dots`, whose bit 0 stands for (x, y).
pub inline fn Bitmap.light(edit self, x: Size, y: Size, dots: u64) {
  require x + dots.bit_width() <= @width, y < @height

  at = @word_index(x, y)
  offset = x % 64
  @words[at] |= dots <<% offset
  if offset > 0 and dots >> (64 - offset) != 0 { @words[at + 1] |= dots >> (64 - offset) }
}

inline fn Bitmap.word_index(self, x: Size, y: Size) -> Int { y * ((@width + 63) / 64) + x / 64 }

// Returns the 64 bits that start at `offset` in `first` and run on into `second`.
inline fn join(first: u64, second: u64, offset: Int) -> u64 {
  require 0 <= offset < 64

  (first >> offset) | ((second <<% 1) <<% (63 - offset))
}

pub inline fn low_bits(count: Span) -> u64 { u64.max_value() >> (64 - count) }
