type Column = Int where 0 <= it < 130

test "dots are read back from anywhere, across the end of a word" (
  from: Column,
  dots: u64,
  to: Column,
  count: Span,
) {
  var picture = Bitmap.dark(200, 3)
  picture.light(from, 1, dots)

  var expected = u64(0)
  for i in 0..count {
    bit = to + i - from
    if 0 <= bit < 64 and (dots >> bit) & 1 == 1 { expected |= u64(1) << i }
  }

  expect picture.dots_at(to, 1, count) == expected
  expect picture.dots_at(to, 0, count) == 0 and picture.dots_at(to, 2, count) == 0
}

test "the last dots of the last row are in reach" {
  var picture = Bitmap.dark(128, 2)
  picture.light(125, 1, 0b101)
  expect picture.dots_at(64, 1, 64) == 0b101 << 61
  expect picture.dots_at(127, 1, 1) == 1
}
