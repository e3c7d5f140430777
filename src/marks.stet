// Reads the artist's list of marked frames, such as 1,12,30-35. Frames are numbered from 1.

pub type Error = malformed | no_such_frame(Int)

pub fn apply(list: Str, edit is_marked: [Bool]) {
  for range in list.split(',') {
    (from, to) = range.cut('-')
    first = frame_number(from, is_marked.size)
    last = frame_number(to else from, is_marked.size)
    if last < first { fail Error.malformed }
    is_marked[first - 1..last].fill(true)
  }
}

fn frame_number(text: Str, frame_count: Size) -> Int {
  number = text.parse_digits(10) else fail Error.malformed
  if not (1 <= number <= frame_count) { fail Error.no_such_frame(number) }
  number
}
