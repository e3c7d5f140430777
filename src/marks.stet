// Reads the artist's list of marked frames, such as 1,12,30-35. Frames are numbered from 1.
import ./show { Frame }

pub type Error = malformed | no_such_frame(Int)

pub fn apply(list: Str, edit frames: [Frame]) {
  for range in list.split(',') {
    (from, to) = range.cut('-')
    first = frame_number(from, frames.size)
    last = frame_number(to else from, frames.size)
    if last < first { fail Error.malformed }
    for edit frame in frames[first - 1..last] { frame.is_marked = true }
  }
}

fn frame_number(text: Str, frame_count: Size) -> Int {
  number = text.parse_digits(10) else fail Error.malformed
  if not (1 <= number <= frame_count) { fail Error.no_such_frame(number) }
  number
}
