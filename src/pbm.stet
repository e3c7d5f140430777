// Reads frames in Netpbm's PBM format, either plain (P1) or raw (P4). A file may hold any number of
// pictures, one after another. In PBM a 1 is black, which is a disc's dark face.
import ./bitmap { Bitmap }

pub table Problem | message: Str {
  not_pbm         | "it isn't a PBM picture, which starts with P1 or P4"
  bad_size        | "its width and height have to be whole numbers above 0"
  bad_dot         | "a dot has to be 0 or 1"
  cut_short       | "the file ends before the picture does"
}

// Pictures are numbered from 1.
pub data Error { picture: Int, problem: Problem }

const blanks = ascii_set(" \t\r\n\u{b}\u{c}")
const line_ends = ascii_set("\r\n")
const digits = ascii_set("0123456789")

type Reader { rest: [u8] }

// Returns at least one picture.
pub fn decode(file: [u8]) -> List<Bitmap> {
  var reader = Reader { rest: file }, pictures = List<Bitmap>()
  loop {
    picture = reader.picture() catch problem { fail Error { picture: pictures.size + 1, problem } }
    pictures.push(picture)
    reader.skip_blanks()
    if reader.rest.is_empty() { return pictures }
  }
}

fn Reader.picture(edit self) -> Bitmap {
  is_raw = @rest.starts_with("P4")
  if not is_raw and not @rest.starts_with("P1") { fail Problem.not_pbm }
  @rest = @rest[2..]
  width = @side()
  height = @side()

  // The header ends with just one blank, since a raw picture's first byte may look like another.
  @skip_comment()
  separator = @rest.first() else fail Problem.cut_short
  if not blanks.has(separator) { fail Problem.bad_size }
  @rest = @rest[1..]

  // The header's size isn't given any memory until the file is known to be long enough for it.
  row_bytes = if is_raw { width.ceil_div(8) } else { width }
  if height > @rest.size / row_bytes { fail Problem.cut_short }
  var picture = Bitmap.dark(width, height)
  if is_raw {
    picture.set_raster(@rest[..row_bytes * height])
    @rest = @rest[row_bytes * height..]
  } else {
    for y in 0..height { @plain_row(edit picture, y) }
  }

  picture
}

fn Reader.side(edit self) -> Size {
  @skip_blanks()
  if @rest.is_empty() { fail Problem.cut_short }
  end = @rest.skip(0, digits)
  number = @rest[..end].parse_digits(10) else fail Problem.bad_size
  if number == 0 { fail Problem.bad_size }
  @rest = @rest[end..]
  Size.of(number) else fail Problem.cut_short
}

fn Reader.plain_row(edit self, edit picture: Bitmap, y: Size) {
  for x in 0..picture.width by 64 {
    var dots = u64(0)
    for bit in 0..min(picture.width - x, 64) { dots |= u64(@plain_dot() == '0') << bit }
    picture.light(x, y, dots)
  }
}

inline fn Reader.plain_dot(edit self) -> u8 {
  if @rest.first() is not some('0'..='1') { @skip_blanks() }
  dot = @rest.first() else fail Problem.cut_short
  if dot is not '0'..='1' { fail Problem.bad_dot }
  @rest = @rest[1..]
  dot
}

fn Reader.skip_blanks(edit self) {
  loop {
    @rest = @rest[@rest.skip(0, blanks)..]
    if not @rest.starts_with("#") { return }
    @skip_comment()
  }
}

fn Reader.skip_comment(edit self) {
  if @rest.starts_with("#") { @rest = @rest[@rest.find_in_or_end(line_ends)..] }
}
