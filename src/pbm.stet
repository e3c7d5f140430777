// Reads frames in Netpbm's PBM format, either plain (P1) or raw (P4). A file may hold any number of
// pictures, one after another. In PBM a 1 is black, which is a disc's dark face.
import ./bitmap { Bitmap }

pub table Problem | message: Str {
  not_pbm         | "it isn't a PBM picture, which starts with P1 or P4"
  bad_size        | "its width and height have to be whole numbers above 0"
  bad_dot         | "a dot has to be 0 or 1"
  cut_short       | "the file ends before the picture does"
}

// Pictures are numbered from 1.
pub data Error { picture: Int, problem: Problem }

const blanks = ascii_set(" \t\r\n\u{b}\u{c}")
const line_ends = ascii_set("\r\n")
const digits = ascii_set("0123456789")

type Reader { rest: [u8] }

// `size` is how many bytes the header takes.
pub data Header { is_raw: Bool, width: Size, height: Size, size: Size }

// Returns the fewest bytes that the dots can take.
pub fn Header.raster_size(self) -> i128 {
  i128(if @is_raw { @width.ceil_div(8) } else { @width }) * @height
}

// Adds the pictures in the next part of a file, and returns how many bytes they took. What's left
// has to begin the next part. A whole file has at least one picture. A mistake is refused as soon
// as the rest of the file can't mend it.
pub fn decode_part(part: [u8], is_last: Bool, edit pictures: List<Bitmap>) -> Size {
  var reader = Reader { rest: part }
  loop {
    used = part.size - reader.rest.size
    if not pictures.is_empty() {
      reader.skip_blanks()
      if reader.rest.is_empty() { return used }
    }

    picture = reader.picture() catch problem {
      if not is_last and reader.may_be_cut_off(problem) { return used }
      fail Error { picture: pictures.size + 1, problem }
    }

    pictures.push(picture)
  }
}

pub fn starts_like_picture(bytes: [u8]) -> Bool {
  bytes.starts_with("P1") or bytes.starts_with("P4")
}

// Returns the header that `bytes` start with, if it's whole, right and for a raw picture.
pub fn raw_header(bytes: [u8]) -> Header? {
  var reader = Reader { rest: bytes }
  header = reader.header() catch _ { return none }
  if header.is_raw { header } else { none }
}

// Returns how many bytes of blanks and comments `bytes` start with.
pub fn gap_size(bytes: [u8]) -> Size {
  var reader = Reader { rest: bytes }
  reader.skip_blanks()
  bytes.size - reader.rest.size
}

// Returns true if the problem that the reader stopped at might only be the end of a part.
fn Reader.may_be_cut_off(self, problem: Problem) -> Bool {
  match problem {
    :not_pbm => @rest.is_empty() or @rest == "P"
    :bad_size => @rest.all(digit => digit == '0')
    :bad_dot => false
    :cut_short => true
  }
}

fn Reader.header(edit self) -> Header {
  available = @rest.size
  if not starts_like_picture(@rest) { fail Problem.not_pbm }
  is_raw = @rest.starts_with("P4")
  @rest = @rest[2..]
  width = @side()
  height = @side()

  // The header ends with just one blank, since a raw picture's first byte may look like another.
  @skip_comment()
  separator = @rest.first() else fail Problem.cut_short
  if not blanks.has(separator) { fail Problem.bad_size }
  @rest = @rest[1..]
  Header { is_raw, width, height, size: available - @rest.size }
}

fn Reader.picture(edit self) -> Bitmap {
  header = @header()

  // The header's size isn't given any memory until the file is known to be long enough for it.
  if header.raster_size() > @rest.size { fail Problem.cut_short }
  var picture = Bitmap.dark(header.width, header.height)
  if header.is_raw {
    picture.load_raster((edit raster) => raster.copy_from(@rest[..raster.size]))
    @rest = @rest[Int(header.raster_size())..]
  } else {
    for y in 0..header.height { @plain_row(edit picture, y) }
  }

  picture
}

fn Reader.side(edit self) -> Size {
  @skip_blanks()
  if @rest.is_empty() { fail Problem.cut_short }
  end = @rest.skip(0, digits)
  number = @rest[..end].parse_digits(10) else fail Problem.bad_size
  if number == 0 { fail Problem.bad_size }
  @rest = @rest[end..]
  Size.of(number) else fail Problem.cut_short
}

fn Reader.plain_row(edit self, edit picture: Bitmap, y: Size) {
  for x in 0..picture.width by 64 {
    var dots = u64(0)
    for bit in 0..min(picture.width - x, 64) { dots |= u64(@plain_dot() == '0') << bit }
    picture.light(x, y, dots)
  }
}

inline fn Reader.plain_dot(edit self) -> u8 {
  if @rest.first() is not some('0'..='1') { @skip_blanks() }
  dot = @rest.first() else fail Problem.cut_short
  if dot is not '0'..='1' { fail Problem.bad_dot }
  @rest = @rest[1..]
  dot
}

fn Reader.skip_blanks(edit self) {
  loop {
    @rest = @rest[@rest.skip(0, blanks)..]
    if not @rest.starts_with("#") { return }
    @skip_comment()
  }
}

fn Reader.skip_comment(edit self) {
  if @rest.starts_with("#") { @rest = @rest[@rest.find_in_or_end(line_ends)..] }
}
