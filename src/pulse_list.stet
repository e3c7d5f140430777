// Lists a show's pulses as CSV, for whoever wants to drive a real wall with them.
//
// A line is put together from pieces of text that were made beforehand. Each is copied as one
// vector, whatever its length, and the next piece overwrites the excess.
import ./bits { each_one }
import ./clip { Clip, Cuts }
import ./tile { tiles_of }
import ./volley { Pulse }
import ./wall { Wall }

// Frames and panels are numbered from 1. A panel's rows and columns are numbered from 0.
pub const header = "start_us,frame,panel,face,rows,columns\n"

// A clip's lines should fit in the cache.
pub const cuts = Cuts { lookback: 0s, step: 1us, longest: 1h, enough_pulses: 16_384 }

// Up to 31 bytes of text. The last byte says how many.
type Piece = [u8; 32]

fn piece_of(text: Str) -> Piece {
  require text.size < 32

  var piece = [u8(0); 32]
  piece[..text.size].copy_from(text)
  piece[31] = u8(text.size)
  piece
}

// Item [i][b] names the lines that are on if byte i of a word is b, with a space before each.
const line_numbers: [[Piece; 256]; 8] = number_every_byte()

fn number_every_byte() -> [[Piece; 256]; 8] {
  var pieces = [[[u8(0); 32]; 256]; 8]
  for i in 0..8 {
    for byte in 0..256 {
      var text = ""
      each_one(u64(byte), bit => text.add(" {8 * i + bit}"))
      pieces[i][byte] = piece_of(text)
    }
  }

  pieces
}

// A line has at most 131 numbers of 20 bytes, a face, and the excess of its last piece.
const line_room = 3072
const usual_line = 44

// `labels` have the panel and each face, and `top` and `left` are where the tile is in its panel.
type TileText { labels: [Piece; 2], top: Size, left: Size }

pub type Lister { tiles: List<TileText> }

pub fn Lister.new(wall: Wall) -> Lister {
  tiles = tiles_of(wall).map(tile => TileText {
    labels: [piece_of("{tile.panel + 1},dark"), piece_of("{tile.panel + 1},bright")],
    top: tile.y - wall.panels[tile.panel].y,
    left: tile.x - wall.panels[tile.panel].x,
  })

  Lister { tiles }
}

// Lines of CSV. Past `size` there's room for more.
type Page { bytes: List<u8>, size: Size = 0 }

pub fn Lister.lines(self, clip: Clip) -> List<u8> {
  count = clip.new_volleys().sum(volley => volley.pulses.size)
  var page = Page { bytes: List.filled(usual_line * count + line_room, u8(0)) }
  for index, volley in clip.new_volleys() {
    @add_volley(clip.frames[index], volley.start, volley.pulses, edit page)
  }

  page.bytes.truncate(page.size)
  take page.bytes
}

simd fn Lister.add_volley(self, frame: Size, start: Duration, pulses: [Pulse], edit page: Page) {
  opening = "{start.micros()},{frame + 1},"
  (first, second) = (piece_of(opening.first_bytes(31)), piece_of(opening[min(opening.size, 31)..]))
  var at: Int = page.size
  for pulse in pulses {
    if at + line_room > page.bytes.size { page.bytes.grow_by(4 * line_room, 0) }
    edit line = page.bytes[at..at + line_room]
    tile = @tiles[pulse.tile]
    var end = put(edit line, 0, first)
    if opening.size > 31 { end = put(edit line, end, second) }
    rows_at = put(edit line, end, tile.labels[Int(pulse.face)])
    columns_at = put_lines(edit line, rows_at, pulse.rows, tile.top, 2)
    end = put_lines(edit line, columns_at, pulse.columns, tile.left, 4)
    (line[rows_at], line[columns_at], line[end]) = (',', ',', '\n')
    at += end + 1
  }

  page.size = at
}

// Returns where the piece ends.
inline fn put(edit line: [u8], at: Int, piece: Piece) -> Int {
  line[at..at + 32].copy_from(piece)
  at + piece[31]
}

// Puts the numbers of the lines that are on, with a space before each, and returns where they end.
// Most panels' lines are all in the low `usual_bytes`, so those are done without asking.
inline fn put_lines(edit line: [u8], at: Int, lines: u64, first: Size, usual_bytes: Int) -> Int {
  if u64(first) | (lines >> (8 * usual_bytes)) != 0 {
    return put_any_lines(edit line, at, lines, first)
  }

  var end = at
  for i in 0..usual_bytes {
    end = put(edit line, end, line_numbers[i][u8.wrap(lines >> (8 * i))])
  }

  end
}

fn put_any_lines(edit line: [u8], at: Int, lines: u64, first: Size) -> Int {
  var end = at
  if first == 0 {
    for i, byte in lines.le_bytes() { end = put(edit line, end, line_numbers[i][byte]) }
    return end
  }

  each_one(lines, bit => {
    var number = u64(first + bit)
    digit_count = number.ilog10() + 1
    line[end] = ' '
    for place in reverse 1..=digit_count {
      line[end + place] = '0' + u8(number % 10)
      number /= 10
    }

    end += 1 + digit_count
  })

  end
}
