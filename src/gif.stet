// Writes a looping GIF of 16 colors, a piece at a time: `header`, then `control` and an image for
// each picture, and then `trailer`. Each picture is drawn over those before it.
import ./lzw { BitWriter, Stream }

pub type Color = lzw.Color

// A pixel of this color leaves what was there before.
pub const clear: Color = lzw.clear

pub data Area { x: u16, y: u16, width: u16, height: u16 }

pub const trailer = ";"

pub fn header(width: u16, height: u16, palette: [[u8; 3]; 16]) -> List<u8> {
  var out = copy "GIF89a".bytes
  out.put_le16(width)
  out.put_le16(height)
  out.extend([0xf3, 0, 0])  // A palette of 16 colors follows.
  for color in palette { out.extend(color) }
  out.extend([0x21, 0xff, 11])
  out.extend("NETSCAPE2.0")
  out.extend([3, 1, 0, 0, 0])  // Loop forever.
  out
}

// Says how long the next image is shown for.
pub fn control(centiseconds: u16) -> [u8; 8] {
  [low, high] = centiseconds.le_bytes()
  [0x21, 0xf9, 4, 0b101, low, high, clear, 0]  // The image stays, and has a clear color.
}

const band_size = 8192  // About this many pixels are painted at a time.

// An image that a stream is working on.
type Job<P> { index: Size, area: Area, picture: P, next_row: Size = 0 }

// Returns `count` images. `open` is given the index of each in turn, and returns its area and
// whatever `paint` needs, or none to leave it out. `paint` fills in a row of that area.
pub fn images<P: Owned>(
  count: Size,
  open: fn(Size) -> (Area, P)?,
  paint: fn(P, Size, edit [Color]),
) -> List<List<u8>?> {
  var results = List<List<u8>?>(), jobs = List<Job<P>?>()
  for _ in 0..3 { jobs.push(next_job(count, edit results, open)) }
  if jobs[0] is none { return results }

  var streams = lzw.new_streams(), outs = List.filled(3, BitWriter())
  for lane in 0..3 { streams.value[lane].begin_image(edit outs[lane]) }
  while jobs.any(job => job is not none) {
    lane = lzw.compress(edit streams.value, edit outs)
    edit stream = streams.value[lane]
    if edit jobs[lane] is some(job) {
      if job.load_band(edit stream, paint) { continue }
      stream.end_image(edit outs[lane])
      results[job.index] = image_of(job.area, outs[lane].written())
      outs[lane].clear()
      stream.begin_image(edit outs[lane])
      jobs[lane] = next_job(count, edit results, open)
    } else {
      stream.idle()
    }
  }

  results
}

// Each image that's opened or left out gets an empty place in `results`.
fn next_job<P: Owned>(
  count: Size,
  edit results: List<List<u8>?>,
  open: fn(Size) -> (Area, P)?,
) -> Job<P>? {
  for index in results.size..count {
    results.push(none)
    (area, picture) = open(index) else continue
    return Job { index, area, picture }
  }

  none
}

// Returns false if the image has no more rows.
fn Job.load_band<P>(edit self, edit stream: Stream, paint: fn(P, Size, edit [Color])) -> Bool {
  width = Int(@area.width)
  rows = min(max(band_size / width, 1), @area.height - @next_row)
  if rows == 0 { return false }
  stream.load(rows * width, (edit band) => {
    for row in 0..rows {
      paint(@picture, @next_row + row, edit band.chunk(row, width))
    }
  })

  @next_row += rows
  true
}

fn image_of(area: Area, compressed: [u8]) -> List<u8> {
  var out = List<u8>()
  out.reserve_exact(12 + compressed.size + compressed.size.ceil_div(255))
  out.push(0x2c)
  for number in [area.x, area.y, area.width, area.height] { out.put_le16(number) }
  out.extend([0, lzw.color_bits])
  for block in compressed.chunks(255) {
    out.push(u8(block.size))
    out.extend(block)
  }

  out.push(0)
  out
}
