// The show's frames. Raw ones are left in their files and read as they're played, so a long show
// takes no more memory than a short one, and a frame that's skipped is never read.
import io
import ./bitmap { Bitmap }
import ./pbm

// The pictures of one input.
pub type Source = held(List<Bitmap>) | stored(Stored)

// A file of raw pictures that are all one size.
pub type Stored {
  path: Path?,     // None for standard input, which stays open.
  file: io.File?,  // A show may have more files than can be open at once.
  stat: io.Stat,
  width: Size,
  height: Size,
  rasters: List<Size>,  // Where each picture's dots start.
}

const smallest_stored = 512  // A picture of fewer bytes isn't worth a read of its own.
const longest_header = 256   // A file with a longer one is held.

// Checks all of an input, which is standard input if there's no path. It has at least one picture.
pub fn Source.open(path: Path?) -> Source {
  file = regular_file(path) else return :held(read_pictures(io.reader_or_stdin(path)))
  var stored = find_rasters(file) else return :held(read_pictures(file.into_reader()))
  if path is none { stored.file = file } else { stored.path = path }
  :stored(stored)
}

fn regular_file(path: Path?) -> io.File? {
  name = path else return io.open_stdin()
  if io.stat(name) is some(stat) and stat.kind is :file { io.open(name) } else { none }
}

// Returns none unless the whole file is fit to be Stored. Decoding it then finds any mistake.
fn find_rasters(file: io.File) -> Stored? {
  stat = file.stat()
  var window = [u8(0); longest_header]
  var filled = file.read_at(0, edit window)
  first = try pbm.raw_header(window[..filled])
  raster_size = try Size.of(first.raster_size())
  if raster_size < smallest_stored { return none }

  var rasters: List<Size> = [first.size]
  loop {
    end = rasters[rasters.size - 1] + raster_size
    if end > stat.size { return none }
    filled = file.read_at(end, edit window)
    gap = pbm.gap_size(window[..filled])
    if end + gap == stat.size { break }
    header = try pbm.raw_header(window[gap..filled])
    if header.width != first.width or header.height != first.height { return none }
    rasters.push(end + gap + header.size)
  }

  Stored { path: none, file: none, stat, width: first.width, height: first.height, rasters }
}

// Decodes the input as it comes, so that only its pictures are kept.
fn read_pictures(take reader: io.Reader) -> List<Bitmap> {
  var input = reader, pictures = List<Bitmap>(), wanted = 1 << 16
  loop {
    is_last = input.fill(wanted) < wanted
    had = pictures.size
    used = pbm.decode_part(input.buffered(), is_last, edit pictures)
    if is_last { return pictures }
    input.skip(used)

    // A picture that's cut off is decoded again, so a part should hold several.
    if pictures.size < had + 4 { wanted *= 2 }
  }
}

pub fn Source.count(self) -> Size {
  match self {
    :held(pictures) => pictures.size
    :stored(stored) => stored.rasters.size
  }
}

// Returns a picture's width and height.
pub fn Source.size_of(self, index: Size) -> (Size, Size) {
  match self {
    :held(pictures) => (pictures[index].width, pictures[index].height)
    :stored(stored) => (stored.width, stored.height)
  }
}

// The pictures of several sources, one after another.
pub type Reel {
  pub readonly count: Size = 0,
  sources: List<Source> = [],
  firsts: List<Size> = [],  // The number of each source's first picture.
  current: Size = 0,        // The source that was read last.
}

pub fn Reel.new() -> Reel { Reel {} }

pub fn Reel.add(edit self, take source: Source) {
  @firsts.push(@count)
  @count += source.count()
  @sources.push(source)
}

// Replaces `picture` with one of the same size. If a file has changed since it was checked, this
// fails by the time that it has loaded the last picture.
pub fn Reel.load(edit self, index: Size, edit picture: Bitmap) {
  source = @firsts.partition_point(first => first <= index) - 1
  if source != @current { @put_away() }
  @current = source
  match edit @sources[source] {
    :held(pictures) => picture = copy pictures[index - @firsts[source]]
    :stored(stored) => stored.load(index - @firsts[source], edit picture)
  }

  if index == @count - 1 { @put_away() }
}

fn Reel.put_away(edit self) {
  if edit @sources[@current] is :stored(stored) and stored.file is some(file) {
    if file.stat() != stored.stat { fail file.error(:changed) }
    if stored.path is not none { stored.file = none }
  }
}

fn Stored.load(edit self, index: Size, edit picture: Bitmap) {
  if @file is none and @path is some(path) { @file = io.open(path) }
  file = @file else panic("standard input stays open")
  picture.load_raster((edit raster) => {
    if file.read_at(@rasters[index], edit raster) < raster.size { fail file.error(:changed) }
  })
}
