// The show's frames. Raw ones are left in their files and read as they're played, so a long show
// takes no more memory than a short one, and a frame that's skipped is never read.
import io
import tasks
import ./bitmap { Bitmap }
import ./pbm

// The pictures of one input.
pub type Source = held(List<Bitmap>) | stored(Stored)

// A file of raw pictures that are all one size.
pub type Stored { origin: Origin, contents: Contents }

// A file is closed until it's needed, since a show may have more than can be open at once.
type Origin = path(Path) | stdin(io.File)

// What a file held when it was checked.
type Contents {
  stat: io.Stat,
  width: Size,
  height: Size,
  rasters: List<Size>,  // Where each picture's dots start.
}

const smallest_stored = 512  // A picture of fewer bytes isn't worth a read of its own.
const longest_header = 256   // A file with a longer one is held.
const longest_wait = 250ms   // After this, what a slow pipe has sent so far is checked.

// Checks all of an input, which is standard input if there's no path. It has at least one picture.
pub fn Source.open(path: Path?) -> Source {
  file = open_if_regular(path) else return :held(read_pictures(io.reader_or_stdin(path)))
  contents = find_rasters(file) else return :held(read_pictures(file.into_reader()))
  :stored(Stored { origin: if path is some(name) { :path(name) } else { :stdin(file) }, contents })
}

// Returns none for a pipe or a device, which can be read only once.
fn open_if_regular(path: Path?) -> io.File? {
  name = path else return io.open_stdin()
  if io.stat(name) is some(stat) and stat.kind is :file { io.open(name) } else { none }
}

// Returns none unless the whole file is fit to be Stored. Decoding it then finds any mistake, but
// holds all that comes first, so a picture that isn't PBM is refused here.
fn find_rasters(file: io.File) -> Contents? {
  stat = file.stat()
  var window = [u8(0); longest_header]
  var filled = file.read_at(0, edit window)
  first = try pbm.raw_header(window[..filled])
  raster_size = try Size.of(first.raster_size())
  if raster_size < smallest_stored { return none }

  var rasters: List<Size> = [first.size]
  loop {
    end = rasters[rasters.size - 1] + raster_size
    if end > stat.size { return none }
    filled = file.read_at(end, edit window)
    gap = pbm.gap_size(window[..filled])
    if end + gap == stat.size { break }
    next = window[gap..filled]
    if next.size >= 2 and not pbm.starts_like_picture(next) {
      fail pbm.Error { picture: rasters.size + 1, problem: :not_pbm }
    }

    header = try pbm.raw_header(next)
    if header.width != first.width or header.height != first.height { return none }
    rasters.push(end + gap + header.size)
  }

  Contents { stat, width: first.width, height: first.height, rasters }
}

// Decodes the input as it comes, so that only its pictures are kept.
fn read_pictures(take reader: io.Reader) -> List<Bitmap> {
  var input = reader, pictures = List<Bitmap>(), wanted = 1 << 16
  loop {
    filled = fill_briefly(edit input, wanted)
    is_last = filled is some(size) and size < wanted
    had = pictures.size
    used = pbm.decode_part(input.buffered(), is_last, edit pictures)
    if is_last { return pictures }
    input.skip(used)

    // A picture that's cut off is decoded again, so a part should hold several.
    if filled is not none and pictures.size < had + 4 { wanted *= 2 }
  }
}

// Returns how many bytes are buffered, or none if it gave up waiting for more.
fn fill_briefly(edit input: io.Reader, wanted: Int) -> Int? {
  tasks.limit_waits(longest_wait, () => {
    some(input.fill(wanted)) catch e {
      if tasks.is_canceled() { none } else { fail e }
    }
  })
}

pub fn Source.count(self) -> Size {
  match self {
    :held(pictures) => pictures.size
    :stored(stored) => stored.contents.rasters.size
  }
}

// Returns a picture's width and height.
pub fn Source.size_of(self, index: Size) -> (Size, Size) {
  match self {
    :held(pictures) => (pictures[index].width, pictures[index].height)
    :stored(stored) => (stored.contents.width, stored.contents.height)
  }
}

// The pictures of several sources, one after another.
pub type Reel {
  pub readonly count: Size = 0,
  sources: List<Source> = [],
  firsts: List<Size> = [],  // The number of each source's first picture.
}

pub fn Reel.new() -> Reel { Reel {} }

pub fn Reel.add(edit self, take source: Source) {
  @firsts.push(@count)
  @count += source.count()
  @sources.push(source)
}

// The source that one playing of a reel read last, and its file if that had to be opened.
pub type Cursor { source: Size = 0, file: io.File? = none }

pub fn Cursor.new() -> Cursor { Cursor {} }

// Replaces `picture` with one of the same size. If a file has changed since it was checked, this
// fails by the time that it has loaded the last picture.
pub fn Reel.load(self, edit cursor: Cursor, index: Size, edit picture: Bitmap) {
  source = @firsts.partition_point(first => first <= index) - 1
  if source != cursor.source {
    @check_unchanged(cursor)
    cursor = Cursor { source }
  }

  number = index - @firsts[source]
  match @sources[source] {
    :held(pictures) => picture = copy pictures[number]
    :stored(stored) => {
      if stored.origin is :path(path) and cursor.file is none { cursor.file = io.open(path) }
      stored.with_file(cursor, file => picture.load_raster((edit raster) => {
        if file.read_at(stored.contents.rasters[number], edit raster) < raster.size {
          fail file.error(:changed)
        }
      }))
    }
  }

  if index == @count - 1 { @check_unchanged(cursor) }
}

fn Reel.check_unchanged(self, cursor: Cursor) {
  :stored(stored) = @sources[cursor.source] else return
  stored.with_file(cursor, file => {
    if file.stat() != stored.contents.stat { fail file.error(:changed) }
  })
}

// Calls `use` if the file is open.
fn Stored.with_file(self, cursor: Cursor, use: fn(io.File) fails io.Error) {
  if @origin is :stdin(file) { use(file) } else if cursor.file is some(file) { use(file) }
}
