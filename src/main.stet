// The flipdot command.
import cli
import io
import system
import ./animation { Format }
import ./bitmap { Bitmap }
import ./clatter
import ./cue_sheet
import ./marks
import ./pbm
import ./production { Production, Target, UnreadableFrame }
import ./reel { Reel, Source }
import ./report
import ./safeguard { UsedFile }
import ./show { Cue, Hold, Rate, Show }
import ./shutter { PictureRate }
import ./studio { Output }
import ./units
import ./wall { Wall }

// Plays black-and-white frames on a wall of flip dots.
data Options {
  wall: cli.File,  // the panels, their wiring and the power limit
  frames: FrameFiles,  // PBM files with one or more frames each, or - for standard input
  fps: Fps = Fps { rate: 10_000 },  // frames a second
  mark: List<Text>,  // frames that have to appear complete, such as 1,12,30-35
  hold: Hold = 100ms,  // how long a marked frame, or the last, stays at rest
  cues: cli.File?,  // frames that have to land at set times, in lines such as: 31 at 2.5s hold 1s
  from: cli.File?,  // a PBM file whose last picture the wall holds at first
  gif: cli.File?,  // where to write the animation
  dot: DotSize?,  // how wide a dot is in the animation (enough for about 1,000 pixels by default)
  gif_fps: GifFps = GifFps {},  // pictures a second in the animation: 1, 2, 5, 10, 25 or 50
  wav: cli.File?,  // where to write the sound
  pulses: cli.File?,  // where to list every pulse, as CSV
}

Options is cli.Cli {
  wall as "WALL", frames as "FRAMES", fps as "--fps N", mark as "--mark LIST", dot as "--dot PIXELS"
  gif_fps as "--gif-fps N"
}

type FrameFiles = List<cli.FileOrDash> where it.size > 0

type DotSize = Int where 1 <= it <= 256

type Fps { rate: Rate }

Fps is Shown {
  fn text(self) -> Text { units.decimal_text(@rate, 3) }
}

Fps is FromText {
  misfit = "has to be from 0.001 to 1000000, with at most three decimal places"

  fn read(text: Str) -> Fps? { Fps { rate: try Rate.of(try units.parse_decimal(text, 3)) } }
}

type GifFps { rate: PictureRate = shutter.full_rate }

GifFps is Shown {
  fn text(self) -> Text { "{@rate}" }
}

GifFps is FromText {
  misfit = "has to be 1, 2, 5, 10, 25 or 50"

  fn read(text: Str) -> GifFps? { GifFps { rate: try PictureRate.of(try text.to_int()) } }
}

// Each case holds the message for the user.
type Failure = bad_input(Text) | write_failed(Text)

fn open_source(name: Str, path: Path?) -> Source {
  Source.open(path) catch failure {
    fail Failure.bad_input(match failure {
      io.Error(e) => e.unquoted()
      pbm.Error(e) => "{name}: picture {e.picture}: {e.problem.message}"
    })
  }
}

// Returns at least one frame, and the width and height that they all have.
fn open_frames(files: FrameFiles) -> (Reel, (Size, Size)) {
  var frames = Reel(), size: (Size, Size) = (0, 0)
  for file in files {
    source = open_source(file.text(), file.path())
    if frames.count == 0 { size = source.size_of(0) }
    for index in 0..source.count() { check_size(source, file.text(), index, size) }
    frames.add(source)
  }

  (frames, size)
}

fn check_size(source: Source, name: Str, index: Size, first: (Size, Size)) {
  size = source.size_of(index)
  if size != first {
    sizes = "{size.0}x{size.1}, but the first frame is {first.0}x{first.1}"
    fail Failure.bad_input("{name}: picture {index + 1} is {sizes}")
  }
}

const largest_text = 100_000_000  // The most bytes that a wall or a cue sheet may have.

fn read_text(file: cli.File) -> Text {
  io.read_text(file.path(), max_bytes: largest_text) catch e {
    fail Failure.bad_input(e.unquoted())
  }
}

fn read_wall(file: cli.File, width: Size, height: Size) -> Wall {
  text = read_text(file)
  Wall.parse(text, width, height) catch e {
    place = if e.line is some(line) { "{file.text()}: line {line}" } else { "{file.text()}" }
    fail Failure.bad_input("{place}: {e.problem.message()}")
  }
}

fn read_start(from: cli.File?, width: Size, height: Size) -> Bitmap {
  var picture = Bitmap.dark(width, height), pictures = Reel(), cursor = reel.Cursor()
  file = from else return picture
  source = open_source(file.text(), file.path())
  check_size(source, file.text(), source.count() - 1, (width, height))
  pictures.add(source)
  pictures.load(edit cursor, pictures.count - 1, edit picture) catch e {
    fail Failure.bad_input(e.unquoted())
  }

  picture
}

fn read_cues(sheet: cli.File?, frame_count: Size, rate: Rate) -> List<Cue> {
  file = sheet else return []
  text = read_text(file)
  cue_sheet.parse(text, frame_count, rate) catch e {
    fail Failure.bad_input("{file.text()}: line {e.line}: {e.problem.message()}")
  }
}

fn read_show(options: Options) -> (Show, Reel) {
  (frames, (width, height)) = open_frames(options.frames)
  var is_marked = List.filled(frames.count, false)
  for list in options.mark {
    marks.apply(list, edit is_marked) catch e {
      fail Failure.bad_input(match e {
        :malformed => "--mark has to be a list of frames, such as 1,12,30-35"
        :no_such_frame(number) =>
          "--mark names frame {number}, but they run from 1 to {frames.count}"
      })
    }
  }

  wall = read_wall(options.wall, width, height)
  start = read_start(options.from, width, height)
  show = Show { wall, start, is_marked, rate: options.fps.rate, hold: options.hold }
  (show.with_cues(read_cues(options.cues, frames.count, show.rate)), frames)
}

// Returns the outputs that are asked for, in the order that they're saved in.
fn Options.outputs(self) -> List<(Output, cli.File)> {
  choices = [(Output.gif, @gif), (Output.wav, @wav), (Output.pulses, @pulses)]
  choices.filter_map(((output, file)) => (output, try file))
}

fn used(file: cli.File) -> UsedFile { UsedFile { name: file.text(), path: file.path() } }

fn input_files(options: Options) -> List<UsedFile> {
  frames = options.frames.filter_map(input => {
    if input.file() is some(file) { used(file) } else { safeguard.redirected_input() }
  })

  frames + [some(options.wall), options.from, options.cues].filter_map(file => file.map(used))
}

fn check_outputs(options: Options) {
  inputs = input_files(options) catch e { fail Failure.bad_input(e.unquoted()) }
  safeguard.check(options.outputs().map(((_, file)) => used(file)), inputs) catch failure {
    fail match failure {
      safeguard.Refusal(refusal) => Failure.bad_input(refusal.message())
      io.Error(e) => Failure.write_failed(e.unquoted())
    }
  }
}

// Options keeps just the last sheet. As a List it would have them all, but --help would then say
// that --cues can be repeated.
fn check_one_cue_sheet() {
  args = Env.args()
  options = args[..args.find_where(arg => arg == "--") else args.size]
  if options.count(arg => arg == "--cues" or arg.starts_with("--cues=")) > 1 {
    fail Failure.bad_input("--cues can be given only once, so put all the cues in one sheet")
  }
}

fn run(options: Options) {
  check_one_cue_sheet()
  (show, frames) = read_show(options)
  check_outputs(options)
  dot_size = options.dot else animation.default_dot_size(show.wall)
  if options.gif is not none and not animation.fits(show.wall, dot_size) {
    fail Failure.bad_input(
      "the animation would be over 65,535 pixels wide or high, which a GIF can't be"
    )
  }

  format = Format { dot_size, rate: options.gif_fps.rate }
  produce(options, show, frames, format) catch failure {
    fail match failure {
      Failure(refusal) => refusal
      UnreadableFrame(frame) => Failure.bad_input(frame.error.unquoted())
      io.Error(e) => Failure.write_failed(e.unquoted())
    }
  }
}

fn produce(options: Options, show: Show, take frames: Reel, format: Format) {
  var production = Production(show, frames, format)
  if options.wav is not none and not clatter.fits(show.longest()) {
    length = production.whole_summary().length
    if not clatter.fits(length) {
      fail Failure.bad_input("the show lasts {length}, which is too long for a WAV file")
    }
  }

  production.write(options.outputs().map(((output, file)) => Target { output, path: file.path() }))
  text = report.text(show, production.whole_summary())
  io.with_stdout(add => add(text))
}

fn main() -> u8 {
  options = cli.read<Options>("flipdot") catch e { return cli.report(e) }
  run(options) catch failure {
    (code, message) = match failure {
      :bad_input(message) => (u8(2), message)
      :write_failed(message) => (u8(3), message)
    }

    return io.report(code, "flipdot: {system.unquoted_line(message)}")
  }

  0
}
