// The flipdot command. Only this module touches files.
import cli
import io
import system
import ./animation
import ./bitmap { Bitmap }
import ./clatter
import ./marks
import ./pbm
import ./pulse_list
import ./report
import ./show { Frame, Rate, Show }
import ./units
import ./wall { Wall }

// Plays black-and-white frames on a wall of flip dots.
data Options {
  wall: cli.File,  // the panels, their wiring and the power limit
  frames: FrameFiles,  // PBM files with one or more frames each, or - for standard input
  fps: Fps = Fps { rate: 10_000 },  // frames a second
  mark: List<Text>,  // frames that have to appear complete, such as 1,12,30-35
  hold: Hold = 100ms,  // how long a marked frame, or the last, stays at rest
  from: cli.File?,  // a PBM file whose last picture the wall holds at first
  gif: cli.File?,  // where to write the animation
  dot: DotSize?,  // how wide a dot is in the animation (enough for about 1,000 pixels by default)
  wav: cli.File?,  // where to write the sound
  pulses: cli.File?,  // where to list every pulse, as CSV
}

Options is cli.Cli {
  wall as "WALL", frames as "FRAMES", fps as "--fps N", mark as "--mark LIST", dot as "--dot PIXELS"
}

type FrameFiles = List<cli.FileOrDash> where it.size > 0

type Hold = Duration where animation.picture_time <= it <= 1h, "has to be from 20ms to 1h"

type DotSize = Int where 1 <= it <= 256

type Fps { rate: Rate }

Fps is Shown {
  fn text(self) -> Text { units.decimal_text(@rate, 3) }
}

Fps is FromText {
  misfit = "has to be from 0.001 to 1000000, with at most three decimal places"

  fn read(text: Str) -> Fps? { Fps { rate: try Rate.of(try units.parse_decimal(text, 3)) } }
}

// Each case holds the message for the user.
type Failure = bad_input(Text) | write_failed(Text)

fn read_pictures(name: Str, path: Path?) -> List<Bitmap> {
  file = io.reader_or_stdin(path).read_all() catch e { fail Failure.bad_input(e.unquoted()) }
  pbm.decode(file) catch e {
    fail Failure.bad_input("{name}: picture {e.picture}: {e.problem.message}")
  }
}

// Returns at least one frame. They're all of one size.
fn read_frames(files: FrameFiles) -> List<Frame> {
  var frames = List<Frame>()
  for file in files {
    for index, picture in take read_pictures(file.text(), file.path()) {
      if frames.first() is some(first) {
        check_size(picture, "{file.text()}: picture {index + 1}", first.picture)
      }

      frames.push(Frame { picture })
    }
  }

  frames
}

fn check_size(picture: Bitmap, name: Str, first: Bitmap) {
  if picture.width != first.width or picture.height != first.height {
    sizes = "{picture.width}x{picture.height}, but the first frame is {first.width}x{first.height}"
    fail Failure.bad_input("{name} is {sizes}")
  }
}

fn read_wall(file: cli.File, frame: Bitmap) -> Wall {
  text = io.read_text(file.path()) catch e { fail Failure.bad_input(e.unquoted()) }
  Wall.parse(text, frame.width, frame.height) catch e {
    place = if e.line is some(line) { "{file.text()}: line {line}" } else { "{file.text()}" }
    fail Failure.bad_input("{place}: {e.problem.message()}")
  }
}

fn read_start(from: cli.File?, frame: Bitmap) -> Bitmap {
  file = from else return Bitmap.dark(frame.width, frame.height)
  pictures = read_pictures(file.text(), file.path())
  check_size(pictures[pictures.size - 1], "{file.text()}: picture {pictures.size}", frame)
  pictures[pictures.size - 1]
}

fn read_show(options: Options) -> Show {
  var frames = read_frames(options.frames)
  for list in options.mark {
    marks.apply(list, edit frames) catch e {
      fail Failure.bad_input(match e {
        :malformed => "--mark has to be a list of frames, such as 1,12,30-35"
        :no_such_frame(number) =>
          "--mark names frame {number}, but they run from 1 to {frames.size}"
      })
    }
  }

  wall = read_wall(options.wall, frames[0].picture)
  start = read_start(options.from, frames[0].picture)
  Show { wall, start, frames, rate: options.fps.rate, hold: options.hold }
}

// Refuses an output that would replace an input, or another output.
fn check_outputs(options: Options) {
  var files = options.frames.filter_map(frames => frames.file())
  files.push(options.wall)
  if options.from is some(from) { files.push(from) }
  for output in [options.gif, options.wav, options.pulses] {
    file = output else continue
    for other in files {
      is_same = is_same_place(file.path(), other.path()) catch e {
        fail Failure.write_failed(e.unquoted())
      }

      if is_same {
        fail Failure.bad_input("writing {file.text()} would replace {other.text()}")
      }
    }

    files.push(file)
  }
}

// Names are only compared if there's no file yet, since that of a pipe can't be resolved.
fn is_same_place(a: Path, b: Path) -> Bool {
  if io.exists(a) or io.exists(b) { io.is_same_file(a, b) } else { io.is_within(a, b) }
}

// A file is replaced whole, or not at all.
fn save(path: Path?, fill: fn(fn([u8]) fails io.Error) fails io.Error) {
  io.save_or_print(path, fill) catch e { fail Failure.write_failed(e.unquoted()) }
}

fn run(options: Options) {
  show = read_show(options)
  check_outputs(options)
  dot_size = options.dot else animation.default_dot_size(show.wall)
  if options.gif is not none and not animation.fits(show.wall, dot_size) {
    fail Failure.bad_input(
      "the animation would be over 65,535 pixels wide or high, which a GIF can't be"
    )
  }

  summary = show.play((_, _, _) => {})
  if options.wav is not none and not clatter.fits(summary) {
    fail Failure.bad_input("the show lasts {summary.length}, which is too long for a WAV file")
  }

  if options.gif is some(file) {
    save(file.path(), add => animation.write(show, dot_size, add))
  }

  if options.wav is some(file) { save(file.path(), add => clatter.write(show, summary, add)) }
  if options.pulses is some(file) { save(file.path(), add => pulse_list.write(show, add)) }
  save(none, add => add(report.text(show, summary)))
}

fn main() -> u8 {
  options = cli.read<Options>("flipdot") catch e { return cli.report(e) }
  run(options) catch failure {
    (code, message) = match failure {
      :bad_input(message) => (u8(2), message)
      :write_failed(message) => (u8(3), message)
    }

    return io.report(code, "flipdot: {system.unquoted_line(message)}")
  }

  0
}
