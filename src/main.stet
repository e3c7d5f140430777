// The flipdot command. Only this module touches files.
import cli
import io
import system
import ./bitmap { Bitmap }
import ./pbm
import ./wall { Wall }

// Plays black-and-white frames on a wall of flip dots.
data Options {
  wall: cli.File,      // the panels, their wiring and the power limit
  frames: FrameFiles,  // PBM files with one or more frames each, or - for standard input
}

Options is cli.Cli { wall as "WALL", frames as "FRAMES" }

type FrameFiles = List<cli.FileOrDash> where it.size > 0

// Each case holds the message for the user.
type Failure = bad_input(Text)

fn read_pictures(name: Str, path: Path?) -> List<Bitmap> {
  file = io.reader_or_stdin(path).read_all() catch e { fail Failure.bad_input(e.unquoted()) }
  pbm.decode(file) catch e {
    fail Failure.bad_input("{name}: picture {e.picture}: {e.problem.message}")
  }
}

// Returns at least one frame. They're all of one size.
fn read_frames(files: FrameFiles) -> List<Bitmap> {
  var frames = List<Bitmap>()
  for file in files {
    for index, picture in take read_pictures(file.text(), file.path()) {
      if frames.first() is some(first) {
        check_size(picture, "{file.text()}: picture {index + 1}", first)
      }

      frames.push(picture)
    }
  }

  frames
}

fn check_size(picture: Bitmap, name: Str, first: Bitmap) {
  if picture.width != first.width or picture.height != first.height {
    sizes = "{picture.width}x{picture.height}, but the first frame is {first.width}x{first.height}"
    fail Failure.bad_input("{name} is {sizes}")
  }
}

fn read_wall(file: cli.File, frame: Bitmap) -> Wall {
  text = io.read_text(file.path()) catch e { fail Failure.bad_input(e.unquoted()) }
  Wall.parse(text, frame.width, frame.height) catch e {
    place = if e.line is some(line) { "{file.text()}: line {line}" } else { "{file.text()}" }
    fail Failure.bad_input("{place}: {e.problem.message()}")
  }
}

fn run(options: Options) {
  frames = read_frames(options.frames)
  wall = read_wall(options.wall, frames[0])
  panels = wall.panels.size.with_noun("panel", "panels")
  Console.print("{frames.size.with_noun("frame", "frames")} on {panels}")
}

fn main() -> u8 {
  options = cli.read<Options>("flipdot") catch e { return cli.report(e) }
  run(options) catch failure {
    :bad_input(message) = failure
    return io.report(2, "flipdot: {system.unquoted_line(message)}")
  }

  0
}
