// The flipdot command. Only this module touches files.
import cli
import io
import system
import ./bitmap { Bitmap }
import ./pbm

// Plays black-and-white frames on a wall of flip dots.
data Options {
  frames: FrameFiles,  // PBM files with one or more frames each, or - for standard input
}

Options is cli.Cli { frames as "FRAMES" }

type FrameFiles = List<cli.FileOrDash> where it.size > 0

// Each case holds the message for the user.
type Failure = bad_input(Text)

fn read_pictures(name: Str, path: Path?) -> List<Bitmap> {
  file = io.reader_or_stdin(path).read_all() catch e { fail Failure.bad_input(e.unquoted()) }
  pbm.decode(file) catch e {
    fail Failure.bad_input("{name}: picture {e.picture}: {e.problem.message}")
  }
}

fn run(options: Options) {
  var frames = List<Bitmap>()
  for file in options.frames { frames.append(read_pictures(file.text(), file.path())) }
  Console.print(frames.size.with_noun("frame", "frames"))
}

fn main() -> u8 {
  options = cli.read<Options>("flipdot") catch e { return cli.report(e) }
  run(options) catch failure {
    :bad_input(message) = failure
    return io.report(2, "flipdot: {system.unquoted_line(message)}")
  }

  0
}
