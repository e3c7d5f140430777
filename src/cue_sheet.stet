// Reads a cue sheet, whose lines are like `31 at 2.5s hold 1s`. Frames are numbered from 1.
import cli
import ./show { Cue, Hold, Rate, are_in_order, due_after }

pub type Problem =
  | malformed
  | no_such_frame(number: Int, frame_count: Size)
  | out_of_order(previous: Int)
  | bad_time
  | too_early(before: Int, due: Duration)
  | bad_hold

pub data Error { line: Int, problem: Problem }

pub fn Problem.message(self) -> Text {
  match self {
    :malformed => "expected a cue such as '31 at 2.5s' or '31 at 2.5s hold 1s'"
    :no_such_frame(number, count) => "there's no frame {number}, since they run from 1 to {count}"
    :out_of_order(previous) => "the frame has to be after the previous cue's, which is {previous}"
    :bad_time => "the time has to be from 0s to 24h"
    :too_early(before, due) => "the time has to be later than {due}, when frame {before} is due"
    :bad_hold => "the hold has to be from 20ms to 1h"
  }
}

// The cues are in order, and leave every frame due later than the one before it.
pub fn parse(text: Str, frame_count: Size, rate: Rate) -> List<Cue> {
  claim if succeeds { are_in_order(result) }

  var cues = List<Cue>()
  for index, line in text.lines() {
    words = line.cut('#').0.words().list()
    if words.is_empty() { continue }
    {
      cue = read_cue(words, frame_count)
      check_order(cues.last(), cue, rate)
      cues.push(cue)
    } catch problem {
      fail Error { line: index + 1, problem }
    }
  }

  cues
}

fn read_cue(words: [Str], frame_count: Size) -> Cue {
  [frame, "at", ..] = words else fail Problem.malformed
  number = frame.parse_digits(10) else fail Problem.malformed
  if not (1 <= number <= frame_count) { fail Problem.no_such_frame(number, frame_count) }

  hold_at = words.find("hold") else words.size
  time = read_time(words[2..hold_at])
  if not (0s <= time <= 24h) { fail Problem.bad_time }
  if hold_at == words.size { return Cue { frame: number - 1, time } }

  hold = Hold.of(read_time(words[hold_at + 1..])) else fail Problem.bad_hold
  Cue { frame: number - 1, time, hold }
}

fn check_order(previous: Cue?, cue: Cue, rate: Rate) {
  if previous is some(earlier) and cue.frame <= earlier.frame {
    fail Problem.out_of_order(earlier.frame + 1)
  }

  if cue.frame == 0 { return }
  due = due_after(previous, cue.frame - 1, rate)
  if cue.time <= due { fail Problem.too_early(cue.frame, due) }
}

data TimeOption { time: Duration }

TimeOption is cli.Cli

// A time is read as an option, so that it's written just as for --hold. That allows several words,
// as in `1m 30s`, and unlike time.parse_duration, it refuses a fraction of a microsecond.
fn read_time(words: [Str]) -> Duration {
  option = cli.parse<TimeOption>("flipdot", ["--time={words.join(" ")}"]) catch _ {
    fail Problem.malformed
  }

  option.time
}
