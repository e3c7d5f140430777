// Refuses an output that would replace an input, another output, the report or a file of frames.
// It only looks at files, so a run that it refuses has changed none.
import file_details
import io
import ./pbm

// A file that the run uses, and what a message calls it.
pub data UsedFile { name: Text, path: Path }

// What would be lost by writing an output.
pub type Loss = used_file(name: Text) | report | frames

pub data Refusal { output: Text, loss: Loss }

pub fn Refusal.message(self) -> Text {
  lost = match @loss {
    :used_file(name) => "{name}"
    :report => "the report"
    :frames => "a file of frames"
  }

  "writing {@output} would replace {lost}"
}

// Fails with a Refusal for the first output that would lose anything, or with an io.Error if it
// can't tell, as when an old file can't be read.
pub fn check(outputs: [UsedFile], inputs: [UsedFile]) {
  for index, output in outputs {
    if loss_from_writing(output.path, inputs + outputs[..index]) is some(loss) {
      fail Refusal { output: output.name, loss }
    }
  }
}

// Returns the file that's redirected to standard input, if there is one. A pipe, a socket or a
// terminal doesn't count, since it may carry an output too.
pub fn redirected_input() -> UsedFile? {
  input = UsedFile { name: "standard input", path: "/dev/stdin" }
  if regular_file(input.path) is none { none } else { input }
}

fn loss_from_writing(output: Path, used: [UsedFile]) -> Loss? {
  if used.first_where(other => would_replace(output, other.path)) is some(other) {
    :used_file(other.name)
  } else if is_reports_file(output) {
    // A link to that file, such as /dev/stdout, is written as standard output and replaces nothing.
    if io.stat_no_follow(output)?.kind == :link { none } else { :report }
  } else if has_frames(output) {
    :frames
  } else {
    none
  }
}

fn would_replace(output: Path, other: Path) -> Bool {
  is_same_place(output, other) catch e {
    if leads_nowhere(e) { false } else { fail e }
  }
}

// Two outputs can clash before either is there.
fn is_same_place(output: Path, other: Path) -> Bool {
  match (io.stat(output), io.stat(other)) {
    // A terminal or /dev/null keeps nothing that could be replaced.
    (some(a), some(b)) => a.is_same_file(b) and a.kind is not :char_device
    (none, none) => {
      (a, b) = (file_details.resolve_link(output), file_details.resolve_link(other))
      io.is_within(a, b) and io.is_within(b, a)
    }
    else => false
  }
}

fn is_reports_file(path: Path) -> Bool {
  file = regular_file(path) else return false
  regular_file("/dev/stdout") is some(printed) and printed.is_same_file(file)
}

// Only a regular file is read. Reading a pipe or a device could wait for good, or take what's meant
// for another program.
fn has_frames(path: Path) -> Bool {
  file = regular_file(path) else return false
  file.size > 0 and io.open(path).read_exact(0, 2) is some(start) and pbm.starts_like_picture(start)
}

// Returns none if the path leads to anything else, or nowhere.
fn regular_file(path: Path) -> io.Stat? {
  stat = io.stat(path) catch e {
    if leads_nowhere(e) { none } else { fail e }
  }

  if stat?.kind == :file { stat } else { none }
}

// Nothing can be replaced through such a path. As an output, it fails when its turn comes.
fn leads_nowhere(error: io.Error) -> Bool {
  error.reason is :missing | :not_folder | :invalid | :denied
}
