// Plays a show into its output files, on all cores. A file is replaced whole, or not at all.
import cores
import file_changes { Writer }
import io
import parallel
import ./animation { Format }
import ./bitmap { Bitmap }
import ./clatter
import ./clip { Clip, Cutter }
import ./reel { Cursor, Reel }
import ./show { Player, Show, Summary }
import ./studio { Editor, Output, Studio }

// A failure to write is a plain io.Error.
pub data UnreadableFrame { error: io.Error }

pub data Target { output: Output, path: Path }

pub type Production {
  show: Show,
  frames: Reel,
  format: Format,
  summary: Summary? = none,  // Once the show has been played to its end.
}

pub fn Production.new(show: Show, take frames: Reel, format: Format) -> Production {
  Production { show, frames, format }
}

pub fn Production.whole_summary(edit self) -> Summary { @play_until(_ => false) }

// Plays the show for its summary alone, and may stop early.
fn Production.play_until(edit self, is_enough: fn(Summary) -> Bool) -> Summary {
  if @summary is some(summary) { return summary }
  var player = Player(@show), cursor = Cursor()
  while player.advance((index, edit picture) => load(@frames, edit cursor, index, edit picture))
      is not none {
    if is_enough(player.summary) { return player.summary }
  }

  @summary = player.summary
  player.summary
}

fn load(frames: Reel, edit cursor: Cursor, index: Size, edit picture: Bitmap) {
  frames.load(edit cursor, index, edit picture) catch error { fail UnreadableFrame { error } }
}

// The result is that of writing the targets in turn, up to the first that fails.
pub fn Production.write(edit self, targets: [Target]) {
  if targets.size > 1 and targets.all(is_plain_file) and @try_saving_together(targets) { return }
  for target in targets {
    if is_plain_file(target) { @save_together([target]) } else { @stream(target) }
  }
}

// Links, pipes and devices need io.save_or_print.
fn is_plain_file(target: Target) -> Bool {
  stat = io.stat_no_follow(target.path) catch _ { return false }
  stat is none or stat?.kind == :file
}

fn Production.try_saving_together(edit self, targets: [Target]) -> Bool {
  @save_together(targets) catch io.Error(_) { return false }
  true
}

// A show that's being played, and what takes its clips. These two move from core to core.
type Playback { cutter: Cutter, cursor: Cursor = Cursor() }
type Sink { editor: Editor, files: List<OpenFile> }

type OpenFile { output: Output, writer: Writer }

fn Playback.next(edit self, frames: Reel) -> Clip? {
  @cutter.next((index, edit picture) => load(frames, edit @cursor, index, edit picture))
}

// Planning, rendering and writing all overlap.
fn Production.save_together(edit self, targets: [Target]) {
  outputs = targets.map(target => target.output)
  wall = @show.wall
  sound_check = if outputs.has(:wav) {
    some(@play_until(so_far => clatter.is_loudness_known(wall, so_far)))
  } else {
    none
  }

  studio = Studio(@show, outputs, @format, sound_check)

  var opened = List<OpenFile>()
  with_files(targets, edit opened, (edit files) => {
    editor = studio.begin(@show, (output, bytes) => writer_of(edit files, output).add(bytes))
    (sink, playback) = cores.fold_stream(
      Playback { cutter: Cutter(@show, studio.cuts) },
      (edit playing) => playing.next(@frames),
      :in_order,
      Sink { editor, files: files.take() },
      clip => studio.render(clip),
      (edit so_far, take rendered) => {
        so_far.editor.add(
          rendered,
          studio,
          (output, bytes) => writer_of(edit so_far.files, output).add(bytes),
        )
      },
    )

    summary = playback.cutter.summary()
    (@summary, files) = (summary, take sink.files)
    var ending = take sink.editor
    ending.finish(summary.length, (output, bytes) => writer_of(edit files, output).add(bytes))
    if outputs.has(:wav) {
      writer_of(edit files, :wav).rewrite(0, clatter.header(summary.length))
    }
  })
}

// Opens the last target first, so that they're put in place in their own order.
fn with_files(
  targets: [Target],
  edit files: List<OpenFile>,
  fill: fn(edit List<OpenFile>) fails io.Error | UnreadableFrame,
) fails io.Error | UnreadableFrame {
  last = targets.last() else return fill(edit files)
  file_changes.save_by_writer(last.path, (edit writer) => {
    files.push(OpenFile { output: last.output, writer: writer.take() })
    with_files(targets[..targets.size - 1], edit files, fill)
    file = files.pop() else panic("fill puts the files back")
    writer = take file.writer
  })
}

fn writer_of(edit files: [OpenFile], output: Output) -> edit Writer {
  files[files.find_where(file => file.output == output) else panic("each output has a file")].writer
}

// Only this core can write to a stream, so it takes a few clips at a time.
fn Production.stream(edit self, target: Target) {
  // A stream's header can't be rewritten, so its sound check plays the whole show.
  sound_check = if target.output is :wav { some(@whole_summary()) } else { none }
  studio = Studio(@show, [target.output], @format, sound_check)
  var playback = Playback { cutter: Cutter(@show, studio.cuts) }
  io.save_or_print(target.path, add => {
    var editor = studio.begin(@show, (_, bytes) => add(bytes))
    loop {
      var clips = List<Clip>()
      while clips.size < 2 * cores.count() and playback.next(@frames) is some(clip) {
        clips.push(clip)
      }

      if clips.is_empty() { break }
      for rendered in take parallel.map(clips, clip => studio.render(clip)) {
        editor.add(rendered, studio, (_, bytes) => add(bytes))
      }
    }

    editor.finish(playback.cutter.summary().length, (_, bytes) => add(bytes))
  })

  @summary = playback.cutter.summary()
}
