// Plays a show whose frames are in memory, into its volleys, its clips or an output's bytes.
import ./animation { Format }
import ./bitmap { Bitmap }
import ./clip { Clip, Cuts, Cutter }
import ./cue_sheet
import ./referee { Fired, fired }
import ./show { Player, Show, Summary }
import ./studio { Output, Studio }

// A show, with its frames.
pub data Staged { show: Show, frames: List<Bitmap> }

// Gives the show a cue sheet.
pub fn Staged.cued(self, sheet: Str) -> Staged {
  cues = cue_sheet.parse(sheet, @frames.size, @show.rate)
  Staged { show: @show.with_cues(cues), frames: @frames }
}

pub fn Staged.load(self, index: Size, edit picture: Bitmap) { picture = copy @frames[index] }

// All that the wall did in one playing of a show.
pub data Performance { volleys: List<PlayedVolley>, summary: Summary }

// `frame` is the index of the frame that the volley was for.
pub data PlayedVolley { frame: Size, start: Duration, pulses: List<Fired> }

pub fn Staged.play(self) -> Performance {
  var player = Player(@show), volleys = List<PlayedVolley>()
  while player.advance((index, edit picture) => @load(index, edit picture)) is some(volley) {
    pulses = fired(@show.wall, volley.start, volley.pulses)
    volleys.push(PlayedVolley { frame: player.frame(), start: volley.start, pulses })
  }

  Performance { volleys, summary: player.summary }
}

pub fn Staged.summary(self) -> Summary { @play().summary }

pub fn Staged.clips(self, cuts: Cuts) -> List<Clip> {
  var cutter = Cutter(@show, cuts), clips = List<Clip>()
  while cutter.next((index, edit picture) => @load(index, edit picture)) is some(clip) {
    clips.push(clip)
  }

  clips
}

// Returns the first of the outputs, from a playing that makes them all.
pub fn Staged.file(self, outputs: [Output], format: Format = Format { dot_size: 1 }) -> List<u8> {
  summary = @summary()
  studio = Studio(@show, outputs, format, if outputs.has(:wav) { some(summary) } else { none })
  var files = List.filled(3, List<u8>())
  var editor = studio.begin(@show, (output, bytes) => files[Int(output)].extend(bytes))
  for clip in @clips(studio.cuts) {
    editor.add(studio.render(clip), studio, (output, bytes) => files[Int(output)].extend(bytes))
  }

  editor.finish(summary.length, (output, bytes) => files[Int(output)].extend(bytes))
  files[Int(outputs[0])]
}
