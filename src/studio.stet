// Makes any of a show's outputs from one playing of it. Its clips can be rendered in any order, and
// an Editor then takes them in turn.
import ./animation { Camera, Format, Picture, Splicer }
import ./clatter { Microphone, Recorder, Taps }
import ./clip { Clip, Cuts }
import ./pulse_list { Lister }
import ./show { Show, Summary }

pub type Output = gif | wav | pulses

pub type Studio {
  pub readonly cuts: Cuts,
  camera: Camera?,
  microphone: Microphone?,
  wav_header: List<u8>?,
  lister: Lister?,
}

// One clip's part of each output.
pub type Take { pictures: List<Picture>, taps: Taps?, lines: List<u8>? }

pub type Editor { splicer: Splicer?, recorder: Recorder? }

// A WAV needs a sound check, which is the summary of an earlier playing that went on at least until
// clatter.is_loudness_known. If that stopped early, the WAV's header has to be rewritten with the
// show's length.
pub fn Studio.new(show: Show, outputs: [Output], format: Format, sound_check: Summary?) -> Studio {
  require outputs.has(:wav) == (sound_check is not none)

  (has_gif, has_wav) = (outputs.has(:gif), outputs.has(:wav))
  Studio {
    // The earlier of these look further back, so they suit the later ones too.
    cuts: if has_gif {
      animation.cuts(show.wall, format.rate)
    } else if has_wav {
      clatter.cuts
    } else {
      pulse_list.cuts
    },
    camera: if has_gif { Camera(show.wall, format) } else { none },
    microphone: sound_check.map(summary => Microphone(show.wall, summary)),
    wav_header: sound_check.map(summary => clatter.header(summary.length)),
    lister: if outputs.has(:pulses) { Lister(show.wall) } else { none },
  }
}

pub fn Studio.begin<E>(self, show: Show, add: fn(Output, [u8]) fails E) -> Editor {
  if @wav_header is some(header) { add(:wav, header) }
  if @lister is not none { add(:pulses, pulse_list.header) }
  Editor {
    splicer: @camera.map(camera => Splicer.begin(show, camera, bytes => add(:gif, bytes))),
    recorder: @microphone.map(_ => Recorder()),
  }
}

pub fn Studio.render(self, clip: Clip) -> Take {
  Take {
    pictures: @camera.map(camera => camera.film(clip)) else [],
    taps: @microphone.map(microphone => microphone.taps(clip)),
    lines: @lister.map(lister => lister.lines(clip)),
  }
}

pub fn Editor.add<E>(
  edit self,
  take rendered: Take,
  studio: Studio,
  add: fn(Output, [u8]) fails E,
) {
  Take { pictures, taps, lines } = take rendered
  if edit @splicer is some(splicer) and studio.camera is some(camera) {
    splicer.splice(pictures, camera, bytes => add(:gif, bytes))
  }

  if edit @recorder is some(recorder) and taps is some(heard) {
    recorder.record(heard, bytes => add(:wav, bytes))
  }

  if lines is some(bytes) { add(:pulses, bytes) }
}

pub fn Editor.finish<E>(edit self, length: Duration, add: fn(Output, [u8]) fails E) {
  if @splicer is some(splicer) { splicer.finish(length, bytes => add(:gif, bytes)) }
  if edit @recorder is some(recorder) { recorder.finish(length, bytes => add(:wav, bytes)) }
}
