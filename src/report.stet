// Tells the artist what a show took, which frames were late or skipped, and how each cue went.
import ./show { Outcome, Show, Summary }
import ./units

type Verdict = on_time | late(Duration) | skipped

// A cue has until it's due, and any other frame until the next one is.
fn deadline(show: Show, index: Size, outcome: Outcome) -> Duration {
  show.due(if outcome is :landed(_) { index } else { index + 1 })
}

fn verdict(outcome: Outcome, limit: Duration) -> Verdict {
  match outcome {
    :sent(time) | :landed(time) => if time <= limit { :on_time } else { :late(time - limit) }
    :skipped => :skipped
  }
}

// Frames are numbered from 1.
pub fn text(show: Show, summary: Summary) -> Text {
  verdicts = List.filled_by(show.frame_count(), i => {
    verdict(summary.outcomes[i], deadline(show, i, summary.outcomes[i]))
  })

  var out = totals(show, summary, verdicts), first = 0
  while first < verdicts.size {
    var end = first + 1
    match verdicts[first] {
      _ if summary.outcomes[first] is :landed(_) =>
        out.add(cue_line(end, verdicts[first], summary.first_pulses.get(first)))
      :on_time => {}
      :late(delay) => {
        note = if show.is_marked[first] { " (marked)" } else { "" }
        out.add("frame {end}{note}: {delay} late\n")
      }
      :skipped => {
        while end < verdicts.size and verdicts[end] is :skipped { end += 1 }
        frames = if end == first + 1 { "frame {end}" } else { "frames {first + 1}-{end}" }
        out.add("{frames}: skipped\n")
      }
    }

    first = end
  }

  out
}

fn cue_line(number: Size, judged: Verdict, first_pulse: Duration?) -> Text {
  timing = if judged is :late(delay) { "{delay} late" } else { "on time" }
  pulses = if first_pulse is some(time) { "first pulse at {time}" } else { "no pulses" }
  "frame {number} (cue): {timing}, {pulses}\n"
}

fn totals(show: Show, summary: Summary, verdicts: [Verdict]) -> Text {
  frames = verdicts.size.with_noun("frame", "frames")
  panels = show.wall.panels.size.with_noun("panel", "panels")
  on_time = verdicts.count(verdict => verdict is :on_time)
  late = verdicts.count(verdict => verdict is :late(_))
  skipped = verdicts.count(verdict => verdict is :skipped)
  flips = summary.flip_count.with_noun("flip", "flips")
  pulses = summary.pulse_count.with_noun("pulse", "pulses")
  peak = units.current_text(summary.peak_dots * show.wall.coil)
  limit = units.current_text(show.wall.limit)
  "{frames} on {panels} in {summary.length}: {on_time} on time, {late} late, {skipped} skipped\n"
    + "{flips} in {pulses}, drawing at most {peak} of {limit}\n"
}
