// Tells the artist what a show took, and which frames were late or skipped.
import ./show { Outcome, Show, Summary }
import ./units

type Verdict = on_time | late(Duration) | skipped

// A frame has until the next one is due.
fn verdict(outcome: Outcome, deadline: Duration) -> Verdict {
  match outcome {
    :sent(time) => if time <= deadline { :on_time } else { :late(time - deadline) }
    :skipped => :skipped
  }
}

// Frames are numbered from 1.
pub fn text(show: Show, summary: Summary) -> Text {
  verdicts = List.filled_by(show.frame_count(), i => verdict(summary.outcomes[i], show.due(i + 1)))
  var out = totals(show, summary, verdicts), first = 0
  while first < verdicts.size {
    var end = first + 1
    match verdicts[first] {
      :on_time => {}
      :late(delay) => {
        note = if show.is_marked[first] { " (marked)" } else { "" }
        out.add("frame {end}{note}: {delay} late\n")
      }
      :skipped => {
        while end < verdicts.size and verdicts[end] is :skipped { end += 1 }
        frames = if end == first + 1 { "frame {end}" } else { "frames {first + 1}-{end}" }
        out.add("{frames}: skipped\n")
      }
    }

    first = end
  }

  out
}

fn totals(show: Show, summary: Summary, verdicts: [Verdict]) -> Text {
  frames = verdicts.size.with_noun("frame", "frames")
  panels = show.wall.panels.size.with_noun("panel", "panels")
  on_time = verdicts.count(verdict => verdict is :on_time)
  late = verdicts.count(verdict => verdict is :late(_))
  skipped = verdicts.count(verdict => verdict is :skipped)
  flips = summary.flip_count.with_noun("flip", "flips")
  pulses = summary.pulse_count.with_noun("pulse", "pulses")
  peak = units.current_text(summary.peak_dots * show.wall.coil)
  limit = units.current_text(show.wall.limit)
  "{frames} on {panels} in {summary.length}: {on_time} on time, {late} late, {skipped} skipped\n"
    + "{flips} in {pulses}, drawing at most {peak} of {limit}\n"
}
