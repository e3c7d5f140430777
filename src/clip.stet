// Cuts a show into clips as it's played. Each holds all that's needed to render its stretch of the
// show, so that clips can be rendered side by side.
import ./bitmap { Bitmap }
import ./show { Player, Show, Summary }
import ./volley { Volley }

pub data Clip {
  from: Duration,
  to: Duration,
  volleys: List<Volley>,  // Those that start before `to`, back to a lookback before `from`.
  frames: List<Size>,     // For each of those that start from `from` on, the index of its frame.
  length: Duration?,      // The show's, once no volley is left for a later clip.
}

// Returns those that no earlier clip had.
pub fn Clip.new_volleys(self) -> [Volley] { @volleys.last_items(@frames.size) }

// A clip lasts a whole number of steps, unless the show ends first. It ends when it has enough new
// pulses, or else after `longest`.
pub data Cuts { lookback: Duration, step: Duration, longest: Duration, enough_pulses: Size }

pub type Cutter {
  cuts: Cuts,
  player: Player,
  from: Duration = 0s,
  earlier: List<Volley> = [],  // Those that the next clip looks back to.
  upcoming: Volley? = none,    // The player's latest, if that isn't in a clip yet.
  length: Duration? = none,
}

pub fn Cutter.new(show: Show, cuts: Cuts) -> Cutter { Cutter { cuts, player: Player(show) } }

// It's complete once there are no more clips.
pub fn Cutter.summary(self) -> Summary { @player.summary }

// `load` is as for Player.advance.
pub fn Cutter.next<E>(edit self, load: fn(Size, edit Bitmap) fails E) -> Clip? {
  if @length == @from { return none }
  var volleys = replace(edit @earlier, []), frames = List<Size>()
  var to = @from + @cuts.longest, pulse_count = 0
  while @volley_before(to, load) is some(volley) {
    pulse_count += volley.pulses.size
    if pulse_count >= @cuts.enough_pulses {
      to = min(to, (volley.start + 1us).round_up(@cuts.step))
    }

    volleys.push(volley)
    frames.push(@player.frame())
  }

  to = min(to, @length else to)
  @earlier = volleys.filter(volley => volley.start >= to - @cuts.lookback)
  Clip { from: replace(edit @from, to), to, volleys, frames, length: @length }
}

fn Cutter.volley_before<E>(
  edit self,
  time: Duration,
  load: fn(Size, edit Bitmap) fails E,
) -> Volley? {
  if @upcoming is none and @length is none {
    @upcoming = @player.advance(load)
    if @upcoming is none { @length = @player.summary.length }
  }

  if (try @upcoming).start < time { @upcoming.take() } else { none }
}
