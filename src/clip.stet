// Cuts a show into clips as it's played. Each holds all that's needed to render its stretch of the
// show, so that clips can be rendered side by side.
import ./bitmap { Bitmap }
import ./show { Player, Show, Summary }
import ./volley { Volley }

pub data Clip {
  from: Duration,
  to: Duration,
  volleys: List<Volley>,  // Those that start before `to`, back to a lookback before `from`.
  frames: List<Size>,     // For each of those that start from `from` on, the index of its frame.
  rests: List<Rest>,      // Those that follow one of the volleys.
  length: Duration?,      // The show's, once no volley is left for a later clip.
}

// A stretch in which the wall has come to rest on a marked frame, or the last. It includes the
// instant that the next pulse starts, since no disc has moved yet, but not `to`.
pub data Rest { from: Duration, to: Duration }

// Returns those that no earlier clip had.
pub fn Clip.new_volleys(self) -> [Volley] { @volleys.last_items(@frames.size) }

// A clip lasts a whole number of steps, unless the show ends first. It ends when it has enough new
// pulses, or else after `longest`.
pub data Cuts { lookback: Duration, step: Duration, longest: Duration, enough_pulses: Size }

pub type Cutter {
  cuts: Cuts,
  player: Player,
  from: Duration = 0s,
  earlier: List<Volley> = [],  // Those that the next clip looks back to.
  rests: List<Rest> = [],      // Those that follow one of the next clip's volleys.
  upcoming: Volley? = none,    // The player's latest, which isn't in a clip yet.
  length: Duration? = none,
}

pub fn Cutter.new(show: Show, cuts: Cuts) -> Cutter { Cutter { cuts, player: Player(show) } }

// It's complete once there are no more clips.
pub fn Cutter.summary(self) -> Summary { @player.summary }

// `load` is as for Player.advance.
pub fn Cutter.next<E>(edit self, load: fn(Size, edit Bitmap) fails E) -> Clip? {
  if @length == @from { return none }
  if @from == 0s { @advance(load) }
  var volleys = replace(edit @earlier, []), frames = List<Size>()
  var to = @from + @cuts.longest, pulse_count = 0
  while @upcoming is some(volley) and volley.start < to {
    pulse_count += volley.pulses.size
    if pulse_count >= @cuts.enough_pulses {
      to = min(to, (volley.start + 1us).round_up(@cuts.step))
    }

    volleys.push(volley)
    frames.push(@player.frame())
    @play_past(volley, load)
  }

  to = min(to, @length else to)
  @earlier = volleys.filter(volley => volley.start >= to - @cuts.lookback)
  (rests, turn) = (copy @rests, @player.show.wall.turn)
  @rests.retain(rest => rest.from - turn >= to - @cuts.lookback)
  Clip { from: replace(edit @from, to), to, volleys, frames, rests, length: @length }
}

// Moves on from the upcoming volley, and notes any rest that follows it.
fn Cutter.play_past<E>(edit self, volley: Volley, load: fn(Size, edit Bitmap) fails E) {
  frame = @player.frame()
  @advance(load)
  from = volley.start + @player.show.wall.turn
  next = @upcoming else return @rests.push(Rest { from, to: @player.summary.length })
  if @player.show.is_marked[frame..@player.frame()].has(true) {
    @rests.push(Rest { from, to: next.start + 1us })
  }
}

fn Cutter.advance<E>(edit self, load: fn(Size, edit Bitmap) fails E) {
  @upcoming = @player.advance(load)
  if @upcoming is none { @length = @player.summary.length }
}
