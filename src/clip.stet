// Cuts a show into clips as it's played. Each holds all that's needed to render its stretch of the
// show, so that clips can be rendered side by side.
import ./bitmap { Bitmap }
import ./show { Player, Show, Summary }
import ./volley { Volleys }

pub data Clip {
  from: Duration,
  to: Duration,
  volleys: Volleys,    // Those that start before `to`, back to a lookback before `from`.
  frames: List<Size>,  // For each of those that start from `from` on, the index of its frame.
  length: Duration?,   // The show's, once no volley is left for a later clip.
}

// Returns the index of the first volley that no earlier clip had.
pub fn Clip.first_new(self) -> Size { @volleys.count() - @frames.size }

// A clip lasts a whole number of steps, unless the show ends first. It ends when it has enough new
// pulses, or else after `longest`.
pub data Cuts { lookback: Duration, step: Duration, longest: Duration, enough_pulses: Size }

pub type Cutter {
  cuts: Cuts,
  player: Player,
  from: Duration = 0s,
  earlier: Volleys = Volleys(),  // Those that the next clip looks back to.
  has_volley: Bool = false,      // True if the player's latest volley isn't in a clip yet.
  length: Duration? = none,
}

pub fn Cutter.new(show: Show, cuts: Cuts) -> Cutter { Cutter { cuts, player: Player(show) } }

// It's complete once there are no more clips.
pub fn Cutter.summary(self) -> Summary { @player.summary }

// `load` is as for Player.advance.
pub fn Cutter.next<E>(edit self, load: fn(Size, edit Bitmap) fails E) -> Clip? {
  if @length == @from { return none }
  var volleys = replace(edit @earlier, Volleys()), frames = List<Size>()
  var to = @from + @cuts.longest
  enough = volleys.pulses.size + @cuts.enough_pulses
  while @has_volley_before(to, load) {
    volleys.push(@player.start, @player.volley)
    frames.push(@player.frame())
    @has_volley = false
    if volleys.pulses.size >= enough { to = min(to, (@player.start + 1us).round_up(@cuts.step)) }
  }

  to = min(to, @length else to)
  @earlier = volleys.since(to - @cuts.lookback)
  Clip { from: replace(edit @from, to), to, volleys, frames, length: @length }
}

fn Cutter.has_volley_before<E>(
  edit self,
  time: Duration,
  load: fn(Size, edit Bitmap) fails E,
) -> Bool {
  if not @has_volley and @length is none {
    @has_volley = @player.advance(load)
    if not @has_volley { @length = @player.summary.length }
  }

  @has_volley and @player.start < time
}
