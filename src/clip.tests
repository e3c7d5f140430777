import ./referee
import ./samples { random_show, row_show }
import ./stage { Performance }

type Few = Int where 1 <= it <= 20

const uncut = Cuts { lookback: 0s, step: 1h, longest: 1h, enough_pulses: 1 }

test "clips follow each other, and each has the volleys of its time" (
  seed: u64,
  sizes: (Few, Few, Few, Few),
) {
  staged = random_show(seed)
  Performance { volleys, summary } = staged.play()
  step = sizes.0 * 7ms
  cuts = Cuts {
    lookback: (sizes.1 - 1) * 700us,
    step,
    longest: sizes.2 * step,
    enough_pulses: sizes.3,
  }

  all_rests = staged.clips(uncut)[0].rests
  var time = 0s
  for clip in staged.clips(cuts) {
    expect clip.from == time and time < clip.to <= time + cuts.longest
    expect clip.to == clip.to.round_up(step) or clip.to == summary.length
    is_over = volleys.all(volley => volley.start < clip.to)
    expect clip.length == if is_over { summary.length } else { none }

    seen = volleys.filter(volley => time - cuts.lookback <= volley.start < clip.to)
    expect clip.frames == seen.filter(volley => volley.start >= time).map(volley => volley.frame)
    expect clip.volleys.size == seen.size
    for index, volley in clip.volleys {
      expect referee.fired(staged.show.wall, volley.start, volley.pulses) == seen[index].pulses
    }

    starts = clip.volleys.map(volley => volley.start)
    expect clip.rests == all_rests.filter(rest => starts.has(rest.from - staged.show.wall.turn))
    time = clip.to
  }

  expect time == summary.length
}

test "the wall rests on a marked frame or the last, from its landing until the next pulse" {
  // The fourth frame's rest begins with the third, which is the same picture.
  expect row_show("#..! ##. ### ###! ...", 10ms, 30ms).clips(uncut)[0].rests == [
    Rest { from: 30ms, to: 100_001us },
    Rest { from: 230ms, to: 400_001us },
    Rest { from: 450ms, to: 500ms },
  ]
}
