import ./referee { random_show }

type Few = Int where 1 <= it <= 20

test "clips follow each other, and each has the volleys of its time" (
  seed: u64,
  sizes: (Few, Few, Few, Few),
) {
  staged = random_show(seed)
  (volleys, summary) = staged.play()
  step = sizes.0 * 7ms
  cuts = Cuts {
    lookback: (sizes.1 - 1) * 700us,
    step,
    longest: sizes.2 * step,
    enough_pulses: sizes.3,
  }

  var time = 0s
  for clip in staged.clips(cuts) {
    expect clip.from == time and time < clip.to <= time + cuts.longest
    expect clip.to == clip.to.round_up(step) or clip.to == summary.length
    is_over = volleys.all(volley => volley.1[0].start < clip.to)
    expect clip.length == if is_over { summary.length } else { none }

    seen = volleys.filter(volley => time - cuts.lookback <= volley.1[0].start < clip.to)
    expect clip.frames == seen.filter(volley => volley.1[0].start >= time).map(volley => volley.0)
    expect clip.volleys.size == seen.size
    for index, volley in clip.volleys {
      expect referee.fired(staged.show.wall, volley.start, volley.pulses) == seen[index].1
    }

    time = clip.to
  }

  expect time == summary.length
}
