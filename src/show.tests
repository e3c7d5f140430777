import ./referee { Referee, Staged, WallKind, random_show, row_show }

fn outcomes(show: Staged) -> List<Outcome> { show.summary().outcomes }

test "a quick wall starts each frame when it's due" {
  summary = row_show("#... ###. ###. ....", 1ms, 10ms).summary()
  expect summary == Summary {
    outcomes: [:sent(1ms), :sent(102ms), :sent(200ms), :sent(303ms)],
    length: 400ms,
    pulse_count: 6,
    flip_count: 6,
    peak_dots: 1,
  }
}

test "the next frame goes ahead while discs turn, except for those discs" {
  expect outcomes(row_show("#. ## .#", 1ms, 250ms)) == [:sent(1ms), :sent(101ms), :sent(251ms)]
}

test "a slow wall finishes its frame, and then jumps to the newest" {
  expect outcomes(row_show("#### .... #... ###.", 80ms, 80ms))
    == [:sent(320ms), :skipped, :skipped, :sent(400ms)]
}

test "a frame is skipped from the very moment that the next is due" {
  expect outcomes(row_show("## .. #.", 100ms, 1ms)) == [:sent(200ms), :skipped, :sent(300ms)]
  expect outcomes(row_show("## .# #.", 99ms, 1ms)) == [:sent(198ms), :sent(297ms), :sent(495ms)]
}

test "an ordinary frame gives way to a marked one" {
  expect outcomes(row_show("#### ###.!", 80ms, 80ms)) == [:skipped, :sent(240ms)]
  expect outcomes(row_show("#. .. ##!", 1ms, 900ms)) == [:sent(1ms), :skipped, :sent(201ms)]
}

test "marked frames all appear, however late, and each comes to rest and is held" {
  show = row_show("####! ....! ####!", 80ms, 100ms)
  expect outcomes(show) == [:sent(320ms), :sent(710ms), :sent(1100ms)]
  expect show.summary().length == 1170ms
}

test "a hold delays only the frames that would disturb it" {
  expect outcomes(row_show("#.! #. ## ..", 1ms, 260ms))
    == [:sent(1ms), :sent(100ms), :skipped, :sent(311ms)]
}

test "a fractional rate doesn't drift" {
  show = Show { ..row_show("#", 1ms, 1ms).show, rate: 29_970 }
  expect show.due(1) == 33_366us and show.due(2_997_000) == 100_000s
}

fn expect_rules_kept(staged: Staged) {
  show = staged.show
  (volleys, summary) = staged.play()
  expect volleys.is_sorted_by(volley => volley.0)
  expect summary.outcomes.size == staged.frames.size

  var judge = Referee(show.wall, show.start), flips = 0, pulses = 0, peak = 0
  var busy_until = 0s, held_until = 0s
  for index, frame in staged.frames {
    for (_, volley) in volleys.filter(volley => volley.0 == index) {
      for pulse in volley {
        expect pulse.start >= show.due(index) and pulse.start >= held_until
        judge.receive(pulse, frame)
        busy_until = pulse.start + show.wall.pulse
        flips += referee.crossings(pulse).size
        pulses += 1
        peak = max(peak, judge.current())
      }
    }

    has_to_appear = show.is_marked[index] or index == staged.frames.size - 1
    :sent(time) = summary.outcomes[index] else {
      expect not has_to_appear
      continue
    }

    complete = judge.shows_from(frame) else panic("a frame that was sent is incomplete")
    expect time == max(busy_until, show.due(index))
    if has_to_appear { held_until = max(complete, time) + show.hold }
  }

  expect summary.length == max(held_until, show.due(staged.frames.size))
  expect summary.length <= show.longest()
  expect summary.flip_count == flips and summary.pulse_count == pulses
  expect summary.peak_dots * show.wall.coil == peak
}

test "any show keeps the rules" (seed: u64) { expect_rules_kept(random_show(seed)) }

test "so does one on large panels, or on panels that are batched" {
  expect_rules_kept(random_show(u64(each(0..6)), each(WallKind.large, :batched)))
}

test "the longest that a show can be allows for a frame that's begun, and then the last" {
  var staged = row_show("######## ........", 1s, 1ms)
  staged.show.wall =
    Wall.parse("limit 1A\ncoil 1A\npulse 1s\nturn 1ms\npanel 1x1 repeat 8x1 dots 1", 8, 1)
  expect staged.summary().length == 16_050ms and staged.show.longest() >= 16_050ms
}

test "it allows for both of those to wait for a disc, which then has to come to rest" {
  staged = row_show("# . #", 1ms, 1h)
  expect staged.summary().length == 3h + 50ms and staged.show.longest() >= 3h + 50ms
}

test "a show with time to spare skips nothing" (seed: u64) {
  var staged = random_show(seed)
  staged.show.rate = 100
  for index, outcome in outcomes(staged) {
    expect outcome is :sent(time) and time < staged.show.due(index + 1)
  }
}
