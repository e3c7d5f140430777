import ./plain_player
import ./referee { Referee }
import ./samples { WallKind, each_random_show, random_cued_show, random_show, row_show }
import ./stage { Performance, Staged }
import ./wall { Wiring }

fn outcomes(show: Staged) -> List<Outcome> { show.summary().outcomes }

test "a quick wall starts each frame when it's due" {
  summary = row_show("#... ###. ###. ....", 1ms, 10ms).summary()
  expect summary == Summary {
    outcomes: [:sent(1ms), :sent(102ms), :sent(200ms), :sent(303ms)],
    length: 400ms,
    pulse_count: 6,
    flip_count: 6,
    peak_dots: 1,
  }
}

test "the next frame goes ahead while discs turn, except for those discs" {
  expect outcomes(row_show("#. ## .#", 1ms, 250ms)) == [:sent(1ms), :sent(101ms), :sent(251ms)]
}

test "a slow wall finishes its frame, and then jumps to the newest" {
  expect outcomes(row_show("#### .... #... ###.", 80ms, 80ms))
    == [:sent(320ms), :skipped, :skipped, :sent(400ms)]
}

test "a frame is skipped from the very moment that the next is due" {
  expect outcomes(row_show("## .. #.", 100ms, 1ms)) == [:sent(200ms), :skipped, :sent(300ms)]
  expect outcomes(row_show("## .# #.", 99ms, 1ms)) == [:sent(198ms), :sent(297ms), :sent(495ms)]
}

test "an ordinary frame gives way to a marked one" {
  expect outcomes(row_show("#### ###.!", 80ms, 80ms)) == [:skipped, :sent(240ms)]
  expect outcomes(row_show("#. .. ##!", 1ms, 900ms)) == [:sent(1ms), :skipped, :sent(201ms)]
}

test "marked frames all appear, however late, and each comes to rest and is held" {
  show = row_show("####! ....! ####!", 80ms, 100ms)
  expect outcomes(show) == [:sent(320ms), :sent(710ms), :sent(1100ms)]
  expect show.summary().length == 1170ms
}

test "a hold delays only the frames that would disturb it" {
  expect outcomes(row_show("#.! #. ## ..", 1ms, 260ms))
    == [:sent(1ms), :sent(100ms), :skipped, :sent(311ms)]
}

test "a fractional rate doesn't drift" {
  show = Show { ..row_show("#", 1ms, 1ms).show, rate: 29_970 }
  expect show.due(1) == 33_366us and show.due(2_997_000) == 100_000s
}

// An outcome, with a cue's first pulse.
type Timing = sent(Duration) | landed(Duration, Duration?) | skipped

fn timings(summary: Summary) -> List<Timing> {
  List.filled_by(summary.outcomes.size, index => match summary.outcomes[index] {
    :sent(time) => :sent(time)
    :landed(time) => :landed(time, summary.first_pulses.get(index))
    :skipped => :skipped
  })
}

fn timed(show: Staged) -> List<Timing> { timings(show.summary()) }

test "a cue lands at its time, and later frames follow from there" {
  summary = row_show("#... ###. #### ####", 10ms, 50ms).cued("2 at 5s").summary()
  expect timings(summary) == [:sent(10ms), :landed(5s, 4940ms), :sent(5110ms), :sent(5200ms)]
  expect summary.length == 5300ms
}

test "a cue waits for an earlier marked frame and its hold, and moves no due time by being late" {
  expect timed(row_show(".. #.! ## ## .#", 10ms, 50ms).cued("3 at 110ms"))
    == [:sent(0s), :sent(110ms), :landed(250ms, 200ms), :sent(210ms), :sent(320ms)]
}

test "a cue makes the pause that was planned" {
  var staged = row_show("### .## ..# ##.", 10ms, 50ms)
  staged.show.wall.panels[0].wiring = Wiring { dots: 3, rows: 1, columns: 3 }
  (staged.show.wall.limit, staged.show.rate) = (3, 25_000)
  Performance { volleys, summary } = staged.cued("4 at 185ms").play()
  expect volleys.filter(volley => volley.frame == 3).map(volley => volley.start)
    == [90ms, 100ms, 135ms]
  expect timings(summary)[3] == :landed(185ms, 90ms)
}

// At 50 frames a second, with pulses of 10ms and a turn of 50ms.
fn quickly_timed(drawing: Str, sheet: Str) -> List<Timing> {
  var staged = row_show(drawing, 10ms, 50ms)
  staged.show.rate = 50_000
  timed(staged.cued(sheet))
}

test "a frame that would make a cue late is skipped, and a later one may still fit" {
  expect quickly_timed(".... .### #... ##..", "4 at 100ms")
    == [:sent(0s), :skipped, :sent(50ms), :landed(100ms, 50ms)]
}

test "a frame fits if there's just time for it, and for its discs to turn back" {
  expect quickly_timed("#. .#", "2 at 100ms") == [:sent(10ms), :landed(100ms, 40ms)]
  expect quickly_timed("#. .#", "2 at 99999us") == [:skipped, :landed(99_999us, 49_999us)]
}

test "a frame fits before a cue only if there's time to wait for an earlier frame's disc" {
  expect quickly_timed("# . #", "3 at 150ms") == [:sent(10ms), :sent(60ms), :landed(150ms, 100ms)]
  expect quickly_timed("# . #", "3 at 149ms") == [:sent(10ms), :skipped, :landed(149ms, none)]
}

test "a frame that's due after a cue's first pulse is skipped, even if it changes nothing" {
  expect quickly_timed(".. .. .. .. ##", "5 at 100ms")
    == [:sent(0s), :sent(20ms), :sent(40ms), :skipped, :landed(100ms, 40ms)]
}

test "a frame that doesn't delay a late cue is sent whole, though the cue falls due" {
  expect quickly_timed("###. ####", "2 at 1ms") == [:sent(30ms), :landed(80ms, 30ms)]
  expect quickly_timed("###. .###", "2 at 1ms") == [:skipped, :landed(70ms, 0s)]
}

test "a frame may leave a cue with no pulses, but not with a disc still turning" {
  expect quickly_timed("# #", "2 at 50ms") == [:sent(10ms), :landed(50ms, none)]
  expect quickly_timed(". # #", "3 at 50ms") == [:sent(0s), :skipped, :landed(50ms, 0s)]
}

test "no hold is cut short by a shorter one, by a cue or by the end of the show" {
  held = "1 at 1s hold 1h\n2 at 2s hold 20ms"
  expect row_show("# #", 10ms, 50ms).cued(held).summary().length == 1h + 1s
  expect row_show("# #!", 10ms, 50ms).cued("1 at 1s hold 1h").summary().length == 1h + 1s
  expect timed(row_show("# # .", 10ms, 50ms).cued("{held}\n3 at 3s"))
    == [:landed(1s, 950ms), :landed(2s, none), :landed(1h + 1050ms, 1h + 1s)]
}

test "a cue's own hold replaces the show's, even on a marked frame that's the last" {
  var staged = row_show("#!", 10ms, 50ms)
  staged.show.hold = 1h
  expect staged.cued("1 at 1s hold 200ms").summary().length == 1200ms
  expect staged.cued("1 at 1s").summary().length == 1h + 1s
}

test "the longest that a show can be allows for its cues' times and holds" {
  staged = row_show("# . #", 1ms, 1ms).cued("1 at 23h59m hold 1h\n2 at 24h hold 1h")
  expect staged.summary().length > 25h + 59m and staged.show.longest() >= staged.summary().length
}

fn expect_rules_kept(staged: Staged) {
  show = staged.show
  Performance { volleys, summary } = staged.play()
  expect volleys.is_sorted_by(volley => volley.frame)
  expect summary.outcomes.size == staged.frames.size

  var judge = Referee(show.wall, show.start), flips = 0, pulses = 0, peak = 0
  var busy_until = 0s, held_until = 0s, sent_at = 0s, still_from = 0s
  due = plain_player.due_times(show)
  for index, frame in staged.frames {
    cue = show.cues.first_where(cue => cue.frame == index)
    own = volleys.filter(volley => volley.frame == index)
    starts = own.map(volley => volley.start)
    earliest = max(max(sent_at, busy_until), held_until)
    for volley in own {
      for pulse in volley.pulses {
        expect (cue is not none or pulse.start >= due[index]) and pulse.start >= held_until
        judge.receive(pulse, frame)
        busy_until = pulse.start + show.wall.pulse
        flips += referee.crossings(pulse).size
        pulses += 1
        peak = max(peak, judge.current())
      }
    }

    was_still_from = still_from
    if starts.last() is some(last) { still_from = last + show.wall.turn }
    has_to_appear = show.is_marked[index] or index == staged.frames.size - 1
    if summary.outcomes[index] is :skipped {
      next_mark = show.is_marked[index..].find(true).map(distance => index + distance)
      expect not has_to_appear
      expect starts.is_empty() or show.cues.all(later => next_mark != later.frame)
      continue
    }

    complete = judge.shows_from(frame) else panic("a frame that was sent is incomplete")
    sent_at = max(busy_until, due[index])
    landing = max(complete, sent_at)
    if has_to_appear {
      held_until = max(held_until, landing + (cue?.hold else show.hold))
    }

    if cue is none {
      expect summary.outcomes[index] == :sent(sent_at)
      continue
    }

    expect timings(summary)[index] == :landed(landing, starts.first())
    first = starts.first() else continue

    // It's never early. From rest it makes no pause, and if it's late it waits only for discs.
    expect max(complete, busy_until) >= due[index] and first >= earliest
    if first >= was_still_from { expect busy_until == first + starts.size * show.wall.pulse }
    if landing > due[index] { expect first <= max(earliest, was_still_from) }
  }

  expect summary.length == max(held_until, due[staged.frames.size])
  expect summary.length <= show.longest()
  expect summary.flip_count == flips and summary.pulse_count == pulses
  expect summary.peak_dots * show.wall.coil == peak
}

test "a show without cues keeps the rules" (seed: u64) { expect_rules_kept(random_show(seed)) }

test "a show without cues keeps the rules on large panels, and on panels that are batched" {
  expect_rules_kept(random_show(u64(each(0..6)), each(WallKind.large, :batched)))
}

test "a show with cues keeps the rules" (seed: u64) { expect_rules_kept(random_cued_show(seed)) }

test "a show with cues keeps the rules on large panels, and on panels that are batched" {
  expect_rules_kept(random_cued_show(u64(each(0..4)), each(WallKind.large, :batched)))
}

fn time_done(outcome: Outcome) -> Duration? {
  match outcome {
    :sent(time) | :landed(time) => time
    :skipped => none
  }
}

test "the player sends the frames that the plain one does, at the same times" (seed: u64) {
  staged = each_random_show(seed)
  expect outcomes(staged).map(time_done) == plain_player.times_done(staged)
}

test "the player agrees with the plain one in a long run of small changes up to a cue" (seed: u64) {
  staged = samples.random_run_up(seed)
  expect outcomes(staged).map(time_done) == plain_player.times_done(staged)
}

test "a cue lands no sooner if the ordinary frames before it are taken out" (
  seed: u64,
  kind: WallKind,
) {
  staged = random_cued_show(seed, kind)
  (show, played) = (staged.show, outcomes(staged))
  for count, cue in show.cues {
    kept = show.is_marked[..cue.frame].find_last_where(is_marked => is_marked).map(mark => mark + 1)
      else 0
    shorter = Show {
      ..show,
      is_marked: show.is_marked[..kept] + [true],
      cues: show.cues[..count] + [Cue { ..cue, frame: kept }],
    }

    direct =
      outcomes(Staged { show: shorter, frames: staged.frames[..kept] + [staged.frames[cue.frame]] })
    expect (played[cue.frame], direct[kept]) is (:landed(actual), :landed(best)) and actual <= best
  }
}

test "the longest that a show can be allows for a frame that's begun, and then the last" {
  var staged = row_show("######## ........", 1s, 1ms)
  staged.show.wall =
    Wall.parse("limit 1A\ncoil 1A\npulse 1s\nturn 1ms\npanel 1x1 repeat 8x1 dots 1", 8, 1)
  expect staged.summary().length == 16_050ms and staged.show.longest() >= 16_050ms
}

test "the longest that a show can be allows for each frame to wait for a disc, and come to rest" {
  staged = row_show("# . #", 1ms, 1h)
  expect staged.summary().length == 3h + 50ms and staged.show.longest() >= 3h + 50ms
}

test "a show with time to spare skips nothing" (seed: u64) {
  var staged = random_show(seed)
  staged.show.rate = 100
  for index, outcome in outcomes(staged) {
    expect outcome is :sent(time) and time < staged.show.due(index + 1)
  }
}
