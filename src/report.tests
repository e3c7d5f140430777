import ./samples { row_show }
import ./stage { Staged }

fn report_of(staged: Staged) -> Text { text(staged.show, staged.summary()) }

test "late frames are listed one by one, and skipped ones in runs" {
  expect report_of(row_show("#### .... .... .... ###. #... #..#! #..# #..#", 90ms, 10ms)) == """
    9 frames on 1 panel in 900ms: 2 on time, 2 late, 5 skipped
    8 flips in 8 pulses, drawing at most 0.000001A of 0.000001A
    frame 1: 260ms late
    frames 2-6: skipped
    frame 7 (marked): 20ms late

    """
}

test "a frame that ends just as the next is due is on time" {
  expect verdict(:sent(100ms), 100ms) == :on_time
  expect verdict(:sent(100_001us), 100ms) == :late(1us)
}

test "each cue has a line, in order among the others" {
  staged = row_show("## .. #. .. .. .# .# ##", 10ms, 50ms)
  expect report_of(staged.cued("1 at 48ms hold 1s\n4 at 2.5s\n5 at 3s")) == """
    8 frames on 1 panel in 3.4s: 6 on time, 1 late, 1 skipped
    6 flips in 6 pulses, drawing at most 0.000001A of 0.000001A
    frame 1 (cue): 12ms late, first pulse at 0s
    frame 2: skipped
    frame 4 (cue): on time, first pulse at 2.45s
    frame 5 (cue): on time, no pulses

    """
}
