import ./referee { Staged, row_show }

fn report_of(staged: Staged) -> Text { text(staged.show, staged.summary()) }

test "late frames are listed one by one, and skipped ones in runs" {
  expect report_of(row_show("#### .... .... .... ###. #... #..#! #..# #..#", 90ms, 10ms)) == """
    9 frames on 1 panel in 900ms: 2 on time, 2 late, 5 skipped
    8 flips in 8 pulses, drawing at most 0.000001A of 0.000001A
    frame 1: 260ms late
    frames 2-6: skipped
    frame 7 (marked): 20ms late

    """
}

test "a frame that ends just as the next is due is on time" {
  expect verdict(:sent(100ms), 100ms) == :on_time
  expect verdict(:sent(100_001us), 100ms) == :late(1us)
}
