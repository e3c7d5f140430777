test times {
  10, [], 1us, 450ms  => [0s, 100ms, 200ms, 300ms, 400ms]
  50, [], 60ms, 120ms => [40ms, 60ms, 80ms, 100ms]
  1, [], 1.2s, 1.44s  => [1s]
}

test "a rest gets an extra picture only if the regular ones miss it" {
  expect extra_time(10, Rest { from: 100ms, to: 130ms }) is none
  expect extra_time(10, Rest { from: 100_001us, to: 200_001us }) is none
  expect extra_time(10, Rest { from: 100_001us, to: 200ms }) == 120ms
}

test "an extra picture is in one clip, and the next clip follows from it" {
  rests = [Rest { from: 110ms, to: 190ms }]
  expect times(10, rests, 60ms, 120ms) == [0s, 100ms]
  expect times(10, rests, 120ms, 180ms) == [100ms, 120ms]
  expect times(10, rests, 180ms, 240ms) == [120ms, 200ms]
}
