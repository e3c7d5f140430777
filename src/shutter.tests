test times {
  10, 1us, 450ms  => [0s, 100ms, 200ms, 300ms, 400ms]
  50, 60ms, 120ms => [40ms, 60ms, 80ms, 100ms]
  1, 1.2s, 1.44s  => [1s]
}
