import ./referee { Staged, random_show, row_show }

fn recorded(staged: Staged) -> List<u8> {
  var file = List<u8>()
  write(
    staged.show,
    staged.summary(),
    (index, edit picture) => staged.load(index, edit picture),
    bytes => file.extend(bytes),
  )
  file
}

// Returns the size of each sample, on the left and the right.
fn loudness(file: [u8]) -> List<(Int, Int)> {
  file[44..].chunks(4)
    .map(pair => (Int(i16.wrap(pair.load_le16(0))).abs(), Int(i16.wrap(pair.load_le16(2))).abs()))
}

// Returns the loudest sample between two times.
fn peak(samples: [(Int, Int)], from: Duration, to: Duration) -> Int {
  (first, end) = (from.micros() * 441 / 10_000, to.micros() * 441 / 10_000)
  samples[max(first, 0)..min(end, samples.size)].map(pair => max(pair.0, pair.1)).max() else 0
}

test "a wall that never changes is silent, for as long as the show" {
  file = recorded(row_show(".. ..", 1ms, 40ms))
  expect file[..44] == concat([
    "RIFF",
    u32(35_316).le_bytes(),
    "WAVEfmt ",
    [16, 0, 0, 0, 1, 0, 2, 0],
    u32(44_100).le_bytes(),
    u32(176_400).le_bytes(),
    [4, 0, 16, 0],
    "data",
    u32(35_280).le_bytes(),
  ])
  expect file[44..] == List.filled(35_280, u8(0))
}

test "a disc clicks when it lands, and not when it's pulsed" {
  samples = loudness(recorded(row_show(". #", 1ms, 80ms)))
  expect peak(samples, 0s, 176ms) == 0
  expect 4_000 < peak(samples, 176ms, 181ms) < 30_000
  expect peak(samples, 215ms, 1s) == 0
}

test "a click comes from its side of the wall" {
  samples = loudness(recorded(row_show("#....... #......#", 1ms, 40ms)))
  (first, second) = (samples[..4410], samples[4410..])
  expect first.sum(pair => pair.0) > 3 * first.sum(pair => pair.1)
  expect second.sum(pair => pair.1) > 3 * second.sum(pair => pair.0)
}

test "there's sound at every landing, none long after one, and no clipping" (seed: u64) {
  staged = random_show(seed)
  (volleys, summary) = staged.play()
  landings = volleys.map(volley => volley.1[0].start + staged.show.wall.turn)
  file = recorded(staged)
  expect file.size == 44 + 4 * (summary.length.micros() * 441 / 10_000)
  expect Int(file.load_le32(40)) == file.size - 44

  samples = loudness(file)
  expect peak(samples, 0s, summary.length) < 32_767
  var quiet_from = 0s
  for landing in landings {
    expect peak(samples, landing - 4ms, landing + 1ms) > 300
    if quiet_from < landing - 5ms { expect peak(samples, quiet_from, landing - 5ms) == 0 }
    quiet_from = landing + 35ms
  }
}

test "a WAV file's size has to fit in 32 bits" {
  expect fits(Summary { length: 24_347s }) and not fits(Summary { length: 24_348s })
}
