import ./bitmap { Bitmap }
import ./referee
import ./samples { each_random_show, random_show, row_show }
import ./show { Player, Show }
import ./stage { Performance, Staged }

fn recorded(staged: Staged) -> List<u8> { staged.file([:wav]) }

// Returns the size of each sample, on the left and the right.
fn loudness(file: [u8]) -> List<(Int, Int)> {
  file[44..].chunks(4)
    .map(pair => (Int(i16.wrap(pair.load_le16(0))).abs(), Int(i16.wrap(pair.load_le16(2))).abs()))
}

// Returns the loudest sample between two times.
fn peak(samples: [(Int, Int)], from: Duration, to: Duration) -> Int {
  (first, end) = (from.micros() * 441 / 10_000, to.micros() * 441 / 10_000)
  samples[max(first, 0)..min(end, samples.size)].map(pair => max(pair.0, pair.1)).max() else 0
}

test "a wall that never changes is silent, for as long as the show" {
  file = recorded(row_show(".. ..", 1ms, 40ms))
  expect file[..44] == concat([
    "RIFF",
    u32(35_316).le_bytes(),
    "WAVEfmt ",
    [16, 0, 0, 0, 1, 0, 2, 0],
    u32(44_100).le_bytes(),
    u32(176_400).le_bytes(),
    [4, 0, 16, 0],
    "data",
    u32(35_280).le_bytes(),
  ])
  expect file[44..] == List.filled(35_280, u8(0))
}

test "a disc clicks when it lands, and not when it's pulsed" {
  samples = loudness(recorded(row_show(". #", 1ms, 80ms)))
  expect peak(samples, 0s, 176ms) == 0
  expect 4_000 < peak(samples, 176ms, 181ms) < 30_000
  expect peak(samples, 215ms, 1s) == 0
}

test "a click comes from its side of the wall" {
  samples = loudness(recorded(row_show("#....... #......#", 1ms, 40ms)))
  (first, second) = (samples[..4410], samples[4410..])
  expect first.sum(pair => pair.0) > 3 * first.sum(pair => pair.1)
  expect second.sum(pair => pair.1) > 3 * second.sum(pair => pair.0)
}

test "there's sound at every landing, none long after one, and no clipping" (seed: u64) {
  staged = each_random_show(seed)
  Performance { volleys, summary } = staged.play()
  landings = volleys.map(volley => volley.start + staged.show.wall.turn)
  file = recorded(staged)
  expect file.size == 44 + 4 * (summary.length.micros() * 441 / 10_000)
  expect Int(file.load_le32(40)) == file.size - 44

  samples = loudness(file)
  expect peak(samples, 0s, summary.length) < 32_767
  var quiet_from = 0s
  for landing in landings {
    expect peak(samples, landing - 4ms, landing + 1ms) > 300
    if quiet_from < landing - 5ms { expect peak(samples, quiet_from, landing - 5ms) == 0 }
    quiet_from = landing + 35ms
  }
}

test "a WAV file's size has to fit in 32 bits" { expect fits(24_347s) and not fits(24_348s) }

// The sound as it's most simply made: every tap of the show, and then every sample.
fn plain_sound(staged: Staged) -> List<u8> {
  Performance { volleys, summary } = staged.play()
  microphone = Microphone(staged.show.wall, summary)
  spread = Int(microphone.spread)
  var taps = Map<Int, Lanes>(), checks = Set<Int>()
  for volley in volleys {
    landing = sample_at(volley.start + microphone.turn)
    checks.add(landing - spread)
    for pulse in volley.pulses {
      for (x, y) in referee.crossings(pulse) {
        voice = voice_of(u64(x + ((2 * y + Int(pulse.lines.face) + 1) << 32)))
        early = Int(voice & 0xffff) * (spread + 1) / 0x10000
        force = (0.6 + F32((voice >> 16) & 0xff) / 640.0)
          * if voice & (1 << 24) == 0 { 1.0 } else { -1.0 }
        board = Int((voice >> 25) & 1)
        body = 2 + Int((voice >> 32) & 0xff) * 3 / 256
        rim = 5 + Int((voice >> 40) & 0xff) * 3 / 256
        edit lanes = taps.get_or_insert(landing - early, [0.0; 16])
        for mode in [board, body, rim] {
          lanes[mode] += force * microphone.sides[x].0
          lanes[8 + mode] += force * microphone.sides[x].1
        }
      }
    }
  }

  var level = [F32(0); 16], previous = [F32(0); 16], checked = 0, out = header(summary.length)
  for sample in 0..sample_at(summary.length) {
    if checks.has(sample) or sample == checked + 256 { checked = sample }
    tap = taps.get(sample) else [0.0; 16]
    var sides = [F32(0); 2]
    for k in 0..16 {
      if sample == checked and level[k].abs() + previous[k].abs() < 1e-12 {
        (level[k], previous[k]) = (0.0, 0.0)
      }

      (level[k], previous[k]) =
        (pull[k] * level[k] + drag[k] * previous[k] + strength[k] * tap[k], level[k])
      sides[k / 8] += level[k]
    }

    for side in sides { out.put_le16(quantize(side)) }
  }

  out
}

test "the sound is the plain version's, to the bit" (seed: u64) {
  staged = random_show(seed)
  expect recorded(staged) == plain_sound(staged)
}

test "the sound is the plain version's when more discs land together than are tapped at a time" {
  var lit = Bitmap.dark(70, 20)
  for y in 0..20 {
    for x in 0..70 { lit.light(x, y, 1) }
  }

  panels = each("70x20", "7x10 repeat 10x2")
  wall = Wall.parse("limit 2000A\ncoil 1A\npulse 1ms\nturn 40ms\npanel {panels} dots 2000", 70, 20)
  show = Show { wall, start: Bitmap.dark(70, 20), is_marked: [false], rate: 10_000, hold: 20ms }
  staged = Staged { show, frames: [lit] }
  expect staged.summary().peak_dots > 2 * room
  expect recorded(staged) == plain_sound(staged)
}

test "once the loudness is known, the rest of the show doesn't change it" (seed: u64) {
  staged = random_show(seed)
  (wall, whole) = (staged.show.wall, staged.summary())
  var player = Player(staged.show)
  while player.advance((index, edit picture) => staged.load(index, edit picture)) is not none {
    if is_loudness_known(wall, player.summary) {
      expect overlapping(wall, player.summary) == overlapping(wall, whole)
    }
  }
}
