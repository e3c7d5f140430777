// Records a show's sound as a stereo WAV file. A disc clicks as it hits its stop.
//
// A click is a tap on a few of the wall's resonances, which then ring down together. So it takes a
// few additions, and the rest of the work doesn't grow with the number of discs.
import math { tau }
import ./bitmap { Bitmap }
import ./matrix
import ./show { Show, Summary }
import ./units { million }
import ./tile { Tile, tiles_of }
import ./volley { Pulse }
import ./wall { Wall }

const sample_rate = 44_100
const header_size = 44

// Each resonance has a pitch in hertz, the seconds that it takes to fade by 1/e, and a strength.
// The first two are the panel's board, and the rest are discs.
const modes: [(F64, F64, F64); 8] = [
  (430.0, 0.0030, 0.30),
  (790.0, 0.0025, 0.35),
  (1900.0, 0.0014, 0.8),
  (2450.0, 0.0012, 1.0),
  (3150.0, 0.0011, 1.0),
  (4300.0, 0.0008, 0.8),
  (5700.0, 0.0006, 0.6),
  (7600.0, 0.0005, 0.5),
]

// One number for each resonance on the left, and then for each on the right.
type Lanes = [F32; 16]

// No two discs are quite alike, or a pulse would sound like one loud click. Each lands early by an
// amount of its own, up to this or an eighth of its turn.
const most_early = 4ms
const ring_size = 256  // This has to be more samples than that.

const block_size = 1 << 16  // Bytes are passed on once there are this many.

// Each resonance is a filter, whose next value is pull * level + drag * previous + strength * tap.
const pull: Lanes = per_lane((angle, fade, _) => 2.0 * fade * angle.cos())
const drag: Lanes = per_lane((_, fade, _) => -fade * fade)
const strength: Lanes = per_lane((angle, _, loudness) => loudness * angle.sin())

fn per_lane(f: fn(F64, F64, F64) -> F64) -> Lanes {
  var lanes = [F32(0); 16]
  for lane in 0..16 {
    (pitch, seconds, loudness) = modes[lane % 8]
    fade = (-1.0 / (seconds * F64(sample_rate))).exp()
    lanes[lane] = F32(f(tau * pitch / F64(sample_rate), fade, loudness))
  }

  lanes
}

type Recorder {
  turn: Duration,
  spread: Size,             // The most samples that a disc lands early by.
  sides: List<(F32, F32)>,  // How loud each column of the wall is on the left and the right.
  taps: List<Lanes>,        // Those to come, at their sample's number modulo ring_size.
  level: Lanes = [0.0; 16],
  previous: Lanes = [0.0; 16],
  next_sample: Size = 0,
  bytes: List<u8> = [],
}

// Returns false if the show is longer than a WAV file can be, which is some 6 hours 45 minutes.
pub fn fits(summary: Summary) -> Bool {
  4 * sample_at(summary.length) <= Int(u32.max_value()) - header_size
}

// `summary` comes from playing the show.
pub fn write<E>(
  show: Show,
  summary: Summary,
  load: fn(Size, edit Bitmap) fails E,
  add: fn([u8]) fails E,
) {
  require fits(summary)

  sample_count = sample_at(summary.length)
  add(header(sample_count))
  tiles = tiles_of(show.wall)
  var recorder = Recorder(show.wall, summary)
  _ = show.play(load, (_, start, volley) => {
    landing = sample_at(start + recorder.turn)
    recorder.record_until(landing - recorder.spread, add)
    for pulse in volley { recorder.tap(pulse, tiles[pulse.tile], landing) }
  })

  recorder.record_until(sample_count, add)
  add(recorder.bytes)
}

fn sample_at(time: Duration) -> Size { Int(i128(time.micros()) * sample_rate / million) }

fn header(sample_count: Size) -> List<u8> {
  var out = copy "RIFF".bytes
  out.put_le32(u32(header_size - 8 + 4 * sample_count))
  out.extend("WAVEfmt ")
  out.put_le32(16)
  out.put_le16(1)  // Plain samples,
  out.put_le16(2)  // in two channels.
  out.put_le32(sample_rate)
  out.put_le32(4 * sample_rate)
  out.put_le16(4)
  out.put_le16(16)
  out.extend("data")
  out.put_le32(u32(4 * sample_count))
  out
}

fn Recorder.new(wall: Wall, summary: Summary) -> Recorder {
  // Clicks add up as noise does, by the square root of how many sound at once. Scaling for the
  // busiest moment makes large and small walls about as loud as each other.
  overlapping = min(summary.peak_dots * (1 + most_early / wall.pulse), summary.flip_count)
  gain = 0.9 / F64(overlapping + 1).sqrt()
  sides = List.filled_by(wall.width, x => {
    angle = (0.1 + 0.8 * (F64(x) + 0.5) / F64(wall.width)) * tau / 4.0
    (F32(gain * angle.cos()), F32(gain * angle.sin()))
  })

  spread = sample_at(min(most_early, wall.turn / 8))
  Recorder { turn: wall.turn, spread, sides, taps: List.filled(ring_size, [F32(0); 16]) }
}

fn Recorder.tap(edit self, pulse: Pulse, tile: Tile, landing: Size) {
  matrix.each_one(pulse.rows, down => matrix.each_one(pulse.columns, across => {
    x = tile.x + across
    voice = voice_of(x, tile.y + down, pulse.face)
    early = Int(voice & 0xffff) * (@spread + 1) / 0x10000
    force = (0.6 + F32((voice >> 16) & 0xff) / 640.0)
      * if voice & (1 << 24) == 0 { 1.0 } else { -1.0 }
    board = Int((voice >> 25) & 1)
    body = 2 + Int((voice >> 32) & 0xff) * 3 / 256
    rim = 5 + Int((voice >> 40) & 0xff) * 3 / 256

    (left, right) = @sides[x]
    edit taps = @taps[(landing - early) % ring_size]
    for mode in [board, body, rim] {
      taps[mode] += force * left
      taps[8 + mode] += force * right
    }
  }))
}

// Returns bits that look random, but are the same whenever this disc lands on this face.
inline fn voice_of(x: Size, y: Size, face: matrix.Face) -> u64 {
  factor = u64(0x9e37_79b9_7f4a_7c15)
  key = (u64(x) *% factor +% u64(2 * y + Int(face) + 1)) *% factor
  (key *% factor) ^ key.mul_high(factor)
}

fn Recorder.record_until<E>(edit self, end: Size, add: fn([u8]) fails E) {
  while @next_sample < end {
    @ring(min(end - @next_sample, ring_size))
    if @bytes.size >= block_size {
      add(@bytes)
      @bytes.clear()
    }
  }
}

simd fn Recorder.ring(edit self, count: Size) {
  var level = @level, previous = @previous
  for sample in @next_sample..@next_sample + count {
    edit taps = @taps[sample % ring_size]
    for k in 0..16 {
      (level[k], previous[k]) =
        (pull[k] * level[k] + drag[k] * previous[k] + strength[k] * taps[k], level[k])
      taps[k] = 0.0
    }

    var left = F32(0), right = F32(0)
    for k in 0..8 {
      left += level[k]
      right += level[8 + k]
    }

    @bytes.put_le16(quantize(left))
    @bytes.put_le16(quantize(right))
  }

  // A resonance that has died is stopped, since arithmetic on the tiniest floats is very slow.
  for k in 0..16 {
    if level[k].abs() + previous[k].abs() < 1e-12 { (level[k], previous[k]) = (0.0, 0.0) }
  }

  (@level, @previous) = (level, previous)
  @next_sample += count
}

// A rare loud peak is rounded off, and not clipped.
inline fn quantize(level: F32) -> u16 {
  u16.wrap((32_767.0 * level / (1.0 + level * level).sqrt()).to_int_clamped(-32_767, 32_767))
}
