// Records a show's sound as a stereo WAV file. A disc clicks as it hits its stop.
//
// A click is a tap on a few of the wall's resonances, which then ring down together. So it takes a
// few additions, and the rest of the work doesn't grow with the number of discs.
import masks
import math { tau }
import cpu/simd512
import ./bits { each_one }
import ./clip { Clip, Cuts }
import ./show { Summary }
import ./units { million }
import ./tile { Tile, tiles_of }
import ./volley { Pulse }
import ./wall { Wall }

const sample_rate = 44_100
const header_size = 44

// Each resonance has a pitch in hertz, the seconds that it takes to fade by 1/e, and a strength.
// The first two are the panel's board, and the rest are discs.
const modes: [(F64, F64, F64); 8] = [
  (430.0, 0.0030, 0.30),
  (790.0, 0.0025, 0.35),
  (1900.0, 0.0014, 0.8),
  (2450.0, 0.0012, 1.0),
  (3150.0, 0.0011, 1.0),
  (4300.0, 0.0008, 0.8),
  (5700.0, 0.0006, 0.6),
  (7600.0, 0.0005, 0.5),
]

// One number for each resonance on the left, and then for each on the right.
type Lanes = [F32; 16]

// No two discs are quite alike, or a pulse would sound like one loud click. Each lands early by an
// amount of its own, up to this or an eighth of its turn.
const most_early = 4ms

// A clip has to look back to every volley that can land in it, and its taps should fit in the
// cache.
pub const cuts = Cuts {
  lookback: most_early + 1ms,
  step: 1us,
  longest: 240ms,
  enough_pulses: 1 << 18,
}

// A resonance that has died is stopped, since arithmetic on the tiniest floats is very slow. That's
// checked where each volley's taps can begin, and after this many samples with no check.
const check_interval = 256

// Each resonance is a filter, whose next value is pull * level + drag * previous + strength * tap.
const pull: Lanes = per_lane((angle, fade, _) => 2.0 * fade * angle.cos())
const drag: Lanes = per_lane((_, fade, _) => -fade * fade)
const strength: Lanes = per_lane((angle, _, loudness) => loudness * angle.sin())

fn per_lane(f: fn(F64, F64, F64) -> F64) -> Lanes {
  var lanes = [F32(0); 16]
  for lane in 0..16 {
    (pitch, seconds, loudness) = modes[lane % 8]
    fade = (-1.0 / (seconds * F64(sample_rate))).exp()
    lanes[lane] = F32(f(tau * pitch / F64(sample_rate), fade, loudness))
  }

  lanes
}

// A disc taps one of the first two resonances, one of the next three and one of the last three.
// Each of those 18 choices has a 1 in their lanes.
const chords: [Lanes; 18] = every_chord()

fn every_chord() -> [Lanes; 18] {
  var all = [[F32(0); 16]; 18]
  for number, edit chord in all {
    for mode in [number / 9, 2 + number / 3 % 3, 5 + number % 3] {
      (chord[mode], chord[8 + mode]) = (1.0, 1.0)
    }
  }

  all
}

// Turns a clip's pulses into taps.
pub type Microphone {
  turn: Duration,
  spread: u8,               // The most samples that a disc lands early by.
  sides: List<(F32, F32)>,  // How loud each column of the wall is on the left and the right.
  tiles: List<Tile>,
}

// The taps of a run of samples. `lanes` has `margin` more before them, which are incomplete.
pub type Taps { first: Size, margin: Size, lanes: List<Lanes>, checks: List<Size> }

// Rings the resonances, from one clip's taps after another.
pub type Recorder {
  level: Lanes = [0.0; 16],
  previous: Lanes = [0.0; 16],
  next_sample: Size = 0,
  next_check: Size = check_interval,
}

// Returns false if the show is longer than a WAV file can be, which is some 6 hours 45 minutes.
pub fn fits(length: Duration) -> Bool {
  4 * sample_at(length) <= Int(u32.max_value()) - header_size
}

// Returns true if the rest of a show can't change how its sound is scaled, since it has already
// drawn all the power that there is.
pub fn is_loudness_known(wall: Wall, so_far: Summary) -> Bool {
  so_far.peak_dots == wall.limit / wall.coil and overlapping(wall, so_far) < so_far.flip_count
}

// Returns the most clicks that sound at once.
fn overlapping(wall: Wall, summary: Summary) -> Int {
  min(summary.peak_dots * (1 + most_early / wall.pulse), summary.flip_count)
}

fn sample_at(time: Duration) -> Size { Int(i128(time.micros()) * sample_rate / million) }

pub fn header(length: Duration) -> List<u8> {
  sample_count = sample_at(length)
  var out = copy "RIFF".bytes
  out.put_le32(u32(header_size - 8 + 4 * sample_count))
  out.extend("WAVEfmt ")
  out.put_le32(16)
  out.put_le16(1)  // Plain samples,
  out.put_le16(2)  // in two channels.
  out.put_le32(sample_rate)
  out.put_le32(4 * sample_rate)
  out.put_le16(4)
  out.put_le16(16)
  out.extend("data")
  out.put_le32(u32(4 * sample_count))
  out
}

pub fn Microphone.new(wall: Wall, summary: Summary) -> Microphone {
  // Clicks add up as noise does, by the square root of how many sound at once. Scaling for the
  // busiest moment makes large and small walls about as loud as each other.
  gain = 0.9 / F64(overlapping(wall, summary) + 1).sqrt()
  sides = List.filled_by(wall.width, x => {
    angle = (0.1 + 0.8 * (F64(x) + 0.5) / F64(wall.width)) * tau / 4.0
    (F32(gain * angle.cos()), F32(gain * angle.sin()))
  })

  spread = u8(sample_at(min(most_early, wall.turn / 8)))
  Microphone { turn: wall.turn, spread, sides, tiles: tiles_of(wall) }
}

// Returns the first sample that a volley which starts at `start` can tap.
fn Microphone.earliest(self, start: Duration) -> Size { sample_at(start + @turn) - @spread }

// Returns the samples that are complete once this clip's volleys have been fired.
pub fn Microphone.taps(self, clip: Clip) -> Taps {
  limit = clip.length.map(sample_at) else Int.max_value()
  (first, end) = (min(@earliest(clip.from), limit), min(@earliest(clip.to), limit))
  var lanes = List.filled(end - first + 2 * Int(@spread) + 1, [F32(0); 16])
  var landings = Landings {}
  for volley in clip.volleys {
    at = Size.of(@earliest(volley.start) + @spread - first) else continue
    @tap(volley.pulses, edit landings, edit lanes[at..=at + @spread])
  }

  lanes.truncate(end - first + @spread)
  checks: List<Size> = clip.new_volleys().map(volley => @earliest(volley.start))
  Taps { first, margin: @spread, lanes, checks }
}

// Discs that are about to land. Each step is done for all of them before the next, so that the
// arithmetic can use vectors. The lists have room past `full` for one more row of a pulse.
type Landings {
  discs: [Disc; room] = [0; room],
  voices: [u64; room] = [0; room],
  columns: [u32; room] = [0; room],
  samples: [u32; room] = [0; room],
  chords: [u32; room] = [0; room],
  forces: [F32; room] = [0.0; room],
}

const full = 448
const room = full + 64

// Its column is in the low half. The high half has twice its row, plus 1 for dark or 2 for bright.
type Disc = u64

// A disc that isn't early lands in the last of the `samples`.
simd fn Microphone.tap(self, pulses: [Pulse], edit landings: Landings, edit samples: [Lanes]) {
  var count = 0
  for pulse in pulses {
    tile = @tiles[pulse.tile]
    corner = (u64(2 * tile.y + Int(pulse.face) + 1) << 32) | u32(tile.x)
    width = pulse.columns.count_ones()
    each_one(pulse.rows, down => {
      list_discs(
        corner + (u64(2 * down) << 32),
        pulse.columns,
        edit landings.discs[count..count + 64],
      )
      count += width
      if count > full { landings.land(replace(edit count, 0), @sides, edit samples) }
    })
  }

  landings.land(count, @sides, edit samples)
}

// Always writes at least eight, since how many there are is hard to predict. The excess means
// nothing.
inline fn list_discs(row: Disc, columns: u64, edit discs: [Disc]) {
  require discs.size == 64, row < u64.max_value() - 64

  var rest = columns
  for i in 0..8 {
    discs[i] = row + u64(rest.trailing_zeros())
    rest = masks.clear_first_set_bit(rest)
  }

  for i in 8..columns.count_ones() {
    discs[i] = row + u64(rest.trailing_zeros())
    rest = masks.clear_first_set_bit(rest)
  }
}

simd fn Landings.land(edit self, count: Size, sides: [(F32, F32)], edit samples: [Lanes]) {
  require count <= room, 1 <= samples.size <= 256

  simd512.enable()
  spread = u32(samples.size - 1)
  for i in 0..count.round_up(16) { @voices[i] = voice_of(@discs[i]) }
  for i in 0..count.round_up(16) {
    voice = Voice(@voices[i])
    @columns[i] = u32.wrap(@discs[i])
    @samples[i] = spread - voice.earliness(spread)
    @chords[i] = voice.chord()
    @forces[i] = voice.force()
  }

  for i in 0..count {
    (left, right) = sides[@columns[i]]
    (force, chord) = (@forces[i], chords[@chords[i]])
    edit taps = samples[@samples[i]]
    for k in 0..16 {
      taps[k] += force * (if k < 8 { left } else { right }) * chord[k]
    }
  }
}

// What makes one disc's click unlike another's. Each field is cut from its own bits of voice_of.
type Voice {
  timing: u32,        // Bits 0 to 15 say how early it lands.
  loudness: u32,      // Bits 16 to 23 say how hard it taps,
  is_inverted: Bool,  // and bit 24 says in which direction.
  board: u32,         // Bit 25 picks one of the first two resonances,
  body: u32,          // bits 32 to 39 one of the next three,
  rim: u32,           // and bits 40 to 47 one of the last three.
}

// It works on halves of the word, since a vector holds twice as many of those.
inline fn Voice.new(bits: u64) -> Voice {
  (low, high) = (u32.wrap(bits), u32(bits >> 32))
  Voice {
    timing: low & 0xffff,
    loudness: (low >> 16) & 0xff,
    is_inverted: low & (1 << 24) != 0,
    board: (low >> 25) & 1,
    body: high & 0xff,
    rim: (high >> 8) & 0xff,
  }
}

// Returns how many samples early the disc lands, from 0 to `spread`.
inline fn Voice.earliness(self, spread: u32) -> u32 { @timing * (spread + 1) / 0x10000 }

// Returns an index into `chords`. A byte is scaled down to one of three choices.
inline fn Voice.chord(self) -> u32 { 9 * @board + 3 * (@body * 3 / 256) + @rim * 3 / 256 }

// Its size is from 0.6 to nearly 1.
inline fn Voice.force(self) -> F32 {
  size = 0.6 + F32(i32(@loudness)) / 640.0
  if @is_inverted { -size } else { size }
}

// Returns bits that look random, but are the same whenever this disc lands on this face.
inline fn voice_of(disc: Disc) -> u64 {
  factor = u64(0x9e37_79b9_7f4a_7c15)
  key = ((disc & 0xffff_ffff) *% factor +% (disc >> 32)) *% factor
  (key *% factor) ^ high_product(key, factor)
}

// This is a.mul_high(b), from products of 32 bits, which vectors have.
inline fn high_product(a: u64, b: u64) -> u64 {
  half = u64(0xffff_ffff)
  first = (a >> 32) * (b & half) + (((a & half) * (b & half)) >> 32)
  second = (a & half) * (b >> 32) + (first & half)
  (a >> 32) * (b >> 32) + (first >> 32) + (second >> 32)
}

pub fn Recorder.new() -> Recorder { Recorder {} }

pub fn Recorder.record<E>(edit self, taps: Taps, add: fn([u8]) fails E) {
  @fade_until(taps.first, add)
  lanes = taps.lanes[taps.margin..]
  var mix = List.filled(2 * lanes.size, F32(0))
  for check in taps.checks {
    (from, to) = (@next_sample - taps.first, check - taps.first)
    @ring(lanes[from..to], edit mix[2 * from..2 * to])
    @stop_the_dead()
  }

  from = @next_sample - taps.first
  @ring(lanes[from..], edit mix[2 * from..])
  add(encode(mix))
}

// Records what's left of a show that lasts for `length`.
pub fn Recorder.finish<E>(edit self, length: Duration, add: fn([u8]) fails E) {
  @fade_until(sample_at(length), add)
}

fn Recorder.fade_until<E>(edit self, end: Size, add: fn([u8]) fails E) {
  while @next_sample < end {
    count = min(end - @next_sample, 1024)
    var mix = List.filled(2 * count, F32(0))
    @ring(List.filled(count, [F32(0); 16]), edit mix)
    add(encode(mix))
  }
}

// Puts a level for the left and one for the right in `mix`, for each sample of `taps`.
fn Recorder.ring(edit self, taps: [Lanes], edit mix: [F32]) {
  var done = 0
  while done < taps.size {
    end = min(taps.size, done + @next_check - @next_sample)
    filter(edit @level, edit @previous, taps[done..end], edit mix[2 * done..2 * end])
    @next_sample += end - done
    if @next_sample == @next_check { @stop_the_dead() }
    done = end
  }
}

simd fn filter(edit latest: Lanes, edit before: Lanes, taps: [Lanes], edit mix: [F32]) {
  require mix.size == 2 * taps.size

  var level = latest, previous = before
  for sample, tap in taps {
    for k in 0..16 {
      (level[k], previous[k]) =
        (pull[k] * level[k] + drag[k] * previous[k] + strength[k] * tap[k], level[k])
    }

    var left = level[0], right = level[8]
    for k in 1..8 {
      left += level[k]
      right += level[8 + k]
    }

    (mix[2 * sample], mix[2 * sample + 1]) = (left, right)
  }

  (latest, before) = (level, previous)
}

fn Recorder.stop_the_dead(edit self) {
  for k in 0..16 {
    if @level[k].abs() + @previous[k].abs() < 1e-12 { (@level[k], @previous[k]) = (0.0, 0.0) }
  }

  @next_check = @next_sample + check_interval
}

simd fn encode(mix: [F32]) -> List<u8> {
  var bytes = List.filled(2 * mix.size, u8(0))
  for index, level in mix { bytes.store_le16(2 * index, quantize(level)) }
  bytes
}

// A rare loud peak is rounded off, and not clipped.
inline fn quantize(level: F32) -> u16 {
  u16.wrap((32_767.0 * level / (1.0 + level * level).sqrt()).to_int_clamped(-32_767, 32_767))
}
