// Makes the walls, pictures and shows that tests play, at random or from a drawing.
import random { Rng }
import ./bitmap { Bitmap }
import ./show { Cue, Show, due_after }
import ./stage { Staged }
import ./units { Interval }
import ./wall { Panel, Wall, Wiring }

// The panels are unequal, with gaps. Now and then one is wider or taller than a word, or the discs
// are so slow that they keep a pose from one picture to the next.
pub fn random_wall(edit rng: Rng) -> Wall {
  var panels = List<Panel>(), right = 0, bottom = 0
  for _ in 0..1 + rng.below(4) {
    (width, height) = match rng.below(12) {
      0 => (62 + rng.below(6), 1 + rng.below(2))
      1 => (1 + rng.below(2), 62 + rng.below(6))
      else => (1 + rng.below(6), 1 + rng.below(5))
    }

    wiring = Wiring { dots: 1 + rng.below(12), rows: 1 + rng.below(6), columns: 1 + rng.below(6) }
    panel = Panel { x: right + rng.below(2), y: rng.below(3), width, height, wiring }
    right = panel.x + width
    bottom = max(bottom, panel.y + height)
    panels.push(panel)
  }

  coil = 1 + rng.below(300)
  limit = coil + rng.below(20 * coil)
  pulse = (1 + rng.below(9)) * 700us
  turn = (1 + rng.below(20)) * if rng.below(5) == 0 { 25ms } else { 3ms }
  Wall { width: right, height: bottom, panels, limit, coil, pulse, turn }
}

// Its panels have sides at the edges of blocks and tiles, and wiring from weak to unlimited.
fn random_large_wall(edit rng: Rng) -> Wall {
  (widths, heights) = ([3, 28, 32, 33, 64, 99], [1, 7, 16, 17, 49, 66])
  var panels = List<Panel>(), right = 0, bottom = 0
  for _ in 0..1 + rng.below(3) {
    (width, height) = (widths[rng.below(6)], heights[rng.below(6)])
    wiring = Wiring {
      dots: 8 << rng.below(10),
      rows: 1 + rng.below(70),
      columns: 1 + rng.below(70),
    }

    panel = Panel { x: right + rng.below(2), y: rng.below(3), width, height, wiring }
    right = panel.x + width
    bottom = max(bottom, panel.y + height)
    panels.push(panel)
  }

  (limit, turn) = (21 << rng.below(9), (1 + rng.below(20)) * 3ms)
  Wall { width: right, height: bottom, panels, limit, coil: 1, pulse: 700us, turn }
}

// Its panels are each one block, and it has power for enough of them at once to make a batch.
fn random_batched_wall(edit rng: Rng) -> Wall {
  var panels = List<Panel>(), right = 0, bottom = 0
  strongest = 1 << rng.below(10)
  for _ in 0..8 + rng.below(16) {
    is_full = rng.below(12) == 0
    (width, height) = if is_full { (32, 16) } else { (1 + rng.below(6), 1 + rng.below(5)) }
    most_lines = if is_full { 40 } else { 6 }
    wiring = Wiring {
      dots: 1 + rng.below(strongest),
      rows: 1 + rng.below(most_lines),
      columns: 1 + rng.below(most_lines),
    }

    panels.push(Panel { x: right, y: 0, width, height, wiring })
    right += width
    bottom = max(bottom, height)
  }

  (limit, turn) = (8 * strongest + rng.below(4 * strongest), (1 + rng.below(20)) * 3ms)
  Wall { width: right, height: bottom, panels, limit, coil: 1, pulse: 700us, turn }
}

pub type WallKind = small | large | batched

pub fn random_wall_of(kind: WallKind, edit rng: Rng) -> Wall {
  match kind {
    :small => random_wall(edit rng)
    :large => random_large_wall(edit rng)
    :batched => random_batched_wall(edit rng)
  }
}

// It may be blank, full or anything between.
pub fn random_picture(edit rng: Rng, wall: Wall) -> Bitmap {
  var picture = Bitmap.dark(wall.width, wall.height)
  density = rng.below(5)
  for y in 0..wall.height {
    for x in 0..wall.width {
      if rng.below(4) < density { picture.light(x, y, 1) }
    }
  }

  picture
}

// Some frames repeat the one before, and the rate ranges from easy to hopeless.
pub fn random_show(seed: u64, kind: WallKind = :small) -> Staged {
  var rng = random.new(seed), frames = List<Bitmap>(), is_marked = List<Bool>()
  wall = random_wall_of(kind, edit rng)
  start = random_picture(edit rng, wall)
  for _ in 0..1 + rng.below(8) {
    picture = if frames.last() is some(last) and rng.below(4) == 0 {
      last
    } else {
      random_picture(edit rng, wall)
    }

    frames.push(picture)
    is_marked.push(rng.below(4) == 0)
  }

  rate = (5_000 + rng.below(5_000)) << rng.below(6)
  Staged { show: Show { wall, start, is_marked, rate, hold: 20ms + rng.below(3) * 35ms }, frames }
}

// The same show, with cues that range from hopeless to far off. Many are on the wall's own beat of
// pulses and turns, so that there are ties.
pub fn random_cued_show(seed: u64, kind: WallKind = :small) -> Staged {
  Staged { show, frames } = random_show(seed, kind)
  var rng = random.new(~seed), cues = List<Cue>()
  for frame in 0..frames.size {
    if rng.below(3) > 0 and (frame < frames.size - 1 or not cues.is_empty()) { continue }
    before = if frame == 0 { 0s } else { due_after(cues.last(), frame - 1, show.rate) }
    gap = rng.below(3) * show.wall.turn + rng.below(4 << rng.below(5)) * show.wall.pulse
    time = before + if frame == 0 { gap } else { max(gap, 1us) }
    hold = if rng.below(2) == 0 { some(20ms + rng.below(4) * 60ms) } else { none }
    cues.push(Cue { frame, time, hold })
  }

  Staged { show: show.with_cues(cues), frames }
}

// The test that calls this is run twice: on the show without cues, and with them.
pub fn each_random_show(seed: u64, kind: WallKind = :small) -> Staged {
  if each(false, true) { random_cued_show(seed, kind) } else { random_show(seed, kind) }
}

// Most frames change a few dots or none, and they run right up to a cue, so that many of them only
// just fit or only just don't.
pub fn random_run_up(seed: u64) -> Staged {
  var rng = random.new(seed), frames = List<Bitmap>()
  wall = random_wall(edit rng)
  start = random_picture(edit rng, wall)
  var ground = start
  for _ in 0..1 + rng.below(30) {
    if rng.below(12) == 0 { ground = random_picture(edit rng, wall) }
    var picture = ground
    for _ in 0..rng.below(3) {
      picture.light(rng.below(wall.width), rng.below(wall.height), 1)
    }

    frames.push(if frames.last() is some(last) and rng.below(3) == 0 { last } else { picture })
  }

  rate = 1000s / ((1 + rng.below(8)) * wall.pulse)
  cue = Cue { frame: frames.size, time: due_after(none, frames.size, rate) }
  frames.push(if rng.below(6) == 0 { ground } else { random_picture(edit rng, wall) })
  is_marked = List.filled_by(frames.size, index => index == 0 and rng.below(3) == 0)
  show = Show { wall, start, is_marked, rate, hold: 20ms + rng.below(4) * 60ms }
  Staged { show: show.with_cues([cue]), frames }
}

// A show of 10 frames a second on one row of dots, drawn as in "#... ##..! ....", where # is bright
// and ! marks a frame. The wall starts dark, and pulses one dot at a time. A hold lasts 50ms.
pub fn row_show(drawing: Str, pulse: Interval, turn: Interval) -> Staged {
  frames = drawing.words().map(word => {
    dots = word.trim_suffix("!")
    var picture = Bitmap.dark(dots.size, 1)
    for x, dot in dots.bytes {
      picture.light(x, 0, if dot == '#' { 1 } else { 0 })
    }

    picture
  })

  width = frames[0].width
  panel = Panel { x: 0, y: 0, width, height: 1, wiring: Wiring { dots: 1, rows: 1, columns: 1 } }
  wall = Wall { width, height: 1, panels: [panel], limit: 1, coil: 1, pulse, turn }
  is_marked = drawing.words().map(word => word.ends_with("!"))
  show = Show { wall, start: Bitmap.dark(width, 1), is_marked, rate: 10_000, hold: 50ms }
  Staged { show, frames }
}
