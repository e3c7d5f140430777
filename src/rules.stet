// The wall's rules, in terms of its pulses alone. The claims on the driver and the player say that
// they're kept. None of this is compiled.
import ./bitmap { Bitmap }
import ./matrix
import ./tile { Dot, Tile }
import ./volley { Pulse, Volley, coils_on, reaches }
import ./wall { Wall }

// All the volleys that a wall has fired, in order, keep the rules on current, wiring and time.
pub spec fn is_safe(history: [Volley], wall: Wall, tiles: [Tile]) -> Bool {
  opaque
  every j, volley in history {
    fits_supply(volley.pulses, wall)
      and (every pulse in volley.pulses { fits_wiring(pulse, wall, tiles) })
      and is_one_per_panel(volley.pulses, tiles)
      and every i in 0..j { may_follow(history[i], volley, wall) }
  }
}

// The earlier volley is over, and each of its discs that the later one pulses has come to rest.
pub spec fn may_follow(earlier: Volley, later: Volley, wall: Wall) -> Bool {
  earlier.start + wall.pulse <= later.start and every dot: Dot {
    if reaches(earlier.pulses, dot) and reaches(later.pulses, dot) {
      earlier.start + wall.turn <= later.start
    }
  }
}

pub spec fn fits_supply(pulses: [Pulse], wall: Wall) -> Bool {
  pulses.sum(coils_on) * wall.coil <= wall.limit
}

pub spec fn fits_wiring(pulse: Pulse, wall: Wall, tiles: [Tile]) -> Bool {
  pulse.tile < tiles.size
    and tiles[pulse.tile].panel < wall.panels.size
    and matrix.is_within(pulse.lines(), wall.panels[tiles[pulse.tile].panel].wiring)
}

// No panel has two pulses in the volley.
pub spec fn is_one_per_panel(pulses: [Pulse], tiles: [Tile]) -> Bool {
  (every pulse in pulses { pulse.tile < tiles.size }) and every j in 0..pulses.size {
    every i in 0..j { tiles[pulses[i].tile].panel != tiles[pulses[j].tile].panel }
  }
}

// Each dot that the volley crosses was wrong for the frame after the history, and is made right.
pub spec fn only_corrects(
  pulses: [Pulse],
  frame: Bitmap,
  history: [Volley],
  start: Bitmap,
  tiles: [Tile],
) -> Bool {
  every pulse in pulses {
    every dot: Dot {
      wanted = is_bright_in(frame, dot, tiles)
      if pulse.crosses(dot) {
        dot.is_on(tiles)
          and is_bright_after(history, start, dot, tiles) != wanted
          and (pulse.face is :bright) == wanted
      }
    }
  }
}

// Once its discs have come to rest, the wall shows every dot of the frame.
pub spec fn shows(frame: Bitmap, history: [Volley], start: Bitmap, tiles: [Tile]) -> Bool {
  opaque
  every dot: Dot {
    is_bright_after(history, start, dot, tiles) == is_bright_in(frame, dot, tiles)
  }
}

// A disc has the face of the last pulse that crossed it, or else the one that it had at the start.
pub spec fn is_bright_after(history: [Volley], start: Bitmap, dot: Dot, tiles: [Tile]) -> Bool {
  last = history.last() else return is_bright_in(start, dot, tiles)
  if reaches(last.pulses, dot) {
    any pulse in last.pulses { pulse.crosses(dot) and pulse.face is :bright }
  } else {
    is_bright_after(history[..history.size - 1], start, dot, tiles)
  }
}

pub spec fn is_bright_in(picture: Bitmap, dot: Dot, tiles: [Tile]) -> Bool {
  dot.is_on(tiles) and picture.is_bright(tiles[dot.tile].x + dot.x, tiles[dot.tile].y + dot.y)
}

// The volleys that made a frame begin the history. All their discs are at rest by `from`, and no
// other volley starts before `to`.
pub spec fn is_held(
  making: [Volley],
  history: [Volley],
  from: Duration,
  to: Duration,
  wall: Wall,
) -> Bool {
  making.is_prefix_of(history) and every i, volley in history {
    if i < making.size { volley.start + wall.turn <= from } else { to <= volley.start }
  }
}
