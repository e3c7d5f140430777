// The wall's rules, in terms of its pulses alone. The claims on the driver and the player say that
// they're kept. None of this is compiled.
import ./matrix
import ./tile { Tile }
import ./volley { Pulse, coils_on }
import ./wall { Wall }

pub spec fn fits_supply(volley: [Pulse], wall: Wall) -> Bool {
  volley.sum(coils_on) * wall.coil <= wall.limit
}

pub spec fn fits_wiring(pulse: Pulse, wall: Wall, tiles: [Tile]) -> Bool {
  pulse.tile < tiles.size
    and tiles[pulse.tile].panel < wall.panels.size
    and matrix.is_within(pulse.lines(), wall.panels[tiles[pulse.tile].panel].wiring)
}

// No panel has two pulses in the volley.
pub spec fn is_one_per_panel(volley: [Pulse], tiles: [Tile]) -> Bool {
  (every pulse in volley { pulse.tile < tiles.size }) and every j in 0..volley.size {
    every i in 0..j { tiles[volley[i].tile].panel != tiles[volley[j].tile].panel }
  }
}
