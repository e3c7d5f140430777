// Pulses, and the volleys that they're fired in.
import ./bits { has }
import ./matrix { Face, Lines }
import ./tile { Dot }

// `tile` is an index into the wall's tiles. Bit 0 of the lines is its top row, or its left column.
// A show has millions of these, and holding a Lines in place of its fields would add 8 bytes.
pub data Pulse { rows: u64, columns: u64, tile: u32, face: Face }

pub inline fn Pulse.new(tile: u32, lines: Lines) -> Pulse {
  Pulse { rows: lines.rows, columns: lines.columns, tile, face: lines.face }
}

pub inline fn Pulse.lines(self) -> Lines { Lines { rows: @rows, columns: @columns, face: @face } }

pub spec fn coils_on(pulse: Pulse) -> Int { pulse.rows.count_ones() * pulse.columns.count_ones() }

pub spec fn Pulse.crosses(self, dot: Dot) -> Bool {
  dot.tile == @tile and has(@rows, dot.y) and has(@columns, dot.x)
}

pub spec fn reaches(pulses: [Pulse], dot: Dot) -> Bool {
  any pulse in pulses { pulse.crosses(dot) }
}

// The driver and the clips that have a volley share one copy of it.
pub type Volley = Frozen<Firing>

pub data Firing { start: Duration, pulses: List<Pulse> }
