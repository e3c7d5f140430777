// Pulses, and the volleys that they're fired in.
import ./matrix { Face, Lines }

// `tile` is an index into the wall's tiles. Bit 0 of the lines is its top row, or its left column.
// A show has millions of these, and holding a Lines in place of its fields would add 8 bytes.
pub data Pulse { rows: u64, columns: u64, tile: u32, face: Face }

pub inline fn Pulse.new(tile: u32, lines: Lines) -> Pulse {
  Pulse { rows: lines.rows, columns: lines.columns, tile, face: lines.face }
}

pub inline fn Pulse.lines(self) -> Lines { Lines { rows: @rows, columns: @columns, face: @face } }

// A run of volleys, in the order that they were fired.
pub type Volleys {
  pub readonly starts: List<Duration> = [],
  pub readonly pulses: List<Pulse> = [],
  bounds: List<Size> = [0],  // Volley i has the pulses from bounds[i] to bounds[i + 1].
}

pub fn Volleys.new() -> Volleys { Volleys {} }

pub inline fn Volleys.count(self) -> Size { @starts.size }

pub inline fn Volleys.pulses_of(self, index: Size) -> [Pulse] {
  @pulses[@bounds[index]..@bounds[index + 1]]
}

pub fn Volleys.push(edit self, start: Duration, pulses: [Pulse]) {
  @starts.push(start)
  @pulses.extend(pulses)
  @bounds.push(@pulses.size)
}

// Returns a copy of those that start at `time` or later.
pub fn Volleys.since(self, time: Duration) -> Volleys {
  first = @starts.partition_point(start => start < time)
  bounds: List<Size> = @bounds[first..].map(bound => bound - @bounds[first])
  Volleys { starts: @starts[first..], pulses: @pulses[@bounds[first]..], bounds }
}

pub fn Volleys.remove_first(edit self, count: Size) {
  removed = @bounds[count]
  @starts.remove_range(0, count)
  @pulses.remove_range(0, removed)
  @bounds.remove_range(0, count)
  for edit bound in @bounds { bound -= removed }
}
