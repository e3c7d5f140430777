// Groups changes into pulses, on a matrix of up to 64 rows and 64 columns.
//
// A driver can't reach one dot by itself. It switches on some rows and some columns, and current
// flows through the coil at every crossing, in the direction for one face. So a pulse is only
// harmless if every one of its crossings is a dot that's waiting for that face.
import ./wall { Wiring }

pub type Face = dark | bright

// One row of dots, with a bit for each. In `target` and `sent`, a 1 is the bright face.
pub data Row {
  target: u64 = 0,   // What the frame asks for.
  sent: u64 = 0,     // What each disc shows, or is turning to show.
  turning: u64 = 0,  // The discs that haven't come to rest.
}

// The lines that one pulse switches on, with a bit for each.
pub data Lines { rows: u64, columns: u64, face: Face }

pub inline fn Lines.dot_count(self) -> Int { @rows.count_ones() * @columns.count_ones() }

pub inline fn Row.changes(self) -> u64 { @target ^ @sent }

// Returns the dots that can be pulsed to `face` now.
pub inline fn Row.ready(self, face: Face) -> u64 {
  claim every x in 0..64 { has(result, x) == is_waiting(self, x, face) } by bits

  @changes() & ~@turning & if face is :bright { @target } else { ~@target }
}

// Returns a pulse of at most `spare` dots, or none if no dot is ready.
//
// The fewest pulses are NP-hard to find. This takes as much as it can of the first row that has
// work, and adds the later rows that are waiting for all the same columns. Dropping columns to gain
// rows would make some pulses larger, but leaves scraps that often cost more than that saves. This
// way, a picture never takes more pulses than it would a row at a time.
pub inline fn choose(rows: [Row], wiring: Wiring, spare: Int) -> Lines? {
  require rows.size <= 64, spare >= 1
  claim if result is some(lines) { is_harmless(lines, rows) }
  claim if result is some(lines) { is_within(lines, wiring) and 1 <= lines.dot_count() <= spare }
  claim if result is none {
    every row in rows { row.ready(:dark) | row.ready(:bright) == 0 }
  }

  first = try rows.find_where(row => row.changes() & ~row.turning != 0)
  face: Face = if rows[first].ready(:bright) != 0 { :bright } else { :dark }
  prove rows[first].ready(face) != 0
  prove rows[first].ready(face).count_ones() >= 1
  most_dots = min(wiring.dots, spare)
  columns = lowest_ones(rows[first].ready(face), min(wiring.columns, most_dots))
  width = columns.count_ones()

  var chosen = u64(1) << first, height = 1
  for index in first + 1..rows.size {
    invariant chosen.count_ones() == height and 1 <= height <= wiring.rows
    invariant height * width <= most_dots
    invariant every y in 0..64 {
      if has(chosen, y) { y < index and columns & ~rows[y].ready(face) == 0 }
    }

    if height == wiring.rows or (height + 1) * width > most_dots { break }
    if columns & ~rows[index].ready(face) == 0 {
      chosen |= u64(1) << index
      height += 1
    }
  }

  Lines { rows: chosen, columns, face }
}

// Keeps the lowest `count` bits that are set.
inline fn lowest_ones(bits: u64, count: Int) -> u64 {
  require count >= 1
  claim result & ~bits == 0
  claim result.count_ones() == min(bits.count_ones(), count)

  if bits.count_ones() <= count { return bits }
  var rest = bits
  for done in 0..count {
    invariant rest & ~bits == 0 and rest.count_ones() == bits.count_ones() - done

    rest &= rest - 1
  }

  bits ^ rest
}

// Calls `visit` with the position of each bit that's set, from the lowest.
pub inline fn each_one(bits: u64, visit: fn(Int)) {
  var rest = bits
  while rest != 0 {
    visit(rest.trailing_zeros())
    rest &= rest - 1
  }
}

// The rules, a dot at a time. The claims above say that the words agree with them.

// Every crossing of the lines is a dot that's waiting for their face.
pub spec fn is_harmless(lines: Lines, rows: [Row]) -> Bool {
  every y in 0..64 {
    if has(lines.rows, y) {
      y < rows.size and every x in 0..64 {
        if has(lines.columns, x) { is_waiting(rows[y], x, lines.face) }
      }
    }
  }
}

// The dot is wrong, it's at rest, and `face` would make it right.
spec fn is_waiting(row: Row, x: Int, face: Face) -> Bool {
  has(row.sent, x) != has(row.target, x)
    and not has(row.turning, x)
    and has(row.target, x) == (face is :bright)
}

pub spec fn is_within(lines: Lines, wiring: Wiring) -> Bool {
  lines.rows.count_ones() <= wiring.rows
    and lines.columns.count_ones() <= wiring.columns
    and lines.rows.count_ones() * lines.columns.count_ones() <= wiring.dots
}

spec fn has(bits: u64, at: Int) -> Bool { 0 <= at < 64 and (bits >> at) & 1 == 1 }
