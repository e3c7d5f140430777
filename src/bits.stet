// Treats a word as a set of positions, from 0 for its lowest bit.

pub spec fn has(bits: u64, at: Int) -> Bool { 0 <= at < 64 and (bits >> at) & 1 == 1 }

// Calls `visit` with the position of each bit that's set, from the lowest.
pub inline fn each_one(bits: u64, visit: fn(Int)) {
  var rest = bits
  while rest != 0 {
    visit(rest.trailing_zeros())
    rest &= rest - 1
  }
}
