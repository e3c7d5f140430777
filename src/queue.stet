// The panels that are waiting for power. Those with the most work left go first, since a frame has
// to wait for its slowest panel.
//
// Work is rounded to one of 64 levels, so that one word says which levels have anyone waiting, and
// one instruction finds the highest. Panels on the same level take turns.

const level_count = 64

// Each level is a linked list. Its head is the node with its own number, and panel p is node
// level_count + p. An empty level's tail is its head, so adding a panel takes no branch.
pub type Queue {
  next: List<u32>,
  tails: [u32; level_count] = heads,
  occupied: u64 = 0,
  pub readonly size: Size = 0,
  shift: Int where 0 <= it < 64 = 0,
}

const heads: [u32; level_count] = count_up()

fn count_up() -> [u32; level_count] {
  var numbers = [u32(0); level_count]
  for level, edit number in numbers { number = u32(level) }
  numbers
}

pub fn Queue.new(panel_count: Size) -> Queue {
  Queue { next: List.filled(level_count + panel_count, u32(0)) }
}

// Empties the queue. Until the next reset, no panel may have more than `most_work`.
pub fn Queue.reset(edit self, most_work: Size) {
  @clear()
  @shift = max(u64(most_work).bit_width() - 6, 0)
}

inline fn Queue.clear(edit self) { (@tails, @occupied, @size) = (heads, 0, 0) }

pub inline fn Queue.is_empty(self) -> Bool { @occupied == 0 }

// None of the panels may be waiting already.
pub inline fn Queue.push_all(edit self, panels: [u32], work_of: fn(u32) -> Int) {
  edit next = @next[..]
  shift = @shift
  var occupied = @occupied
  for panel in panels {
    (level, node) = (work_of(panel) >> shift, level_count + panel)
    next[@tails[level]] = node
    @tails[level] = node
    occupied |= u64(1) << level
  }

  @occupied = occupied
  @size += panels.size
}

pub inline fn Queue.pop(edit self) -> u32? {
  if @is_empty() { return none }
  level = @occupied.bit_width() - 1
  node = @next[level]
  @next[level] = @next[node]
  if node == @tails[level] {
    @tails[level] = u32(level)
    @occupied ^= u64(1) << level
  }

  @size -= 1
  node - level_count
}

// Pops up to `most` panels, and calls `visit` with each one's turn and number. Returns how many.
pub inline fn Queue.pop_each(edit self, most: Size, visit: fn(Size, u32)) -> Size {
  if @size > most {
    for turn in 0..most { visit(turn, @pop() else panic("more panels are waiting")) }
    return most
  }

  // The levels are first joined end to end, since where each one ends is hard to predict.
  edit next = @next[..]
  var node = u32(0), levels = @occupied
  while levels != 0 {
    level = levels.trailing_zeros()
    next[@tails[level]] = node
    node = next[level]
    levels &= levels - 1
  }

  count = @size
  for turn in 0..count {
    visit(turn, node - level_count)
    node = next[node]
  }

  @clear()
  count
}
