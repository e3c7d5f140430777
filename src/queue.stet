// The panels that are waiting for power. Those with the most work left go first, since a frame has
// to wait for its slowest panel.
//
// Work is rounded to one of 64 levels, so that one word says which levels have anyone waiting, and
// one instruction finds the highest. Panels on the same level take turns.
import ./bits { has }

part proofs/queue

const level_count = 64

// Each level is a linked list. Its head is the node with its own number, and panel p is node
// level_count + p. An empty level's tail is its head, so adding a panel takes no branch.
pub type Queue {
  next: List<u32>,
  tails: [u32; level_count] = heads,
  occupied: u64 = 0,
  pub readonly size: Size = 0,
  pub readonly is_waiting: List<Bool>,  // One for each panel.
  shift: Int where 0 <= it < 64 = 0,
  // The panels on each level, in order.
  lines: ProofOnly<List<List<u32>>> = proof_only(empty_lines()),
} where next.size == level_count + is_waiting.size <= u32.max_value()
  claim are_linked(@lines, @next, @tails, @occupied)
  claim wait_once(@lines, @is_waiting)
  claim @size == @lines.sum(line => line.size)
  claim every method { @is_waiting.size == (old @is_waiting).size }

const heads: [u32; level_count] = count_up()

fn count_up() -> [u32; level_count] {
  var numbers = [u32(0); level_count]
  for level, edit number in numbers { number = u32(level) }
  numbers
}

pub fn Queue.new(panel_count: Size) -> Queue {
  Queue {
    next: List.filled(level_count + panel_count, u32(0)),
    is_waiting: List.filled(panel_count, false),
  }
}

pub spec fn Queue.holds(self, panel: Int) -> Bool { is_set(@is_waiting, panel) }

// Empties the queue. Until the next reset, no panel may have more than `most_work`.
pub fn Queue.reset(edit self, most_work: Size) {
  (@tails, @occupied, @size) = (heads, 0, 0)
  @lines = proof_only(empty_lines())
  @is_waiting.fill(false)
  @shift = max(u64(most_work).bit_width() - 6, 0)
}

pub inline fn Queue.is_empty(self) -> Bool { @occupied == 0 }

pub inline fn Queue.push_all(edit self, panels: [u32], work_of: fn(u32) -> Int) {
  proved require are_distinct(panels), every panel in panels { not @holds(panel) }

  edit next = @next[..]
  edit is_waiting = @is_waiting[..]
  shift = @shift
  var occupied = @occupied
  for done, panel in panels {
    invariant @lines.sum(line => line.size) == @size + done
    invariant every i in done..panels.size { not is_set(is_waiting, panels[i]) }

    spec flags = is_waiting
    is_waiting[panel] = true
    (level, node) = (work_of(panel) >> shift, level_count + panel)
    tail = @tails[level]
    proof push_keeps_lines(@lines, next, @tails, occupied, flags, level, panel)
    next[tail] = node
    @tails[level] = node
    occupied |= u64(1) << level
    @lines = proof_only(@lines.with_item_at(level, @lines[level] + [panel]))
  }

  @occupied = occupied
  @size += panels.size
}

pub inline fn Queue.pop(edit self) -> u32? {
  claim if result is some(panel) { (old self).holds(panel) }
  claim every panel: Int {
    @holds(panel) == ((old self).holds(panel) and not (result is some(popped) and popped == panel))
  }

  if @is_empty() { return none }
  level = @occupied.bit_width() - 1
  proof pop_keeps_lines(@lines, @next, @tails, @occupied, @is_waiting, level)
  node = @next[level]
  @next[level] = @next[node]
  if node == @tails[level] {
    @tails[level] = u32(level)
    @occupied ^= u64(1) << level
  }

  @size -= 1
  @is_waiting[node - level_count] = false
  @lines = proof_only(@lines.with_item_at(level, @lines[level][1..]))
  node - level_count
}

// Pops as many panels as fill `popped`, and calls `visit` with each one's turn and number.
// Following the links is mostly waiting, so a little work there is free.
pub inline fn Queue.pop_into(edit self, edit popped: [u32], visit: fn(Size, u32)) {
  require popped.size <= @size
  claim are_distinct(popped)
  claim every panel in popped { (old self).holds(panel) and not @holds(panel) }
  claim every panel: Int {
    if @holds(panel) { (old self).holds(panel) }
  }

  if popped.size < @size {
    for turn in 0..popped.size {
      invariant are_distinct(popped[..turn])
      invariant every i in 0..turn { (old self).holds(popped[i]) and not @holds(popped[i]) }
      invariant every panel: Int {
        if @holds(panel) { (old self).holds(panel) }
      }

      panel = @pop() else panic("more panels are waiting")
      popped[turn] = panel
      visit(turn, panel)
    }

    return
  }

  edit next = @next[..]
  edit is_waiting = @is_waiting[..]
  (first, order) = join_lines(edit next, @tails, @occupied, @lines, proof_only(is_waiting))
  var node = first
  for turn in 0..popped.size {
    invariant turn == order.size or node == level_count + order[turn]
    invariant every i in 0..turn { popped[i] == order[i] and not is_set(is_waiting, order[i]) }
    invariant every panel: Int {
      if is_set(is_waiting, panel) { (old self).holds(panel) }
    }

    panel = node - level_count
    popped[turn] = panel
    is_waiting[panel] = false
    visit(turn, panel)
    node = next[node]
  }

  (@tails, @occupied, @size) = (heads, 0, 0)
  @lines = proof_only(empty_lines())
}

// Links the levels end to end, from the highest, since where each one ends is hard to predict.
// Returns the first node, and all the panels in order.
inline fn join_lines(
  edit next: [u32],
  tails: [u32; level_count],
  occupied: u64,
  lines: ProofOnly<List<List<u32>>>,
  is_waiting: ProofOnly<List<Bool>>,
) -> (u32, ProofOnly<List<u32>>) {
  proved require next.size == level_count + is_waiting.size
  proved require are_linked(lines, next, tails, occupied), wait_once(lines, is_waiting)
  claim is_chain(result.1, result.0, next) and are_distinct(result.1)
  claim every panel in result.1 { is_set(is_waiting, panel) }
  claim result.1.size == lines.sum(line => line.size)

  var node = u32(0), levels = occupied
  spec var order: List<u32> = []
  spec var left = lines
  while levels != 0 {
    // The links lead from `node` through the lower levels, and those of the rest are untouched.
    invariant is_half_joined(order, node, left, levels, next, tails, is_waiting)
    invariant order.size + left.sum(line => line.size) == lines.sum(line => line.size)

    level = levels.trailing_zeros()
    proof join_one_more(order, node, left, levels, next, tails, is_waiting, level)
    next[tails[level]] = node
    node = next[level]
    levels &= levels - 1
    spec order = left[level] + order
    spec left = left.with_item_at(level, [])
  }

  proof sum_bounds(left, line => line.size, 0, 0)
  (node, proof_only(order))
}

pub spec fn are_distinct(panels: [u32]) -> Bool {
  every j in 0..panels.size {
    every i in 0..j { panels[i] != panels[j] }
  }
}

// Each of the few is one of all, and none of them is there twice.
pub spec fn is_drawn_from(few: [u32], all: [u32]) -> Bool {
  are_distinct(few) and every panel in few { all.has(panel) }
}
