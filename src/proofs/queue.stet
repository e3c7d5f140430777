// The queue's links agree with a plain list for each level, in which no panel appears twice.
part of queue

spec fn empty_lines() -> List<List<u32>> {
  claim result.size == level_count and every line in result { line.size == 0 }
  claim result.sum(line => line.size) == 0

  empty: List<u32> = []
  range_list(0, level_count).map(_ => empty)
}

spec fn is_set(flags: [Bool], panel: Int) -> Bool { 0 <= panel < flags.size and flags[panel] }

// From the node `first`, the links lead through the panels of the line.
spec fn is_chain(line: [u32], first: u32, next: [u32]) -> Bool {
  (line.size == 0 or first == level_count + line[0])
    and (every panel in line { level_count + panel < next.size })
    and every i in 1..line.size { next[level_count + line[i - 1]] == level_count + line[i] }
}

spec fn last_node(line: [u32], level: Int) -> Int {
  if line.size == 0 { level } else { level_count + line[line.size - 1] }
}

spec fn are_linked(lines: [List<u32>], next: [u32], tails: [u32], occupied: u64) -> Bool {
  lines.size == level_count
    and tails.size == level_count
    and next.size >= level_count
    and every level, line in lines {
      is_chain(line, next[level], next)
        and tails[level] == last_node(line, level)
        and has(occupied, level) == (line.size > 0)
    }
}

spec fn are_apart(a: [u32], b: [u32]) -> Bool {
  every x in a {
    every y in b { x != y }
  }
}

// Each panel in the lines is flagged as waiting, and is there just once.
spec fn wait_once(lines: [List<u32>], is_waiting: [Bool]) -> Bool {
  (every line in lines {
    are_distinct(line) and every panel in line { is_set(is_waiting, panel) }
  })
    and every i in 0..lines.size {
      every j in 0..lines.size { i == j or are_apart(lines[i], lines[j]) }
    }
}

proof fn push_keeps_lines(
  lines: [List<u32>],
  next: [u32],
  tails: [u32],
  occupied: u64,
  is_waiting: [Bool],
  level: Int,
  panel: u32,
) {
  require are_linked(lines, next, tails, occupied), wait_once(lines, is_waiting)
  require next.size == level_count + is_waiting.size, 0 <= level < level_count
  require not is_set(is_waiting, panel), level_count + panel <= u32.max_value()

  spec node = u32(level_count + panel)
  spec longer = lines.with_item_at(level, lines[level] + [panel])
  claim if panel < is_waiting.size { wait_once(longer, is_waiting.with_item_at(panel, true)) }
  claim if panel < is_waiting.size {
    are_linked(
      longer,
      next.with_item_at(tails[level], node),
      tails.with_item_at(level, node),
      occupied | (u64(1) << level),
    )
  }
}

proof fn pop_keeps_lines(
  lines: [List<u32>],
  next: [u32],
  tails: [u32],
  occupied: u64,
  is_waiting: [Bool],
  level: Int,
) {
  require are_linked(lines, next, tails, occupied),
    wait_once(lines, is_waiting),
    has(occupied, level)

  spec shorter = lines.with_item_at(level, lines[level][1..])
  spec linked = next.with_item_at(level, next[next[level]])
  claim lines[level].size > 0
    and next[level] == level_count + lines[level][0]
    and is_set(is_waiting, lines[level][0])
  claim wait_once(shorter, is_waiting.with_item_at(lines[level][0], false))
  claim if next[level] == tails[level] {
    are_linked(shorter, linked, tails.with_item_at(level, u32(level)), occupied ^ (u64(1) << level))
  } else {
    are_linked(shorter, linked, tails, occupied)
  }
}

// The lines that have been joined make up `order`, which starts at `node`. The rest are `left`.
spec fn is_half_joined(
  order: [u32],
  node: u32,
  left: [List<u32>],
  levels: u64,
  next: [u32],
  tails: [u32],
  is_waiting: [Bool],
) -> Bool {
  left.size == level_count
    and tails.size == level_count
    and next.size >= level_count
    and is_chain(order, node, next)
    and are_distinct(order)
    and (every panel in order { is_set(is_waiting, panel) })
    and wait_once(left, is_waiting)
    and every level, line in left {
      are_apart(line, order)
        and is_chain(line, next[level], next)
        and has(levels, level) == (line.size > 0)
        and (line.size == 0 or tails[level] == last_node(line, level))
    }
}

proof fn join_one_more(
  order: [u32],
  node: u32,
  left: [List<u32>],
  levels: u64,
  next: [u32],
  tails: [u32],
  is_waiting: [Bool],
  level: Int,
) {
  require is_half_joined(order, node, left, levels, next, tails, is_waiting)
  require levels != 0, level == levels.trailing_zeros()

  spec linked = next.with_item_at(tails[level], node)
  claim level_count <= tails[level] < next.size
  claim is_half_joined(
    left[level] + order,
    next[level],
    left.with_item_at(level, []),
    levels & (levels - 1),
    linked,
    tails,
    is_waiting,
  )
}
