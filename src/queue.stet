// The panels that are waiting for power. Those with the most work left go first, since a frame has
// to wait for its slowest panel.
//
// Work is rounded to one of 64 levels, so that one word says which levels have anyone waiting, and
// one instruction finds the highest. Panels on the same level take turns.

pub type Queue { levels: List<Deque<Size>>, occupied: u64 = 0, shift: Size = 0 }

pub fn Queue.new() -> Queue { Queue { levels: List.filled_by(64, _ => Deque<Size>()) } }

// Empties the queue. Until the next reset, no panel may have more than `most_work`.
pub fn Queue.reset(edit self, most_work: Size) {
  for edit level in @levels { level.clear() }
  @occupied = 0
  @shift = max(u64(most_work).bit_width() - 6, 0)
}

pub inline fn Queue.push(edit self, panel: Size, work: Size) {
  level = work >> @shift
  @levels[level].push_back(panel)
  @occupied |= u64(1) << level
}

pub inline fn Queue.pop(edit self) -> Size? {
  if @occupied == 0 { return none }
  level = @occupied.bit_width() - 1
  panel = @levels[level].pop_front()
  if @levels[level].is_empty() { @occupied ^= u64(1) << level }
  panel
}
