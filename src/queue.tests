type Work = Int where 0 <= it < 64
type Few = Int where 0 <= it <= 4
type Step = push(Work) | pop | pop_each(Few) | reset

test "with little work, it agrees with a plain list" (steps: List<Step>) {
  var queue = Queue(steps.size), model = List<(Int, Int)>()
  for panel, step in steps {
    match step {
      :push(work) => {
        queue.push_all([u32(panel)], _ => work)
        model.push((panel, work))
      }
      :pop => {
        model.sort_by(entry => -entry.1)
        expect queue.pop() == if model.is_empty() { none } else { some(u32(model.remove(0).0)) }
      }
      :pop_each(room) => {
        var popped = List<u32>()
        count = queue.pop_each(room, (turn, first) => popped.insert(turn, first))
        expect count == popped.size and count == min(room, model.size)
        model.sort_by(entry => -entry.1)
        for first in popped { expect first == model.remove(0).0 }
      }
      :reset => {
        queue.reset(63)
        model.clear()
      }
    }
  }
}

test "with more work, panels that are close take turns" {
  var queue = Queue(4)
  queue.reset(1023)
  for panel, work in [1, 1008, 1023, 1007] { queue.push_all([u32(panel)], _ => work) }
  for panel in [1, 2, 3, 0] { expect queue.pop() == panel }
  expect queue.pop() is none
}
