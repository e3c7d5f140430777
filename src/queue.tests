type Work = Int where 0 <= it < 64
type Few = Int where 0 <= it <= 4
type Step = push(Work) | pop | pop_into(Few) | reset

test "with little work, the queue agrees with a plain list" (steps: List<Step>) {
  var queue = Queue(steps.size), model = List<(Int, Int)>()
  for panel, step in steps {
    match step {
      :push(work) => {
        queue.push_all([u32(panel)], _ => work)
        model.push((panel, work))
      }
      :pop => {
        model.sort_by(entry => -entry.1)
        expect queue.pop() == if model.is_empty() { none } else { some(u32(model.remove(0).0)) }
      }
      :pop_into(room) => {
        expect queue.size == model.size
        var popped = List.filled(min(room, model.size), u32(0))
        var visited = List<u32>()
        queue.pop_into(edit popped, (turn, first) => visited.insert(turn, first))
        expect visited == popped
        model.sort_by(entry => -entry.1)
        for first in popped { expect first == model.remove(0).0 }
      }
      :reset => {
        queue.reset(63)
        model.clear()
      }
    }

    for other, is_waiting in queue.is_waiting {
      expect is_waiting == model.any(entry => entry.0 == other)
    }
  }
}

test "with much work, panels that are close take turns in the queue" {
  var queue = Queue(4)
  queue.reset(1023)
  for panel, work in [1, 1008, 1023, 1007] { queue.push_all([u32(panel)], _ => work) }
  for panel in [1, 2, 3, 0] { expect queue.pop() == panel }
  expect queue.pop() is none
}
