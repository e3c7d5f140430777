type Work = Int where 0 <= it < 64
type Step = push(Work) | pop | reset

test "with little work, it agrees with a plain list" (steps: List<Step>) {
  var queue = Queue(), model = List<(Int, Int)>()
  for panel, step in steps {
    match step {
      :push(work) => {
        queue.push(panel, work)
        model.push((panel, work))
      }
      :pop => {
        model.sort_by(entry => -entry.1)
        expect queue.pop() == if model.is_empty() { none } else { some(model.remove(0).0) }
      }
      :reset => {
        queue.reset(63)
        model.clear()
      }
    }
  }
}

test "with more work, panels that are close take turns" {
  var queue = Queue()
  queue.reset(1023)
  for panel, work in [1, 1008, 1023, 1007] { queue.push(panel, work) }
  for panel in [1, 2, 3, 0] { expect queue.pop() == panel }
  expect queue.pop() is none
}
