import cores
import ./stm

with Memory = stm.new_memory()

type Step = push(Int) | pop

test "a queue agrees with a plain list" (steps: List<Step>) {
  capacity = each(1, 2, 5)
  queue = Queue.new(capacity)
  var model = List<Int>()
  for step in steps {
    match step {
      :push(item) => {
        pushed = stm.atomically(tx => tx.maybe(inner => queue.push(edit inner, item)))
        expect (pushed is not none) == (model.size < capacity)
        if model.size < capacity { model.push(item) }
      }
      :pop => {
        expect stm.atomically(tx => tx.maybe(inner => queue.pop(edit inner))) == model.first()
        if not model.is_empty() { model.remove(0) }
      }
    }

    expect stm.atomically(tx => queue.size(edit tx)) == model.size
  }
}

test "one block can go round a full queue, reusing the room that it makes" {
  queue = Queue.new(2)
  stm.atomically(tx => for item in [1, 2] { queue.push(edit tx, item) })
  popped = stm.atomically(tx => [3, 4, 5].map(item => {
    first = queue.pop(edit tx)
    queue.push(edit tx, item)
    first
  }))

  expect popped == [1, 2, 3]
  expect stm.atomically(tx => [queue.size(edit tx), queue.pop(edit tx), queue.pop(edit tx)])
    == [2, 4, 5]
}

test "items pass through two small queues once each, and in order" {
  (first, second) = (Queue.new(1), Queue.new(2))
  received = simulate(only: [], () => cores.map([0, 1, 2, 3], core => {
    var session = stm.Session.new(2), items = List<Int>()
    for item in 0..if core == 0 or core == 3 { 4 } else { 2 } {
      match core {
        0 => session.atomically(tx => first.push(edit tx, item))
        3 => items.push(session.atomically(tx => second.pop(edit tx)))
        else => session.atomically(tx => second.push(edit tx, first.pop(edit tx)))
      }
    }

    items
  }))

  expect received[3] == [0, 1, 2, 3]
}

test "a queue holds the items that look like its codes" {
  items: List<Int> = [
    Int.min_value(),
    Int.min_value() + 1,
    Int.min_value() + 2,
    0,
    1,
    Int.max_value(),
  ]
  queue = Queue.new(each(1, 4))
  for item in items + items {
    stm.atomically(tx => queue.push(edit tx, item))
    expect stm.atomically(tx => (queue.size(edit tx), queue.pop(edit tx))) == (1, item)
  }
}

test "a push or a pop takes two steps" {
  queue = Queue.new(100)
  stm.atomically(tx => queue.push(edit tx, 5))
  expect stm.atomically(tx => queue.pop(edit tx)) == 5
  expect Memory.sample_ahead.calls.size == 2 and Memory.commit.calls.size == 2
  expect Memory.sample never called and Memory.are_current never called
}
