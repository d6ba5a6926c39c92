import cores
import sim
import ./bounded_queue
import ./stm { Session, atomically }
import ./test/common { linked_queue_of }

with Memory = stm.new_memory()

type Step = push(Int) | pop

test "a queue agrees with a plain list" (transactions: List<List<Step>>) {
  var model: List<Int> = [Int.min_value(), 0]
  queue = linked_queue_of(model)
  for steps in transactions {
    var expected = List<Int?>()
    for step in steps {
      match step {
        :push(item) => model.push(item)
        :pop => {
          expected.push(model.first())
          if not model.is_empty() { model.remove(0) }
        }
      }
    }

    expect (expected, model.size) == atomically(tx => {
      var popped = List<Int?>()
      for step in steps {
        match step {
          :push(item) => queue.push(edit tx, item)
          :pop => popped.push(tx.maybe(inner => queue.pop(edit inner)))
        }
      }

      (popped, queue.size(edit tx))
    })
  }
}

test "an abandoned pop leaves its item" {
  (queue, full) = (linked_queue_of([1, 2]), bounded_queue.Queue.new(1))
  atomically(tx => full.push(edit tx, 0))
  expect atomically(tx => tx.maybe(inner => full.push(edit inner, queue.pop(edit inner)))) is none
  expect atomically(tx => [queue.size(edit tx), queue.pop(edit tx), queue.pop(edit tx)])
    == [2, 1, 2]
}

test "only a queue's own number finds a queue" {
  queue = linked_queue_of([1])
  atomically(tx => {
    copied = tx.make(Field.all.map(field => tx.read(queue.cell(field))))
    for number in [0, copied.number, tx.make([0]).number, tx.read(queue.cell(:head))] {
      expect LinkedQueue.look_up(edit tx, number) is none
    }

    expect LinkedQueue.look_up(edit tx, queue.number) == queue
  })
}

test "freeing a queue frees its items' records, but not those that the items name" {
  named = atomically(tx => tx.make([1]))
  queue = linked_queue_of([named.number, 2, 3])
  atomically(tx => queue.free(edit tx))
  numbers = Memory.add_record.calls.filter_map(call => call.result.map(reply => reply.0))
  expect numbers.size == 5
  expect atomically(tx => numbers.filter_map(number => tx.look_up(number))) == [named]
}

test "using a queue that's been freed panics" {
  queue = linked_queue_of([1])
  atomically(tx => queue.free(edit tx))
  misuse = each(0..4)
  sim.allow_panics(1)
  expect tasks.isolated(() => atomically(tx => match misuse {
    0 => queue.push(edit tx, 1)
    1 => _ = queue.pop(edit tx)
    2 => _ = queue.size(edit tx)
    else => queue.free(edit tx)
  })) fails tasks.StopReport { .. }
}

test "a sleeper wakes for an item, or when its queue is freed" {
  queue = linked_queue_of([])
  should_free = each(false, true)
  (item, _) = tasks.all(
    () => atomically(tx => {
      found = LinkedQueue.look_up(edit tx, queue.number) else return -1
      found.pop(edit tx)
    }),
    () => {
      _ = tasks.sleep(1s)
      atomically(tx => if should_free { queue.free(edit tx) } else { queue.push(edit tx, 7) })
    },
  )

  expect item == if should_free { -1 } else { 7 }
}

test "each request carries its own reply queue" {
  requests = linked_queue_of([])
  max_conflicts = each(1, 16)
  replies = simulate(only: [], () => cores.map([0, 1, 2, 3], core => {
    var session = Session.new(max_conflicts)
    if core < 2 {
      session.atomically(tx => {
        reply = LinkedQueue.look_up(edit tx, requests.pop(edit tx)) else panic("it's a queue")
        reply.push(edit tx, core + 1)
      })

      return 0
    }

    reply = linked_queue_of([])
    session.atomically(tx => requests.push(edit tx, reply.number))
    session.atomically(tx => {
      answer = reply.pop(edit tx)
      reply.free(edit tx)
      answer
    })
  }))

  expect replies.sorted() == [0, 0, 1, 2]
}
