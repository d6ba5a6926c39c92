// Runs long blocks on real threads, while other cores keep committing.

import cores
import stm { Abort, Cell, Cells, Counts, Session, Tx, atomically }
import tasks
import stm/bounded_queue { Queue }
import stm/linked_queue { LinkedQueue }
import ./common { check, linked_queue_of }

const time_limit = 2s

fn check_time(start: MonotonicTime) {
  check(Clock.monotonic() - start <= time_limit, "a block finishes while others keep committing")
}

fn items_below(size: Int) -> List<Int> { List.filled_by(size, item => item) }

fn a_queue_is_freed_while_it_grows(size: Int, pause: Duration) {
  (queue, start) = (linked_queue_of(items_below(size)), Clock.monotonic())
  cores.each(2, core => {
    if core == 1 {
      _ = tasks.sleep(5ms)
      return atomically(tx => queue.free(edit tx))
    }

    while atomically(tx => {
      found = LinkedQueue.look_up(edit tx, queue.number) else return false
      found.push(edit tx, 1)
      true
    }) {
      check_time(start)
      if pause > 0s { _ = tasks.sleep(pause) }
    }
  })

  Console.print("freeing {size} items: {Clock.monotonic() - start}")
  check_time(start)
  check(atomically(tx => tx.record_count()) == 0, "every item is freed")
}

fn drain(edit tx: Tx, pop: concurrent nonblocking fn(edit Tx) -> Int fails Abort) -> List<Int> {
  var items = List<Int>()
  while tx.maybe(pop) is some(item) { items.push(item) }
  items
}

// The queue starts with the items from 0 up to `size`.
fn a_queue_is_drained_while_it_grows(
  size: Int,
  push: concurrent nonblocking fn(edit Tx, Int) fails Abort,
  pop: concurrent nonblocking fn(edit Tx) -> Int fails Abort,
) {
  (should_stop, start) = (Cell.new(0), Clock.monotonic())
  by_core = cores.map([0, 1], core => {
    if core == 0 {
      taken = atomically(tx => drain(edit tx, pop))
      Console.print("draining {size} items: {Clock.monotonic() - start}")
      check_time(start)
      atomically(tx => tx.write(should_stop, 1))
      return taken
    }

    var pushed = items_below(size)
    while atomically(tx => tx.read(should_stop)) == 0 {
      check_time(start)
      atomically(tx => push(edit tx, pushed.size))
      pushed.push(pushed.size)
      _ = tasks.sleep(1ms)
    }

    pushed
  })

  rest = atomically(tx => drain(edit tx, pop))
  check(by_core[0].size >= size, "a block pops until the queue is empty")
  check(by_core[0] + rest == by_core[1], "no item is lost or repeated")
}

fn being_long_earns_no_turn() {
  (row, is_done) = (Cells.filled(1_000_000, 1), Cell.new(0))
  cores.each(4, core => {
    var session = Session.new()
    if core > 0 {
      own = Cell.new(0)
      while session.atomically(tx => tx.read(is_done)) == 0 {
        session.atomically(tx => tx.write(own, tx.read(own) + 1))
      }

      return
    }

    _ = tasks.sleep(5ms)
    sum = session.atomically(tx => List.filled_by(row.size, i => tx.read(row.at(i))).sum())
    check(sum == row.size and session.counts == Counts {}, "a long block needs no turn")
    atomically(tx => tx.write(is_done, 1))
  })
}

fn main() {
  for (size, pause) in [(100_000, 1ms), (0, 0s)] {
    with stm.Memory = stm.new_memory() { a_queue_is_freed_while_it_grows(size, pause) }
  }

  with stm.Memory = stm.new_memory() {
    queue = linked_queue_of(items_below(100_000))
    a_queue_is_drained_while_it_grows(
      100_000,
      (tx, item) => queue.push(edit tx, item),
      tx => queue.pop(edit tx),
    )
  }

  with stm.Memory = stm.new_memory() {
    queue = Queue.new(1_000_000)
    for item in 0..500_000 { atomically(tx => queue.push(edit tx, item)) }
    a_queue_is_drained_while_it_grows(
      500_000,
      (tx, item) => queue.push(edit tx, item),
      tx => queue.pop(edit tx),
    )
  }

  with stm.Memory = stm.new_memory() { being_long_earns_no_turn() }
}
