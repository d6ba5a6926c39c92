// Has rivals keep committing, and checks when a block gets its exclusive turn.

import sim
import tasks
import ../bounded_queue { Queue }
import ../linked_queue { LinkedQueue }
import ../stm { Cell, Cells, Counts, Session, Tx, atomically, default_max_conflicts, meanwhile }
import ../test/common { add }
import ../tests/fixtures { AttemptCount, Attempts, value_of }
import ./layout { usual_group_size }

with stm.Memory = stm.new_memory()

test "a transaction that always conflicts gets its turn after the set number" {
  (cell, out) = (Cell.new(0), Cell.new(0))
  max_conflicts = each(0, 1, 5)
  var session = Session.new(max_conflicts)
  session.atomically(tx => {
    value = tx.read(cell)
    meanwhile(rival => rival.write(cell, value + 1))
    tx.write(out, value)
  })

  expect session.counts.conflicts == max_conflicts and session.counts.exclusive_turns == 1
  expect value_of(out) == max_conflicts and value_of(cell) == max_conflicts
}

test "without a session, the turn comes after 16 conflicts" with Attempts = AttemptCount {} {
  cell = Cell.new(0)
  expect 17 == atomically(tx => {
    add(edit tx, cell, 1000)
    attempt = Attempts.next()
    meanwhile(rival => rival.write(cell, attempt))
    attempt
  })
}

test "conflicts count toward a turn across retries" with Attempts = AttemptCount {} {
  cell = Cell.new(0)
  var session = Session.new(2)
  session.atomically(tx => {
    add(edit tx, cell, 1000)
    attempt = Attempts.next()
    meanwhile(rival => rival.write(cell, attempt))
    tx.retry_unless(attempt != 2)
  })

  expect session.counts == Counts { conflicts: 2, retries: 1, exclusive_turns: 1 }
}

test "a turn that ends in a retry starts the count again" with Attempts = AttemptCount {} {
  cell = Cell.new(0)
  var session = Session.new(1)
  _ = tasks.all(
    () => session.atomically(tx => {
      value = tx.read(cell)
      tx.write(cell, 100)
      if Attempts.next() == 1 {
        meanwhile(rival => rival.write(cell, 1))
      } else {
        tx.retry_unless(value == 2)
      }
    }),
    () => {
      _ = tasks.sleep(1s)
      atomically(tx => tx.write(cell, 2))
    },
  )

  expect session.counts == Counts { conflicts: 1, retries: 1, exclusive_turns: 1 }
}

test "a long block needs no turn for changes that are earlier, elsewhere or few" {
  (row, other) = (Cells.grouped(3000, each(1, usual_group_size)), Cell.new(0))
  var session = Session.new()
  for value in 1..=2 {
    atomically(tx => for i in 0..row.size { tx.write(row.at(i), value) })
    session.atomically(
      tx => for i in 0..row.size {
        if i % 10 == 0 { meanwhile(rival => rival.write(other, i)) }
        if i % 300 == 0 { meanwhile(rival => rival.write(row.at(i + 100), 0)) }
        add(edit tx, row.at(i), 5)
      }
    )
  }

  expect session.counts == Counts {}
}

test "a long block that doesn't grow gets its turn after the set number of conflicts" {
  row = Cells.filled(2000, 0)
  var session = Session.new(5)
  session.atomically(tx => {
    for i in 0..row.size { add(edit tx, row.at(i), 1) }
    meanwhile(rival => add(edit rival, row.at(0), 1))
  })

  expect session.counts == Counts { conflicts: 5, exclusive_turns: 1 }
}

// The ways in which a block can go through all of a structure's items.
type Chase = pop_linked | pop_bounded | pop_counted | scan | scan_ahead

// Just one of these has items. In the row they're the cells that hold 1.
data Chased { chase: Chase, linked: LinkedQueue, bounded: Queue, row: Cells, added: Cell }

const max_chased = 12_000

fn Chased.new(chase: Chase) -> Chased {
  Chased {
    chase,
    linked: atomically(tx => LinkedQueue.new(edit tx)),
    bounded: Queue.new(max_chased),
    row: Cells.filled(max_chased, 0),
    added: Cell.new(0),
  }
}

fn Chased.add_item(self, edit tx: Tx) {
  position = tx.read(@added)
  if position + 1 == max_chased { panic("the block should have finished by now") }
  tx.write(@added, position + 1)
  match @chase {
    :pop_linked | :pop_counted => @linked.push(edit tx, 1)
    :pop_bounded => @bounded.push(edit tx, 1)
    :scan | :scan_ahead => tx.write(@row.at(position), 1)
  }
}

// Takes the items, and counts them. After each, another transaction tries to add `rate` more.
fn Chased.go_through(self, edit tx: Tx, rate: Int) -> Int {
  size = if @chase == :pop_counted { @linked.size(edit tx) } else { 0 }
  var count = 0
  while match @chase {
    :pop_linked => tx.maybe(inner => @linked.pop(edit inner)) == 1
    :pop_bounded => tx.maybe(inner => @bounded.pop(edit inner)) == 1
    :pop_counted => count < size and @linked.pop(edit tx) == 1
    :scan => tx.read(@row.at(count)) == 1
    :scan_ahead => tx.read_ahead(@row.at(count), 3) == 1
  } {
    if @chase is :scan | :scan_ahead { tx.write(@row.at(count), 2) }
    count += 1
    meanwhile(other => for _ in 0..rate { @add_item(edit other) })
  }

  count
}

test "a block finishes with every item, though others add them as fast as it reads or faster" {
  set_time_limit(120s)
  (chased, backlog, rate) = (Chased.new(each(Chase.all)), each(1, 300), each(1, 2))
  atomically(tx => for _ in 0..backlog { chased.add_item(edit tx) })
  var session = Session.new(each(1, default_max_conflicts, 1_000_000))
  expect session.atomically(tx => chased.go_through(edit tx, rate)) == value_of(chased.added)
  expect session.counts.exclusive_turns <= 1
}

test "a block that others keep ahead of gives up at its deadline" {
  chased = Chased.new(each(Chase.all))
  atomically(tx => for _ in 0..300 { chased.add_item(edit tx) })
  expect tasks.limit_waits(1s, () => atomically(tx => {
    sim.block_core(2s)
    chased.go_through(edit tx, 1)
  })) fails :timed_out
}
