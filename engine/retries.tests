// Puts blocks to sleep on cells, and wakes them. Those that wait for the count of records are in
// tests/record_count.tests.

import cores
import ../stm { Cell, Cells, Counts, Memory, Session, atomically, default_max_conflicts, meanwhile }
import ../test/common { add }
import ../tests/fixtures { take_one, value_of, values_of }

with Memory = stm.new_memory()

test "a retry sleeps until a cell that it read has a new value" {
  row = Cells.filled(3, 0)
  (tokens, neighbor, marker) = (row.at(0), row.at(1), row.at(2))
  var session = Session.new(each(0, default_max_conflicts))
  _ = tasks.all(
    () => session.atomically(tx => {
      tx.write(marker, 1)
      take_one(edit tx, tokens)
    }),
    () => for (cell, value) in [(neighbor, 5), (tokens, 0), (tokens, -1), (tokens, 3)] {
      _ = tasks.sleep(1s)
      expect value_of(marker) == 0
      atomically(tx => tx.write(cell, value))
    },
  )

  // It ran at the start, at -1 and at 3.
  expect session.counts.retries == 2 and values_of(row) == [2, 5, 1]
}

test "a change just before the sleep isn't missed" {
  tokens = Cell.new(0)
  atomically(tx => {
    if tx.read(tokens) == 0 {
      meanwhile(rival => rival.write(tokens, 1))
      tx.retry()
    }
  })

  expect value_of(tokens) == 1
}

test "a sleeper gives up at its deadline, and writes nothing" {
  (tokens, marker) = (Cell.new(0), Cell.new(0))
  has_read = each(false, true)
  expect tasks.limit_waits(1h, () => atomically(tx => {
    tx.write(marker, 1)
    if has_read { take_one(edit tx, tokens) } else { tx.retry() }
  })) fails :timed_out

  expect value_of(marker) == 0
  expect Memory.unwatch.calls.size == Int(has_read)
}

test "catching a retry doesn't commit the attempt" {
  marker = Cell.new(0)
  expect tasks.limit_waits(1s, () => atomically(tx => {
    tx.retry_unless(false) catch _ {}
    tx.write(marker, 1)
  })) fails :timed_out

  expect value_of(marker) == 0
}

test "each token goes to one sleeper, and no wake-up is lost" {
  (tokens, made) = (Cell.new(0), Cell.new(0))
  max_conflicts = each(0, 1, default_max_conflicts)
  simulate(only: [], () => cores.each(4, core => {
    var session = Session.new(max_conflicts)
    session.atomically(tx => {
      if core < 2 { return take_one(edit tx, tokens) }
      add(edit tx, tokens, 1)
      if core == 2 { add(edit tx, made, 1) }  // This commit has two stripes, and the other has one.
    })
  }))

  expect value_of(tokens) == 0 and value_of(made) == 1
}

test "a session that has slept often, and so lingers, still wakes for each change" {
  tokens = Cell.new(0)
  var session = Session.new()
  _ = tasks.all(
    () => for _ in 0..30 { session.atomically(tx => take_one(edit tx, tokens)) },
    () => for _ in 0..30 {
      _ = tasks.sleep(1s)
      atomically(tx => add(edit tx, tokens, 1))
    },
  )

  expect session.counts == Counts { retries: 30 }
}
