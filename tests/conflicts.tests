// Has other transactions change cells while a block runs.

import cores
import ../engine/layout { usual_group_size }
import ../stm { Abort, Cell, Cells, Counts, Session, atomically, default_max_conflicts, meanwhile }
import ../test/common { add, write_all }
import ./fixtures { AttemptCount, Attempts, Refused, gaps, lap, value_of }

with stm.Memory = stm.new_memory()

test "a change between two reads is never seen by halves" with Attempts = AttemptCount {} {
  row = Cells.filled(lap + 1, 0)
  (a, b) = (row.at(0), row.at(each(gaps)))
  other_reads = each(0, 100)
  var session = Session.new()
  seen = session.atomically(tx => {
    first = tx.read(a)
    for i in 0..other_reads { _ = tx.read(row.at(500 + i)) }
    if Attempts.next() == 1 { meanwhile(rival => write_all(edit rival, [a, b], 1)) }
    second = tx.read(b)
    expect first == second
    second
  })

  expect seen == 1 and session.counts.conflicts == 1
}

test "a change to a cell that wasn't read yet is no conflict" {
  (a, b) = (Cell.new(0), Cell.new(0))
  var session = Session.new()
  session.atomically(tx => {
    add(edit tx, a, 1)
    meanwhile(rival => {
      rival.write(a, 0)  // This leaves it as it is.
      rival.write(b, 5)
    })

    add(edit tx, b, 1)
  })

  expect value_of(a) == 1 and value_of(b) == 6 and session.counts.conflicts == 0
}

test "a write that depends on a stale read is redone" with Attempts = AttemptCount {} {
  row = Cells.filled(lap + 1, 0)
  (source, target) = (row.at(0), row.at(each(0, 1, usual_group_size, lap)))
  atomically(tx => {
    tx.write(target, tx.read(source) + 1)
    if Attempts.next() == 1 { meanwhile(rival => rival.write(source, 10)) }
  })

  expect value_of(target) == 11
}

test "catching an Abort doesn't save the attempt" with Attempts = AttemptCount {} {
  (a, b, out) = (Cell.new(0), Cell.new(0), Cell.new(0))
  should_fail = each(false, true)
  atomically(tx => {
    _ = tx.read(a)
    if Attempts.next() == 1 { meanwhile(rival => write_all(edit rival, [a, b], 1)) }
    value = tx.read(b) catch _ { -1 }
    if value == -1 and should_fail { fail Refused {} }
    tx.write(out, value)
  })

  expect value_of(out) == 1
}

test "nothing revives an attempt whose conflict was caught" with Attempts = AttemptCount {} {
  (a, b) = (Cell.new(0), Cell.new(0))
  var session = Session.new()
  session.atomically(tx => {
    _ = tx.read(a)
    if Attempts.next() > 1 { return }
    meanwhile(rival => write_all(edit rival, [a, b], 1))
    expect tx.read(b) fails Abort {}
    expect tx.read(b) fails Abort {}
    tx.write(b, 2)
    expect tx.read_ahead(b, 1) fails Abort {}
    expect tx.maybe(_ => panic("an alternative ran in a dead attempt")) fails Abort {}
    tx.retry()
  })

  expect session.counts == Counts { conflicts: 1 }
}

test "cores lose no transfer, and every attempt sees the right total" {
  row = Cells.filled(3 * usual_group_size, 10)
  accounts = [0, 1, usual_group_size, 2 * usual_group_size].map(i => row.at(i))
  max_conflicts = each(1, default_max_conflicts)
  simulate(only: [], () => cores.each(3, core => {
    var session = Session.new(max_conflicts)
    for step in 0..2 {
      session.atomically(tx => {
        add(edit tx, accounts[core + step], -(core + 1))
        add(edit tx, accounts[(core + step + 1) % 4], core + 1)
      })

      session.atomically(tx => {
        balances = accounts.map(cell => tx.read(cell))
        expect balances.sum() == 40
      })
    }
  }))

  expect accounts.map(value_of) == [12, 8, 8, 12]
}

test "two cores can't each act on a cell that the other changes" {
  row = Cells.filled(lap + 1, 1)
  on_duty = [row.at(0), row.at(each(gaps))]
  simulate(only: [], () => cores.each(2, core => atomically(tx => {
    if tx.read(on_duty[1 - core]) == 1 { tx.write(on_duty[core], 0) }
  })))

  expect on_duty.map(value_of).sum() == 1
}
