// Fetches cells before a block reads them, in scans and by `read_ahead` and `follow`.

import tasks
import ../engine/layout { usual_group_size }
import ../stm { Cell, Cells, Counts, Memory, Session, atomically, logged_reads, meanwhile }
import ../test/common { total, write_all }
import ./fixtures { AttemptCount, Attempts, value_of, values_of }

with Memory = stm.new_memory()

test "cells that were fetched ahead are never mixed with newer ones"
    with Attempts = AttemptCount {} {
  (row, other) = (Cells.filled(2, 0), Cell.new(0))
  should_follow = each(false, true)
  var session = Session.new()
  session.atomically(tx => {
    _ = if should_follow { tx.follow(row.at(0), row, 2) } else { tx.read_ahead(row.at(0), 1) }
    if Attempts.next() == 1 {
      meanwhile(rival => write_all(edit rival, [row.at(1), other], 1))
    }

    expect tx.read(other) == 1 and tx.read(row.at(1)) == 1
  })

  expect session.counts.conflicts == 0
}

test "cells that are fetched ahead are never newer than the snapshot"
    with Attempts = AttemptCount {} {
  (row, other) = (Cells.filled(2, 0), Cell.new(0))
  atomically(tx => {
    before = tx.read(other)
    if Attempts.next() == 1 {
      meanwhile(rival => write_all(edit rival, [row.at(1), other], 1))
    }

    _ = tx.read_ahead(row.at(0), 1)
    expect tx.read(row.at(1)) == before
  })
}

test "a cell that was only fetched ahead causes no conflict" {
  row = Cells.filled(2, 0)
  var session = Session.new()
  session.atomically(tx => {
    tx.write(row.at(0), tx.read_ahead(row.at(0), 1) + 1)
    meanwhile(rival => rival.write(row.at(1), 5))
  })

  expect session.counts.conflicts == 0 and values_of(row) == [1, 5]
}

test "a link may hold any number" (value: Int, count: Size) {
  (link, row) = (Cell.new(value), Cells.of([7, 8, 9]))
  expect atomically(tx => (tx.follow(link, row, count), tx.read(row.at(1)))) == (value, 8)
}

test "a scan takes about one step for each group" {
  row = Cells.filled(100 * usual_group_size, 3)
  expect values_of(row).sum() == 3 * row.size
  expect Memory.sample.calls.size + Memory.sample_ahead.calls.size <= 110
}

// These are in the part of a scan that's logged in full, and in those that are kept in short.
const scanned_positions = [0, 8, 9, 16, 31, 39]

test "a change to any scanned cell is a conflict" with Attempts = AttemptCount {} {
  (row, other, out) = (Cells.filled(40, 0), Cell.new(0), Cell.new(0))
  position = each(scanned_positions)
  should_read_on = each(false, true)
  atomically(tx => {
    sum = total(edit tx, row)
    if Attempts.next() == 1 {
      meanwhile(rival => write_all(edit rival, [row.at(position), other], 1))
    }

    seen = if should_read_on { tx.read(other) } else { sum }
    expect seen == sum
    tx.write(out, sum)
  })

  expect value_of(out) == 1
}

test "a change to any scanned cell wakes a sleeper" with Attempts = AttemptCount {} {
  row = Cells.filled(40, 0)
  cell = row.at(each(scanned_positions))
  is_before_sleep = each(false, true)
  var session = Session.new()
  _ = tasks.all(
    () => session.atomically(tx => {
      sum = total(edit tx, row)
      if Attempts.next() == 1 and is_before_sleep { meanwhile(rival => rival.write(cell, 1)) }
      tx.retry_unless(sum == 1)
    }),
    () => if not is_before_sleep {
      _ = tasks.sleep(1s)
      atomically(tx => tx.write(cell, 1))
    },
  )

  expect session.counts == Counts { retries: 1 }
}

test "a scan that only reads logs a few bytes for each cell" {
  row = Cells.filled(1600, 3)
  var session = Session.new()
  expect session.atomically(tx => total(edit tx, row)) == 4800
  expect logged_reads(session) <= 110
}
