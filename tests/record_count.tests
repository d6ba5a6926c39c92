// Asks how many records are alive, and waits for that to change.

import cores
import sim
import tasks
import ../bounded_queue { Queue }
import ../linked_queue { LinkedQueue }
import ../sorted_set { SortedSet }
import ../stm { Cell, Cells, Counts, Record, Session, Tx, atomically, meanwhile }
import ./fixtures { AttemptCount, Attempts, Refused, make_record, value_of }

with stm.Memory = stm.new_memory()

fn count() -> Int { atomically(tx => tx.record_count()) }

test "cells that were made outside blocks don't count" {
  expect count() == 0
  (cell, row, queue, set) = (Cell.new(0), Cells.filled(1000, 1), Queue.new(4), SortedSet.new(4))
  atomically(tx => {
    tx.write(cell, 5)
    tx.write(row.at(0), 5)
    queue.push(edit tx, 1)
    _ = set.insert(edit tx, 1)
  })

  expect count() == 0
}

test "each record counts as one, as soon as its block makes it and until it's freed" {
  var session = Session.new(each(0, 16))
  (first, third) = session.atomically(tx => {
    expect tx.record_count() == 0
    records = [1, 4, 65_536].map(size => tx.make(List.filled(size, 7)))
    expect tx.record_count() == 3
    tx.free(records[1])
    expect tx.record_count() == 2
    (records[0], records[2])
  })

  expect 2 == session.atomically(tx => {
    tx.write(first.at(0), 0)
    tx.record_count()
  })

  expect 0 == session.atomically(tx => {
    tx.free(first)
    tx.free(third)
    tx.record_count()
  })

  expect count() == 0 and session.counts.conflicts == 0
}

test "a linked queue counts as one record, and one more for each item" {
  queue = atomically(tx => LinkedQueue.new(edit tx))
  expect count() == 1
  atomically(tx => for item in 0..3 { queue.push(edit tx, item) })
  expect count() == 4
  _ = atomically(tx => queue.pop(edit tx))
  expect count() == 3
  atomically(tx => queue.free(edit tx))
  expect count() == 0
}

test "each memory has its own count" {
  for _ in 0..5 { _ = make_record([1]) }
  with stm.Memory = stm.new_memory() {
    expect count() == 0
    _ = make_record([1])
    expect count() == 1
  }

  expect count() == 5
}

fn make_two_and_free(edit tx: Tx, record: Record) {
  for _ in 0..2 { _ = tx.make([1]) }
  tx.free(record)
  expect tx.record_count() == 2
}

test "an abandoned alternative and a block that fails leave the count as it was" {
  (kept, should_fail) = (make_record([1]), each(false, true))
  var session = Session.new()
  expect session.atomically(tx => {
    _ = tx.maybe(inner => {
      make_two_and_free(edit inner, kept)
      if should_fail { fail Refused {} }
      inner.retry_unless(false)
    }) catch Refused {} {}

    expect tx.record_count() == 1
    make_two_and_free(edit tx, kept)
    fail Refused {}
  }) fails Refused {}

  expect session.atomically(tx => tx.record_count()) == 1
}

test "asking takes the same steps however many records are alive, and none the second time" {
  for _ in 0..each(0, 10, 200) { _ = make_record([1]) }
  (samples, checks) = (stm.Memory.sample.calls.size, stm.Memory.are_current.calls.size)
  atomically(tx => for _ in 0..3 { _ = tx.record_count() })
  expect stm.Memory.sample.calls.size == samples + 64
  expect stm.Memory.are_current.calls.size == checks + 64 and stm.Memory.advance never called
}

test "cores that check the count before they make a record never pass their limit" {
  (max_conflicts, limit) = (each(0, 1, 16), each(1, 2))
  made = simulate(only: [], () => cores.map([0, 1, 2], _ => {
    var session = Session.new(max_conflicts)
    session.atomically(tx => {
      if tx.record_count() >= limit { return 0 }
      tx.make([1]).size
    })
  }))

  expect made.sum() == limit and count() == limit
}

test "a block that asked sleeps until a record is made or freed" {
  (record, cell, change) = (make_record([1]), Cell.new(0), each(-1, 1))
  var session = Session.new(each(0, 16))
  _ = tasks.all(
    () => session.atomically(tx => {
      _ = tx.maybe(inner => inner.retry_unless(inner.record_count() < 0))
      tx.retry_unless(tx.record_count() == 1 + change)
    }),
    () => {
      _ = tasks.sleep(1s)
      atomically(tx => {
        tx.write(cell, 1)
        tx.write(record.at(0), 0)
        tx.free(tx.make([1]))
      })

      _ = tasks.sleep(1s)
      atomically(tx => if change == 1 { _ = tx.make([1]) } else { tx.free(record) })
    },
  )

  expect session.counts.retries == 1
}

test "work that's held back goes on as other cores free their records" {
  max_conflicts = each(0, 1, 16)
  simulate(only: [], () => cores.each(3, _ => {
    var session = Session.new(max_conflicts)
    record = session.atomically(tx => {
      tx.retry_unless(tx.record_count() == 0)
      tx.make([1])
    })

    expect count() == 1
    session.atomically(tx => tx.free(record))
  }))

  expect count() == 0
}

// Makes a record or frees it again after each `gap`, until `length` has passed.
fn churn(length: Duration, gap: Duration) {
  for _ in 0..length / (gap * 2) {
    _ = tasks.sleep(gap)
    record = make_record([1])
    _ = tasks.sleep(gap)
    atomically(tx => tx.free(record))
  }
}

fn wait_for_none(edit session: Session) {
  session.atomically(tx => tx.retry_unless(tx.record_count() == 0))
}

test "a held-back block runs seldom, however often the count changes" {
  set_time_limit(120s)
  sim.set_max_delay(0ms)
  (last, gap) = (make_record([1]), each(500us, 3ms))
  var session = Session.new(each(0, 16))
  _ = tasks.all(
    () => wait_for_none(edit session),
    () => {
      churn(2s, gap)
      atomically(tx => tx.free(last))
    },
  )

  expect session.counts.retries <= 200
}

test "a held-back block is late by at most a tenth of its wait, and 100 ms" {
  set_time_limit(120s)
  sim.set_max_delay(0ms)
  (gap, changes) = (each(30us, 1ms, 20ms, 1m), each(0, 2, 4, 30, 100))
  var session = Session.new()

  // Its next transaction starts afresh.
  for length in [gap * changes, gap * 2] {
    (last, start) = (make_record([1]), Clock.monotonic())
    (woke_at, freed_at) = tasks.all(
      () => {
        wait_for_none(edit session)
        Clock.monotonic()
      },
      () => {
        churn(length, gap)
        _ = tasks.sleep(1us)
        atomically(tx => tx.free(last))
        Clock.monotonic()
      },
    )

    expect woke_at - freed_at <= min((freed_at - start) / 10, 100ms)
  }
}

test "a held-back block also wakes for a cell that its other alternative read" {
  set_time_limit(120s)
  sim.set_max_delay(0ms)
  _ = make_record([1])
  cell = Cell.new(0)
  ((chosen, woke_at), written_at) = tasks.all(
    () => {
      alternative = atomically(
        tx => tx.or_else(
          first => if first.record_count() == 0 { 1 } else { first.retry() },
          second => if second.read(cell) == 1 { 2 } else { second.retry() },
        )
      )

      (alternative, Clock.monotonic())
    },
    () => {
      churn(2s, 1ms)
      atomically(tx => tx.write(cell, 1))
      Clock.monotonic()
    },
  )

  expect chosen == 2 and woke_at - written_at <= 100ms and count() == 1
}

test "a held-back block sleeps once the count stops changing, and gives up on time" {
  sim.set_max_delay(0ms)
  _ = make_record([1])
  (limit, should_cancel) = (each(801ms, 1s, 1601ms, 1h), each(false, true))
  var session = Session.new()
  start = Clock.monotonic()
  _ = tasks.all(
    () => {
      if should_cancel {
        expect tasks.cancel_when(
          () => wait_for_none(edit session),
          () => _ = tasks.sleep(limit),
        ) fails :by_sibling
      } else {
        expect tasks.limit_waits(limit, () => wait_for_none(edit session)) fails :timed_out
      }

      expect Clock.monotonic() - start == limit
    },
    () => churn(1600ms, 400ms),
  )

  expect session.counts.retries <= 1 + min(limit, 1600ms) / 400ms
}

test "a sleeper that didn't ask is never late, however often it wakes in vain" {
  sim.set_max_delay(0ms)
  cell = Cell.new(0)
  var session = Session.new()
  wait_for_none(edit session)
  _ = tasks.all(
    () => session.atomically(tx => tx.retry_unless(tx.read(cell) == 100)),
    () => for value in 1..=100 {
      _ = tasks.sleep(1ms)
      atomically(tx => tx.write(cell, value))
    },
  )

  expect session.counts.retries == 100
}

test "the count is never mixed with older or newer cells" with Attempts = AttemptCount {} {
  (tally, should_ask_first) = (Cell.new(0), each(false, true))
  var session = Session.new()
  session.atomically(tx => {
    first = if should_ask_first { tx.record_count() } else { tx.read(tally) }
    if Attempts.next() == 1 { meanwhile(other => other.write(tally, other.make([1]).size)) }
    second = if should_ask_first { tx.read(tally) } else { tx.record_count() }
    expect first == second
  })

  expect session.counts.conflicts == 1
}

test "only a make or a free conflicts with a block that asked" with Attempts = AttemptCount {} {
  (record, cell, out) = (make_record([1]), Cell.new(0), Cell.new(0))
  change = each(-1, 0, 1)
  var session = Session.new()
  session.atomically(tx => {
    tx.write(out, tx.record_count())
    if Attempts.next() > 1 { return }
    meanwhile(other => {
      other.write(cell, 5)
      other.write(record.at(0), 0)
      if change == -1 { other.free(record) }
      if change == 1 { _ = other.make([1]) }
    })
  })

  expect value_of(out) == 1 + change and session.counts.conflicts == change.abs()
}

test "a block that asks and makes gets its turn, if others keep making records" {
  var session = Session.new(3)
  seen = session.atomically(tx => {
    _ = tx.make([1])
    count = tx.record_count()
    meanwhile(other => _ = other.make([2]))
    count
  })

  expect session.counts == Counts { conflicts: 3, exclusive_turns: 1 }
  expect seen == 4 and count() == 4
}
