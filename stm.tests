// Tests one task's own transactions: writes, failures, misuse and cancels. The `pub` helpers serve
// other test files, and are here because they need this module's private names.

import sim
import tasks
import ./test/common { add }
import ./tests/fixtures { Refused, gaps, lap, value_of, values_of }

// Each test gets a new memory.
with Memory = new_memory()

// Makes one attempt at once, as another core might in the middle of a block. Like that core's, it
// takes no effect during an exclusive turn.
pub fn meanwhile(block: fn(edit Tx) fails Abort) {
  var other = Session.new()
  if other.tx.run_and_commit(block) is :shut_out(_) and turns.open_if_stopped() {
    _ = other.tx.commit_now()
  }

  other.tx.records.end_attempt()
}

// Returns a record whose transaction has yet to commit.
pub fn begin_making() -> Record {
  var tx = Tx {}
  tx.make([0])
}

pub fn finish_making(edit tx: Tx, record: Record) {
  tx.check_memory(record.header())
  tx.writes.put(record.number, record.size)
}

pub fn logged_reads(session: Session) -> Size { session.tx.reads.size() }

test "a transaction reads its own writes, and commits them" (first: Int, second: Int) {
  row = Cells.filled(lap + 1, 7)
  gap = each(gaps)
  seen = atomically(tx => {
    before = tx.read(row.at(0))
    tx.write(row.at(0), first)
    tx.write(row.at(gap), second)
    [before, tx.read(row.at(0)), tx.read(row.at(gap))]
  })

  expect seen == [7, first, second]
  for i, value in values_of(row) {
    expect value == if i == 0 { first } else if i == gap { second } else { 7 }
  }
}

test "a block that fails writes nothing, and its session goes on working" {
  cell = Cell.new(1)
  var session = Session.new()
  expect session.atomically(tx => {
    tx.write(cell, 2)
    if tx.read(cell) == 2 { fail Refused {} }
  }) fails Refused {}

  expect session.atomically(tx => tx.read(cell)) == 1
}

test "a cell from another memory is refused" {
  strangers = with Memory = new_memory() { Cells.of([1]) }
  (stranger, own) = (strangers.at(0), Cell.new(2))
  misuse = each(0..6)
  sim.allow_panics(1)
  expect tasks.isolated(() => atomically(tx => match misuse {
    0 => _ = tx.read(stranger)
    1 => tx.write(stranger, 3)
    2 => _ = tx.read_ahead(stranger, 1)
    3 => _ = tx.follow(own, strangers, 1)
    4 => {
      tx.write(own, 3)  // The two cells have the same address.
      _ = tx.read_ahead(stranger, 1)
    }
    else => {
      tx.write(own, 3)
      tx.write(stranger, 3)
    }
  })) fails tasks.StopReport { .. }

  expect value_of(own) == 2
}

test "a session can't be used with a second memory" {
  misuse = each(0..3)
  sim.allow_panics(1)
  expect tasks.isolated(() => {
    var session = Session.new()
    with Memory = new_memory() {
      cell = Cell.new(1)
      expect session.atomically(tx => tx.read(cell)) == 1
    }

    with Memory = new_memory() {
      own = Cell.new(2)
      session.atomically(tx => match misuse {
        0 => tx.write(own, 3)
        1 => _ = tx.record_count()
        else => _ = tx.make([3])
      })
    }
  }) fails tasks.StopReport { .. }
}

test "a position outside a row panics, and its block writes nothing" {
  (size, position) = each((3, -1), (3, 3), (0, 0), (3, 2))
  (row, marker) = (Cells.filled(size, 7), Cell.new(0))
  if position != 2 { sim.allow_panics(1) }
  seen = tasks.isolated(() => atomically(tx => {
    tx.write(marker, 1)
    some(tx.read(row.at(position)))
  })) catch tasks.StopReport { .. } {
    none
  }

  expect (seen, value_of(marker)) == if position == 2 { (some(7), 1) } else { (none, 0) }
}

test "a canceled task starts no transaction, unless it's cleaning up" {
  cell = Cell.new(0)
  tasks.limit_waits(1s, () => {
    _ = tasks.sleep(2s)
    expect atomically(tx => add(edit tx, cell, 100)) fails :timed_out
    as_cleanup(() => atomically(tx => add(edit tx, cell, 1)))
  })

  expect value_of(cell) == 1
}

test "a session offers its core after a few small transactions, or one large one" {
  row = Cells.filled(400, 0)
  var session = Session.new()
  size = each(0, 1, row.size)
  var count = 0
  while count == 0 or not session.is_yield_due() {
    session.atomically(tx => for i in 0..size { _ = tx.read(row.at(i)) })
    count += 1
  }

  expect count == max(max_between_yields - size, 1)
}

test "a session notices its deadline before every transaction" {
  cell = Cell.new(0)
  var session = Session.new()
  tasks.limit_waits(1s, () => {
    session.atomically(tx => add(edit tx, cell, 1))
    _ = tasks.sleep(2s)
    expect session.atomically(tx => add(edit tx, cell, 100)) fails :timed_out
  })

  expect value_of(cell) == 1
}
