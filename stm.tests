import cores
import sim
import tasks
import ./bounded_queue { Queue }
import ./linked_queue { LinkedQueue }
import ./test/common { add, total, write_all }
import ./tests/fixtures {
  AttemptCount, Attempts, Refused, gaps, lap, make_record, take_one, value_of, values_of,
}

// Each test gets a new memory.
with Memory = new_memory()

// Makes one attempt at once, as another core might in the middle of a block. Like that core's, it
// takes no effect during an exclusive turn. It's here because it needs a session's private steps.
pub fn meanwhile(block: fn(edit Tx) fails Abort) {
  var other = Session.new()
  if other.tx.run_and_commit(block, has_turn: false) is :shut_out(_) and turns.open_if_stopped() {
    _ = other.tx.commit_now()
  }

  other.tx.records.end_attempt()
}

// Returns a record whose transaction has yet to commit.
pub fn begin_making() -> Record {
  var tx = Tx {}
  tx.make([0])
}

pub fn finish_making(edit tx: Tx, record: Record) {
  tx.check_memory(record.header())
  tx.writes.put(record.number, record.size)
}

pub fn logged_reads(session: Session) -> Size { session.tx.reads.size() }

test "a transaction reads its own writes, and commits them" (first: Int, second: Int) {
  row = Cells.filled(lap + 1, 7)
  gap = each(gaps)
  seen = atomically(tx => {
    before = tx.read(row.at(0))
    tx.write(row.at(0), first)
    tx.write(row.at(gap), second)
    [before, tx.read(row.at(0)), tx.read(row.at(gap))]
  })

  expect seen == [7, first, second]
  for i, value in values_of(row) {
    expect value == if i == 0 { first } else if i == gap { second } else { 7 }
  }
}

test "a block that fails writes nothing, and its session goes on working" {
  cell = Cell.new(1)
  var session = Session.new()
  expect session.atomically(tx => {
    tx.write(cell, 2)
    if tx.read(cell) == 2 { fail Refused {} }
  }) fails Refused {}

  expect session.atomically(tx => tx.read(cell)) == 1
}

test "a cell from another memory is refused" {
  strangers = with Memory = new_memory() { Cells.of([1]) }
  (stranger, own) = (strangers.at(0), Cell.new(2))
  misuse = each(0..6)
  sim.allow_panics(1)
  expect tasks.isolated(() => atomically(tx => match misuse {
    0 => _ = tx.read(stranger)
    1 => tx.write(stranger, 3)
    2 => _ = tx.read_ahead(stranger, 1)
    3 => _ = tx.follow(own, strangers, 1)
    4 => {
      tx.write(own, 3)  // The two cells have the same address.
      _ = tx.read_ahead(stranger, 1)
    }
    else => {
      tx.write(own, 3)
      tx.write(stranger, 3)
    }
  })) fails tasks.StopReport { .. }

  expect value_of(own) == 2
}

test "a session can't be used with a second memory" {
  misuse = each(0..3)
  sim.allow_panics(1)
  expect tasks.isolated(() => {
    var session = Session.new()
    with Memory = new_memory() {
      cell = Cell.new(1)
      expect session.atomically(tx => tx.read(cell)) == 1
    }

    with Memory = new_memory() {
      own = Cell.new(2)
      session.atomically(tx => match misuse {
        0 => tx.write(own, 3)
        1 => _ = tx.record_count()
        else => _ = tx.make([3])
      })
    }
  }) fails tasks.StopReport { .. }
}

test "a position outside a row panics, and its block writes nothing" {
  (size, position) = each((3, -1), (3, 3), (0, 0), (3, 2))
  (row, marker) = (Cells.filled(size, 7), Cell.new(0))
  if position != 2 { sim.allow_panics(1) }
  seen = tasks.isolated(() => atomically(tx => {
    tx.write(marker, 1)
    some(tx.read(row.at(position)))
  })) catch tasks.StopReport { .. } {
    none
  }

  expect (seen, value_of(marker)) == if position == 2 { (some(7), 1) } else { (none, 0) }
}

test "a transaction that always conflicts gets its turn after the set number" {
  (cell, out) = (Cell.new(0), Cell.new(0))
  max_conflicts = each(0, 1, 5)
  var session = Session.new(max_conflicts)
  session.atomically(tx => {
    value = tx.read(cell)
    meanwhile(rival => rival.write(cell, value + 1))
    tx.write(out, value)
  })

  expect session.counts.conflicts == max_conflicts and session.counts.exclusive_turns == 1
  expect value_of(out) == max_conflicts and value_of(cell) == max_conflicts
}

test "without a session, the turn comes after 16 conflicts" with Attempts = AttemptCount {} {
  cell = Cell.new(0)
  expect 17 == atomically(tx => {
    add(edit tx, cell, 1000)
    attempt = Attempts.next()
    meanwhile(rival => rival.write(cell, attempt))
    attempt
  })
}

test "a turn ends however its block does" {
  cell = Cell.new(0)
  should_panic = each(false, true)
  if should_panic { sim.allow_panics(1) }
  tasks.isolated(() => {
    var session = Session.new(0)
    session.atomically(tx => {
      tx.write(cell, 100)
      if should_panic { panic("the block has a bug") }
      fail Refused {}
    })
  }) catch _ {}

  meanwhile(rival => add(edit rival, cell, 1))
  var session = Session.new(0)
  session.atomically(tx => add(edit tx, cell, 1))
  expect value_of(cell) == 2
}

test "a commit that meets a turn waits for it, or gives up at its deadline" {
  cell = Cell.new(0)
  _ = tasks.all(
    () => turns.with_turn(() => {
      _ = tasks.sleep(10s)
      expect value_of(cell) == 0
    }),
    () => {
      _ = tasks.sleep(1s)
      expect tasks.limit_waits(1s, () => atomically(tx => add(edit tx, cell, 100))) fails :timed_out
      var session = Session.new()
      session.atomically(tx => add(edit tx, cell, 1))
      expect session.counts == Counts {}
    },
  )

  expect value_of(cell) == 1
}

test "turns and ordinary commits on several cores lose no update" {
  (a, b) = (Cell.new(0), Cell.new(0))
  simulate(only: [], () => cores.each(3, max_conflicts => {
    var session = Session.new(max_conflicts)
    for _ in 0..2 {
      conflicts_before = session.counts.conflicts
      session.atomically(tx => {
        add(edit tx, a, 1)
        add(edit tx, b, 1)
      })

      expect session.counts.conflicts - conflicts_before <= max_conflicts
    }
  }))

  expect value_of(a) == 6 and value_of(b) == 6
}

test "conflicts count toward a turn across retries" with Attempts = AttemptCount {} {
  cell = Cell.new(0)
  var session = Session.new(2)
  session.atomically(tx => {
    add(edit tx, cell, 1000)
    attempt = Attempts.next()
    meanwhile(rival => rival.write(cell, attempt))
    tx.retry_unless(attempt != 2)
  })

  expect session.counts == Counts { conflicts: 2, retries: 1, exclusive_turns: 1 }
}

test "a canceled task starts no transaction, unless it's cleaning up" {
  cell = Cell.new(0)
  tasks.limit_waits(1s, () => {
    _ = tasks.sleep(2s)
    expect atomically(tx => add(edit tx, cell, 100)) fails :timed_out
    as_cleanup(() => atomically(tx => add(edit tx, cell, 1)))
  })

  expect value_of(cell) == 1
}

test "a turn that ends in a retry starts the count again" with Attempts = AttemptCount {} {
  cell = Cell.new(0)
  var session = Session.new(1)
  _ = tasks.all(
    () => session.atomically(tx => {
      value = tx.read(cell)
      tx.write(cell, 100)
      if Attempts.next() == 1 {
        meanwhile(rival => rival.write(cell, 1))
      } else {
        tx.retry_unless(value == 2)
      }
    }),
    () => {
      _ = tasks.sleep(1s)
      atomically(tx => tx.write(cell, 2))
    },
  )

  expect session.counts == Counts { conflicts: 1, retries: 1, exclusive_turns: 1 }
}

test "a session offers its core after a few small transactions, or one large one" {
  row = Cells.filled(400, 0)
  var session = Session.new()
  size = each(0, 1, row.size)
  var count = 0
  while count == 0 or not session.is_yield_due() {
    session.atomically(tx => for i in 0..size { _ = tx.read(row.at(i)) })
    count += 1
  }

  expect count == max(max_between_yields - size, 1)
}

test "a session notices its deadline before every transaction" {
  cell = Cell.new(0)
  var session = Session.new()
  tasks.limit_waits(1s, () => {
    session.atomically(tx => add(edit tx, cell, 1))
    _ = tasks.sleep(2s)
    expect session.atomically(tx => add(edit tx, cell, 100)) fails :timed_out
  })

  expect value_of(cell) == 1
}

// The ways in which a block can go through all of a structure's items.
type Chase = pop_linked | pop_bounded | pop_counted | scan | scan_ahead

// Just one of these has items. In the row they're the cells that hold 1.
data Chased { chase: Chase, linked: LinkedQueue, bounded: Queue, row: Cells, added: Cell }

const max_chased = 12_000

fn Chased.new(chase: Chase) -> Chased {
  Chased {
    chase,
    linked: atomically(tx => LinkedQueue.new(edit tx)),
    bounded: Queue.new(max_chased),
    row: Cells.filled(max_chased, 0),
    added: Cell.new(0),
  }
}

fn Chased.add_item(self, edit tx: Tx) {
  position = tx.read(@added)
  if position + 1 == max_chased { panic("the block should have finished by now") }
  tx.write(@added, position + 1)
  match @chase {
    :pop_linked | :pop_counted => @linked.push(edit tx, 1)
    :pop_bounded => @bounded.push(edit tx, 1)
    :scan | :scan_ahead => tx.write(@row.at(position), 1)
  }
}

// Takes the items, and counts them. After each, another transaction tries to add `rate` more.
fn Chased.go_through(self, edit tx: Tx, rate: Int) -> Int {
  size = if @chase == :pop_counted { @linked.size(edit tx) } else { 0 }
  var count = 0
  while match @chase {
    :pop_linked => tx.maybe(inner => @linked.pop(edit inner)) == 1
    :pop_bounded => tx.maybe(inner => @bounded.pop(edit inner)) == 1
    :pop_counted => count < size and @linked.pop(edit tx) == 1
    :scan => tx.read(@row.at(count)) == 1
    :scan_ahead => tx.read_ahead(@row.at(count), 3) == 1
  } {
    if @chase is :scan | :scan_ahead { tx.write(@row.at(count), 2) }
    count += 1
    meanwhile(other => for _ in 0..rate { @add_item(edit other) })
  }

  count
}

test "a block finishes with every item, though others add them as fast as it reads or faster" {
  set_time_limit(120s)
  (chased, backlog, rate) = (Chased.new(each(Chase.all)), each(1, 300), each(1, 2))
  atomically(tx => for _ in 0..backlog { chased.add_item(edit tx) })
  var session = Session.new(each(1, default_max_conflicts, 1_000_000))
  expect session.atomically(tx => chased.go_through(edit tx, rate)) == value_of(chased.added)
  expect session.counts.exclusive_turns <= 1
}

test "a block that others keep ahead of gives up at its deadline" {
  chased = Chased.new(each(Chase.all))
  atomically(tx => for _ in 0..300 { chased.add_item(edit tx) })
  expect tasks.limit_waits(1s, () => atomically(tx => {
    sim.block_core(2s)
    chased.go_through(edit tx, 1)
  })) fails :timed_out
}

test "a long block needs no turn for changes that are earlier, elsewhere or few" {
  (row, other) = (Cells.grouped(3000, each(1, usual_group_size)), Cell.new(0))
  var session = Session.new()
  for value in 1..=2 {
    atomically(tx => for i in 0..row.size { tx.write(row.at(i), value) })
    session.atomically(
      tx => for i in 0..row.size {
        if i % 10 == 0 { meanwhile(rival => rival.write(other, i)) }
        if i % 300 == 0 { meanwhile(rival => rival.write(row.at(i + 100), 0)) }
        add(edit tx, row.at(i), 5)
      }
    )
  }

  expect session.counts == Counts {}
}

test "a long block that doesn't grow gets its turn after the set number of conflicts" {
  row = Cells.filled(2000, 0)
  var session = Session.new(5)
  session.atomically(tx => {
    for i in 0..row.size { add(edit tx, row.at(i), 1) }
    meanwhile(rival => add(edit rival, row.at(0), 1))
  })

  expect session.counts == Counts { conflicts: 5, exclusive_turns: 1 }
}
