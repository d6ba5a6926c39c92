import cores
import sim
import tasks
import ../stm {
  Cell, Counts, Record, Session, Tx, atomically, begin_making, default_max_conflicts, finish_making,
  meanwhile,
}
import ../tests/fixtures { AttemptCount, Attempts, lap, make_record, values_of }
import ./helpers { own_caller, stored_records }
import ./stripe { Owner, Write }
import ./turns

with Memory = stm.new_memory()

data Refused { record: Record }

fn values_in(edit tx: Tx, number: Int) -> List<Int>? {
  record = try tx.look_up(number)
  List.filled_by(record.size, i => tx.read(record.at(i)))
}

fn record_values(number: Int) -> List<Int>? { atomically(tx => values_in(edit tx, number)) }

fn never_committed() -> Record {
  atomically(tx => fail Refused { record: tx.make([1]) }) catch Refused { record } { record }
}

test "a record is made, found by its number and freed" {
  link = Cell.new(0)
  var session = Session.new(each(0, 16))
  session.atomically(tx => {
    record = tx.make([5, 6, 7])
    tx.write(record.at(1), tx.read(record.at(1)) + 10)
    tx.write(link, record.number)
  })

  session.atomically(tx => {
    number = tx.read(link)
    expect number > 0 and values_in(edit tx, number) == [5, 16, 7]
    tx.free(tx.look_up(number) else panic("it's alive"))
    expect [number, 0, -1].all(other => tx.look_up(other) is none)
  })

  expect atomically(tx => tx.look_up(tx.read(link))) is none
}

test "a record has from 1 to 65,536 cells" {
  values = List.filled_by(each(0, 1, 15, 16, 65_536, 65_537), i => i - 3)
  if 1 <= values.size <= 65_536 {
    expect record_values(make_record(values).number) == values
  } else {
    sim.allow_panics(1)
    expect tasks.isolated(() => make_record(values)) fails tasks.StopReport { .. }
  }
}

test "no other integer finds a record" (number: Int) {
  record = make_record([3, 3, 3])
  expect number == record.number or record_values(number) is none
  for gap in 1..=8 {
    expect record_values(record.number + gap) is none and record_values(record.number - gap) is none
  }
}

test "an abandoned alternative and a block that fails have made and freed nothing" {
  (link, kept) = (Cell.new(0), make_record([5]))
  expect 5 == atomically(
    tx => tx.or_else(
      first => {
        first.write(link, first.make([1]).number)
        first.free(kept)
        first.retry()
      },
      second => second.read(kept.at(0)),
    )
  )

  expect record_values(kept.number) == [5] and atomically(tx => tx.read(link)) == 0
  lost = never_committed()
  expect record_values(lost.number) is none
  for _ in 0..1100 { _ = make_record([1]) }
  expect record_values(lost.number) is none
}

type Death = freed | freed_by_block | made_and_freed | never_committed | abandoned

type Misuse =
  | read
  | read_ahead
  | follow
  | write
  | write_and_read
  | write_and_retry
  | write_and_fail
  | abandoned_write
  | free

fn misuse(edit tx: Tx, record: Record, kind: Misuse) {
  cell = record.at(0)
  if kind is :write | :write_and_read | :write_and_retry | :write_and_fail { tx.write(cell, 4) }
  match kind {
    :read | :write_and_read => _ = tx.read(cell)
    :read_ahead => _ = tx.read_ahead(cell, 1)
    :follow => _ = tx.follow(cell, record.cells(), 1)
    :write => {}
    :write_and_retry => tx.retry()
    :write_and_fail => fail Refused { record }
    :abandoned_write => _ = tx.maybe(inner => {
      inner.write(cell, 4)
      inner.retry_unless(false)
    })
    :free => tx.free(record)
  }
}

test "any use of a record that's gone panics, and writes nothing" {
  (marker, living, freed, lost) =
    (Cell.new(0), make_record([1]), make_record([1]), never_committed())
  atomically(tx => tx.free(freed))
  (death, kind, max_conflicts) = (each(Death.all), each(Misuse.all), each(0, 16))
  sim.allow_panics(1)
  expect tasks.isolated(() => {
    var session = Session.new(max_conflicts)
    session.atomically(tx => {
      tx.write(marker, 1)
      record = match death {
        :freed => freed
        :freed_by_block => living
        :made_and_freed => tx.make([1])
        :never_committed => lost
        :abandoned => tx.or_else(
          first => fail Refused { record: first.make([1]) },
          _ => living,
        ) catch Refused { record } {
          record
        }
      }

      if death is :freed_by_block | :made_and_freed { tx.free(record) }
      misuse(edit tx, record, kind)
    })
  }) fails tasks.StopReport { .. }

  expect atomically(tx => tx.read(marker)) == 0 and record_values(living.number) == [1]
}

test "a session that has seen a record alive doesn't take that for granted later" {
  record = make_record([1])
  kind = each(Misuse.read, Misuse.write)
  sim.allow_panics(1)
  expect tasks.isolated(() => {
    var session = Session.new()
    session.atomically(tx => tx.free(record))
    session.atomically(tx => misuse(edit tx, record, kind))
  }) fails tasks.StopReport { .. }
}

test "a record can be written with no read, and then freed in the same block" {
  (kept, freed) = (make_record([1, 2]), make_record([3]))
  atomically(tx => {
    tx.write(kept.at(1), 8)
    tx.write(freed.at(0), 9)
    tx.free(freed)
    tx.free(tx.make([4]))
  })

  expect record_values(kept.number) == [1, 8] and record_values(freed.number) is none
}

test "a record from another memory is refused" {
  stranger = with Memory = stm.new_memory() { make_record([1]) }
  own = make_record([2])
  kind = each(Misuse.read, Misuse.write, Misuse.free)
  sim.allow_panics(1)
  expect tasks.isolated(
    () => atomically(tx => misuse(edit tx, stranger, kind))
  ) fails tasks.StopReport { .. }
  expect own.number == stranger.number and record_values(own.number) == [2]
}

test "freeing a record wakes a sleeper that looked it up" {
  record = make_record([0])
  (should_read, delay) = (each(false, true), each(0s, 1s))
  simulate(only: [], () => cores.each(2, core => {
    if core == 1 {
      _ = tasks.sleep(delay)
      return atomically(tx => tx.free(record))
    }

    expect -1 == atomically(tx => {
      found = tx.look_up(record.number) else return -1
      tx.retry_unless(should_read and tx.read(found.at(0)) != 0)
      0
    })
  }))
}

test "freeing a record wakes a sleeper that only read a cell, which then panics" {
  record = make_record([0, 0])
  sim.allow_panics(1)
  _ = tasks.all(
    () => {
      expect tasks.isolated(
        () => atomically(tx => tx.retry_unless(tx.read(record.at(1)) != 0))
      ) fails tasks.StopReport { .. }
    },
    () => {
      _ = tasks.sleep(1s)
      atomically(tx => tx.free(record))
    },
  )
}

test "a turn doesn't conflict if a record that it didn't find is discarded meanwhile" {
  key = tasks.Notify.new()
  (header, out) = (Memory.add_record(0, key, 1).0, Cell.new(0))
  var session = Session.new(0)
  session.atomically(tx => {
    tx.write(out, Int(tx.look_up(header) is none))
    Memory.let_go(0, key)
  })

  expect atomically(tx => tx.read(out)) == 1
}

test "a long block gets a turn, if each of its lookups would check all of its reads" {
  (freed, row) = (make_record([1]), stm.Cells.grouped(each(10, 1024), 1))
  atomically(tx => tx.free(freed))
  var session = Session.new(1)
  session.atomically(tx => {
    for i in 0..row.size { _ = tx.read(row.at(i)) }
    for _ in 0..100 {
      _ = Memory.advance(stripe_of(freed.number))
      _ = tx.look_up(freed.number)
    }
  })

  expect session.counts.exclusive_turns == Int(row.size == 1024)
  expect Memory.are_current.calls.size <= 10_000
}

test "of the cores that race to free a record, just one does" {
  numbers = [make_record([1]).number, make_record([0, 0]).number]
  max_conflicts = each(0, 1, 16)
  counts = simulate(only: [], () => cores.map([0, 1, 2], _ => {
    var session = Session.new(max_conflicts)
    numbers.count(number => session.atomically(tx => {
      tx.free(tx.look_up(number) else return false)
      true
    }))
  }))

  expect counts.sum() == numbers.size
}

test "readers always find a whole record, while other cores keep replacing it" {
  link = Cell.new(make_record([0, 100]).number)
  max_conflicts = each(0, 1, 16)
  simulate(only: [], () => cores.each(4, core => {
    var session = Session.new(if core < 2 { max_conflicts } else { 16 })
    for _ in 0..2 {
      session.atomically(tx => {
        record = tx.look_up(tx.read(link)) else panic("a link leads to a record")
        (first, second) = (tx.read(record.at(0)), tx.read(record.at(1)))
        expect first + second == 100
        if core >= 2 { return }
        tx.write(link, tx.make([first + 1, second - 1]).number)
        tx.free(record)
      })
    }
  }))

  expect atomically(tx => values_in(edit tx, tx.read(link))) == [4, 96]
}

test "a discarded record's room is given back, however its attempt ends" {
  var session = Session.new(each(0, 16))
  ending = each(0..3)
  tasks.limit_waits(1s, () => session.atomically(tx => {
    record = tx.make([1])
    match ending {
      0 => tx.free(record)
      1 => fail Refused { record }
      else => tx.retry_unless(tx.read(record.at(0)) == 0)
    }
  })) catch _ {}

  expect Memory.add_record.calls.size == 1 and stored_records().size == 0
}

test "a block doesn't pile up the records of its abandoned alternatives" {
  atomically(
    tx => for _ in 0..10 {
      _ = tx.maybe(inner => inner.retry_unless(inner.make([1]).size == 0))
      expect stored_records().size <= 1
    }
  )

  expect stored_records().size == 0
}

test "a commit that waits for a turn to end keeps its record, unless it's canceled" {
  limit = each(1s, 1m)
  (_, made) = tasks.all(
    () => turns.with_turn(() => _ = tasks.sleep(10s)),
    () => {
      _ = tasks.sleep(1s)
      tasks.limit_waits(limit, () => some(make_record([5]))) catch :timed_out { none }
    },
  )

  expect stored_records().size == Int(limit == 1m)
  if made is some(record) { expect record_values(record.number) == [5] }
}

test "a record that's freed while a commit has its cell locked is removed by a later sweep" {
  record = make_record([1])
  owner = Owner.new(stripe_of(record.number))
  write = Write { address: record.number + 1, value: 2 }
  expect Memory.lock(owner.home, own_caller(), owner, [], [write]) == :accepted
  atomically(tx => tx.free(record))
  expect record_values(record.number) is none and stored_records().has(record.number)

  _ = Memory.publish(owner.home, owner)
  expect record_values(make_record([9]).number) == [9] and not stored_records().has(record.number)
}

test "the records of blocks that panic are removed by those that come after" {
  sim.allow_panics(100)
  for _ in 0..100 {
    expect tasks.isolated(() => atomically(tx => tx.make([1]).at(1))) fails tasks.StopReport { .. }
    expect stored_records().size <= 2
  }
}

test "a block that looks up its own abandoned record retries once, and sleeps" {
  (gate, max_conflicts) = (Cell.new(0), each(16, 0))
  var session = Session.new(max_conflicts)
  _ = tasks.all(
    () => session.atomically(tx => {
      expect Memory.add_record.calls.size < 2  // Time would stand still if the block spun.
      _ = tx.maybe(inner => {
        record = inner.make([1])
        if inner.read(gate) == 0 { fail Refused { record } }
      }) catch Refused { record } {
        expect tx.look_up(record.number) is none
      }

      tx.retry_unless(tx.read(gate) == 1)
    }),
    () => {
      _ = tasks.sleep(500ms)
      atomically(tx => tx.write(gate, 1))
    },
  )

  expect session.counts == stm.Counts { retries: 1, exclusive_turns: 2 * Int(max_conflicts == 0) }
  expect atomically(tx => tx.record_count()) == 1
}

// These name the record that the block made so many before its last, even in an alternative.
type Age = Int where 0 <= it < 3
type Deed = make | look_up(Age) | free(Age) | count | abandon(List<Deed>)

data Abandoned { numbers: List<Int> }

// Returns the numbers, and then those of the records that it made.
fn perform(edit tx: Tx, deeds: [Deed], earlier: [Int]) -> List<Int> fails stm.Abort {
  var numbers = copy earlier
  for deed in deeds {
    match deed {
      :make => numbers.push(tx.make([1]).number)
      :look_up(age) => _ = tx.look_up(numbers[numbers.size - 1 - age])
      :free(age) => if tx.look_up(numbers[numbers.size - 1 - age]) is some(record) {
        tx.free(record)
      }
      :count => _ = tx.record_count()
      :abandon(inner) => _ = tx.maybe(alternative => {
        if not inner.is_empty() {
          fail Abandoned { numbers: perform(edit alternative, inner, numbers) }
        }
      }) catch Abandoned(abandoned) {
        numbers = abandoned.numbers
      }
    }
  }

  numbers
}

test "nothing that a block does with records wakes it or conflicts with it" (deeds: List<Deed>) {
  numbers = [never_committed().number, make_record([1]).number, make_record([1]).number]
  (max_conflicts, should_retry) = (each(16, 0), each(true, false))
  var session = Session.new(max_conflicts)
  tasks.limit_waits(1s, () => session.atomically(tx => {
    sim.block_core(10ms)  // So a block that spins reaches its deadline.
    _ = perform(edit tx, deeds, numbers)
    tx.retry_unless(not should_retry)
  })) catch :timed_out {}

  expect session.counts
    == stm.Counts { retries: Int(should_retry), exclusive_turns: Int(max_conflicts == 0) }
}

test "a link that was read never leads to none or a panic" with Attempts = AttemptCount {} {
  first = make_record([1, 1])
  link = Cell.new(first.number)
  (moment, should_read) = (each(0..4), each(false, true))
  var session = Session.new()
  session.atomically(tx => {
    is_first = Attempts.next() == 1
    var record = first
    number = tx.read(link)
    for step in 0..4 {
      if is_first and step == moment {
        meanwhile(other => {
          other.write(link, other.make([2, 2]).number)
          other.free(first)
        })
      }

      match step {
        0 => record = tx.look_up(number) else panic("a link leads to a record")
        1 if should_read => {
          value = tx.read_ahead(record.at(0), 1)
          expect value == if is_first { 1 } else { 2 }
        }
        2 => tx.write(record.at(1), 7)
        else => {}
      }
    }
  })

  expect session.counts.conflicts == 1
  last = atomically(tx => tx.look_up(tx.read(link))) else panic("it's alive")
  expect values_of(last.cells()) == [2, 7]
}

test "a write with no read runs again if its record was unlinked and freed meanwhile" {
  record = make_record([1])
  link = Cell.new(record.number)
  should_fail = each(false, true)
  var session = Session.new()
  session.atomically(tx => if tx.read(link) == record.number {
    tx.write(record.at(0), 2)
    meanwhile(other => {
      other.write(link, 0)
      other.free(record)
    })

    if should_fail { fail Refused { record } }
  })

  expect session.counts.conflicts == 1
}

test "other transactions' own records cause no conflict, even with a lookup that got none" {
  (own, freed) = (make_record([1]), make_record([1]))
  atomically(tx => tx.free(freed))
  var session = Session.new()
  session.atomically(tx => {
    _ = tx.look_up(freed.number)
    tx.free(own)
    _ = tx.make([2])
    for _ in 0..2 * lap { meanwhile(other => other.free(other.make([3]))) }
    _ = tx.look_up(freed.number)
  })

  expect session.counts == Counts {}
}

test "a lookup that got none conflicts if the record is committed, even if it's then freed"
    with Attempts = AttemptCount {} {
  (record, other) = (begin_making(), Cell.new(0))
  should_free = each(false, true)
  var session = Session.new()
  session.atomically(tx => {
    _ = tx.look_up(record.number)
    if Attempts.next() == 1 {
      meanwhile(rival => {
        finish_making(edit rival, record)
        rival.write(other, 1)
      })

      if should_free { meanwhile(rival => rival.free(record)) }
    }

    _ = tx.read(other)
  })

  expect session.counts.conflicts == 1
}

test "a sleeper whose lookup got none wakes when the record is committed" {
  var sleeper = Session.new(each(0, default_max_conflicts))
  record = begin_making()
  _ = tasks.all(
    () => sleeper.atomically(tx => tx.retry_unless(tx.look_up(record.number) is not none)),
    () => {
      _ = tasks.sleep(1s)
      atomically(tx => finish_making(edit tx, record))
    },
  )

  expect sleeper.counts.retries == 1
}

test "looking up many freed records checks the earlier reads only a few times" {
  records = atomically(tx => List.filled_by(2000, i => tx.make([i])))
  atomically(tx => for i in 0..records.size by 2 { tx.free(records[i]) })
  before = Memory.are_current.calls.size
  expect atomically(tx => records.count(record => tx.look_up(record.number) is none)) == 1000
  expect Memory.are_current.calls.size - before < 100
}
