// Stops a transaction by a real limit on memory, at each of its steps in turn.

import cores
import sim
import tasks
import ../stm { Cells, Memory, Session }
import ./helpers { own_caller, stored_records }
import ./layout { stripe_count }
import ./stripe { Address, Answer, Caller, Closer, Owner, Read, RecordSize, Update, Write }
import ./turns

const memory_limit = 1 << 20

shared port Steps = StepCount { is_stop }

// Each step from `first_stop` on is a stop, so no cleanup gets anywhere either.
type StepCount { first_stop: Int, count: Int = -1 }

fn StepCount.is_stop(edit self) -> Bool {
  @count += 1
  @count >= @first_stop
}

fn begin_step() {
  if Steps.is_stop() { _ = List.filled(2 * memory_limit, u8(1)).size }
}

// Passes each step on to the real memory, but asks for too much just before the chosen ones.
type Greedy {}

Greedy is Memory {
  fn lock(
    self,
    stripe: Int,
    caller: Caller,
    owner: Owner,
    reads: [Read],
    writes: [Write],
  ) -> Answer {
    begin_step()
    Memory.lock(stripe, caller, owner, reads, writes)
  }

  fn lock_update(self, stripe: Int, caller: Caller, owner: Owner, update: Update) -> Answer {
    begin_step()
    Memory.lock_update(stripe, caller, owner, update)
  }

  fn commit(self, stripe: Int, caller: Caller, reads: [Read], writes: [Write]) -> (Answer, Size) {
    begin_step()
    Memory.commit(stripe, caller, reads, writes)
  }

  fn commit_update(self, stripe: Int, caller: Caller, update: Update) -> (Answer, Size) {
    begin_step()
    Memory.commit_update(stripe, caller, update)
  }

  fn are_current(self, stripe: Int, reads: [Read], owner: Owner?) -> Bool {
    begin_step()
    Memory.are_current(stripe, reads, owner)
  }

  fn publish(self, stripe: Int, owner: Owner) -> Size {
    begin_step()
    Memory.publish(stripe, owner)
  }

  fn release(self, stripe: Int, owner: Owner) {
    begin_step()
    Memory.release(stripe, owner)
  }

  fn close(self, stripe: Int, closer: Closer) -> Bool {
    begin_step()
    Memory.close(stripe, closer)
  }

  fn open(self, stripe: Int) {
    begin_step()
    Memory.open(stripe)
  }

  fn open_if_stopped(self, stripe: Int) -> Bool {
    begin_step()
    Memory.open_if_stopped(stripe)
  }

  fn has_any_changed(self, stripe: Int, reads: [Read]) -> Bool {
    begin_step()
    Memory.has_any_changed(stripe, reads)
  }

  fn add_record(self, stripe: Int, key: tasks.Notify, size: RecordSize) -> (Address, Bool) {
    begin_step()
    Memory.add_record(stripe, key, size)
  }

  fn hold(self, stripe: Int, key: tasks.Notify, header: Address) -> Bool {
    begin_step()
    Memory.hold(stripe, key, header)
  }

  fn let_go(self, stripe: Int, key: tasks.Notify) {
    begin_step()
    Memory.let_go(stripe, key)
  }

  fn sweep(self, stripe: Int) {
    begin_step()
    Memory.sweep(stripe)
  }

  forward reserve,
    fill,
    id,
    deal,
    sample,
    sample_ahead,
    copy_stamps,
    advance,
    has_locks,
    has_locks_of,
    stopped_owner,
    watch,
    has_sleeper,
    unwatch,
    handle_line
}

type Ending = undone | finished | not_stopped

// A transaction that adds 1 to a cell in each of `written` stripes, and reads one in `only_read`
// more. A blind one reads nothing, and writes 1.
data Shape { written: Size, only_read: Size = 0, is_blind: Bool = false, max_conflicts: Size = 16 }

fn Shape.new_row(self) -> Cells { Cells.grouped(@written + @only_read, 1) }

fn Shape.add_to(self, edit tx: stm.Tx, row: Cells) {
  for i in 0..row.size {
    value = if @is_blind { 0 } else { tx.read(row.at(i)) }
    if i < @written { tx.write(row.at(i), value + 1) }
  }
}

// Replaces the record that `link` has the number of with one that holds 1 more.
fn replace_record(edit tx: stm.Tx, link: stm.Cell) {
  record = tx.look_up(tx.read(link)) else panic("a link leads to a record")
  tx.write(link, tx.make([tx.read(record.at(0)) + 1]).number)
  tx.write(record.at(0), -1)
  tx.free(record)
}

// Frees the records and adds 1 to a cell, in whose stripe the commit is decided.
fn free_and_mark(edit tx: stm.Tx, records: [stm.Record], marker: stm.Cell) {
  tx.write(marker, tx.read(marker) + 1)
  for record in records { tx.free(record) }
}

// A transaction to be stopped. It can't be a closure, which would use its own test's memory and not
// `Greedy`. A `replace` has its link, and its session's `max_conflicts`.
type Work = add(Shape, Cells) | replace(stm.Cell, Size) | free(List<stm.Record>, stm.Cell)

fn Work.run(self) {
  match self {
    :add(shape, row) => {
      var session = Session.new(shape.max_conflicts)
      session.atomically(tx => shape.add_to(edit tx, row))
    }
    :replace(link, max_conflicts) => {
      var session = Session.new(max_conflicts)
      session.atomically(tx => replace_record(edit tx, link))
    }
    :free(records, marker) => stm.atomically(tx => free_and_mark(edit tx, records, marker))
  }
}

// Runs the transaction as a unit of work of its own.
fn is_stopped_at(step: Int, work: Work) -> Bool {
  with Steps = StepCount { first_stop: step } {
    with Memory = Greedy {} {
      tasks.isolated(limits: tasks.Limits { memory: memory_limit }, () => {
        work.run()
        false
      }) catch tasks.StopReport { reason: :memory, .. } {
        true
      }
    }
  }
}

fn ending_of(shape: Shape, step: Int) -> Ending {
  with Memory = stm.new_memory() {
    row = shape.new_row()
    was_stopped = is_stopped_at(step, :add(shape, row))
    values = stm.atomically(tx => List.filled_by(shape.written, i => tx.read(row.at(i))))
    if shape.max_conflicts == 0 { commit_in_every_stripe() }
    expect_nothing_held()
    if values.all(value => value == 0) and was_stopped { return :undone }
    expect values.all(value => value == 1)
    if was_stopped { :finished } else { :not_stopped }
  }
}

// This meets any stripe that a stopped turn left closed.
fn commit_in_every_stripe() {
  row = Cells.grouped(stripe_count, 1)
  tasks.limit_waits(1s, () => stm.atomically(tx => for i in 0..row.size { tx.write(row.at(i), 1) }))
}

// No cell is locked, no stripe is closed, and the next in line gets its turn.
fn expect_nothing_held() {
  caller = own_caller()
  for stripe in 0..stripe_count {
    expect not Memory.has_locks(stripe) and Memory.commit(stripe, caller, [], []).0 == :accepted
  }

  expect tasks.limit_waits(1s, () => turns.between_turns(() => {})) succeeds
}

// Each case has the number of steps up to the one that decides the commit, and the number after it.
const commits = [
  (Shape { written: 1 }, 1, 0),
  (Shape { written: 2 }, 3, 1),
  (Shape { written: 3 }, 4, 2),
  (Shape { written: 2, only_read: 1 }, 4, 1),
  (Shape { written: 17 }, 35, 16),
]

test "a commit that runs out of memory is undone until it's decided, and then finished" {
  (shape, deciding, publishing) = each(commits)
  step = each(0..=deciding + publishing)
  expected: Ending = if step < deciding {
    :undone
  } else if step < deciding + publishing {
    :finished
  } else {
    :not_stopped
  }

  if expected != :not_stopped { sim.allow_panics(1) }
  expect ending_of(shape, step) == expected
}

test "a stopped commit is settled in every stripe" {
  sim.allow_panics(1)

  // It locks in every stripe, checks its reads in every stripe, and then publishes.
  (step, expected) = each((stripe_count, Ending.undone), (2 * stripe_count + 1, Ending.finished))
  expect ending_of(Shape { written: stripe_count }, step) == expected
}

test "a turn ends if its task runs out of memory" {
  sim.allow_panics(1)

  // It closes the stripes, commits in four steps, and opens them.
  step = each(0, 1, 63, 64, 65, 66, 67, 68, 69, 130, 131)
  expect ending_of(Shape { written: 2, max_conflicts: 0 }, step)
    == if step < stripe_count + 3 { :undone } else { :finished }
}

test "a sleeper that runs out of memory stops watching its cells"
    with Memory = stm.new_memory(), Steps = StepCount { first_stop: 0 } {
  sim.allow_panics(1)
  row = Cells.grouped(3, 1)
  with Memory = Greedy {} {
    expect tasks.isolated(
      limits: tasks.Limits { memory: memory_limit },
      () => stm.atomically(tx => {
        for i in 0..row.size { _ = tx.read(row.at(i)) }
        tx.retry()
      }),
    ) fails tasks.StopReport { reason: :memory, .. }
  }

  watched = Memory.watch.calls.map(call => (call.args.alarm, call.args._stripe))
  expect watched.size == row.size
  expect Memory.unwatch.calls.map(call => (call.args.alarm, call.args._stripe)) == watched
}

// The tests below only look at what other transactions find.

const shapes = [
  Shape { written: 1 },
  Shape { written: 2 },
  Shape { written: 3 },
  Shape { written: 1, only_read: 1 },
  Shape { written: 2, only_read: 1 },
  Shape { written: 17 },
  Shape { written: 3, max_conflicts: 0 },
]

// This is at least as many steps as the transaction takes.
fn Shape.max_steps(self) -> Int {
  3 * @written + @only_read + if @max_conflicts == 0 { 2 * stripe_count } else { 0 }
}

// Reads the cells from the last to the first, since a commit goes the other way.
fn Shape.common_value(self, edit tx: stm.Tx, row: Cells) -> Int {
  value = tx.read(row.at(@written - 1))
  for i in reverse 0..@written {
    other = tx.read(row.at(i))
    expect other == value
  }

  value
}

type Visit = read | update | overwrite | read_in_turn | turn_elsewhere

test "whatever step a task is stopped at, the next transaction finishes and sees no part"
    with Memory = stm.new_memory() {
  set_time_limit(120s)
  sim.allow_panics(1)
  shape = each(shapes)
  (row, other) = (shape.new_row(), stm.Cell.new(0))
  was_stopped = is_stopped_at(each(0..=shape.max_steps()), :add(shape, row))

  (visit, last) = (each(Visit.all), row.at(shape.written - 1))
  var session = Session.new(if visit is :read_in_turn | :turn_elsewhere { 0 } else { 3 })
  seen = tasks.limit_waits(1s, () => session.atomically(tx => {
    value = if visit is :overwrite | :turn_elsewhere {
      none
    } else {
      some(shape.common_value(edit tx, row))
    }

    if visit is :update | :overwrite { tx.write(last, 7) }
    if visit is :turn_elsewhere { tx.write(other, 7) }
    value
  }))

  expect session.counts.conflicts <= Int(visit == :overwrite)
  var values = stm.atomically(tx => List.filled_by(shape.written, i => tx.read(row.at(i))))
  if visit is :update | :overwrite { expect values.pop() == 7 }
  if seen is some(value) { values.push(value) }
  expect values.all(value => value == 1) or (was_stopped and values.all(value => value == 0))
}

test "whatever step a task is stopped at, its sleepers wake by themselves if it took effect"
    with Memory = stm.new_memory() {
  sim.allow_panics(1)
  shape = each(shapes)
  (row, step) = (shape.new_row(), each(0..=shape.max_steps()))
  cell = row.at(each(0, shape.written - 1))
  var sleeper = Session.new()
  (has_woken, _) = tasks.all(
    () => tasks.limit_waits(1m, () => sleeper.atomically(tx => {
      tx.retry_unless(tx.read(cell) == 1)
      true
    })) catch :timed_out {
      false
    },
    () => {
      _ = tasks.sleep(1s)
      is_stopped_at(step, :add(shape, row))
    },
  )

  expect sleeper.counts.retries == 1
  expect tasks.limit_waits(1s, () => stm.atomically(tx => shape.common_value(edit tx, row)))
    == Int(has_woken)
}

// Returns the value that the cells end up with, if a `reader` then comes by for each of
// `reader_stops`, and is stopped at that step.
fn value_after(shape: Shape, step: Int, reader: Shape, reader_stops: [Int]) -> Int {
  with Memory = stm.new_memory() {
    _ = Cells.grouped(stripe_count - 2, 1)  // So the row has both the last stripe and the first.
    row = shape.new_row()
    _ = is_stopped_at(step, :add(shape, row))
    for stop in reader_stops { _ = is_stopped_at(stop, :add(reader, row)) }
    tasks.limit_waits(1s, () => stm.atomically(tx => {
      value = shape.common_value(edit tx, row)
      for i in 0..row.size { tx.write(row.at(i), 7) }
      value
    }))
  }
}

test "a stopped commit ends the same way if those who find it are stopped too" {
  set_time_limit(120s)
  sim.allow_panics(4)
  shape = Shape { written: 3 }
  reader = Shape { written: 0, only_read: 3, max_conflicts: each(0, 16) }
  step = each(0..=2 * shape.written)

  // It may close every stripe, visit each to settle the commit, and open them again.
  stop = each(0..=stripe_count + 3 + reader.max_steps())
  expect value_after(shape, step, reader, [stop, stop + 1]) == value_after(shape, step, reader, [])
}

test "a stopped turn doesn't hold others up while the runtime looks for room"
    with Memory = stm.new_memory() {
  sim.allow_panics(1)
  shape = Shape { written: 2, max_conflicts: 0 }
  (row, other, step) = (shape.new_row(), stm.Cell.new(0), each(0..=shape.max_steps()))
  var session = Session.new(each(0, 16))

  // Both wait for a first turn, so the session is next in line when the stop comes.
  _ = tasks.all(
    () => {
      _ = tasks.sleep(2s)
      expect tasks.limit_waits(2s, () => session.atomically(tx => tx.write(other, 1))) succeeds
    },
    () => turns.with_turn(() => _ = tasks.sleep(3s)),
    () => {
      _ = tasks.sleep(1s)
      is_stopped_at(step, :add(shape, row))
    },
  )
}

test "a stopped turn's stripes open, even if the first to find them is stopped too"
    with Memory = stm.new_memory() {
  sim.allow_panics(2)
  (turn, finder) = (Shape { written: 2, max_conflicts: 0 }, Shape { written: 2 })
  row = turn.new_row()
  _ = is_stopped_at(each(0..=turn.max_steps()), :add(turn, row))
  _ = is_stopped_at(each(1, 2, 3, 30, 64, 65, 66), :add(finder, row))
  commit_in_every_stripe()
  expect stm.atomically(tx => turn.common_value(edit tx, row)) is 0..=2
  expect_nothing_held()
}

test "a refused commit writes nothing, whatever step it's stopped at"
    with Memory = stm.new_memory() {
  sim.allow_panics(1)
  shape = Shape { written: each(2, 3, 17), is_blind: true, max_conflicts: 1000 }
  row = shape.new_row()
  rival = Owner.new(shape.written - 1)
  caller = own_caller()
  write = Write { address: rival.home * layout.max_group_size, value: 5 }
  expect Memory.lock(rival.home, caller, rival, [], [write]) == :accepted
  expect is_stopped_at(each(0..=shape.max_steps()), :add(shape, row))

  Memory.release(rival.home, rival)
  expect stm.atomically(tx => shape.common_value(edit tx, row)) == 0
}

test "cores that meet stopped commits agree on them, and lose no update"
    with Memory = stm.new_memory() {
  set_time_limit(120s)
  sim.allow_panics(2)
  shape = Shape { written: each(2, 3) }
  (row, stops) = (shape.new_row(), [each(1..2 * shape.written), each(1, 4)])
  simulate(only: [], () => cores.each(4, core => {
    if core < 2 {
      _ = is_stopped_at(stops[core], :add(shape, row))
      return
    }

    var session = Session.new(if core == 2 { 1 } else { 16 })
    session.atomically(tx => {
      value = shape.common_value(edit tx, row)
      for i in reverse 0..row.size { tx.write(row.at(i), value + 10) }
    })
  }))

  expect stm.atomically(tx => shape.common_value(edit tx, row)) is 20..=22
}

test "a sleeper on another core wakes, whenever it meets the commit that's stopped"
    with Memory = stm.new_memory() {
  sim.allow_panics(1)
  shape = Shape { written: 2 }
  row = shape.new_row()
  simulate(only: [], () => cores.each(3, core => {
    if core == 0 {
      expect is_stopped_at(3, :add(shape, row))
    } else {
      tasks.limit_waits(1m, () => stm.atomically(tx => tx.retry_unless(tx.read(row.at(1)) == 1)))
    }
  }))
}

// Returns a record that holds 0 and a link to it, in two stripes that the next record won't be in.
fn linked_record() -> (stm.Record, stm.Cell) {
  _ = Memory.deal(0, layout.records_per_deal)
  record = stm.atomically(tx => tx.make([0]))
  _ = Memory.deal(0, layout.records_per_deal)
  (record, stm.Cell.new(record.number))
}

test "a stopped task's records are made and freed with its other writes, or not at all"
    with Memory = stm.new_memory() {
  set_time_limit(120s)
  sim.allow_panics(2)
  (first, link) = linked_record()
  max_conflicts = each(0, 16)
  step = each(0..=12) + if max_conflicts == 0 { stripe_count } else { 0 }
  was_stopped = is_stopped_at(step, :replace(link, max_conflicts))

  // Making a record in each stripe is enough to clear up after it, without meeting its locks.
  should_sweep = each(false, true)
  for _ in 0..if should_sweep { stripe_count } else { 0 } {
    _ = Memory.deal(0, layout.records_per_deal - 1)
    stm.atomically(tx => tx.free(tx.make([7])))
  }

  stored = stored_records()
  (number, value, is_first_alive) = stm.atomically(tx => {
    record = tx.look_up(tx.read(link)) else panic("a link leads to a record")
    (record.number, tx.read(record.at(0)), tx.look_up(first.number) is not none)
  })

  expect value == Int(not is_first_alive) and (was_stopped or value == 1)
  expect stm.atomically(tx => stored.filter(other => tx.look_up(other) is not none)) == [number]
  if should_sweep { expect stored == [number] }
}

test "tasks that keep being stopped leave only a few records behind"
    with Memory = stm.new_memory() {
  sim.allow_panics(300)
  (_, link) = linked_record()
  step = each(1..=10)
  for _ in 0..300 { _ = is_stopped_at(step, :replace(link, 16)) }

  // They're stopped in their sweeps too, so the last to use a stripe may leave a record there.
  expect stored_records().size <= 300 / layout.records_per_deal + 4
}

test "a sleeper wakes by itself if a stopped task has freed its record"
    with Memory = stm.new_memory() {
  sim.allow_panics(1)
  (first, link) = linked_record()
  step = each(0..=12)
  (has_woken, _) = tasks.all(
    () => tasks.limit_waits(1m, () => stm.atomically(tx => {
      tx.retry_unless(tx.look_up(first.number) is none)
      true
    })) catch :timed_out {
      false
    },
    () => {
      _ = tasks.sleep(1s)
      is_stopped_at(step, :replace(link, 16))
    },
  )

  expect has_woken == (stm.atomically(tx => tx.read(link)) != first.number)
}

// Returns records that each have a stripe to themselves, other than the first.
fn spread_records(count: Size) -> List<stm.Record> {
  List.filled_by(count, _ => {
    _ = Memory.deal(0, layout.records_per_deal)
    stm.atomically(tx => tx.make([0]))
  })
}

test "the count has all of a stopped task's frees, or none" with Memory = stm.new_memory() {
  sim.allow_panics(1)
  (marker, records) = (stm.Cell.new(0), spread_records(each(1, 2)))
  was_stopped = is_stopped_at(each(0..=12), :free(records, marker))
  var session = Session.new(each(0, 16))
  (count, mark) = session.atomically(tx => (tx.record_count(), tx.read(marker)))
  expect (count, mark) == (0, 1) or (was_stopped and (count, mark) == (records.size, 0))
  expect session.counts.conflicts == 0
}

test "the count leaves out what a stopped task made and never committed"
    with Memory = stm.new_memory() {
  sim.allow_panics(1)
  (_, link) = linked_record()
  _ = is_stopped_at(each(0..=12), :replace(link, 16))
  expect stm.atomically(tx => tx.record_count()) == 1
}

test "a sleeper wakes by itself if a stopped task has changed the count"
    with Memory = stm.new_memory() {
  sim.allow_panics(1)
  (marker, records, step) = (stm.Cell.new(0), spread_records(each(1, 2)), each(0..=12))
  (has_woken, _) = tasks.all(
    () => tasks.limit_waits(1m, () => stm.atomically(tx => {
      tx.retry_unless(tx.record_count() == 0)
      true
    })) catch :timed_out {
      false
    },
    () => {
      _ = tasks.sleep(1s)
      is_stopped_at(step, :free(records, marker))
    },
  )

  expect has_woken == (stm.atomically(tx => tx.read(marker)) == 1)
}
