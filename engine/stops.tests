// Stops a transaction by a real limit on memory, at each of its steps in turn.

import sim
import tasks
import ../stm { Cells, Memory, Session }
import ./layout { stripe_count }
import ./stripe { Answer, Caller, Read, Update, Write }
import ./turns

const memory_limit = 1 << 20

shared port Steps = StepCount { is_stop }

type StepCount { stops: List<Int>, count: Int = -1 }

fn StepCount.is_stop(edit self) -> Bool {
  @count += 1
  @stops.has(@count)
}

fn begin_step() {
  if Steps.is_stop() { _ = List.filled(2 * memory_limit, u8(1)).size }
}

// Passes each step on to the real memory, but asks for too much just before the chosen ones.
type Greedy {}

Greedy is Memory {
  fn lock(
    self,
    stripe: Int,
    caller: Caller,
    owner: tasks.Notify,
    reads: [Read],
    writes: [Write],
  ) -> Answer {
    begin_step()
    Memory.lock(stripe, caller, owner, reads, writes)
  }

  fn lock_update(self, stripe: Int, caller: Caller, owner: tasks.Notify, update: Update) -> Answer {
    begin_step()
    Memory.lock_update(stripe, caller, owner, update)
  }

  fn commit(self, stripe: Int, caller: Caller, reads: [Read], writes: [Write]) -> (Answer, Size) {
    begin_step()
    Memory.commit(stripe, caller, reads, writes)
  }

  fn commit_update(self, stripe: Int, caller: Caller, update: Update) -> (Answer, Size) {
    begin_step()
    Memory.commit_update(stripe, caller, update)
  }

  fn are_current(self, stripe: Int, reads: [Read]) -> Bool {
    begin_step()
    Memory.are_current(stripe, reads)
  }

  fn publish(self, stripe: Int, owner: tasks.Notify) -> Size {
    begin_step()
    Memory.publish(stripe, owner)
  }

  fn release(self, stripe: Int, owner: tasks.Notify) {
    begin_step()
    Memory.release(stripe, owner)
  }

  fn close(self, stripe: Int, closer: tasks.Notify) -> Bool {
    begin_step()
    Memory.close(stripe, closer)
  }

  fn open(self, stripe: Int) {
    begin_step()
    Memory.open(stripe)
  }

  fn has_any_changed(self, stripe: Int, reads: [Read]) -> Bool {
    begin_step()
    Memory.has_any_changed(stripe, reads)
  }

  forward reserve,
    fill,
    sample,
    sample_ahead,
    copy_stamps,
    advance,
    has_locks,
    watch,
    unwatch,
    handle_line
}

type Ending = undone | finished | not_stopped

// A transaction that adds 1 to a cell in each of `written` stripes, and reads one in `only_read`
// more.
data Shape { written: Size, only_read: Size = 0, max_conflicts: Size = 16 }

fn ending_of(shape: Shape, stops: [Int]) -> Ending {
  with Memory = stm.new_memory(), Steps = StepCount { stops } {
    row = Cells.grouped(shape.written + shape.only_read, 1)
    was_stopped = with Memory = Greedy {} {
      tasks.isolated(limits: tasks.Limits { memory: memory_limit }, () => {
        var session = Session.new(shape.max_conflicts)
        session.atomically(
          tx => for i in 0..row.size {
            value = tx.read(row.at(i))
            if i < shape.written { tx.write(row.at(i), value + 1) }
          }
        )

        false
      }) catch tasks.StopReport { reason: :memory, .. } {
        true
      }
    }

    expect_nothing_held()
    values = stm.atomically(tx => List.filled_by(shape.written, i => tx.read(row.at(i))))
    if values.all(value => value == 0) and was_stopped { return :undone }
    expect values.all(value => value == 1)
    if was_stopped { :finished } else { :not_stopped }
  }
}

// No cell is locked, no stripe is closed, and the next in line gets its turn.
fn expect_nothing_held() {
  caller = Caller { memory: Memory.reserve(0, 0).0, has_turn: false }
  for stripe in 0..stripe_count {
    expect not Memory.has_locks(stripe) and Memory.commit(stripe, caller, [], []).0 == :accepted
  }

  expect tasks.limit_waits(1s, () => turns.between_turns(() => {})) succeeds
}

// Each case has the number of steps up to the one that decides the commit, and the number after it.
const commits = [
  (Shape { written: 1 }, 1, 0),
  (Shape { written: 2 }, 2, 1),
  (Shape { written: 3 }, 3, 2),
  (Shape { written: 2, only_read: 1 }, 3, 2),
  (Shape { written: 17 }, 34, 17),
]

test "a commit that runs out of memory is undone until it's decided, and then finished" {
  (shape, deciding, publishing) = each(commits)
  step = each(0..=deciding + publishing)

  // The second stop comes in the cleanup of the first.
  stops: List<Int> = if each(false, true) { [step, step + 2] } else { [step] }
  expected: Ending = if step < deciding {
    :undone
  } else if step < deciding + publishing {
    :finished
  } else {
    :not_stopped
  }

  if expected != :not_stopped { sim.allow_panics(stops.size) }
  expect ending_of(shape, stops) == expected
}

test "a commit's cleanup reaches every stripe" {
  sim.allow_panics(1)

  // It locks in every stripe, checks its reads in every stripe, and then publishes.
  (step, expected) = each((stripe_count, Ending.undone), (2 * stripe_count, Ending.finished))
  expect ending_of(Shape { written: stripe_count }, [step]) == expected
}

test "a turn ends if its task runs out of memory" {
  sim.allow_panics(1)

  // It closes the stripes, commits in three steps, and opens them.
  step = each(0, 1, 63, 64, 65, 66, 67, 68, 130)
  expect ending_of(Shape { written: 2, max_conflicts: 0 }, [step])
    == if step < stripe_count + 2 { :undone } else { :finished }
}

test "a sleeper that runs out of memory stops watching its cells"
    with Memory = stm.new_memory(), Steps = StepCount { stops: [0] } {
  sim.allow_panics(1)
  row = Cells.grouped(3, 1)
  with Memory = Greedy {} {
    expect tasks.isolated(
      limits: tasks.Limits { memory: memory_limit },
      () => stm.atomically(tx => {
        for i in 0..row.size { _ = tx.read(row.at(i)) }
        tx.retry()
      }),
    ) fails tasks.StopReport { reason: :memory, .. }
  }

  watched = Memory.watch.calls.map(call => (call.args.alarm, call.args.reads))
  expect watched.size == row.size
  expect Memory.unwatch.calls.map(call => (call.args.alarm, call.args.reads)) == watched
}
