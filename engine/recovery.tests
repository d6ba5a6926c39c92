// Takes a commit's steps by hand, with long pauses in which other tasks meet its locks.

import sim
import tasks
import ../stm { Cells, Session }
import ./helpers { own_caller }
import ./layout { max_group_size }
import ./sleep
import ./stripe { Caller }

with Memory = stm.new_memory()

const pause = 3s

// Writes 1 to the memory's first three groups, in six steps. After `early_steps` of them it pauses,
// and may then panic.
fn commit_slowly(early_steps: Int, should_panic: Bool) {
  caller = own_caller(has_turn: true)
  owner = Owner.new(0)
  writes = List.filled_by(3, stripe => Write { address: stripe * max_group_size, value: 1 })
  for step in 0..6 {
    if step == early_steps {
      _ = tasks.sleep(pause)
      if should_panic { panic("the commit is stopped") }
    }

    if step < 3 {
      expect Memory.lock(step, caller, owner, [], writes) == :accepted
    } else {
      expect Memory.has_locks_of(step - 3, owner)
      _ = Memory.publish(step - 3, owner)
    }
  }
}

fn values_of(row: Cells, max_conflicts: Size) -> List<Int> {
  var session = Session.new(max_conflicts)
  session.atomically(tx => List.filled_by(row.size, i => tx.read(row.at(i))))
}

test "a slow commit is left alone until it ends or is stopped" {
  (row, early_steps, should_panic) = (Cells.grouped(3, 1), each(1..6), each(false, true))
  max_conflicts = each(0, 16)
  if should_panic { sim.allow_panics(1) }
  (values, _) = tasks.all(
    () => {
      _ = tasks.sleep(1s)
      tasks.limit_waits(pause, () => values_of(row, max_conflicts))
    },
    () => tasks.isolated(
      () => commit_slowly(early_steps, should_panic)
    ) catch tasks.StopReport { .. } {},
  )

  expect values == List.filled(3, Int(early_steps > 3 or not should_panic))
}

unique type SlowCommit { early_steps: Int } cleanup commit_slowly(early_steps, false)

test "a slow commit in a stopped task's cleanup isn't taken for a stopped one" {
  sim.allow_panics(1)
  (row, early_steps) = (Cells.grouped(3, 1), each(1..6))
  (values, _) = tasks.all(
    () => {
      _ = tasks.sleep(1s)
      values_of(row, 16)
    },
    () => tasks.isolated(() => {
      _commit = SlowCommit { early_steps }
      if early_steps > 0 { panic("the work has a bug") }
    }) catch tasks.StopReport { .. } {},
  )

  expect values == [1, 1, 1]
}

test "a task that goes to sleep on a locked cell wakes if the commit is stopped as it publishes" {
  sim.allow_panics(1)
  (row, early_steps) = (Cells.grouped(3, 1), each(3..6))
  (has_woken, _) = tasks.all(
    () => {
      _ = tasks.sleep(1s)
      reads = [Read { address: 2 * max_group_size, stamp: 0 }]
      tasks.limit_waits(pause, () => sleep.until_changed(reads)) catch :timed_out { return false }
      true
    },
    () => tasks.isolated(() => commit_slowly(early_steps, true)) catch tasks.StopReport { .. } {},
  )

  expect has_woken == (early_steps > 3)
  expect values_of(row, 16) == List.filled(3, Int(has_woken))
}

test "a stopped commit is found among the locks of running ones" {
  _ = Cells.filled(3, 0)
  caller = own_caller()
  stopped = [each(false, true), each(false, true), each(false, true)]
  owners = List.filled_by(3, address => {
    if stopped[address] {
      tasks.isolated(() => lock_alone(caller, address))
    } else {
      lock_alone(caller, address)
    }
  })

  settle_in(0)
  expect owners.map(owner => not Memory.has_locks_of(0, owner)) == stopped
}

fn lock_alone(caller: Caller, address: Address) -> Owner {
  owner = Owner.new(0)
  expect Memory.lock(0, caller, owner, [], [Write { address, value: 1 }]) == :accepted
  owner
}
