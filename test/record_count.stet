// Counts records at full size, and on real threads.

import cores
import stm { Cell, Session, atomically, default_max_conflicts }
import tasks
import stm/linked_queue { LinkedQueue }
import ./common { check }

fn count() -> Int { atomically(tx => tx.record_count()) }

// If there's a fifth core, it keeps asking while the others work.
fn own_records_are_counted_with_no_conflict(core_count: Size) {
  finished = Cell.new(0)
  cores.each(core_count, core => {
    if core == 4 {
      while atomically(tx => tx.read(finished)) < 4 {
        check(0 <= count() <= 40_000, "the count is of some moment")
      }

      return
    }

    var session = Session.new()
    records = List.filled_by(10_000, i => session.atomically(tx => tx.make([i])))
    for record in records[..5000] { session.atomically(tx => tx.free(record)) }
    check(session.counts.conflicts == 0, "a core's own records cause no conflict")
    atomically(tx => tx.write(finished, tx.read(finished) + 1))
  })

  check(count() == 20_000, "every core's records are counted")
}

// Three cores make and free records under a limit. The fourth compares the count with their queue.
fn a_limit_holds_exactly(max_conflicts: Size) {
  (queue, finished, limit) = (atomically(tx => LinkedQueue.new(edit tx)), Cell.new(0), 3)
  cores.each(4, core => {
    var session = Session.new(max_conflicts)
    if core == 3 {
      while session.atomically(tx => {
        check(tx.record_count() == 1 + queue.size(edit tx), "no attempt sees a mixture")
        tx.read(finished) < 3
      }) {}

      return
    }

    for item in 0..2000 {
      session.atomically(tx => {
        tx.retry_unless(tx.record_count() < limit)
        queue.push(edit tx, item)
      })

      check(session.atomically(tx => tx.record_count()) <= limit, "the limit holds")
      _ = session.atomically(tx => queue.pop(edit tx))
    }

    atomically(tx => tx.write(finished, tx.read(finished) + 1))
  })

  atomically(tx => queue.free(edit tx))
  check(count() == 0, "nothing is left once everything is freed")
}

// This would take minutes if each answer went through what the block had made, or read the counts.
fn one_block_can_keep_asking() {
  atomically(tx => {
    for made in 1..=200_000 {
      _ = tx.make([made])
      check(tx.record_count() == made, "a block's own records are counted")
    }
  })
}

fn time_to_ask() -> Duration {
  start = Clock.monotonic()
  for _ in 0..10_000 { _ = count() }
  Clock.monotonic() - start
}

fn make_records(record_count: Int) {
  for _ in 0..record_count { _ = atomically(tx => tx.make([1])) }
  check(count() == record_count, "every record is counted")
}

// The machine's speed drifts, so each round times both memories, and the median round decides.
fn asking_is_as_fast_with_a_million() {
  make_records(1_000_000)
  rounds = List.filled_by(21, _ => {
    with_ten = with stm.Memory = stm.new_memory() {
      make_records(10)
      time_to_ask()
    }

    time_to_ask() <= with_ten * 2
  })

  check(rounds.count(is_fast => is_fast) > rounds.size / 2, "asking doesn't slow down")
}

fn main() {
  :whole(_) = tasks.within(5m, () => {
    with stm.Memory = stm.new_memory() { asking_is_as_fast_with_a_million() }
    for core_count in [4, 5] {
      with stm.Memory = stm.new_memory() { own_records_are_counted_with_no_conflict(core_count) }
    }

    for max_conflicts in [0, 1, default_max_conflicts] {
      with stm.Memory = stm.new_memory() { a_limit_holds_exactly(max_conflicts) }
    }

    with stm.Memory = stm.new_memory() { one_block_can_keep_asking() }
  }) else panic("a transaction never woke")
}
