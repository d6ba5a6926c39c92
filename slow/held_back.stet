// Holds tasks back by the count of records, on real threads. It compares speeds in alternating
// runs, so run it on a quiet machine with four cores.

import cores
import stm { Cell, Session, atomically }
import tasks
import ../test/common { check }

const runs = 3

fn pass_by_count() {
  record = atomically(tx => {
    count = tx.record_count()
    check(count <= 4, "the limit holds")
    tx.retry_unless(count < 4)
    tx.make([1])
  })

  _ = tasks.sleep(100us)
  atomically(tx => tx.free(record))
}

fn pass_by_cell(counter: Cell) {
  atomically(tx => {
    count = tx.read(counter)
    tx.retry_unless(count < 4)
    tx.write(counter, count + 1)
  })

  _ = tasks.sleep(100us)
  atomically(tx => tx.write(counter, tx.read(counter) - 1))
}

fn time_for_crowd(core_count: Size, should_ask: Bool) -> Duration {
  with stm.Memory = stm.new_memory() {
    (counter, start) = (Cell.new(0), Clock.monotonic())
    cores.each(core_count, _ => tasks.each_index(4000 / core_count, _ => {
      if should_ask { pass_by_count() } else { pass_by_cell(counter) }
    }))

    check(atomically(tx => tx.record_count()) == 0, "nothing is left once everything is freed")
    Clock.monotonic() - start
  }
}

fn a_crowd_gets_through(core_count: Size) {
  var by_count = 0s, by_cell = 0s
  for _ in 0..runs {
    by_count += time_for_crowd(core_count, should_ask: true)
    by_cell += time_for_crowd(core_count, should_ask: false)
  }

  Console.print(
    "a crowd on {core_count}: {by_count / runs} by the count, {by_cell / runs} by a cell"
  )
  check(by_count <= by_cell * 3, "the count takes at most three times as long as a cell")
}

// Returns how many records it made and freed.
fn work() -> Int {
  var session = Session.new(), rounds = 0
  start = Clock.monotonic()
  while Clock.monotonic() - start < 3s {
    record = session.atomically(tx => tx.make([1]))
    session.atomically(tx => tx.free(record))
    rounds += 1
  }

  rounds
}

// Each of four cores has a worker, and that many tasks waiting for the count to be 0.
fn rounds_beside(waiter_count: Size) -> Int {
  with stm.Memory = stm.new_memory() {
    (last, working, freed_at) = (atomically(tx => tx.make([1])), Cell.new(4), Cell.new(0))
    cores
      .map([0, 1, 2, 3], _ => {
        (rounds, _) = tasks.all(
          () => {
            (done, now) = (work(), Clock.monotonic_micros())
            atomically(tx => {
              tx.write(working, tx.read(working) - 1)
              tx.write(freed_at, now)
              if tx.read(working) == 0 { tx.free(last) }
            })

            done
          },
          () => tasks.each_index(waiter_count, _ => {
            atomically(tx => tx.retry_unless(tx.record_count() == 0))
            delay = (Clock.monotonic_micros() - atomically(tx => tx.read(freed_at))) * 1us
            check(delay <= 200ms, "held-back tasks go on soon after the last free")
          }),
        )

        rounds
      })
      .sum()
  }
}

fn workers_keep_their_speed() {
  var beside = 0, alone = 0
  for _ in 0..2 * runs {
    beside += rounds_beside(1)
    alone += rounds_beside(0)
  }

  Console.print("workers beside held-back tasks: {100 * beside / alone}% of their rounds")
  check(5 * beside >= 4 * alone, "blocks that never ask keep four fifths of their speed")
}

fn main() {
  workers_keep_their_speed()
  for core_count in [4, 1] { a_crowd_gets_through(core_count) }
}
