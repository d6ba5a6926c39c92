// Stops crowds of sleepers, each by its own limit on memory.

import stm { Cells, Tx, atomically }
import tasks

const kb = 1024

fn check(condition: Bool, rule: Str) {
  if not condition { panic("broken: {rule}") }
}

fn read_and_retry(edit tx: Tx, row: Cells) {
  for i in 0..row.size { _ = tx.read(row.at(i)) }
  _ = tx.record_count()
  tx.retry()
}

// Returns how many were stopped. The others run out of time.
fn callers_return_promptly(count: Size, row: Cells, limit: Size) -> Int {
  start = Clock.monotonic()
  stops = tasks.map_index(count, _ => {
    tasks.isolated(limits: tasks.Limits { memory: limit }, () => {
      tasks.limit_waits(
        50ms,
        () => atomically(tx => read_and_retry(edit tx, row)),
      ) catch :timed_out {}
      0
    }) catch tasks.StopReport { reason: :memory, .. } {
      1
    }
  })

  check(Clock.monotonic() - start <= 1s, "a stopped sleeper's caller returns within a second")
  stops.sum()
}

fn a_later_sleeper_wakes(row: Cells) {
  _ = tasks.all(
    () => tasks.limit_waits(5s, () => atomically(tx => tx.retry_unless(tx.read(row.at(0)) == 2))),
    () => {
      _ = tasks.sleep(1ms)
      atomically(tx => tx.write(row.at(0), 2))
    },
  )
}

fn main() {
  for limit in [14, 12, 16, 20] {
    with stm.Memory = stm.new_memory() {
      row = Cells.filled(200, 1)
      _ = callers_return_promptly(200, row, limit * kb)
      a_later_sleeper_wakes(row)
    }
  }
}
