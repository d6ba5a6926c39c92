// Stops crowds of sleepers, each by its own limit on memory.

import stm { Cells, Tx, atomically }
import tasks
import ./common { check, kb, peak }

fn read_and_retry(edit tx: Tx, row: Cells) {
  for i in 0..row.size { _ = tx.read(row.at(i)) }
  _ = tx.record_count()
  tx.retry()
}

// Returns how many were stopped. The others run out of time.
fn callers_return_promptly(count: Size, row: Cells, limit: Size) -> Int {
  start = Clock.monotonic()
  stops = tasks.map_index(count, _ => {
    tasks.isolated(limits: tasks.Limits { memory: limit }, () => {
      tasks.limit_waits(
        50ms,
        () => atomically(tx => read_and_retry(edit tx, row)),
      ) catch :timed_out {}
      0
    }) catch tasks.StopReport { reason: :memory, .. } {
      1
    }
  })

  check(Clock.monotonic() - start <= 1s, "a stopped sleeper's caller returns within a second")
  stops.sum()
}

fn a_later_sleeper_wakes(row: Cells) {
  _ = tasks.all(
    () => tasks.limit_waits(5s, () => atomically(tx => tx.retry_unless(tx.read(row.at(0)) == 2))),
    () => {
      _ = tasks.sleep(1ms)
      atomically(tx => tx.write(row.at(0), 2))
    },
  )
}

// The limits reach from too little to begin a block, up to enough to sleep.
fn any_limit_is_prompt(row: Cells) {
  var limit = kb
  while callers_return_promptly(20, row, limit) > 0 { limit += max(limit / 16, 512) }
}

// A second task takes the work over its limit, once the first is asleep.
fn stop_a_sleeper_on(row: Cells) {
  _ = tasks.isolated(
    limits: tasks.Limits { memory: 1024 * kb },
    () => tasks.all(
      () => atomically(tx => read_and_retry(edit tx, row)),
      () => {
        _ = tasks.sleep(1ms)
        List.filled(2048 * kb, u8(1)).has(0)
      },
    ),
  ) catch tasks.StopReport { reason: :memory, .. } {}
}

// Their entries would take over 100 MB.
fn stopped_sleepers_leave_nothing() {
  before = peak()
  for _ in 0..200 { stop_a_sleeper_on(Cells.filled(5000, 0)) }
  check(peak() - before < 10_000 * kb, "a stopped sleeper leaves nothing behind")
}

fn main() {
  with stm.Memory = stm.new_memory() {
    stopped_sleepers_leave_nothing()
    for size in [0, 20, 200, 5000] { any_limit_is_prompt(Cells.filled(size, 1)) }
    any_limit_is_prompt(Cells.grouped(5000, 5000))
  }

  for limit in [14, 12, 16, 20] {
    with stm.Memory = stm.new_memory() {
      row = Cells.filled(200, 1)
      _ = callers_return_promptly(200, row, limit * kb)
      a_later_sleeper_wakes(row)
    }
  }
}
