// Checks that the process's peak memory follows the records that are alive, and not those that were
// ever made. A peak never falls, so the checks that need least come first.

import cores
import stm { Cell, Session, Tx, atomically, max_record_size }
import tasks
import ./common { check, kb, linked_queue_of, peak }

const mb = 1024 * kb

fn check_growth<E>(name: Str, allowed: Int, work: fn() fails E) fails E {
  before = peak()
  work()
  growth = peak() - before
  Console.print("{name}: {growth / kb} KB above {before / kb} KB")
  check(growth <= allowed, "a program that frees what it makes doesn't keep growing")
}

fn check_is_steady<E>(name: Str, count: Int, step: fn() fails E) fails E {
  for _ in 0..count / 100 { step() }
  check_growth(name, 5_000_000, () => for _ in 0..count { step() })
}

fn make_and_abandon(edit tx: Tx) {
  _ = tx.maybe(inner => inner.retry_unless(inner.make([1, 2, 3, 4]).size == 0))
}

fn small_records_leave_nothing() {
  check_is_steady("made and freed", 500_000, () => {
    record = atomically(tx => tx.make([1, 2, 3, 4]))
    atomically(tx => tx.free(record))
  })

  check_is_steady("abandoned", 500_000, () => atomically(tx => make_and_abandon(edit tx)))
  check_growth("abandoned in one block", mb, () => {
    atomically(tx => for _ in 0..500_000 { make_and_abandon(edit tx) })
  })

  long = linked_queue_of(List.filled_by(100, item => item))
  check_is_steady("pushed and popped", 500_000, () => {
    atomically(tx => long.push(edit tx, 1))
    _ = atomically(tx => long.pop(edit tx))
  })

  check_is_steady("whole queues", 500_000, () => {
    short = linked_queue_of([0, 1, 2])
    atomically(tx => short.free(edit tx))
  })
}

fn one_core_frees_what_another_makes() {
  queue = linked_queue_of([])
  check_is_steady(
    "passed between cores",
    100,
    () => cores.each(
      2,
      core => for item in 0..5000 {
        atomically(tx => {
          if core == 0 {
            tx.retry_unless(queue.size(edit tx) < 1000)
            queue.push(edit tx, item)
          } else {
            _ = queue.pop(edit tx)
          }
        })
      },
    ),
  )
}

// Each run has a little more room than the last, so the stops come at each place where the
// transaction asks for some, and often leave no room for a cleanup.
fn stopped_tasks_leave_nothing() {
  values = List.filled(400, 1)
  link = Cell.new(atomically(tx => tx.make(values)).number)
  var runs = 0, stops = 0
  check_is_steady("stopped", 4000, () => {
    runs += 1
    tasks.isolated(
      limits: tasks.Limits { memory: 4 * kb + runs % 200 * 512 },
      () => atomically(tx => {
        tx.free(tx.look_up(tx.read(link)) else panic("broken: a link leads to a record"))
        tx.write(link, tx.make(values).number)
      }),
    ) catch tasks.StopReport { reason: :memory, .. } {
      stops += 1
    }
  })

  if not (runs / 4 < stops < runs) { panic("the limits should reach from too little to enough") }
}

// Makes a chain of records with `cell_count` cells in all, and then frees it.
fn fill_and_free(record_size: Size, cell_count: Size) {
  var session = Session.new(), values = List.filled(record_size, 0)
  for _ in 0..cell_count / record_size {
    values[0] = session.atomically(tx => tx.make(values)).number
  }

  var next = values[0]
  while session.atomically(tx => tx.look_up(next)) is some(record) {
    next = session.atomically(tx => tx.read(record.at(0)))
    session.atomically(tx => tx.free(record))
  }
}

// Each size would add 64 MB if it needed room of its own.
fn freed_room_serves_other_sizes() {
  fill_and_free(4, 4 * mb)
  check_growth("other sizes", 32 * mb, () => {
    for size in [7, 20, 100, 1000, 10_000, max_record_size, 5] { fill_and_free(size, 4 * mb) }
  })
}

fn main() {
  with stm.Memory = stm.new_memory() {
    small_records_leave_nothing()
    stopped_tasks_leave_nothing()
    one_core_frees_what_another_makes()
    freed_room_serves_other_sizes()
  }
}
