// Times common transactions on 1, 2 and 4 cores. Each figure is the elapsed time divided by the
// number of transactions on all the cores, so it halves if twice the cores do twice the work.

import cores
import random
import stm { Cell, Cells, Session, Tx }
import stm/bounded_queue { Queue }
import stm/linked_queue { LinkedQueue }
import stm/sorted_set { SortedSet }
import ../test/common { add }

const core_counts = [1, 2, 4]
const large = 1_000_000

// Has each core call `step` `count` times.
fn measure<E: Copy>(
  name: Str,
  count: Int,
  step: concurrent fn(edit Session, edit random.Rng, Int) fails E,
) fails E {
  var line = name.pad_end(44)
  for core_count in core_counts {
    start = Clock.monotonic()
    cores.each(core_count, core => {
      var session = Session.new(), rng = random.new(core)
      for _ in 0..count { step(edit session, edit rng, core) }
    })

    nanoseconds = (Clock.monotonic() - start).micros() * 1000 / (count * core_count)
    line.add("{nanoseconds.with_commas()} ns".pad_start(16))
  }

  Console.print(line)
}

fn transfer(edit session: Session, from: Cell, to: Cell) {
  session.atomically(tx => {
    add(edit tx, from, -1)
    add(edit tx, to, 1)
  })
}

fn measure_small_transactions() {
  own = List.filled_by(8, _ => Cell.new(0))
  measure("read a shared cell", large, (edit session, edit _, _) => {
    _ = session.atomically(tx => tx.read(own[0]))
  })

  measure("add to a core's own cell", large, (edit session, edit _, core) => {
    session.atomically(tx => add(edit tx, own[core], 1))
  })

  measure("  without a session", large, (edit _, edit _, core) => {
    stm.atomically(tx => add(edit tx, own[core], 1))
  })

  measure("add to a shared cell", large, (edit session, edit _, _) => {
    session.atomically(tx => add(edit tx, own[0], 1))
  })

  measure("transfer between a core's own cells", large, (edit session, edit _, core) => {
    transfer(edit session, own[2 * core], own[2 * core + 1])
  })

  measure("transfer between two shared cells", large, (edit session, edit _, _) => {
    transfer(edit session, own[0], own[1])
  })

  accounts = Cells.filled(1024, 0)
  measure("transfer among 1,024 cells", large, (edit session, edit rng, _) => {
    transfer(edit session, accounts.at(rng.below(1024)), accounts.at(rng.below(1024)))
  })
}

fn measure_structures() {
  queue = Queue.new(1024)
  measure("push to a shared queue, then pop", large / 2, (edit session, edit _, core) => {
    session.atomically(tx => queue.push(edit tx, core))
    _ = session.atomically(tx => queue.pop(edit tx))
  })

  set = SortedSet.new(200_000)
  for key in 0..200_000 by 2 { _ = stm.atomically(tx => set.insert(edit tx, key)) }
  measure("look up one of 100,000 keys", large / 5, (edit session, edit rng, _) => {
    key = rng.below(200_000)
    _ = session.atomically(tx => set.has(edit tx, key))
  })

  measure("insert or remove one of them", large / 5, (edit session, edit rng, _) => {
    key = rng.below(200_000)
    session.atomically(tx => if not set.remove(edit tx, key) { _ = set.insert(edit tx, key) })
  })
}

fn measure_records() {
  measure("make a record of 4 cells, then free it", large / 2, (edit session, edit _, _) => {
    record = session.atomically(tx => tx.make([1, 2, 3, 4]))
    session.atomically(tx => tx.free(record))
  })

  measure("  without a session", large / 2, (edit _, edit _, _) => {
    record = stm.atomically(tx => tx.make([1, 2, 3, 4]))
    stm.atomically(tx => tx.free(record))
  })

  queue = stm.atomically(tx => LinkedQueue.new(edit tx))
  measure("push to a shared linked queue, then pop", large / 5, (edit session, edit _, core) => {
    session.atomically(tx => queue.push(edit tx, core))
    _ = session.atomically(tx => queue.pop(edit tx))
  })
}

fn measure_counting() {
  measure("ask for the count of records", large / 10, (edit session, edit _, _) => {
    _ = session.atomically(tx => tx.record_count())
  })

  measure("ask and make a record, then free it", large / 50, (edit session, edit _, _) => {
    record = session.atomically(tx => tx.make([tx.record_count()]))
    session.atomically(tx => tx.free(record))
  })
}

fn measure_large_transactions() {
  row = Cells.filled(large, 0)
  measure("read 1,000,000 cells", 5, (edit session, edit _, _) => {
    session.atomically(tx => for i in 0..large { _ = tx.read(row.at(i)) })
  })

  measure("add to 1,000,000 cells", 2, (edit session, edit _, _) => {
    session.atomically(tx => for i in 0..large { add(edit tx, row.at(i), 1) })
  })
}

fn main() {
  Console.print("cores".pad_end(44) + core_counts.map(n => "{n}".pad_start(16)).join(""))
  with stm.Memory = stm.new_memory() {
    measure_small_transactions()
    measure_structures()
    measure_large_transactions()
    measure_records()
    measure_counting()
  }
}
