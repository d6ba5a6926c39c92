// Runs one kind of transaction many times, on one core, so that its instructions can be counted.
// Its argument is the name of a `Kind`.

import stm { Cell, Cells, Session, Tx }
import stm/bounded_queue { Queue }
import stm/linked_queue { LinkedQueue }
import stm/sorted_set { SortedSet }

const row_size = 10_000

type Kind =
  | one_read
  | no_session
  | failure
  | transfer
  | scan
  | long_write
  | turn
  | queue
  | set
  | record
  | linked_queue
  | record_count

type Refused {}

fn add(edit tx: Tx, cell: Cell, amount: Int) { tx.write(cell, tx.read(cell) + amount) }

fn repeat<E>(count: Int, step: fn(Int) fails E) fails E {
  for i in 0..count { step(i) }
}

fn run(kind: Kind) {
  row = Cells.filled(row_size, 100)
  (a, b) = (row.at(0), row.at(100))
  var session = if kind == :turn { Session.new(0) } else { Session.new() }
  match kind {
    :one_read => repeat(500_000, _ => _ = session.atomically(tx => tx.read(a)))
    :no_session => repeat(250_000, _ => _ = stm.atomically(tx => tx.read(a)))
    :failure => repeat(500_000, _ => {
      session.atomically(tx => if tx.read(a) > 0 { fail Refused {} }) catch Refused {} {}
    })
    :transfer => repeat(100_000, _ => session.atomically(tx => {
      add(edit tx, a, -1)
      add(edit tx, b, 1)
    }))
    :scan => repeat(100, _ => {
      session.atomically(tx => for i in 0..row_size { _ = tx.read(row.at(i)) })
    })
    :long_write => repeat(10, _ => {
      session.atomically(tx => for i in 0..row_size { add(edit tx, row.at(i), 1) })
    })
    :turn => repeat(5000, _ => session.atomically(tx => add(edit tx, a, 1)))
    :queue => {
      queue = Queue.new(1024)
      repeat(50_000, item => {
        session.atomically(tx => queue.push(edit tx, item))
        _ = session.atomically(tx => queue.pop(edit tx))
      })
    }
    :set => {
      set = SortedSet.new(row_size)
      repeat(50_000, i => session.atomically(tx => {
        key = i * 7919 % row_size
        if not set.remove(edit tx, key) { _ = set.insert(edit tx, key) }
      }))
    }
    :record => repeat(20_000, _ => {
      record = session.atomically(tx => tx.make([1, 2, 3, 4]))
      session.atomically(tx => tx.free(record))
    })
    :linked_queue => {
      queue = session.atomically(tx => LinkedQueue.new(edit tx))
      repeat(10_000, item => {
        session.atomically(tx => queue.push(edit tx, item))
        _ = session.atomically(tx => queue.pop(edit tx))
      })
    }
    :record_count => repeat(5000, _ => _ = session.atomically(tx => tx.record_count()))
  }
}

fn main() {
  kind =
    Kind.all.first_where(kind => Env.args()[0] == kind.name) else panic("no kind has that name")
  with stm.Memory = stm.new_memory() { run(kind) }
}
