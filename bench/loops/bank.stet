// A user's bank, as they wrote it. Its argument is the number of cores. How it's compiled
// depends on the shape of its loop, so don't tidy it. bench/count.sh edits it to get other shapes.

import cores
import random
import stm { Cell, Cells, Session, Tx }

fn bank(core_count: Int) {
  accounts = Cells.filled(10_000, 100)
  start = Clock.monotonic()
  added = cores.map(List.filled_by(core_count, i => i), core => {
    var session = Session.new(), rng = random.new(core), deposits = 0
    for n in 0..2_000_000 / core_count {
      span = if rng.below(10) == 0 { 16 } else { 10_000 }
      (a, b) = (accounts.at(rng.below(span)), accounts.at(rng.below(span)))
      kind = rng.below(10)
      if n % 100_000 == 0 {
        _ = session.atomically(tx => total(edit tx, accounts))
      } else if n % 4 == 0 {
        deposits += stm.atomically(tx => bank_step(edit tx, kind, a, b))
      } else {
        deposits += session.atomically(tx => bank_step(edit tx, kind, a, b))
      }
    }

    deposits
  })

  is_right = stm.atomically(tx => total(edit tx, accounts)) == 1_000_000 + added.sum()
  Console.print("bank on {core_count}: {is_right}, {Clock.monotonic() - start}")
}

fn total(edit tx: Tx, row: Cells) -> Int {
  var sum = 0
  for i in 0..row.size { sum += tx.read(row.at(i)) }
  sum
}

fn bank_step(edit tx: Tx, kind: Int, a: Cell, b: Cell) -> Int {
  if kind < 4 {
    _ = tx.read(a) + tx.read(b)
    return 0
  }

  tx.write(a, tx.read(a) + 1)
  if kind < 6 { return 1 }
  tx.write(b, tx.read(b) - 1)
  0
}

fn main() {
  with stm.Memory = stm.new_memory() { bank(Env.args()[0].to_int() else 1) }
}
