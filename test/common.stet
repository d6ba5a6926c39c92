// Helpers that the scripts, the benchmarks and the tests share. They use only the public calls.

import stm { Cell, Cells, Tx, atomically }
import unix { Process }
import stm/linked_queue { LinkedQueue }

pub const kb = 1024

pub fn check(condition: Bool, rule: Str) {
  if not condition { panic("broken: {rule}") }
}

// Returns the most memory that the process has had, in bytes.
pub fn peak() -> Int {
  :ok(_, _, bytes) = Process.resource_usage() else panic("the peak can't be read")
  bytes
}

pub fn add(edit tx: Tx, cell: Cell, amount: Int) { tx.write(cell, tx.read(cell) + amount) }

pub fn write_all(edit tx: Tx, cells: [Cell], value: Int) {
  for cell in cells { tx.write(cell, value) }
}

pub fn total(edit tx: Tx, row: Cells) -> Int {
  var sum = 0
  for i in 0..row.size { sum += tx.read(row.at(i)) }
  sum
}

pub fn linked_queue_of(items: [Int]) -> LinkedQueue {
  atomically(tx => {
    queue = LinkedQueue.new(edit tx)
    for item in items { queue.push(edit tx, item) }
    queue
  })
}
