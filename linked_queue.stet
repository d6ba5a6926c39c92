// A first-in, first-out queue of Ints with no capacity, as an example of a structure that's built
// of records. Any of its operations can be part of a larger transaction, even making or freeing it.

pub module

import tasks
import ./stm { Abort, Cell, Memory, Record, Tx }

// Each item has a record, which links to the next one's. Copies of a LinkedQueue refer to the same
// items, and using one panics once the queue is freed.
pub type LinkedQueue { pub readonly number: Int, root: Record }

// The cells of the root. `head` and `tail` are the numbers of the oldest and newest items' records.
// Each end has its own count, so that they conflict only while the queue is almost empty.
type Field = tag | head | tail | pushed | popped

// The cells of an item's record.
const item_cell = 0
const next_cell = 1

const no_record = 0

// A root's tag is its number mixed with this, so that not even a copy of one passes for a queue.
const tag_mask = 0x51E5_7A93_C04D_B627

pub fn LinkedQueue.new(edit tx: Tx) -> LinkedQueue uses Memory, tasks {
  root = tx.make([0, no_record, no_record, 0, 0])
  queue = LinkedQueue { number: root.number, root }
  tx.write(queue.cell(:tag), root.number ^ tag_mask)
  queue
}

// Returns none if no living record has the number, or if that record isn't a queue.
pub fn LinkedQueue.look_up(edit tx: Tx, number: Int) -> LinkedQueue? fails Abort uses Memory {
  queue = LinkedQueue { number, root: try tx.look_up(number) }
  if queue.root.size != Field.all.size { return none }
  if tx.read(queue.cell(:tag)) == number ^ tag_mask { queue } else { none }
}

// Adds an item at the back. It never retries.
pub fn LinkedQueue.push(self, edit tx: Tx, item: Int) fails Abort uses Memory, tasks {
  last = tx.look_up(tx.read(@cell(:tail)))
  number = tx.make([item, no_record]).number
  tx.write(if last is some(record) { record.at(next_cell) } else { @cell(:head) }, number)
  tx.write(@cell(:tail), number)
  tx.write(@cell(:pushed), tx.read(@cell(:pushed)) + 1)
}

// Removes and returns the item at the front. It retries while the queue is empty.
pub fn LinkedQueue.pop(self, edit tx: Tx) -> Int fails Abort uses Memory, tasks {
  first = tx.look_up(tx.read(@cell(:head))) else tx.retry()
  (item, next) = (tx.read(first.at(item_cell)), tx.read(first.at(next_cell)))
  tx.free(first)
  tx.write(@cell(:popped), tx.read(@cell(:popped)) + 1)
  tx.write(@cell(:head), next)
  if next == no_record { tx.write(@cell(:tail), no_record) }
  item
}

// Returns the number of items. Unlike the others, this conflicts with both ends of the queue.
pub fn LinkedQueue.size(self, edit tx: Tx) -> Int fails Abort uses Memory {
  tx.read(@cell(:pushed)) - tx.read(@cell(:popped))
}

// Frees the queue and its items, and wakes its sleepers. An item is only an Int, so if it's the
// number of a record, that record stays.
pub fn LinkedQueue.free(self, edit tx: Tx) fails Abort uses Memory, tasks {
  var next = tx.read(@cell(:head))
  tx.free(@root)
  while tx.look_up(next) is some(record) {
    next = tx.read(record.at(next_cell))
    tx.free(record)
  }
}

fn LinkedQueue.cell(self, field: Field) -> Cell { @root.at(Int(field)) }
