// A first-in, first-out queue of Ints, as an example of a structure that's built on `stm`. It has
// no locks of its own, and any of its operations can be part of a larger transaction.

pub module

import ./stm { Abort, Cell, Cells, Memory, Tx }

pub type Capacity = Size where it >= 1

// A ring of slots. Each slot says whether it's full, so that `push` needn't read `head` and `pop`
// needn't read `tail`. A producer and a consumer then conflict only when they're at the same slot.
//
// Copies of a Queue refer to the same items.
pub type Queue {
  pub readonly capacity: Capacity,
  head: Cell,    // The slot of the oldest item.
  tail: Cell,    // The slot for the next item.
  slots: Cells,  // Two cells for each slot: its state, and its item.
}

const empty = 0
const full = 1

pub fn Queue.new(capacity: Capacity) -> Queue uses Memory {
  Queue { capacity, head: Cell.new(0), tail: Cell.new(0), slots: Cells.filled(2 * capacity, empty) }
}

// Adds an item at the back. It retries while the queue is full.
pub fn Queue.push(self, edit tx: Tx, item: Int) fails Abort uses Memory {
  slot = tx.read(@tail)
  tx.retry_unless(tx.read(@state(slot)) == empty)
  tx.write(@state(slot), full)
  tx.write(@item(slot), item)
  tx.write(@tail, @after(slot))
}

// Removes and returns the item at the front. It retries while the queue is empty.
pub fn Queue.pop(self, edit tx: Tx) -> Int fails Abort uses Memory {
  slot = tx.read(@head)
  tx.retry_unless(tx.read(@state(slot)) == full)
  tx.write(@state(slot), empty)
  tx.write(@head, @after(slot))
  tx.read(@item(slot))
}

// Returns the number of items. Unlike the others, this conflicts with both ends of the queue.
pub fn Queue.size(self, edit tx: Tx) -> Int fails Abort uses Memory {
  (head, tail) = (tx.read(@head), tx.read(@tail))
  if head == tail and tx.read(@state(head)) == full { return @capacity }
  (tail - head).floor_mod(@capacity)
}

fn Queue.state(self, slot: Int) -> Cell { @slots.at(2 * slot) }

fn Queue.item(self, slot: Int) -> Cell { @slots.at(2 * slot + 1) }

fn Queue.after(self, slot: Int) -> Int {
  if slot + 1 == @capacity { 0 } else { slot + 1 }
}
