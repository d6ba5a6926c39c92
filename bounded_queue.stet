// A first-in, first-out queue of Ints, as an example of a structure that's built on `stm`. It has
// no locks of its own, and any of its operations can be part of a larger transaction.

pub module

import ./stm { Abort, Cell, Cells, Memory, Tx }

pub type Capacity = Size where it >= 1

// A ring of slots. Each slot says whether it's full, so that `push` needn't read the head and `pop`
// needn't read the tail. A producer and a consumer then conflict only when they're at the same
// slot.
//
// Copies of a Queue refer to the same items.
pub type Queue {
  pub readonly capacity: Capacity,
  head: Cell,  // The slot of the oldest item.
  tail: Cell,  // The slot for the next item.
  slots: Cells,
  escaped_items: Cells,
}

// A full slot holds its item with the top bit flipped. That would give the two lowest Ints these
// codes, so they're kept in `escaped_items`.
const empty = 0
const escaped = 1
const top_bit = Int.min_value()

// The head and the tail each have a cache line, after the slots.
const cells_per_line = 4

pub fn Queue.new(capacity: Capacity) -> Queue uses Memory {
  // With all of these in one group, an operation reads in one step and commits in another.
  size = capacity + 2 * cells_per_line
  slots = Cells.grouped(size, size)
  Queue {
    capacity,
    head: slots.at(size - 1 - cells_per_line),
    tail: slots.at(size - 1),
    slots,
    escaped_items: Cells.filled(capacity, 0),
  }
}

// Adds an item at the back. It retries while the queue is full.
pub fn Queue.push(self, edit tx: Tx, item: Int) fails Abort uses Memory {
  slot = tx.follow(@tail, @slots, 1)
  tx.retry_unless(tx.read(@slots.at(slot)) == empty)
  var code = item ^ top_bit
  if code == empty or code == escaped {
    code = escaped
    tx.write(@escaped_items.at(slot), item)
  }

  tx.write(@slots.at(slot), code)
  tx.write(@tail, @after(slot))
}

// Removes and returns the item at the front. It retries while the queue is empty.
pub fn Queue.pop(self, edit tx: Tx) -> Int fails Abort uses Memory {
  slot = tx.follow(@head, @slots, 1)
  code = tx.read(@slots.at(slot))
  tx.retry_unless(code != empty)
  tx.write(@slots.at(slot), empty)
  tx.write(@head, @after(slot))
  if code == escaped { tx.read(@escaped_items.at(slot)) } else { code ^ top_bit }
}

// Returns the number of items. Unlike the others, this conflicts with both ends of the queue.
pub fn Queue.size(self, edit tx: Tx) -> Int fails Abort uses Memory {
  (head, tail) = (tx.read(@head), tx.read(@tail))
  if head == tail and tx.read(@slots.at(head)) != empty { return @capacity }
  (tail - head).floor_mod(@capacity)
}

fn Queue.after(self, slot: Int) -> Int {
  if slot + 1 == @capacity { 0 } else { slot + 1 }
}
