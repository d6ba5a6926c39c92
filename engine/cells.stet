// Makes a memory's stripes, and the cells in them.

import tasks
import ../stm { Memory }
import ./layout { Address, GroupBits, Row, stripe_count, stripe_of }
import ./stripe { Stripe }

pub fn new_stripes() -> List<Stripe> {
  memory = tasks.Notify.new()
  List.filled_by(stripe_count, _ => stripe.new(memory))
}

pub fn memory_id() -> tasks.Notify { Memory.id(0) }

// Makes a row of cells that hold 0, and returns it with the memory's id. They take no room until
// they're changed.
pub fn reserve(size: Size, group_bits: GroupBits) -> (tasks.Notify, Row) {
  claim result.1.size == size
    and any Memory.reserve(stripe, count) returned reserved {
      stripe == 0 and count == result.1.group_count() and reserved == (result.0, result.1.first)
    }

  (memory, first) = Memory.reserve(0, size.ceil_div(1 << group_bits))
  (memory, Row { first, group_bits, size })
}

// Gives a new group of cells their first values.
pub fn fill(first: Address, values: [Int]) {
  if values.any(value => value != 0) { Memory.fill(stripe_of(first), first, values) }
}
