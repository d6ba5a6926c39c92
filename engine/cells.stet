// Makes a memory's stripes, and the cells in them.

import tasks
import ../stm { Memory }
import ./layout { Address, run_size, stripe_count, stripe_of }
import ./stripe { Stripe }

pub fn new_stripes() -> List<Stripe> {
  memory = tasks.Notify.new()
  List.filled_by(stripe_count, _ => stripe.new(memory))
}

// Makes a cell for each value, and returns the memory's id and the first cell's address.
pub fn allocate(values: [Int]) -> (tasks.Notify, Address) {
  (memory, first) = Memory.reserve(0, values.size)
  for start in 0..values.size by run_size {
    run = values[start..min(start + run_size, values.size)]
    Memory.fill(stripe_of(first + start), first + start, run)
  }

  (memory, first)
}
