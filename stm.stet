// A software transactional memory over integer cells.

pub module

import tasks
import ./engine/cells
import ./engine/layout { Address }
import ./engine/stripe

// Holds the cells. Provide it around all the code that shares them, and around any call that starts
// cores, as in `with stm.Memory = stm.new_memory() { … }`.
pub locked port Memory = stripe.Stripe

// Returns an empty memory, to be passed as it is to `with`.
pub fn new_memory() -> List<stripe.Stripe> uses tasks { cells.new_stripes() }

// Refers to one Int in a memory. Its copies refer to the same one, which lasts as long as the
// memory does.
pub type Cell { memory: tasks.Notify, address: Address }

pub fn Cell.new(value: Int) -> Cell uses Memory { Cells.of([value]).at(0) }

// Refers to a row of cells. To link cells together, store their positions in the row.
pub type Cells { memory: tasks.Notify, first: Address, pub readonly size: Size }

// Makes a cell for each of the values.
pub fn Cells.of(values: [Int]) -> Cells uses Memory {
  (memory, first) = cells.allocate(values)
  Cells { memory, first, size: values.size }
}

// Makes `size` cells that each hold `value`.
pub fn Cells.filled(size: Size, value: Int) -> Cells uses Memory {
  Cells.of(List.filled(size, value))
}

pub fn Cells.at(self, position: Int) -> Cell {
  require 0 <= position < @size

  Cell { memory: @memory, address: @first + position }
}
