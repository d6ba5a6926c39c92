// A stripe keeps one share of the cells. Each method is one indivisible step, and its first
// argument is the stripe's number, by which the `Memory` port picks the stripe.

// The type has to be public for a port to be made from it. Its methods are not.
pub module

import tasks
import ./layout { Address, run_size, slot_of }

// `stamp` is the stripe's version as of the cell's last change, or 0 if it has never changed.
type Slot { value: Int, stamp: Size }

// A cell and its stripe's version, as they were at one moment.
internal data Sample { value: Int, stamp: Size, version: Size }

pub port type Stripe {
  memory: tasks.Notify,
  version: Size = 0,
  slots: List<Slot> = [],

  // The whole memory has one of these, which the first stripe keeps.
  next_address: Address = 0,

  // Without this, a write to one stripe would evict its neighbor from the other cores' caches.
  _padding: [u8; 128] = [0; 128],
}

internal fn new(memory: tasks.Notify) -> Stripe { Stripe { memory } }

// Sets addresses aside for `count` new cells, and returns the first along with the memory's id.
// They start a new run, so that cells which are made separately seldom share a stripe.
internal fn Stripe.reserve(edit self, _stripe: Int, count: Size) -> (tasks.Notify, Address) {
  first = @next_address
  @next_address += count.round_up(run_size)
  (@memory, first)
}

// Gives a run of new cells their first values.
internal fn Stripe.fill(edit self, _stripe: Int, first: Address, values: [Int]) {
  start = slot_of(first)
  @slots.grow_to(start + values.size, Slot { value: 0, stamp: 0 })
  for offset, value in values { @slots[start + offset].value = value }
}

// Returns none if the cell belongs to another memory.
internal fn Stripe.sample(self, _stripe: Int, memory: tasks.Notify, address: Address) -> Sample? {
  if memory != @memory { return none }
  slot = @slots[slot_of(address)]
  Sample { value: slot.value, stamp: slot.stamp, version: @version }
}
