// Helpers for the tests that look inside the stripes.

import ../stm { Memory }
import ./layout { stripe_of }
import ./stripe { Caller, gone_stamp }

// Returns a caller that the memory accepts.
pub fn own_caller(has_turn: Bool = false) -> Caller { Caller { memory: Memory.id(0), has_turn } }

// Returns the numbers of the records that take room, whether or not they're alive.
pub fn stored_records() -> List<Int> {
  numbers: List<Int> = Memory.add_record.calls.filter_map(call => call.result.map(reply => reply.0))
  Set.of(numbers).keys().filter(number => {
    Memory.sample(stripe_of(number), Memory.id(0), number)?.stamp != gone_stamp
  })
}
