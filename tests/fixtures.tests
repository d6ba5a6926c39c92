// Helpers for the tests that run transactions. `meanwhile` is in stm.tests.

import ../stm { Cell, Cells, Record, Tx, atomically }
import ../engine/layout { usual_group_size }
import ../test/common { add }

pub data Refused {}

pub fn values_of(row: Cells) -> List<Int> {
  atomically(tx => List.filled_by(row.size, i => tx.read(row.at(i))))
}

pub fn value_of(cell: Cell) -> Int { atomically(tx => tx.read(cell)) }

pub fn make_record(values: [Int]) -> Record { atomically(tx => tx.make(values)) }

pub fn take_one(edit tx: Tx, tokens: Cell) {
  tx.retry_unless(tx.read(tokens) > 0)
  add(edit tx, tokens, -1)
}

// Lets a block tell which attempt it's on.
pub shared port Attempts = AttemptCount { next }

pub data AttemptCount { count: Int = 0 }

pub fn AttemptCount.next(edit self) -> Int {
  @count += 1
  @count
}

// The distances between two cells that put them in one group, in two stripes, and in one stripe.
pub const lap = usual_group_size * layout.stripe_count
pub const gaps = [1, usual_group_size, lap]
