// Says where each cell is kept. Cells are numbered in the order that they're made, and are dealt
// out to the stripes in runs, so that a small record sits in one stripe and about one cache line.

pub const stripe_count = 64
pub const run_size = 4

pub type Address = Size
pub type StripeNumber = Int where 0 <= it < stripe_count

pub fn stripe_of(address: Address) -> StripeNumber { address / run_size % stripe_count }

// Returns the cell's position in its stripe.
pub fn slot_of(address: Address) -> Size {
  address / (run_size * stripe_count) * run_size + address % run_size
}

pub proof fn cells_never_share_a_place(a: Address, b: Address) {
  claim if a != b { stripe_of(a) != stripe_of(b) or slot_of(a) != slot_of(b) }
}

// Calls `visit` with each stretch of neighboring items that are in one stripe, until it returns
// false. Returns whether it never did. Unlike `chunks_by`, this doesn't allocate.
pub inline fn all_groups<T: Any>(
  items: [T],
  address_of: fn(T) -> Address,
  visit: fn(StripeNumber, [T]) -> Bool,
) -> Bool {
  var start = 0
  while start < items.size {
    stripe = stripe_of(address_of(items[start]))
    var end = start + 1
    while end < items.size and stripe_of(address_of(items[end])) == stripe { end += 1 }
    if not visit(stripe, items[start..end]) { return false }
    start = end
  }

  true
}
