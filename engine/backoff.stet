// Spins for a moment after a conflict. Cores that try again at once keep taking the same stripes
// from each other, and together do far less than one of them would alone.

// A pause starts at about 2 us, and doubles with each conflict up to about 30 us. A sleep would
// take longer than that to end.
const first_spins = 1024
const max_doublings = 4

// Each spin stirs `noise`, which keeps the compiler from dropping the loop.
pub type Backoff { noise: u64 = 0 }

pub fn Backoff.new() -> Backoff { Backoff {} }

// `conflicts` is how many the transaction has had before this one.
pub fn Backoff.pause(edit self, conflicts: Size) {
  for _ in 0..(first_spins << min(conflicts, max_doublings)) {
    @noise = ((@noise ^ (@noise >> 29)) *% 0x9E3779B97F4A7C15) +% 1
  }
}
