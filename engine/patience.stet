// Decides when a transaction gets its exclusive turn.

// An attempt is long if it has logged this many reads and writes.
const long_size = 1024

pub type Patience { conflicts_left: Size, first_long_size: Size? = none }

pub inline fn Patience.new(max_conflicts: Size) -> Patience {
  Patience { conflicts_left: max_conflicts }
}

pub inline fn Patience.is_spent(self) -> Bool { @conflicts_left == 0 }

// If other commits keep giving a block more to read, each attempt may be several times as long as
// the last, so it can't wait for the set number. That shows within an attempt, which is then
// outrun, or else from one attempt to the next.
pub fn Patience.count_conflict(edit self, attempt_size: Size, was_outrun: Bool) {
  require not @is_spent()
  claim @conflicts_left < old @conflicts_left

  if @first_long_size is none and attempt_size >= long_size { @first_long_size = attempt_size }
  has_doubled = @first_long_size is some(first) and attempt_size >= 2 * first
  @conflicts_left = if was_outrun or has_doubled { 0 } else { @conflicts_left - 1 }
}
