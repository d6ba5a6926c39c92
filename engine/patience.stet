// Decides when a transaction gets its exclusive turn. That's after its set number of conflicts, or
// sooner if other commits keep giving it more to read. Such a block might never have a stale
// read, so two of the rules here say when reads.stet has to report a conflict without one.

// An attempt is long if it has logged this many entries.
const long_size = 1024

pub inline fn is_long(size: Size) -> Bool { size >= long_size }

// A read is fresh if its cell changed after the attempt began. Moving the snapshot for every one
// would let other commits keep a block going forever, as by pushing to a queue that it's draining.
// So an attempt that has made this many is outrun, and its next move is a conflict.
const max_fresh_reads = 16

pub inline fn is_outrun(fresh_reads: Size) -> Bool { fresh_reads >= max_fresh_reads }

// A removed record doesn't say when it was freed, so looking it up checks the earlier reads
// whenever its stripe's version has moved. On a busy memory, a long attempt could do that at every
// lookup. So after this many such checks, the next is a conflict.
const max_long_checks = 8

pub inline fn are_too_many_checks(long_checks: Size) -> Bool { long_checks > max_long_checks }

pub type Patience { conflicts_left: Size, first_long_size: Size? = none }

pub inline fn Patience.new(max_conflicts: Size) -> Patience {
  Patience { conflicts_left: max_conflicts }
}

pub inline fn Patience.is_spent(self) -> Bool { @conflicts_left == 0 }

// If other commits keep giving a block more to read, each attempt may be several times as long as
// the last, so it can't wait for the set number. That shows within an attempt, which is then
// outrun, or else from one attempt to the next.
pub fn Patience.count_conflict(edit self, attempt_size: Size, fresh_reads: Size) {
  require not @is_spent()
  claim @conflicts_left < old @conflicts_left

  if @first_long_size is none and is_long(attempt_size) { @first_long_size = attempt_size }
  has_doubled = @first_long_size is some(first) and attempt_size >= 2 * first
  @conflicts_left = if is_outrun(fresh_reads) or has_doubled { 0 } else { @conflicts_left - 1 }
}
