// Finishes or undoes the commits of tasks that were stopped. A limit can stop a task between any
// two steps, and leave no room to run its cleanups, so this falls to whoever meets one of its
// locks.
//
// The locks themselves say which it should be. A commit's home stripe is the first that it locks
// in, the first that it publishes in, and the last that it releases in. So while it has a lock at
// home, it has published nothing. If it only has locks elsewhere, it has begun to publish.
//
// The steps here keep to the same order, and do nothing where the locks are already gone. So any
// number of tasks may take them at once, and those may be stopped too.

import ../stm { Memory }
import ./layout { Address, stripe_count, stripe_of }
import ./stripe { Owner, Read, Write }

// A stop wakes nobody, so a task that waits for a commit to end looks at it again this often.
pub const recheck_time = 10ms

// Settles each stopped commit that has a lock in the stripe. One that's only slow is left alone.
pub fn settle_in(stripe: Int) {
  while Memory.stopped_owner(stripe) is some(owner) { settle(owner) }
}

// These do that once in each stripe that has any of the cells.
pub fn settle_for_reads(reads: [Read]) { settle_among(reads, entry => entry.address) }

pub fn settle_for_writes(writes: [Write]) { settle_among(writes, write => write.address) }

fn settle_among<T: Any>(items: [T], address_of: fn(T) -> Address) {
  var is_done = [false; stripe_count]
  for item in items {
    stripe = stripe_of(address_of(item))
    if not replace(edit is_done[stripe], true) { settle_in(stripe) }
  }
}

fn settle(owner: Owner) {
  if not Memory.has_locks_of(owner.home, owner) {
    for stripe in 0..stripe_count { _ = Memory.publish(stripe, owner) }
    return
  }

  for stripe in 0..stripe_count {
    if stripe != owner.home { Memory.release(stripe, owner) }
  }

  Memory.release(owner.home, owner)
}
