// Finishes or undoes the commits of tasks that were stopped. A limit can stop a task between any
// two steps, and leave no room to run its cleanups, so this falls to whoever meets one of its
// locks.
//
// The locks themselves say which it should be. A commit's home stripe is the first that it locks
// in, the first that it publishes in, and the last that it releases in. So while it has a lock at
// home, it has published nothing. If it only has locks elsewhere, it has begun to publish.
//
// The steps here keep to the same order, and do nothing where the locks are already gone. So any
// number of tasks may take them at once, and those may be stopped too.

import ../stm { Memory }
import ./layout { Address, stripe_count, stripe_of }
import ./stripe { Owner, Read, Write }

// A stop wakes nobody, so a task that waits for a commit to end looks at it again this often.
pub const recheck_time = 10ms

// Settles each stopped commit that has a lock in the stripe. One that's only slow is left alone.
pub fn settle_in(stripe: Int) {
  claim before settle(owner) {
    any Memory.stopped_owner(_) returned found { found == owner }
  }

  claim last Memory.stopped_owner(stripe) returned none

  while Memory.stopped_owner(stripe) is some(owner) { settle(owner) }
}

// These do that once in each stripe that has any of the cells.
pub fn settle_for_reads(reads: [Read]) { settle_among(reads, entry => entry.address) }

pub fn settle_for_writes(writes: [Write]) { settle_among(writes, write => write.address) }

fn settle_among<T: Any>(items: [T], address_of: fn(T) -> Address) {
  var is_done = [false; stripe_count]
  for item in items {
    stripe = stripe_of(address_of(item))
    if not replace(edit is_done[stripe], true) { settle_in(stripe) }
  }
}

fn settle(owner: Owner) {
  claim before Memory.publish(_, given) {
    given == owner and Memory.has_locks_of(owner.home, owner) returned false
  }

  claim before Memory.release(stripe, given) {
    given == owner
      and Memory.has_locks_of(owner.home, owner) returned true
      and (stripe != owner.home or every other in 0..stripe_count {
        other == owner.home or Memory.release(other, owner) called
      })
  }

  claim (every stripe in 0..stripe_count { Memory.publish(stripe, owner) called })
    or every stripe in 0..stripe_count { Memory.release(stripe, owner) called }

  if not Memory.has_locks_of(owner.home, owner) {
    for stripe in 0..stripe_count { _ = Memory.publish(stripe, owner) }
    return
  }

  for stripe in 0..stripe_count {
    invariant every other in 0..stripe {
      other == owner.home or Memory.release(other, owner) called
    }

    if stripe != owner.home { Memory.release(stripe, owner) }
  }

  Memory.release(owner.home, owner)
}
