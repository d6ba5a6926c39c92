// Commits a transaction: locks the cells that it wrote, checks the stamps of those that it read,
// and then publishes the writes. It never waits for a cell's lock, so commits can't deadlock.

import tasks
import ../stm { Memory }
import ./layout { StripeNumber, all_stretches, stripe_of }
import ./reads { ReadLog, are_current }
import ./stripe { Answer, Caller, Change, Read }
import ./writes { WriteLog }

// A commit's work, in buffers that the next commit can use again.
pub type Plan {
  changes: List<Change> = [],  // These are in order of their stripes.
  unwritten_reads: List<Read> = [],
}

pub fn Plan.new() -> Plan { Plan {} }

// The cell locks of one commit. `stripes` has a bit for each stripe that it writes to.
//
// A limit on time or memory can stop a task between any two steps. The cleanup then finishes the
// commit or undoes it, so that no cell stays locked and no transaction is left half done.
unique type Locks { owner: tasks.Notify, stripes: u64 } cleanup settle(owner, stripes)

// Makes all of the writes if the answer is `:accepted`, and otherwise none of them.
pub fn commit(caller: Caller, edit reads: ReadLog, writes: WriteLog, edit plan: Plan) -> Answer {
  require not writes.is_empty()

  stripe = stripe_of(writes.entries()[0].address)
  if writes.entries().all(write => stripe_of(write.address) == stripe)
      and reads.entries().all(entry => stripe_of(entry.address) == stripe) {
    return Memory.commit(stripe, caller, reads.entries(), writes.entries())
  }

  plan.prepare(reads.entries(), writes)
  plan.carry_out(caller, edit reads)
}

fn Plan.prepare(edit self, reads: [Read], writes: WriteLog) {
  @changes.clear()
  for write in writes.entries() {
    @changes.push(Change { address: write.address, value: write.value, read_stamp: none })
  }

  @unwritten_reads.clear()
  for entry in reads {
    match writes.position_of(entry.address) {
      some(position) => @changes[position].read_stamp = entry.stamp
      none => @unwritten_reads.push(entry)
    }
  }

  sort_by_stripe(edit @changes)
}

// Up to this many changes, the library's sort takes longer to set up than an insertion sort to run.
const few_changes = 16

fn sort_by_stripe(edit changes: [Change]) {
  if changes.size > few_changes {
    return changes.sort_by_int(change => stripe_of(change.address))
  }

  for next in 1..changes.size {
    var at = next
    while at > 0 and stripe_of(changes[at - 1].address) > stripe_of(changes[at].address) {
      changes.swap(at - 1, at)
      at -= 1
    }
  }
}

fn Plan.carry_out(self, caller: Caller, edit reads: ReadLog) -> Answer {
  var stripes: u64 = 0
  for change in @changes { stripes |= u64(1) << stripe_of(change.address) }
  owner = tasks.Notify.new()
  locks = Locks { owner, stripes }

  var answer = Answer.accepted, locked: u64 = 0
  has_all_locks = all_stretches(
    @changes,
    change => change.address,
    (stripe, stretch) => {
      answer = Memory.lock(stripe, caller, owner, stretch)
      if answer == :accepted { locked |= u64(1) << stripe }
      answer == :accepted
    },
  )

  // These are checked after all the locks are held. Otherwise two transactions could each read a
  // cell that the other writes, and both commit.
  if has_all_locks and not are_current(@unwritten_reads) { answer = :conflict }

  if answer == :accepted {
    each_stripe(locked, stripe => reads.learn(stripe, Memory.publish(stripe, owner)))
  } else {
    release(owner, locked)
  }

  locks.cancel_cleanup()
  answer
}

// The lowest stripe is locked first, published first and released last. So if it's still locked,
// nothing has been published. If it isn't, any locks that are left belong to a commit that has
// begun to publish.
fn settle(owner: tasks.Notify, stripes: u64) {
  if Memory.has_locks_of(stripes.trailing_zeros(), owner) {
    release(owner, stripes)
  } else {
    publish(owner, stripes)
  }
}

fn publish(owner: tasks.Notify, stripes: u64) {
  each_stripe(stripes, stripe => _ = Memory.publish(stripe, owner))
}

fn release(owner: tasks.Notify, stripes: u64) {
  var left = stripes
  while left != 0 {
    highest = left.bit_width() - 1
    Memory.release(highest, owner)
    left ^= u64(1) << highest
  }
}

// Visits the stripes from the lowest up.
inline fn each_stripe(stripes: u64, visit: fn(StripeNumber)) {
  var left = stripes
  while left != 0 {
    visit(left.trailing_zeros())
    left &= left - 1
  }
}
