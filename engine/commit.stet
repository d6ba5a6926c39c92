// Commits a transaction: locks the cells that it wrote, checks the stamps of those that it read,
// and then publishes the writes. It never waits for a cell's lock, so commits can't deadlock.
//
// Each step in a stripe costs more than all the work around it, so a commit takes as few as it can.
// Their order lets another task settle a commit that's stopped between two, as recovery.stet says.

part specs/commit

import ../stm { Memory }
import ./layout { first_stretch, stripe_of }
import ./reads { ReadLog }
import ./stripe { Answer, Caller, Owner, Read, Update, Write, as_locked, lock_bit }
import ./writes { WriteLog }

// Logs up to this size are passed whole to each stripe, which picks out its own entries.
const max_small_log = 16

// Makes all of the writes if the answer is `:accepted`, and otherwise none of them.
pub inline fn commit(caller: Caller, edit reads: ReadLog, writes: WriteLog) -> Answer {
  require not writes.is_empty()

  // No write is seen until all of them have their locks, unless one step makes them all.
  claim before Memory.commit(stripe, _, _, _) { are_all_in(stripe, writes.entries()) }
  claim before Memory.commit_update(stripe, _, _) { are_all_in(stripe, writes.entries()) }
  claim before Memory.publish(_, _) {
    every write in writes.entries() { has_lock_for(write) }
  }

  claim before Memory.are_current(_, _, _) {
    every write in writes.entries() { has_lock_for(write) }
  }

  // The only locks that a check overlooks are the commit's own.
  claim before Memory.are_current(_, _, owner) { owner is some(own) and has_locked_at_home(own) }

  // Whichever step it's stopped at, its locks say whether it has begun to publish.
  claim before Memory.lock(stripe, _, owner, _, _) { may_lock(stripe, owner) }
  claim before Memory.lock_update(stripe, _, owner, _) { may_lock(stripe, owner) }
  claim before Memory.publish(stripe, owner) { may_publish(stripe, owner) }
  claim before Memory.release(stripe, owner) { may_release(stripe, owner) }

  // It makes all of the writes or none, and keeps no lock.
  claim if succeeds { has_all_or_none(result, writes.entries()) }
  claim after Memory.lock(stripe, _, owner, _, _) returned :accepted { has_unlocked(stripe, owner) }
  claim after Memory.lock_update(stripe, _, owner, _) returned :accepted {
    has_unlocked(stripe, owner)
  }

  // No read is left unchecked.
  claim if result == :accepted and writes.is_valid() {
    every entry in reads.entries() { has_checked(entry, writes.entries()) }
  }

  claim if result == :accepted and reads.is_true() and (old reads).has_snapshot() {
    reads.has_listed(old reads)
  }

  // The snapshot rule relies on the versions that are learned here.
  claim before ReadLog.learn(_, stripe, version) { has_seen_version(stripe, version) }
  claim reads.is_after(old reads)

  // Most small transactions read one or two cells, and write those same ones. A scan has more
  // entries than that.
  (read, written) = (reads.entries(), writes.entries())
  if read.size == written.size and read[0].address == written[0].address {
    first = update_of(read[0], written[0])
    if read.size == 1 { return commit_update(caller, edit reads, first) }
    if read.size == 2
        and read[1].address == written[1].address
        and stripe_of(read[1].address) != stripe_of(first.address) {
      second = update_of(read[1], written[1])
      return commit_two_updates(caller, edit reads, first, second)
    }
  }

  commit_any(caller, edit reads, writes)
}

inline fn update_of(entry: Read, write: Write) -> Update {
  Update { address: entry.address, stamp: entry.stamp, value: write.value }
}

inline fn commit_update(caller: Caller, edit reads: ReadLog, update: Update) -> Answer {
  stripe = stripe_of(update.address)
  (answer, version) = Memory.commit_update(stripe, caller, update)
  reads.learn(stripe, version)
  answer
}

// This is `commit_small` for two updates in different stripes.
inline fn commit_two_updates(
  caller: Caller,
  edit reads: ReadLog,
  first: Update,
  second: Update,
) -> Answer {
  (owner, other) = (Owner.new(stripe_of(first.address)), stripe_of(second.address))
  var answer = Memory.lock_update(owner.home, caller, owner, first)
  if answer != :accepted { return answer }
  answer = Memory.lock_update(other, caller, owner, second)
  if answer != :accepted { return give_up(answer, owner, [owner.home]) }
  publish(owner, [owner.home, other], edit reads)
  :accepted
}

fn commit_any(caller: Caller, edit reads: ReadLog, writes: WriteLog) -> Answer {
  if not reads.list_all() { return :conflict }
  entries = writes.entries()
  stripe = stripe_of(entries[0].address)

  // A single step can check and write one stripe's cells, so they need no locks.
  if entries.all(write => stripe_of(write.address) == stripe)
      and reads.entries().all(entry => stripe_of(entry.address) == stripe) {
    (answer, version) = Memory.commit(stripe, caller, reads.entries(), entries)
    reads.learn(stripe, version)
    return answer
  }

  if entries.size > max_small_log or reads.entries().size > max_small_log {
    return commit_large(caller, edit reads, writes)
  }

  commit_small(caller, edit reads, entries)
}

fn commit_small(caller: Caller, edit reads: ReadLog, writes: [Write]) -> Answer {
  claim if succeeds { has_all_or_none(result, writes) }
  claim reads.is_after(old reads) and reads.entries() == (old reads).entries()
  claim if result == :accepted {
    every entry in reads.entries() { has_checked(entry, writes) }
  }

  claim after Memory.lock(stripe, _, owner, _, _) returned :accepted { has_unlocked(stripe, owner) }

  owner = Owner.new(stripe_of(writes[0].address))
  var locked = [0; max_small_log], locked_count = 0
  for done, write in writes {
    invariant locked_count <= max_small_log and has_locks_only_in(locked[..locked_count], owner)
    invariant every earlier in writes[..done] {
      locked[..locked_count].has(stripe_of(earlier.address))
    }

    invariant every other in writes {
      if locked[..locked_count].has(stripe_of(other.address)) { has_lock_for(other) }
    }

    invariant every entry in reads.entries() {
      if locked[..locked_count].has(stripe_of(entry.address)) { has_checked_in_lock(entry) }
    }

    invariant done == 0 or locked_count > 0
    invariant locked_count == 0 or (locked[0] == owner.home and has_locked_at_home(owner))
    invariant every i in 1..locked_count { locked[i] != owner.home }
    invariant every entry in reads.entries() {
      if locked_count > 0 and stripe_of(entry.address) == locked[locked_count - 1] {
        has_checked_in_last_lock(entry)
      }
    }

    stripe = stripe_of(write.address)
    if locked[..locked_count].has(stripe) { continue }
    answer = Memory.lock(stripe, caller, owner, reads.entries(), writes)
    if answer != :accepted { return give_up(answer, owner, locked[..locked_count]) }
    locked[locked_count] = stripe
    locked_count += 1
  }

  // The other reads are checked after all the locks are held. Otherwise two transactions could each
  // read a cell that the other writes, and both commit.
  last = locked[locked_count - 1]
  var others = [Read { address: 0, stamp: 0 }; max_small_log], other_count = 0
  for done, entry in reads.entries() {
    invariant every earlier in reads.entries()[..done] {
      is_covered(earlier, last, writes) or others[..other_count].has(earlier)
    }

    others[other_count] = entry
    other_count += Int(not is_covered(entry, last, writes))
  }

  if not are_current(others[..other_count], owner) {
    return give_up(:conflict, owner, locked[..locked_count])
  }

  publish(owner, locked[..locked_count], edit reads)
  :accepted
}

// Returns whether the read is known to hold as the last stripe's step is made, since that step
// checks it or its cell is locked.
inline fn is_covered(entry: Read, last: Int, writes: [Write]) -> Bool {
  stripe_of(entry.address) == last or writes.any(write => write.address == entry.address)
}

fn commit_large(caller: Caller, edit reads: ReadLog, writes: WriteLog) -> Answer {
  claim if succeeds { has_all_or_none(result, writes.entries()) }
  claim reads.is_after(old reads) and reads.entries() == (old reads).entries()
  claim if result == :accepted and writes.is_valid() {
    every entry in reads.entries() { has_checked(entry, writes.entries()) }
  }

  claim after Memory.lock(stripe, _, owner, _, _) returned :accepted { has_unlocked(stripe, owner) }

  var sorted = copy writes.entries()
  sorted.sort_by_int(write => stripe_of(write.address))
  expected = reads.entries().map(entry => {
    if writes.get(entry.address) is none { entry } else { as_locked(entry) }
  })

  owner = Owner.new(stripe_of(sorted[0].address))
  var locked = List<Int>(), start = 0
  while start < sorted.size {
    invariant 0 <= start <= sorted.size and has_locks_only_in(locked, owner)
    invariant every write in sorted[..start] { has_lock_for(write) }
    invariant (start == 0) == locked.is_empty()
    invariant start == 0 or (locked[0] == owner.home and has_locked_at_home(owner))
    invariant start == 0
      or every i in start..sorted.size { stripe_of(sorted[i].address) > owner.home }
    invariant every i in 1..locked.size { locked[i] != owner.home }

    stretch = first_stretch(sorted[start..], write => write.address)
    stripe = stripe_of(stretch[0].address)
    answer = Memory.lock(stripe, caller, owner, [], stretch)
    if answer != :accepted { return give_up(answer, owner, locked) }
    locked.push(stripe)
    start += stretch.size
  }

  if not are_current(expected, owner) { return give_up(:conflict, owner, locked) }
  publish(owner, locked, edit reads)

  // The next long transaction would otherwise check all of its reads at each of these cells.
  for stripe in locked { reads.learn(stripe, Memory.advance(stripe)) }
  :accepted
}

// Publishes in the order that `stripes` were locked in, so the step at home decides the commit.
inline fn publish(owner: Owner, stripes: [Int], edit reads: ReadLog) {
  claim reads.is_after(old reads) and reads.entries() == (old reads).entries()
  claim every stripe in stripes { has_unlocked(stripe, owner) }

  for done, stripe in stripes {
    invariant every earlier in stripes[..done] { Memory.publish(earlier, owner) called }

    reads.learn(stripe, Memory.publish(stripe, owner))
  }
}

// Releases in the opposite order, so the step at home comes last. Returns the refusal.
inline fn give_up(refusal: Answer, owner: Owner, stripes: [Int]) -> Answer {
  claim result == refusal and every stripe in stripes { has_unlocked(stripe, owner) }

  for left, stripe in reverse stripes {
    invariant every later in stripes[left..] { Memory.release(later, owner) called }

    Memory.release(stripe, owner)
  }

  refusal
}

// Returns whether all of the cells are unlocked, and unchanged since they were read. A count
// may be locked by `owner` alone.
pub fn are_current(reads: [Read], owner: Owner? = none) -> Bool {
  claim if result {
    every entry in reads { has_checked_alone(entry) }
  }

  var start = 0
  while start < reads.size {
    stretch = first_stretch(reads[start..], entry => entry.address)
    if not Memory.are_current(stripe_of(stretch[0].address), stretch, owner) { return false }
    start += stretch.size
  }

  true
}
