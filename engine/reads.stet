// Records a transaction's reads, and keeps them all true of one moment: its snapshot.
//
// There's no global clock for commits to compete over. Each stripe counts its own versions, and the
// log remembers a version that it has seen of each one before the snapshot. A cell that's stamped
// with that version or an older one hasn't changed since, so it belongs to the snapshot. Any other
// cell moves the snapshot up to the present, which is allowed if nothing read so far has changed.

import tasks
import ../stm { Memory }
import ./layout { Address, StripeNumber, all_stretches, stripe_count, stripe_of }
import ./small_list { SmallList }
import ./stripe { Read, Sample, is_locked }

// Moving the snapshot checks every read. Past this many reads, it's cheaper to learn all the
// stripes' versions in one move than to move once for each stripe.
const many_reads = 12

// How many times to look again at a locked cell. A commit is over in a few looks, unless its thread
// has lost the processor.
const max_looks = 32

pub type ReadLog {
  log: SmallList<Read, 8>,
  known_versions: [Size; stripe_count] = [0; stripe_count],
}

pub inline fn ReadLog.new() -> ReadLog {
  ReadLog { log: SmallList.new(Read { address: 0, stamp: 0 }) }
}

pub inline fn ReadLog.entries(self) -> [Read] { @log.items() }

// Returns the cell's value in the snapshot, or none if that's lost to a conflict.
pub inline fn ReadLog.read(edit self, memory: tasks.Notify, address: Address) -> Int? {
  sample = sample_of(memory, address)
  if sample.stamp > @known_versions[stripe_of(address)] {  // A locked stamp is, too.
    return @read_newer(memory, address, sample)
  }

  @log.push(Read { address, stamp: sample.stamp })
  sample.value
}

// Forgets the reads. The versions stay, since they were seen before any later snapshot.
pub fn ReadLog.clear(edit self) { @log.clear() }

// Notes a version that a commit has just made, so that reading its cells again needs no checks.
// Call it only once the attempt has made its last read.
pub fn ReadLog.learn(edit self, stripe: StripeNumber, version: Size) {
  @known_versions[stripe] = version
}

fn ReadLog.read_newer(edit self, memory: tasks.Notify, address: Address, first: Sample) -> Int? {
  sample = try once_unlocked(memory, address, first)
  @known_versions[stripe_of(address)] = sample.version
  earlier_count = @log.size
  @log.push(Read { address, stamp: sample.stamp })

  // The new snapshot is the moment at which the last version is learned. The checks have to come
  // after that, and to cover each read that came before it.
  if earlier_count < many_reads {
    if not are_current(@entries()[..earlier_count]) { return none }
  } else {
    for stripe in 0..stripe_count { @known_versions[stripe] = Memory.latest_version(stripe) }
    if not are_current(@entries()) { return none }
  }

  sample.value
}

fn once_unlocked(memory: tasks.Notify, address: Address, first: Sample) -> Sample? {
  if not is_locked(first.stamp) { return first }
  for _ in 0..max_looks {
    sample = sample_of(memory, address)
    if not is_locked(sample.stamp) { return sample }
  }

  none
}

inline fn sample_of(memory: tasks.Notify, address: Address) -> Sample {
  Memory.sample(stripe_of(address), memory, address) else panic("the cell is from another memory")
}

// Returns whether all of the cells are unlocked, and unchanged since they were read.
pub fn are_current(reads: [Read]) -> Bool {
  all_stretches(
    reads,
    entry => entry.address,
    (stripe, stretch) => Memory.are_current(stripe, stretch),
  )
}
