// Keeps track of the records that an attempt makes, frees or uses.
//
// Making a record is writing its header and its cells, and freeing it is writing 0 to its header.
// Whoever uses one of its cells reads the header too. So the rules for cells cover records, and all
// that's left to do here is to get their room, and give it back.

import tasks
import ../stm { Memory }
import ./layout { Address, RecordSize, StripeNumber, records_per_deal, stripe_count, stripe_of }
import ./recovery
import ./writes { WriteLog }

type Held { header: Address, key: tasks.Notify }

pub type RecordLog {
  // The headers that the attempt has written, in the order of their entries in its write log.
  held: List<Held> = [],

  // The header of the last record that the attempt found alive in its snapshot.
  pub last_alive: Address = 0,

  // The headers of records that it wrote to, which it has yet to read.
  pub unchecked: List<Address> = [],

  // Where the session makes its next records, and how many more it makes there.
  stripe: StripeNumber? = none,
  left_in_deal: Size = 0,
}

pub fn RecordLog.new() -> RecordLog { RecordLog {} }

// Makes room for a record, and returns the header that the attempt has to write next.
pub fn RecordLog.add(edit self, size: RecordSize, writes: WriteLog) -> Address {
  @let_go_of_undone(writes)
  key = tasks.Notify.new()
  (header, is_sweep_due) = Memory.add_record(@next_stripe(), key, size)
  if is_sweep_due { sweep_from(stripe_of(header)) }
  @held.push(Held { header, key })
  header
}

// Call this just before the write that frees a record.
pub fn RecordLog.note_freeing(edit self, header: Address, writes: WriteLog) {
  if writes.get(header) is not none { return }
  @let_go_of_undone(writes)
  key = tasks.Notify.new()
  if Memory.hold(stripe_of(header), key, header) { sweep_from(stripe_of(header)) }
  @held.push(Held { header, key })
}

pub fn RecordLog.check_later(edit self, header: Address) {
  if header != @last_alive and @unchecked.last() != header { @unchecked.push(header) }
}

// Gives back the room of the records that the attempt has left dead. Call it once the attempt has
// been committed or discarded.
pub fn RecordLog.end_attempt(edit self) {
  while not @held.is_empty() { @let_go_of_last() }
  @unchecked.clear()
  @last_alive = 0
}

// One block may abandon any number of alternatives, so their records don't wait for it to end.
pub fn RecordLog.let_go_of_undone(edit self, writes: WriteLog) {
  while @held.last() is some(held) and writes.get(held.header) is none { @let_go_of_last() }
}

fn RecordLog.let_go_of_last(edit self) {
  if @held.pop() is some(held) { Memory.let_go(stripe_of(held.header), held.key) }
}

// Most sessions last for one transaction, so the first deal is of a single record.
fn RecordLog.next_stripe(edit self) -> StripeNumber {
  if @stripe is some(stripe) and @left_in_deal > 0 {
    @left_in_deal -= 1
    return stripe
  }

  count = if @stripe is none { 1 } else { records_per_deal }
  stripe = Memory.deal(0, count)
  (@stripe, @left_in_deal) = (some(stripe), count - 1)
  stripe
}

// Removes the dead records that others have left, in every stripe. It begins where one was found,
// in case this task is about to be stopped too.
fn sweep_from(first: StripeNumber) {
  for i in 0..stripe_count {
    stripe = (first + i) % stripe_count
    recovery.settle_in(stripe)
    Memory.sweep(stripe)
  }
}
