// Keeps track of the records that an attempt makes, frees or uses.
//
// Making a record is writing its header and its cells, and freeing it is writing 0 to its header.
// Whoever uses one of its cells reads the header too. So the rules for cells cover records, and all
// that's left to do here is to read those headers, get the records' room, and give it back.

import tasks
import ../stm { Memory }
import ./layout {
  Address, RecordSize, StripeNumber, header_of, records_per_deal, stripe_count, stripe_of,
}
import ./reads { ReadLog }
import ./recovery
import ./writes { WriteLog }

// The state is only made when it's first needed, so that other transactions don't pay for it.
pub type RecordLog { state: Box<State>? = none }

type State {
  // The headers that the attempt has written, in the order of their entries in its write log.
  held: List<Held> = [],

  // The header of the last record that the attempt found alive in its snapshot.
  last_alive: Address = 0,

  // The headers of records that it wrote to, which it has yet to read.
  unchecked: List<Address> = [],

  // Where the session makes its next records, and how many more it makes there.
  stripe: StripeNumber? = none,
  left_in_deal: Size = 0,
}

type Held { header: Address, key: tasks.Notify }

pub inline fn RecordLog.new() -> RecordLog { RecordLog {} }

// Makes room for a record, and returns the header that the attempt has to write next.
pub fn RecordLog.add(edit self, size: RecordSize, writes: WriteLog) -> Address {
  edit state = @state_or_new()
  state.let_go_of_undone(writes)
  key = tasks.Notify.new()
  (header, is_sweep_due) = Memory.add_record(state.next_stripe(), key, size)
  if is_sweep_due { sweep_from(stripe_of(header)) }
  state.held.push(Held { header, key })
  header
}

// Call this just before the write that frees a record.
pub fn RecordLog.note_freeing(edit self, header: Address, writes: WriteLog) {
  if writes.get(header) is not none { return }
  edit state = @state_or_new()
  state.let_go_of_undone(writes)
  key = tasks.Notify.new()
  if Memory.hold(stripe_of(header), key, header) { sweep_from(stripe_of(header)) }
  state.held.push(Held { header, key })
}

// Returns the record's size in the snapshot, which is 0 unless it's alive there, or none if that's
// lost to a conflict.
pub fn RecordLog.read_size(
  edit self,
  memory: tasks.Notify,
  header: Address,
  has_turn: Bool,
  edit reads: ReadLog,
  writes: WriteLog,
) -> Int? {
  edit state = @state_or_new()

  // An abandoned alternative's records have to go first, or removing one would change what's read.
  state.let_go_of_undone(writes)
  size = try reads.read_header(memory, header, has_turn)
  if size != 0 { state.last_alive = header }
  size
}

// Panics unless the cell's record is alive. Returns false if a conflict keeps it from finding out.
pub fn RecordLog.check_alive(
  edit self,
  memory: tasks.Notify,
  address: Address,
  has_turn: Bool,
  edit reads: ReadLog,
  writes: WriteLog,
) -> Bool {
  claim reads.continues(old reads, result)

  header = header_of(address)
  if writes.get(header) is some(size) {
    panic_if_gone(size)
  } else if header != @state?.last_alive {
    panic_if_gone(@read_size(memory, header, has_turn, edit reads, writes) else return false)
  }

  true
}

// Does as much of `check_alive` as needs no read, and leaves the rest to `check_noted_writes`.
pub fn RecordLog.note_write(edit self, address: Address, writes: WriteLog) {
  header = header_of(address)
  if writes.get(header) is some(size) { return panic_if_gone(size) }
  edit state = @state_or_new()
  if header != state.last_alive and state.unchecked.last() != header {
    state.unchecked.push(header)
  }
}

// Finishes those checks, and answers as `check_alive` does. It goes by the snapshot alone, since
// the block may have freed a record after it wrote to it.
pub fn RecordLog.check_noted_writes(
  edit self,
  memory: tasks.Notify,
  has_turn: Bool,
  edit reads: ReadLog,
  writes: WriteLog,
) -> Bool {
  claim reads.continues(old reads, result)

  while @state_or_new().unchecked.pop() is some(header) {
    if header == @state?.last_alive { continue }
    panic_if_gone(@read_size(memory, header, has_turn, edit reads, writes) else return false)
  }

  true
}

// Returns whether `check_noted_writes` would have nothing to do.
pub inline fn RecordLog.is_checked(self) -> Bool {
  state = @state else return true
  state.unchecked.is_empty()
}

// Gives back the room of the records that the attempt has left dead. Call it once the attempt has
// been committed or discarded.
pub inline fn RecordLog.end_attempt(edit self) {
  if edit @state is some(state) { state.end_attempt() }
}

// `size` is what the record's header holds.
fn panic_if_gone(size: Int) {
  if size == 0 { panic("the record has been freed, or was never committed") }
}

inline fn RecordLog.state_or_new(edit self) -> edit State {
  if @state is none { @state = Box.of(State {}) }
  edit state = @state else panic("it was just made")
  state.value
}

fn State.end_attempt(edit self) {
  while not @held.is_empty() { @let_go_of_last() }
  @unchecked.clear()
  @last_alive = 0
}

// One block may abandon any number of alternatives, so their records don't wait for it to end.
fn State.let_go_of_undone(edit self, writes: WriteLog) {
  while @held.last() is some(held) and writes.get(held.header) is none { @let_go_of_last() }
}

fn State.let_go_of_last(edit self) {
  if @held.pop() is some(held) { Memory.let_go(stripe_of(held.header), held.key) }
}

// Most sessions last for one transaction, so the first deal is of a single record.
fn State.next_stripe(edit self) -> StripeNumber {
  if @stripe is some(stripe) and @left_in_deal > 0 {
    @left_in_deal -= 1
    return stripe
  }

  count = if @stripe is none { 1 } else { records_per_deal }
  stripe = Memory.deal(0, count)
  (@stripe, @left_in_deal) = (some(stripe), count - 1)
  stripe
}

// Removes the dead records that others have left, in every stripe. It begins where one was found,
// in case this task is about to be stopped too.
fn sweep_from(first: StripeNumber) {
  for i in 0..stripe_count {
    stripe = (first + i) % stripe_count
    recovery.settle_in(stripe)
    Memory.sweep(stripe)
  }
}
