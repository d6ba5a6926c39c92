// A stripe keeps one share of the cells. Each method is one indivisible step, and its first
// argument is the stripe's number, by which the `Memory` port picks the stripe.

// The type has to be public for a port to be made from it. Its methods are not.
pub module

part specs/stripe

import semaphore
import tasks
import ./alarms { Alarms, is_woken, wake }
import ./holds { Holds }
import ./layout {
  StripeNumber, first_count_address, group_of, header_for, is_count, is_header, is_in_record,
  max_group_size, offset_of, position_in_record, records_per_deal, stripe_count, stripe_of,
}
import ./record_table { RecordTable }
import ./small_list { SmallList }

// A cell's versioned lock. It rises with each change to the cell, and is 0 if there hasn't been
// one. While a commit has the cell locked, `lock_bit` is set too. That's higher than any version,
// so a single comparison tests that a cell is both old enough and unlocked.
internal type Stamp = Int where it >= 0

internal const lock_bit = 1 << 62

// A removed record's cells have this stamp for good. It too is higher than any version.
internal const gone_stamp = 1 << 57

// A stripe's count of living records is read as a cell is. Its stamps start higher still, so no
// commit can write to it, and changing it needn't move the version.
const first_count_stamp = gone_stamp + 1

internal type WritableStamp = Int where 0 <= it < gone_stamp

internal fn is_locked(stamp: Stamp) -> Bool { stamp >= lock_bit }

internal fn without_lock(stamp: Stamp) -> Stamp { stamp % lock_bit }

internal data Slot { value: Int, stamp: Stamp }

// A cell that isn't stored yet is in this state.
internal const blank = Slot { value: 0, stamp: 0 }

internal const gone = Slot { value: 0, stamp: gone_stamp }

// A group doubles as it grows, and starts with a whole cache line, so that it doesn't share one
// with another stripe's cells.
const slots_per_line = 4

// A commit that takes locks, the unit of work that's making it, and the stripe of its first lock.
// That's all that recovery.stet needs to settle it.
pub data Owner { id: tasks.Notify, unit: tasks.UnitId, home: Int }

internal inline fn Owner.new(home: StripeNumber) -> Owner uses tasks {
  Owner { id: tasks.Notify.new(), unit: tasks.current_unit(), home }
}

// The value that a locked cell will get if its owner's commit goes ahead.
type Staged { owner: Owner, address: Address, value: Int }

// The work that has an exclusive turn, and a key that's woken for it at each unlocking. Making
// this in each stripe would double the cost of a turn.
pub data Closer { unit: tasks.UnitId, key: tasks.Notify }

internal fn Closer.new() -> Closer uses tasks {
  Closer { unit: tasks.current_unit(), key: tasks.Notify.new() }
}

internal data Read { address: Address, stamp: Stamp }
internal data Write { address: Address, value: Int }

// A write to a cell that was read, with the stamp that it must still have. A cell that's locked or
// gone is never read.
internal data Update { address: Address, stamp: WritableStamp, value: Int }

// Returns what the read should find once its own transaction has locked the cell.
internal fn as_locked(entry: Read) -> Read { Read { ..entry, stamp: entry.stamp + lock_bit } }

// A step's parameters need public types too.
pub type Address = layout.Address
pub type Row = layout.Row
pub type RecordSize = layout.RecordSize
pub type GroupBits = layout.GroupBits

pub type Answer = accepted | conflict | closed | wrong_memory

// Who is asking to commit.
pub data Caller { memory: tasks.Notify, has_turn: Bool }

// A cell and its stripe's version, as they were at one moment.
internal data Sample { value: Int, stamp: Stamp, version: Size }

// The neighboring cells that were copied along with a sample. `newest` is the highest stamp among
// them and the sample's.
internal data Batch { sample: Sample, first: Address, size: Size, newest: Stamp }

// Every step reads the first few fields, so they're seldom written, and stay in each core's cache.
// The padding keeps those that are written often out of their cache lines.
pub unique port type Stripe {
  // This tells one memory's cells from another's, so no copy of the stripe may have it too.
  memory: tasks.Notify,

  // Each change gets a stamp above this. Most get the next number, and leave the version as it is.
  // It moves up only when a cell changes for a second time, a reader asks, or a record is removed.
  version: Size = 1,
  groups: List<List<Slot>> = [],

  // This is set while the stripe is closed for an exclusive turn.
  closer: Closer? = none,

  // These are told of each lock, change and unlock, so that they can wake the sleepers.
  alarms: Alarms = Alarms.new(),
  _padding: [Int; 8] = [0; 8],
  staged: SmallList<Staged, 16>,
  records: RecordTable = RecordTable.new(),
  holds: Holds = Holds.new(),

  // The whole memory has one of each of these, which the first stripe keeps.
  next_address: Size = 0,
  dealt_count: Size = 0,
  line: semaphore.Semaphore,
}
  // No group is stored for a count's or a record's addresses.
  claim @groups.size <= first_count_address / (max_group_size * stripe_count)
  // No address is given out twice.
  claim every pub method {
    every address: Address {
      if (old @records).has_given_out(address) { @records.has_given_out(address) }
    }
  }
  claim every pub method {
    @memory == old @memory and @next_address >= old @next_address
  }
  claim every pub method {
    if (old self).has_no_stamp_ahead() { @has_no_stamp_ahead() }
  }
  // No value changes without a stamp that's above its last one, and above any version that a reader
  // has seen. `fill` is only for cells that nobody has yet.
  claim every pub method except [fill] {
    if (old self).has_no_stamp_ahead() { @follows(old self) }
  }
  // A record that's gone stays so, and none goes without the version moving.
  claim every pub method {
    every address: Address {
      if (old self).is_gone(address) {
        @is_gone(address)
      } else {
        not @is_gone(address) or @version > old @version
      }
    }
  }
  // No other step changes a cell, locks or unlocks one, or closes or opens the stripe.
  claim every pub method except [
    fill,
    commit,
    commit_update,
    publish,
    add_record,
    hold,
    let_go,
    sweep,
  ] {
    every address: Address { @published(address) == (old self).published(address) }
  }
  // The count changes only as values are stored, and always gets a higher stamp.
  claim every pub method { @records.count_follows(old @records) }
  claim every pub method except [fill, commit, commit_update, publish] {
    @records.times_count_changed == old @records.times_count_changed
  }
  claim every pub method except [lock, lock_update, publish, release] { @has_same_locks(old self) }
  claim every pub method except [close, open, open_if_stopped] { @closer == old @closer }
  // The two that lock keep this for the stripe that they're told is theirs.
  claim every pub method except [lock, lock_update] {
    every stripe: Int {
      if (old self).knows_its_locks(stripe) { @knows_its_locks(stripe) }
    }
  }
  // A sleeper isn't forgotten until it's woken or leaves.
  claim every pub method except [unwatch] { @keeps_or_wakes(old self) }

internal fn new(memory: tasks.Notify) -> Stripe {
  claim every address: Address { result.cell(address) == blank }
  claim result.has_no_stamp_ahead() and result.closer is none and result.records.alive_count == 0
  claim every stripe: Int { result.knows_its_locks(stripe) }

  Stripe {
    memory,
    staged: SmallList.new(Staged { owner: Owner.new(0), address: 0, value: 0 }),
    line: semaphore.Semaphore.new(1),
  }
}

// Sets addresses aside for `count` new groups, and returns the first along with the memory's id.
internal fn Stripe.reserve(edit self, _stripe: Int, count: Size) -> (tasks.Notify, Address) {
  claim result == (@memory, old @next_address)
  claim @next_address == result.1 + count * max_group_size

  first = @next_address
  @next_address += count * max_group_size
  (@memory, first)
}

// Gives a new group of cells their first values.
internal fn Stripe.fill(edit self, _stripe: Int, first: Address, values: [Int]) {
  claim every address: Address {
    if offset_of(first) + values.size <= max_group_size and stripe_of(address) == stripe_of(first) {
      @cell(address).value == (values.get(address - first) else (old self).cell(address).value)
    }
  }

  claim every address: Address { @cell(address).stamp == (old self).cell(address).stamp }

  for offset, value in reverse values {
    invariant every address: Address {
      if offset_of(first) + values.size <= max_group_size
          and stripe_of(address) == stripe_of(first) {
        @cell(address).value
          == if offset <= address - first < values.size {
            values[address - first]
          } else {
            (old self).cell(address).value
          }
      }
    }

    @change(first + offset, slot => slot.value = value)
  }
}

internal fn Stripe.id(self, _stripe: Int) -> tasks.Notify { @memory }

// Returns the stripe in which to make the next `count` records.
internal fn Stripe.deal(edit self, _stripe: Int, count: Size) -> Int {
  @dealt_count = (@dealt_count + count) % (stripe_count * records_per_deal)
  @dealt_count / records_per_deal
}

// Makes room for a record, which isn't alive until a commit writes its header. Returns the header,
// along with what `hold` does.
internal fn Stripe.add_record(
  edit self,
  stripe: Int,
  key: tasks.Notify,
  size: RecordSize,
) -> (Address, Bool) uses tasks {
  claim not (old @records).has_given_out(result.0) and @records.has_given_out(result.0)
  claim stripe_of(result.0) == stripe and @has_only_removed_dead(old self)

  header = @records.add(stripe, size)
  (header, @hold(stripe, key, header))
}

// Notes that the caller may leave the record dead. If it comes across an abandoned hold, it sweeps
// this stripe and returns true.
internal fn Stripe.hold(edit self, stripe: Int, key: tasks.Notify, header: Address) -> Bool
    uses tasks {
  claim @has_only_removed_dead(old self)

  is_sweep_due = @holds.add(key, header)
  if is_sweep_due { @sweep(stripe) }
  is_sweep_due
}

// Ends a hold, and removes its record if that's dead.
internal fn Stripe.let_go(edit self, _stripe: Int, key: tasks.Notify) {
  claim @has_only_removed_dead(old self)

  if @remove_if_dead(@holds.header_of(key)) { @holds.remove(key) } else { @holds.abandon(key) }
}

// Ends the holds that nobody else will.
internal fn Stripe.sweep(edit self, stripe: Int) uses tasks {
  claim @has_only_removed_dead(old self)

  for key in @holds.abandoned_keys() { @let_go(stripe, key) }
}

// Returns none if the cell belongs to another memory.
internal inline fn Stripe.sample(
  self,
  _stripe: Int,
  memory: tasks.Notify,
  address: Address,
) -> Sample? {
  claim (result is none) == (memory != @memory)
  claim if result is some(sample) { @has_sample(address, sample) }

  if memory != @memory { return none }
  slot = @slot(address)
  Sample { value: slot.value, stamp: slot.stamp, version: @version }
}

// Samples a cell, and copies neighboring cells to `ahead`. They start after that cell, or if
// there's a `linked` row, at the position in it that the cell holds. It leaves out any in other
// stripes or records.
internal inline fn Stripe.sample_ahead(
  self,
  stripe: Int,
  memory: tasks.Notify,
  address: Address,
  linked: Row?,
  edit ahead: [Slot],
) -> Batch? {
  claim (result is none) == (memory != @memory)
  claim if result is some(batch) {
    @has_sample(address, batch.sample)
      and batch.sample.stamp <= batch.newest
      and batch.size <= ahead.size
  }

  claim if result is some(batch) {
    every other: Address {
      i = other - batch.first
      if 0 <= i < batch.size {
        stripe_of(other) == stripe and ahead[i] == @shown(other) and ahead[i].stamp <= batch.newest
      }
    }
  }

  sample = try @sample(stripe, memory, address)
  var first = address + 1
  if linked is some(row) and 0 <= sample.value < row.size { first = row.address_at(sample.value) }
  (stored, neighbors) = @stored_from(first)
  size = if stripe_of(first) == stripe { min(ahead.size, neighbors) } else { 0 }
  var newest = sample.stamp
  for i, edit slot in ahead[..size] {
    slot = stored.get(i) else blank
    newest = max(newest, slot.stamp)
  }

  Batch { sample, first, size, newest }
}

// Copies the stamps of neighboring cells.
internal fn Stripe.copy_stamps(self, _stripe: Int, first: Address, edit stamps: [Int]) {
  claim every i, stamp in stamps { stamp == @shown(first + i).stamp }

  for i, edit stamp in stamps { stamp = @slot(first + i).stamp }
}

// Moves the version up to cover every change so far, and returns it.
internal fn Stripe.advance(edit self, _stripe: Int) -> Size {
  claim result == @version
  claim every address: Address { @cell(address) == (old self).cell(address) }
  claim if (old self).has_no_stamp_ahead() {
    every address: Address { @published(address).stamp <= result or @is_gone(address) }
  }

  @version += 1
  @version
}

// Returns whether all of the cells are unlocked, and unchanged since they were read. A commit names
// itself as `owner`, so that the headers that it has locked don't spoil its own read of the count.
internal fn Stripe.are_current(self, _stripe: Int, reads: [Read], owner: Owner?) -> Bool {
  claim result == every entry in reads {
    @shown(entry.address).stamp == entry.stamp
      or @shown_to(owner, entry.address).stamp == entry.stamp
  }

  reads.all(entry => @slot(entry.address).stamp == entry.stamp or @is_count_current(entry, owner))
}

// Checks the reads and makes the writes that are in this stripe, all at once, which takes no locks
// on them. Returns the stripe's version too.
internal fn Stripe.commit(
  edit self,
  stripe: Int,
  caller: Caller,
  reads: [Read],
  writes: [Write],
) -> (Answer, Size) uses tasks {
  claim (result.0 == :accepted) == (old self).should_accept(stripe, caller, reads, writes)
  claim result.0 == :accepted or identical(self, old self)
  claim if result.0 == :accepted { @has_made(old self, stripe, writes) }
  claim @has_woken(old self, stripe)
  claim result.1 == @version

  // No value changes without a stamp that's newer than any version that a reader has seen.
  claim every address: Address {
    @cell(address) == (old self).cell(address) or @cell(address).stamp > old @version
  }

  answer = @answer_to(stripe, caller, reads, writes)
  if answer != :accepted { return (answer, @version) }
  var is_busy = false
  for done, write in writes {
    invariant @has_made(old self, stripe, writes[..done])
    invariant @is_storing(old self, is_busy) and @has_same_locks(old self)
    invariant @keeps_or_wakes(old self) and @has_woken(old self, stripe)

    if stripe_of(write.address) == stripe { @store(write.address, write.value, edit is_busy) }
  }

  @end_stores(is_busy)
  (:accepted, @version)
}

// Checks the reads that are in this stripe, and locks the cells to be written here for `owner`,
// until `publish` or `release`. It locks all of them or none.
internal fn Stripe.lock(
  edit self,
  stripe: Int,
  caller: Caller,
  owner: Owner,
  reads: [Read],
  writes: [Write],
) -> Answer uses tasks {
  claim (result == :accepted) == (old self).should_accept(stripe, caller, reads, writes)
  claim result == :accepted or identical(self, old self)
  claim every address: Address { @published(address) == (old self).published(address) }
  claim if result == :accepted { @has_locked(old self, stripe, owner, writes) }

  answer = @answer_to(stripe, caller, reads, writes)
  if answer != :accepted { return answer }
  for done, write in writes {
    invariant every address: Address { @published(address) == (old self).published(address) }
    invariant @has_locked(old self, stripe, owner, writes[..done])

    if stripe_of(write.address) == stripe { @stage(owner, write.address, write.value) }
  }

  :accepted
}

// Works as `commit` does for one read and a write to the same cell, but with half the instructions.
internal inline fn Stripe.commit_update(
  edit self,
  _stripe: Int,
  caller: Caller,
  update: Update,
) -> (Answer, Size) uses tasks {
  claim (result.0 == :accepted) == (old self).should_accept_update(caller, update)
  claim result.0 == :accepted or identical(self, old self)
  claim if result.0 == :accepted {
    @has_made(old self, stripe_of(update.address), [update.write()])
  }

  claim @has_woken(old self, stripe_of(update.address))
  claim result.1 == @version
  claim every address: Address {
    @cell(address) == (old self).cell(address) or @cell(address).stamp > old @version
  }

  if @refusal(caller) is some(answer) { return (answer, @version) }
  if @slot(update.address).stamp != update.stamp { return (:conflict, @version) }
  @store_one(update.address, update.value)
  (:accepted, @version)
}

// Works as `lock` does for one read and a write to the same cell.
internal inline fn Stripe.lock_update(
  edit self,
  _stripe: Int,
  caller: Caller,
  owner: Owner,
  update: Update,
) -> Answer uses tasks {
  claim (result == :accepted) == (old self).should_accept_update(caller, update)
  claim result == :accepted or identical(self, old self)
  claim every address: Address { @published(address) == (old self).published(address) }
  claim if result == :accepted {
    @has_locked(old self, stripe_of(update.address), owner, [update.write()])
  }

  if @refusal(caller) is some(answer) { return answer }
  if @slot(update.address).stamp != update.stamp { return :conflict }
  @stage(owner, update.address, update.value)
  :accepted
}

internal fn Stripe.has_locks(self, _stripe: Int) -> Bool {
  claim if @knows_its_locks(_stripe) {
    result == any address: Address {
      stripe_of(address) == _stripe and @cell(address).stamp >= lock_bit
    }
  }

  @staged.size > 0
}

internal fn Stripe.has_locks_of(self, _stripe: Int, owner: Owner) -> Bool {
  claim result == any staged in @staged.items() { staged.owner == owner }

  @staged.items().any(staged => staged.owner == owner)
}

// Returns the owner of a lock here whose work has ended, and so will take no more steps.
internal fn Stripe.stopped_owner(self, _stripe: Int) -> Owner? uses tasks {
  claim if result is some(owner) {
    @has_locks_of(_stripe, owner) and has_ended(owner.unit) returned true
  } else {
    every staged in @staged.items() { has_ended(staged.owner.unit) returned false }
  }

  var running: Owner? = none
  for staged in @staged.items() {
    invariant if running is some(owner) { has_ended(owner.unit) returned false }

    if running == staged.owner { continue }
    if has_ended(staged.owner.unit) { return staged.owner }
    running = staged.owner
  }

  none
}

// Gives the owner's cells their new values, and unlocks them. Returns the stripe's version.
internal inline fn Stripe.publish(edit self, _stripe: Int, owner: Owner) -> Size uses tasks {
  claim if (old self).knows_its_locks(_stripe) { @has_woken(old self, _stripe) }
  claim if @closer is some(closer) { is_woken(closer.key) }
  claim @has_unlocked(old self, _stripe, owner, should_store: true)
  claim result == @version

  // Leaving records to `unlock` keeps their code out of this short way.
  if @staged.size == 1
      and @staged.items()[0].owner == owner
      and not is_in_record(@staged.items()[0].address)
      and @closer is none
      and @alarms.end_wakes.is_empty() {
    staged = @staged.items()[0]
    @staged.clear()
    @change(staged.address, slot => slot.stamp -= lock_bit)
    @store_one(staged.address, staged.value)
  } else {
    @unlock(owner, should_store: true)
  }

  @version
}

// Unlocks the owner's cells, and leaves them as they were.
internal fn Stripe.release(edit self, _stripe: Int, owner: Owner) uses tasks {
  claim if @closer is some(closer) { is_woken(closer.key) }
  claim @has_unlocked(old self, _stripe, owner, should_store: false)

  @unlock(owner, should_store: false)
}

// Has `alarm` woken at the next change to any of the cells.
internal fn Stripe.watch(edit self, _stripe: Int, alarm: tasks.Notify, reads: [Read]) {
  claim every entry in reads { @is_watched(entry.address, alarm) }

  for entry in reads { @alarms.add(entry.address, alarm) }
}

internal fn Stripe.has_sleeper(self, _stripe: Int, alarm: tasks.Notify) -> Bool {
  claim result or every address: Address { not @is_watched(address, alarm) }

  @alarms.knows(alarm)
}

internal fn Stripe.unwatch(edit self, _stripe: Int, alarm: tasks.Notify) {
  claim every address: Address { not @is_watched(address, alarm) }
  claim every address: Address {
    every other: tasks.Notify {
      other == alarm or @is_watched(address, other) == (old self).is_watched(address, other)
    }
  }

  @alarms.remove(alarm)
}

// A cell that's only locked hasn't changed yet, and may not.
internal fn Stripe.has_any_changed(self, _stripe: Int, reads: [Read]) -> Bool {
  claim result == any entry in reads { @shown(entry.address).stamp % lock_bit != entry.stamp }

  reads.any(entry => without_lock(@slot(entry.address).stamp) != entry.stamp)
}

// Closes the stripe to all commits but the turn's. Returns whether it still has locked cells.
internal fn Stripe.close(edit self, stripe: Int, closer: Closer) -> Bool {
  claim @closer == closer and result == @has_locks(stripe)

  @closer = closer
  @has_locks(stripe)
}

// Stripes are opened in order, so the last one wakes the commits that were shut out. They wait on
// the memory's id.
internal fn Stripe.open(edit self, stripe: Int) uses tasks {
  claim @closer is none
  claim if stripe == stripe_count - 1 { is_woken(@memory) }

  @closer = none
  if stripe == stripe_count - 1 { wake(@memory) }
}

// Opens the stripe if the work that closed it has ended. Returns whether it's open.
internal fn Stripe.open_if_stopped(edit self, stripe: Int) -> Bool uses tasks {
  claim result == (@closer is none) and (result or @closer == old @closer)
  claim if old @closer is some(closer) { has_ended(closer.unit) returned result }

  if @closer is some(closer) and has_ended(closer.unit) { @open(stripe) }
  @closer is none
}

internal fn Stripe.handle_line(
  edit self,
  _stripe: Int,
  request: semaphore.Request,
) -> semaphore.Response uses tasks {
  @line.handle(request)
}

inline fn Stripe.slot(self, address: Address) -> Slot {
  claim result == @shown(address)

  group = @groups.get(group_of(address)) else return @ungrouped_slot(address)
  group.get(offset_of(address)) else blank
}

inline fn Stripe.ungrouped_slot(self, address: Address) -> Slot {
  if not is_in_record(address) {
    return if is_count(address) { @count_slot() } else { blank }
  }

  @records.slot(address)
}

// The count is locked while any header is. No commit takes that lock for itself, so those that make
// or free different records don't conflict.
fn Stripe.count_slot(self) -> Slot {
  Slot { value: @records.alive_count, stamp: @count_stamp(ignored: none) }
}

fn Stripe.count_stamp(self, ignored: Owner?) -> Stamp {
  is_changing = @staged.items().any(staged => is_header(staged.address) and staged.owner != ignored)
  first_count_stamp + @records.times_count_changed + if is_changing { lock_bit } else { 0 }
}

fn Stripe.is_count_current(self, entry: Read, owner: Owner?) -> Bool {
  is_count(entry.address) and @count_stamp(ignored: owner) == entry.stamp
}

// Returns the slots of a cell and the rest of its group or record, as far as they're stored, and
// how many there could be.
inline fn Stripe.stored_from(self, address: Address) -> ([Slot], Size) {
  offset = offset_of(address)
  if @groups.get(group_of(address)) is some(group) {
    return (group[min(offset, group.size)..], max_group_size - offset)
  }

  if is_count(address) { return ([], 0) }
  if not is_in_record(address) { return ([], max_group_size - offset) }
  slots = @records.slots_from(address)
  (slots, slots.size)
}

// Edits the cell's slot, and first makes room for it if it has none.
inline fn Stripe.change(edit self, address: Address, apply: fn(edit Slot)) {
  (group, offset) = (group_of(address), offset_of(address))
  if group < @groups.size and offset < @groups[group].size {
    apply(edit @groups[group][offset])
  } else if is_in_record(address) {
    var slot = @records.slot(address)
    apply(edit slot)
    @records.set(address, slot)
  } else {
    @make_room(group, offset)
    apply(edit @groups[group][offset])
  }
}

fn Stripe.make_room(edit self, group: Size, offset: Size) {
  require group < group_of(first_count_address)
  claim every address: Address { @cell(address) == (old self).cell(address) }

  @groups.grow_to(group + 1, [])
  @groups[group].grow_to(max(1 << u64(offset).bit_width(), slots_per_line), blank)
}

// Removes the record unless it's alive. Returns false if that has to be left for later, because a
// commit has some of it locked.
fn Stripe.remove_if_dead(edit self, header: Address) -> Bool {
  require header_for(header) == header
  claim @has_only_removed_dead(old self)
  claim if not result { identical(self, old self) }

  slots = @records.slots_from(header)
  if slots.is_empty() or (slots[0].value != 0 and not is_locked(slots[0].stamp)) { return true }
  if slots.any(slot => is_locked(slot.stamp)) { return false }
  @records.remove(header)
  @version += 1
  true
}

inline fn Stripe.answer_to(
  self,
  stripe: Int,
  caller: Caller,
  reads: [Read],
  writes: [Write],
) -> Answer {
  if @refusal(caller) is some(answer) { return answer }
  for entry in reads {
    if stripe_of(entry.address) == stripe and @slot(entry.address).stamp != entry.stamp {
      return :conflict
    }
  }

  // A cell can't be written if it's gone, or if it's locked, which gives it a higher stamp still.
  for write in writes {
    if stripe_of(write.address) == stripe and @slot(write.address).stamp >= gone_stamp {
      return :conflict
    }
  }

  :accepted
}

inline fn Stripe.refusal(self, caller: Caller) -> Answer? {
  if caller.memory != @memory { return :wrong_memory }
  if @closer is not none and not caller.has_turn { return :closed }
  none
}

inline fn Stripe.stage(edit self, owner: Owner, address: Address, value: Int) {
  var will_change = false
  @change(address, slot => {
    slot.stamp += lock_bit
    will_change = slot.value != value
  })

  @staged.push(Staged { owner, address, value })
  @alarms.note_lock(owner, address, will_change)
}

fn Stripe.unlock(edit self, owner: Owner, should_store: Bool) {
  claim @keeps_or_wakes(old self) and @records.count_follows(old @records)
  claim should_store or @records.times_count_changed == old @records.times_count_changed
  claim every stripe: Int {
    if (old self).knows_its_locks(stripe) { @has_woken(old self, stripe) }
  }

  claim every address: Address {
    should_store or @published(address) == (old self).published(address)
  }

  claim if @closer is some(closer) { is_woken(closer.key) }
  claim every stripe: Int { @has_unlocked(old self, stripe, owner, should_store) }
  claim if (old self).has_no_stamp_ahead() { @has_no_stamp_ahead() and @follows(old self) }

  var is_busy = false
  for position in reverse 0..@staged.size {
    invariant @is_storing(old self, is_busy) and @keeps_or_wakes(old self)
    invariant every stripe: Int {
      if (old self).knows_its_locks(stripe) { @has_woken(old self, stripe) }
    }

    invariant position <= @staged.size
      and @staged.items()[..position] == (old @staged).items()[..position]
    invariant every i in position..@staged.size { @staged.items()[i].owner != owner }
    invariant every staged in @staged.items() { (old @staged).items().has(staged) }
    invariant every stripe: Int {
      if (old self).knows_its_locks(stripe) {
        @has_unlocked_from(old self, position, stripe, owner, should_store)
      }
    }

    staged = @staged.items()[position]
    if staged.owner != owner { continue }
    @staged.swap_remove(position)
    @change(staged.address, slot => slot.stamp -= lock_bit)
    if should_store { @store(staged.address, staged.value, edit is_busy) }
  }

  @end_stores(is_busy)
  @alarms.note_unlock(owner)
  if @closer is some(closer) { wake(closer.key) }
}

// Storing the value that a cell already has isn't a change, so it causes no conflicts.
// `is_busy` is set if the cell has changed since the version last moved, or as it did.
inline fn Stripe.store(edit self, address: Address, value: Int, edit is_busy: Bool) {
  slot = @slot(address)
  if slot.value == value { return }
  is_recent = slot.stamp >= @version
  is_busy |= is_recent
  stamp = @version + 1 + Int(is_recent)
  @change(address, stored => stored = Slot { value, stamp })
  @alarms.note_change(address)
}

inline fn Stripe.store_one(edit self, address: Address, value: Int) {
  var is_busy = false
  @store(address, value, edit is_busy)
  @end_stores(is_busy)
}

// A busy cell is likely to be read again soon, which is cheaper if the version covers its stamp.
inline fn Stripe.end_stores(edit self, is_busy: Bool) {
  if is_busy { @version += 2 }
}

// A claim can't name the runtime's `has_ended` itself.
inline fn has_ended(unit: tasks.UnitId) -> Bool { unit.has_ended() }
