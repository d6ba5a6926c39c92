// A stripe keeps one share of the cells. Each method is one indivisible step, and its first
// argument is the stripe's number, by which the `Memory` port picks the stripe.

// The type has to be public for a port to be made from it. Its methods are not.
pub module

import hint
import semaphore
import tasks
import ./layout { Address, group_of, max_group_size, offset_of }

// A cell's versioned lock. It's the stripe's version as of the cell's last change, or 0 if there
// hasn't been one. While a commit has the cell locked, `lock_bit` is set too. That's higher than
// any version, so a single comparison tests that a cell is both old enough and unlocked.
internal type Stamp = Int where it >= 0

const lock_bit = 1 << 62

internal fn is_locked(stamp: Stamp) -> Bool { stamp >= lock_bit }

type Slot { value: Int, stamp: Stamp }

// A cell that isn't stored yet is in this state.
const blank = Slot { value: 0, stamp: 0 }

// A group grows by whole cache lines, so that it doesn't share one with another stripe's cells.
const slots_per_line = 4

// The value that a locked cell will get if its owner's commit goes ahead.
type Staged { owner: tasks.Notify, address: Address, value: Int }

internal data Read { address: Address, stamp: Stamp }
internal data Write { address: Address, value: Int }

// A write, with the stamp that its cell must still have if the transaction read it too.
internal data Change { address: Address, value: Int, read_stamp: Stamp? }

pub type Answer = accepted | conflict | closed | wrong_memory

// Who is asking to commit.
pub data Caller { memory: tasks.Notify, has_turn: Bool }

// A cell and its stripe's version, as they were at one moment.
internal data Sample { value: Int, stamp: Stamp, version: Size }

pub port type Stripe {
  memory: tasks.Notify,
  version: Size = 0,
  groups: List<List<Slot>> = [],
  staged: List<Staged> = [],

  // For each cell that sleeping transactions have read, the keys that wake them.
  alarms: Map<Address, Set<tasks.Notify>> = Map(),

  // This is set while the stripe is closed for an exclusive turn, and is woken at each unlocking.
  closer: tasks.Notify? = none,

  // The whole memory has one of each of these, which the first stripe keeps.
  next_address: Address = 0,
  line: semaphore.Semaphore,

  // Without this, a write to one stripe would evict its neighbor from the other cores' caches.
  _padding: [u8; 128] = [0; 128],
}

internal fn new(memory: tasks.Notify) -> Stripe {
  Stripe { memory, line: semaphore.Semaphore.new(1) }
}

// Sets addresses aside for `count` new groups, and returns the first along with the memory's id.
internal fn Stripe.reserve(edit self, _stripe: Int, count: Size) -> (tasks.Notify, Address) {
  first = @next_address
  @next_address += count * max_group_size
  (@memory, first)
}

// Gives a new group of cells their first values.
internal fn Stripe.fill(edit self, _stripe: Int, first: Address, values: [Int]) {
  for offset, value in reverse values { @stored(first + offset).value = value }
}

// Returns none if the cell belongs to another memory.
internal fn Stripe.sample(self, _stripe: Int, memory: tasks.Notify, address: Address) -> Sample? {
  if memory != @memory { return none }
  slot = @slot(address)
  Sample { value: slot.value, stamp: slot.stamp, version: @version }
}

internal fn Stripe.latest_version(self, _stripe: Int) -> Size { @version }

// Returns whether all of the cells are unlocked, and unchanged since they were read.
internal fn Stripe.are_current(self, _stripe: Int, reads: [Read]) -> Bool {
  reads.all(entry => @slot(entry.address).stamp == entry.stamp)
}

// Commits a transaction whose cells are all in this stripe, which takes no locks on them.
internal fn Stripe.commit(
  edit self,
  stripe: Int,
  caller: Caller,
  reads: [Read],
  writes: [Write],
) -> Answer uses tasks {
  tested claim (result == :accepted)
    == ((old self).admits(caller)
      and (every entry in reads { (old self).slot(entry.address).stamp == entry.stamp })
      and (every write in writes { (old self).is_free(write.address, none) }))
  tested claim result == :accepted or identical(self, old self)

  // No value changes without a stamp that's newer than any version that a reader has seen.
  tested claim every address: Address {
    @slot(address) == (old self).slot(address) or @slot(address).stamp > old @version
  }

  if @refusal(caller) is some(answer) { return answer }
  if not @are_current(stripe, reads) { return :conflict }
  if writes.any(write => is_locked(@slot(write.address).stamp)) { return :conflict }

  for write in writes { @store(write.address, write.value) }
  :accepted
}

// Locks all of the cells for `owner`, or none of them, until `publish` or `release`.
internal fn Stripe.lock(
  edit self,
  _stripe: Int,
  caller: Caller,
  owner: tasks.Notify,
  changes: [Change],
) -> Answer {
  tested claim (result == :accepted)
    == ((old self).admits(caller)
      and (every change in changes { (old self).is_free(change.address, change.read_stamp) }))
  tested claim result == :accepted or identical(self, old self)
  tested claim every address: Address { @slot(address).value == (old self).slot(address).value }

  if @refusal(caller) is some(answer) { return answer }
  for change in changes {
    stamp = @slot(change.address).stamp
    if is_locked(stamp) { return :conflict }
    if change.read_stamp is some(expected) and stamp != expected { return :conflict }
  }

  for change in changes {
    @stored(change.address).stamp += lock_bit
    @staged.push(Staged { owner, address: change.address, value: change.value })
  }

  :accepted
}

internal fn Stripe.has_locks(self, _stripe: Int) -> Bool { not @staged.is_empty() }

internal fn Stripe.has_locks_of(self, _stripe: Int, owner: tasks.Notify) -> Bool {
  @staged.any(staged => staged.owner == owner)
}

// Gives the owner's cells their new values, and unlocks them. Returns the stripe's version.
internal fn Stripe.publish(edit self, _stripe: Int, owner: tasks.Notify) -> Size uses tasks {
  @unlock(owner, should_store: true)
  @version
}

// Unlocks the owner's cells, and leaves them as they were.
internal fn Stripe.release(edit self, _stripe: Int, owner: tasks.Notify) uses tasks {
  @unlock(owner, should_store: false)
}

// Has `alarm` woken at the next change to any of the cells.
internal fn Stripe.watch(edit self, _stripe: Int, alarm: tasks.Notify, reads: [Read]) {
  for entry in reads { @alarms.get_or_insert(entry.address, Set()).add(alarm) }
}

internal fn Stripe.unwatch(edit self, _stripe: Int, alarm: tasks.Notify, reads: [Read]) {
  for entry in reads {
    edit alarms = @alarms.get(entry.address) else continue
    alarms.swap_remove(alarm)
    if alarms.is_empty() { @alarms.swap_remove(entry.address) }
  }
}

// A cell that's only locked hasn't changed yet, and may not.
internal fn Stripe.has_any_changed(self, _stripe: Int, reads: [Read]) -> Bool {
  reads.any(entry => @slot(entry.address).stamp % lock_bit != entry.stamp)
}

// Closes the stripe to all commits but the turn's. Returns whether it still has locked cells.
internal fn Stripe.close(edit self, stripe: Int, closer: tasks.Notify) -> Bool {
  @closer = closer
  @has_locks(stripe)
}

internal fn Stripe.open(edit self, _stripe: Int) { @closer = none }

internal fn Stripe.handle_line(
  edit self,
  _stripe: Int,
  request: semaphore.Request,
) -> semaphore.Response uses tasks {
  @line.handle(request)
}

spec fn Stripe.admits(self, caller: Caller) -> Bool {
  caller.memory == @memory and (@closer is none or caller.has_turn)
}

// The cell is unlocked, and hasn't changed if it was read.
spec fn Stripe.is_free(self, address: Address, read_stamp: Stamp?) -> Bool {
  stamp = @slot(address).stamp
  stamp < lock_bit and (read_stamp is none or read_stamp == stamp)
}

inline fn Stripe.slot(self, address: Address) -> Slot {
  group = @groups.get(group_of(address)) else return blank
  group.get(offset_of(address)) else blank
}

// Returns the cell's slot, and first makes room for it if it has none.
inline fn Stripe.stored(edit self, address: Address) -> edit Slot {
  (group, offset) = (group_of(address), offset_of(address))
  if group >= @groups.size or offset >= @groups[group].size { @make_room(group, offset) }
  @groups[group][offset]
}

fn Stripe.make_room(edit self, group: Size, offset: Size) {
  hint.no_inline()
  @groups.grow_to(group + 1, [])
  @groups[group].grow_to((offset + 1).round_up(slots_per_line), blank)
}

inline fn Stripe.refusal(self, caller: Caller) -> Answer? {
  if caller.memory != @memory { return :wrong_memory }
  if @closer is not none and not caller.has_turn { return :closed }
  none
}

inline fn Stripe.unlock(edit self, owner: tasks.Notify, should_store: Bool) {
  for position in reverse 0..@staged.size {
    if @staged[position].owner != owner { continue }
    staged = @staged.swap_remove(position)
    @stored(staged.address).stamp -= lock_bit
    if should_store { @store(staged.address, staged.value) }
  }

  if @closer is some(closer) { closer.wake_all() }
}

// Storing the value that a cell already has isn't a change, so it causes no conflicts.
inline fn Stripe.store(edit self, address: Address, value: Int) {
  if @slot(address).value == value { return }
  @version += 1
  @stored(address) = Slot { value, stamp: @version }
  if not @alarms.is_empty() { @wake_sleepers(address) }
}

fn Stripe.wake_sleepers(edit self, address: Address) {
  alarms = @alarms.swap_remove(address) else return
  for alarm in alarms { alarm.wake_all() }
}
