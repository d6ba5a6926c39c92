// Says which sleepers are watching which of a stripe's cells, and wakes them. A sleeper is known by
// its alarm, which is the key that wakes it. A change to a record's header is a change to the
// stripe's count of records too.

import tasks
import ./layout { Address, count_address, is_header, stripe_of }
import ./shrinking_map { ShrinkingMap }
import ./stripe { Owner }

pub type Alarms {
  by_cell: Map<Address, Set<tasks.Notify>> = Map(),
  cells_of: ShrinkingMap<tasks.Notify, List<Address>> = ShrinkingMap.new(),

  // If a commit is stopped, there may be only the sleepers on its cells to finish it. So until it
  // unlocks a cell, the end of its work wakes them.
  pub readonly end_wakes: List<(Owner, tasks.EndWake)> = [],

  // The last commit to add those for the count. It does so once, however many headers it locks.
  last_to_lock_count: tasks.Notify? = none,
}
  claim every address: Address {
    every alarm: tasks.Notify {
      if @has(address, alarm) {
        @cells_of.entries.get(alarm) is some(cells) and cells.has(address)
      }
    }
  }

pub spec fn Alarms.has(self, address: Address, alarm: tasks.Notify) -> Bool {
  @by_cell.get(address) is some(alarms) and alarms.has(alarm)
}

pub fn Alarms.new() -> Alarms { Alarms {} }

pub inline fn Alarms.is_empty(self) -> Bool { @by_cell.is_empty() }

pub fn Alarms.knows(self, alarm: tasks.Notify) -> Bool { @cells_of.entries.has(alarm) }

pub inline fn Alarms.on(self, address: Address) -> read Set<tasks.Notify>? { @by_cell.get(address) }

pub fn Alarms.add(edit self, address: Address, alarm: tasks.Notify) {
  claim every cell: Address {
    every other: tasks.Notify {
      @has(cell, other) == ((old self).has(cell, other) or (cell == address and other == alarm))
    }
  }

  if @by_cell.get_or_insert(address, Set()).add(alarm) {
    @cells_of.entries.get_or_insert(alarm, []).push(address)
  }
}

// Takes the alarm off all of its cells.
pub fn Alarms.remove(edit self, alarm: tasks.Notify) {
  claim every cell: Address {
    every other: tasks.Notify {
      @has(cell, other) == ((old self).has(cell, other) and other != alarm)
    }
  }

  cells = @cells_of.entries.get(alarm) else return
  for done, address in cells {
    invariant every cell: Address {
      every other: tasks.Notify {
        @has(cell, other)
          == ((old self).has(cell, other) and not (other == alarm and cells[..done].has(cell)))
      }
    }

    edit alarms = @by_cell.get(address) else continue
    alarms.swap_remove(alarm)
    if alarms.is_empty() { @by_cell.swap_remove(address) }
  }

  @cells_of.remove(alarm)
}

// Every commit calls these three, and most stripes have no sleepers, so only a test is inlined.
pub inline fn Alarms.note_lock(edit self, owner: Owner, address: Address, will_change: Bool) {
  if not @is_empty() and will_change { @add_end_wakes(owner, address) }
}

pub inline fn Alarms.note_change(edit self, address: Address) {
  if not @is_empty() { @wake_sleepers(address) }
}

pub inline fn Alarms.note_unlock(edit self, owner: Owner) {
  if not @end_wakes.is_empty() { @cancel_end_wakes(owner) }
}

fn Alarms.add_end_wakes(edit self, owner: Owner, address: Address) {
  @add_end_wakes_on(owner, address)
  if is_header(address) and replace(edit @last_to_lock_count, owner.id) != owner.id {
    @add_end_wakes_on(owner, count_address(stripe_of(address)))
  }
}

fn Alarms.add_end_wakes_on(edit self, owner: Owner, address: Address) {
  alarms = @by_cell.get(address) else return
  for alarm in alarms { @end_wakes.push((owner, alarm.wake_one_at_end())) }
}

fn Alarms.cancel_end_wakes(edit self, owner: Owner) {
  for (asker, end_wake) in @end_wakes {
    if asker == owner { end_wake.cancel() }
  }

  @end_wakes.retain(((asker, _)) => asker != owner)
}

fn Alarms.wake_sleepers(edit self, address: Address) {
  @wake_sleepers_on(address)
  if is_header(address) { @wake_sleepers_on(count_address(stripe_of(address))) }
}

// One change is all that a sleeper waits for, so it's taken off its other cells here too.
fn Alarms.wake_sleepers_on(edit self, address: Address) {
  claim every alarm: tasks.Notify {
    if (old self).has(address, alarm) { is_woken(alarm) }
  }

  claim every other: Address {
    every alarm: tasks.Notify {
      @has(other, alarm) == ((old self).has(other, alarm) and not (old self).has(address, alarm))
    }
  }

  alarms = @on(address) else return
  woken = alarms.keys()
  for done, alarm in woken {
    invariant every earlier in woken[..done] { is_woken(earlier) }
    invariant every other: Address {
      every key: tasks.Notify {
        @has(other, key) == ((old self).has(other, key) and not woken[..done].has(key))
      }
    }

    wake(alarm)
    @remove(alarm)
  }
}

// A claim can't name the runtime's `wake_all` itself.
pub inline fn wake(key: tasks.Notify) { key.wake_all() }

pub spec fn is_woken(key: tasks.Notify) -> Bool { wake(key) called }
