// Says which sleepers are watching which of a stripe's cells. A sleeper is known by its alarm,
// which is the key that wakes it.

import tasks
import ./layout { Address }
import ./shrinking_map { ShrinkingMap }

pub type Alarms {
  by_cell: Map<Address, Set<tasks.Notify>> = Map(),
  cells_of: ShrinkingMap<tasks.Notify, List<Address>> = ShrinkingMap.new(),
}
  claim every address: Address {
    every alarm: tasks.Notify {
      if @has(address, alarm) {
        @cells_of.entries.get(alarm) is some(cells) and cells.has(address)
      }
    }
  }

pub spec fn Alarms.has(self, address: Address, alarm: tasks.Notify) -> Bool {
  @by_cell.get(address) is some(alarms) and alarms.has(alarm)
}

pub fn Alarms.new() -> Alarms { Alarms {} }

pub inline fn Alarms.is_empty(self) -> Bool { @by_cell.is_empty() }

pub fn Alarms.knows(self, alarm: tasks.Notify) -> Bool { @cells_of.entries.has(alarm) }

pub inline fn Alarms.on(self, address: Address) -> read Set<tasks.Notify>? { @by_cell.get(address) }

pub fn Alarms.add(edit self, address: Address, alarm: tasks.Notify) {
  claim every cell: Address {
    every other: tasks.Notify {
      @has(cell, other) == ((old self).has(cell, other) or (cell == address and other == alarm))
    }
  }

  if @by_cell.get_or_insert(address, Set()).add(alarm) {
    @cells_of.entries.get_or_insert(alarm, []).push(address)
  }
}

// Takes the alarm off all of its cells.
pub fn Alarms.remove(edit self, alarm: tasks.Notify) {
  claim every cell: Address {
    every other: tasks.Notify {
      @has(cell, other) == ((old self).has(cell, other) and other != alarm)
    }
  }

  cells = @cells_of.entries.get(alarm) else return
  for done, address in cells {
    invariant every cell: Address {
      every other: tasks.Notify {
        @has(cell, other)
          == ((old self).has(cell, other) and not (other == alarm and cells[..done].has(cell)))
      }
    }

    edit alarms = @by_cell.get(address) else continue
    alarms.swap_remove(alarm)
    if alarms.is_empty() { @by_cell.swap_remove(address) }
  }

  @cells_of.remove(alarm)
}
