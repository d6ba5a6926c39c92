// Says who has to remove each of a stripe's records that may end up dead. An attempt takes a hold
// before it makes or frees a record, so the holds of work that has ended show what it left behind.

import tasks
import ./layout { Address }
import ./shrinking_map { ShrinkingMap }

// `unit` is none if the holder found the record locked, and left it to others.
type Hold { header: Address, unit: tasks.UnitId? }

pub type Holds {
  by_key: ShrinkingMap<tasks.Notify, Hold> = ShrinkingMap.new(),
  last_probed: Size = 0,
}

pub fn Holds.new() -> Holds { Holds {} }

// Adds a hold for the calling work, and looks at one of the others. Returns whether that one is
// abandoned.
pub fn Holds.add(edit self, key: tasks.Notify, header: Address) -> Bool uses tasks {
  has_found = @probe()
  @by_key.entries[key] = Hold { header, unit: tasks.current_unit() }
  has_found
}

pub fn Holds.header_of(self, key: tasks.Notify) -> Address { @by_key.entries[key].header }

pub fn Holds.remove(edit self, key: tasks.Notify) { @by_key.remove(key) }

pub fn Holds.abandon(edit self, key: tasks.Notify) { @by_key.entries[key].unit = none }

pub fn Holds.abandoned_keys(self) -> List<tasks.Notify> uses tasks {
  @by_key.entries.filter_map((key, hold) => if hold.is_abandoned() { some(key) } else { none })
}

// This goes backward, or it would only follow a transaction that keeps adding holds of its own.
fn Holds.probe(edit self) -> Bool {
  if @by_key.entries.is_empty() { return false }
  @last_probed = if 0 < @last_probed <= @by_key.entries.size {
    @last_probed - 1
  } else {
    @by_key.entries.size - 1
  }

  @by_key.entries.value_at(@last_probed).is_abandoned()
}

fn Hold.is_abandoned(self) -> Bool {
  unit = @unit else return true
  unit.has_ended()
}
