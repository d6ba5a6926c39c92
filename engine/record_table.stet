// Keeps the slots of one stripe's records. Nothing is left of a record once it's removed: it's
// known to be gone because its address was given out, and isn't in the table.

import hint
import ./layout {
  Address, RecordSize, StripeNumber, class_for, class_of, header_at, max_class, position_in_record,
  serial_of,
}
import ./stripe { Slot, blank, gone }

pub type RecordTable {
  slots: Map<Int, List<Slot>> = Map(),
  peak_size: Size = 0,

  // How many records of each class have been added.
  counts: [Size; max_class + 1] = [0; max_class + 1],
}

pub fn RecordTable.new() -> RecordTable { RecordTable {} }

// Adds a record whose cells and header are all blank, and returns the header's address.
pub fn RecordTable.add(edit self, stripe: StripeNumber, size: RecordSize) -> Address {
  class = class_for(size)
  serial = @counts[class]
  @counts[class] += 1
  @slots[key_for(class, serial)] = List.filled(size + 1, blank)
  header_at(stripe, class, serial)
}

pub fn RecordTable.remove(edit self, header: Address) {
  remove_and_shrink(edit @slots, key_of(header), edit @peak_size)
}

pub fn RecordTable.slot(self, address: Address) -> Slot {
  hint.no_inline()
  if @slots.get(key_of(address)) is some(slots) {
    return slots.get(position_in_record(address)) else blank
  }

  if serial_of(address) < @counts[class_of(address)] { gone } else { blank }
}

// Returns the slots of a cell and the rest of its record, or none if that isn't in the table.
pub fn RecordTable.slots_from(self, address: Address) -> [Slot] {
  hint.no_inline()
  slots = @slots.get(key_of(address)) else return []
  slots[min(position_in_record(address), slots.size)..]
}

// The cell's record has to be in the table.
pub fn RecordTable.stored(self, address: Address) -> edit Slot {
  hint.no_inline()
  @slots[key_of(address)][position_in_record(address)]
}

fn key_for(class: Int, serial: Size) -> Int { serial * (max_class + 1) + class }

fn key_of(address: Address) -> Int { key_for(class_of(address), serial_of(address)) }

const min_shrunk_size = 64

// A map would otherwise keep the room for the most entries that it ever had.
pub fn remove_and_shrink<K: Key, V>(edit map: Map<K, V>, key: K, edit peak_size: Size) {
  peak_size = max(peak_size, map.size)
  _ = map.swap_remove(key)
  if peak_size > min_shrunk_size and map.size < peak_size / 4 {
    map.shrink_to_fit()
    peak_size = map.size
  }
}
