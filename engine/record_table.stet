// Keeps the slots of one stripe's records. Nothing is left of a record once it's removed: it's
// known to be gone because its address was given out, and isn't in the table.

part specs/record_table

import ./layout {
  Address, RecordSize, StripeNumber, class_for, class_of, group_of, header_at, max_class,
  neighbors_share_a_record, offset_of, position_in_record, serial_of, stripe_of,
}
import ./shrinking_map { ShrinkingMap }
import ./stripe { Slot, blank, gone }

pub type RecordTable {
  slots: ShrinkingMap<Int, List<Slot>> = ShrinkingMap.new(),

  // The serial that the next record of each class will get.
  next_serials: [Size; max_class + 1] = [0; max_class + 1],

  // How many records have something in their header.
  pub readonly alive_count: Size = 0,

  // This only rises, so the stripe makes the count's stamp from it.
  pub readonly times_count_changed: Size = 0,
}
  claim every key, _ in @slots.entries {
    key >= 0 and key / (max_class + 1) < @next_serials[key % (max_class + 1)]
  }
  claim every key, slots in @slots.entries { slots.size <= 1 << (key % (max_class + 1)) }
  claim @alive_count == @slots.entries.values().count(slots => has_living_header(slots))

pub fn RecordTable.new() -> RecordTable { RecordTable {} }

// Adds a record whose cells and header are all blank, and returns the header's address.
pub fn RecordTable.add(edit self, stripe: StripeNumber, size: RecordSize) -> Address {
  claim not (old self).has_given_out(result)
    and @has_given_out(result)
    and stripe_of(result) == stripe
  claim every address: Address {
    @cell(address) == (old self).cell(address)
      and @is_gone(address) == (old self).is_gone(address)
      and @is_alive(address) == (old self).is_alive(address)
      and (@has_given_out(address) or not (old self).has_given_out(address))
  }

  class = class_for(size)
  serial = @next_serials[class]
  @next_serials[class] += 1
  @slots.entries[key_for(class, serial)] = List.filled(size + 1, blank)
  header_at(stripe, class, serial)
}

pub fn RecordTable.remove(edit self, header: Address) {
  proved require not @is_alive(header)

  @slots.remove(key_of(header))
}

pub fn RecordTable.slot(self, address: Address) -> Slot {
  claim result == @cell(address)

  if @slots.entries.get(key_of(address)) is some(slots) {
    return slots.get(position_in_record(address)) else blank
  }

  if serial_of(address) < @next_serials[class_of(address)] { gone } else { blank }
}

// Returns the slots of a cell and the rest of its record, or none if that isn't in the table.
pub fn RecordTable.slots_from(self, address: Address) -> [Slot] {
  claim every other: Address {
    i = other - address
    if 0 <= i < result.size {
      stripe_of(other) == stripe_of(address) and result[i] == @cell(other)
    }
  } by {
    neighbors_share_a_record(address, other)
  }

  slots = @slots.entries.get(key_of(address)) else return []
  slots[min(position_in_record(address), slots.size)..]
}

// The cell's record has to be in the table.
pub fn RecordTable.set(edit self, address: Address, slot: Slot) {
  claim @cell(address) == slot and not @is_gone(address)
  claim every other: Address {
    @is_gone(other) == (old self).is_gone(other)
      and @has_given_out(other) == (old self).has_given_out(other)
      and if has_same_place(other, address) {
        @cell(other) == slot and (old self).cell(other) == (old self).cell(address)
      } else {
        @cell(other) == (old self).cell(other)
      }
  }

  claim @count_follows(old self)
  claim (@times_count_changed == old @times_count_changed)
    == (position_in_record(address) != 0
      or ((old self).cell(address).value == 0) == (slot.value == 0))

  position = position_in_record(address)
  earlier = replace(edit @slots.entries[key_of(address)][position], slot)
  if position == 0 and (earlier.value == 0) != (slot.value == 0) {
    @alive_count += if slot.value == 0 { -1 } else { 1 }
    @times_count_changed += 1
  }
}

fn key_for(class: Int, serial: Size) -> Int { serial * (max_class + 1) + class }

fn key_of(address: Address) -> Int { key_for(class_of(address), serial_of(address)) }
