// What the claims of a `RecordTable` mean.

part of record_table

// Returns the state of a record's cell.
pub spec fn RecordTable.cell(self, address: Address) -> Slot {
  opaque

  claim if @is_gone(address) { result == gone }

  slots = @slots.entries.get(key_of(address))
    else return if @has_given_out(address) { gone } else { blank }
  slots.get(position_in_record(address)) else blank
}

pub spec fn RecordTable.has_given_out(self, address: Address) -> Bool {
  opaque
  serial_of(address) < @next_serials[class_of(address)]
}

pub spec fn RecordTable.is_gone(self, address: Address) -> Bool {
  opaque
  @has_given_out(address) and not @slots.entries.has(key_of(address))
}

// Returns whether the cell's record is in the table, with something in its header.
pub spec fn RecordTable.is_alive(self, address: Address) -> Bool {
  @slots.entries.get(key_of(address)) is some(slots) and has_living_header(slots)
}

spec fn has_living_header(slots: [Slot]) -> Bool {
  slots.first() is some(header) and header.value != 0
}

// The count hasn't changed, unless that has been noted.
pub spec fn RecordTable.count_follows(self, earlier: RecordTable) -> Bool {
  @times_count_changed > earlier.times_count_changed
    or (@times_count_changed == earlier.times_count_changed and @alive_count == earlier.alive_count)
}

spec fn has_same_place(a: Address, b: Address) -> Bool {
  group_of(a) == group_of(b) and offset_of(a) == offset_of(b)
}
