// Buffers a transaction's writes, with one entry for each cell.

import ./layout { Address }
import ./stripe { Write }

// Up to this many entries, scanning them is faster than hashing.
const max_scanned = 16

pub type WriteLog {
  pub readonly entries: List<Write> = [],

  // Each entry's position, by its address. It's empty unless there are over `max_scanned`.
  positions: Map<Address, Size> = Map(),
}

pub fn WriteLog.new() -> WriteLog { WriteLog {} }

// Returns the value that was last written to a cell, if any was.
pub inline fn WriteLog.get(self, address: Address) -> Int? {
  @entries[try @position_of(address)].value
}

pub fn WriteLog.put(edit self, address: Address, value: Int) {
  if @position_of(address) is some(position) {
    @entries[position].value = value
    return
  }

  @entries.push(Write { address, value })
  if @entries.size > max_scanned { @index_new_entries() }
}

pub fn WriteLog.clear(edit self) {
  @entries.clear()

  // Clearing the map in place would make each later transaction pay for the largest one.
  if not @positions.is_empty() { @positions = Map() }
}

// Returns the position of a cell's entry, if it has one.
pub inline fn WriteLog.position_of(self, address: Address) -> Int? {
  if @entries.size > max_scanned { return try @positions.get(address) }
  @entries.find_where(write => write.address == address)
}

fn WriteLog.index_new_entries(edit self) {
  for position in @positions.size..@entries.size {
    @positions[@entries[position].address] = position
  }
}
