// Buffers a transaction's writes, with one entry for each cell, and undoes those of an alternative
// that's abandoned.

import ./layout { Address }
import ./stripe { Write }

// Up to this many entries, scanning them is faster than hashing.
const max_scanned = 16

pub type WriteLog {
  pub readonly entries: List<Write> = [],

  // Each entry's position, by its address. It's empty unless there are over `max_scanned`.
  positions: Map<Address, Size> = Map(),

  // The entries before this position are older than the current alternative, so a value that's
  // overwritten there is saved in `overwritten`.
  alternative_start: Size = 0,
  overwritten: List<Overwritten> = [],
}

type Overwritten { position: Size, value: Int }

// The state of a log as an alternative began.
pub type Mark { entry_count: Size, overwritten_count: Size, outer_start: Size }

pub fn WriteLog.new() -> WriteLog { WriteLog {} }

// Returns the value that was last written to a cell, if any was.
pub inline fn WriteLog.get(self, address: Address) -> Int? {
  @entries[try @position_of(address)].value
}

pub fn WriteLog.put(edit self, address: Address, value: Int) {
  if @position_of(address) is some(position) {
    if position < @alternative_start {
      @overwritten.push(Overwritten { position, value: @entries[position].value })
    }

    @entries[position].value = value
    return
  }

  @entries.push(Write { address, value })
  if @entries.size > max_scanned { @index_new_entries() }
}

// Begins an alternative. Pass the mark to `keep` or `undo`, after those of any that begin inside
// it.
pub fn WriteLog.begin(edit self) -> Mark {
  Mark {
    entry_count: @entries.size,
    overwritten_count: @overwritten.size,
    outer_start: replace(edit @alternative_start, @entries.size),
  }
}

// Ends an alternative, whose writes become those of the one around it.
pub fn WriteLog.keep(edit self, mark: Mark) { @alternative_start = mark.outer_start }

// Ends an alternative, and puts back what the log held when it began.
pub fn WriteLog.undo(edit self, mark: Mark) {
  for saved in reverse @overwritten[mark.overwritten_count..] {
    @entries[saved.position].value = saved.value
  }

  @overwritten.truncate(mark.overwritten_count)
  @truncate(mark.entry_count)
  @alternative_start = mark.outer_start
}

pub fn WriteLog.clear(edit self) {
  @truncate(0)
  @overwritten.clear()
  @alternative_start = 0
}

inline fn WriteLog.truncate(edit self, size: Size) {
  if size > max_scanned {
    for write in @entries[size..] { @positions.swap_remove(write.address) }
  } else if not @positions.is_empty() {
    // Clearing the map in place would make each later transaction pay for the largest one.
    @positions = Map()
  }

  @entries.truncate(size)
}

// Returns the position of a cell's entry, if it has one.
pub inline fn WriteLog.position_of(self, address: Address) -> Int? {
  if @entries.size > max_scanned { return try @positions.get(address) }
  @entries.find_where(write => write.address == address)
}

fn WriteLog.index_new_entries(edit self) {
  for position in @positions.size..@entries.size {
    @positions[@entries[position].address] = position
  }
}
