// Buffers a transaction's writes, with one entry for each cell, and undoes those of an alternative
// that's abandoned.

part specs/writes

import ./layout { Address }
import ./small_list { SmallList }
import ./stripe { Write, has_distinct_cells }

// Up to this many entries, scanning them is faster than hashing.
const max_scanned = 16

pub type WriteLog {
  log: SmallList<Write, 8>,

  // This has the `filter_bit` of every entry, and perhaps of some that were undone.
  filter: u64 = 0,

  // Each entry's position, by its address. It's empty unless there are over `max_scanned`.
  positions: Map<Address, Size> = Map(),

  // The entries before this position are older than the current alternative, so a value that's
  // overwritten there is saved in `overwritten`.
  alternative_start: Size = 0,
  overwritten: List<Overwritten> = [],
}

type Overwritten { position: Size, write: Write }

// The state of a log as an alternative began.
pub type Mark { entry_count: Size, overwritten_count: Size, outer_start: Size }

pub inline fn WriteLog.new() -> WriteLog {
  claim result.is_valid() and result.entries().size == 0

  WriteLog { log: SmallList.new(Write { address: 0, value: 0 }) }
}

pub inline fn WriteLog.entries(self) -> [Write] { @log.items() }

pub inline fn WriteLog.size(self) -> Size { @log.size }

pub inline fn WriteLog.is_empty(self) -> Bool { @log.size == 0 }

// Returns false only if the cell has no entry. It seldom returns true wrongly while the log is
// short.
pub inline fn WriteLog.may_have(self, address: Address) -> Bool {
  claim if @is_valid() and not result { value_in(@entries(), address) is none }

  @filter & filter_bit(address) != 0
}

inline fn filter_bit(address: Address) -> u64 {
  claim result != 0

  u64(1) << ((u64(address) *% 0x9E3779B97F4A7C15) >> 58)
}

// Returns the value that was last written to a cell, if any was.
pub inline fn WriteLog.get(self, address: Address) -> Int? {
  claim if @is_valid() { result == value_in(@entries(), address) }

  if not @may_have(address) { return none }
  @entries()[try @position_of(address)].value
}

pub inline fn WriteLog.put(edit self, address: Address, value: Int) {
  claim if (old self).is_valid() {
    @is_valid() and @entries() == with_write((old self).entries(), Write { address, value })
  }

  claim @continues(old self)

  if @may_have(address) or not @log.has_inline_room() { return @put_slowly(address, value) }
  @filter |= filter_bit(address)
  @log.push(Write { address, value })
}

// Begins an alternative. Pass the mark to `keep` or `undo`, after those of any that begin inside
// it.
pub fn WriteLog.begin(edit self) -> Mark {
  claim if (old self).is_valid() { @is_valid() and @is_open(result) }
  claim @entries() == (old self).entries() and @entries_at(result) == @entries()
  claim every mark: Mark {
    if (old self).is_valid() and (old self).is_open(mark) {
      @is_open(mark) and result.is_inside(mark) and @entries_at(mark) == (old self).entries_at(mark)
    }
  }

  Mark {
    entry_count: @log.size,
    overwritten_count: @overwritten.size,
    outer_start: replace(edit @alternative_start, @log.size),
  }
}

// Ends an alternative, whose writes become those of the one around it.
pub fn WriteLog.keep(edit self, mark: Mark) {
  claim @entries() == (old self).entries()
  claim @ends(old self, mark)

  @alternative_start = mark.outer_start
}

// Ends an alternative, and puts back what the log held when it began.
pub fn WriteLog.undo(edit self, mark: Mark) {
  claim if (old self).is_valid() and (old self).is_open(mark) {
    @entries() == (old self).entries_at(mark)
  }

  claim @ends(old self, mark)

  proof going_back_in_stages(self, mark)
  for at, saved in reverse @overwritten[mark.overwritten_count..] {
    invariant @entries()
      == restored((old self).entries(), @overwritten[mark.overwritten_count + at..])
    invariant if (old self).is_valid() {
      every i in 0..@log.size { @entries()[i].address == (old self).entries()[i].address }
    }

    @log.set(saved.position, saved.write)
  }

  @overwritten.truncate(mark.overwritten_count)
  if @log.size > max_scanned { @unindex_from(mark.entry_count) }
  @log.truncate(mark.entry_count)
  @alternative_start = mark.outer_start
}

pub inline fn WriteLog.clear(edit self) {
  claim @entries().size == 0
  claim if (old self).is_valid() { @is_valid() }

  if @log.size > max_scanned { @unindex_from(0) }
  @log.clear()
  @filter = 0
  @overwritten.clear()
  @alternative_start = 0
}

// Returns the position of a cell's entry, if it has one.
inline fn WriteLog.position_of(self, address: Address) -> Int? {
  claim if @is_valid() {
    result == @entries().find_where(write => write.address == address)
  }

  if @log.size > max_scanned { return try @positions.get(address) }
  @entries().find_where(write => write.address == address)
}

fn WriteLog.put_slowly(edit self, address: Address, value: Int) {
  write = Write { address, value }
  if @position_of(address) is some(position) {
    if position < @alternative_start {
      @overwritten.push(Overwritten { position, write: @entries()[position] })
    }

    return @log.set(position, write)
  }

  @filter |= filter_bit(address)
  @log.push(write)
  if @log.size > max_scanned { @index_new_entries() }
}

fn WriteLog.index_new_entries(edit self) {
  claim if has_distinct_cells(@entries())
      and indexes(old @positions, @entries(), old @positions.size) {
    indexes(@positions, @entries(), @log.size)
  }

  for position in @positions.size..@log.size {
    @positions[@log.items()[position].address] = position
  }
}

fn WriteLog.unindex_from(edit self, size: Size) {
  claim if has_distinct_cells(@entries()) and indexes(old @positions, @entries(), @log.size) {
    indexes(@positions, @entries(), if size > max_scanned { size } else { 0 })
  }

  if size > max_scanned {
    for done, write in @log.items()[size..] {
      invariant if has_distinct_cells(@entries())
          and indexes(old @positions, @entries(), @log.size) {
        @positions.size == @log.size - done
          and (every i in 0..@log.size {
            i >= size and i < size + done or @positions.get(@entries()[i].address) == i
          })
          and (every address, i in @positions {
            i < @log.size and (i < size or i >= size + done) and @entries()[i].address == address
          })
      }

      @positions.swap_remove(write.address)
    }
  } else {
    // Clearing the map in place would make each later transaction pay for the largest one.
    @positions = Map()
  }
}
