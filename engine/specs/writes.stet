// What the claims of a `WriteLog` mean, and the lemmas that they need.

part of writes

// Returns the value that a list of writes has for a cell.
pub spec fn value_in(writes: [Write], address: Int) -> Int? {
  position = writes.find_where(write => write.address == address) else return none
  writes[position].value
}

// Returns the writes with one more, which takes the place of any to the same cell.
pub spec fn with_write(writes: [Write], next: Write) -> [Write] {
  position = writes.find_where(write => write.address == next.address) else return writes + [next]
  writes.with_item_at(position, next)
}

// A cell has at most one entry, and the filter, the positions and the saved values agree with them.
pub spec fn WriteLog.is_valid(self) -> Bool {
  entries = @entries()
  has_distinct_cells(entries)
    and (every write in entries { @filter & filter_bit(write.address) != 0 })
    and indexes(@positions, entries, if entries.size > max_scanned { entries.size } else { 0 })
    and @alternative_start <= entries.size
    and (every saved in @overwritten {
      saved.position < entries.size and entries[saved.position].address == saved.write.address
    })
}

// The map has the positions of the first `count` entries, and no others.
spec fn indexes(positions: Map<Address, Size>, entries: [Write], count: Int) -> Bool {
  positions.size == count
    and count <= entries.size
    and (every i in 0..count { positions.get(entries[i].address) == i })
    and (every address, i in positions { i < count and entries[i].address == address })
}

// Returns whether the log can still go back to the mark.
pub spec fn WriteLog.is_open(self, mark: Mark) -> Bool {
  mark.outer_start <= mark.entry_count <= @alternative_start
    and mark.overwritten_count <= @overwritten.size
    and (every i in 0..mark.overwritten_count { @overwritten[i].position < mark.entry_count })
}

pub spec fn Mark.is_inside(self, outer: Mark) -> Bool {
  outer.entry_count <= @outer_start and outer.overwritten_count <= @overwritten_count
}

// Returns the entries that going back to the mark would leave.
pub spec fn WriteLog.entries_at(self, mark: Mark) -> [Write] {
  restored(
    @entries()[..min(mark.entry_count, @entries().size)],
    @overwritten[min(mark.overwritten_count, @overwritten.size)..],
  )
}

// Puts saved values back, so that the oldest for each position wins.
spec fn restored(entries: [Write], saved: [Overwritten]) -> [Write] {
  claim result.size == entries.size

  oldest = saved.first() else return entries
  later = restored(entries, saved[1..])
  if oldest.position < later.size {
    later.with_item_at(oldest.position, oldest.write)
  } else {
    later
  }
}

// Every alternative that was open in `earlier` still is, and would go back to the same entries.
pub spec fn WriteLog.continues(self, earlier: WriteLog) -> Bool {
  every mark: Mark {
    if earlier.is_valid() and earlier.is_open(mark) {
      @is_open(mark) and @entries_at(mark) == earlier.entries_at(mark)
    }
  }
}

// The same is true of the alternatives around one that has ended.
pub spec fn WriteLog.ends(self, earlier: WriteLog, ended: Mark) -> Bool {
  if earlier.is_valid() and earlier.is_open(ended) {
    @is_valid() and every mark: Mark {
      if earlier.is_open(mark) and ended.is_inside(mark) {
        @is_open(mark) and @entries_at(mark) == earlier.entries_at(mark)
      }
    }
  }
}

// Going back to an inner mark and then to an outer one is the same as going straight there.
proof fn going_back_in_stages(log: WriteLog, mark: Mark) {
  spec inner = log.overwritten[min(mark.overwritten_count, log.overwritten.size)..]

  claim if log.is_valid() and log.is_open(mark) {
    log.entries_at(mark) == restored(log.entries(), inner)[..mark.entry_count]
  } by {
    restoring_a_prefix(log.entries(), inner, mark.entry_count)
  }

  claim every outer: Mark {
    if log.is_valid() and log.is_open(mark) and log.is_open(outer) and mark.is_inside(outer) {
      log.entries_at(outer) == restored(
        restored(log.entries(), inner)[..outer.entry_count],
        log.overwritten[outer.overwritten_count..mark.overwritten_count],
      )
    }
  } by {
    restoring_in_two_parts(
      log.entries()[..outer.entry_count],
      log.overwritten[outer.overwritten_count..mark.overwritten_count],
      inner,
    )
  }
}

proof fn restoring_a_prefix(entries: [Write], saved: [Overwritten], size: Int) {
  claim if 0 <= size <= entries.size {
    restored(entries, saved)[..size] == restored(entries[..size], saved)
  }

  if saved.size > 0 { restoring_a_prefix(entries, saved[1..], size) }
}

proof fn restoring_in_two_parts(entries: [Write], older: [Overwritten], newer: [Overwritten]) {
  claim restored(entries, older + newer) == restored(restored(entries, newer), older)

  if older.size > 0 { restoring_in_two_parts(entries, older[1..], newer) }
}
