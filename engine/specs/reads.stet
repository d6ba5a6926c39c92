// What the claims of a `ReadLog` mean, and the lemmas that they need. witness.stet has what they
// assume about the memory.

part of reads

pub spec fn ReadLog.is_true(self) -> Bool { @witness.timeline.is_true }

spec fn ReadLog.present(self) -> State { @witness.timeline.present }

pub spec fn ReadLog.snapshot(self) -> State { @witness.timeline.snapshot }

pub spec fn ReadLog.has_read(self, address: Int) -> Bool {
  (any entry in @entries() { entry.address == address }) or any span in @spans { span.has(address) }
}

spec fn Span.has(self, address: Int) -> Bool { @first <= address < @first + @size }

// This is the snapshot rule, for one read. Its value belongs to the snapshot, and if the snapshot
// has moved, so do the values of all the earlier reads.
pub spec fn ReadLog.has_added(self, earlier: ReadLog, address: Address, value: Int) -> Bool {
  @keeps_reads_of(earlier)
    and @has_read(address)
    and value == @snapshot().committed_cell(address).value
}

pub spec fn ReadLog.lacks_record(self, header: Address) -> Bool {
  @snapshot().committed_cell(header).value == 0
}

// Every stripe's count has been read, and they add up to `total`. That stays so wherever the
// snapshot moves, as long as it keeps those reads.
pub spec fn ReadLog.has_counted(self, total: Int) -> Bool {
  (every address: Address {
    if is_count(address) { @has_read(address) }
  })
    and every state: State {
      if has_same_counts(state, @snapshot()) { sum_of_counts(state, stripe_count) == total }
    }
}

spec fn has_same_counts(a: State, b: State) -> Bool {
  every address: Address {
    if is_count(address) { a.committed_cell(address) == b.committed_cell(address) }
  }
}

// Adds up the counts of the first few stripes.
pub spec fn sum_of_counts(state: State, stripes: Int) -> Int {
  if not (0 < stripes <= stripe_count) { return 0 }
  sum_of_counts(state, stripes - 1) + state.committed_cell(count_address(stripes - 1)).value
}

// Each of the first few stripes' counts was read at a moment of its own, before `present`.
spec fn are_counts_from(counts: [Read], moments: [State], present: State) -> Bool {
  moments.size <= min(counts.size, stripe_count) and every stripe, moment in moments {
    counts[stripe].address == count_address(stripe)
      and is_from(counts[stripe], moment)
      and present.follows(moment)
  }
}

// Those counts add up to `total`, in any state that has them all together.
spec fn add_up_to(moments: [State], total: Int) -> Bool {
  moments.size <= stripe_count and every state: State {
    if (every stripe, moment in moments {
      state.committed_cell(count_address(stripe)) == moment.committed_cell(count_address(stripe))
    }) {
      sum_of_counts(state, moments.size) == total
    }
  }
}

pub spec fn ReadLog.keeps_reads_of(self, earlier: ReadLog) -> Bool {
  @has_snapshot() and @log.size >= earlier.log.size and every address: Address {
    if earlier.has_read(address) {
      @has_read(address)
        and @snapshot().committed_cell(address) == earlier.snapshot().committed_cell(address)
    }
  }
}

// This holds at all times, and the next attempt needs nothing else.
pub spec fn ReadLog.has_real_versions(self) -> Bool { @has_versions_from(@present()) }

spec fn ReadLog.has_versions_from(self, state: State) -> Bool {
  every stripe, version in @known_versions { version <= state.version(stripe) }
}

// The call kept the rule, if it gave a value.
pub spec fn ReadLog.has_answered(self, earlier: ReadLog, address: Address, answer: Int?) -> Bool {
  @is_after(earlier)
    and if @is_true() and earlier.has_snapshot() and answer is some(value) {
      @has_added(earlier, address, value)
    }
}

// The call kept the earlier reads, if it met no conflict.
pub spec fn ReadLog.continues(self, earlier: ReadLog, is_current: Bool) -> Bool {
  @is_after(earlier)
    and if is_current and @is_true() and earlier.has_snapshot() { @keeps_reads_of(earlier) }
}

// Time has passed since `earlier`, if anything.
pub spec fn ReadLog.is_after(self, earlier: ReadLog) -> Bool {
  if @is_true() {
    earlier.is_true()
      and @present().follows(earlier.present())
      and if earlier.has_real_versions() { @has_real_versions() }
  }
}

// This holds until an attempt meets a conflict or starts to commit.
pub spec fn ReadLog.has_snapshot(self) -> Bool {
  @has_real_versions()
    and @has_reads_from(@snapshot())
    and if @log.size == 0 {
      @ahead_size == 0
    } else {
      @present().follows(@snapshot())
        and @has_versions_from(@snapshot())
        and @has_ahead_from(@snapshot())
    }
}

// This is what's left of `has_snapshot` once newer versions are learned.
spec fn ReadLog.can_move(self) -> Bool {
  @has_real_versions()
    and @has_reads_from(@snapshot())
    and (@log.size == 0 or @present().follows(@snapshot()))
}

// The entries are of just the cells that were read, and have the stamps that they had in the
// snapshot.
pub spec fn ReadLog.has_listed(self, earlier: ReadLog) -> Bool {
  (every entry in @entries() { is_from(entry, earlier.snapshot()) }) and every address: Address {
    earlier.has_read(address) == any entry in @entries() { entry.address == address }
  }
}

spec fn ReadLog.has_reads_from(self, state: State) -> Bool {
  (@log.size >= many_reads or @spans.size == 0)
    and (every entry in @entries() { is_from(entry, state) })
    and every span in @spans { span.is_from(state) }
}

pub spec fn is_from(entry: Read, state: State) -> Bool {
  entry.stamp < lock_bit
    and state.cell(entry.address).stamp == entry.stamp
    and state.is_settled(entry.address)
}

spec fn Span.is_from(self, state: State) -> Bool {
  @first + @size <= max_address + 1
    and @stamp_sum == stamp_sum(state, @first, @size)
    and every address: Address {
      if @has(address) {
        state.is_settled(address) and stripe_of(address) == stripe_of(@first)
      }
    }
}

spec fn ReadLog.has_ahead_from(self, state: State) -> Bool {
  @ahead_size <= @ahead.size and every address: Address {
    i = address - @ahead_first
    if 0 <= i < @ahead_size {
      @ahead[i] == state.cell(address)
        and @ahead[i].stamp < lock_bit
        and state.is_settled(address)
        and stripe_of(address) == stripe_of(@ahead_first)
    }
  }
}

// The snapshot has moved on from `before`, and has been checked since.
spec fn has_moved(witness: Witness, earlier: Witness, before: State) -> Bool {
  witness.timeline.is_true
    and earlier.timeline.present.follows(earlier.timeline.snapshot)
    and earlier.timeline.snapshot.follows(before)
}

spec fn has_confirmed(witness: Witness, earlier: Witness, reads: [Read]) -> Bool {
  every before: State {
    every entry in reads {
      if has_moved(witness, earlier, before) and is_from(entry, before) {
        is_from(entry, earlier.timeline.snapshot)
      }
    }
  }
}

spec fn Span.is_confirmed(self, witness: Witness, earlier: Witness) -> Bool {
  every before: State {
    if has_moved(witness, earlier, before) and @is_from(before) {
      @is_from(earlier.timeline.snapshot) and every address: Address {
        if @has(address) {
          earlier.timeline.snapshot.cell(address) == before.cell(address)
        }
      }
    }
  }
}

spec fn stamp_sum(state: State, first: Int, size: Int) -> Int {
  if size <= 0 {
    0
  } else {
    stamp_sum(state, first, size - 1) + state.cell(first + size - 1).stamp
  }
}

// Stamps only rise, so the sum stays the same only if each of them does.
proof fn sums_tell_changes(earlier: State, later: State, first: Address, size: Int) {
  require later.follows(earlier), first + size <= max_address + 1
  claim stamp_sum(later, first, size) >= stamp_sum(earlier, first, size)
  claim (stamp_sum(later, first, size) == stamp_sum(earlier, first, size))
    == every address in first..first + size { later.cell(address) == earlier.cell(address) }

  if size > 0 { sums_tell_changes(earlier, later, first, size - 1) }
}

proof fn sum_of_stamps(state: State, first: Int, stamps: [Int]) {
  require every i, stamp in stamps { stamp == state.cell(first + i).stamp }
  claim stamps.sum() == stamp_sum(state, first, stamps.size)

  if stamps.size > 0 { sum_of_stamps(state, first, stamps[..stamps.size - 1]) }
}
