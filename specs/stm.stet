// What the claims of a `Tx` mean, and the proofs that span a whole block.
//
// A proof can't read a user's block. But a block can only use its `Tx` through a few methods, so
// any run of one makes the same calls as some list of actions. The claims here hold for every such
// list.

part of stm

// The logs are fit to begin an attempt.
spec fn Tx.is_ready(self) -> Bool { @writes.is_valid() and @reads.has_real_versions() }

spec fn Tx.is_valid(self) -> Bool {
  @is_ready() and (@status == :conflicted or (@reads.has_snapshot() and @has_true_count()))
}

// The count that an attempt keeps for asking again is still the snapshot's.
spec fn Tx.has_true_count(self) -> Bool {
  if @committed_count is some(count) { @reads.has_counted(count) }
}

// The earlier reads are kept, and the open alternatives can still be undone.
spec fn Tx.continues(self, earlier: Tx) -> Bool {
  @keeps_reads_of(earlier)
    and if earlier.writes.is_valid() { @writes.is_valid() and @writes.continues(earlier.writes) }
}

// The earlier reads still belong to one snapshot, unless the attempt has met a conflict, which is
// final.
spec fn Tx.keeps_reads_of(self, earlier: Tx) -> Bool {
  @reads.is_after(earlier.reads)
    and (earlier.status != :conflicted or @status == :conflicted)
    and if @reads.is_true() and earlier.is_valid() {
      @status == :conflicted or (@reads.keeps_reads_of(earlier.reads) and @has_true_count())
    }
}

// The value is the one that was last written to the cell, or else the cell's in the snapshot.
spec fn Tx.has_read(self, earlier: Tx, cell: Cell, value: Int) -> Bool {
  @status == :running
    and if @reads.is_true() and earlier.is_valid() {
      if value_in(earlier.writes.entries(), cell.address) is some(own) {
        value == own
      } else {
        @reads.has_added(earlier.reads, cell.address, value)
      }
    }
}

// The record is what the header holds, by the same rule. A turn takes a header that holds 0 as it
// finds it, since nobody else can commit.
spec fn Tx.has_looked_up(self, earlier: Tx, number: Int, found: Record?) -> Bool {
  header = header_for(number) else return found is none
  size = found?.size else 0
  (found is none or (found?.number == number and size > 0))
    and if @reads.is_true() and earlier.is_valid() {
      if value_in(earlier.writes.entries(), header) is some(own) {
        size == own
      } else if found is none {
        @has_turn or @reads.lacks_record(header)
      } else {
        @reads.has_added(earlier.reads, header, size)
      }
    }
}

// The writes give a record's header its size, and its first cells those values. No other has
// changed.
spec fn Tx.has_written(self, earlier: Tx, header: Int, size: Int, values: [Int]) -> Bool {
  value_in(@writes.entries(), header) == size and every address: Address {
    address == header
      or value_in(@writes.entries(), address)
        == (values.get(address - header - 1) else value_in(earlier.writes.entries(), address))
  }
}

spec fn Tx.has_writes_of(self, other: Tx) -> Bool {
  @writes.entries() == other.writes.entries() and @net_records_made == other.net_records_made
}

type Action =
  | read(Cell)
  | read_ahead(Cell, Size)
  | follow(Cell, Cells, Size)
  | write(Cell, Int)
  | make(List<Int>)
  | look_up(Int)
  | free(Record)
  | record_count
  | retry
  | retry_unless(Bool)
  | give_up
  | maybe(List<Action>)
  | or_else(List<Action>, List<Action>)
  | catch_all(List<Action>)

type GaveUp {}

// allow(may-not-terminate): each level of the recursion is a level of the actions.
fn Tx.perform(edit self, actions: [Action]) fails GaveUp | Abort {
  claim @continues(old self)
  claim if actions.size == 0 { succeeds and identical(self, old self) }

  for action in actions {
    invariant @continues(old self)

    match action {
      :read(cell) => _ = @read(cell)
      :read_ahead(cell, count) => _ = @read_ahead(cell, count)
      :follow(link, targets, count) => _ = @follow(link, targets, count)
      :write(cell, value) => @write(cell, value)
      :make(values) => _ = @make(values)
      :look_up(number) => _ = @look_up(number)
      :free(record) => @free(record)
      :record_count => _ = @record_count()
      :retry => @retry()
      :retry_unless(condition) => @retry_unless(condition)
      :give_up => fail GaveUp {}
      :maybe(inner) => _ = @perform_maybe(inner)
      :or_else(first, second) => @perform_or_else(first, second)
      :catch_all(inner) => @perform(inner) catch _ {}
    }
  }
}

// Returns whether the alternative was kept.
fn Tx.perform_maybe(edit self, actions: [Action]) -> Bool fails GaveUp | Abort {
  claim @continues(old self)

  // An alternative that retries or fails leaves no writes behind.
  claim if (old self).writes.is_valid() and @status != :conflicted and (fails or not result) {
    @has_writes_of(old self)
  }

  @maybe(inner => inner.perform(actions)) is not none
}

fn Tx.perform_or_else(edit self, first: [Action], second: [Action]) fails GaveUp | Abort {
  claim @continues(old self)
  claim if (old self).writes.is_valid() and @status != :conflicted and fails {
    @has_writes_of(old self)
  }

  @or_else(inner => inner.perform(first), inner => inner.perform(second))
}

// Returns whether it came to the second alternative, which does nothing.
fn Tx.falls_back(edit self, first: [Action]) -> Bool fails GaveUp | Abort {
  // The second alternative finds no writes from the first.
  claim if (old self).writes.is_valid() and succeeds and result { @has_writes_of(old self) }

  @or_else(
    inner => {
      inner.perform(first)
      false
    },
    _ => true,
  )
}

// `continues` is only about what came before a call. These claims are about what an alternative
// does. Its reads stay in the log and in the snapshot however it ends, and its writes stay if it
// succeeds.
fn Tx.end_in_maybe(edit self, actions: [Action]) -> Bool fails GaveUp | Abort {
  claim if (old self).writes.is_valid() { @keeps_reads_of_alternatives() }
  claim if succeeds and result { @has_writes_of_last_alternative() }

  @maybe(inner => inner.perform_alternative(actions)) is not none
}

fn Tx.end_in_or_else(edit self, first: [Action], second: [Action]) fails GaveUp | Abort {
  claim if (old self).writes.is_valid() { @keeps_reads_of_alternatives() }
  claim if succeeds { @has_writes_of_last_alternative() }

  @or_else(inner => inner.perform_alternative(first), inner => inner.perform_alternative(second))
}

// This gives the claims a call to name, apart from any that are nested in the actions.
fn Tx.perform_alternative(edit self, actions: [Action]) fails GaveUp | Abort {
  claim @continues(old self)

  @perform(actions)
}

spec fn Tx.keeps_reads_of_alternatives(self) -> Bool {
  (every Tx.perform_alternative(ended, _) returned _ { @keeps_reads_of(ended) })
    and every Tx.perform_alternative(ended, _) failed { @keeps_reads_of(ended) }
}

spec fn Tx.has_writes_of_last_alternative(self) -> Bool {
  last Tx.perform_alternative(ended, _) returned _ and @has_writes_of(ended)
}

// Returns whether the attempt may be committed.
fn Tx.attempt_actions(edit self, actions: [Action]) -> Bool fails GaveUp {
  claim if (old self).is_ready() and @reads.is_true() { @is_valid() }
  claim if succeeds { result == (@status == :running) }

  // Nothing is left of an earlier attempt.
  claim if actions.size == 0 {
    @writes.entries().size == 0 and @reads.size() == 0 and @net_records_made == 0
  }

  @run_from_start(tx => tx.perform(actions)) is not none
}
