// A software transactional memory over integer cells.

pub module

part engine/attempts, specs/stm

import tasks
import ./engine/backoff { Backoff }
import ./engine/cells
import ./engine/commit
import ./engine/layout { Address, Row, header_for, is_in_record, max_group_bits, usual_group_size }
import ./engine/patience { Patience }
import ./engine/reads { ReadLog, sum_of_counts }
import ./engine/records { RecordLog }
import ./engine/recovery
import ./engine/retries { Waiter }
import ./engine/sleep
import ./engine/stripe { Answer, Caller }
import ./engine/turns
import ./engine/writes { Mark, WriteLog, value_in }

// Holds the cells. Provide it around all the code that shares them, and around any call that starts
// cores, as in `with stm.Memory = stm.new_memory() { … }`.
pub locked port Memory = stripe.Stripe

// Returns an empty memory, to be passed as it is to `with`.
pub fn new_memory() -> List<stripe.Stripe> uses tasks { cells.new_stripes() }

// Refers to one Int in a memory. Its copies refer to the same one, which lasts as long as the
// memory does, or if it's a record's, until that's freed.
pub type Cell { memory: tasks.Notify, address: Address }

pub fn Cell.new(value: Int) -> Cell uses Memory { Cells.of([value]).at(0) }

// Refers to a row of cells. To link cells together, store their positions in the row.
pub type Cells { memory: tasks.Notify, row: Row, pub readonly size: Size }

// Makes a cell for each of the values.
pub fn Cells.of(values: [Int]) -> Cells uses Memory {
  row = Cells.grouped(values.size, usual_group_size)
  for start in 0..row.size by usual_group_size {
    cells.fill(row.at(start).address, values[start..].first_items(usual_group_size))
  }

  row
}

// Makes `size` cells that each hold `value`.
pub fn Cells.filled(size: Size, value: Int) -> Cells uses Memory {
  row = Cells.grouped(size, usual_group_size)
  values = [value; usual_group_size]
  for start in 0..size by usual_group_size {
    cells.fill(row.at(start).address, values.first_items(size - start))
  }

  row
}

// Makes `size` cells that each hold 0, and keeps them in groups of about `group_size` neighbors.
// That only affects speed. A transaction within one group commits in a single step, but cores that
// use the same group have to take turns at each step.
pub fn Cells.grouped(size: Size, group_size: Size) -> Cells uses Memory {
  group_bits = min(u64(max(group_size - 1, 0)).bit_width(), max_group_bits)
  (memory, row) = cells.reserve(size, group_bits)
  Cells { memory, row, size }
}

pub fn Cells.at(self, position: Int) -> Cell {
  require 0 <= position < @size

  Cell { memory: @memory, address: @row.address_at(position) }
}

// Refers to a row of cells that a block has made, and that a block can free. To link records
// together, store their numbers. A number is positive, and never comes to mean another record.
pub type Record { pub readonly number: Int, pub readonly size: Size, memory: tasks.Notify }

pub const max_record_size = layout.max_record_size

pub fn Record.at(self, position: Int) -> Cell { @cells().at(position) }

// Returns the record's cells, for code that takes any row.
pub fn Record.cells(self) -> Cells {
  row = Row { first: @number + 1, group_bits: max_group_bits, size: @size }
  Cells { memory: @memory, row, size: @size }
}

fn Record.header(self) -> Cell { Cell { memory: @memory, address: @number } }

// Ends an attempt early, so that its block can be run again. Let it pass: an attempt is discarded
// even if the block catches this.
pub type Abort {}

// One attempt at a transaction. An operation that takes `edit tx: Tx` can be combined with any
// other into a larger transaction.
pub unique type Tx {
  // The first call that uses a cell, a record or the count sets this. It's kept for the rest of the
  // session, whose remembered versions would be wrong for any other memory.
  memory: tasks.Notify? = none,
  status: Status = :running,
  has_turn: Bool = false,
  reads: ReadLog = ReadLog.new(),
  writes: WriteLog = WriteLog.new(),
  records: RecordLog = RecordLog.new(),

  // How many records are alive in the snapshot, once the attempt has asked, and how many more its
  // writes have made than freed.
  committed_count: Int? = none,
  net_records_made: Int = 0,
}
  claim every pub method except [make, free, maybe, or_else] {
    @net_records_made == old @net_records_made
  }

type Status = running | conflicted | retrying

// Returns what this transaction last wrote to the cell, or else the cell's value. All the values
// that an attempt reads were there together at one moment.
pub fn Tx.read(edit self, cell: Cell) -> Int fails Abort uses Memory {
  claim @continues(old self) and @writes.entries() == (old self).writes.entries()
  claim if succeeds { @has_read(old self, cell, result) }

  if @status != :running { fail Abort {} }
  @check_memory(cell)
  if @writes.may_have(cell.address) or not @reads.is_simple() or is_in_record(cell.address) {
    return @read_slowly(cell)
  }

  @reads.read_alone(cell.memory, cell.address) else @conflict()
}

// Returns what `read` would, and makes it cheaper to read the next `count` cells of the same group.
pub fn Tx.read_ahead(edit self, cell: Cell, count: Size) -> Int fails Abort uses Memory {
  claim @continues(old self) and @writes.entries() == (old self).writes.entries()
  claim if succeeds { @has_read(old self, cell, result) }

  @own_write(cell) else @reads.read_ahead(cell.memory, cell.address, none, count) else @conflict()
}

// Returns what `read` would, for a `link` that holds a position in `targets`. If that's in the same
// group, it makes it cheaper to read `count` cells from there on.
pub fn Tx.follow(edit self, link: Cell, targets: Cells, count: Size) -> Int fails Abort
    uses Memory {
  claim @continues(old self) and @writes.entries() == (old self).writes.entries()
  claim if succeeds { @has_read(old self, link, result) }

  // Another memory's addresses may not be in use here yet, and a new cell's first value has no
  // stamp.
  if targets.memory != link.memory { panic("the cell is from another memory") }
  @own_write(link)
    else @reads.read_ahead(link.memory, link.address, targets.row, count)
    else @conflict()
}

fn Tx.read_slowly(edit self, cell: Cell) -> Int fails Abort {
  if is_in_record(cell.address) { @check_alive(cell) }
  @writes.get(cell.address) else @reads.read(cell.memory, cell.address) else @conflict()
}

// Begins a read, and returns what this transaction last wrote to the cell, if anything.
inline fn Tx.own_write(edit self, cell: Cell) -> Int? fails Abort {
  if @status != :running { fail Abort {} }
  @check_memory(cell)
  if is_in_record(cell.address) { @check_alive(cell) }
  @writes.get(cell.address)
}

inline fn Tx.conflict(edit self) -> never fails Abort {
  @status = :conflicted
  fail Abort {}
}

// Sets the cell's value. Others see it only once the transaction has committed.
pub inline fn Tx.write(edit self, cell: Cell, value: Int) {
  claim @continues(old self)
  claim every address: Address {
    if (old self).writes.is_valid() {
      value_in(@writes.entries(), address)
        == if address == cell.address {
          some(value)
        } else {
          value_in((old self).writes.entries(), address)
        }
    }
  }

  @check_memory(cell)

  // Callers rely on this not to fail or use the memory, so the record is checked as the block ends.
  if is_in_record(cell.address) and @status != :conflicted {
    @records.note_write(cell.address, @writes)
  }

  @writes.put(cell.address, value)
}

// Makes a record with a cell for each of the values. Others can use it only once the transaction
// has committed.
pub fn Tx.make(edit self, values: [Int]) -> Record uses Memory, tasks {
  require 1 <= values.size <= max_record_size
  claim @continues(old self) and result.size == values.size
  claim @net_records_made == old @net_records_made + 1
  claim if (old self).writes.is_valid() {
    @has_written(old self, result.number, values.size, values)
  }

  memory = @find_memory()
  header = @records.add(values.size, @writes)
  @writes.put(header, values.size)
  @net_records_made += 1
  for i, value in values {
    invariant @continues(old self)
    invariant if (old self).writes.is_valid() {
      @has_written(old self, header, values.size, values[..i])
    }

    @writes.put(header + 1 + i, value)
  }

  Record { number: header, size: values.size, memory }
}

// Returns the living record that has the number, if there is one. This counts as a read.
pub fn Tx.look_up(edit self, number: Int) -> Record? fails Abort uses Memory {
  claim @continues(old self) and @writes.entries() == (old self).writes.entries()
  claim if succeeds { @has_looked_up(old self, number, result) }

  if @status != :running { fail Abort {} }
  (memory, header) = (@find_memory(), try header_for(number))
  size = @writes.get(header)
    else @records.read_size(memory, header, @has_turn, edit @reads, @writes)
    else @conflict()
  if size == 0 { none } else { Record { number, size, memory } }
}

// Frees the record, but not those that it links to. Using its cells or freeing it again panics.
pub fn Tx.free(edit self, record: Record) fails Abort uses Memory, tasks {
  claim @continues(old self) and @net_records_made == old @net_records_made - Int(succeeds)
  claim if succeeds and (old self).writes.is_valid() {
    every address: Address {
      value_in(@writes.entries(), address)
        == if address == record.number {
          some(0)
        } else {
          value_in((old self).writes.entries(), address)
        }
    }
  }

  if @status != :running { fail Abort {} }
  header = record.header()
  @check_memory(header)
  @check_alive(header)
  @records.note_freeing(header.address, @writes)
  @writes.put(header.address, 0)
  @net_records_made -= 1
}

// Returns how many records are alive in the memory, after what this transaction has made and freed
// so far. This counts as a read, which any other transaction's make or free changes.
pub fn Tx.record_count(edit self) -> Int fails Abort uses Memory {
  claim @continues(old self) and @writes.entries() == (old self).writes.entries()
  claim if succeeds and @reads.is_true() and (old self).is_valid() {
    @reads.has_counted(result - @net_records_made)
      and result == sum_of_counts(@reads.snapshot(), layout.stripe_count) + @net_records_made
  }

  if @status != :running { fail Abort {} }
  committed = @committed_count else @reads.read_counts(@find_memory()) else @conflict()
  @committed_count = committed
  committed + @net_records_made
}

// Gives up this attempt and discards its writes. The transaction sleeps until a cell that it has
// read changes, and then runs again from the start.
pub fn Tx.retry(edit self) -> never fails Abort {
  if @status == :running { @status = :retrying }
  fail Abort {}
}

pub fn Tx.retry_unless(edit self, condition: Bool) fails Abort {
  if not condition { @retry() }
}

// Returns the result of `first`, or if that retries, of `second`. If both retry, so does this, and
// a change to a cell that either read wakes it. An alternative that retries or fails leaves no
// writes behind.
pub fn Tx.or_else<R: Owned, E>(
  edit self,
  first: concurrent nonblocking fn(edit Tx) -> R fails E | Abort,
  second: concurrent nonblocking fn(edit Tx) -> R fails E | Abort,
) -> R fails E | Abort {
  if @maybe(first) is some(value) { return value }
  @maybe(second) else @retry()
}

// Returns the result of `alternative`, or none if it retries. That makes any operation that waits
// into one that doesn't, and a loop over it chooses among many. If the alternative retries or
// fails, it leaves no writes behind.
pub fn Tx.maybe<R: Owned, E>(
  edit self,
  alternative: concurrent nonblocking fn(edit Tx) -> R fails E | Abort,
) -> R? fails E | Abort {
  if @status != :running { fail Abort {} }
  start = Savepoint { mark: @writes.begin(), net_records_made: @net_records_made }
  outcome = @run(alternative) catch problem {
    @roll_back(start)
    fail problem
  }

  match @status {
    :running => @writes.keep(start.mark)
    :conflicted => fail Abort {}

    // Its reads stay in the log, since the choice to abandon it depends on them.
    :retrying => {
      @roll_back(start)
      @status = :running
    }
  }

  outcome
}

// All that has to be put back if an alternative is abandoned.
type Savepoint { mark: Mark, net_records_made: Int }

inline fn Tx.roll_back(edit self, start: Savepoint) {
  @writes.undo(start.mark)
  @net_records_made = start.net_records_made
}

// Panics unless the cell's record is alive.
inline fn Tx.check_alive(edit self, cell: Cell) fails Abort {
  if not @records.check_alive(cell.memory, cell.address, @has_turn, edit @reads, @writes) {
    @conflict()
  }
}

inline fn Tx.check_memory(edit self, cell: Cell) {
  if @memory == cell.memory { return }
  if @memory is not none { panic("the cell is from another memory") }
  @memory = cell.memory
}

fn Tx.find_memory(edit self) -> tasks.Notify {
  memory = @memory else cells.memory_id()
  @memory = memory
  memory
}

inline fn Tx.written_memory(self) -> tasks.Notify { @memory else panic("a write sets the memory") }

// Returns the block's result, or none if it met a conflict or retried. `status` says which.
inline fn Tx.run<R: Owned, E>(edit self, block: fn(edit Tx) -> R fails E | Abort) -> R? fails E {
  value = block(edit self) catch problem {
    // A failure that follows a caught Abort is no more real than a result would be.
    if @status != :running { return none }
    match problem {
      Abort {} => panic("only the running Tx may fail with Abort")
      else => fail problem
    }
  }

  if @status == :running { some(value) } else { none }
}

// Runs `block` as one transaction, and returns its result. Its writes take effect together, as if
// no other transaction ran meanwhile. If it fails, they're discarded and the failure is passed on.
//
// The block runs again after each conflict, so it should have no effects but its writes. It can't
// wait, change a variable that it captures, or start another transaction. After
// `default_max_conflicts` conflicts it gets an exclusive turn, in which it can't have another. It
// gets one sooner if other commits keep giving it more to read.
//
// This fails with a CancelReason, and writes nothing, if its task is canceled or reaches its
// deadline first. To run a transaction after that, call this inside `as_cleanup`.
pub fn atomically<R: Owned, E>(block: concurrent nonblocking fn(edit Tx) -> R fails E | Abort) -> R
    fails E | tasks.CancelReason uses Memory, tasks {
  var session = Session { max_conflicts: default_max_conflicts }
  session.atomically(block)
}

pub const default_max_conflicts = 16

// Runs one task's transactions, all on one memory. That's faster than `stm.atomically`, because it
// keeps its buffers and the versions that it has seen from one transaction to the next.
pub unique type Session {
  max_conflicts: Size,
  until_yield: Int = 0,
  tx: Tx = Tx {},
  backoff: Backoff = Backoff.new(),
  pub readonly counts: Counts = Counts {},
}

// What a session's transactions have met so far.
pub data Counts { conflicts: Int = 0, retries: Int = 0, exclusive_turns: Int = 0 }

// Returns a session whose transactions get an exclusive turn after `max_conflicts` conflicts. With
// 0, they always run in one.
pub fn Session.new(max_conflicts: Size = default_max_conflicts) -> Session {
  var session = Session { max_conflicts }
  session.tx.reads.remember_versions()
  session
}

// Works as `stm.atomically` does.
pub inline fn Session.atomically<R: Owned, E>(
  edit self,
  block: concurrent nonblocking fn(edit Tx) -> R fails E | Abort,
) -> R fails E | tasks.CancelReason uses Memory, tasks {
  if @is_yield_due() or tasks.is_canceled() { @yield() }

  // Keep the loop of attempts out of here. Inside a caller's own loop, it can stop the compiler
  // from inlining the caller's other calls, which costs a small transaction a tenth more.
  if @next_attempt(block, Patience.new(@max_conflicts)) is some(value) { return value }
  @keep_trying(block)
}
