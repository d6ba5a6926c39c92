// The steps of `Session.atomically`: making one attempt, and waiting to make the next.
//
// A first attempt is inlined in the user's code, so what's `inline` here affects how that's
// compiled too. Check any change with bench/compare.sh.

part of stm

// What came of running a block and trying to commit it. One that's shut out met another
// transaction's turn, and may still be committed when that ends.
type Outcome<R: Owned> = committed(R) | discarded | shut_out(R)

// Makes all the attempts after the first.
fn Session.keep_trying<R: Owned, E>(edit self, block: fn(edit Tx) -> R fails E | Abort) -> R
    fails E | tasks.CancelReason {
  // A sleep doesn't reset this, or a block that sleeps between its conflicts could starve.
  var patience = Patience.new(@max_conflicts)
  var waiter = Waiter.new()
  loop {
    @wait_to_try_again(edit patience, edit waiter)
    if @next_attempt(block, patience) is some(value) { return value }
    if patience.is_spent() { patience = Patience.new(@max_conflicts) }
  }
}

// Makes an attempt, in an exclusive turn if one is due.
inline fn Session.next_attempt<R: Owned, E>(
  edit self,
  block: fn(edit Tx) -> R fails E | Abort,
  patience: Patience,
) -> R? fails E | tasks.CancelReason {
  if patience.is_spent() { return @attempt_in_turn(block) }
  @attempt(block, has_turn: false, tx => tx.commit_after_turn())
}

// Runs the block once. Returns its result if that was committed, or none if the block has to run
// again. However an attempt ends, this is where it gives its records back.
//
// Only `if_shut_out` may wait. It's passed in so that a turn needs no memory for that wait.
inline fn Session.attempt<R: Owned, E>(
  edit self,
  block: fn(edit Tx) -> R fails E | Abort,
  has_turn: Bool,
  if_shut_out: fn(edit Tx) -> Answer fails tasks.CancelReason,
) -> R? fails E | tasks.CancelReason {
  @backoff.count_attempt()
  @until_yield -= 1
  @tx.has_turn = has_turn
  committed = {
    match @tx.run_and_commit(block) {
      :committed(value) => some(value)
      :shut_out(value) => if if_shut_out(edit @tx) == :accepted { some(value) } else { none }
      :discarded => none
    }
  } catch problem {
    @tx.records.end_attempt()
    fail problem
  }

  @tx.records.end_attempt()
  committed
}

// Makes an attempt in an exclusive turn, so it only returns none if the block retries.
fn Session.attempt_in_turn<R: Owned, E>(edit self, block: fn(edit Tx) -> R fails E | Abort) -> R?
    fails E | tasks.CancelReason {
  turns.with_turn(() => {
    @counts.exclusive_turns += 1
    if @attempt(block, has_turn: true, _ => :conflict) is some(value) { return some(value) }
    if @tx.status != :retrying { panic("nothing can conflict with an exclusive turn") }
    none
  })
}

// This is all that most attempts need, and it never waits.
inline fn Tx.run_and_commit<R: Owned, E>(
  edit self,
  block: fn(edit Tx) -> R fails E | Abort,
) -> Outcome<R> fails E {
  value = @run_and_check(block) else return :discarded

  // What was read was all true at one moment, so with no writes there's nothing left to check.
  answer = if @writes.is_empty() { Answer.accepted } else { @commit_now() }
  match answer {
    :accepted => :committed(value)
    :closed => :shut_out(value)
    else => :discarded
  }
}

// Returns the block's result if it may be committed. A write to a record that's gone panics even if
// the block fails or retries, and a failure doesn't count if looking for one meets a conflict.
inline fn Tx.run_and_check<R: Owned, E>(edit self, block: fn(edit Tx) -> R fails E | Abort) -> R?
    fails E {
  outcome = @run_from_start(block) catch problem {
    if @records.is_checked() or @check_noted_writes() { fail problem }
    return none
  }

  if @records.is_checked() or @check_noted_writes() { outcome } else { none }
}

// Panics if the block wrote to a record that's gone. Returns false if a conflict keeps it from
// finding out.
fn Tx.check_noted_writes(edit self) -> Bool {
  claim @continues(old self) and @writes.entries() == (old self).writes.entries()

  if @status != :conflicted
      and not @records.check_noted_writes(@written_memory(), @has_turn, edit @reads, @writes) {
    @status = :conflicted
  }

  @status != :conflicted
}

inline fn Tx.run_from_start<R: Owned, E>(edit self, block: fn(edit Tx) -> R fails E | Abort) -> R?
    fails E {
  @status = :running
  @reads.clear()
  @writes.clear()
  (@committed_count, @net_records_made) = (none, 0)
  @run(tx => tx.call(block))
}

// This is the one step around a block that isn't forced inline. It lets the compiler give a long
// block a function of its own, where it runs fewer instructions than in one that may wait.
fn Tx.call<R: Owned, E>(edit self, block: fn(edit Tx) -> R fails E | Abort) -> R fails E | Abort {
  block(edit self)
}

// Commits an attempt that was shut out, once the turn has ended. It may still meet a conflict.
fn Tx.commit_after_turn(edit self) -> Answer fails tasks.CancelReason {
  // This gets past a stopped turn without waiting, since a wait takes memory that it may not have.
  answer = if turns.open_if_stopped() { @commit_now() } else { :closed }
  if answer != :closed { return answer }
  turns.once_open(@written_memory(), () => @commit_now())
}

fn Tx.commit_now(edit self) -> Answer {
  caller = Caller { memory: @written_memory(), has_turn: @has_turn }
  answer = commit.commit(caller, edit @reads, @writes)
  if answer == :wrong_memory { panic("the cell is from another memory") }
  answer
}

// Waits for a change after a retry, or pauses after a conflict.
//
// This is inline, and `handle_conflict` isn't, so that a sleeper holds a frame for neither.
inline fn Session.wait_to_try_again(edit self, edit patience: Patience, edit waiter: Waiter)
    fails tasks.CancelReason {
  if @tx.status == :retrying {
    @counts.retries += 1
    waiter.wait_for_change(
      edit @tx.reads,
      has_asked_for_count: @tx.committed_count is not none,
      edit @backoff,
    )
  } else {
    @handle_conflict(edit patience)
  }

  @yield()
}

fn Session.handle_conflict(edit self, edit patience: Patience) {
  @backoff.pause_after_conflict(@tx.reads.size())
  @counts.conflicts += 1
  patience.count_conflict(@tx.reads.size() + @tx.writes.size(), @tx.reads.fresh_count())

  // A read settles a stopped commit that's in its way, but a cell may be written without one.
  recovery.settle_for_writes(@tx.writes.entries())
}

// Offering the core reads the clock, which costs a third as much as a small transaction. So it's
// done after at most this many, and sooner if the last one was larger.
const max_between_yields = 16

inline fn Session.is_yield_due(self) -> Bool {
  @until_yield <= @tx.reads.size() + @tx.writes.size()
}

// Lets the core's other tasks run if this one has had its share. Otherwise a loop of transactions
// would never get a cancel, and would hold up a task that may be next in line for a turn.
fn Session.yield(edit self) fails tasks.CancelReason {
  if not tasks.may_wait() { fail sleep.cancel_reason() }
  @until_yield = max_between_yields
}
