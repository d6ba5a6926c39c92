// Puts a task to sleep until a cell that it read has changed. Its core runs other tasks meanwhile.

import tasks
import ../stm { Memory }
import ./commit
import ./layout { StripeNumber, all_stretches, stripe_of }
import ./recovery
import ./stripe { Read }

// The cells know of the sleeper for as long as this lasts, even if its task is stopped. `stripes`
// has a bit for each stripe that they're in.
//
// Keep this small. After a stop, its fields are copied to a cleanup that runs under the same limit
// on memory, and if that has no room, the stopped task's caller waits for 5 s or more.
unique type Watch { alarm: tasks.Notify, stripes: u64 } cleanup unwatch(alarm, stripes)

fn Watch.new(reads: [Read]) -> Watch {
  var stripes = u64(0)
  for entry in reads { stripes |= u64(1) << stripe_of(entry.address) }
  watch = Watch { alarm: tasks.Notify.new(), stripes }
  each_stretch(reads, (stripe, stretch) => Memory.watch(stripe, watch.alarm, stretch))
  watch
}

fn Watch.wait(self, reads: [Read]) fails tasks.CancelReason {
  loop {
    // This tests first, which catches a change or a lock that came before its cell was watched.
    _ = @alarm.wait_until(() => not commit.are_current(reads))
    if has_any_changed(reads) { break }
    if tasks.is_canceled() { fail cancel_reason() }

    // A cell is locked, and its commit may have been stopped.
    recovery.settle_for_reads(reads)
    _ = @alarm.wait_until(recovery.recheck_time, () => has_any_changed(reads))
  }
}

pub fn until_changed(reads: [Read]) fails tasks.CancelReason { Watch.new(reads).wait(reads) }

// Works as `until_changed` does, and returns how long it slept, counting no more than `max_time`.
pub fn time_until_changed(reads: [Read], max_time: Duration) -> Duration fails tasks.CancelReason {
  watch = Watch.new(reads)

  // The timed wait is canceled after `max_time`, which mustn't end the transaction. So the second
  // wait decides. It returns at once after a change, fails if the task itself is canceled, and
  // otherwise sleeps on.
  time = time_waits(max_time, () => watch.wait(reads) catch tasks.CancelReason(_) {})
  watch.wait(reads)
  time
}

// Sleeps for `length` without watching any cell, and returns how long that really took, counting no
// more than `max_time`.
pub fn time_rest(length: Duration, max_time: Duration) -> Duration fails tasks.CancelReason {
  time = time_waits(max_time, () => _ = tasks.sleep(length))
  if tasks.is_canceled() { fail cancel_reason() }
  time
}

// Returns how long `wait` took, and ends its waits after `max_time`. It goes by a deadline and not
// the clock, since callers only let this package use `tasks`.
fn time_waits(max_time: Duration, wait: fn()) -> Duration {
  tasks.limit_waits(max_time, () => {
    before = tasks.deadline_left()
    wait()
    before - tasks.deadline_left()
  })
}

// Says why a task may no longer wait.
pub fn cancel_reason() -> tasks.CancelReason {
  tasks.cancel_reason() else panic("only a cancel ends a wait that has no timeout")
}

pub fn has_any_changed(reads: [Read]) -> Bool {
  not all_stretches(
    reads,
    entry => entry.address,
    (stripe, stretch) => not Memory.has_any_changed(stripe, stretch),
  )
}

// Work that's over its limit is stopped at its next change to the memory. So this asks first, and
// needs no room at all if the sleeper had too little to begin watching.
fn unwatch(alarm: tasks.Notify, stripes: u64) {
  var left = stripes
  while left != 0 {
    stripe = left.trailing_zeros()
    if Memory.has_sleeper(stripe, alarm) { Memory.unwatch(stripe, alarm) }
    left &= left - 1
  }
}

inline fn each_stretch(reads: [Read], visit: fn(StripeNumber, [Read])) {
  _ = all_stretches(
    reads,
    entry => entry.address,
    (stripe, stretch) => {
      visit(stripe, stretch)
      true
    },
  )
}
