// Puts a task to sleep until a cell that it read has changed. Its core runs other tasks meanwhile.

import tasks
import ../stm { Memory }
import ./commit
import ./layout { StripeNumber, all_stretches }
import ./recovery
import ./stripe { Read }

// The cells know of the sleeper for as long as this lasts, even if its task is stopped.
unique type Watch { alarm: tasks.Notify, reads: List<Read> } cleanup unwatch(alarm, reads)

pub fn until_changed(reads: [Read]) fails tasks.CancelReason {
  watch = Watch { alarm: tasks.Notify.new(), reads }
  each_stretch(reads, (stripe, stretch) => Memory.watch(stripe, watch.alarm, stretch))

  loop {
    // This tests first, which catches a change or a lock that came before its cell was watched.
    _ = watch.alarm.wait_until(() => not commit.are_current(reads))
    if has_any_changed(reads) { break }
    if tasks.is_canceled() { fail cancel_reason() }

    // A cell is locked, and its commit may have been stopped.
    recovery.settle_for_reads(reads)
    _ = watch.alarm.wait_until(recovery.recheck_time, () => has_any_changed(reads))
  }

  _ = take watch
}

// Says why a task may no longer wait.
pub fn cancel_reason() -> tasks.CancelReason {
  tasks.cancel_reason() else panic("only a cancel ends a wait that has no timeout")
}

pub fn has_any_changed(reads: [Read]) -> Bool {
  not all_stretches(
    reads,
    entry => entry.address,
    (stripe, stretch) => not Memory.has_any_changed(stripe, stretch),
  )
}

fn unwatch(alarm: tasks.Notify, reads: [Read]) {
  each_stretch(reads, (stripe, stretch) => Memory.unwatch(stripe, alarm, stretch))
}

inline fn each_stretch(reads: [Read], visit: fn(StripeNumber, [Read])) {
  _ = all_stretches(
    reads,
    entry => entry.address,
    (stripe, stretch) => {
      visit(stripe, stretch)
      true
    },
  )
}
