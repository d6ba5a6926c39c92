// Gives exclusive turns, one at a time and in the order that they were asked for. During a turn
// every stripe is closed to other commits. Reading goes on as usual.

import semaphore
import tasks
import ../stm { Memory }
import ./layout { stripe_count }
import ./recovery
import ./sleep
import ./stripe { Answer, Closer }

// Calls `work` once the earlier turns and the commits under way have ended. No cell changes
// meanwhile, except by `work`.
//
// If the task panics or is stopped, the next to come by opens the stripes. Don't do that in a
// cleanup: the whole line would wait for it, which takes 5 s if there's no room to run it.
pub fn with_turn<R: Owned, E>(work: fn() -> R fails E | tasks.CancelReason) -> R
    fails E | tasks.CancelReason {
  between_turns(() => {
    value = {
      close_stripes()
      work()
    } catch problem {
      open_stripes()
      fail problem
    }

    open_stripes()
    value
  })
}

// Calls `commit` each time that the stripes open, until it isn't shut out, and returns its answer.
// All the commits that a turn shut out go on at once, and none waits for another.
pub fn once_open(memory: tasks.Notify, commit: nonblocking fn() -> Answer) -> Answer
    fails tasks.CancelReason {
  var answer = Answer.closed
  _ = tasks.cancel_when(
    () => memory.wait_until(() => {
      answer = commit()
      answer != :closed
    }),
    hold_back_later_turns,
  )

  if answer == :closed { fail sleep.cancel_reason() }
  answer
}

// Keeps a place in the line until it's canceled. A commit that merely waited for the stripes to
// open could be shut out again by each following turn.
fn hold_back_later_turns() {
  between_turns(() => {
    open_stripes()  // They're open already, unless the last turn was stopped.
    _ = tasks.sleep(forever)
  }) catch tasks.CancelReason(_) {}
}

// Waits in line, and calls `work` while nobody else has a turn.
pub fn between_turns<R: Owned, E>(work: fn() -> R fails E | tasks.CancelReason) -> R
    fails E | tasks.CancelReason {
  semaphore.with_permit_from(request => Memory.handle_line(0, request), work)
}

fn close_stripes() fails tasks.CancelReason {
  closer = Closer.new()
  var busy_stripes = List<Int>()
  for stripe in 0..stripe_count {
    if Memory.close(stripe, closer) { busy_stripes.push(stripe) }
  }

  loop {
    for stripe in busy_stripes { recovery.settle_in(stripe) }
    if closer.key.wait_until(recovery.recheck_time, () => are_unlocked(busy_stripes)) { return }
    if tasks.is_canceled() { fail sleep.cancel_reason() }
  }
}

fn are_unlocked(stripes: [Int]) -> Bool { not stripes.any(stripe => Memory.has_locks(stripe)) }

fn open_stripes() {
  for stripe in 0..stripe_count { Memory.open(stripe) }
}

// Opens the stripes that a stopped turn left closed. Returns false if it meets a running turn.
pub fn open_if_stopped() -> Bool {
  for stripe in 0..stripe_count {
    if not Memory.open_if_stopped(stripe) { return false }
  }

  true
}
