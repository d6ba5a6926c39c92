// Decides how a block that has retried waits for a change. There are three ways:
// - It sleeps, watching what it read, and the next change wakes it. That's the usual way.
// - Before that it may linger, which is a short spin. backoff.stet says when that pays.
// - If the count of records is holding it back, it rests instead of lingering. A rest is a sleep
//   that watches nothing, since every make or free would wake the block, and mostly in vain.

import random
import tasks
import ./backoff { Backoff }
import ./reads { ReadLog }
import ./sleep
import ./stripe { Read }

// A rest lasts for the time that the block has been held back, divided by a number in this range.
// That varies, or a crowd would all come back at once and leave the room unused in between. The
// block may be late by a tenth of the time, so half of that is left for the rest to overrun, and
// for the block to run.
const min_rest_divisor = 20
const max_rest_divisor = 31

// Only this much of the time counts, so a block is never late by more than 100 ms.
const max_counted_wait = 1s

// A shorter rest would overrun by more than its length.
const min_rest = 200us

// Lasts for one transaction. `held_back` is how long it has waited after asking for the count.
pub type Waiter { held_back: Duration = 0s }

pub inline fn Waiter.new() -> Waiter { Waiter {} }

// Returns once something that the attempt read has changed.
pub fn Waiter.wait_for_change(
  edit self,
  edit reads: ReadLog,
  has_asked_for_count: Bool,
  edit backoff: Backoff,
) fails tasks.CancelReason {
  if not reads.list_all() { return }
  (entries, awaited) = (reads.entries(), reads.awaited_headers)
  if not @is_held_back() and backoff.linger(() => sleep.has_any_changed(entries)) { return }
  watched = if awaited.is_empty() { entries } else { (entries + awaited)[..] }
  if has_asked_for_count { @rest_then_sleep(watched) } else { sleep.until_changed(watched) }
}

fn Waiter.is_held_back(self) -> Bool { @held_back != 0s }

fn Waiter.rest_then_sleep(edit self, watched: [Read]) fails tasks.CancelReason {
  rest = rest_after(@held_back)
  if rest >= min_rest {
    @held_back += sleep.time_rest(rest, max_counted_wait)
    if sleep.has_any_changed(watched) { return }
  }

  @held_back += sleep.time_until_changed(watched, max_counted_wait)
}

fn rest_after(waited: Duration) -> Duration {
  claim if waited >= 0s { 0s <= result <= min(waited / 10, 100ms) / 2 }

  var rng = random.new(waited.micros())
  divisor = min_rest_divisor + rng.below(max_rest_divisor - min_rest_divisor + 1)
  min(waited, max_counted_wait) / divisor
}
