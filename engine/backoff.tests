fn make_attempts(edit backoff: Backoff, count: Int) {
  for _ in 0..count { backoff.count_attempt() }
}

test "pauses double up to a limit while conflicts keep coming, and then start over" {
  var backoff = Backoff.new()
  pauses = List.filled_by(9, _ => {
    make_attempts(edit backoff, 1)
    backoff.next_conflict_beats()
  })

  expect pauses == [1, 2, 4, 8, 16, 32, 64, 64, 64]
  make_attempts(edit backoff, calm_attempts)
  expect backoff.next_conflict_beats() == 1
}

// Returns the beats that each retry lingers for, if there's always a batch of the same size.
fn lingerings(count: Size, batch: Int, does_help: Bool) -> List<Int> {
  var backoff = Backoff.new()
  List.filled_by(count, _ => {
    make_attempts(edit backoff, batch)
    beats = backoff.next_linger_beats()
    backoff.did_linger_help = beats > 0 and does_help
    beats
  })
}

test "a task that comes back to batches keeps lingering, in proportion to them" {
  batch = each(min_batch, 1000)
  beats = lingerings(20, batch, true)
  expect beats[..min_trial_gap - 1].all(count => count == 0)
  expect beats[min_trial_gap..].all(count => count == min(batch / items_per_beat, max_linger_beats))
}

test "a task seldom lingers if its batches are small, or nothing changes meanwhile" {
  (batch, does_help) = each((min_batch - 1, true), (100, false))
  expect lingerings(2000, batch, does_help).count(beats => beats > 0) <= 8
}
