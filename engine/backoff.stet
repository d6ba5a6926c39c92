// Spins for a moment after a conflict or a retry. Cores that come back at once keep taking the same
// stripes from each other, and together do far less than one of them would alone. A sleep would
// take about as long to end as the longest of these pauses.

// Pauses are measured in beats, of about 2 us.
const spins_per_beat = 1024

// The pause after a conflict doubles while they keep coming within `calm_attempts` of each other.
const max_conflict_beats = 64
const calm_attempts = 32

// A longer attempt doesn't pause. It's likely to conflict whenever it runs, until it gets its turn.
const max_paused_reads = 128

// A task at one end of a busy queue would be woken for every item, and the task at the other end
// would spend its time waking it. So it lingers before it sleeps, and comes back to a batch of
// work. It lingers in proportion to its last batch, so that a small queue, which would soon stop
// the other end too, loses less than a wake would cost.
const min_batch = 32
const items_per_beat = 3
const max_linger_beats = 64

// Batches only form once a task lingers, so it tries that now and then, and less often the longer
// it doesn't pay. These are numbers of retries.
const min_trial_gap = 8
const max_trial_gap = 8192

pub type Backoff {
  attempts: Int = 0,

  // These are what `attempts` was at the time.
  last_conflict: Int = 0,
  last_retry: Int = 0,

  conflict_beats: Int = 1,
  did_linger_help: Bool = false,
  trial_gap: Int = min_trial_gap,
  retries_since_trial: Int = 0,

  // Each spin stirs this, which keeps the compiler from dropping the loop.
  noise: u64 = 0,
}

pub inline fn Backoff.new() -> Backoff { Backoff {} }

pub inline fn Backoff.count_attempt(edit self) { @attempts += 1 }

pub fn Backoff.pause_after_conflict(edit self, read_count: Size) {
  beats = @next_conflict_beats()
  if read_count <= max_paused_reads { @spin(beats) }
}

// Lingers if that's likely to pay. Returns true if it did and a cell changed meanwhile, so that the
// retry needs no sleep. That never happens if the writer is on the same core.
pub fn Backoff.linger(edit self, has_changed: fn() -> Bool) -> Bool {
  beats = @next_linger_beats()
  @spin(beats)
  @did_linger_help = beats > 0 and has_changed()
  @did_linger_help
}

fn Backoff.next_conflict_beats(edit self) -> Int {
  is_calm = @attempts - replace(edit @last_conflict, @attempts) >= calm_attempts
  beats = if is_calm { 1 } else { @conflict_beats }
  @conflict_beats = min(2 * beats, max_conflict_beats)
  beats
}

fn Backoff.next_linger_beats(edit self) -> Int {
  batch = @attempts - replace(edit @last_retry, @attempts)
  if @did_linger_help and batch >= min_batch {
    @trial_gap = min_trial_gap
    return min(batch / items_per_beat, max_linger_beats)
  }

  @retries_since_trial += 1
  if @retries_since_trial < @trial_gap { return 0 }
  @retries_since_trial = 0
  @trial_gap = min(2 * @trial_gap, max_trial_gap)
  max_linger_beats
}

fn Backoff.spin(edit self, beats: Int) {
  var noise = @noise
  for _ in 0..beats * spins_per_beat {
    noise = ((noise ^ (noise >> 29)) *% 0x9E3779B97F4A7C15) +% 1
  }

  @noise = noise
}
