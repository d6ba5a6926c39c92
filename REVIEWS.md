# Reviews

## 2027-01-08, after the count of records was added
I found one small bug, and no wrong answer or lost write. Times are from a noisy machine with four cores.

### What I tried
- Random transactions on 1, 4 and 8 threads, for some ten minutes in all. They made, freed, looked up and counted records, in nested alternatives that retried or failed, with sessions that allow 0 to 100 conflicts. Deadlines, panics and limits on CPU time and memory stopped them as they ran. In every audit, even on a discarded attempt, the count matched the records and the values added up. A limit on the count always held, the count ended at 0, and the process stayed under 20 MB.
- One block that asks before each of 1,000,000 pushes (1.3 s), and one that frees them all (0.9 s). A commit that wakes 10,000 sleepers on the count (16 ms).
- A status page that asks five times a second among busy cores. Its slowest answer took 3.5 ms, or 12 ms beside commits of 1,000,000 cells, and the workers didn't slow down.
- Odd numbers for `look_up`, the lowest and highest keys in a set, an alternative whose result is none, and sleepers that make a record before they ask.

### Bugs
**1. A block spins instead of sleeping if it looks up a record from its own abandoned alternative.** It's rare, since the number has to get out in a failure.

```stet
data Rejected { number: Int }

gate = stm.Cell.new(0)
var session = stm.Session.new()
tasks.limit_waits(500ms, () => session.atomically(tx => {
  _ = tx.maybe(inner => {
    record = inner.make([1])
    if inner.read(gate) == 0 { fail Rejected { number: record.number } }
  }) catch Rejected(e) { _ = tx.look_up(e.number) }
  tx.retry_unless(tx.read(gate) == 1)
})) catch _ {}
```

- **The right answer:** `session.counts.retries` is 1, as it is without the lookup. README.md says that a retry sleeps until something that the block read changes, and no other task is running. NOTES.md allows a lookup of a discarded number to cost one conflict.
- **What it did:** it retried 1,834,176 times in those 500 ms. With `Session.new(0)`, a block like it took 394,198 exclusive turns in that time.

### For the owner to decide
README.md names each of these gaps, but they could hurt, and the first three bear on holding work back by the count.

1. **Is it acceptable that holding back thousands of tasks takes minutes?** Each task ran `tx.retry_unless(tx.record_count() < 4)` and made a record, slept 100 µs, and freed it. The time grows with the square of the tasks. README.md gives only the figure for 1,000, and advises holding work back in a few tasks. A server with a task for each request would meet this just when it's overloaded.

   | Tasks, on four cores | Waiting on the count | Waiting on a cell that they keep as a counter |
   |-:|-:|-:|
   | 1,000 | 3.7 s | 0.2 s |
   | 4,000 | 50 s | 2.2 s |
   | 10,000 | 273 s (95 s on one core) | 10 s |

2. **May a few held-back tasks halve the speed of those that never ask?** Four cores made and freed records nonstop, and each had one more task asleep on a limit that was never met. The workers did 3.3 to 4.6 million rounds each in 3 s, against 6.4 to 8.3 million without the sleepers. One sleeper had about 10,000 conflicts and 640 exclusive turns in that time. README.md's "about 15 µs" for each wake doesn't suggest that.
3. **May a held-back task wait for good?** With a limit of 1, a neighbor on its core freed a record and made another at once, every millisecond. The sleeper woke about 1,900 times in 2 s, and never found room. It's the rule that a sleeper can keep losing an item, applied to the count.
4. **May a stopped sleeper's caller wait for a minute?** README.md says that the runtime tries a cleanup with no room for 5 s. When many sleepers were stopped by memory limits of 16 to 32 KB, 14 of some 11,000 stopped `tasks.isolated` calls took 20 to 54 s to return, while the log reported that sleepers' cleanups had failed. Other tasks' commits and turns never waited as long as 0.5 s.
