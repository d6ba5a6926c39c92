# Reviews
The bugs below have since been fixed, and README.md has the answers to the questions.

## 2027-01-08, after the count of records was added
I found one small bug, and no wrong answer or lost write. Times are from a noisy machine with four cores.

### What I tried
- Random transactions on 1, 4 and 8 threads, for some ten minutes in all. They made, freed, looked up and counted records, in nested alternatives that retried or failed, with sessions that allow 0 to 100 conflicts. Deadlines, panics and limits on CPU time and memory stopped them as they ran. In every audit, even on a discarded attempt, the count matched the records and the values added up. A limit on the count always held, the count ended at 0, and the process stayed under 20 MB.
- One block that asks before each of 1,000,000 pushes (1.3 s), and one that frees them all (0.9 s). A commit that wakes 10,000 sleepers on the count (16 ms).
- A status page that asks five times a second among busy cores. Its slowest answer took 3.5 ms, or 12 ms beside commits of 1,000,000 cells, and the workers didn't slow down.
- Odd numbers for `look_up`, the lowest and highest keys in a set, an alternative whose result is none, and sleepers that make a record before they ask.

### Bugs
**1. A block spins instead of sleeping if it looks up a record from its own abandoned alternative.** It's rare, since the number has to get out in a failure.

```stet
data Rejected { number: Int }

gate = stm.Cell.new(0)
var session = stm.Session.new()
tasks.limit_waits(500ms, () => session.atomically(tx => {
  _ = tx.maybe(inner => {
    record = inner.make([1])
    if inner.read(gate) == 0 { fail Rejected { number: record.number } }
  }) catch Rejected(e) { _ = tx.look_up(e.number) }
  tx.retry_unless(tx.read(gate) == 1)
})) catch _ {}
```

- **The right answer:** `session.counts.retries` is 1, as it is without the lookup. README.md says that a retry sleeps until something that the block read changes, and no other task is running. NOTES.md allows a lookup of a discarded number to cost one conflict.
- **What it did:** it retried 1,834,176 times in those 500 ms. With `Session.new(0)`, a block like it took 394,198 exclusive turns in that time.

### For the owner to decide
README.md names each of these gaps, but they could hurt, and the first three bear on holding work back by the count.

1. **Is it acceptable that holding back thousands of tasks takes minutes?** Each task ran `tx.retry_unless(tx.record_count() < 4)` and made a record, slept 100 µs, and freed it. The time grows with the square of the tasks. README.md gives only the figure for 1,000, and advises holding work back in a few tasks. A server with a task for each request would meet this just when it's overloaded.

   | Tasks, on four cores | Waiting on the count | Waiting on a cell that they keep as a counter |
   |-:|-:|-:|
   | 1,000 | 3.7 s | 0.2 s |
   | 4,000 | 50 s | 2.2 s |
   | 10,000 | 273 s (95 s on one core) | 10 s |

2. **May a few held-back tasks halve the speed of those that never ask?** Four cores made and freed records nonstop, and each had one more task asleep on a limit that was never met. The workers did 3.3 to 4.6 million rounds each in 3 s, against 6.4 to 8.3 million without the sleepers. One sleeper had about 10,000 conflicts and 640 exclusive turns in that time. README.md's "about 15 µs" for each wake doesn't suggest that.
3. **May a held-back task wait for good?** With a limit of 1, a neighbor on its core freed a record and made another at once, every millisecond. The sleeper woke about 1,900 times in 2 s, and never found room. It's the rule that a sleeper can keep losing an item, applied to the count.
4. **May a stopped sleeper's caller wait for a minute?** README.md says that the runtime tries a cleanup with no room for 5 s. When many sleepers were stopped by memory limits of 16 to 32 KB, 14 of some 11,000 stopped `tasks.isolated` calls took 20 to 54 s to return, while the log reported that sleepers' cleanups had failed. Other tasks' commits and turns never waited as long as 0.5 s.

## 2027-01-08, a second look
I looked where the review above didn't: long blocks beside steady writers, the example structures, and use from another project. I found one bug, which starves a transaction, and no wrong answer or lost write. The bug and the questions above still stand.

### What I tried
- README.md's three examples, in a project that added the package with only `may use tasks`.
- Full sets of 100,000 keys at 11 spacings, from 1 to 2^45 and descending, against a sorted list. Four cores moving keys between two small sets, at 12 capacities from 0 to 200.
- 135,000 requests with their own reply queues and deadlines of under 3 ms, which freed them in a `cleanup` or `as_cleanup`, among other tasks' turns. Nothing was left. After 800,000 waits that timed out, the process was under 14 MB.
- 16,000 tasks on one cell, half of them in turns (0.6 s), and 10,000 consumers of one queue. A choice among 1,000 queues, alternatives nested 5,000 deep, and cells from memories that had been dropped.
- Three cores racing to free the same 1,000,000 records, each in one block (3 s). One commit to 100 cells that 10,000 sleepers all watched (0.3 s).
- A neighbor that computes for 1 s at a time, as NOTES.md warns of. It held up other cores' turns for that long with `Session.new(0)`, and for at most 0.1 s with the default.

### Bugs
**1. Freeing or draining a long queue doesn't finish for as long as another core keeps pushing, even slowly.** A server would meet this when a client gives up on a reply queue that's still being fed. The producer below would stop once the queue is freed, so with no end to its loop, each would wait for the other.

```stet
with stm.Memory = stm.new_memory() {
  queue = stm.atomically(tx => LinkedQueue.new(edit tx))
  for i in 0..100_000 { stm.atomically(tx => queue.push(edit tx, i)) }
  cores.each(2, core => {
    if core == 1 { return stm.atomically(tx => queue.free(edit tx)) }
    for i in 0..120_000 {
      is_open = stm.atomically(tx => {
        found = LinkedQueue.look_up(edit tx, queue.number) else return false
        found.push(edit tx, i)
        true
      })

      if not is_open { break }
      _ = tasks.sleep(1ms)
    }
  })
}
```

- **The right answer:** the queue is freed in a second or two at most. That takes 0.1 s with no producer, and 0.07 s beside this one with `Session.new(0)`. SPEC.md and rule 5 of NOTES.md say that a transaction can't starve.
- **What it did:** it took 130 s, and ended only once the producer had made all 120,000 pushes. Its session counted no conflicts and no turns. With fewer pushes it again lasted just as long as the producer, in every run, and `Session.new(1)` didn't help.
- **A deadline doesn't end it.** Inside `tasks.limit_waits(1s, …)`, beside 10,000 pushes, it ran for 10.8 s and then committed.
- **A faster producer needs no backlog.** Beside one that pushed nonstop for 5 s, freeing a queue that was 5 ms old took 8.4 s, and the process grew to 1 GB. At one push each millisecond, 50,000 items were enough, and 30,000 weren't.
- **It isn't only `free`, or only records.** `while tx.maybe(inner => queue.pop(edit inner)) is some(_) {}` does the same. On a bounded `Queue` that held 500,000 items, beside 15,000 pushes a millisecond apart, that took 16 s, against 0.1 s alone.

### For the owner to decide
1. **May a sleeper take about 180 bytes for each cell that it read?** NOTES.md gives only 16 bytes for a read, or fewer in a scan. A block that summed 1,000,000 cells left the process under 14 MB, and took it to 189 MB if it then retried. 10,000 sleepers on the same 100 cells took 220 MB.
