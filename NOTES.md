# Notes

## Rules that must always hold
1. My block never sees a mixture of old and new values, even on an attempt that's discarded. That includes which records are alive, and how many.
2. My writes, and the records that I make and free, take effect all together or not at all, exactly once, as if the transactions had run one at a time. No update is lost. That's so even if my task is stopped, whether or not its cleanups run.
3. An alternative that's abandoned leaves no writes behind, and nor does a block that fails, panics or is canceled.
4. A block that sleeps wakes when any cell that it read changes, even one that only an abandoned alternative read, when a record that it looked up or read is freed, or when a count of records that it asked for changes. No wake-up is lost, and it sleeps while nothing that it read changes.
5. My transaction can't starve: after the set number of conflicts it gets an exclusive turn, in which it can't conflict. It finishes even if other tasks never stop committing, and it loses and repeats none of their items.
6. Nobody is held up for good. Transactions never deadlock over locks, whatever order they use cells in, and an exclusive turn always ends with its block. No stopped task, however little memory it had left, keeps other tasks' transactions from finishing or their sleepers from waking.
7. A number or a cell that I kept from a freed record never reads or changes another record.
8. A program that frees what it makes doesn't keep growing.
9. The count of records is exact, on any number of cores. It's 0 once I've freed all that I made, and it never passes a limit that blocks check before they make a record.

## Other rules

### Reads, writes and failures
- Writing the value that a cell already has isn't a change. It wakes nobody, and doesn't make another transaction's read stale.
- A scan, `read_ahead` or `follow` may fetch a cell just before the block reads it. A change between the two is treated as one that came after the read.
- An attempt whose block catches `Abort` is still discarded.
- A block that catches its own failure keeps the writes that came before it, unless they were made inside `or_else` or `maybe`.

### Sleeping
- A block that retries without having read a cell or asked for the count of records sleeps until its task is canceled. Reading back its own write doesn't count.
- All the sleepers on a cell wake when it changes, in no set order.
- A session that retries often may spin for up to about 130 µs before it sleeps, so that it wakes to a batch of work. It may pause as long after a conflict.

### Turns
- A transaction's count of conflicts carries over its sleeps. A retry during an exclusive turn ends the turn, and starts the count again.
- A block that has read 16 cells that others changed while it ran may count a conflict at the next such cell, and gets its turn at its next conflict. So does one whose attempt conflicts at twice the length of its first long one, which is one of over a thousand reads and writes. That's so however many conflicts its session allows.
- A block that has made over a thousand reads, and keeps looking up freed records while the memory is busy, or those of alternatives that it has just abandoned, may count as having a conflict though nothing that it read has changed. That earns it a turn, where checking all its reads at each lookup could take minutes.
- Turns are given in the order that they were asked for. Under overload, a task that's close to its deadline may be passed over.
- The commits that a turn held up all go on when it ends, in no set order. One may meet another turn that was asked for before it, but a later one waits for it.

### Tasks
- A session tests for a cancel or a deadline before every transaction, but may run up to 16 small ones before it lets its core's other tasks run. `stm.atomically` lets them before each one.
- A task that computes for long without waiting holds up its core's other tasks. If one of those has the turn, other cores' commits wait too. If one is waiting for a turn, or for one to end, so do later turns.
- A turn or a sleeper that's waiting for a commit to end may take 10 ms to notice that it was stopped.
- A stopped commit may cost a conflict to a transaction that writes one of its cells without reading it.

### Records
- Writing a record's cell also reads that the record is alive. So freeing it conflicts with that transaction, or wakes it.
- A write to a record that's gone may not panic until its block ends. It does so even if the block fails or retries, or the write was abandoned.
- A lookup that gets none wakes its sleeper if that number's record is committed later. If the number is given out and discarded instead, that may cost the lookup's transaction one conflict.
- A commit that frees as many records as it makes may still conflict with a block that asked for the count, or wake it.

### Speed
- My bank, in bench/loops/bank.stet, runs at most 2% more instructions than it did at commit 2464297.

### Memory
- Cells that hold 0 may take no memory until they're first written, apart from 24 bytes for each group of them.
- A transaction records every read, even of the same cell, at 16 bytes each, or fewer in a scan. A session keeps the buffers of its largest transaction until it's dropped.

### The example structures
- A sorted set's keys share a cell with their 63 neighbors. So a change to one can conflict with, or wake, a transaction that only looked at another.
- Inserting a new key into a full sorted set fails with `Full`, and doesn't sleep.
- Freeing a linked queue frees its own records. A record whose number is one of its items stays.
