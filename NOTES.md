# Notes

## Open questions
- The spec's "set number of conflicts" has no value. It's 16, unless a `Session` is given another.
- The spec doesn't say how cells are freed. They last as long as their memory does, so the example queue and sorted set each have a capacity, which their user chooses.

## Rules that must always hold
1. My block never sees a mixture of old and new values, even on an attempt that's discarded.
2. My writes take effect all together or not at all, exactly once, as if the transactions had run one at a time. No update is lost.
3. An alternative that's abandoned leaves no writes behind, and nor does a block that fails, panics or is canceled.
4. A block that sleeps wakes when any cell that it read changes, even one that only an abandoned alternative read. No wake-up is lost.
5. My transaction can't starve: after the set number of conflicts it gets an exclusive turn, in which it can't conflict.
6. Transactions never deadlock over locks, whatever order they use cells in, and an exclusive turn always ends with its block.
