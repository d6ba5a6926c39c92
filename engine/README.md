# How it works
This page is for someone who's changing the package. Its users need only the README.md at the top.

Cells are dealt out to 64 stripes, in groups of 16, and each cell has a word with its version stamp and a lock bit. A commit locks the cells that it wrote, checks the stamps of those that it read, and publishes. It never waits for a cell's lock. Cells that are all in one stripe are checked and written in a single step, with no locks, so a commit takes one step in one stripe and four in two.

Each lock names the work that took it. Whoever meets a lock whose work has ended finishes that commit if it had begun to publish, and otherwise undoes it. engine/recovery.stet says how the locks alone tell which, so nothing is kept of a commit that's over. In the same way, the next to come by opens the stripes that a stopped turn had closed.

There's no global clock. A session remembers a version of each stripe, and a read checks the earlier reads only if its cell is newer than that. engine/reads.stet says why that's enough.

A record has a hidden header cell, which holds its size while it's alive. Making and freeing write the header, and a lookup or any use of its cells reads it, so commits, turns and sleepers treat records as they do any cells. No address is used twice, and a stripe keeps its records in a hash table, so nothing is left of a dead one. An attempt takes a hold on each record that it makes or frees, by which others can remove it if the task is stopped.

Each stripe counts its living records as it stores their headers, and asking reads all 64 counts as if they were cells. No commit locks a count for itself, so those that make and free records don't conflict over it. A reader finds it locked while any header in its stripe is.

The bounded queue keeps its cells in one group. The set keeps 64 neighboring keys in each node, finds a node by hashing, and links the nodes in order.

## Where things are
stm.stet has the public calls. The rest is in this folder.

| Job | Files |
|-|-|
| Running an attempt, and ending it | attempts.stet, which is a part of stm.stet |
| An attempt's logs | reads.stet, writes.stet, records.stet |
| Committing, and settling a commit that was stopped | commit.stet, recovery.stet |
| When a turn comes, and how it's given | patience.stet, turns.stet |
| Waiting to run again | retries.stet chooses how, sleep.stet sleeps, and backoff.stet spins |
| Addresses, and making cells | layout.stet, cells.stet |
| A stripe's cells and locks | stripe.stet |
| A stripe's sleepers, records and holds | alarms.stet, record_table.stet, holds.stet |
| Containers | small_list.stet, shrinking_map.stet |
| What the snapshot proof assumes | witness.stet |

## Comparing a change's speed
Timings are noisy, so go by counts of instructions. bench/compare.sh builds each loop as a user would, with an earlier commit and with your files, and counts both under valgrind.

```sh
bench/compare.sh HEAD                          # six banks and each kind of block, in a minute or so
bench/compare.sh 2464297 bank bank+no_audit    # just these loops
bench/compare.sh HEAD ../mine/src/main.stet:1  # a one-file program of yours, with its argument
```

Counts repeat to about half a percent, since some of the runtime's work goes by the clock. Valgrind runs one thread at a time, so for several cores, time bench/load.stet and bench/main.stet instead.

Always compare several shapes of loop. A transaction's first attempt is inlined in its caller, where it can change which of the caller's own calls are inlined. So a change may cost one loop a tenth and the next nothing.

## The proofs, one by one
The proofs cover the parts below, each on its own, and only calls that return. The claims are beside the code, and their terms are in specs/ and engine/specs/. That the parts add up to transactions that run as if one at a time is only tested.

### One step in one stripe
- A stripe accepts its part of a commit, or locks cells for one, exactly when all of these hold. A refusal changes nothing.
  - The reads that it's asked to check are of cells that are unlocked and unchanged.
  - No cell to be written is locked, is in a removed record, or is the stripe's count.
  - The memory is the right one, and the stripe isn't closed for someone else's turn.
- A step that reads returns what the cells hold. A step that writes stores the values that it's given, one for each cell, and leaves the stripe's other cells alone. Writing the value that a cell already has changes nothing.
- Locking locks just the cells to be written, and changes no value. Publishing gives an owner's cells their new values, and releasing leaves them as they were. Both unlock them, and leave other owners' locks alone.
- Every change gives its cell a stamp above both its last one and the stripe's earlier version. Only a new cell's first value has none.
- A commit's change wakes every sleeper that's watching the cell, and none is forgotten until it's woken or leaves. Unlocking wakes a turn that's waiting. These proofs stop at the one-line function that calls the runtime's wake.
- A stripe reports a lock as a stopped commit's, or opens after a stopped turn, exactly when the runtime says that the work has ended. These too stop at a one-line function.
- No two addresses have the same place in the stripes. A row's cells have different addresses, within groups that are given out only once.
- A record's number is given out only once, and each of its cells leads back to its own header. A record is removed only while its header holds 0 and none of it is locked. That changes no other cell, and it stays removed.
- A stripe's count is the number of its living records, which are those whose headers don't hold 0. Every change to the count raises its stamp, and a commit that changes it wakes the sleepers that watch it.
- A reader finds a stripe's count locked exactly while a header in that stripe is locked. When a commit checks its own read of the count, only other commits' locks matter.

### A block
- A read returns what the transaction last wrote to the cell, or else the cell's value in a snapshot. All of an attempt's reads fit one snapshot, whatever other cores do between its steps. That includes scans, `read_ahead`, `follow`, and attempts that are discarded.
- An alternative that retries or fails leaves the writes exactly as they were, however deeply it's nested, and its reads stay in the log. One that succeeds keeps its reads and its writes. The exception is an attempt that has met a conflict, which is final. A new attempt starts with no reads or writes.
- Making and freeing a record write to its own addresses, and to no others, so an alternative undoes them with its other writes. A lookup returns what the record's header holds in the transaction's own writes, or else in the snapshot. That isn't proved of a lookup that gets none during an exclusive turn.
- Asking for the count returns the sum of the stripes' counts in that same snapshot, plus one for each record that the attempt has made, less one for each that it has freed. What an abandoned alternative made or freed doesn't count.

Those are proved for any list of calls to a `Tx`, which stands in for your block. The snapshot proof assumes what engine/witness.stet says of the memory. Most of that repeats the stripe's claims, and is copied by hand. The rest is that a commit takes effect at one moment, while it holds its locks. The next part supports that, but no proof joins the two.

### A commit that isn't stopped
- It publishes nothing until all of its writes have their locks, and stores without locks only if they're all in one stripe.
- If it's accepted, each write went to its cell's stripe, and each read was checked against its stamp in the snapshot, either as its cell was locked or once the locks were held. If it's refused, it has stored and published nothing.
- It publishes or releases every lock that it took.

### A commit, wherever it's stopped
- One stripe is its home. It locks there before anywhere else, publishes there first, and releases there last. It never both publishes and releases, and takes no lock after either.
- Another task settles it only if a stripe has reported it as stopped. That task publishes in every stripe if it finds no lock at home, and otherwise releases in every stripe, with the home last.

A read or a commit that always reported a conflict would satisfy these claims, so it's only tested that they succeed when they should.
