# stm
A software transactional memory over integer cells. You pass it a block of code, and the block's reads and writes take effect as one step, on any number of cores. A block can sleep until something that it read changes, or fall back to an alternative. Operations that were written separately can be combined in one block, with no lock order to design.

Add it with `stet add DIR scope/stm`, where DIR is this folder, and write `may use tasks`, indented, below its line in package.stet. It needs no other grant.

```stet
import cores
import scope/stm

// An operation takes `edit tx`, so that it can be part of any transaction.
fn withdraw(edit tx: stm.Tx, account: stm.Cell, amount: Int) {
  balance = tx.read(account)
  tx.retry_unless(balance >= amount)  // This sleeps until the balance changes.
  tx.write(account, balance - amount)
}

fn deposit(edit tx: stm.Tx, account: stm.Cell, amount: Int) {
  tx.write(account, tx.read(account) + amount)
}

fn main() {
  with stm.Memory = stm.new_memory() {
    (checking, savings, shop) = (stm.Cell.new(30), stm.Cell.new(50), stm.Cell.new(0))

    // Three cores each pay 25, from checking if it has enough, and otherwise from savings.
    cores.each(3, _ => stm.atomically(tx => {
      tx.or_else(
        first => withdraw(edit first, checking, 25),
        second => withdraw(edit second, savings, 25),
      )
      deposit(edit tx, shop, 25)
    }))

    balances = stm.atomically(tx => [tx.read(checking), tx.read(savings), tx.read(shop)])
    Console.print("{balances}")  // [5, 0, 75]
  }
}
```

demo/main.stet moves jobs from two queues into a sorted set. Build it with `stet build demo/main.stet -o tmp/demo`, and run tmp/demo.

## Records
A block can make and free a *record*, which is a row of 1 to 65,536 cells. Both are writes, so they happen only if the transaction commits. Each record has a positive number that never comes to mean another, so store that to link to it.

```stet
import scope/stm

// A stack with no capacity. `top` holds the number of its first record, or 0.
fn push(edit tx: stm.Tx, top: stm.Cell, item: Int) {
  tx.write(top, tx.make([item, tx.read(top)]).number)
}

fn pop(edit tx: stm.Tx, top: stm.Cell) -> Int {
  node = tx.look_up(tx.read(top)) else tx.retry()
  item = tx.read(node.at(0))
  tx.write(top, tx.read(node.at(1)))
  tx.free(node)
  item
}

fn main() {
  with stm.Memory = stm.new_memory() {
    top = stm.Cell.new(0)
    stm.atomically(tx => for item in [1, 2] { push(edit tx, top, item) })
    Console.print("{stm.atomically(tx => pop(edit tx, top))}")  // 2
  }
}
```

Making a record of four cells in one transaction and freeing it in the next takes about 500 ns. While it's alive it takes about 145 bytes: 16 for each cell, and some 80 more.

### Counting them
`tx.record_count()` says how many records are alive in the memory, including what the block has made and freed so far. Each counts as one, whatever its size. Cells that were made outside blocks don't count, so nor do the bounded queue and the set. A linked queue counts as one, and one more for each item. This is a test for leaks:

```stet
import scope/stm
import scope/stm/linked_queue { LinkedQueue }

test "nothing is left" with stm.Memory = stm.new_memory() {
  reply = stm.atomically(tx => LinkedQueue.new(edit tx))
  stm.atomically(tx => reply.free(edit tx))  // The test fails without this.
  expect stm.atomically(tx => tx.record_count()) == 0
}
```

Asking is a read. So `tx.retry_unless(tx.record_count() < limit)` sleeps until there's room, and a block that then makes one record never takes the count above the limit. A task that's held back may keep losing the room to others, for good, like any sleeper.

**What asking costs**
- It takes 1 to 2 µs, however many records are alive, or about 4 µs once cores are running. Asking again in the same block is next to free.
- A block that asks can conflict with any transaction that makes or frees a record, and it's the one that runs again. While other cores do that nonstop, it uses up its 16 conflicts and gets an exclusive turn, which takes 2 to 3 ms in all. Their commits wait only for the turn, which is about 30 µs for a block that just asks. A `Session.new(1)` gets there sooner, and holds them up more often.
- A make or free wakes the blocks that asked and then slept, at about 20 µs each. One that has been waking in vain rests between its attempts, so it may notice a change late, even to a cell: by a tenth of the time that it has waited, and at most 100 ms. A cancel or a deadline still ends it at once.
- Letting 4,000 sleeping tasks through four at a time takes about 1 s. A held-back task on each core costs cores that make and free records nonstop under a tenth of their speed.
- Blocks that don't ask run up to 5% more instructions for it, and have no conflicts over it.

## Calls
| Call | What it does |
|-|-|
| `Cell.new(value)`, `Cells.of(values)`, `Cells.filled(size, value)` | Make a cell, or a row of them. `row.at(i)` is one cell of a row. |
| `Cells.grouped(size, group_size)` | Makes a row of zeros whose neighbors are kept together. A transaction within one group is cheaper, but cores that share a group slow each other. |
| `stm.atomically(block)` | Runs the block as a transaction, and returns its result. If the block fails, nothing is written. |
| `Session.new(max_conflicts)`, `session.atomically(block)` | The same, but faster for a task that runs many. `session.counts` has its conflicts, retries and exclusive turns. |
| `tx.read(cell)`, `tx.write(cell, value)` | Read and write. A transaction reads its own writes. |
| `tx.read_ahead(cell, count)`, `tx.follow(link, row, count)` | Return what `read` would, and make it cheaper to read the next few cells, or those at the position that `link` holds. |
| `tx.retry()`, `tx.retry_unless(condition)` | Discard the attempt, sleep until a cell that it read changes, and run again. |
| `tx.or_else(first, second)` | Runs `first`, or if that retries, `second`. If both retry, so does this. |
| `tx.maybe(alternative)` | Returns the alternative's result, or none if it retries. |
| `tx.make(values)` | Makes a `Record` with those first values, and panics unless there are 1 to 65,536. It has a `number` and a `size`. `record.at(i)` is one cell, and `record.cells()` is the whole row. |
| `tx.look_up(number)` | Returns the living record that has the number, or none. It takes any Int, and counts as a read. |
| `tx.free(record)` | Frees it, but not the records that it links to. That wakes the sleepers that looked it up or used its cells. |
| `tx.record_count()` | Returns how many records are alive. It counts as a read, which any make or free changes. |

Three example structures come with it, and each of their operations takes `edit tx`:
- `import scope/stm/bounded_queue` has a `Queue`, with `push`, `pop` and `size`. The first two retry while it's full or empty.
- `import scope/stm/sorted_set` has a `SortedSet`, with `has`, `insert`, `remove`, `first_from`, `keys` and `take_first`, which retries while it's empty.
- `import scope/stm/linked_queue` has a `LinkedQueue`, which has no capacity. A block makes one with `LinkedQueue.new`, and it has `push`, `pop`, which retries while it's empty, `size` and `free`. `LinkedQueue.look_up` finds one by its `number`, so a request can carry its own reply queue. **Given the number of a record that isn't a queue, it returns none,** as it does for a freed queue, and changes nothing. It tells by a tag in the first cell, which only a deliberate forgery would match.

## Things to know
- **A block may run more than once.** The compiler stops it from waiting, changing a variable that it captures, or calling `atomically`. It doesn't stop it from printing or calling a shared port, and those aren't undone. A discarded attempt's result is dropped, which runs any `cleanup` that it has, so build such a value after the block.
- **After 16 conflicts,** or the number that its session was given, a transaction gets an exclusive turn. Other commits wait until its block ends, and reads go on. It gets its turn sooner if other commits keep giving it more to read, as when it drains a queue that another core is filling. Being long doesn't earn it one.
- **A sleeper can keep losing an item to other tasks.** Only conflicts earn a turn. If another task always takes the item first, the sleeper just goes back to sleep.
- **To limit a wait,** use `tasks.limit_waits(2s, () => stm.atomically(…))`. If its task is canceled or runs out of time, `atomically` fails with a `tasks.CancelReason` and writes nothing. An attempt that's under way when the deadline passes may still commit.
 may stop a task at any step.** Its transaction is then wholly done or wholly undone, even if none of its cleanups can run, and other tasks' transactions and sleepers carry on by themselves. The stop doesn't say which it was, so if you need to know, have the block write a cell that does.
- **A cleanup that has no room to run still has a cost,** since the runtime tries it for 5 s before it gives up. If the stopped work made the value after it asked for an exclusive turn or began to wait for one to end, later turns wait that long, and so may the commits that were already waiting.
- **A stopped sleeper's caller gets control back at once,** and the sleeper leaves nothing behind, however small its own limit on memory is. The exception is a limit that it shares with other work, which keeps all but some 12 KB of it. The runtime then can't start even an empty cleanup, and without one, every stopped sleeper would stay on its cells. In that case the caller waits for 5 s, or up to about 7 s when 200 are stopped together, and each cell that the sleeper read may keep a small entry until it next changes.
- **A sleeper may take about 180 bytes for each cell that it read.**
- **Cells that aren't in a record last as long as their memory.** Make them outside blocks, or each attempt makes more. Using a cell, a record or a session with another memory panics. A number is only an Int, and there it may find some other record.
- **Using a record that's been freed, or was never committed, panics.** That goes for reading, writing and freeing, and the transaction writes nothing. So if another task may free a record or a queue, look it up in each block. A sleeper that only kept its cell panics when it wakes.
- **A freed record's room comes back when its transaction ends,** even if the same block made it. What a stopped task left comes back as others make and free records. The room serves any size, though a few survivors among many freed records can keep some of it for their own size. A limit on a task's memory counts its transaction's logs, but not the records.
- **Record numbers are large,** from 2^58 up, so don't add them up or pass them through a float. They can't run out until some 2^57 cells have been made in records.
- **Unused capacity isn't free.** Once cells that were made after it are written, an empty queue costs about 1.5 GB for each billion of its capacity, and an empty set 1.1 GB. A memory has room for 2^36 groups of cells in all, and making more ends the process. One queue of 1.1 trillion does that, or one set of 1.5 trillion, though most machines would run out of memory long before.

## How it works
Cells are dealt out to 64 stripes, in groups of 16, and each cell has a word with its version stamp and a lock bit. A commit locks the cells that it wrote, checks the stamps of those that it read, and publishes. It never waits for a cell's lock. Cells that are all in one stripe are checked and written in a single step, with no locks, so a commit takes one step in one stripe and four in two.

Each lock names the work that took it. Whoever meets a lock whose work has ended finishes that commit if it had begun to publish, and otherwise undoes it. engine/recovery.stet says how the locks alone tell which, so nothing is kept of a commit that's over. In the same way, the next to come by opens the stripes that a stopped turn had closed.

There's no global clock. A session remembers a version of each stripe, and a read checks the earlier reads only if its cell is newer than that. engine/reads.stet says why that's enough.

A record has a hidden header cell, which holds its size while it's alive. Making and freeing write the header, and a lookup or any use of its cells reads it, so commits, turns and sleepers treat records as they do any cells. No address is used twice, and a stripe keeps its records in a hash table, so nothing is left of a dead one. An attempt takes a hold on each record that it makes or frees, by which others can remove it if the task is stopped.

Each stripe counts its living records as it stores their headers, and asking reads all 64 counts as if they were cells. No commit locks a count for itself, so those that make and free records don't conflict over it. A reader finds it locked while any header in its stripe is.

The bounded queue keeps its cells in one group. The set keeps 64 neighboring keys in each node, finds a node by hashing, and links the nodes in order.

These times are from a noisy virtual machine with four cores, where they vary by a third. The first table is from bench/main.stet, and each figure is the elapsed time divided by the transactions on all cores.

| Transaction | 1 core | 4 cores |
|-|-:|-:|
| Read a shared cell | 9 ns | 6 ns |
| Add to a core's own cell | 20 ns | 14 ns |
| The same, without a session | 35 ns | 18 ns |
| Add to a shared cell | 20 ns | 75 ns |
| Transfer between two of 1,024 cells | 70 ns | 200 ns |
| Push to a shared queue, then pop (two transactions) | 100 ns | 240 ns |
| Look up one of 100,000 close keys | 30 ns | 10 ns |
| Insert or remove one of them | 130 ns | 320 ns |
| Add to 1,000,000 cells | 0.15 s | 0.15 s |
| Make a record of four cells, then free it (two transactions) | 500 ns | 260 ns |
| The same, without a session | 600 ns | 1,100 ns |
| Push to a shared linked queue, then pop (two transactions) | 1,100 ns | 2,400 ns |
| Ask for the count of records | 1,000 ns | 1,100 ns |
| Ask and make a record, then free it (two transactions) | 3,300 ns | 8,000 ns |

The second is from bench/load.stet, which peaks at about 5 MB.

| Work | 1 core | 4 cores |
|-|-:|-:|
| 20,000,000 small transactions on 10,000 accounts | 1.4 s | 2.8 s |
| 2,000,000 operations on a set of 100,000 close keys | 0.12 s | 0.17 s |
| 1,000,000 jobs through three queues | | 0.55 s |

So more cores speed up reading, and work on separate cells, but not tiny transactions that write shared data. Stet skips its locks while there's only one core, which flatters the first column. A key with no close neighbors needs a node of its own, so inserting or removing it takes about 3 µs.

## What's proved, and what's tested
The proofs cover the parts below, each on its own, and only calls that return. The claims are beside the code, and their terms are in specs/ and engine/specs/. That the parts add up to transactions that run as if one at a time is only tested.

**One step in one stripe**
- A stripe accepts its part of a commit, or locks cells for one, exactly when all of these hold. A refusal changes nothing.
  - The reads that it's asked to check are of cells that are unlocked and unchanged.
  - No cell to be written is locked, is in a removed record, or is the stripe's count.
  - The memory is the right one, and the stripe isn't closed for someone else's turn.
- A step that reads returns what the cells hold. A step that writes stores the values that it's given, one for each cell, and leaves the stripe's other cells alone. Writing the value that a cell already has changes nothing.
- Locking locks just the cells to be written, and changes no value. Publishing gives an owner's cells their new values, and releasing leaves them as they were. Both unlock them, and leave other owners' locks alone.
- Every change gives its cell a stamp above both its last one and the stripe's earlier version. Only a new cell's first value has none.
- A commit's change wakes every sleeper that's watching the cell, and none is forgotten until it's woken or leaves. Unlocking wakes a turn that's waiting. These proofs stop at the one-line function that calls the runtime's wake.
- A stripe reports a lock as a stopped commit's, or opens after a stopped turn, exactly when the runtime says that the work has ended. These too stop at a one-line function.
- No two addresses have the same place in the stripes. A row's cells have different addresses, within groups that are given out only once.
- A record's number is given out only once, and each of its cells leads back to its own header. A record is removed only while its header holds 0 and none of it is locked. That changes no other cell, and it stays removed.
- A stripe's count is the number of its living records, which are those whose headers don't hold 0. Every change to the count raises its stamp, and a commit that changes it wakes the sleepers that watch it.
- A reader finds a stripe's count locked exactly while a header in that stripe is locked. When a commit checks its own read of the count, only other commits' locks matter.

**A block**
- A read returns what the transaction last wrote to the cell, or else the cell's value in a snapshot. All of an attempt's reads fit one snapshot, whatever other cores do between its steps. That includes scans, `read_ahead`, `follow`, and attempts that are discarded.
- An alternative that retries or fails leaves the writes exactly as they were, however deeply it's nested, and its reads stay in the log. One that succeeds keeps its reads and its writes. The exception is an attempt that has met a conflict, which is final. A new attempt starts with no reads or writes.
- Making and freeing a record write to its own addresses, and to no others, so an alternative undoes them with its other writes. A lookup returns what the record's header holds in the transaction's own writes, or else in the snapshot. That isn't proved of a lookup that gets none during an exclusive turn.
- Asking for the count returns the sum of the stripes' counts in that same snapshot, plus one for each record that the attempt has made, less one for each that it has freed. What an abandoned alternative made or freed doesn't count.

Those are proved for any list of calls to a `Tx`, which stands in for your block. The snapshot proof assumes what engine/witness.stet says of the memory. Most of that repeats the stripe's claims, and is copied by hand. The rest is that a commit takes effect at one moment, while it holds its locks. The next part supports that, but no proof joins the two.

**A commit that isn't stopped**
- It publishes nothing until all of its writes have their locks, and stores without locks only if they're all in one stripe.
- If it's accepted, each write went to its cell's stripe, and each read was checked against its stamp in the snapshot, either as its cell was locked or once the locks were held. If it's refused, it has stored and published nothing.
- It publishes or releases every lock that it took.

**A commit, wherever it's stopped**
- One stripe is its home. It locks there before anywhere else, publishes there first, and releases there last. It never both publishes and releases, and takes no lock after either.
- Another task settles it only if a stripe has reported it as stopped. That task publishes in every stripe if it finds no lock at home, and otherwise releases in every stripe, with the home last.

A read or a commit that always reported a conflict would satisfy these claims, so it's only tested that they succeed when they should.

**These are only tested:**
- The session's loop: that only a block that ran to its end is committed, just once and with no other writes, and that conflicts lead to a turn. That a block finishes when other commits keep giving it more to read.
- That a turn shuts other commits out, always ends, and then lets them in. That a sleeper watches every cell that it read, doesn't wake itself, and leaves nothing behind if it's stopped.
- That `row.at` picks the right one of its row's addresses, and that `Cells.of` and `Cells.filled` give each cell its first value.
- That those orders add up to a stopped commit that's wholly done or undone. That readers, writers, turns and sleepers all notice one, and that nothing deadlocks.
- That using a record that's gone panics, that a freed record never comes back to life, and that a lookup which got none stays true for the rest of its attempt.
- That freeing a record wakes its sleepers, and that a dead record's room is given back.
- That a commit changes the count by just what its block made and freed, so that it's 0 once everything is freed. That a limit on the count holds across cores. That blocks which don't ask have no conflicts over it, how long asking takes, and how late a held-back block may be.
- The two queues and the set.

**The tests**
- Generated transactions, with scans, records, counts, nested alternatives and failures, are compared with a plain version. They run in turn, and on simulated cores in many orders, where what an observer sees on every attempt has to fit one serial order too.
- Conflicts, wake-ups, turns and cancels are each staged by hand, and the first three are simulated as well. In generated lines of turns and commits, a commit waits only during the turns that were asked for before it.
- A limit on memory stops each kind of commit, and a turn, at each of their steps. Readers, writers, turns and sleepers then meet what's left, also on simulated cores, and some are stopped too. Others meet a commit that's only slow. A limit stops a sleeper as well.
- test/stopped_sleepers.stet stops crowds of sleepers at limits from 1 KB up, times their callers, and checks that nothing is left.
- test/short_of_memory.stet runs transactions under a real limit that's all but full, with anything from nothing to 32 KB left.
- Every misuse of a record is tried after each way that it can die, and a transaction that makes and frees records is stopped at each step.
- test/many_records.stet runs records at full size on real threads. test/record_memory.stet checks the process's peak memory as they're freed, abandoned, or left by stopped tasks.
- The count is asked for, and slept on, after a stop at each step of a commit. test/record_count.stet holds it to a limit on real threads, and times asking with a million records alive.
- Held-back blocks are timed in simulation, as the count changes at many rates. slow/held_back.stet times a crowd of them, and the workers beside a few, on real threads. It takes a minute and needs four idle cores, so build and run it by hand.
- The queues and the set are compared with plain lists, and combined on simulated cores.
- Blocks go through queues and rows in several ways while a rival adds items faster. test/long_blocks.stet does that at full size on real threads.
- test/copied_memory.sh checks that the compiler refuses to copy a memory.
- test/stress.stet uses real threads, with a transaction over 1,000,000 cells among small ones, 10,000 sleepers, and tasks that a limit on CPU time or memory stops as they commit.

Positions in a row, a record's size, that a record is alive, the memory of a cell or a followed row, and that an exclusive turn meets no conflict are checked at run time.
