# stm
This package is a software transactional memory over integer cells. It lets tasks on any number of cores share data without designing an order for their locks. You pass it a block of code, and the block's reads and writes take effect as one step, which is called a *transaction*. A block can sleep until something that it read changes, or fall back to an alternative. Operations that were written separately can be combined in one block, so you can take an item from one shared structure and put it in another.

## Getting started
In your project, run `stet add DIR scope/stm`, where DIR is this folder. Then write `may use tasks`, indented, below the package's line in package.stet. It needs no other grant.

Save this as src/main.stet, and run it with `stet run`. It prints `[5, 0, 75]`.

```stet
import cores
import scope/stm

// An operation takes `edit tx`, so that it can be part of any transaction.
fn withdraw(edit tx: stm.Tx, account: stm.Cell, amount: Int) {
  balance = tx.read(account)
  tx.retry_unless(balance >= amount)  // This sleeps until the balance changes.
  tx.write(account, balance - amount)
}

fn deposit(edit tx: stm.Tx, account: stm.Cell, amount: Int) {
  tx.write(account, tx.read(account) + amount)
}

fn main() {
  with stm.Memory = stm.new_memory() {
    (checking, savings, shop) = (stm.Cell.new(30), stm.Cell.new(50), stm.Cell.new(0))

    // Three cores each pay 25, from checking if it has enough, and otherwise from savings.
    cores.each(3, _ => stm.atomically(tx => {
      tx.or_else(
        first => withdraw(edit first, checking, 25),
        second => withdraw(edit second, savings, 25),
      )
      deposit(edit tx, shop, 25)
    }))

    balances = stm.atomically(tx => [tx.read(checking), tx.read(savings), tx.read(shop)])
    Console.print("{balances}")  // [5, 0, 75]
  }
}
```

Each run of a block is an *attempt*. If another transaction changes a cell that the attempt has read, that's a *conflict*, and the attempt is discarded and the block runs again. Otherwise it *commits*, and others see its writes.

For a larger example, demo/main.stet moves jobs from two queues into a sorted set. Build it in this folder with `stet build demo/main.stet -o tmp/demo`, and run tmp/demo.

## Calls
| Call | What it does |
|-|-|
| `Cell.new(value)`, `Cells.of(values)`, `Cells.filled(size, value)` | Make a cell, or a row of them. `row.at(i)` is one cell of a row. |
| `Cells.grouped(size, group_size)` | Makes a row of zeros whose neighbors are kept together. A transaction within one group is cheaper, but cores that share a group slow each other. |
| `stm.atomically(block)` | Runs the block as a transaction, and returns its result. If the block fails, nothing is written. |
| `Session.new(max_conflicts)`, `session.atomically(block)` | The same, but faster for a task that runs many. `session.counts` has its conflicts, retries and exclusive turns. |
| `tx.read(cell)`, `tx.write(cell, value)` | Read and write. A transaction reads its own writes. |
| `tx.read_ahead(cell, count)`, `tx.follow(link, row, count)` | Return what `read` would, and make it cheaper to read the next few cells, or those at the position that `link` holds. |
| `tx.retry()`, `tx.retry_unless(condition)` | Discard the attempt, sleep until a cell that it read changes, and run again. |
| `tx.or_else(first, second)` | Runs `first`, or if that retries, `second`. If both retry, so does this. |
| `tx.maybe(alternative)` | Returns the alternative's result, or none if it retries. |
| `tx.make(values)` | Makes a `Record` with those first values, and panics unless there are 1 to 65,536. It has a `number` and a `size`. `record.at(i)` is one cell, and `record.cells()` is the whole row. |
| `tx.look_up(number)` | Returns the living record that has the number, or none. It takes any Int, and counts as a read. |
| `tx.free(record)` | Frees it, but not the records that it links to. That wakes the sleepers that looked it up or used its cells. |
| `tx.record_count()` | Returns how many records are alive. It counts as a read, which any make or free changes. |

Three example structures come with it, and each of their operations takes `edit tx`:
- `import scope/stm/bounded_queue` has a `Queue`, with `push`, `pop` and `size`. The first two retry while it's full or empty.
- `import scope/stm/sorted_set` has a `SortedSet`, with `has`, `insert`, `remove`, `first_from`, `keys` and `take_first`, which retries while it's empty.
- `import scope/stm/linked_queue` has a `LinkedQueue`, which has no capacity. A block makes one with `LinkedQueue.new`, and it has `push`, `pop`, which retries while it's empty, `size` and `free`. `LinkedQueue.look_up` finds one by its `number`, so a request can carry its own reply queue. **Given the number of a record that isn't a queue, it returns none,** as it does for a freed queue, and changes nothing. It tells by a tag in the first cell, which only a deliberate forgery would match.

## Records
A block can make and free a *record*, which is a row of 1 to 65,536 cells. Both are writes, so they happen only if the transaction commits. Each record has a positive number that never comes to mean another, so store that to link to it.

```stet
import scope/stm

// A stack with no capacity. `top` holds the number of its first record, or 0.
fn push(edit tx: stm.Tx, top: stm.Cell, item: Int) {
  tx.write(top, tx.make([item, tx.read(top)]).number)
}

fn pop(edit tx: stm.Tx, top: stm.Cell) -> Int {
  node = tx.look_up(tx.read(top)) else tx.retry()
  item = tx.read(node.at(0))
  tx.write(top, tx.read(node.at(1)))
  tx.free(node)
  item
}

fn main() {
  with stm.Memory = stm.new_memory() {
    top = stm.Cell.new(0)
    stm.atomically(tx => for item in [1, 2] { push(edit tx, top, item) })
    Console.print("{stm.atomically(tx => pop(edit tx, top))}")  // 2
  }
}
```

### Counting them
`tx.record_count()` says how many records are alive in the memory, including what the block has made and freed so far. Each counts as one, whatever its size. Cells that were made outside blocks don't count, so nor do the bounded queue and the set. A linked queue counts as one, and one more for each item. This is a test for leaks:

```stet
import scope/stm
import scope/stm/linked_queue { LinkedQueue }

test "nothing is left" with stm.Memory = stm.new_memory() {
  reply = stm.atomically(tx => LinkedQueue.new(edit tx))
  stm.atomically(tx => reply.free(edit tx))  // The test fails without this.
  expect stm.atomically(tx => tx.record_count()) == 0
}
```

Asking is a read. So `tx.retry_unless(tx.record_count() < limit)` sleeps until there's room, and a block that then makes one record never takes the count above the limit. A task that's held back may keep losing the room to others, for good, like any sleeper, and may notice a change up to 100 ms late. Asking costs much more than reading a cell, as the section on speed explains.

## Things to know

### Blocks and waiting
- **A block may run more than once.** The compiler stops it from waiting, changing a variable that it captures, or calling `atomically`. It doesn't stop it from printing or calling a shared port, and those aren't undone. A discarded attempt's result is dropped, which runs any `cleanup` that it has, so build such a value after the block.
- **After 16 conflicts,** or the number that its session was given, a transaction gets an exclusive turn. Other commits wait until its block ends, and reads go on. It gets its turn sooner if other commits keep giving it more to read, as when it drains a queue that another core is filling. Being long doesn't earn it one.
- **A sleeper can keep losing an item to other tasks.** Only conflicts earn a turn. If another task always takes the item first, the sleeper just goes back to sleep.
- **To limit a wait,** use `tasks.limit_waits(2s, () => stm.atomically(…))`. If its task is canceled or runs out of time, `atomically` fails with a `tasks.CancelReason` and writes nothing. An attempt that's under way when the deadline passes may still commit.

### Stopped tasks
- **A limit on memory or CPU time may stop a task at any step.** Its transaction is then wholly done or wholly undone, even if none of its cleanups can run, and other tasks' transactions and sleepers carry on by themselves. The stop doesn't say which it was, so if you need to know, have the block write a cell that does.
- **A cleanup that has no room to run still has a cost,** since the runtime tries it for 5 s before it gives up. If the stopped work made the value after it asked for an exclusive turn or began to wait for one to end, later turns wait that long, and so may the commits that were already waiting.
- **A stopped sleeper's caller gets control back at once,** and the sleeper leaves nothing behind, however small its own limit on memory is. The exception is a limit that it shares with other work, which keeps all but some 12 KB of it. The runtime then can't start even an empty cleanup, and without one, every stopped sleeper would stay on its cells. In that case the caller waits for 5 s, or up to about 7 s when 200 are stopped together, and each cell that the sleeper read may keep a small entry until it next changes.

### Cells, records and memory
- **Cells that aren't in a record last as long as their memory.** Make them outside blocks, or each attempt makes more. Using a cell, a record or a session with another memory panics. A number is only an Int, and there it may find some other record.
- **Using a record that's been freed, or was never committed, panics.** That goes for reading, writing and freeing, and the transaction writes nothing. So if another task may free a record or a queue, look it up in each block. A sleeper that only kept its cell panics when it wakes.
- **A freed record's room comes back when its transaction ends,** even if the same block made it. What a stopped task left comes back as others make and free records. The room serves any size, though a few survivors among many freed records can keep some of it for their own size. A limit on a task's memory counts its transaction's logs, but not the records.
- **Record numbers are large,** from 2^58 up, so don't add them up or pass them through a float. They can't run out until some 2^57 cells have been made in records.
- **Unused capacity isn't free.** Once cells that were made after it are written, an empty queue costs about 1.5 GB for each billion of its capacity, and an empty set 1.1 GB. A memory has room for 2^36 groups of cells in all, and making more ends the process. One queue of 1.1 trillion does that, or one set of 1.5 trillion, though most machines would run out of memory long before.
- **A sleeper may take about 180 bytes for each cell that it read.**

## What's proved, and what's only tested
The proofs cover parts of the package, each on its own, and only calls that return. A read or a commit that always reported a conflict would satisfy them, so it's only tested that those succeed when they should.

1. **A block never sees a mixture of old and new values.** It's proved that a read returns the block's own last write to the cell, or else the cell's value at one moment, which is the same for all of the attempt's reads. That includes scans, `read_ahead`, `follow` and attempts that are discarded. The proof rests on a hand-written description of the memory, which assumes that each commit takes effect at one moment.
2. **A transaction's writes take effect together or not at all.** For a task that isn't stopped, it's proved that a commit either checks every read and makes every write, or makes none, and that it leaves no cell locked. It's only tested that a block is committed just once, only if it ran to its end and with no other writes, and that transactions behave as if they ran one at a time.
3. **An abandoned alternative leaves no writes behind.** That's proved however deeply it's nested, and covers the records that it made or freed. It's also proved that its reads still count as the block's, and that an alternative which succeeds keeps its writes. The proof leaves out an attempt that has met a conflict, which is discarded whole.
4. **A sleeper wakes when something that it read changes.** It's proved that a commit calls for the waking of every sleeper that's watching a cell or a count that it changes. It's only tested that a sleeper watches all that it read, that freeing a record wakes it, that it doesn't wake itself, and how late it may be if the count is holding it back.
5. **A transaction can't starve or deadlock.** This is only tested. That includes that conflicts lead to a turn, that a turn shuts other commits out and always ends, and that a block finishes while others keep giving it more to read.
6. **A stopped task's transaction is wholly done or wholly undone, and holds nobody up.** This is only tested, as is that a stopped sleeper leaves nothing behind. What's proved is that a commit, and any task that clears up after one, take their steps in the order that this relies on.
7. **A freed record's number or cell never reaches another record.** It's proved that a number is given out only once, and that making or freeing a record writes to no other cells. Rule 1's proof covers lookups too, except one that gets none during an exclusive turn. It's only tested that a freed record never comes back to life, that a lookup which got none stays true for the rest of its attempt, that using a record that's gone panics, and that its room is given back.
8. **The count of records is exact.** It's proved, with the same assumption as rule 1, that the answer is the count at the moment of the block's other reads, plus what the block has made, less what it has freed. It's only tested that a commit changes the count by just that much, that it's 0 once everything is freed, that a limit on it holds across cores, and that blocks which don't ask have no conflicts over it.
9. **Every cell is separate.** It's proved that no two cells are kept in the same place. It's only tested that `row.at` picks the right one, and that new cells get their first values.
10. **The two queues and the set** are only tested.

A position in a row, a record's size, that a record is alive, that a cell or a followed row belongs to this memory, and that an exclusive turn meets no conflict are all checked as the program runs.

## Speed
These times are from a noisy virtual machine with four cores, where they vary by a third. The first table is from bench/main.stet, and each figure is the elapsed time divided by the transactions on all cores.

| Transaction | 1 core | 4 cores |
|-|-:|-:|
| Read a shared cell | 9 ns | 6 ns |
| Add to a core's own cell | 20 ns | 14 ns |
| The same, without a session | 35 ns | 18 ns |
| Add to a shared cell | 20 ns | 75 ns |
| Transfer between two of 1,024 cells | 70 ns | 200 ns |
| Push to a shared queue, then pop (two transactions) | 100 ns | 240 ns |
| Look up one of 100,000 close keys | 30 ns | 10 ns |
| Insert or remove one of them | 130 ns | 320 ns |
| Add to 1,000,000 cells | 0.15 s | 0.15 s |
| Make a record of four cells, then free it (two transactions) | 500 ns | 260 ns |
| The same, without a session | 600 ns | 1,100 ns |
| Push to a shared linked queue, then pop (two transactions) | 1,100 ns | 2,400 ns |
| Ask for the count of records | 1,000 ns | 1,100 ns |
| Ask and make a record, then free it (two transactions) | 3,300 ns | 8,000 ns |

The second is from bench/load.stet, which peaks at about 5 MB.

| Work | 1 core | 4 cores |
|-|-:|-:|
| 20,000,000 small transactions on 10,000 accounts | 1.4 s | 2.8 s |
| 2,000,000 operations on a set of 100,000 close keys | 0.12 s | 0.17 s |
| 1,000,000 jobs through three queues | | 0.55 s |

So more cores speed up reading, and work on separate cells, but not tiny transactions that write shared data. Stet skips its locks while there's only one core, which flatters the first column. A key with no close neighbors needs a node of its own, so inserting or removing it takes about 3 µs.

A hot loop with five or more calls of `atomically` written out in it may run a tenth more instructions, because the compiler stops inlining the loop's other calls.

While it's alive, a record of four cells takes about 145 bytes, which is 16 for each cell and some 80 more.

### What asking for the count costs
- It takes 1 to 2 µs, however many records are alive, or about 4 µs once cores are running. Asking again in the same block is next to free.
- A block that asks can conflict with any transaction that makes or frees a record, and it's the one that runs again. While other cores do that nonstop, it uses up its 16 conflicts and gets an exclusive turn, which takes 2 to 3 ms in all. Their commits wait only for the turn, which is about 30 µs for a block that just asks. A `Session.new(1)` gets there sooner, and holds them up more often.
- A make or free wakes the blocks that asked and then slept, at about 20 µs each. One that has been waking in vain rests between its attempts, so it may notice a change late, even to a cell: by a tenth of the time that it has waited, and at most 100 ms. A cancel or a deadline still ends it at once.
- Letting 4,000 sleeping tasks through four at a time takes about 1 s. A held-back task on each core costs cores that make and free records nonstop under a tenth of their speed.
- Blocks that don't ask run up to 5% more instructions for it, and have no conflicts over it.

## Changing the package
engine/README.md says how it works and how to compare a change's speed, and goes through the proofs one by one. tests/README.md says where the tests are and what they cover. NOTES.md has the rules that must always hold, and some finer points of behavior.
