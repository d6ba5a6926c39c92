# The tests
There are three kinds, and stet fixes the name of the folder test/.

| Where | What they are | How to run them |
|-|-|-|
| .tests files, beside a module or here in tests/ | Tests on simulated cores, in simulated time | `stet test` |
| test/ | Scripts, which are built and run on real threads, at full size | `stet test --scripts` |
| slow/ | A script that's too slow for that | `stet build slow/held_back.stet -o tmp/held_back`, and run it |

## Where a test goes
File a test by its subject. x.tests checks x.stet, and tests/ has the subjects that span several modules.

| Subject | File |
|-|-|
| One task's writes, failures, misuse and cancels | stm.tests |
| Conflicts and snapshots | tests/conflicts.tests |
| `or_else` and `maybe` | tests/alternatives.tests |
| Scans, `read_ahead` and `follow` | tests/scans.tests |
| Sleeping and waking | engine/retries.tests |
| When a turn comes, and what it does | engine/patience.tests, engine/turns.tests |
| Records | engine/records.tests |
| The count of records, and blocks that it holds back | tests/record_count.tests |
| Stopping a task at each step | engine/stops.tests, which is there to use the stripes' steps |
| Everything together, against a plain version | tests/model.tests |

Look for a helper before you write one. test/common.stet has those that scripts can use too, tests/fixtures.tests those for tests alone, and engine/helpers.tests those that look inside the stripes. `meanwhile`, in stm.tests, commits a rival's transaction in the middle of a block.

## What they cover
- Generated transactions, with scans, records, counts, nested alternatives and failures, are compared with a plain version. They run in turn, and on simulated cores in many orders, where what an observer sees on every attempt has to fit one serial order too.
- Conflicts, wake-ups, turns and cancels are each staged by hand, and the first three are simulated as well. In generated lines of turns and commits, a commit waits only during the turns that were asked for before it.
- A limit on memory stops each kind of commit, and a turn, at each of their steps. Readers, writers, turns and sleepers then meet what's left, also on simulated cores, and some are stopped too. Others meet a commit that's only slow. A limit stops a sleeper as well.
- test/stopped_sleepers.stet stops crowds of sleepers at limits from 1 KB up, times their callers, and checks that nothing is left.
- test/short_of_memory.stet runs transactions under a real limit that's all but full, with anything from nothing to 32 KB left.
- Every misuse of a record is tried after each way that it can die, and a transaction that makes and frees records is stopped at each step.
- test/many_records.stet runs records at full size on real threads. test/record_memory.stet checks the process's peak memory as they're freed, abandoned, or left by stopped tasks.
- The count is asked for, and slept on, after a stop at each step of a commit. test/record_count.stet holds it to a limit on real threads, and times asking with a million records alive.
- Held-back blocks are timed in simulation, as the count changes at many rates. slow/held_back.stet times a crowd of them, and the workers beside a few, on real threads. It takes a minute and needs four idle cores, so build and run it by hand.
- The queues and the set are compared with plain lists, and combined on simulated cores.
- Blocks go through queues and rows in several ways while a rival adds items faster. test/long_blocks.stet does that at full size on real threads.
- test/bank_speed.sh holds a user's bank to its counts of instructions, and test/loop_shapes.sh checks that one more transaction in a loop doesn't slow the rest of it. Both are skipped without valgrind.
- test/copied_memory.sh checks that the compiler refuses to copy a memory.
- test/stress.stet uses real threads, with a transaction over 1,000,000 cells among small ones, 10,000 sleepers, and tasks that a limit on CPU time or memory stops as they commit.
