// Runs the package on real threads, with more of them than most machines have processors.

import cores
import random
import stm { Cell, Cells, Session, Tx }
import tasks
import stm/bounded_queue { Queue }
import stm/sorted_set { SortedSet }
import ./common { add, check, total }

const threads = 8

// Moves 1 from one random cell to another.
fn transfer(edit session: Session, edit rng: random.Rng, accounts: Cells) {
  (from, to) = (accounts.at(rng.below(accounts.size)), accounts.at(rng.below(accounts.size)))
  session.atomically(tx => {
    add(edit tx, from, -1)
    add(edit tx, to, 1)
  })
}

// The checks are inside the blocks, so that they cover the attempts that are discarded.
fn audits_see_whole_transfers(accounts: Cells) {
  audits = Cell.new(0)
  cores.each(threads, core => {
    var session = Session.new(2 + 2 * core), rng = random.new(core)
    for _ in 0..2000 {
      for _ in 0..10 { transfer(edit session, edit rng, accounts) }
      session.atomically(tx => {
        check(total(edit tx, accounts) == 0, "no attempt sees half of a transfer")
        add(edit tx, audits, 1)
      })
    }
  })

  check(stm.atomically(tx => tx.read(audits)) == threads * 2000, "no update is lost")
}

// The small transactions go on until the large one has committed, so it has to get past them.
fn large_transaction_gets_through() {
  accounts = Cells.filled(1_000_000, 0)
  is_done = Cell.new(0)
  cores.each(4, core => {
    var session = Session.new(), rng = random.new(core)
    if core == 0 {
      session.atomically(tx => {
        check(total(edit tx, accounts) == 0, "no attempt sees half of a transfer")
        for i in 0..accounts.size { add(edit tx, accounts.at(i), 1) }
        tx.write(is_done, 1)
      })

      check(session.counts.conflicts <= stm.default_max_conflicts, "conflicts are limited")
    }

    while session.atomically(tx => tx.read(is_done)) == 0 {
      transfer(edit session, edit rng, accounts)
    }
  })

  check(stm.atomically(tx => total(edit tx, accounts)) == accounts.size, "no update is lost")
}

// The queue is long enough for its ends to linger, and work in batches.
fn items_stream_through_in_order() {
  queue = Queue.new(500)
  cores.each(2, core => {
    var session = Session.new()
    for item in 0..300_000 {
      session.atomically(tx => {
        if core == 0 { return queue.push(edit tx, item) }
        check(queue.pop(edit tx) == item, "items arrive in order")
      })
    }
  })
}

// The queues are so small that nearly every step sleeps. A lost wake-up would hang.
fn items_pass_through_queues(spacing: Int) {
  (left, right, received) = (Queue.new(1), Queue.new(2), SortedSet.new(threads * 2000))
  cores.each(threads, core => tasks.each_index(2, role => {
    var session = Session.new()
    for item in core * 2000..(core + 1) * 2000 {
      session.atomically(tx => {
        if role == 0 {
          return tx.or_else(t => left.push(edit t, item), t => right.push(edit t, item))
        }

        taken = tx.or_else(t => right.pop(edit t), t => left.pop(edit t))
        check(received.insert(edit tx, taken * spacing), "no item arrives twice")
      })
    }
  }))

  keys = stm.atomically(tx => received.keys(edit tx))
  check(keys == List.filled_by(threads * 2000, i => i * spacing), "every item arrives")
}

fn one_write_wakes_many_sleepers() {
  (gate, passed) = (Cell.new(0), Cell.new(0))
  cores.each(4, core => tasks.each_index(2500, task => {
    if core == 0 and task == 0 {
      _ = tasks.sleep(200ms)
      stm.atomically(tx => tx.write(gate, 1))
    }

    stm.atomically(tx => {
      tx.retry_unless(tx.read(gate) == 1)
      add(edit tx, passed, 1)
    })
  }))

  check(stm.atomically(tx => tx.read(passed)) == 10_000, "every sleeper wakes")
}

// The busy task never has to sleep, and shares its core with the one that would end its loop.
fn a_busy_task_lets_its_neighbor_run() {
  (is_done, count) = (Cell.new(0), Cell.new(0))
  _ = tasks.all(
    () => {
      _ = tasks.sleep(10ms)
      stm.atomically(tx => tx.write(is_done, 1))
    },
    () => {
      start = Clock.monotonic()
      while stm.atomically(tx => tx.read(is_done)) == 0 {
        stm.atomically(tx => add(edit tx, count, 1))
        check(Clock.monotonic() - start < 30s, "a loop of transactions starves no other task")
      }
    },
  )
}

// Each transaction adds 1 to a cell in each of several stripes, so many of the stops come during a
// commit. Commits to two stripes, to a few and to all of them each have their own steps.
fn stopped_tasks_leave_nothing_half_done(stripes: Int, least_conflicts: Size) {
  row = Cells.grouped(stripes, 1)
  cores.each(
    4,
    core => for _ in 0..15 {
      tasks.isolated(limits: tasks.Limits { cpu: :total(10ms) }, () => {
        var session = Session.new(least_conflicts + core)
        loop {
          session.atomically(tx => for i in 0..row.size { add(edit tx, row.at(i), 1) })
        }
      }) catch tasks.StopReport { reason: :cpu, .. } {}

      stm.atomically(tx => {
        is_whole = total(edit tx, row) == stripes * tx.read(row.at(0))
        check(is_whole, "a stopped commit is whole or undone")
      })
    },
  )
}

// Each run may use a little more memory than the last, so the stops come at each place where the
// transaction asks for some. One of those is among its locks.
fn tasks_short_of_memory_leave_nothing_half_done(max_conflicts: Size) {
  row = Cells.grouped(64, 1)
  var finished = 0, stopped = 0
  for limit in 8192..32_768 by 64 {
    tasks.isolated(limits: tasks.Limits { memory: limit }, () => {
      var session = Session.new(max_conflicts)
      session.atomically(tx => for i in 0..row.size { add(edit tx, row.at(i), 1) })
    }) catch tasks.StopReport { reason: :memory, .. } {
      stopped += 1
    }

    var session = Session.new()
    finished = session.atomically(tx => {
      first = tx.read(row.at(0))
      check(total(edit tx, row) == row.size * first, "a stopped commit is whole or undone")
      first
    })

    check(session.counts.conflicts == 0, "a stopped commit leaves no cell locked")
  }

  check(stopped > 0 and finished > 0, "the limits reach from too little to enough")
}

fn main() {
  :whole(_) = tasks.within(10m, () => with stm.Memory = stm.new_memory() {
    audits_see_whole_transfers(Cells.grouped(40, 4))
    audits_see_whole_transfers(Cells.filled(200, 0))
    large_transaction_gets_through()
    items_stream_through_in_order()
    for spacing in [1, 1000] { items_pass_through_queues(spacing) }
    one_write_wakes_many_sleepers()
    a_busy_task_lets_its_neighbor_run()
    for stripes in [2, 5, 64] {
      // In the first run most stops come in the line for turns, and in the second in commits.
      for least_conflicts in [0, 100] {
        stopped_tasks_leave_nothing_half_done(stripes, least_conflicts)
      }
    }

    for max_conflicts in [0, 16] { tasks_short_of_memory_leave_nothing_half_done(max_conflicts) }
  }) else panic("a transaction never woke")
}
