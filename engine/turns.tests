import cores
import sim
import ../stm { Cells, Counts, Session, meanwhile }
import ../test/common { add }
import ../tests/fixtures { Refused, value_of }
import ./helpers { own_caller }
import ./stripe { Owner, Write }

with Memory = stm.new_memory()

// Locks a cell in each of the stripes, as a commit that's under way would have.
fn lock_in(stripes: [Int], owner: Owner) {
  caller = own_caller()
  for stripe in stripes {
    write = Write { address: stripe * layout.max_group_size, value: 1 }
    expect Memory.lock(stripe, caller, owner, [], [write]) == :accepted
  }
}

// Each pair is the number of stripes that a transaction writes in, and the number that it only
// reads in. They all commit in different ways.
const shapes = [(1, 0), (2, 0), (3, 0), (1, 1), (2, 1), (stripe_count, 0)]

test "during a turn, no other commit locks or writes a cell" {
  (written, only_read) = each(shapes)
  is_blind = each(false, true)
  row = Cells.grouped(written + only_read, 1)
  with_turn(() => {
    expect tasks.limit_waits(
      1s,
      () => stm.atomically(
        tx => for i in 0..row.size {
          if i >= written or not is_blind { _ = tx.read(row.at(i)) }
          if i < written { tx.write(row.at(i), 1) }
        }
      ),
    ) fails :timed_out
  })

  expect Memory.lock never returned :accepted
  expect Memory.lock_update never returned :accepted
  expect stm.atomically(tx => List.filled_by(row.size, i => tx.read(row.at(i))).sum()) == 0
}

test "a turn begins once the last of the commits under way has ended" {
  (stripes, owner) = ([0, 7, stripe_count - 1], Owner.new(0))
  (first, should_publish) = (each(0..3), each(false, true))
  lock_in(stripes, owner)
  _ = tasks.all(
    () => with_turn(() => { expect not stripes.any(stripe => Memory.has_locks(stripe)) }),
    () => for i in 0..3 {
      _ = tasks.sleep(1s)
      stripe = stripes[(first + i) % 3]
      if should_publish { _ = Memory.publish(stripe, owner) } else { Memory.release(stripe, owner) }
    },
  )
}

test "a task that gives up waiting for a commit has no turn, and opens the stripes again" {
  owner = Owner.new(7)
  lock_in([7], owner)
  expect tasks.limit_waits(
    1s,
    () => with_turn(() => panic("a cell is still locked")),
  ) fails :timed_out
  lock_in(List.filled_by(7, stripe => stripe), owner)
}

test "turns are given in the order that they were asked for" {
  next_place = stm.Cell.new(0)
  places = tasks.map([0, 3, 1, 4, 2], arrival => {
    _ = tasks.sleep(1s * arrival)
    if arrival == 0 { with_turn(() => _ = tasks.sleep(1m)) }
    var session = Session.new(0)
    session.atomically(tx => {
      place = tx.read(next_place)
      tx.write(next_place, place + 1)
      place
    })
  })

  // The first task has gone to the back of the line for its second turn.
  expect places == [4, 2, 0, 3, 1]
}

// Holds up the line without closing the stripes, as a task does if it's next and its core is busy.
fn stall(length: Duration) { between_turns(() => _ = tasks.sleep(length)) }

test "a commit goes on when the turn ends, even if the line is held up" {
  cell = stm.Cell.new(0)
  _ = tasks.all(
    () => with_turn(() => _ = tasks.sleep(3s)),
    () => {
      _ = tasks.sleep(1s)
      stall(1h)
    },
    () => {
      _ = tasks.sleep(2s)
      expect tasks.limit_waits(1m, () => stm.atomically(tx => tx.write(cell, 1))) succeeds
    },
  )
}

type Seconds = Int where 0 <= it < 5
type Arrival = turn(Seconds) | stall(Seconds) | commit
type Arrivals = List<Arrival> where it.size <= 12

// One task arrives each second. The extra millisecond keeps anything from ending just as one does.
fn length_of(seconds: Seconds) -> Duration { 1s * seconds + 1ms }

// Returns when each turn begins and ends, if turns and stalls are served in order.
fn turn_times(arrivals: [Arrival]) -> List<(Duration, Duration)> {
  var times = List<(Duration, Duration)>(), end = 0s
  for i, arrival in arrivals {
    :turn(seconds) | :stall(seconds) = arrival else continue
    start = max(1s * i, end)
    end = start + length_of(seconds)
    if arrival is :turn(_) { times.push((start, end)) }
  }

  times
}

test "a commit waits only during turns that were asked for before it" (arrivals: Arrivals) {
  sim.set_max_delay(0ms)
  (row, first_moment) = (Cells.filled(arrivals.size, 0), Clock.monotonic())
  ends = simulate(only: [], () => tasks.map_index(arrivals.size, i => {
    _ = tasks.sleep(1s * i)
    match arrivals[i] {
      :turn(seconds) => with_turn(() => _ = tasks.sleep(length_of(seconds)))
      :stall(seconds) => stall(length_of(seconds))
      :commit => stm.atomically(tx => tx.write(row.at(i), tx.read(row.at(i)) + 1))
    }

    Clock.monotonic() - first_moment
  }))

  for i, arrival in arrivals {
    if arrival != :commit { continue }
    var due = 1s * i
    for (start, end) in turn_times(arrivals[..i]) {
      if start <= due < end { due = end }
    }

    expect ends[i] <= due
    expect not turn_times(arrivals).any(((start, end)) => start < ends[i] < end)
  }

  expect stm.atomically(tx => List.filled_by(row.size, i => tx.read(row.at(i))))
    == arrivals.map(arrival => Int(arrival == :commit))
}

fn mark(cell: stm.Cell) { expect stm.atomically(tx => tx.write(cell, 1)) succeeds }

unique type Marker { cell: stm.Cell } cleanup mark(cell)

test "a cleanup's commit goes on when the turn ends" {
  sim.set_max_delay(0ms)
  (cell, first_moment) = (stm.Cell.new(0), Clock.monotonic())
  should_panic = each(false, true)
  if should_panic { sim.allow_panics(1) }
  _ = tasks.all(
    () => with_turn(() => _ = tasks.sleep(3s)),
    () => {
      _ = tasks.sleep(1s)
      stall(1h)
    },
    () => {
      tasks.isolated(() => tasks.limit_waits(2s, () => {
        _marker = Marker { cell }
        _ = tasks.sleep(forever)
        if should_panic { panic("the work has a bug") }
      })) catch tasks.StopReport { .. } {}

      expect Clock.monotonic() - first_moment == 3s
    },
  )

  expect stm.atomically(tx => tx.read(cell)) == 1
}

test "a cleanup's commit gets past a turn that was stopped along with it" {
  sim.allow_panics(1)
  cell = stm.Cell.new(0)
  expect tasks.isolated(
    () => _ = tasks.all(
      () => with_turn(() => _ = tasks.sleep(1h)),
      () => {
        _ = tasks.sleep(1s)
        _marker = Marker { cell }
        panic("the work has a bug")
      },
    )
  ) fails tasks.StopReport { .. }

  expect stm.atomically(tx => tx.read(cell)) == 1
}

test "a commit gets past a turn that never opened the stripes" {
  cell = stm.Cell.new(0)
  close_stripes()
  expect tasks.limit_waits(1s, () => mark(cell)) succeeds
}

test "a turn ends however its block does" {
  cell = stm.Cell.new(0)
  should_panic = each(false, true)
  if should_panic { sim.allow_panics(1) }
  tasks.isolated(() => {
    var session = Session.new(0)
    session.atomically(tx => {
      tx.write(cell, 100)
      if should_panic { panic("the block has a bug") }
      fail Refused {}
    })
  }) catch _ {}

  meanwhile(rival => add(edit rival, cell, 1))
  var session = Session.new(0)
  session.atomically(tx => add(edit tx, cell, 1))
  expect value_of(cell) == 2
}

test "a commit that meets a turn waits for it, or gives up at its deadline" {
  cell = stm.Cell.new(0)
  _ = tasks.all(
    () => with_turn(() => {
      _ = tasks.sleep(10s)
      expect value_of(cell) == 0
    }),
    () => {
      _ = tasks.sleep(1s)
      expect tasks.limit_waits(
        1s,
        () => stm.atomically(tx => add(edit tx, cell, 100)),
      ) fails :timed_out
      var session = Session.new()
      session.atomically(tx => add(edit tx, cell, 1))
      expect session.counts == Counts {}
    },
  )

  expect value_of(cell) == 1
}

test "turns and ordinary commits on several cores lose no update" {
  (a, b) = (stm.Cell.new(0), stm.Cell.new(0))
  simulate(only: [], () => cores.each(3, max_conflicts => {
    var session = Session.new(max_conflicts)
    for _ in 0..2 {
      conflicts_before = session.counts.conflicts
      session.atomically(tx => {
        add(edit tx, a, 1)
        add(edit tx, b, 1)
      })

      expect session.counts.conflicts - conflicts_before <= max_conflicts
    }
  }))

  expect value_of(a) == 6 and value_of(b) == 6
}
