// Runs transactions inside work that has all but filled its limit on memory. With only a few KB
// left, the runtime has no room to run a stopped task's cleanups.

import cores
import stm { Cell, Cells, Session, Tx, default_max_conflicts }
import tasks
import ./common { check, kb, write_all }

const memory_limit = 1024 * kb

// Returns every 16th cell of a new row, which is one in each stripe.
fn new_cells() -> List<Cell> {
  row = Cells.filled(1024, 0)
  List.filled_by(64, i => row.at(16 * i))
}

fn common_value(edit tx: Tx, cells: [Cell]) -> Int {
  value = tx.read(cells[0])
  for cell in cells[1..] {
    check(tx.read(cell) == value, "no attempt sees part of a transaction")
  }

  value
}

fn promptly<R: Owned, E>(work: fn() -> R fails E) -> R {
  tasks.limit_waits(1s, work) catch _ { panic("broken: a stopped task holds nobody up") }
}

fn value_of(cells: [Cell]) -> Int {
  promptly(() => stm.atomically(tx => common_value(edit tx, cells)))
}

fn check_can_be_written(cells: [Cell]) {
  promptly(() => stm.atomically(tx => write_all(edit tx, cells, 7)))
  check(value_of(cells) == 7, "a commit takes effect")
}

// Adds 1 to each cell, with `room` bytes left of the limit. Returns false if that was stopped.
fn add_with_room(room: Size, cells: [Cell], max_conflicts: Size = default_max_conflicts) -> Bool {
  tasks.isolated(limits: tasks.Limits { memory: memory_limit }, () => {
    ballast = List.filled(memory_limit - room, u8(1))
    tasks.isolated(() => {
      var session = Session.new(max_conflicts)
      session.atomically(tx => for cell in cells { tx.write(cell, tx.read(cell) + 1) })
    }) catch tasks.StopReport(report) {
      check(report.reason == :memory, "a transaction doesn't panic")
      return false
    }

    not ballast.has(0)  // This keeps the list until now.
  }) catch tasks.StopReport { reason: :memory, .. } {
    false
  }
}

fn cells_can_be_used_again(room: Size, max_conflicts: Size) {
  cells = new_cells()
  check(not add_with_room(room, cells, max_conflicts), "the work is stopped")
  check(value_of(cells) is 0 | 1, "a stopped transaction happens at most once")
  check_can_be_written(cells)
}

fn a_turn_on_another_cell_begins() {
  (cells, other) = (new_cells(), Cell.new(0))
  _ = add_with_room(10 * kb, cells)
  var session = Session.new(0)
  promptly(() => session.atomically(tx => tx.write(other, tx.read(other) + 1)))
  check(session.counts.exclusive_turns == 1 and value_of([other]) == 1, "one turn is enough")
}

fn cores_agree_on_what_happened() {
  cells = new_cells()
  _ = add_with_room(10 * kb, cells)
  cores.each(
    4,
    _ => for _ in 0..1000 {
      stm.atomically(tx => write_all(edit tx, cells, common_value(edit tx, cells) + 1))
    },
  )

  check(value_of(cells) is 4000 | 4001, "no update is lost")
}

fn a_sleeper_wakes_if_the_writes_took_effect(room: Size) {
  cells = new_cells()
  (seen, expected) = tasks.all(
    () => stm.atomically(tx => {
      tx.retry_unless(tx.read(cells[63]) != 0)
      tx.read(cells[63])
    }),
    () => {
      _ = tasks.sleep(1ms)
      _ = add_with_room(room, cells)
      _ = tasks.sleep(1ms)

      // A sleeper that needs these transactions' help will see 7, since it's on the same core.
      before = stm.atomically(tx => {
        value = common_value(edit tx, cells)
        write_all(edit tx, cells, 7)
        value
      })

      if before == 0 { 7 } else { 1 }
    },
  )

  check(seen == expected, "a sleeper wakes at the first change")
}

fn two_are_stopped_at_once() {
  cells = new_cells()
  cores.each(2, _ => _ = add_with_room(10 * kb, cells))
  check(value_of(cells) is 0..=2, "a stopped transaction happens at most once")
  check_can_be_written(cells)
}

fn work_with_enough_room_commits() {
  cells = new_cells()
  check(add_with_room(64 * kb, cells) and value_of(cells) == 1, "a commit takes effect")
}

// Most of these meet the locks, the turn or the place in line of work that was stopped too.
fn any_room_is_safe() {
  cells = new_cells()
  rooms = List.filled_by(256, i => 128 * i)
  finished = cores.map([0, 1, 2, default_max_conflicts], max_conflicts => {
    var count = 0
    for i, room in rooms {
      count += Int(add_with_room(room, cells, max_conflicts))
      if i % 8 == 0 { _ = stm.atomically(tx => common_value(edit tx, cells)) }
    }

    count
  })

  check(0 < finished.sum() <= value_of(cells) < 4 * rooms.size, "a commit takes effect")
  check_can_be_written(cells)
}

// Returns whether a transaction on two cells commits in `room`, after each of many stopped ones.
fn is_enough_after_stops(room: Size, cells: [Cell], should_tidy: Bool) -> Bool {
  for max_conflicts in [0, default_max_conflicts] {
    for stopped_room in 0..20 * kb by 256 {
      _ = add_with_room(stopped_room, cells, max_conflicts)
      if should_tidy { check_can_be_written(cells) }
      if not add_with_room(room, cells.last_items(2)) { return false }
    }
  }

  true
}

// The runtime itself charges a task a few KB more after any stop. So what a transaction needs is
// measured after the same stops, once another has cleared away what they left.
fn the_next_needs_no_more_room() {
  cells = new_cells()
  var least = 0
  while not is_enough_after_stops(least, cells, should_tidy: true) { least += 256 }
  check(
    is_enough_after_stops(least + 2 * kb, cells, should_tidy: false),
    "a stopped task holds nobody up",
  )
}

fn main() {
  :whole(_) = tasks.within(5m, () => {
    for room in [10, 9, 12] {
      with stm.Memory = stm.new_memory() {
        cells_can_be_used_again(room * kb, default_max_conflicts)
      }
    }

    with stm.Memory = stm.new_memory() { cells_can_be_used_again(10 * kb, 0) }
    with stm.Memory = stm.new_memory() { a_turn_on_another_cell_begins() }
    with stm.Memory = stm.new_memory() { cores_agree_on_what_happened() }
    with stm.Memory = stm.new_memory() { a_sleeper_wakes_if_the_writes_took_effect(10 * kb) }
    with stm.Memory = stm.new_memory() { two_are_stopped_at_once() }
    with stm.Memory = stm.new_memory() { work_with_enough_room_commits() }
    with stm.Memory = stm.new_memory() { any_room_is_safe() }
    with stm.Memory = stm.new_memory() { the_next_needs_no_more_room() }
  }) else panic("a transaction never woke")
}
