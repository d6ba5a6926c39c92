// Runs records at full size, and on real threads.

import cores
import stm { Cell, Record, Session, Tx, atomically, default_max_conflicts }
import tasks
import stm/bounded_queue { Queue }
import stm/linked_queue { LinkedQueue }
import ./common { check }

fn a_kept_cell_never_reaches_another_record() {
  (marker, freed) = (Cell.new(0), atomically(tx => tx.make([1])))
  atomically(tx => tx.free(freed))
  others = List.filled_by(100_000, _ => atomically(tx => tx.make([9])))
  check(others.all(record => record.number != freed.number), "a number is never used again")
  check(atomically(tx => tx.look_up(freed.number)) is none, "a freed record stays gone")
  has_panicked = tasks.isolated(() => atomically(tx => {
    tx.write(marker, 1)
    tx.write(freed.at(0), 4)
    false
  })) catch tasks.StopReport(_) {
    true
  }

  check(has_panicked and atomically(tx => tx.read(marker)) == 0, "a write after freeing panics")
  check(atomically(tx => others.all(record => tx.read(record.at(0)) == 9)), "no other is changed")
}

fn each_record_is_freed_once() {
  numbers = atomically(tx => List.filled_by(10_000, i => tx.make([i]).number))
  counts = cores.map([0, 1, 2, 3], _ => numbers.count(number => atomically(tx => {
    tx.free(tx.look_up(number) else return false)
    true
  })))

  check(counts.sum() == 10_000, "each record is freed once")
}

fn read_pair(edit tx: Tx, link: Cell) -> (Record, Int, Int) {
  record = tx.look_up(tx.read(link)) else panic("broken: a link leads to a record")
  (first, second) = (tx.read(record.at(0)), tx.read(record.at(1)))
  check(first + second == 100, "no attempt sees half of a record")
  (record, first, second)
}

fn readers_follow_a_changing_link(writer_conflicts: Size) {
  link = Cell.new(atomically(tx => tx.make([0, 100])).number)
  cores.each(4, core => {
    if core >= 2 {
      while atomically(tx => read_pair(edit tx, link)).1 < 20_000 {}
      return
    }

    var session = Session.new(writer_conflicts)
    for _ in 0..10_000 {
      session.atomically(tx => {
        (record, first, second) = read_pair(edit tx, link)
        tx.write(link, tx.make([first + 1, second - 1]).number)
        tx.free(record)
      })
    }
  })

  check(atomically(tx => read_pair(edit tx, link)) is (_, 20_000, -19_900), "no update is lost")
}

fn own_records_never_conflict() {
  cores.each(4, _ => {
    var session = Session.new(), last = 0
    for _ in 0..50_000 {
      record = session.atomically(tx => tx.make([Int(tx.look_up(last) is none), 2]))
      session.atomically(tx => tx.free(record))
      last = record.number
    }

    check(session.counts.conflicts == 0, "a core's own records cause no conflict")
  })
}

fn a_long_queue_keeps_its_order() {
  items: List<Int> = [Int.min_value()] + List.filled_by(100_001, i => i)
  (queue, full) = (atomically(tx => LinkedQueue.new(edit tx)), Queue.new(1))
  atomically(tx => full.push(edit tx, 0))
  for item in items { atomically(tx => queue.push(edit tx, item)) }
  check(atomically(tx => queue.size(edit tx)) == 100_002, "every item is counted")

  moved = atomically(tx => tx.maybe(inner => full.push(edit inner, queue.pop(edit inner))))
  check(moved is none and atomically(tx => queue.size(edit tx)) == 100_002, "a pop is undone")
  for item in items {
    check(atomically(tx => queue.pop(edit tx)) == item, "items keep their order")
  }

  check(atomically(tx => tx.maybe(inner => queue.pop(edit inner))) is none, "an empty pop retries")
}

// This would take minutes if each lookup of a freed record checked all the earlier reads.
fn a_long_search_gets_past_other_cores() {
  records = atomically(tx => List.filled_by(200_000, i => tx.make([i])))
  atomically(tx => for i in 0..records.size by 2 { tx.free(records[i]) })
  is_done = Cell.new(0)
  cores.each(3, core => {
    var session = Session.new()
    if core == 0 {
      count = session.atomically(tx => records.count(record => tx.look_up(record.number) is none))
      check(count == records.size / 2, "just the freed records are gone")
      session.atomically(tx => tx.write(is_done, 1))
    }

    while session.atomically(tx => tx.read(is_done)) == 0 {
      session.atomically(tx => tx.free(tx.make([1])))
    }
  })
}

fn main() {
  :whole(_) = tasks.within(5m, () => {
    with stm.Memory = stm.new_memory() { a_kept_cell_never_reaches_another_record() }
    with stm.Memory = stm.new_memory() { each_record_is_freed_once() }
    with stm.Memory = stm.new_memory() { readers_follow_a_changing_link(default_max_conflicts) }
    with stm.Memory = stm.new_memory() { readers_follow_a_changing_link(0) }
    with stm.Memory = stm.new_memory() { own_records_never_conflict() }
    with stm.Memory = stm.new_memory() { a_long_queue_keeps_its_order() }
    with stm.Memory = stm.new_memory() { a_long_search_gets_past_other_cores() }
  }) else panic("a transaction never woke")
}
