// Keeps and abandons the alternatives of `or_else` and `maybe`.

import cores
import ../stm { Abort, Cell, Cells, Tx, atomically, meanwhile }
import ../test/common { add, write_all }
import ./fixtures { AttemptCount, Attempts, Refused, make_record, take_one, value_of, values_of }

with stm.Memory = stm.new_memory()

fn write_then_take(edit tx: Tx, marker: Cell, tokens: Cell, name: Int) -> Int {
  add(edit tx, marker, name)
  take_one(edit tx, tokens)
  name
}

test "the first alternative that doesn't retry is the only one that writes" {
  (marker, left, right) = (Cell.new(0), Cell.new(each(0, 1)), Cell.new(1))
  expected = if value_of(left) == 1 { 10 } else { 20 }
  chosen = atomically(tx => {
    tx.write(marker, 1)
    tx.or_else(
      first => write_then_take(edit first, marker, left, 10),
      second => write_then_take(edit second, marker, right, 20),
    )
  })

  expect chosen == expected and value_of(marker) == expected + 1
  expect value_of(left) == 0 and value_of(right) == Int(expected == 10)
}

test "if both alternatives retry, a change for either wakes them" {
  marker = Cell.new(0)
  tokens = [Cell.new(0), Cell.new(0)]
  side = each(0, 1)
  simulate(only: [], () => cores.each(2, core => atomically(tx => {
    if core == 1 { return tx.write(tokens[side], 1) }
    _ = tx.or_else(
      first => write_then_take(edit first, marker, tokens[0], 10),
      second => write_then_take(edit second, marker, tokens[1], 11),
    )
  })))

  expect value_of(marker) == 10 + side and value_of(tokens[side]) == 0
}

test "an alternative that fails leaves no writes, even if its failure is caught" {
  row = Cells.filled(2, 0)
  atomically(tx => {
    tx.write(row.at(0), 1)
    _ = tx.maybe(inner => {
      inner.write(row.at(0), 2)
      inner.write(row.at(1), 2)
      if inner.read(row.at(1)) == 2 { fail Refused {} }
    }) catch Refused {} {}
  })

  expect values_of(row) == [1, 0]
}

fn write_make_and_fail(edit tx: Tx, cell: Cell) {
  tx.write(cell, 2)
  _ = tx.make([1])
  fail Refused {}
}

test "a caught failure keeps its writes and records, unless they were an alternative's" {
  (cell, is_alternative) = (Cell.new(1), each(false, true))
  atomically(tx => if is_alternative {
    _ = tx.maybe(inner => write_make_and_fail(edit inner, cell)) catch Refused {} {}
  } else {
    write_make_and_fail(edit tx, cell) catch Refused {} {}
  })

  expect atomically(tx => (tx.read(cell), tx.record_count()))
    == if is_alternative { (1, 0) } else { (2, 1) }
}

test "a fallback isn't committed once the first choice is ready" with Attempts = AttemptCount {} {
  (marker, tokens) = (Cell.new(0), Cell.new(0))
  atomically(tx => {
    if tx.maybe(first => take_one(edit first, tokens)) is none { tx.write(marker, 1) }
    if Attempts.next() == 1 { meanwhile(rival => rival.write(tokens, 1)) }
  })

  expect value_of(marker) == 0 and value_of(tokens) == 0
}

test "a conflict in an alternative isn't taken for a retry" with Attempts = AttemptCount {} {
  (a, b) = (Cell.new(0), Cell.new(0))
  expect 2 == atomically(
    tx => tx.or_else(
      first => {
        value = first.read(a)
        if Attempts.next() == 1 { meanwhile(rival => write_all(edit rival, [a, b], 1)) }
        value + first.read(b)
      },
      _ => panic("the first alternative never retries"),
    )
  )
}

// Programs that list their ports or their failures rely on this compiling.
fn write_in_alternative(edit tx: Tx, cell: Cell) fails Abort | Refused uses nothing {
  _ = tx.maybe(inner => write_one(edit inner, cell))
}

fn write_one(edit tx: Tx, cell: Cell) fails Refused uses nothing { tx.write(cell, 1) }

test "a write can't fail with Abort, and neither it nor an alternative uses a port" {
  cell = make_record([0]).at(0)
  atomically(tx => write_in_alternative(edit tx, cell))
  expect value_of(cell) == 1
}
