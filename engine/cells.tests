import cores
import ../stm { Cells }
import ../tests/fixtures { values_of }
import ./layout { max_group_size }

with Memory = stm.new_memory()

test "new cells hold their first values" (lists: List<List<Int>>) {
  rows = lists.map(values => Cells.of(values))
  for i, values in lists { expect values_of(rows[i]) == values }
}

test "cores that make cells at once get different ones" {
  rows = simulate(only: [], () => cores.map([1, 2, 3], n => Cells.filled(301, n)))
  for i, row in rows { expect values_of(row) == List.filled(301, i + 1) }
}

test "the size of a row's groups doesn't change what it holds" (values: List<Int>) {
  group_size = each(0, 1, 3, 64, 1 << 40)
  rows = List.filled_by(2, _ => Cells.grouped(values.size, group_size))
  stm.atomically(tx => for i, value in values { tx.write(rows[0].at(i), value) })
  expect values_of(rows[0]) == values and values_of(rows[1]) == List.filled(values.size, 0)
}

test "a group that would be too large goes on in another" {
  size = max_group_size + 2
  (row, next) = (Cells.grouped(size, size), stm.Cell.new(0))
  stm.atomically(tx => tx.write(row.at(size - 2), 7))
  seen = stm.atomically(tx => [tx.read(row.at(size - 2)), tx.read(row.at(0)), tx.read(next)])
  expect seen == [7, 0, 0]
}
