import cores
import ../stm

fn values_at(place: (tasks.Notify, Address), count: Size) -> List<Int?> {
  (memory, first) = place
  List.filled_by(count, i => Memory.sample(stripe_of(first + i), memory, first + i)?.value)
}

test "new cells hold their first values" (groups: List<List<Int>>) {
  with Memory = stm.new_memory() {
    places = groups.map(values => allocate(values))
    for i, values in groups {
      expect values_at(places[i], values.size) == values.map(value => some(value))
    }
  }
}

test "cores that make cells at once get different ones" {
  with Memory = stm.new_memory() {
    places = simulate(only: [], () => cores.map([1, 2, 3], n => allocate(List.filled(301, n))))
    for i, place in places { expect values_at(place, 301).all(value => value == i + 1) }
  }
}
