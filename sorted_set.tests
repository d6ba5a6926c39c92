import cores
import random
import tasks
import ./stm

with Memory = stm.new_memory()

type Step = insert(Int) | remove(Int) | look(Int) | take_first

fn expect_agreement(set: SortedSet, steps: [Step]) {
  var model = List<Int>()
  for step in steps {
    match step {
      :insert(key) => if model.size == set.capacity and not model.has(key) {
        expect stm.atomically(tx => set.insert(edit tx, key)) fails Full { .. }
      } else {
        expect stm.atomically(tx => set.insert(edit tx, key)) == not model.has(key)
        model.push_unique(key)
        model.sort()
      }
      :remove(key) => {
        expect stm.atomically(tx => set.remove(edit tx, key)) == model.has(key)
        model.retain(other => other != key)
      }
      :look(key) => {
        expect stm.atomically(tx => set.has(edit tx, key)) == model.has(key)
        expect stm.atomically(tx => set.first_from(edit tx, key))
          == model.filter(k => k >= key).min()
      }
      :take_first => {
        expect stm.atomically(tx => tx.maybe(inner => set.take_first(edit inner))) == model.first()
        if not model.is_empty() { model.remove(0) }
      }
    }

    expect stm.atomically(tx => set.keys(edit tx)) == model
  }
}

test "a set agrees with a plain list" (steps: List<Step>, seed: u64) {
  expect_agreement(SortedSet.new(each(0, 3, 100), seed), steps)
}

// Close keys share a node, those further apart share a row of the table, and the rest share
// nothing.
const spacings = [1, 24, 64, 1 << 40]

test "a busy set agrees with a plain list, and reuses its room" {
  spacing = each(spacings)
  var rng = random.new(1)
  expect_agreement(
    SortedSet.new(40),
    List.filled_by(1500, _ => {
      key = (rng.below(80) - 40) * spacing
      match rng.below(9) {
        0 | 1 => Step.look(key)
        2 | 3 => :remove(key)
        4 => :take_first
        else => :insert(key)
      }
    }),
  )
}

test "a set holds the keys at the ends of a node and of the Ints" {
  keys = [0, 63, 64, -1, -64, -65, Int.max_value(), Int.min_value(), Int.min_value() + 63]
  looks = keys.map(key => Step.look(key))
  changes = keys.map(key => Step.insert(key)) + keys.map(key => Step.remove(key))
  expect_agreement(SortedSet.new(keys.size), changes.flat_map(change => [change] + looks))
}

test "a set takes as many keys as its capacity, and no more" {
  (capacity, spacing) = (each(0, 1, 25, 31, 32, 33, 70), each(spacings))
  expect_agreement(
    SortedSet.new(capacity),
    List.filled_by(capacity + 1, i => Step.insert(i * spacing)),
  )
}

test "an abandoned insert gives its room back" {
  set = SortedSet.new(1)
  expect stm.atomically(
    tx => tx.or_else(
      first => {
        _ = set.insert(edit first, 5)
        first.retry()
      },
      second => set.insert(edit second, 900),
    )
  )

  expect stm.atomically(tx => set.keys(edit tx)) == [900]
}

test "a key that comes and goes in one block doesn't wake `take_first`" {
  set = SortedSet.new(4)
  var session = stm.Session.new()
  (taken, _) = tasks.all(
    () => session.atomically(tx => set.take_first(edit tx)),
    () => {
      _ = tasks.sleep(100ms)
      expect stm.atomically(tx => set.insert(edit tx, 3) and set.remove(edit tx, 3))
      _ = tasks.sleep(100ms)
      expect stm.atomically(tx => set.insert(edit tx, 70) and set.insert(edit tx, -4))
    },
  )

  expect taken == -4 and session.counts.retries == 1
  expect stm.atomically(tx => set.keys(edit tx)) == [70]
}

fn depth_below(set: SortedSet, edit tx: Tx, link: Cell) -> Int fails Abort {
  name = tx.read(link)
  if name == no_node { return 0 }
  (left, right) = (set.child(edit tx, name, left_field), set.child(edit tx, name, right_field))
  1 + max(depth_below(set, edit tx, left), depth_below(set, edit tx, right))
}

test "keys that are added and removed in order leave a shallow tree" {
  set = SortedSet.new(1000)
  for i in 0..1000 { _ = stm.atomically(tx => set.insert(edit tx, i * 64)) }
  for i in 0..1000 by 3 { _ = stm.atomically(tx => set.remove(edit tx, i * 64)) }
  depth = stm.atomically(tx => depth_below(set, edit tx, set.root))
  expect depth < 30
}

test "a key that moves between two sets is always in exactly one" (seed: u64) {
  spacing = if seed % 2 == 0 { 1 } else { 1000 }
  (waiting, done) = (SortedSet.new(4, seed), SortedSet.new(4, seed))
  stm.atomically(tx => for i in 0..4 { _ = waiting.insert(edit tx, i * spacing) })
  simulate(only: [], () => cores.each(3, core => {
    var session = stm.Session.new(2)
    session.atomically(tx => {
      if core < 2 { _ = done.insert(edit tx, waiting.take_first(edit tx)) }
      keys = done.keys(edit tx) + waiting.keys(edit tx)
      expect keys == [0, spacing, 2 * spacing, 3 * spacing]
    })
  }))

  expect stm.atomically(tx => done.keys(edit tx)) == [0, spacing]
}
