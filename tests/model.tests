// Runs generated transactions on the package and on a plain version, which keeps the cells in a
// list, runs one transaction at a time, and copies the list for each alternative.

import cores
import stm { Cell, Cells, Session, Tx }

with stm.Memory = stm.new_memory()

// Two of these cells share a group, a third shares their stripe, and the others have their own.
const positions = [0, 1, 1024, 4, 8]

// These two hold the numbers of records, and keep them when they're freed. After its cells, the
// plain version has what each of those records holds in its last cell, or `missing`.
const link_positions = [24, 28]
const missing = -1
const first_values: List<Int> = [0, 0, 0, 0, 0, missing, missing]

// An observer asks for the count of records by looking at this place.
const count_place = first_values.size

type Name = Int where 0 <= it < 5
type Link = Int where 0 <= it < 2
type Small = Int where 0 <= it < 4

type Step =
  | look(Name)
  | look_ahead(Name, Small)
  | follow(Name, Small)
  | scan
  | set(Name, Small)
  | add(Name, Name)
  | make(Link, Name)
  | free(Link)
  | look_up(Link)
  | count
  | copy_to_record(Link, Name)
  | retry_if_odd(Name)
  | refuse_if_odd(Name)
  | either(List<Step>, List<Step>)
  | ignoring_refusal(List<Step>)

// What a transaction's `look` steps saw, or why it had no effect.
type Outcome = saw(List<Int>) | retried | refused

data Refused {}

fn plain_count(values: [Int]) -> Int { values[positions.size..].count(value => value != missing) }

fn plain_value_at(values: [Int], place: Size) -> Int {
  if place == count_place { plain_count(values) } else { values[place] }
}

fn run_plain(edit values: List<Int>, steps: [Step]) -> Outcome {
  var draft = copy values, seen = List<Int>()
  for step in steps {
    match step {
      :look(name) | :look_ahead(name, _) | :follow(name, _) => seen.push(draft[name])
      :scan => seen.push(draft[0] + draft[1] + draft[3] + draft[4])
      :set(name, value) => draft[name] = value
      :add(to, from) => draft[to] = (draft[to] + draft[from] + 1) % 1000
      :make(link, from) => draft[positions.size + link] = draft[from]
      :free(link) => draft[positions.size + link] = missing
      :look_up(link) => seen.push(draft[positions.size + link])
      :count => seen.push(plain_count(draft))
      :copy_to_record(link, from) => if draft[positions.size + link] != missing {
        draft[positions.size + link] = draft[from]
      }
      :retry_if_odd(name) => if draft[name] % 2 == 1 { return :retried }
      :refuse_if_odd(name) => if draft[name] % 2 == 1 { return :refused }
      :either(first, second) => {
        var outcome = run_plain(edit draft, first)
        if outcome == :retried { outcome = run_plain(edit draft, second) }
        :saw(more) = outcome else return outcome
        seen.extend(more)
      }
      :ignoring_refusal(inner) => if run_plain(edit draft, inner) is :saw(more) {
        seen.extend(more)
      }
    }
  }

  values = draft
  :saw(seen)
}

// Adds up the first three groups. It first reads enough other cells to be taken for a scan.
fn scan(edit tx: Tx, row: Cells) -> Int fails stm.Abort {
  for position in 12..20 { _ = tx.read(row.at(position)) }
  List.filled_by(12, position => tx.read(row.at(position))).sum()
}

fn run_steps(edit tx: Tx, row: Cells, steps: [Step]) -> List<Int> fails Refused | stm.Abort {
  var seen = List<Int>()
  for step in steps {
    match step {
      :look(name) => seen.push(tx.read(cell(row, name)))
      :look_ahead(name, count) => seen.push(tx.read_ahead(cell(row, name), count))
      :follow(name, count) => seen.push(tx.follow(cell(row, name), row, count))
      :scan => seen.push(scan(edit tx, row))
      :set(name, value) => tx.write(cell(row, name), value)
      :add(to, from) =>
        tx.write(cell(row, to), (tx.read(cell(row, to)) + tx.read(cell(row, from)) + 1) % 1000)
      :make(link, from) => {
        if linked(edit tx, row, link) is some(record) { tx.free(record) }
        made = tx.make(List.filled(1 + from, tx.read(cell(row, from))))
        tx.write(row.at(link_positions[link]), made.number)
      }
      :free(link) => if linked(edit tx, row, link) is some(record) { tx.free(record) }
      :look_up(link) => seen.push(value_at(edit tx, row, positions.size + link, link))
      :count => seen.push(tx.record_count())
      :copy_to_record(link, from) => if linked(edit tx, row, link) is some(record) {
        tx.write(record.at(record.size - 1), tx.read(cell(row, from)))
      }
      :retry_if_odd(name) => if tx.read(cell(row, name)) % 2 == 1 { tx.retry() }
      :refuse_if_odd(name) => if tx.read(cell(row, name)) % 2 == 1 { fail Refused {} }
      :either(first, second) => seen.extend(
        tx.or_else(
          inner => run_steps(edit inner, row, first),
          inner => run_steps(edit inner, row, second),
        )
      )
      :ignoring_refusal(inner) => {
        more = tx.maybe(alternative => run_steps(edit alternative, row, inner)) catch Refused {} {
          none
        }

        seen.extend(more else [])
      }
    }
  }

  seen
}

fn run_real(edit session: Session, row: Cells, steps: [Step]) -> Outcome {
  seen = session.atomically(
    tx => tx.maybe(inner => run_steps(edit inner, row, steps))
  ) catch Refused {} {
    return :refused
  }

  if seen is some(values) { :saw(values) } else { :retried }
}

fn new_row() -> Cells { Cells.grouped(1025, 4) }

fn cell(row: Cells, name: Name) -> Cell { row.at(positions[name]) }

fn linked(edit tx: Tx, row: Cells, link: Link) -> stm.Record? fails stm.Abort {
  tx.look_up(tx.read(row.at(link_positions[link])))
}

// Reads what the plain version has at `place`.
fn value_at(edit tx: Tx, row: Cells, place: Size, ahead: Size) -> Int fails stm.Abort {
  if place == count_place { return tx.record_count() }
  if place < positions.size {
    return if ahead == 0 {
      tx.read(cell(row, place))
    } else {
      tx.read_ahead(cell(row, place), ahead)
    }
  }

  record = linked(edit tx, row, place - positions.size) else return missing
  if ahead > 0 { _ = tx.follow(record.at(0), record.cells(), record.size) }
  tx.read(record.at(record.size - 1))
}

fn values_of(row: Cells) -> List<Int> {
  stm.atomically(tx => List.filled_by(first_values.size, place => value_at(edit tx, row, place, 0)))
}

test "transactions in turn agree with the plain version" (transactions: List<List<Step>>) {
  row = new_row()
  var sessions = [Session.new(), Session.new(), Session.new(0)], model = copy first_values
  for i, steps in transactions {
    expect run_real(edit sessions[i % 3], row, steps) == run_plain(edit model, steps)
    expect values_of(row) == model and stm.atomically(tx => tx.record_count()) == plain_count(model)
  }
}

// Keeps what an observer has read so far, after each read of each attempt.
locked port Views = ViewList { add, all }

type View = List<(Size, Int)>
type ViewList { views: List<View> = [] }

fn ViewList.add(edit self, take view: View) { @views.push(view) }

fn ViewList.all(self) -> List<View> { @views }

fn observe(edit session: Session, row: Cells, places: [Size], ahead: Size) {
  session.atomically(tx => {
    var view = List<(Size, Int)>()
    for place in places {
      view.push((place, value_at(edit tx, row, place, ahead)))
      Views.add(view)
    }
  })
}

data Finished { steps: List<Step>, outcome: Outcome }

// Returns whether the cores' transactions can be put in one order, which keeps each core's own,
// gives their outcomes and the last values, and passes through a state that fits each view.
fn has_order(values: [Int], by_core: [List<Finished>], views: [View], last: [Int]) -> Bool {
  unexplained =
    views.filter(view => view.any(((place, value)) => plain_value_at(values, place) != value))
  if by_core.all(left => left.is_empty()) { return values == last and unexplained.is_empty() }

  for core, left in by_core {
    next = left.first() else continue
    var after = copy values, rest = copy by_core
    rest[core].remove(0)
    if run_plain(edit after, next.steps) != next.outcome { continue }
    if has_order(after, rest, unexplained, last) { return true }
  }

  false
}

type Block = List<Step> where it.size <= 5
type Script = [Block; 2]

test "transactions on several cores agree with some order of the plain version" (
  scripts: [Script; 3],
  max_conflicts: Small,
  first_name: Name,
) with Views = ViewList {} {
  row = new_row()

  // There are enough reads here to be treated as a long transaction's.
  var places: List<Size> = List.filled_by(17, i => (first_name + i / 4) % 5)
  places.insert(first_name, positions.size)
  places.push(positions.size + 1)
  by_core = simulate(only: [], () => cores.map([0, 1, 2, 3], core => {
    var session = Session.new(max_conflicts)
    script = scripts.get(core) else {
      for ahead in 0..2 { observe(edit session, row, places, ahead) }
      observe(edit session, row, [first_name, positions.size, count_place, positions.size + 1], 0)
      return List<Finished>()
    }

    script.map(steps => Finished { steps, outcome: run_real(edit session, row, steps) })
  }))

  expect has_order(first_values, by_core, Views.all(), values_of(row))
}
