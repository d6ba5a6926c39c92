// There are enough addresses for a log to outgrow scanning, and few enough for steps to overlap.
const address_count = 3 * max_scanned

type SmallAddress = Int where 0 <= it < address_count

type Step =
  | put(SmallAddress, Int)
  | put_range(SmallAddress, SmallAddress, Int)
  | begin
  | keep
  | undo
  | clear

test "a log agrees with a plain map" (steps: List<Step>) {
  var log = WriteLog.new(), model = Map<Int, Int>()
  var alternatives = List<(Mark, Map<Int, Int>)>()
  for step in steps {
    match step {
      :put(address, value) => {
        log.put(address, value)
        model[address] = value
      }
      :put_range(from, to, value) => for address in from..to {
        log.put(address, value)
        model[address] = value
      }
      :begin => alternatives.push((log.begin(), model))
      :keep => if alternatives.pop() is some((mark, _)) { log.keep(mark) }
      :undo => if alternatives.pop() is some((mark, before)) {
        log.undo(mark)
        model = before
      }
      :clear => {
        alternatives.clear()
        log.clear()
        model.clear()
      }
    }

    expect log.entries().size == model.size
    for address in 0..address_count { expect log.get(address) == model.get(address) }
  }
}

test "undoing nested alternatives restores logs of every size" {
  (outer_size, inner_size) = (each(0..address_count), each(1, max_scanned, address_count))
  var log = WriteLog.new()
  for address in 0..outer_size { log.put(address, 1) }

  outer = log.begin()
  inner = log.begin()
  for address in 0..inner_size { log.put(address, 2) }
  if each(true, false) { log.keep(inner) } else { log.undo(inner) }
  for address in 0..address_count { log.put(address, 3) }
  log.undo(outer)

  for address in 0..address_count {
    expect log.get(address) == if address < outer_size { some(1) } else { none }
  }
}
