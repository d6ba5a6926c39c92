// There are enough addresses for a log to outgrow scanning, and few enough for steps to overlap.
const address_count = 3 * max_scanned

type SmallAddress = Int where 0 <= it < address_count
type Step = put(SmallAddress, Int) | put_range(SmallAddress, SmallAddress, Int) | clear

test "a log agrees with a plain map" (steps: List<Step>) {
  var log = WriteLog {}, model = Map<Int, Int>()
  for step in steps {
    match step {
      :put(address, value) => {
        log.put(address, value)
        model[address] = value
      }
      :put_range(from, to, value) => for address in from..to {
        log.put(address, value)
        model[address] = value
      }
      :clear => {
        log.clear()
        model.clear()
      }
    }

    expect log.entries.size == model.size
    for address in 0..address_count { expect log.get(address) == model.get(address) }
  }
}
