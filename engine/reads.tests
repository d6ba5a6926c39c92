import ../stm { Memory }
import ./cells
import ./stripe { Caller, Owner, Write }

with Memory = stm.new_memory()

fn change(memory: tasks.Notify, address: Address, value: Int) {
  caller = Caller { memory, has_turn: false }
  expect Memory.commit(stripe_of(address), caller, [], [Write { address, value }]).0 == :accepted
}

fn scan(edit log: ReadLog, memory: tasks.Notify, row: Row, count: Size) {
  for position in 0..count { expect log.read(memory, row.address_at(position)) == 0 }
}

test "a scan doesn't see half of a commit that has locked one of its cells" {
  (memory, row) = cells.reserve(64, 4)
  var log = ReadLog.new()
  scan(edit log, memory, row, 32)

  (scanned, other) = (row.address_at(each(0, 20)), row.address_at(63))
  (caller, writes) = (Caller { memory, has_turn: false }, [Write { address: scanned, value: 1 }])
  owner = Owner.new(stripe_of(scanned))
  expect Memory.lock(owner.home, caller, owner, [], writes) == :accepted
  change(memory, other, 1)
  expect log.read(memory, other) is none
}

test "a cell is sampled again after all the versions are learned" {
  (memory, row) = cells.reserve(stripe_count + 1, 0)
  var log = ReadLog.new()
  scan(edit log, memory, row, stripe_count)

  address = row.address_at(stripe_count)
  change(memory, address, 1)
  early = log.witness.sample(memory, address)
  change(memory, address, 2)
  expect log.read_newer(memory, address, early) == 2
}
