import ../stm
import ./cells
import ./layout { max_group_size }
import ./stripe { is_locked }

with Memory = stm.new_memory()

// These are the first cells in a memory's first three stripes.
const addresses: List<Size> = [0, max_group_size, 2 * max_group_size]

// Does what a commit of 1 to each of the addresses would, as far as the first `count` locks.
fn lock_first(count: Size, memory: tasks.Notify, owner: tasks.Notify) {
  caller = Caller { memory, has_turn: false }
  for address in addresses[..count] {
    change = Change { address, value: 1, read_stamp: none }
    expect Memory.lock(stripe_of(address), caller, owner, [change]) == :accepted
  }
}

fn all_unlocked_at(value: Int, memory: tasks.Notify) -> Bool {
  addresses.all(address => {
    sample = Memory.sample(stripe_of(address), memory, address) else return false
    sample.value == value and not is_locked(sample.stamp)
  })
}

test "a commit that's stopped while it locks or releases is undone" {
  (memory, _) = cells.reserve(12, 2)
  owner = tasks.Notify.new()
  locks = Locks { owner, stripes: 0b111 }
  lock_first(each(0, 1, 2, 3), memory, owner)
  release(owner, each(0b000, 0b100, 0b110, 0b111))
  _ = take locks
  expect all_unlocked_at(0, memory)
}

test "a commit that's stopped while it publishes is finished" {
  (memory, _) = cells.reserve(12, 2)
  owner = tasks.Notify.new()
  locks = Locks { owner, stripes: 0b111 }
  lock_first(3, memory, owner)
  publish(owner, each(0b001, 0b011, 0b111))
  _ = take locks
  expect all_unlocked_at(1, memory)
}

test "another commit can't write a locked cell, or rely on one, and keeps no locks" {
  (memory, _) = cells.reserve(12, 2)
  var writes = WriteLog.new(), reads = ReadLog.new(), plan = Plan.new()
  writes.put(each(0, addresses[1] + 1), 2)
  if each(true, false) {
    writes.put(addresses[1], 2)
  } else {
    expect reads.read(memory, addresses[1]) == 0
  }

  owner = tasks.Notify.new()
  caller = Caller { memory, has_turn: false }
  expect Memory.lock(1, caller, owner, [
    Change { address: addresses[1], value: 1, read_stamp: none },
  ]) == :accepted
  expect commit(caller, edit reads, writes, edit plan) == :conflict

  release(owner, 0b010)
  expect all_unlocked_at(0, memory) and not Memory.has_locks(1)
}

test "changes are put in order of their stripes" (places: List<u32>) {
  before = places.map(address => Change { address, value: 0, read_stamp: none })
  var changes = copy before
  sort_by_stripe(edit changes)
  expect changes == before.sorted_by(change => stripe_of(change.address))
}

test "the lowest stripe is published first and released last, as `settle` assumes" {
  owner = tasks.Notify.new()
  publish(owner, 0b1101)
  release(owner, 0b1101)
  expect Memory.publish.calls.map(call => call.args._stripe) == [0, 2, 3]
  expect Memory.release.calls.map(call => call.args._stripe) == [3, 2, 0]
}
