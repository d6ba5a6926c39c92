import tasks
import ../stm
import ./cells
import ./layout { max_group_size }
import ./recovery
import ./stripe { is_locked }

with Memory = stm.new_memory()

// These are the first cells in a memory's first three stripes.
const addresses: List<Size> = [0, max_group_size, 2 * max_group_size]

// Does what a commit of 1 to each of the addresses would, as far as the first `count` locks.
fn lock_first(count: Size, memory: tasks.Notify, owner: Owner) {
  caller = Caller { memory, has_turn: false }
  writes = addresses.map(address => Write { address, value: 1 })
  for stripe in 0..count {
    expect Memory.lock(stripe, caller, owner, [], writes) == :accepted
  }
}

fn all_unlocked_at(value: Int, memory: tasks.Notify) -> Bool {
  addresses.all(address => {
    sample = Memory.sample(stripe_of(address), memory, address) else return false
    sample.value == value and not is_locked(sample.stamp)
  })
}

test "a commit that's stopped while it locks or releases is undone" {
  (memory, _) = cells.reserve(12, 2)
  (locked, kept) = (each(0, 1, 2, 3), each(0, 1, 2, 3))
  tasks.isolated(() => {
    owner = Owner.new(0)
    lock_first(locked, memory, owner)
    for stripe in reverse kept..3 { Memory.release(stripe, owner) }
  })

  for stripe in reverse 0..3 { recovery.settle_in(stripe) }
  expect all_unlocked_at(0, memory)
}

test "a commit that's stopped while it publishes is finished" {
  (memory, _) = cells.reserve(12, 2)
  published = each(1, 2, 3)
  tasks.isolated(() => {
    owner = Owner.new(0)
    lock_first(3, memory, owner)
    for stripe in 0..published { _ = Memory.publish(stripe, owner) }
  })

  for stripe in reverse 0..3 { recovery.settle_in(stripe) }
  expect all_unlocked_at(1, memory)
}

test "another commit can't write a locked cell, or rely on one, and keeps no locks" {
  (memory, _) = cells.reserve(1000, 8)
  var writes = WriteLog.new(), reads = ReadLog.new()
  for offset in 0..each(0, max_small_log) { writes.put(addresses[2] + offset, 2) }
  writes.put(each(0, addresses[1] + 1), 2)
  if each(true, false) {
    writes.put(addresses[1], 2)
  } else {
    expect reads.read(memory, addresses[1]) == 0
  }

  owner = Owner.new(1)
  caller = Caller { memory, has_turn: false }
  expect Memory.lock(1, caller, owner, [], [Write { address: addresses[1], value: 1 }]) == :accepted
  expect commit(caller, edit reads, writes) == :conflict

  Memory.release(1, owner)
  expect all_unlocked_at(0, memory) and not [0, 1, 2].any(stripe => Memory.has_locks(stripe))
}

test "a transfer between two stripes commits in four steps" {
  (memory, _) = cells.reserve(12, 2)
  var writes = WriteLog.new(), reads = ReadLog.new()
  for address in addresses[..2] {
    writes.put(address, (reads.read(memory, address) else -1) + 1)
  }

  expect commit(Caller { memory, has_turn: false }, edit reads, writes) == :accepted
  expect Memory.lock_update.calls.size == 2 and Memory.publish.calls.size == 2
  expect Memory.commit_update never called
  expect Memory.are_current never called
}
