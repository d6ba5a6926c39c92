test "a stripe forgets its sleepers once they're woken or have left" {
  memory = tasks.Notify.new()
  var stripe = new(memory)
  stripe.fill(0, 0, [0, 0])
  (first, second) = (Read { address: 0, stamp: 0 }, Read { address: 1, stamp: 0 })
  (ann, bo) = (tasks.Notify.new(), tasks.Notify.new())
  stripe.watch(0, ann, [first, second, first])
  stripe.watch(0, bo, [second])

  caller = Caller { memory, has_turn: false }
  expect stripe.commit(0, caller, [], [Write { address: 0, value: 1 }]).0 == :accepted
  expect stripe.alarms.on(0) is none and not stripe.has_sleeper(0, ann)

  stripe.unwatch(0, ann)
  expect stripe.alarms.on(1) == Set.of([bo])
  stripe.unwatch(0, bo)
  expect stripe.alarms.is_empty() and not stripe.has_sleeper(0, bo)
}

test "to a sleeper, a locked cell changes only when it's published" {
  memory = tasks.Notify.new()
  var stripe = new(memory)
  stripe.fill(0, 0, [0])
  (owner, reads) = (Owner.new(0), [Read { address: 0, stamp: 0 }])
  write = Write { address: 0, value: 1 }
  expect stripe.lock(0, Caller { memory, has_turn: false }, owner, [], [write]) == :accepted
  expect not stripe.has_any_changed(0, reads)

  _ = stripe.publish(0, owner)
  expect stripe.has_any_changed(0, reads)
}

type Offset = Int where 0 <= it < 4
type Step = commit(Set<Offset>) | lock_and_publish(Set<Offset>) | advance

test "each change gets a stamp above its cell's last one and every earlier version" (
  steps: List<Step>,
) {
  memory = tasks.Notify.new()
  caller = Caller { memory, has_turn: false }
  var stripe = new(memory)
  for number, step in steps {
    (version, before) = (stripe.version, List.filled_by(4, address => stripe.slot(address)))
    offsets = match step {
      :commit(offsets) | :lock_and_publish(offsets) => offsets.keys()
      :advance => List<Offset>()
    }

    writes = offsets.map(address => Write { address, value: number + 1 })
    match step {
      :commit(_) => expect stripe.commit(0, caller, [], writes).0 == :accepted
      :lock_and_publish(_) => {
        owner = Owner.new(0)
        expect stripe.lock(0, caller, owner, [], writes) == :accepted
        _ = stripe.publish(0, owner)
      }
      :advance => {
        covered = stripe.advance(0)
        expect before.all(slot => slot.stamp <= covered)
      }
    }

    expect stripe.version >= version
    for offset in offsets {
      expect stripe.slot(offset).stamp > max(version, before[offset].stamp)
    }
  }
}

test "the short steps for one update do what the general ones do" (value: Int) {
  set_time_limit(120s)
  memory = tasks.Notify.new()
  caller = Caller { memory: each(memory, tasks.Notify.new()), has_turn: each(false, true) }
  var general = new(memory)
  general.fill(0, 0, [0, 7])
  address = each(0, 1, 100)
  rival = [Write { address, value: 5 }]
  match each(0..4) {
    0 => _ = general.commit(0, Caller { memory, has_turn: false }, [], rival)
    1 => _ = general.lock(0, Caller { memory, has_turn: false }, Owner.new(0), [], rival)
    2 => _ = general.close(0, Closer.new())
    else => {}
  }

  var short = copy general
  stamp = each(0, 2)
  (reads, writes) = ([Read { address, stamp }], [Write { address, value }])
  update = Update { address, stamp, value }
  if each(false, true) {
    expect short.commit_update(0, caller, update) == general.commit(0, caller, reads, writes)
  } else {
    owner = Owner.new(0)
    expect short.lock_update(0, caller, owner, update)
      == general.lock(0, caller, owner, reads, writes)
    expect short.groups == general.groups
    _ = short.publish(0, owner)
    general.unlock(owner, should_store: true)
  }

  expect short.groups == general.groups and short.version == general.version
  expect short.staged.items() == general.staged.items()
}

test "a stripe keeps nothing of a commit once its cells are unlocked" {
  memory = tasks.Notify.new()
  caller = Caller { memory, has_turn: false }
  var stripe = new(memory)
  owners = [Owner.new(0), Owner.new(0)]
  for address, owner in owners {
    stripe.watch(0, tasks.Notify.new(), [Read { address, stamp: 0 }])
    expect stripe.lock(0, caller, owner, [], [Write { address, value: 1 }]) == :accepted
  }

  for done, owner in owners {
    expect stripe.alarms.end_wakes.map(entry => entry.0) == owners[done..]
    if each(false, true) { _ = stripe.publish(0, owner) } else { stripe.release(0, owner) }
  }

  expect stripe.staged.size == 0 and stripe.alarms.end_wakes.is_empty()
}

test "a record is removed only if it's dead and unlocked, and then can't be written" {
  memory = tasks.Notify.new()
  caller = Caller { memory, has_turn: false }
  var stripe = new(memory)
  header = stripe.records.add(0, 2)
  expect stripe.commit(0, caller, [], [Write { address: header, value: 2 }]).0 == :accepted
  expect stripe.remove_if_dead(header) and stripe.slot(header).value == 2

  (owner, writes) = (Owner.new(0), [Write { address: header + 2, value: 7 }])
  expect stripe.lock(0, caller, owner, [], writes) == :accepted
  expect stripe.commit(0, caller, [], [Write { address: header, value: 0 }]).0 == :accepted
  expect not stripe.remove_if_dead(header)

  _ = stripe.publish(0, owner)
  expect stripe.remove_if_dead(header) and stripe.slot(header + 2) == gone
  expect stripe.commit(0, caller, [], writes).0 == :conflict
  expect stripe.records.add(0, 2) > header + 2
}

fn Stripe.count(self) -> Slot { @slot(layout.count_address(0)) }

test "the count follows the headers, and is locked until the last of them is unlocked" {
  memory = tasks.Notify.new()
  caller = Caller { memory, has_turn: false }
  var stripe = new(memory)
  headers = List.filled_by(3, _ => stripe.records.add(0, 1))
  (owners, start) = ([Owner.new(0), Owner.new(0)], stripe.count())
  expect stripe.lock(0, caller, Owner.new(0), [], [Write { address: headers[0] + 1, value: 1 }])
    == :accepted
  expect start.value == 0 and not is_locked(start.stamp) and stripe.count() == start

  for i, owner in owners {
    expect stripe.lock(0, caller, owner, [], [Write { address: headers[i], value: 1 }]) == :accepted
  }

  expect stripe.commit(0, caller, [], [Write { address: headers[2], value: 1 }]).0 == :accepted
  _ = stripe.publish(0, owners[0])
  expect is_locked(stripe.count().stamp)
  stripe.release(0, owners[1])
  expect stripe.count().value == 2 and not is_locked(stripe.count().stamp)

  // It gets a new stamp even if it goes back to an old value.
  frees = headers.map(address => Write { address, value: 0 })
  expect stripe.commit(0, caller, [], frees).0 == :accepted
  expect stripe.count().value == 0 and stripe.count().stamp > start.stamp
}

test "no commit can write to the count" {
  memory = tasks.Notify.new()
  var stripe = new(memory)
  write = Write { address: layout.count_address(0), value: 1 }
  expect stripe.commit(0, Caller { memory, has_turn: false }, [], [write]).0 == :conflict
}

test "a commit's read of the count is spoiled by others' headers, but not by its own" {
  memory = tasks.Notify.new()
  caller = Caller { memory, has_turn: false }
  var stripe = new(memory)
  makes = List.filled_by(2, _ => [Write { address: stripe.records.add(0, 1), value: 1 }])
  (owner, rival) = (Owner.new(0), Owner.new(0))
  reads = [Read { address: layout.count_address(0), stamp: stripe.count().stamp }]
  expect stripe.lock(0, caller, owner, reads, makes[0]) == :accepted
  expect stripe.are_current(0, reads, owner) and not stripe.are_current(0, reads, none)

  expect stripe.lock(0, caller, rival, [], makes[1]) == :accepted
  expect not stripe.are_current(0, reads, owner)
  is_published = each(false, true)
  if is_published { _ = stripe.publish(0, rival) } else { stripe.release(0, rival) }
  expect stripe.are_current(0, reads, owner) == not is_published
}
