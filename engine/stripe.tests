test "a stripe forgets its sleepers once they're woken or have left" {
  memory = tasks.Notify.new()
  var stripe = new(memory)
  stripe.fill(0, 0, [0, 0])
  (first, second) = (Read { address: 0, stamp: 0 }, Read { address: 1, stamp: 0 })
  (ann, bo) = (tasks.Notify.new(), tasks.Notify.new())
  stripe.watch(0, ann, [first, second, first])
  stripe.watch(0, bo, [second])

  caller = Caller { memory, has_turn: false }
  expect stripe.commit(0, caller, [], [Write { address: 0, value: 1 }]).0 == :accepted
  expect stripe.alarms.keys() == [1]

  stripe.unwatch(0, ann, [first, second, first])
  expect stripe.alarms[1].keys() == [bo]
  stripe.unwatch(0, bo, [second])
  expect stripe.alarms.is_empty()
}

test "to a sleeper, a locked cell changes only when it's published" {
  memory = tasks.Notify.new()
  var stripe = new(memory)
  stripe.fill(0, 0, [0])
  (owner, reads) = (tasks.Notify.new(), [Read { address: 0, stamp: 0 }])
  write = Write { address: 0, value: 1 }
  expect stripe.lock(0, Caller { memory, has_turn: false }, owner, [], [write]) == :accepted
  expect not stripe.has_any_changed(0, reads)

  _ = stripe.publish(0, owner)
  expect stripe.has_any_changed(0, reads)
}
