// What the claims of a commit mean. They're about the steps that it takes, and the stripe's claims
// say what each of those does.

part of commit

spec fn has_lock_for(write: Write) -> Bool {
  (any Memory.lock(stripe, _, _, _, given) returned :accepted {
    stripe == stripe_of(write.address) and given.has(write)
  })
    or any Memory.lock_update(stripe, _, _, update) returned :accepted {
      stripe == stripe_of(write.address) and update.write() == write
    }
}

spec fn has_stored(write: Write) -> Bool {
  (any Memory.commit(stripe, _, _, given) returned (:accepted, _) {
    stripe == stripe_of(write.address) and given.has(write)
  })
    or any Memory.commit_update(stripe, _, update) returned (:accepted, _) {
      stripe == stripe_of(write.address) and update.write() == write
    }
}

spec fn has_stored_nothing() -> Bool {
  (every Memory.commit returned reply { reply.0 != :accepted })
    and (every Memory.commit_update returned reply { reply.0 != :accepted })
    and not Memory.publish called
}

spec fn has_all_or_none(answer: Answer, writes: [Write]) -> Bool {
  if answer == :accepted {
    (every write in writes { has_lock_for(write) or has_stored(write) })
      and not Memory.release called
  } else {
    has_stored_nothing()
  }
}

// The read was found to hold at the moment that decided the commit. That's the step that stores
// without locking, if there is one, and otherwise the last lock.
spec fn has_checked(entry: Read, writes: [Write]) -> Bool {
  is_written = any write in writes { write.address == entry.address }
  has_checked_in_commit(entry)
    or (is_written and has_checked_in_lock(entry))
    or (not Memory.commit called
      and not Memory.commit_update called
      and (has_checked_in_last_lock(entry)
        or has_checked_alone(entry)
        or (is_written
          and entry.stamp < lock_bit
          and has_checked_alone(Read { ..entry, stamp: entry.stamp + lock_bit }))))
}

spec fn has_checked_in_commit(entry: Read) -> Bool {
  (any Memory.commit(stripe, _, given, _) returned (:accepted, _) {
    stripe == stripe_of(entry.address) and given.has(entry)
  })
    or any Memory.commit_update(stripe, _, update) returned (:accepted, _) {
      stripe == stripe_of(entry.address) and update.read() == entry
    }
}

spec fn has_checked_in_lock(entry: Read) -> Bool {
  (any Memory.lock(stripe, _, _, given, _) returned :accepted {
    stripe == stripe_of(entry.address) and given.has(entry)
  })
    or any Memory.lock_update(stripe, _, _, update) returned :accepted {
      stripe == stripe_of(entry.address) and update.read() == entry
    }
}

spec fn has_checked_in_last_lock(entry: Read) -> Bool {
  last Memory.lock(number, _, _, given, _) returned :accepted
    and number == stripe_of(entry.address)
    and given.has(entry)
}

spec fn has_checked_alone(entry: Read) -> Bool {
  any Memory.are_current(stripe, given, _) returned true {
    stripe == stripe_of(entry.address) and given.has(entry)
  }
}

spec fn are_all_in(stripe: Int, writes: [Write]) -> Bool {
  every write in writes { stripe_of(write.address) == stripe }
}

spec fn has_unlocked(stripe: Int, owner: Owner) -> Bool {
  Memory.publish(stripe, owner) called or Memory.release(stripe, owner) called
}

// The locks that were given so far are the owner's, in those stripes.
spec fn has_locks_only_in(stripes: [Int], only_owner: Owner) -> Bool {
  every Memory.lock(stripe, _, owner, _, _) returned answer {
    answer != :accepted or (owner == only_owner and stripes.has(stripe))
  }
}

spec fn has_locked_at_home(owner: Owner) -> Bool {
  Memory.lock(owner.home, _, owner, _, _) returned :accepted
    or Memory.lock_update(owner.home, _, owner, _) returned :accepted
}

// The home stripe is the first to be locked in and published in, and the last to be released in.
spec fn may_lock(stripe: Int, owner: Owner) -> Bool {
  (stripe == owner.home or has_locked_at_home(owner))
    and not Memory.publish called
    and not Memory.release called
}

spec fn may_publish(stripe: Int, owner: Owner) -> Bool {
  (stripe == owner.home or Memory.publish(owner.home, owner) called) and not Memory.release called
}

spec fn may_release(stripe: Int, owner: Owner) -> Bool {
  (stripe != owner.home or has_released_all_but_home()) and not Memory.publish called
}

spec fn has_released_all_but_home() -> Bool {
  (every Memory.lock(stripe, _, owner, _, _) returned answer {
    answer != :accepted or stripe == owner.home or Memory.release(stripe, owner) called
  })
    and every Memory.lock_update(stripe, _, owner, _) returned answer {
      answer != :accepted or stripe == owner.home or Memory.release(stripe, owner) called
    }
}

spec fn has_seen_version(stripe: Int, version: Int) -> Bool {
  (any Memory.commit(asked, _, _, _) returned reply { asked == stripe and reply.1 == version })
    or (any Memory.commit_update(asked, _, _) returned reply {
      asked == stripe and reply.1 == version
    })
    or (any Memory.publish(asked, _) returned reply { asked == stripe and reply == version })
    or any Memory.advance(asked) returned reply { asked == stripe and reply == version }
}
