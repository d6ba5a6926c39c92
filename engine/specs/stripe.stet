// What the claims of a `Stripe` mean.

part of stripe

// Returns the state of a cell, if it's one of this stripe's. The steps never call this. Their
// claims say what happens at every address, so they'd be false if two addresses shared a place.
spec fn Stripe.cell(self, address: Address) -> Slot {
  (group, offset) = (group_of(address), offset_of(address))
  if is_in_record(address) { return @records.cell(address) }
  if group < @groups.size and offset < @groups[group].size { @groups[group][offset] } else { blank }
}

// Returns what a reader finds at an address, which is a cell or the stripe's count.
spec fn Stripe.shown(self, address: Address) -> Slot { @shown_to(none, address) }

spec fn Stripe.shown_to(self, owner: Owner?, address: Address) -> Slot {
  if not is_count(address) { return @cell(address) }
  stamp = first_count_stamp + @records.times_count_changed
  Slot {
    value: @records.alive_count,
    stamp: if @has_header_locked_by_other(owner) { stamp + lock_bit } else { stamp },
  }
}

spec fn Stripe.has_header_locked_by_other(self, owner: Owner?) -> Bool {
  any staged in @staged.items() { is_header(staged.address) and staged.owner != owner }
}

spec fn Stripe.has_sample(self, address: Address, sample: Sample) -> Bool {
  @shown(address) == Slot { value: sample.value, stamp: sample.stamp }
    and sample.version == @version
}

spec fn Stripe.should_accept(
  self,
  stripe: Int,
  caller: Caller,
  reads: [Read],
  writes: [Write],
) -> Bool {
  caller.memory == @memory
    and (@closer is none or caller.has_turn)
    and (every entry in reads {
      if stripe_of(entry.address) == stripe { @shown(entry.address).stamp == entry.stamp }
    })
    and (every write in writes {
      if stripe_of(write.address) == stripe { @shown(write.address).stamp < gone_stamp }
    })
}

spec fn Stripe.should_accept_update(self, caller: Caller, update: Update) -> Bool {
  @should_accept(stripe_of(update.address), caller, [update.read()], [update.write()])
}

internal spec fn Update.read(self) -> Read { Read { address: @address, stamp: @stamp } }

internal spec fn Update.write(self) -> Write { Write { address: @address, value: @value } }

internal spec fn has_distinct_cells(writes: [Write]) -> Bool {
  every j in 0..writes.size {
    every i in 0..j { writes[i].address != writes[j].address }
  }
}

// The cells that are written have their new values. The stripe's other cells are as they were, and
// so are those that are given the value that they had.
spec fn Stripe.has_made(self, earlier: Stripe, stripe: Int, writes: [Write]) -> Bool {
  (every address: Address {
    if stripe_of(address) == stripe
        and not (any write in writes {
          write.address == address and write.value != earlier.cell(address).value
        }) {
      @cell(address) == earlier.cell(address)
    }
  })
    and (every write in writes {
      if has_distinct_cells(writes) and stripe_of(write.address) == stripe {
        @cell(write.address).value == write.value
      }
    })
}

// Returns the cell as it was last published, whether or not it's locked.
spec fn Stripe.published(self, address: Address) -> Slot {
  Slot { value: @cell(address).value, stamp: @cell(address).stamp % lock_bit }
}

// This is all that readers and sleepers rely on about a cell, from a time when its stripe was at
// `version`.
internal spec fn Slot.follows(self, earlier: Slot, version: Int) -> Bool {
  self == earlier or @stamp > max(earlier.stamp, version)
}

spec fn Stripe.follows(self, earlier: Stripe) -> Bool {
  @version >= earlier.version and every address: Address {
    @published(address).follows(earlier.published(address), earlier.version)
  }
}

spec fn Stripe.is_gone(self, address: Address) -> Bool {
  is_in_record(address) and @records.is_gone(address)
}

// The only cells to have changed are those of dead records, which were unlocked and are now gone.
spec fn Stripe.has_only_removed_dead(self, earlier: Stripe) -> Bool {
  @version >= earlier.version and every address: Address {
    if @is_gone(address) and not earlier.is_gone(address) {
      not earlier.records.is_alive(address)
        and earlier.cell(address).stamp < lock_bit
        and @version > earlier.version
    } else {
      @cell(address) == earlier.cell(address)
        and @is_gone(address) == earlier.is_gone(address)
        and (not is_in_record(address)
          or @records.is_alive(address) == earlier.records.is_alive(address))
    }
  }
}

// A change can get the number after the version, but no higher one.
spec fn Stripe.has_no_stamp_ahead(self) -> Bool {
  every address: Address {
    @published(address).stamp <= @version + 1 or @is_gone(address)
  }
}

// This holds between a step's stores, until `end_stores` moves the version.
spec fn Stripe.is_storing(self, earlier: Stripe, is_busy: Bool) -> Bool {
  @version == earlier.version
    and @records.count_follows(earlier.records)
    and if earlier.has_no_stamp_ahead() {
      @follows(earlier) and every address: Address {
        @published(address).stamp <= @version + 1 + Int(is_busy) or @is_gone(address)
      }
    }
}

// The locked cells are the staged ones, and each has one owner.
spec fn Stripe.knows_its_locks(self, stripe: Int) -> Bool {
  all = @staged.items()
  (every staged in all {
    stripe_of(staged.address) == stripe and @cell(staged.address).stamp >= lock_bit
  })
    and (every address: Address {
      if stripe_of(address) == stripe and @cell(address).stamp >= lock_bit {
        any staged in all { staged.address == address }
      }
    })
    and (every j in 0..all.size {
      every i in 0..j { all[i].address != all[j].address }
    })
}

// The same cells are locked, by the same owners and for the same values.
spec fn Stripe.has_same_locks(self, earlier: Stripe) -> Bool {
  @staged.items() == earlier.staged.items() and every address: Address {
    (@cell(address).stamp >= lock_bit) == (earlier.cell(address).stamp >= lock_bit)
  }
}

// The cells to be written are locked for `owner`, with their new values ready. No other is.
spec fn Stripe.has_locked(
  self,
  earlier: Stripe,
  stripe: Int,
  owner: Owner,
  writes: [Write],
) -> Bool {
  @staged.items()
      == earlier.staged.items()
        + writes
          .filter(write => stripe_of(write.address) == stripe)
          .map(write => Staged { owner, address: write.address, value: write.value })
    and (every write in writes {
      if stripe_of(write.address) == stripe { @cell(write.address).stamp >= lock_bit }
    })
    and if earlier.knows_its_locks(stripe) { @knows_its_locks(stripe) }
}

// The owner's cells are unlocked. The other owners keep their locks, and no other cell is touched.
spec fn Stripe.has_unlocked(
  self,
  earlier: Stripe,
  stripe: Int,
  owner: Owner,
  should_store: Bool,
) -> Bool {
  before = earlier.staged.items()
  if earlier.knows_its_locks(stripe) {
    @knows_its_locks(stripe)
      and (every staged in @staged.items() { staged.owner != owner and before.has(staged) })
      and (every staged in before {
        if staged.owner == owner {
          @has_settled(earlier, staged, should_store)
        } else {
          @staged.items().has(staged)
        }
      })
      and (every address: Address {
        if stripe_of(address) == stripe
            and not (any staged in before { staged.owner == owner and staged.address == address }) {
          @cell(address) == earlier.cell(address)
        }
      })
  }
}

// The same, partway through, for the locks that were staged from `position` on.
spec fn Stripe.has_unlocked_from(
  self,
  earlier: Stripe,
  position: Int,
  stripe: Int,
  owner: Owner,
  should_store: Bool,
) -> Bool {
  before = earlier.staged.items()
  @knows_its_locks(stripe)
    and (every i, staged in before {
      if i >= position and staged.owner == owner {
        @has_settled(earlier, staged, should_store)
      } else {
        @staged.items().has(staged)
      }
    })
    and (every address: Address {
      if stripe_of(address) == stripe
          and not (any i, staged in before {
            i >= position and staged.owner == owner and staged.address == address
          }) {
        @cell(address) == earlier.cell(address)
      }
    })
}

// The cell is unlocked, and has its staged value or is as it was before it was locked.
spec fn Stripe.has_settled(self, earlier: Stripe, staged: Staged, should_store: Bool) -> Bool {
  (was, now) = (earlier.published(staged.address), @cell(staged.address))
  if should_store and staged.value != was.value {
    now.value == staged.value and now.stamp < lock_bit
  } else {
    now == was
  }
}

spec fn Stripe.is_watched(self, address: Address, alarm: tasks.Notify) -> Bool {
  @alarms.has(address, alarm)
}

spec fn Stripe.keeps_or_wakes(self, earlier: Stripe) -> Bool {
  every address: Address {
    every alarm: tasks.Notify {
      if earlier.is_watched(address, alarm) { @is_watched(address, alarm) or is_woken(alarm) }
    }
  }
}

// Every sleeper on a cell or a count that has changed was woken.
spec fn Stripe.has_woken(self, earlier: Stripe, stripe: Int) -> Bool {
  every address: Address {
    every alarm: tasks.Notify {
      if stripe_of(address) == stripe
          and earlier.is_watched(address, alarm)
          and (@published(address) != earlier.published(address)
            or (is_count(address)
              and @records.times_count_changed != earlier.records.times_count_changed)) {
        is_woken(alarm)
      }
    }
  }
}
