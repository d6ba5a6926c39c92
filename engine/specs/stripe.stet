// What the claims of a `Stripe` mean.

part of stripe

// Returns the state of a cell, if it's one of this stripe's. The steps never call this. Their
// claims say what happens at every address, so they'd be false if two addresses shared a place.
spec fn Stripe.cell(self, address: Address) -> Slot {
  (group, offset) = (group_of(address), offset_of(address))
  if group < @groups.size and offset < @groups[group].size { @groups[group][offset] } else { blank }
}

spec fn Stripe.has_sample(self, address: Address, sample: Sample) -> Bool {
  @cell(address) == Slot { value: sample.value, stamp: sample.stamp } and sample.version == @version
}

spec fn Stripe.should_accept(
  self,
  stripe: Int,
  caller: Caller,
  reads: [Read],
  writes: [Write],
) -> Bool {
  caller.memory == @memory
    and (@closer is none or caller.has_turn)
    and (every entry in reads {
      if stripe_of(entry.address) == stripe { @cell(entry.address).stamp == entry.stamp }
    })
    and (every write in writes {
      if stripe_of(write.address) == stripe { @cell(write.address).stamp < lock_bit }
    })
}

spec fn Stripe.should_accept_update(self, caller: Caller, update: Update) -> Bool {
  @should_accept(
    stripe_of(update.address),
    caller,
    [Read { address: update.address, stamp: update.stamp }],
    [update.write()],
  )
}

spec fn Update.write(self) -> Write { Write { address: @address, value: @value } }

internal spec fn has_distinct_cells(writes: [Write]) -> Bool {
  every j in 0..writes.size {
    every i in 0..j { writes[i].address != writes[j].address }
  }
}

// The cells that are written have their new values. The stripe's other cells are as they were, and
// so are those that are given the value that they had.
spec fn Stripe.has_made(self, earlier: Stripe, stripe: Int, writes: [Write]) -> Bool {
  (every address: Address {
    if stripe_of(address) == stripe
        and not (any write in writes {
          write.address == address and write.value != earlier.cell(address).value
        }) {
      @cell(address) == earlier.cell(address)
    }
  })
    and (every write in writes {
      if has_distinct_cells(writes) and stripe_of(write.address) == stripe {
        @cell(write.address).value == write.value
      }
    })
}

// Returns the cell as it was last published, whether or not it's locked.
spec fn Stripe.published(self, address: Address) -> Slot {
  Slot { value: @cell(address).value, stamp: @cell(address).stamp % lock_bit }
}

// This is all that readers and sleepers rely on about a cell, from a time when its stripe was at
// `version`.
internal spec fn Slot.follows(self, earlier: Slot, version: Int) -> Bool {
  self == earlier or @stamp > max(earlier.stamp, version)
}

spec fn Stripe.follows(self, earlier: Stripe) -> Bool {
  @version >= earlier.version and every address: Address {
    @published(address).follows(earlier.published(address), earlier.version)
  }
}

// A change can get the number after the version, but no higher one.
spec fn Stripe.has_no_stamp_ahead(self) -> Bool {
  every address: Address { @published(address).stamp <= @version + 1 }
}

// This holds between a step's stores, until `end_stores` moves the version.
spec fn Stripe.is_storing(self, earlier: Stripe, is_busy: Bool) -> Bool {
  @version == earlier.version
    and if earlier.has_no_stamp_ahead() {
      @follows(earlier)
        and every address: Address { @published(address).stamp <= @version + 1 + Int(is_busy) }
    }
}
