// Takes a reader's steps in the stripes, and notes for proofs what each one showed. The notes cost
// nothing as the program runs.
//
// A proof can't see what other cores do between two steps. So it's given a timeline, which may hold
// any states at all, and each step moves on to the next one. The timeline stays true for as long as
// its states follow each other as a stripe's do, and agree with what the steps return. Whatever is
// proved of every true timeline is then proved of the one that really happened.
//
// This file is what the proof of the snapshot rule assumes, so keep it this plain. Each assumption
// repeats a claim in stripe.stet, except for those about `committed`.

import tasks
import ../stm { Memory }
import ./layout { Address, Row, StripeNumber, stripe_of }
import ./stripe { Batch, Read, Sample, Slot, blank, gone_stamp, lock_bit }

// The whole memory at one moment. A cell that's made later counts as having had its first value all
// along. A stripe's count of records is a cell here too, which is locked while any header there is.
pub spec data State {
  versions: SpecMap<Int, Size> = SpecMap<Int, Size>(),

  // What the stripes hold, without the lock bits.
  published: SpecMap<Int, Slot> = SpecMap<Int, Slot>(),

  // What they will hold once the commits that are decided have published. A commit locks its cells
  // before it's decided, so this only differs for a cell that's locked.
  committed: SpecMap<Int, Slot> = SpecMap<Int, Slot>(),
}

pub spec fn State.version(self, stripe: Int) -> Int { @versions.get(stripe) else 0 }

pub spec fn State.cell(self, address: Int) -> Slot { @published.get(address) else blank }

pub spec fn State.committed_cell(self, address: Int) -> Slot { @committed.get(address) else blank }

pub spec fn State.is_settled(self, address: Int) -> Bool {
  @cell(address) == @committed_cell(address)
}

pub spec fn State.follows(self, earlier: State) -> Bool {
  (every stripe: Int { @version(stripe) >= earlier.version(stripe) }) and every address: Address {
    version = earlier.version(stripe_of(address))
    @cell(address).follows(earlier.cell(address), version)
      and @committed_cell(address).follows(earlier.committed_cell(address), version)
      and (@version(stripe_of(address)) > version or not @has_removed(address, earlier))
  }
}

spec fn State.has_removed(self, address: Address, earlier: State) -> Bool {
  @cell(address).stamp == gone_stamp
    and not (earlier.cell(address) == @cell(address)
      and earlier.committed_cell(address) == @committed_cell(address))
}

pub spec fn State.shows_stamp(self, address: Int, stamp: Int) -> Bool {
  @cell(address).stamp == stamp % lock_bit and (stamp >= lock_bit or @is_settled(address))
}

pub spec fn State.shows(self, address: Int, slot: Slot) -> Bool {
  @shows_stamp(address, slot.stamp) and @cell(address).value == slot.value
}

pub spec fn State.shows_sample(self, address: Address, sample: Sample) -> Bool {
  @shows(address, Slot { value: sample.value, stamp: sample.stamp })
    and @version(stripe_of(address)) == sample.version
}

pub spec data Timeline {
  snapshot: State = State {},
  present: State = State {},
  future: List<State> = [],
  is_true: Bool = true,
}

// Moves on to the next state, in which a step has found `fact` to hold.
spec fn Timeline.after_step(self, fact: Bool) -> Timeline {
  Timeline {
    ..self,
    present: @next(),
    future: @future[min(1, @future.size)..],
    is_true: @is_true and @next().follows(@present) and fact,
  }
}

spec fn Timeline.next(self) -> State { @future.first() else @present }

pub type Witness { pub readonly timeline: ProofOnly<Timeline> = proof_only(Timeline {}) }

// Time has passed since `earlier`, if anything.
pub spec fn Witness.is_after(self, earlier: Witness) -> Bool {
  identical(@timeline.snapshot, earlier.timeline.snapshot)
    and if @timeline.is_true {
      earlier.timeline.is_true and @timeline.present.follows(earlier.timeline.present)
    }
}

pub inline fn Witness.new() -> Witness { Witness {} }

// Takes the moment of the last step for the snapshot.
pub inline fn Witness.move_snapshot(edit self) {
  @timeline = proof_only(Timeline { ..@timeline, snapshot: @timeline.present })
}

// An `if` in the caller would leave a branch in the built code.
pub inline fn Witness.move_snapshot_if(edit self, is_due: ProofOnly<Bool>) {
  @timeline = proof_only(
    if is_due { Timeline { ..@timeline, snapshot: @timeline.present } } else { @timeline }
  )
}

// The compiler inlines this by itself. If that's forced, it inlines `Tx.read`'s slow path too, and
// every read pays for it.
pub fn Witness.sample(edit self, memory: tasks.Notify, address: Address) -> Sample {
  sample =
    Memory.sample(stripe_of(address), memory, address) else panic("the cell is from another memory")
  @timeline = proof_only(@timeline.after_step(@timeline.next().shows_sample(address, sample)))
  sample
}

pub inline fn Witness.sample_ahead(
  edit self,
  memory: tasks.Notify,
  address: Address,
  linked: Row?,
  edit ahead: [Slot],
) -> Batch {
  batch = Memory.sample_ahead(stripe_of(address), memory, address, linked, edit ahead)
    else panic("the cell is from another memory")

  spec now = @timeline.next()
  @timeline = proof_only(
    @timeline.after_step(
      now.shows_sample(address, batch.sample)
        and batch.sample.stamp <= batch.newest
        and batch.size <= ahead.size
        and every other: Address {
          i = other - batch.first
          if 0 <= i < batch.size {
            stripe_of(other) == stripe_of(address)
              and now.shows(other, ahead[i])
              and ahead[i].stamp <= batch.newest
          }
        }
    )
  )

  batch
}

pub inline fn Witness.copy_stamps(edit self, first: Address, edit stamps: [Int]) {
  Memory.copy_stamps(stripe_of(first), first, edit stamps)
  @timeline = proof_only(
    @timeline.after_step(every address: Address {
      i = address - first
      if 0 <= i < stamps.size and stripe_of(address) == stripe_of(first) {
        stamps[i] >= 0 and @timeline.next().shows_stamp(address, stamps[i])
      }
    })
  )
}

pub inline fn Witness.are_current(edit self, stripe: StripeNumber, reads: [Read]) -> Bool {
  answer = Memory.are_current(stripe, reads, none)
  @timeline = proof_only(
    @timeline.after_step(
      not answer or every entry in reads {
        if stripe_of(entry.address) == stripe {
          @timeline.next().shows_stamp(entry.address, entry.stamp)
        }
      }
    )
  )

  answer
}

pub inline fn Witness.advance(edit self, stripe: StripeNumber) -> Size {
  version = Memory.advance(stripe)
  @note_version(stripe, version)
  version
}

// Notes a version that a step has returned.
pub inline fn Witness.note_version(edit self, stripe: StripeNumber, version: Size) {
  @timeline = proof_only(@timeline.after_step(version <= @timeline.next().version(stripe)))
}
