// Records a transaction's reads, and keeps them all true of one moment: its snapshot.
//
// There's no global clock for commits to compete over. Each stripe has its own version, and gives
// every change a stamp above it. The log remembers a version that it has seen of each stripe before
// the snapshot. A cell that's stamped with that version or an older one hasn't changed since, so it
// belongs to the snapshot. Any other cell moves the snapshot up to the present, which is allowed if
// nothing read so far has changed.

part specs/reads

import tasks
import ./layout {
  Address, Row, StripeNumber, all_stretches, count_address, is_count, max_address, stripe_count,
  stripe_of,
}
import ./patience
import ./recovery
import ./small_list { SmallList }
import ./stripe { Read, Sample, Slot, blank, gone_stamp, is_locked, lock_bit, without_lock }
import ./witness { State, Witness }

// A stamp can stay above its stripe's version for as long as nobody writes there. If that makes an
// attempt check this many reads, it advances the version, so that later ones needn't.
const few_reads = 2

// How many times to look again at a locked cell. A commit is over in a few looks, unless its thread
// has lost the processor or its task was stopped.
const max_looks = 32

// An attempt that has made this many reads and is going through neighboring cells is taken for a
// scan, and fetches up to `max_ahead` more with each step.
const many_reads = 8
const max_ahead = 15

// The neighboring cells that a scan read from one fetch. Stamps only rise, so the cells are all
// unchanged as long as their stamps have the same sum.
type Span { first: Address, size: Size = 0, stamp_sum: Int = 0 }

pub type ReadLog {
  log: SmallList<Read, many_reads>,

  // Most of a scan's reads are kept here in short, unless it has to commit writes or sleep.
  spans: List<Span> = [],

  // These cells were fetched along with another, and belong to the snapshot until it moves. They
  // don't count as read until the block asks for them.
  ahead: List<Slot> = [],
  ahead_first: Address = 0,
  ahead_size: Size = 0,

  // This has a version for each stripe, or is empty if they aren't worth remembering yet.
  known_versions: List<Size> = [],

  // What those were when this attempt first learned them all, if it has.
  first_versions: List<Size> = [],

  // The reads that this attempt has checked again since it last learned all the versions.
  check_count: Size = 0,

  // How often looking up a removed record has made this attempt check a long log.
  long_checks: Size = 0,

  // The headers that a turn found blank, which it only needs if it sleeps. They can't be in the
  // log, because a turn doesn't stop others from discarding those records.
  pub readonly awaited_headers: List<Read> = [],
  witness: Witness = Witness.new(),
}

pub inline fn ReadLog.new() -> ReadLog {
  // That's so on any timeline.
  claim every witness: Witness { ReadLog { ..result, witness }.has_snapshot() }

  ReadLog { log: SmallList.new(Read { address: 0, stamp: 0 }) }
}

pub fn ReadLog.remember_versions(edit self) {
  claim @is_after(old self)
  claim if (old self).has_snapshot() { @has_snapshot() }

  @known_versions.grow_to(stripe_count, 0)
}

pub inline fn ReadLog.size(self) -> Size { @log.size }

// These leave out some of a scan's reads, until `list_all` is called.
pub inline fn ReadLog.entries(self) -> [Read] { @log.items() }

// Returns the cell's value in the snapshot, or none if that's lost to a conflict.
pub inline fn ReadLog.read(edit self, memory: tasks.Notify, address: Address) -> Int? {
  claim @has_answered(old self, address, result)

  if @is_ahead(address) { return @take_ahead(address) }
  if @log.size < many_reads or not @is_scanning() { return @read_alone(memory, address) }
  value = try @read_ahead(memory, address, none, max_ahead)
  if @ahead_size > 0 { @spans.push(Span { first: @ahead_first }) }
  value
}

// Works as `read` does, and fetches up to `count` cells in the same step. They're those after the
// cell, or if there's a `linked` row, from the position in it that the cell holds.
pub fn ReadLog.read_ahead(
  edit self,
  memory: tasks.Notify,
  address: Address,
  linked: Row?,
  count: Size,
) -> Int? {
  claim @has_answered(old self, address, result)

  if @is_ahead(address) { return @take_ahead(address) }
  if @ahead.is_empty() { @ahead.grow_to(max_ahead, blank) }
  @ahead_size = 0
  batch = @witness.sample_ahead(memory, address, linked, edit @ahead[..min(count, max_ahead)])
  if not @is_in_snapshot(address, batch.newest) {
    if is_locked(batch.newest) or @has_checked_too_much() { return @read_alone(memory, address) }
    if not @move_snapshot(address, batch.sample.version) { return none }
  }

  @witness.move_snapshot_if(proof_only(@log.size == 0))
  (@ahead_first, @ahead_size) = (batch.first, batch.size)
  @record(address, batch.sample.stamp, batch.sample.value)
}

// Returns what a record's header holds in the snapshot, or none if that's lost to a conflict.
//
// A record that has died stays dead, so that needs no entry. Don't give it one: removing the record
// changes the header's stamp, which would look like a conflict.
pub fn ReadLog.read_header(
  edit self,
  memory: tasks.Notify,
  header: Address,
  has_turn: Bool,
) -> Int? {
  claim @is_after(old self)
  claim if @is_true() and (old self).has_snapshot() and result is some(size) {
    @keeps_reads_of(old self)
      and if size == 0 {
        has_turn or @lacks_record(header)
      } else {
        @has_added(old self, header, size)
      }
  }

  var sample = @witness.sample(memory, header)
  if has_turn and sample.value == 0 {
    if sample.stamp == 0 { @awaited_headers.push(Read { address: header, stamp: 0 }) }
    return 0
  }

  is_gone = sample.stamp == gone_stamp
  if not @is_in_snapshot(header, if is_gone { sample.version } else { sample.stamp }) {
    @long_checks += Int(is_gone and patience.is_long(@log.size))
    if patience.are_too_many_checks(@long_checks) { return none }
    sample = try @catch_up(memory, header, sample)
  } else {
    @witness.move_snapshot_if(proof_only(@log.size == 0))
  }

  prove if @is_true() and (old self).has_snapshot() {
    @keeps_reads_of(old self)
      and is_from(Read { address: header, stamp: sample.stamp }, @snapshot())
      and @snapshot().cell(header).value == sample.value
  }

  if sample.value == 0 and sample.stamp > 0 { return 0 }
  @record(header, sample.stamp, sample.value)
}

// Returns how many records are alive in the snapshot, or none if that's lost to a conflict.
//
// A count's stamp doesn't say when it changed, so the snapshot has to move. Reading all the counts
// before checking any lets it move just once.
pub fn ReadLog.read_counts(edit self, memory: tasks.Notify) -> Int? {
  claim @is_after(old self)
  claim if @is_true() and (old self).has_snapshot() and result is some(total) {
    @keeps_reads_of(old self) and @has_counted(total)
  }

  var counts = [Read { address: 0, stamp: 0 }; stripe_count], total = 0, version = 0
  spec var moments = List<State>()
  for stripe in 0..stripe_count {
    invariant @witness.is_after(old @witness) and moments.size == stripe
    invariant if @is_true() {
      are_counts_from(counts, moments, @present())
        and add_up_to(moments, total)
        and (stripe == 0 or version <= @present().version(stripe - 1))
    }

    address = count_address(stripe)
    sample = try @once_unlocked(memory, address, @witness.sample(memory, address))
    counts[stripe] = Read { address, stamp: sample.stamp }
    total += sample.value
    version = sample.version
    spec moments = moments + [@present()]
  }

  if not @move_snapshot(count_address(stripe_count - 1), version) { return none }
  if not are_counts_current(counts, edit @witness) { return none }
  prove if @is_true() and (old self).has_snapshot() {
    every stripe, moment in moments {
      is_from(counts[stripe], @snapshot())
        and @snapshot().committed_cell(count_address(stripe))
          == moment.committed_cell(count_address(stripe))
    }
  }

  spec earlier = @entries()
  for done, entry in counts {
    invariant @entries() == earlier + counts[..done]

    @log.push(entry)
  }

  total
}

// Gives every read its own entry. It returns false if it finds that a cell has changed, and the
// entries are then of no use.
pub inline fn ReadLog.list_all(edit self) -> Bool {
  claim @is_after(old self)
  claim if result and @is_true() and (old self).has_snapshot() { @has_listed(old self) }

  @spans.is_empty() or @list_spans()
}

// Forgets the reads. The versions stay, since they were seen before any later snapshot.
pub inline fn ReadLog.clear(edit self) {
  claim @is_after(old self) and @size() == 0
  claim if (old self).has_real_versions() { @has_snapshot() }

  @log.clear()
  @spans.clear()
  @ahead_size = 0
  @first_versions.clear()
  (@check_count, @long_checks) = (0, 0)
  @awaited_headers.clear()
}

// Counts the reads of cells that changed after the attempt began. It misses those that changed
// before the attempt first learned all the versions, which it does within a few moves.
pub fn ReadLog.fresh_count(self) -> Size {
  if @first_versions.is_empty() { return 0 }
  @entries().count(entry => {
    entry.stamp > @first_versions[stripe_of(entry.address)] and not is_count(entry.address)
  })
}

// Notes a version that the stripe has had. Call it only as the snapshot is moved, or once the
// attempt has made its last read.
pub inline fn ReadLog.learn(edit self, stripe: StripeNumber, version: Size) {
  claim @is_after(old self)

  @witness.note_version(stripe, version)
  if stripe < @known_versions.size { @known_versions[stripe] = version }
}

// Returns whether `read` would come down to `read_alone`, as it does in most small transactions.
pub inline fn ReadLog.is_simple(self) -> Bool { @ahead_size == 0 and @log.has_inline_room() }

pub inline fn ReadLog.read_alone(edit self, memory: tasks.Notify, address: Address) -> Int? {
  claim @has_answered(old self, address, result)

  sample = @witness.sample(memory, address)
  if not @is_in_snapshot(address, sample.stamp) { return @read_newer(memory, address, sample) }
  @witness.move_snapshot_if(proof_only(@log.size == 0))
  @record(address, sample.stamp, sample.value)
}

inline fn ReadLog.record(edit self, address: Address, stamp: Int, value: Int) -> Int {
  @log.push(Read { address, stamp })
  value
}

inline fn ReadLog.is_ahead(self, address: Address) -> Bool {
  (@ahead_first <= address) & (address < @ahead_first + @ahead_size)
}

inline fn ReadLog.take_ahead(edit self, address: Address) -> Int {
  proved require @is_ahead(address)
  claim @has_answered(old self, address, result)

  slot = @ahead[address - @ahead_first]
  if edit @spans.last() is some(span)
      and span.first == @ahead_first
      and span.first + span.size == address {
    span.size += 1
    span.stamp_sum += slot.stamp
    return slot.value
  }

  @record(address, slot.stamp, slot.value)
}

// Returns whether the last four reads were of neighboring cells.
inline fn ReadLog.is_scanning(self) -> Bool {
  last = @entries()[@log.size - 1].address
  if @spans.last() is some(span) and span.first == last + 1 and span.size >= 3 { return true }
  last == @entries()[@log.size - 4].address + 3
}

// A cell that's only locked hasn't changed yet, and may not.
fn ReadLog.list_spans(edit self) -> Bool {
  claim @is_after(old self)
  claim if result and @is_true() and (old self).has_snapshot() { @has_listed(old self) }

  var buffer = [0; max_ahead]
  spec spans = @spans
  for done, span in replace(edit @spans, []) {
    invariant @witness.is_after(old @witness) and @spans.size == 0
    invariant if @is_true() and (old self).has_snapshot() {
      (every entry in @entries() { is_from(entry, @snapshot()) }) and every address: Address {
        @has_read(address)
          == ((any entry in (old self).entries() { entry.address == address })
            or any earlier in spans[..done] { earlier.has(address) })
      }
    }

    edit stamps = buffer[..span.size]
    @witness.copy_stamps(span.first, edit stamps)
    for edit stamp in stamps { stamp = without_lock(stamp) }
    if stamps.sum() != span.stamp_sum { return false }
    proof if @is_true() and (old self).has_snapshot() {
      sum_of_stamps(@present(), span.first, stamps)
      sums_tell_changes(@snapshot(), @present(), span.first, span.size)
    }

    spec listed = @entries()
    for i, stamp in stamps {
      invariant @log.size == listed.size + i and @entries()[..listed.size] == listed
      invariant every j in 0..i {
        @entries()[listed.size + j].address == span.first + j
          and @entries()[listed.size + j].stamp == stamps[j]
      }

      @log.push(Read { address: span.first + i, stamp })
    }
  }

  true
}

// The first read sets the snapshot. A locked stamp is above every version.
inline fn ReadLog.is_in_snapshot(self, address: Address, stamp: Int) -> Bool {
  if @log.size == 0 { return not is_locked(stamp) }
  stamp <= (@known_versions.get(stripe_of(address)) else 0)
}

fn ReadLog.read_newer(edit self, memory: tasks.Notify, address: Address, first: Sample) -> Int? {
  claim @is_after(old self)
  claim if (old self).present().shows_sample(address, first) {
    @has_answered(old self, address, result)
  }

  sample = try @catch_up(memory, address, first)
  @record(address, sample.stamp, sample.value)
}

// The new snapshot is the moment of the last sample, which this returns. Versions have to be
// learned before that, and the earlier reads checked after it.
inline fn ReadLog.catch_up(
  edit self,
  memory: tasks.Notify,
  address: Address,
  first: Sample,
) -> Sample? {
  claim @is_after(old self)
  claim if result is some(sample)
      and @is_true()
      and (old self).has_snapshot()
      and (old self).present().shows_sample(address, first) {
    @keeps_reads_of(old self)
      and @has_versions_from(@snapshot())
      and @present().follows(@snapshot())
      and @snapshot().shows_sample(address, sample)
      and sample.stamp < lock_bit
  }

  var sample = first
  if @has_checked_too_much() {
    if patience.is_outrun(@fresh_count()) { return none }
    @learn_all_versions()
    sample = @witness.sample(memory, address)
  } else if @log.size >= few_reads and sample.stamp > sample.version {
    _ = @witness.advance(stripe_of(address))
    sample = @witness.sample(memory, address)
  }

  sample = try @once_unlocked(memory, address, sample)
  if not @move_snapshot(address, sample.version) { return none }
  sample
}

// Returns whether the reads so far still hold, after a sample that found the stripe at `version`.
inline fn ReadLog.move_snapshot(edit self, address: Address, version: Size) -> Bool {
  claim @is_after(old self)
    and identical(@snapshot(), (old self).present())
    and @ahead_size == 0
    and @log.size == old @log.size
  claim if result
      and @is_true()
      and (old self).can_move()
      and version <= @snapshot().version(stripe_of(address)) {
    @keeps_reads_of(old self)
      and @has_versions_from(@snapshot())
      and @present().follows(@snapshot())
  }

  @witness.move_snapshot()
  @learn(stripe_of(address), version)
  @ahead_size = 0
  @check_count += @log.size
  are_current(@log.items(), edit @witness) and are_spans_current(@spans, edit @witness)
}

fn are_current(reads: [Read], edit witness: Witness) -> Bool {
  claim witness.is_after(old witness)
  claim if result { has_confirmed(witness, old witness, reads) }

  all_stretches(
    reads,
    entry => entry.address,
    (stripe, stretch) => witness.are_current(stripe, stretch),
  )
}

// This is `are_current` for reads that are each in a different stripe, so it seeks no stretches.
inline fn are_counts_current(counts: [Read], edit witness: Witness) -> Bool {
  claim witness.is_after(old witness)
  claim if result { has_confirmed(witness, old witness, counts) }

  for i, entry in counts {
    if not witness.are_current(stripe_of(entry.address), counts[i..i + 1]) { return false }
  }

  true
}

inline fn are_spans_current(spans: [Span], edit witness: Witness) -> Bool {
  claim witness.is_after(old witness)
  claim if result {
    every span in spans { span.is_confirmed(witness, old witness) }
  }

  for done, span in spans {
    invariant witness.is_after(old witness)
    invariant every checked in spans[..done] { checked.is_confirmed(witness, old witness) }

    if not span.is_current(edit witness) { return false }
  }

  true
}

fn Span.is_current(self, edit witness: Witness) -> Bool {
  claim witness.is_after(old witness)
  claim if result { @is_confirmed(witness, old witness) }

  var buffer = [0; max_ahead]
  edit stamps = buffer[..@size]
  witness.copy_stamps(@first, edit stamps)
  spec (snapshot, present) = (witness.timeline.snapshot, witness.timeline.present)
  prove every before: State {
    if has_moved(witness, old witness, before)
        and @is_from(before)
        and (every stamp in stamps { stamp < lock_bit })
        and stamps.sum() == @stamp_sum {
      @is_from(snapshot) and every address: Address {
        if @has(address) { snapshot.cell(address) == before.cell(address) }
      }
    }
  } by {
    sum_of_stamps(present, @first, stamps)
    sums_tell_changes(before, snapshot, @first, @size)
    sums_tell_changes(snapshot, present, @first, @size)
  }

  not stamps.any(stamp => is_locked(stamp)) and stamps.sum() == @stamp_sum
}

// Each move of the snapshot checks every read. Once that has cost as much as a step in every
// stripe, it's cheaper to learn all their versions than to go on moving once for each.
fn ReadLog.has_checked_too_much(self) -> Bool { @check_count + @log.size >= stripe_count }

fn ReadLog.learn_all_versions(edit self) {
  claim @is_after(old self) and @witness.is_after(old @witness)

  @remember_versions()
  for stripe in 0..stripe_count { @known_versions[stripe] = @witness.advance(stripe) }

  if @first_versions.is_empty() { @first_versions.extend(@known_versions) }
  @check_count = 0
}

inline fn ReadLog.once_unlocked(
  edit self,
  memory: tasks.Notify,
  address: Address,
  first: Sample,
) -> Sample? {
  claim @witness.is_after(old @witness)
  claim if result is some(sample)
      and @is_true()
      and (old self).present().shows_sample(address, first) {
    @present().shows_sample(address, sample) and sample.stamp < lock_bit
  }

  if not is_locked(first.stamp) { return first }
  for look in 1..=max_looks {
    if look == max_looks { recovery.settle_in(stripe_of(address)) }
    sample = @witness.sample(memory, address)
    if not is_locked(sample.stamp) { return sample }
  }

  none
}
