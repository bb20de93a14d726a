// A disk in memory, which can fill up, fail and lose power. Provide both of its ports at once:
//
//     with Storage, DiskControl = SimulatedDisk.new() { … }

pub module

import random
import ./storage { Owner, Storage }

// An `error` fails one call. A `power_cut` also fails every call after it, until `restart`. The
// call that either one hits may have taken effect, in whole or in part.
pub type Fault = error | power_cut

// What a test or a demo can do to the disk from outside.
pub port DiskControl {
  // Lets `calls` more calls of Storage through, and hits the next with a fault. This replaces any
  // fault that's still to come. Faults and counts leave out `lock` and `unlock`.
  fail_after(calls: Size, fault: Fault)

  // Cuts the power and brings it back, which frees the lock. What wasn't synced may be kept, lost
  // or garbled. A game that had the disk open can go on saving until another opens it.
  restart()

  // Limits the bytes in all the files together. The root has room of its own.
  set_capacity(bytes: Size?)

  used_bytes() -> Size

  // Counts the calls of Storage so far.
  call_count() -> Size
}

data File { bytes: List<u8> = [], synced_size: Size = 0, was_synced: Bool = false }
data PlannedFault { calls_left: Size, fault: Fault }

pub locked type SimulatedDisk {
  rng: random.Rng,
  files: Map<Size, File> = Map(),
  root: List<u8>? = none,
  // This differs from `root` after a failed write, which a power cut may then undo.
  synced_root: List<u8>? = none,
  capacity: Size? = none,
  calls: Size = 0,
  planned: PlannedFault? = none,
  has_power: Bool = true,
  holder: Owner? = none,
  // The owner whose lock a restart freed, for as long as no other has changed the disk.
  survivor: Owner? = none,
  // The files that a restart caught unsynced. The survivor may have lost bytes from them.
  torn_files: Set<Size> = Set(),
}

// The seed decides what each fault keeps and loses.
pub fn SimulatedDisk.new(seed: Int = 0) -> SimulatedDisk { SimulatedDisk { rng: random.new(seed) } }

type Outcome = works | is_hit | has_no_power

fn SimulatedDisk.begin_call(edit self) -> Outcome {
  @calls += 1
  if not @has_power { return :has_no_power }
  planned = @planned.take() else return :works
  if planned.calls_left > 0 {
    @planned = PlannedFault { ..planned, calls_left: planned.calls_left - 1 }
    return :works
  }

  @has_power = planned.fault is :error
  :is_hit
}

fn SimulatedDisk.takes_effect(edit self, outcome: Outcome) -> Bool {
  outcome is :works or (outcome is :is_hit and @rng.chance(0.5))
}

// Returns whether `owner` may change the disk.
fn SimulatedDisk.admit(edit self, owner: Owner) -> Bool {
  if @holder == owner {
    @survivor = none
    @torn_files.clear()
  }

  (@holder else @survivor) == owner
}

fn SimulatedDisk.total_size(self) -> Size {
  var total = 0
  for _, file in @files { total += file.bytes.size }
  total
}

// Disks write out of order, so a bad byte may come before good ones.
fn File.garble_unsynced(edit self, edit rng: random.Rng) {
  edit unsynced = @bytes[@synced_size..]
  if not unsynced.is_empty() { unsynced[rng.below(unsynced.size)] ^= 0xff }
}

pub SimulatedDisk is Storage {
  fn lock(edit self, owner: Owner) -> Storage.lock {
    if @holder is not none { return :failed(:in_use) }
    @holder = owner
    :done
  }

  fn unlock(edit self, owner: Owner) {
    if @holder == owner { @holder = none }
  }

  fn read_root(edit self) -> Storage.read_root {
    if @begin_call() is not :works { return :failed(:broken) }
    :found(@root else return :missing)
  }

  fn write_root(edit self, bytes: [u8], owner: Owner) -> Storage.write_root {
    if not @admit(owner) { return :failed(:taken_over) }
    outcome = @begin_call()
    if @takes_effect(outcome) { @root = copy bytes }
    if outcome is not :works { return :failed(:broken) }
    @synced_root = @root
    :done
  }

  fn list(edit self) -> Storage.list {
    if @begin_call() is not :works { return :failed(:broken) }
    :files(@files.keys())
  }

  fn read(edit self, file: Size, at: Size, size: Size) -> Storage.read {
    if @begin_call() is not :works { return :failed(:broken) }
    stored = @files.get(file) else return :missing
    :found(copy stored.bytes[min(at, stored.bytes.size)..].first_items(size))
  }

  fn append(edit self, file: Size, bytes: [u8], owner: Owner) -> Storage.append {
    if not @admit(owner) { return :failed(:taken_over) }
    outcome = @begin_call()
    if outcome is :has_no_power { return :failed(:broken) }
    var size = if outcome is :works { bytes.size } else { @rng.below(bytes.size + 1) }
    if @capacity is some(capacity) { size = min(size, max(capacity - @total_size(), 0)) }
    @files.get_or_insert(file, File {}).bytes.extend(bytes[..size])
    if outcome is :is_hit { return :failed(:broken) }
    if size < bytes.size { :failed(:full) } else { :done }
  }

  fn sync(edit self, file: Size, owner: Owner) -> Storage.sync {
    if not @admit(owner) { return :failed(:taken_over) }
    outcome = @begin_call()
    edit stored = @files.get(file) else return :failed(:broken)

    // As on Linux, a failed sync loses bytes for good, though the next one succeeds.
    if outcome is :is_hit { stored.garble_unsynced(edit @rng) }
    if outcome is not :works or @torn_files.has(file) { return :failed(:broken) }
    stored.synced_size = stored.bytes.size
    stored.was_synced = true
    :done
  }

  fn truncate(edit self, file: Size, size: Size, owner: Owner) -> Storage.truncate {
    if not @admit(owner) { return :failed(:taken_over) }
    outcome = @begin_call()
    if @takes_effect(outcome) and edit @files.get(file) is some(stored) {
      stored.bytes.truncate(size)
      stored.synced_size = min(stored.synced_size, size)
    }

    if outcome is :works { :done } else { :failed(:broken) }
  }

  fn remove(edit self, file: Size, owner: Owner) -> Storage.remove {
    if not @admit(owner) { return :failed(:taken_over) }
    outcome = @begin_call()
    if @takes_effect(outcome) { @files.swap_remove(file) }
    if outcome is :works { :done } else { :failed(:broken) }
  }
}

pub SimulatedDisk is DiskControl {
  fn fail_after(edit self, calls: Size, fault: Fault) {
    claim never panics

    @planned = PlannedFault { calls_left: calls, fault }
  }

  fn restart(edit self) {
    for number, edit file in @files {
      if file.synced_size < file.bytes.size { @torn_files.add(number) }
      file.bytes.truncate(file.synced_size + @rng.below(file.bytes.size - file.synced_size + 1))
      if @rng.chance(0.5) { file.garble_unsynced(edit @rng) }
    }

    @files.retain((_, file) => file.was_synced or @rng.chance(0.5))
    if @rng.chance(0.5) { @root = @synced_root } else { @synced_root = @root }
    @planned = none
    @has_power = true
    @survivor = @holder.take() else @survivor
  }

  fn set_capacity(edit self, bytes: Size?) { @capacity = bytes }

  fn used_bytes(self) -> Size { @total_size() }

  fn call_count(self) -> Size { @calls }
}
