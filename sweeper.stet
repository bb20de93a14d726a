// Frees the room that a save no longer needs. A file that can't be removed costs only that room.

import tasks
import ./disk
import ./manifest { Manifest }
import ./storage { DiskError, Owner, Storage }

pub type Sweeper {
  // How often each file that's been left behind has failed to go.
  failures: Map<Size, Int> = Map(),
}

// Makes `manifest` the root, and sweeps away what earlier runs left. Returns the sweeper, and a
// number above those of all the files that remain. A new file with one of their numbers would begin
// with their bytes.
pub fn Sweeper.start(manifest: Manifest, owner: Owner) -> (Sweeper, Size) fails DiskError {
  var sweeper = Sweeper {}
  sweeper.save_and_sweep(manifest, owner)
  last_stuck = sweeper.failures.keys().max() else 0
  (sweeper, max(manifest.unused_file_number(), last_stuck + 1))
}

// Has the next sweep try every file, even those that wouldn't go before.
pub fn Sweeper.retry_every_file(edit self) { @failures.clear() }

// Makes `manifest` the root, and then frees the bytes that neither it nor a draft needs.
pub fn Sweeper.save_and_sweep(
  edit self,
  manifest: Manifest,
  owner: Owner,
  draft_number: Size? = none,
) fails DiskError {
  claim before Storage.remove(number) {
    Storage.write_root returned :done
      and Manifest.save(manifest) returned _
      and manifest.can_do_without(number)
  }

  manifest.save(owner)

  // Files that have failed before come last, and take turns. Stopping at the first to fail again
  // keeps a pile of them from holding up the log.
  for number in disk.list().sorted_by(file => @failures.get(file) else 0) {
    if manifest.needs(number) or number == draft_number { continue }
    if try_to_remove(number, owner) {
      @failures.swap_remove(number)
    } else {
      has_failed_before = @failures.has(number)
      @failures.increment(number)
      if has_failed_before { break }
    }
  }

  for log in manifest.logs {
    // A log that has gone bad mustn't stop the checkpoint that replaces it. If its room turns out
    // to be needed, that failure brings another sweep.
    log.file.trim(owner) catch :broken {}
  }
}

// Only fails if the game has lost the disk, or this task is canceled.
fn try_to_remove(number: Size, owner: Owner) -> Bool fails DiskError {
  disk.remove(number, owner) catch error {
    if error is :taken_over or (error is :interrupted and tasks.is_canceled()) { fail error }
    return false
  }

  true
}
