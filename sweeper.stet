// Frees the room that a save no longer needs. A file that can't be removed costs only that room.

import tasks
import ./disk
import ./manifest { Manifest }
import ./storage { DiskError, Owner, Storage }

pub type Sweeper {
  // How often each file that's been left behind has failed to go.
  failures: Map<Size, Int> = Map(),
}

pub fn Sweeper.new() -> Sweeper { Sweeper {} }

// Makes `manifest` the root, and then frees the bytes that neither it nor a draft needs.
pub fn Sweeper.save_and_sweep(
  edit self,
  manifest: Manifest,
  owner: Owner,
  draft_number: Size? = none,
) fails DiskError {
  claim before Storage.remove(number) {
    Storage.write_root returned :done
      and Manifest.save(manifest) returned _
      and manifest.can_do_without(number)
  }

  manifest.save(owner)

  // Files that have failed before come last, and take turns. Stopping at the first to fail again
  // keeps a pile of them from holding up the log.
  for number in disk.list().sorted_by(file => @failures.get(file) else 0) {
    if manifest.needs(number) or number == draft_number { continue }
    if try_to_remove(number, owner) {
      @failures.swap_remove(number)
    } else {
      has_failed_before = @failures.has(number)
      @failures.increment(number)
      if has_failed_before { break }
    }
  }

  for log in manifest.logs {
    // A log that has gone bad mustn't stop the checkpoint that replaces it. If its room turns out
    // to be needed, that failure brings another sweep.
    log.file.trim(owner) catch :broken {}
  }
}

// Returns a number above those of all the files that a sweep for `manifest` has left. A new file
// with one of their numbers would begin with their bytes.
pub fn Sweeper.unused_file_number(self, manifest: Manifest) -> Size {
  max(manifest.unused_file_number(), (@failures.keys().max() else 0) + 1)
}

// Only fails if the game has lost the disk, or this task is canceled.
fn try_to_remove(number: Size, owner: Owner) -> Bool fails DiskError {
  disk.remove(number, owner) catch error {
    if error is :taken_over or (error is :interrupted and tasks.is_canceled()) { fail error }
    return false
  }

  true
}
