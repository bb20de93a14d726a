// The disk that a world is saved to. Use simulated_disk, or provide one of your own.

pub module

import tasks

pub type DiskError = full | broken | interrupted | in_use | taken_over

DiskError is Shown {
  fn text(self) -> LogLine {
    match self {
      :full => "the disk is full"
      :broken => "the disk failed"
      :interrupted => "a call to the disk was interrupted"
      :in_use => "the disk is in use by another game"
      :taken_over => "another game has taken over the disk"
    }
  }
}

// The room that a disk has to keep for its root.
pub const max_root_size = 4096

// Names one opening of a disk. No two are equal.
pub type Owner { id: tasks.Notify }

Owner is Equal

pub fn Owner.new() -> Owner uses tasks { Owner { id: tasks.Notify.new() } }

// A disk holds one world, as numbered files and a root that says which are in use. A call that
// fails may have taken effect, but it mustn't do so after it has returned.
//
// Each call that changes the disk names its owner. If that one has lost the disk to another, the
// call has to change nothing, and fail with `taken_over`. The test and the change are one step.
pub port Storage {
  // Gives `owner` the disk's lock, or fails with `in_use` if another has it. A restart frees it.
  lock(owner: Owner) -> done | failed(DiskError)

  // Frees the lock if `owner` has it. This has to work even while the disk is failing.
  unlock(owner: Owner)

  read_root() within forever -> found(List<u8>) | missing | failed(DiskError)

  // Replaces the root durably and in one step, so that a power cut leaves the old root or the new.
  // This has to work on a full disk, because no file is removed until it has.
  write_root(bytes: [u8], owner: Owner) keeps within forever -> done | failed(DiskError)

  list() within forever -> files(List<Size>) | failed(DiskError)

  // Returns fewer than `size` bytes only if the file ends first.
  read(file: Size, at: Size, size: Size) within forever
    -> found(List<u8>) | missing | failed(DiskError)

  // Adds to the end of a file, and creates the file if it's missing.
  append(file: Size, bytes: [u8], owner: Owner) keeps within forever -> done | failed(DiskError)

  // Makes a file, and all that's been appended to it, survive a power cut.
  sync(file: Size, owner: Owner) keeps within forever -> done | failed(DiskError)

  // Frees all but the first `size` bytes of a file, even on a full disk. Those stay as they are,
  // whatever fails. A file that's missing or no longer than that is left alone.
  truncate(file: Size, size: Size, owner: Owner) keeps within forever -> done | failed(DiskError)

  remove(file: Size, owner: Owner) keeps within forever -> done | failed(DiskError)
}
