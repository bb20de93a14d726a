// The disk that a world is saved to. Use simulated_disk, or provide one of your own.

pub module

pub type DiskError = full | broken | interrupted

DiskError is Shown {
  fn text(self) -> LogLine {
    match self {
      :full => "the disk is full"
      :broken => "the disk failed"
      :interrupted => "a call to the disk was interrupted"
    }
  }
}

// The room that a disk has to keep for its root.
pub const max_root_size = 4096

// A disk holds one world, as numbered files and a root that says which are in use. A call that
// fails may have taken effect, but it mustn't do so after it has returned.
pub port Storage {
  read_root() within forever -> found(List<u8>) | missing | failed(DiskError)

  // Replaces the root durably and in one step, so that a power cut leaves the old root or the new.
  // This has to work on a full disk, because no file is removed until it has.
  write_root(bytes: [u8]) keeps within forever -> done | failed(DiskError)

  list() within forever -> files(List<Size>) | failed(DiskError)

  // Returns fewer than `size` bytes only if the file ends first.
  read(file: Size, at: Size, size: Size) within forever
    -> found(List<u8>) | missing | failed(DiskError)

  // Adds to the end of a file, and creates the file if it's missing.
  append(file: Size, bytes: [u8]) keeps within forever -> done | failed(DiskError)

  // Makes a file, and all that's been appended to it, survive a power cut.
  sync(file: Size) keeps within forever -> done | failed(DiskError)

  remove(file: Size) keeps within forever -> done | failed(DiskError)
}
