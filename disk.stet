// Checksummed reads and durable writes on top of Storage.

import crc
import ./storage { DiskError, Owner, Storage }

// Saved bytes are missing or have changed. A crash can't cause this, since the root only ever
// refers to bytes that were synced.
pub type Damaged = root | file(Size)

Damaged is Shown {
  fn text(self) -> LogLine {
    match self {
      :root => "the save's root is missing or damaged"
      :file(number) => "file {number} of the save is missing or damaged"
    }
  }
}

// The part of a file that's known to be durable. Whatever follows it is never read.
pub data SavedFile { number: Size, size: Size = 0, checksum: u32 = 0 }

// Appends durably. After a failure, the file's end is unknown, so nothing more may be added to it.
pub fn SavedFile.add(edit self, bytes: [u8], owner: Owner) fails DiskError {
  claim before Storage.sync(_) { Storage.append(old @number, bytes) returned :done }
  claim if succeeds { Storage.sync(@number) returned :done } else { self == old self }
  claim if succeeds { self == (old self).followed_by(bytes) }

  var longer = self
  longer.add_unsynced(bytes, owner)
  check_done(Storage.sync(@number, owner), :done, error => :failed(error))
  self = longer
}

// Appends bytes that the next `add` will sync. The root mustn't list the file until then.
pub fn SavedFile.add_unsynced(edit self, bytes: [u8], owner: Owner) fails DiskError {
  claim if succeeds {
    Storage.append(@number, bytes) returned :done and self == (old self).followed_by(bytes)
  }

  check_done(Storage.append(@number, bytes, owner), :done, error => :failed(error))
  @size += bytes.size
  @checksum = crc.crc32c(@checksum, bytes)
}

// Frees whatever a failed append left after the durable part.
pub fn SavedFile.trim(self, owner: Owner) fails DiskError {
  check_done(Storage.truncate(@number, @size, owner), :done, error => :failed(error))
}

pub spec fn SavedFile.followed_by(self, bytes: [u8]) -> SavedFile {
  SavedFile { ..self, size: @size + bytes.size, checksum: crc.crc32c(@checksum, bytes) }
}

pub fn SavedFile.read_whole(self) -> List<u8> fails DiskError | Damaged {
  claim if succeeds { result.size == @size and crc.crc32c(0, result) == @checksum }
  claim every contents: List<u8> {
    if succeeds and @holds(contents) { result == contents }
  }

  bytes = @read_exactly(0, @size)
  if crc.crc32c(0, bytes) != @checksum { fail Damaged.file(@number) }
  bytes
}

// Reads a file a piece at a time. The checksum is only known at the end, so if a read fails,
// discard whatever was made from the pieces.
pub type Reader { pub readonly file: SavedFile, pub readonly at: Size = 0, checksum: u32 = 0 }
  where at <= file.size

pub fn SavedFile.reader(self) -> Reader { Reader { file: self } }

// Returns up to `size` more bytes, or none once they've all been read and checked.
pub fn Reader.next_piece(edit self, size: Size) -> List<u8>? fails DiskError | Damaged {
  require size > 0

  if @at == @file.size {
    if @checksum != @file.checksum { fail Damaged.file(@file.number) }
    return none
  }

  piece = @file.read_exactly(@at, min(size, @file.size - @at))
  @checksum = crc.crc32c(@checksum, piece)
  @at += piece.size
  piece
}

fn SavedFile.read_exactly(self, at: Size, size: Size) -> List<u8> fails DiskError | Damaged {
  match Storage.read(@number, at, size) {
    :found(bytes) if bytes.size == size => bytes
    :found(_) | :missing => fail Damaged.file(@number)
    :failed(error) => fail error
    :timed_out | :canceled | :malformed => fail DiskError.interrupted
  }
}

// Whether every read of the file so far has agreed with `contents`.
pub spec fn SavedFile.holds(self, contents: [u8]) -> Bool {
  contents.size == @size
    and every Storage.read(number, at, _) returned outcome {
      if number == @number and outcome is :found(bytes) { appears_at(contents, bytes, at) }
    }
}

const checksum_size = 4

pub fn write_root(contents: [u8], owner: Owner) fails DiskError {
  claim if succeeds { Storage.write_root returned :done }
  claim before Storage.write_root(root) {
    root.size >= checksum_size and root[checksum_size..] == contents
  }

  checked = concat([crc.crc32c(0, contents).le_bytes(), contents])
  check_done(Storage.write_root(checked, owner), :done, error => :failed(error))
}

// Returns none if the disk has no root.
pub fn read_root() -> List<u8>? fails DiskError | Damaged {
  root = match Storage.read_root() {
    :found(bytes) => bytes
    :missing => return none
    :failed(error) => fail error
    :timed_out | :canceled | :malformed => fail DiskError.interrupted
  }

  checksum = root.le32(0) else fail Damaged.root
  if crc.crc32c(0, root[checksum_size..]) != checksum { fail Damaged.root }
  copy root[checksum_size..]
}

pub fn list() -> List<Size> fails DiskError {
  match Storage.list() {
    :files(numbers) => numbers
    :failed(error) => fail error
    :timed_out | :canceled | :malformed => fail :interrupted
  }
}

pub fn remove(number: Size, owner: Owner) fails DiskError {
  check_done(Storage.remove(number, owner), :done, error => :failed(error))
}

// Fails unless a call that changes the disk is done. One that gave no error either, as when it
// timed out, was interrupted. Each call's answers are of a type of their own, so the caller passes
// in that type's two cases.
fn check_done<Answer: Equal>(answer: Answer, done: Answer, failed: fn(DiskError) -> Answer)
    fails DiskError {
  if answer == done { return }
  fail DiskError.all.first_where(error => answer == failed(error)) else :interrupted
}
