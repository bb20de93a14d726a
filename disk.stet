// Checksummed reads and durable writes on top of Storage.

import crc
import ./storage { DiskError, Storage }

// Saved bytes are missing or have changed. A crash can't cause this, since the root only ever
// refers to bytes that were synced.
pub type Damaged = root | file(Size)

Damaged is Shown {
  fn text(self) -> LogLine {
    match self {
      :root => "the save's root is missing or damaged"
      :file(number) => "file {number} of the save is missing or damaged"
    }
  }
}

// The part of a file that's known to be durable. Whatever follows it is never read.
pub data SavedFile { number: Size, size: Size = 0, checksum: u32 = 0 }

// Appends durably. After a failure, the file's end is unknown, so nothing more may be added to it.
pub fn SavedFile.add(edit self, bytes: [u8]) fails DiskError {
  claim before Storage.sync(_) { Storage.append(old @number, bytes) returned :done }
  claim if succeeds { Storage.sync(@number) returned :done } else { self == old self }

  append(@number, bytes)
  match Storage.sync(@number) {
    :done => {}
    :failed(error) => fail error
    :timed_out | :canceled | :malformed => fail :interrupted
  }

  @count(bytes)
}

// Appends bytes that the next `add` will sync. The root mustn't list the file until then.
pub fn SavedFile.add_unsynced(edit self, bytes: [u8]) fails DiskError {
  append(@number, bytes)
  @count(bytes)
}

fn append(number: Size, bytes: [u8]) fails DiskError {
  match Storage.append(number, bytes) {
    :done => {}
    :failed(error) => fail error
    :timed_out | :canceled | :malformed => fail :interrupted
  }
}

fn SavedFile.count(edit self, bytes: [u8]) {
  @size += bytes.size
  @checksum = crc.crc32c(@checksum, bytes)
}

pub fn SavedFile.read_whole(self) -> List<u8> fails DiskError | Damaged {
  bytes = @read_exactly(0, @size)
  if crc.crc32c(0, bytes) != @checksum { fail Damaged.file(@number) }
  bytes
}

// Passes the file to `use_piece`, `piece_size` bytes at a time. The checksum is only known at the
// end, so if this fails, discard whatever was made from the pieces.
pub fn SavedFile.read_pieces(self, piece_size: Size, use_piece: fn([u8]) fails Damaged)
    fails DiskError | Damaged {
  require piece_size > 0

  var checksum: u32 = 0
  for at in 0..@size by piece_size {
    piece = @read_exactly(at, min(piece_size, @size - at))
    checksum = crc.crc32c(checksum, piece)
    use_piece(piece)
  }

  if checksum != @checksum { fail Damaged.file(@number) }
}

fn SavedFile.read_exactly(self, at: Size, size: Size) -> List<u8> fails DiskError | Damaged {
  match Storage.read(@number, at, size) {
    :found(bytes) if bytes.size == size => bytes
    :found(_) | :missing => fail Damaged.file(@number)
    :failed(error) => fail error
    :timed_out | :canceled | :malformed => fail DiskError.interrupted
  }
}

const checksum_size = 4

pub fn write_root(contents: [u8]) fails DiskError {
  claim if succeeds { Storage.write_root returned :done }
  claim before Storage.write_root(root) {
    root.size >= checksum_size and root[checksum_size..] == contents
  }

  match Storage.write_root(concat([crc.crc32c(0, contents).le_bytes(), contents])) {
    :done => {}
    :failed(error) => fail error
    :timed_out | :canceled | :malformed => fail :interrupted
  }
}

// Returns none if the disk has no root.
pub fn read_root() -> List<u8>? fails DiskError | Damaged {
  root = match Storage.read_root() {
    :found(bytes) => bytes
    :missing => return none
    :failed(error) => fail error
    :timed_out | :canceled | :malformed => fail DiskError.interrupted
  }

  checksum = root.le32(0) else fail Damaged.root
  if crc.crc32c(0, root[checksum_size..]) != checksum { fail Damaged.root }
  copy root[checksum_size..]
}

pub fn list() -> List<Size> fails DiskError {
  match Storage.list() {
    :files(numbers) => numbers
    :failed(error) => fail error
    :timed_out | :canceled | :malformed => fail :interrupted
  }
}

pub fn remove(number: Size) fails DiskError {
  match Storage.remove(number) {
    :done => {}
    :failed(error) => fail error
    :timed_out | :canceled | :malformed => fail :interrupted
  }
}
