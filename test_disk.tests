// Lets a test slow the disk down, count its changes, or make them directly, even behind a game's
// back.

import tasks
import ./disk
import ./storage { Owner, Storage }

// Returns the owner that has the disk's lock. If none has, a new one takes it.
pub fn holder() -> Owner {
  _ = Storage.lock(Owner.new())
  granted = Storage.lock.calls.filter(call => call.result is :done)
  granted.last()?.args.owner else panic("the lock was either free or taken")
}

pub fn count_changes() -> Int {
  Storage.write_root.calls.size
    + Storage.append.calls.size
    + Storage.truncate.calls.size
    + Storage.remove.calls.size
}

// Returns the root, and each file with its number.
pub fn all_bytes() -> (List<u8>?, List<(Size, Storage.read)>) {
  (disk.read_root(), disk.list().map(file => (file, Storage.read(file, 0, 1 << 20))))
}

// How many calls get through before a generated fault. A limit near the number that the test makes
// keeps most faults from coming too late.
pub type FewCalls<limit> = Int where 0 <= it < limit

pub data SlowSync { time: Duration }

pub SlowSync is Storage {
  forward lock, unlock, read_root, write_root, list, read, append, truncate, remove

  fn sync(self, file: Size, owner: Owner) -> Storage.sync {
    if tasks.sleep(@time) is :woke { Storage.sync(file, owner) } else { :canceled }
  }
}
