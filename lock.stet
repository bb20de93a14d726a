// Keeps a disk for one game.

import tasks
import ./storage { DiskError, Owner, Storage }

// The disk is free again once this is dropped, whatever ends its game.
pub unique type Lock { pub readonly owner: Owner } cleanup Storage.unlock(owner)

pub fn Lock.acquire() -> Lock fails DiskError {
  claim if succeeds { Storage.lock(result.owner) returned :done }

  // This is built first, since a call that fails may have taken the lock.
  lock = Lock { owner: Owner.new() }
  if Storage.lock(lock.owner) is :failed(error) { fail error }
  lock
}
