// What the saver knows of the last log that the root lists, which decides where the next inputs go.

import ./disk { Damaged, SavedFile }
import ./manifest { max_logs }
import ./storage { DiskError }

pub type Condition =
  // Its last append succeeded, and no checkpoint has begun since.
  | open
  // Nothing more may be added to its file, or there's no log.
  | closed
  // It has gone bad. No input may follow it, in any file, unless it reads back after all.
  | bad

pub type LastLog {
  pub readonly condition: Condition = :closed,
  // This is about the disk, so it outlasts the log that was read.
  did_last_read_fail: Bool = false,
}
  claim @condition is not :bad or @did_last_read_fail

pub type Destination = same_file | new_log | copy_of_log

pub fn LastLog.new() -> LastLog { LastLog {} }

// When the root has no room for another log, the last one goes on in a copy. Copying a bad one
// gives it another chance to read back.
pub fn LastLog.destination(self, log_count: Size) -> Destination {
  match @condition {
    :open => :same_file
    :closed => if log_count < max_logs { :new_log } else { :copy_of_log }
    :bad => :copy_of_log
  }
}

pub fn LastLog.close(edit self) {
  if @condition is :open { @condition = :closed }
}

pub fn LastLog.note_appended(edit self) { @condition = :open }

// Call this when a checkpoint has left the root with no log.
pub fn LastLog.note_replaced(edit self) { @condition = :closed }

// Reads the log's file, and so learns whether it has gone bad.
pub fn LastLog.read(edit self, file: SavedFile) -> List<u8> fails DiskError {
  bytes = file.read_whole() catch failure {
    // One error may be a passing one.
    if failure is Damaged(_) or @did_last_read_fail { @condition = :bad }
    @did_last_read_fail = true
    fail if failure is DiskError(error) { error } else { DiskError.broken }
  }

  @condition = :closed
  @did_last_read_fail = false
  bytes
}
