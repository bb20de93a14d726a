// Lets a test set the pace of saving, or take the saver's steps itself, with no second thread.

import ./options { Options }
import ./saver { CannotLog, Saver }
import ./session { Game, Session }
import ./storage { DiskError }
import ./zigzag

// With these, a checkpoint takes a step for each block.
pub const block_by_block = Options { blocks_per_write: 1 }

// With these, a checkpoint takes several steps of two batches each, and ticks fall between them.
pub const small_steps = Options { checkpoint_interval: 2, blocks_per_copy: 1, blocks_per_write: 2 }

// Takes one step of the saver.
pub fn save_step() { with_saver((edit saver) => saver.step()) }

// Takes steps until the ticks so far are durable, and any checkpoint that has begun is complete.
pub fn save() {
  with_saver((edit saver) => {
    while saver.has_work() { saver.step() }
  })
}

// The game gets its saver back even if the work fails. That failure is passed on as the disk's
// error, which is all that a game is told.
fn with_saver(work: fn(edit Saver) fails DiskError | CannotLog) fails DiskError {
  var saver = Game.take_saver(), disk_error: DiskError? = none
  work(edit saver) catch failure {
    disk_error = match failure {
      DiskError(error) => error
      CannotLog { cause } => cause
    }
  }

  Game.park_saver(saver)
  if disk_error is some(error) { fail error }
}

pub fn stop_and_save() {
  Game.stop()
  zigzag.keep_saving()
}

// Leaves a checkpoint of the last tick, and frees the disk.
pub fn play_and_stop(take game: Session, input: [u8], ticks: Size = 1) {
  with Game = take game {
    for _ in 0..ticks { Game.tick(input) }
    stop_and_save()
  }
}
