// Decides when the saver takes a step: while the game plays, after a failure, and once there's been
// a stop or a cancel.

import tasks
import ./saver { CannotLog, Saver }
import ./session { Game }
import ./storage { DiskError }

// How long a game has to stop, once its saver is canceled.
const stop_grace = 1s

// Saves until the game has stopped, or until `stop_grace` after this task is canceled. Returns
// whether the stop came in time. There may be work still to do.
internal fn run_until_stopped(edit saver: Saver) -> Bool {
  run(edit saver, finishes_steps: false)
  if Game.is_stopped() { return true }

  // A step that's cut short loses its progress, and the last save has little time to make that up.
  // So a step may run past the limit, and another task watches for the stop.
  (_, was_stopped) = as_cleanup(
    () => tasks.all(
      () => tasks.limit_waits(stop_grace, () => run(edit saver, finishes_steps: true)),
      () => Game.on_work().wait_until(stop_grace, () => Game.is_stopped()),
    )
  )

  was_stopped
}

// Takes steps until the game has stopped or this task is canceled.
fn run(edit saver: Saver, finishes_steps: Bool) {
  work_added = Game.on_work()
  while work_added.wait_until(forever, () => saver.has_work() or Game.is_stopped()) {
    if not tasks.may_wait() or Game.is_stopped() { return }

    // The step has put its failure in the game's status.
    (if finishes_steps { as_cleanup(() => saver.step()) } else { saver.step() }) catch failure {
      if failure is CannotLog(_) { continue }
      _ = work_added.wait_until(saver.options.retry_delay, () => Game.is_stopped())
    }
  }
}

// Saves all that's waiting, and then a checkpoint of the last tick. A game that hasn't stopped may
// never run out of ticks, so its last is the one that it has played by now.
internal fn finish(edit saver: Saver, was_stopped: Bool) fails DiskError {
  var last_tick = Game.status().tick, may_retry = true
  loop {
    status = Game.status()
    if was_stopped { last_tick = status.tick }
    if status.checkpoint_tick >= last_tick { return }
    if status.durable_tick >= last_tick { _ = Game.begin_checkpoint() }
    saver.step() catch failure {
      error = match failure {
        CannotLog(_) => continue
        DiskError(error) => error
      }

      // A draft may have had the room or the turn that the last inputs need.
      if error is not :full or not may_retry { fail error }
      may_retry = false
    }
  }
}
