// Only one game at a time can change a disk's save.

import sim
import tasks
import ./session { Game }
import ./simulated_disk { DiskControl, SimulatedDisk }
import ./storage { DiskError, Storage }
import ./test_game { add_size, run, saved_tick_and_sum }
import ./zigzag

with Storage, DiskControl = SimulatedDisk.new()

const block_by_block = zigzag.Options { blocks_per_copy: 1, blocks_per_write: 1 }

type SlowSync {}

SlowSync is Storage {
  forward read_root, write_root, list, read, append, remove

  fn sync(self, file: Size) -> Storage.sync {
    _ = tasks.sleep(20ms)
    Storage.sync(file)
  }
}

test "a second open during a checkpoint is refused, and the save is unharmed" {
  sim.set_max_delay(0ms)
  with Storage = SlowSync {}, Game = zigzag.open(4096, add_size, block_by_block) {
    run(() => {
      Game.tick([1])
      expect Game.begin_checkpoint()
      _ = tasks.sleep(210ms)
      expect zigzag.open(4096, add_size) fails DiskError(_)
    })
  }

  DiskControl.restart()
  expect saved_tick_and_sum(4096) == (1, 1)
}

test "a game that's gone, or an open that failed, leaves the disk free" {
  with Game = zigzag.open(64, add_size) { run(() => Game.tick([1])) }
  expect zigzag.open(65, add_size) fails zigzag.WrongSize { saved: 64, wanted: 65 }
  expect saved_tick_and_sum() == (1, 1)
  expect saved_tick_and_sum() == (1, 1)
}
