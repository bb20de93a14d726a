// A file that nothing needs and that can't be removed costs only its room.

import tasks
import ./disk
import ./manifest
import ./session { Game }
import ./simulated_disk { DiskControl, SimulatedDisk }
import ./storage { DiskError, Owner, Storage }
import ./test_game { add_size, fill, run, saved_fill_tick, saved_tick_and_sum, tick_durably }
import ./zigzag

with Storage, DiskControl = SimulatedDisk.new()

const block_by_block = zigzag.Options { blocks_per_write: 1 }

// Fails to remove the file `only`, or if that's none, every file.
type StuckFiles { only: Size? = none, error: DiskError = :broken }

StuckFiles is Storage {
  forward lock, unlock, read_root, write_root, list, read, append, sync, truncate

  fn remove(self, file: Size, owner: Owner) -> Storage.remove {
    if (@only else file) == file { :failed(@error) } else { Storage.remove(file, owner) }
  }
}

fn unneeded_files() -> List<Size> {
  saved = manifest.load() else panic("open writes a root")
  disk.list().filter(number => not saved.needs(number))
}

test "one old file that can't be removed stops nothing, and goes once it can" {
  with Game = zigzag.open(64, add_size) { run(() => Game.tick([1])) }
  [stuck] = disk.list() else panic("a stop leaves one file")
  with Storage = StuckFiles { only: stuck } {
    with Game = zigzag.open(64, add_size) {
      run(() => {
        for _ in 2..=3000 {
          tick_durably(1)
          expect Game.status().disk_error is none
        }
      })

      expect Game.status().disk_error is none
    }

    expect unneeded_files() == [stuck]
    expect saved_tick_and_sum() == (3000, 3000)
  }

  expect saved_tick_and_sum() == (3000, 3000)
  expect unneeded_files().is_empty()
}

test "an unfinished checkpoint that can't be removed never becomes part of the save" {
  with Game = zigzag.open(192, fill, block_by_block) {
    var saver = Game.take_saver()
    Game.tick([1])
    saver.step()
    expect Game.begin_checkpoint()
    saver.step()
  }

  DiskControl.restart()
  expect unneeded_files().size == 1
  with Storage = StuckFiles {} {
    expect saved_fill_tick(192) == 1
    with Game = zigzag.open(192, fill, block_by_block) {
      run(() => {
        for _ in 0..2 { Game.tick([1]) }
      })
    }

    expect saved_fill_tick(192) == 3
  }
}
