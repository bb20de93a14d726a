// A save opens, however many errors and crashes have filled its root with logs.

import sim
import tasks
import ./session { Game }
import ./simulated_disk { DiskControl, SimulatedDisk }
import ./storage { Storage }
import ./test_disk { SlowSync }
import ./test_game { fill, run, run_until_power_cut, saved_fill_tick, tick_durably }
import ./zigzag

with Storage, DiskControl = SimulatedDisk.new()

const block_by_block = zigzag.Options { blocks_per_write: 1 }

fn tick_during_checkpoint() {
  expect Game.begin_checkpoint()
  _ = tasks.sleep(5ms)
  Game.tick([1])
  _ = tasks.sleep(1s)
}

test "a checkpoint that's played through is whole, after any number of disk errors" {
  sim.set_max_delay(0ms)
  errors = each(23, 24, 30)
  with Storage = SlowSync { time: 10ms }, Game = zigzag.open(192, fill, block_by_block) {
    run(() => {
      for _ in 0..errors {
        DiskControl.fail_after(0, :error)
        tick_durably(1)
      }

      tick_during_checkpoint()
    })
  }

  expect saved_fill_tick(192) == errors + 1
}

test "a checkpoint that's played through is whole, after 24 power cuts" {
  sim.set_max_delay(0ms)
  with Storage = SlowSync { time: 10ms } {
    for _ in 0..24 {
      with Game = zigzag.open(192, fill, block_by_block) {
        run_until_power_cut(() => tick_durably(1))
      }
    }

    with Game = zigzag.open(192, fill, block_by_block) { run(tick_during_checkpoint) }
  }

  expect saved_fill_tick(192) == 25
}
