// A save opens, however many errors and crashes have filled its root with logs.

import sim
import tasks
import ./manifest
import ./recovery
import ./session { Game }
import ./simulated_disk { DiskControl, SimulatedDisk }
import ./storage { Storage }
import ./test_disk { SlowSync }
import ./test_game { add_size, fill, run, run_until_power_cut, saved_fill_tick, tick_durably }
import ./test_saving { block_by_block, save_step }
import ./zigzag

with Storage, DiskControl = SimulatedDisk.new()

fn tick_during_checkpoint() {
  expect Game.begin_checkpoint()
  _ = tasks.sleep(5ms)
  Game.tick([1])
  _ = tasks.sleep(1s)
}

test "a checkpoint that's played through is whole, after any number of disk errors" {
  sim.set_max_delay(0ms)
  errors = each(23, 24, 30)
  with Storage = SlowSync { time: 10ms }, Game = zigzag.open(192, fill, block_by_block) {
    run(() => {
      for _ in 0..errors {
        DiskControl.fail_after(0, :error)
        tick_durably(1)
      }

      tick_during_checkpoint()
    })
  }

  expect saved_fill_tick(192) == errors + 1
}

test "a checkpoint that's played through is whole, after 24 power cuts" {
  sim.set_max_delay(0ms)
  with Storage = SlowSync { time: 10ms } {
    for _ in 0..24 {
      with Game = zigzag.open(192, fill, block_by_block) {
        run_until_power_cut(() => tick_durably(1))
      }
    }

    with Game = zigzag.open(192, fill, block_by_block) { run(tick_during_checkpoint) }
  }

  expect saved_fill_tick(192) == 25
}

type Event = tick | step | checkpoint | failing_step(u8) | many_errors

fn step_with_error(after_calls: Size) {
  DiskControl.fail_after(after_calls, :error)
  save_step() catch :broken {}
  DiskControl.fail_after(Size.largest(), :error)
}

// Reads the save as an opening would. To wait for one would let a later full image hide any harm.
fn check_save() {
  saved = manifest.load() else panic("open writes a root")
  expect saved.last_tick() >= Game.status().durable_tick
  expect recovery.recover(saved, add_size).words(0, 192) == List.filled(192, saved.last_tick())
}

fn play_until_power_cut(events: [Event]) {
  with Game = zigzag.open(192, add_size, block_by_block) {
    for event in events {
      match event {
        :tick => Game.tick([1])
        :step => save_step()
        :checkpoint => if Game.begin_checkpoint() { save_step() }
        :failing_step(calls) => step_with_error(calls % 12)
        :many_errors => for _ in 0..manifest.max_logs {
          Game.tick([1])
          step_with_error(0)
          save_step()
        }
      }

      check_save()
    }
  }

  DiskControl.restart()
}

test "the save is whole after every step of the saver, whatever came before" (
  seed: u8,
  runs: [[Event; 16]; 2],
) {
  with Storage, DiskControl = SimulatedDisk.new(seed) {
    for events in runs { play_until_power_cut(events) }
  }
}
