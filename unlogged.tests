// Inputs that can't be logged have a checkpoint saved in their place.

import tasks
import ./disk
import ./manifest
import ./session { Game }
import ./simulated_disk { DiskControl, SimulatedDisk }
import ./storage { Storage }
import ./test_disk { holder }
import ./test_game { add_size, run, saved_tick_and_sum }
import ./zigzag

with Storage, DiskControl = SimulatedDisk.new()

fn tick(size: Size) { Game.tick(List.filled(size, u8(1))) }

fn tick_durably(size: Size) {
  tick(size)
  expect zigzag.wait_until_durable(Game.status().tick, 3s)
}

fn run_until_power_cut(play: concurrent fn()) {
  run(() => {
    play()
    DiskControl.fail_after(0, :power_cut)
  }) catch zigzag.NotSaved(_) {}

  DiskControl.restart()
}

test "a checkpoint takes the place of more inputs than the disk can hold, and logging goes on" {
  gap = each(0ms, 16ms)
  with Game = zigzag.open(64, add_size) {
    DiskControl.set_capacity(0)
    run_until_power_cut(() => {
      for _ in 0..1000 {
        tick(100)
        if gap > 0ms { _ = tasks.sleep(gap) }
      }

      DiskControl.set_capacity(10_000)
      expect zigzag.wait_until_durable(1000, 3s)
      _ = tasks.sleep(1s)
      expect Game.status().disk_error is none
      tick_durably(1)
      expect Game.status().checkpoint_tick == 1000
    })
  }

  expect saved_tick_and_sum() == (1001, 100_001)
}

test "what a failed append left doesn't keep the room that the checkpoint needs" {
  DiskControl.set_capacity(10_000)
  with Game = zigzag.open(64, add_size) {
    run(() => {
      tick_durably(1)
      tick_durably(20_000)
    })
  }

  expect saved_tick_and_sum() == (2, 20_001)
}

fn fill_root_with_logs() {
  for _ in 0..24 {
    with Game = zigzag.open(64, add_size) { run_until_power_cut(() => tick_durably(1)) }
  }
}

fn remove_last_log() {
  log = manifest.load()?.logs.last() else panic("the root is full of logs")
  disk.remove(log.file.number, holder())
}

test "a checkpoint takes the place of a log that has gone bad" {
  fill_root_with_logs()
  with Game = zigzag.open(64, add_size) {
    remove_last_log()
    run(() => tick_durably(1))
  }

  DiskControl.restart()
  expect saved_tick_and_sum() == (25, 25)
}
