// Inputs that can't be logged have a checkpoint saved in their place.

import tasks
import ./disk
import ./manifest
import ./records { max_record_size }
import ./session { Game }
import ./simulated_disk { DiskControl, SimulatedDisk }
import ./storage { Storage }
import ./test_disk { holder }
import ./test_game { add_size, model, rules, run, saved_tick_and_sum, word_count }
import ./zigzag

with Storage, DiskControl = SimulatedDisk.new()

fn tick(size: Size) { Game.tick(List.filled(size, u8(1))) }

fn tick_durably(size: Size) {
  tick(size)
  expect zigzag.wait_until_durable(Game.status().tick, 3s)
}

fn run_until_power_cut(play: concurrent fn()) {
  run(() => {
    play()
    DiskControl.fail_after(0, :power_cut)
  }) catch zigzag.NotSaved(_) {}

  DiskControl.restart()
}

test "a checkpoint takes the place of more inputs than the disk can hold, and logging goes on" {
  gap = each(0ms, 16ms)
  with Game = zigzag.open(64, add_size) {
    DiskControl.set_capacity(0)
    run_until_power_cut(() => {
      for _ in 0..1000 {
        tick(100)
        if gap > 0ms { _ = tasks.sleep(gap) }
      }

      DiskControl.set_capacity(10_000)
      expect zigzag.wait_until_durable(1000, 3s)
      _ = tasks.sleep(1s)
      expect Game.status().disk_error is none
      tick_durably(1)
      expect Game.status().checkpoint_tick == 1000
    })
  }

  expect saved_tick_and_sum() == (1001, 100_001)
}

test "what a failed append left doesn't keep the room that the checkpoint needs" {
  DiskControl.set_capacity(10_000)
  with Game = zigzag.open(64, add_size) {
    run(() => {
      tick_durably(1)
      tick_durably(20_000)
    })
  }

  expect saved_tick_and_sum() == (2, 20_001)
}

fn fill_root_with_logs() {
  for _ in 0..24 {
    with Game = zigzag.open(64, add_size) { run_until_power_cut(() => tick_durably(1)) }
  }
}

fn remove_last_log() {
  log = manifest.load()?.logs.last() else panic("the root is full of logs")
  disk.remove(log.file.number, holder())
}

test "a checkpoint takes the place of a log that has gone bad" {
  fill_root_with_logs()
  with Game = zigzag.open(64, add_size) {
    remove_last_log()
    run(() => tick_durably(1))
  }

  DiskControl.restart()
  expect saved_tick_and_sum() == (25, 25)
}

const image_size = 5 * max_record_size

const small_steps = zigzag.Options {
  checkpoint_interval: 4,
  blocks_per_copy: 1,
  blocks_per_write: 2,
}

type Event = small_tick(u8) | large_tick(u8) | pause(u8) | leave_room(u8) | error(u8)

fn Event.input(self) -> List<u8>? {
  match self {
    :small_tick(byte) => [byte]
    :large_tick(byte) => List.filled(3 * image_size, byte)
    :pause(_) | :leave_room(_) | :error(_) => none
  }
}

fn Event.happen(self) {
  match self {
    :small_tick(_) | :large_tick(_) => Game.tick(@input() else panic("a tick has an input"))
    :pause(ms) => _ = tasks.sleep(1ms * ms)
    :leave_room(units) => DiskControl.set_capacity(DiskControl.used_bytes() + 16 * Int(units))
    :error(calls) => DiskControl.fail_after(calls % 16, :error)
  }
}

fn listed_bytes() -> Size {
  saved = manifest.load() else panic("open writes a root")
  saved.chain.sum(checkpoint => checkpoint.file.size) + saved.logs.sum(log => log.file.size)
}

test "whatever went before, the last tick is saved once there's room for the world" (
  events: [Event; 16],
  stops_at_once: Bool,
) {
  inputs = events.filter_map(event => event.input())
  DiskControl.set_capacity(image_size)
  with Game = zigzag.open(word_count, rules, small_steps) {
    run(() => {
      for event in events { event.happen() }
      DiskControl.fail_after(Size.largest(), :error)
      _ = tasks.sleep(1s)

      // A checkpoint of an earlier tick may be under way, and that's finished first.
      DiskControl.set_capacity(listed_bytes() + 2 * image_size)
      if not stops_at_once {
        expect zigzag.wait_until_durable(inputs.size, 3s)
        DiskControl.fail_after(0, :power_cut)
      }
    }) catch zigzag.NotSaved(_) {}
  }

  DiskControl.restart()
  with Game = zigzag.open(word_count, rules) {
    expect Game.status().tick == inputs.size and Game.words(0, word_count) == model(inputs)
  }
}
