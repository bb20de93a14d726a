// Inputs that can't be logged have a checkpoint saved in their place.

import tasks
import ./disk
import ./manifest
import ./records { max_record_size }
import ./session { Game }
import ./simulated_disk { DiskControl, Fault, SimulatedDisk }
import ./storage { Owner, Storage }
import ./test_disk { holder }
import ./test_game {
  add_size, model, rules, run, run_until_power_cut, saved_tick_and_sum, tick, tick_durably,
  word_count,
}
import ./test_saving { save_step, small_steps }
import ./zigzag

with Storage, DiskControl = SimulatedDisk.new()

test "a checkpoint takes the place of more inputs than the disk can hold, and logging goes on" {
  gap = each(0ms, 16ms)
  with Game = zigzag.open(64, add_size) {
    DiskControl.set_capacity(0)
    run_until_power_cut(() => {
      for _ in 0..1000 {
        tick(100)
        if gap > 0ms { _ = tasks.sleep(gap) }
      }

      DiskControl.set_capacity(10_000)
      expect zigzag.wait_until_durable(1000, 3s)
      _ = tasks.sleep(1s)
      expect Game.status().disk_error is none
      tick_durably(1)
      expect Game.status().checkpoint_tick == 1000
    })
  }

  expect saved_tick_and_sum() == (1001, 100_001)
}

test "what a failed append left doesn't keep the room that the checkpoint needs" {
  DiskControl.set_capacity(10_000)
  with Game = zigzag.open(64, add_size) {
    run(() => {
      tick_durably(1)
      tick_durably(20_000)
    })
  }

  expect saved_tick_and_sum() == (2, 20_001)
}

test "that checkpoint doesn't wait for the delay between retries" {
  DiskControl.set_capacity(10_000)
  with Game = zigzag.open(64, add_size, zigzag.Options { retry_delay: 1h }) {
    run(() => tick_durably(20_000))
  }
}

test "a fault at any call, as a checkpoint replaces an input, leaves exactly one tick's world" {
  fault = each(Fault.all)
  calls = each(0..=20)
  with Storage, DiskControl = SimulatedDisk.new(each(0..4)) {
    DiskControl.set_capacity(10_000)
    reported = with Game = zigzag.open(64, add_size) {
      run_until_power_cut(() => {
        tick_durably(1)
        DiskControl.fail_after(calls, fault)
        tick(20_000)
        _ = tasks.sleep(3s)

        // The last of these comes too late to hit anything.
        expect (Game.status().disk_error is none) or (fault is :power_cut and calls < 20)
      })

      Game.status().durable_tick
    }

    saved = saved_tick_and_sum()
    expect saved == (2, 20_001) or (saved == (1, 1) and reported == 1 and fault is :power_cut)
  }
}

test "if neither fits, both are tried until one does" {
  (input_size, room, checkpoint_tick) = each((100, 200, 0), (2000, 600, 1))
  with Game = zigzag.open(64, add_size) {
    DiskControl.set_capacity(0)
    outage = 1s + 10ms * each(0..20)
    run_until_power_cut(() => {
      tick(input_size)
      expect not zigzag.wait_until_durable(1, outage) and Game.status().disk_error == :full
      expect DiskControl.call_count() < 150
      DiskControl.set_capacity(room)
      expect zigzag.wait_until_durable(1, 1s) and Game.status().checkpoint_tick == checkpoint_tick
    })
  }

  expect saved_tick_and_sum() == (1, input_size)
}

fn fill_root_with_logs() {
  for _ in 0..24 {
    with Game = zigzag.open(64, add_size) { run_until_power_cut(() => tick_durably(1)) }
  }
}

fn last_log() -> Size {
  manifest.load()?.logs.last()?.file.number else panic("the root is full of logs")
}

test "a checkpoint takes the place of a log that has gone bad" {
  fill_root_with_logs()
  with Game = zigzag.open(64, add_size) {
    disk.remove(last_log(), holder())
    run(() => tick_durably(1))
  }

  DiskControl.restart()
  expect saved_tick_and_sum() == (25, 25)
}

type BadFile { number: Size, goes_bad_at: MonotonicTime }

fn BadFile.is_hit(self, file: Size) -> Bool {
  file == @number and Clock.monotonic() >= @goes_bad_at
}

BadFile is Storage {
  forward lock, unlock, read_root, write_root, list, append, sync, remove

  fn read(self, file: Size, at: Size, size: Size) -> Storage.read {
    if @is_hit(file) { :failed(:broken) } else { Storage.read(file, at, size) }
  }

  fn truncate(self, file: Size, size: Size, owner: Owner) -> Storage.truncate {
    if @is_hit(file) { :failed(:broken) } else { Storage.truncate(file, size, owner) }
  }
}

test "a log that only ever gives errors has gone bad too" {
  fill_root_with_logs()
  bad_file = BadFile { number: last_log(), goes_bad_at: Clock.monotonic() + 1m }
  with Storage = bad_file, Game = zigzag.open(64, add_size) {
    _ = tasks.sleep(1m)
    run(() => tick_durably(1))
  }

  expect saved_tick_and_sum() == (25, 25)
}

// Returns whether the saver took the log for a bad one, and so saved a checkpoint in its place.
fn is_replaced_after_one_failed_read() -> Bool {
  while manifest.load()?.logs.size != manifest.max_logs {
    tick(1)
    DiskControl.fail_after(0, :error)
    expect save_step() fails :broken
    save_step()
  }

  tick(1)
  DiskControl.fail_after(0, :error)
  Storage.read.answer_next(:failed(:broken))
  for _ in 0..2 { expect save_step() fails :broken }
  save_step()
  expect Game.status().durable_tick == Game.status().tick
  Game.status().checkpoint_tick == Game.status().tick
}

test "one failed read doesn't make a log bad, if the read before it worked" {
  with Game = zigzag.open(64, add_size) {
    for _ in 0..2 { expect not is_replaced_after_one_failed_read() }
  }
}

test "two failed reads in a row make a log bad, even if the first was of another log" {
  fill_root_with_logs()
  with Game = zigzag.open(64, add_size) {
    disk.remove(last_log(), holder())
    tick(1)
    expect save_step() fails :broken
    save_step()
    expect is_replaced_after_one_failed_read()
  }
}

test "no input follows a bad log that an earlier checkpoint has only partly replaced" {
  fill_root_with_logs()
  with Game = zigzag.open(64, add_size) {
    expect Game.begin_checkpoint()
    tick(1)
    DiskControl.set_capacity(200)
    expect save_step() fails :full
    tick(1)
    DiskControl.set_capacity(0)
    expect save_step() fails :full
    expect save_step() fails :full
    expect Game.status().durable_tick == 25

    disk.remove(last_log(), holder())
    DiskControl.set_capacity(none)
    for _ in 0..4 {
      save_step() catch :broken {}
    }

    expect Game.status().durable_tick == 26
  }

  DiskControl.restart()
  expect saved_tick_and_sum() == (26, 26)
}

const image_size = 5 * max_record_size

type Event = small_tick(u8) | large_tick(u8) | pause(u8) | leave_room(u8) | error(u8)

fn Event.input(self) -> List<u8>? {
  match self {
    :small_tick(byte) => [byte]
    :large_tick(byte) => List.filled(3 * image_size, byte)
    :pause(_) | :leave_room(_) | :error(_) => none
  }
}

fn Event.happen(self) {
  match self {
    :small_tick(_) | :large_tick(_) => Game.tick(@input() else panic("a tick has an input"))
    :pause(ms) => _ = tasks.sleep(1ms * ms)
    :leave_room(units) => DiskControl.set_capacity(DiskControl.used_bytes() + 16 * Int(units))
    :error(calls) => DiskControl.fail_after(calls % 16, :error)
  }
}

fn listed_bytes() -> Size {
  saved = manifest.load() else panic("open writes a root")
  saved.chain.sum(checkpoint => checkpoint.file.size) + saved.logs.sum(log => log.file.size)
}

test "whatever went before, the last tick is saved once there's room for the world" (
  events: [Event; 16],
  stops_at_once: Bool,
) {
  inputs = events.filter_map(event => event.input())
  DiskControl.set_capacity(image_size)
  options = zigzag.Options { ..small_steps, checkpoint_interval: 4 }
  with Game = zigzag.open(word_count, rules, options) {
    run(() => {
      for event in events { event.happen() }
      DiskControl.fail_after(Size.largest(), :error)
      _ = tasks.sleep(1s)

      // A checkpoint of an earlier tick may be under way, and that's finished first.
      DiskControl.set_capacity(listed_bytes() + 2 * image_size)
      if not stops_at_once {
        expect zigzag.wait_until_durable(inputs.size, 3s)
        DiskControl.fail_after(0, :power_cut)
      }
    }) catch zigzag.NotSaved(_) {}
  }

  DiskControl.restart()
  with Game = zigzag.open(word_count, rules) {
    expect Game.status().tick == inputs.size and Game.words(0, word_count) == model(inputs)
  }
}
