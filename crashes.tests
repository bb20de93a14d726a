// The whole package under crashes, power cuts, disk errors, damage and races.

import cores
import sim
import tasks
import ./disk { Damaged }
import ./manifest
import ./session { Game }
import ./simulated_disk { DiskControl, Fault, SimulatedDisk }
import ./storage { DiskError, Storage }
import ./test_disk { FewCalls, SlowSync, holder }
import ./test_game { model, rules, run, word_count }
import ./test_saving { save_step, small_steps }
import ./zigzag

with Storage, DiskControl = SimulatedDisk.new()

// What the player knows, which outlasts a crash.
type History { inputs: List<List<u8>> = [], durable_tick: Size = 0 }

// Checks a world that was just opened, and forgets the ticks that it has lost.
fn History.check_recovery(edit self) {
  status = Game.status()
  expect @durable_tick <= status.tick <= @inputs.size and status.durable_tick == status.tick
  @inputs.truncate(status.tick)
  @durable_tick = status.tick
  expect Game.words(0, word_count) == model(@inputs)
}

type Step =
  | tick(u8)
  | tick_and_save(u8)
  | tick_everywhere
  | large_tick(u8)
  | save
  | checkpoint
  | fail_after(u8)

// Opens the world and takes the steps, and then drops all that's in memory, as a crash would.
fn History.live(edit self, steps: [Step]) {
  game = zigzag.open(word_count, rules, small_steps) catch DiskError(_) { return }
  with Game = take game {
    @check_recovery()
    for step in steps {
      match step {
        :tick(byte) | :tick_and_save(byte) => @tick([byte])
        :tick_everywhere => @tick([0, 64, 128, 192, 255])
        :large_tick(byte) => @tick(List.filled(1000, byte))
        :checkpoint => _ = Game.begin_checkpoint()
        :fail_after(calls) => DiskControl.fail_after(calls % 8, :error)
        :save => {}
      }

      if step is :save | :tick_and_save(_) {
        save_step() catch _ {}
      }

      expect Game.status().durable_tick >= @durable_tick
      @durable_tick = Game.status().durable_tick
    }

    expect Game.words(0, word_count) == model(@inputs)
  }
}

fn History.tick(edit self, input: [u8]) {
  Game.tick(input)
  @inputs.push(input)
}

// After one more power cut, the world is right, and the disk has no file that isn't needed.
fn History.check_ending(edit self) {
  DiskControl.restart()
  with Game = zigzag.open(word_count, rules) { @check_recovery() }
  saved = manifest.load() else panic("open writes a root")
  expect disk.list().size == saved.chain.size + saved.logs.size
}

// This saves a full image, then changes, then another full image, and has begun a fourth
// checkpoint.
const script: List<Step> = [
  :tick_everywhere,
  :save,
  :tick_and_save(200),
  :tick_and_save(200),
  :save,
  :tick_and_save(70),
  :tick_everywhere,
  :save,
  :tick_and_save(3),
  :tick_everywhere,
  :save,
  :tick_and_save(255),
  :tick_and_save(130),
]

const script_calls = 80

test "the script takes no more calls than the next test tries" {
  var history = History {}
  history.live(script)
  expect history.durable_tick == 9 and DiskControl.call_count() <= script_calls
  saved = manifest.load() else panic("open writes a root")
  expect saved.chain.size == 1 and saved.checkpoint_tick() == 6
}

test "a fault at any call of the disk loses no durable tick" {
  fault = each(Fault.all)
  is_power_cut_next = each(true, false)
  for calls in 0..script_calls {
    for seed in 0..3 {
      with Storage, DiskControl = SimulatedDisk.new(calls * 3 + seed) {
        var history = History {}
        DiskControl.fail_after(calls, fault)
        history.live(script)
        if is_power_cut_next { DiskControl.restart() }
        history.live([:tick_and_save(9), :tick_and_save(99), :save, :save])
        history.check_ending()
      }
    }
  }
}

data Life {
  steps: List<Step>,
  fault: (FewCalls<40>, Fault)?,
  capacity: u16?,
  ends_in_power_cut: Bool,
}

test "through any run of crashes, the world is the model's at a tick no older than the durable one" (
  seed: u8,
  lives: [Life; 4],
) {
  with Storage, DiskControl = SimulatedDisk.new(seed) {
    var history = History {}
    for life in lives {
      if life.fault is some((calls, fault)) { DiskControl.fail_after(calls, fault) }
      DiskControl.set_capacity(life.capacity.map(bytes => Size(bytes)))
      history.live(life.steps)
      if life.ends_in_power_cut { DiskControl.restart() }
    }

    history.check_ending()
  }
}

test "however often the same trouble comes back, the logs don't outgrow the root" (
  seed: u8,
  steps: [Step; 4],
) {
  with Storage, DiskControl = SimulatedDisk.new(seed) {
    var history = History {}
    for _ in 0..manifest.max_logs + 4 {
      history.live([:tick_everywhere] + steps)
      DiskControl.restart()
      expect manifest.load() is some(saved) and saved.logs.size <= manifest.max_logs
    }

    history.check_ending()
  }
}

// Each run begins a log, and crashes before its checkpoint is complete.
fn History.fill_root_with_logs(edit self) {
  for _ in 0..manifest.max_logs { @live([:tick_everywhere, :save]) }
  expect manifest.load()?.logs.size == manifest.max_logs
}

test "a fault at any call, while the last log moves to a new file, loses no tick" {
  with Storage, DiskControl = SimulatedDisk.new(each(0..3)) {
    var history = History {}
    history.fill_root_with_logs()
    steps: List<Step> = [:fail_after(u8(each(0..8))), :tick_and_save(9)]
    is_crash_next = each(true, false)
    history.live(if is_crash_next { steps } else { steps + [:tick_and_save(99)] })
    expect is_crash_next or history.durable_tick == manifest.max_logs + 2
    history.check_ending()
  }
}

test "a log that has moved leaves no file behind" {
  var history = History {}
  history.fill_root_with_logs()
  with Game = zigzag.open(word_count, rules) {
    Game.tick([1])
    save_step()
    expect disk.list().size == manifest.max_logs
  }
}

test "a log that has gone bad doesn't get a good checksum by moving" {
  var history = History {}
  history.fill_root_with_logs()
  file = manifest.load()?.logs.last()?.file else panic("the root is full of logs")
  with Game = zigzag.open(word_count, rules) {
    disk.remove(file.number, holder())
    expect Storage.append(file.number, List.filled(file.size, u8(0)), holder()) is :done

    // There's room for a copy of the log, and not for a checkpoint in its place.
    DiskControl.set_capacity(DiskControl.used_bytes() + 2 * file.size)
    expect run(() => Game.tick([1])) fails zigzag.NotSaved { cause: :full, durable_tick: 24 }
  }

  expect zigzag.open(word_count, rules) fails Damaged.file(file.number)
}

test "a tick that was recovered from an unsynced root isn't lost by a later power cut" {
  with Storage, DiskControl = SimulatedDisk.new(each(0..16)) {
    var history = History {}
    with Game = zigzag.open(word_count, rules) {
      history.tick([1])
      DiskControl.fail_after(2, :error)  // The append and the sync get through.
      expect save_step() fails :broken
    }

    history.live([])
    history.check_ending()
  }
}

test "a save with a bad byte or a missing file is refused, and nothing is removed" {
  var history = History {}
  history.live(script[..8])
  files = disk.list().sorted()
  expect files.size == 3  // A full image, its changes and a log.
  for file in files {
    :found(good) = Storage.read(file, 0, 1 << 20) else panic("the file was just listed")
    for at in 0..good.size by max(1, good.size / 200) {
      var bad = copy good
      bad[at] ^= 1
      disk.remove(file, holder())
      expect Storage.append(file, bad, holder()) is :done
      Storage.unlock(holder())
      expect zigzag.open(word_count, rules) fails Damaged.file(file)
    }

    disk.remove(file, holder())
    Storage.unlock(holder())
    expect zigzag.open(word_count, rules) fails Damaged.file(file)
    expect Storage.append(file, good, holder()) is :done and Storage.sync(file, holder()) is :done
  }

  history.check_ending()
}

test "a save whose root has a bad byte or is missing is refused, and nothing is removed" {
  var history = History {}
  history.live(script[..8])
  :found(good) = Storage.read_root() else panic("open writes a root")
  for at in 0..good.size {
    var bad = copy good
    bad[at] ^= 1
    Storage.read_root.answer_next(:found(bad))
    expect zigzag.open(word_count, rules) fails Damaged.root
  }

  Storage.read_root.answer_next(:missing)
  expect zigzag.open(word_count, rules) fails Damaged.root
  history.check_ending()
}

const race_inputs: List<List<u8>> = [
  [1, 70, 130, 255],
  [200],
  [200, 70],
  [130],
  [255, 1],
  [70],
  [200],
]

test "however the two threads interleave, a power cut leaves exactly one tick's world" {
  var history = History { inputs: race_inputs }
  with Game = zigzag.open(word_count, rules, small_steps) {
    DiskControl.fail_after(each(5, 12, 18, 25, 1000), :power_cut)
    simulate(only: [], () => {
      run(() => {
        for input in race_inputs {
          Game.tick(input)
          _ = tasks.sleep(1ms * Sim.below(12))
        }
      }) catch zigzag.NotSaved(_) {}
    })

    history.durable_tick = Game.status().durable_tick
    expect history.durable_tick == race_inputs.size or Game.status().disk_error == :broken
  }

  history.check_ending()
}

test "threads that tick and read at the same time only ever see whole ticks" {
  inputs = List<List<u8>>.filled(6, [3, 200])
  with Game = zigzag.open(word_count, rules, small_steps) {
    simulate(only: [], () => cores.each(3, core => {
      if core == 2 { return zigzag.keep_saving() }
      for _ in 0..3 {
        Game.tick(inputs[0])
        expect List.filled_by(6, n => model(inputs[..n + 1])).has(Game.words(0, word_count))
      }

      expect zigzag.wait_until_durable(6, 1h)
      if core == 0 { Game.stop() }
    }))
  }

  var history = History { inputs, durable_tick: 6 }
  history.check_ending()
}

test "ticks go on while the disk takes an hour to sync" {
  with Storage = SlowSync { time: 1h }, Game = zigzag.open(word_count, rules, small_steps) {
    run(() => {
      start = Clock.monotonic()
      for input in race_inputs {
        Game.tick(input)
        _ = tasks.sleep(16ms)
      }

      expect Clock.monotonic() - start < 1s and Game.status().durable_tick == 0
    })
  }

  var history = History { inputs: race_inputs, durable_tick: race_inputs.size }
  history.check_ending()
}
