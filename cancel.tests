// When `keep_saving` succeeds, every tick played before the stop is durable, even after a cancel.

import sim
import tasks
import ./session { Game }
import ./simulated_disk { DiskControl, SimulatedDisk }
import ./storage { Storage }
import ./test_disk { SlowSync }
import ./test_game {
  Quit, add_size, model, no_replay, rules, run, saved_tick_and_sum, word_count, words_after_restart,
}
import ./test_saving { stop_and_save }
import ./zigzag

with Storage, DiskControl = SimulatedDisk.new()

fn play(ticks: Size) {
  for _ in 0..ticks {
    Game.tick([1])
    _ = tasks.sleep(16ms)
  }
}

// Stands for work on the game's thread, which a cancel doesn't cut short.
fn work_for(time: Duration) { _ = tasks.uncanceled(1h, () => tasks.sleep(time)) }

test "a canceled run saves the ticks up to its stop, and so does the next run" {
  with Game = zigzag.open(64, add_size) {
    _ = tasks.within(1s, () => run(() => {
      Game.tick([1])
      _ = tasks.sleep(1h)
      work_for(16ms)
      Game.tick([1])
    }))

    expect Game.status().durable_tick == 2
    Game.resume()
    run(() => play(100))
    expect Game.status().durable_tick == 102
  }

  DiskControl.restart()
  expect saved_tick_and_sum() == (102, 102)
}

test "with no stop, a canceled call checkpoints the last tick after a second, and fails" {
  sim.set_max_delay(0ms)
  with Game = zigzag.open(64, add_size) {
    play(3)
    start = Clock.monotonic()
    var message = ""
    tasks.limit_waits(1m, zigzag.keep_saving) catch failure { message = "{failure}" }
    expect message == "the game wasn't stopped, and tick 3 is durable"
    expect Clock.monotonic() - start == 1m + 1s
  }

  DiskControl.restart()
  expect saved_tick_and_sum() == (3, 3)
  with Game = zigzag.open(64, add_size) { expect Game.status().checkpoint_tick == 3 }
}

test "wherever a cancel falls, a stop within the second loses no tick" {
  with Game = zigzag.open(64, add_size, zigzag.Options { checkpoint_interval: 2 }) {
    simulate(only: [], () => tasks.limit_waits(1ms * Sim.below(100), () => run(() => {
      for _ in 0..5 {
        work_for(1ms * Sim.below(40))
        Game.tick([1])
      }
    })))
  }

  DiskControl.restart()
  expect saved_tick_and_sum() == (5, 5)
}

test "saving goes on during that second" {
  with Game = zigzag.open(64, add_size) {
    tasks.limit_waits(1s, () => run(() => {
      work_for(1500ms)
      Game.tick([1])
      work_for(400ms)
      expect Game.status().durable_tick == 1
    }))
  }
}

test "a stop before the call counts, even if the call is canceled from the start" {
  with Game = zigzag.open(64, add_size) {
    play(1)
    Game.stop()
    start = Clock.monotonic()
    tasks.limit_waits(each(0s, 1h), zigzag.keep_saving)
    expect Game.status().checkpoint_tick == 1 and Clock.monotonic() - start < 1s
  }
}

test "a stop after the second is left for the next call, whatever the saver was doing" {
  sim.set_max_delay(0ms)
  with Storage = SlowSync { time: each(0ms, 700ms) }, Game = zigzag.open(64, add_size) {
    delay = each(110ms, 1s, 1m)
    expect tasks.limit_waits(1s, () => run(() => {
      work_for(1900ms)
      Game.tick([1])
      work_for(delay)
      Game.tick([1])
    })) fails zigzag.NotStopped { disk_error: none, .. }

    if each(true, false) { Game.stop() }
    zigzag.keep_saving()
    expect Game.status().checkpoint_tick == 2
    Game.resume()
    run(() => play(100))
  }

  expect saved_tick_and_sum() == (102, 102)
}

test "a game that never stops ticking doesn't hold up the last save" {
  sim.set_max_delay(0ms)
  with Storage = SlowSync { time: 20ms }, Game = zigzag.open(64, add_size) {
    start = Clock.monotonic()
    _ = tasks.all(
      () => play(1000),
      () => {
        expect tasks.limit_waits(1s, zigzag.keep_saving) fails zigzag.NotStopped {
          disk_error: none,
          ..,
        }

        expect Game.status().checkpoint_tick >= 125 and Clock.monotonic() - start < 2200ms
      },
    )
  }
}

test "the wait for a stop costs a slow disk none of its five seconds" {
  sim.set_max_delay(0ms)
  with Storage = SlowSync { time: 2400ms }, Game = zigzag.open(64, add_size) {
    tasks.limit_waits(1s, () => run(() => {
      Game.tick([1])
      work_for(1016ms)
    }))

    expect Game.status().checkpoint_tick == 1
  }
}

test "a disk that hangs ends the call five seconds after the cancel, and both troubles are told" {
  sim.set_max_delay(0ms)
  with Storage = SlowSync { time: 1h }, Game = zigzag.open(64, add_size) {
    play(1)
    start = Clock.monotonic()
    expect tasks.limit_waits(1s, zigzag.keep_saving) fails zigzag.NotStopped {
      durable_tick: 0,
      disk_error: some(:interrupted),
    }

    expect Clock.monotonic() - start == 6s
  }
}

test "a run that fails or is canceled still saves" {
  simulate(only: [], () => with Game = zigzag.open(word_count, rules) {
    expect run(() => {
      Game.tick([1])
      if Game.status().tick == 1 { fail Quit {} }
    }) fails Quit {}

    expect Game.status().checkpoint_tick == 1
    _ = tasks.within(1s, () => run(() => {
      _ = tasks.sleep(1h)
      Game.tick([2])
    }))
  })

  expect words_after_restart(no_replay) == model([[1], [2]])
}

test "a stop and one more call save the ticks after a cancel, and the next run saves as usual" {
  with Game = zigzag.open(word_count, rules) {
    simulate(only: [], () => {
      _ = tasks.within(1s, () => run(() => {
        _ = tasks.sleep(1h)
        Game.tick([1])
      }))
    })

    stop_and_save()
    expect Game.status().checkpoint_tick == 1
    Game.resume()
    run(() => {
      _ = tasks.sleep(1m)
      Game.tick([2])
    })
  }

  expect words_after_restart(no_replay) == model([[1], [2]])
}

test "a cancel in the middle of any call of the disk loses nothing" {
  with Game = zigzag.open(word_count, rules, zigzag.Options {
    checkpoint_interval: 1,
    blocks_per_write: 2,
  }) {
    Game.tick([1, 70, 130, 200, 255])
    Game.tick([200])
    expect tasks.within(1ms * each(0..60), zigzag.keep_saving) fails zigzag.NotStopped {
      durable_tick: 2,
      disk_error: none,
    }
  }

  expect words_after_restart(no_replay) == model([[1, 70, 130, 200, 255], [200]])
}
