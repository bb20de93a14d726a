// When `keep_saving` succeeds, every tick played before the stop is durable, even after a cancel.

import sim
import tasks
import ./session { Game }
import ./simulated_disk { DiskControl, SimulatedDisk }
import ./storage { Storage }
import ./test_game { add_size, run, saved_tick_and_sum }
import ./zigzag

with Storage, DiskControl = SimulatedDisk.new()

fn play(ticks: Size) {
  for _ in 0..ticks {
    Game.tick([1])
    _ = tasks.sleep(16ms)
  }
}

// Stands for work on the game's thread, which a cancel doesn't cut short.
fn work_for(time: Duration) { _ = tasks.uncanceled(1h, () => tasks.sleep(time)) }

test "a canceled run saves the ticks up to its stop, and so does the next run" {
  with Game = zigzag.open(64, add_size) {
    _ = tasks.within(1s, () => run(() => {
      Game.tick([1])
      _ = tasks.sleep(1h)
      work_for(16ms)
      Game.tick([1])
    }))

    expect Game.status().durable_tick == 2
    run(() => play(100))
    expect Game.status().durable_tick == 102
  }

  DiskControl.restart()
  expect saved_tick_and_sum() == (102, 102)
}

test "with no stop, a canceled call checkpoints the last tick after a second, and fails" {
  sim.set_max_delay(0ms)
  with Game = zigzag.open(64, add_size) {
    play(3)
    start = Clock.monotonic()
    var message = ""
    tasks.limit_waits(1m, zigzag.keep_saving) catch failure { message = "{failure}" }
    expect message == "the game wasn't stopped, and tick 3 is durable"
    expect Clock.monotonic() - start == 1m + 1s
  }

  DiskControl.restart()
  expect saved_tick_and_sum() == (3, 3)
  with Game = zigzag.open(64, add_size) { expect Game.status().checkpoint_tick == 3 }
}

test "wherever a cancel falls, a stop within the second loses no tick" {
  with Game = zigzag.open(64, add_size, zigzag.Options { checkpoint_interval: 2 }) {
    simulate(only: [], () => tasks.limit_waits(1ms * Sim.below(100), () => run(() => {
      for _ in 0..5 {
        work_for(1ms * Sim.below(40))
        Game.tick([1])
      }
    })))
  }

  DiskControl.restart()
  expect saved_tick_and_sum() == (5, 5)
}
