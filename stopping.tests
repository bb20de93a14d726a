// A stopped game stays stopped until it's resumed.

import cores
import tasks
import ./session { Game }
import ./simulated_disk { DiskControl, SimulatedDisk }
import ./storage { Storage }
import ./test_disk { SlowSync }
import ./test_game { add_size, panic_of, run, saved_tick_and_sum }
import ./test_saving { stop_and_save }
import ./zigzag

with Storage, DiskControl = SimulatedDisk.new()

fn stop_and_fail_to_save() {
  DiskControl.fail_after(0, :error)
  expect stop_and_save() fails zigzag.NotSaved { cause: :broken, durable_tick: 0 }
}

test "a last save that failed is tried again, with no second stop" {
  with Game = zigzag.open(1, add_size) {
    Game.tick([1])
    stop_and_fail_to_save()
    for _ in 0..2 {
      expect tasks.limit_waits(1h, zigzag.keep_saving) succeeds
      expect Game.status().durable_tick == 1 and Game.status().disk_error is none
    }
  }

  expect saved_tick_and_sum(1) == (1, 1)
}

test "a tick after one stop too many panics, and isn't saved" {
  message = panic_of(() => with Game = zigzag.open(1, add_size) {
    Game.tick([1])
    stop_and_save()
    Game.stop()
    Game.tick([1])
  })

  expect message is some(text) and text.contains("resume")
  expect saved_tick_and_sum(1) == (1, 1)
}

test "a resumed game is saved until its next stop, after a failed save or a stop too many" {
  with Game = zigzag.open(1, add_size) {
    Game.tick([1])
    if each(true, false) {
      stop_and_fail_to_save()
    } else {
      stop_and_save()
      Game.stop()
    }

    Game.resume()
    run(() => {
      for _ in 0..100 {
        Game.tick([1])
        _ = tasks.sleep(16ms)
      }
    })
  }

  expect saved_tick_and_sum(1) == (101, 101)
}

test "resuming a game that isn't stopped does nothing, even while it's being saved" {
  with Game = zigzag.open(1, add_size) {
    Game.resume()
    run(() => {
      _ = tasks.sleep(1s)
      Game.resume()
      Game.tick([1])
    })
  }

  expect saved_tick_and_sum(1) == (1, 1)
}

test "resuming a stopped game while it's being saved panics" {
  message = with Storage = SlowSync { time: 1m } {
    panic_of(() => with Game = zigzag.open(1, add_size) {
      run(() => {
        Game.tick([1])
        Game.stop()
        _ = tasks.sleep(1s)
        Game.resume()
      })
    })
  }

  expect message is some(text) and text.contains("keep_saving is under way")
}

test "a second call of keep_saving panics while the first is under way" {
  message = panic_of(() => with Game = zigzag.open(1, add_size) {
    cores.each(2, _ => zigzag.keep_saving())
  })

  expect message == "only one call of zigzag.keep_saving may be under way"
}

test "a tick that races two other threads' stops is either saved or a panic" {
  simulate(only: [], () => {
    message = panic_of(() => with Game = zigzag.open(1, add_size) {
      cores.each(4, core => match core {
        0 => Game.tick([1])
        1 => zigzag.keep_saving()
        else => Game.stop()
      })
    })

    expect message is not some(text) or text.contains("resume")
    expect saved_tick_and_sum(1) == if message is none { (1, 1) } else { (0, 0) }
  })
}

type Call = tick | stop | resume | save | save_on_full_disk
type Outcome = saved | not_saved | not_stopped

fn save_for_a_minute() -> Outcome {
  tasks.limit_waits(1m, zigzag.keep_saving) catch failure {
    return if failure is zigzag.NotSaved(_) { :not_saved } else { :not_stopped }
  }

  :saved
}

test "after any stops, resumes and saves, saving ends by itself just if the game is stopped" (
  calls: [Call; 16],
) {
  var is_stopped = false, ticks = 0, saved_ticks = 0
  with Game = zigzag.open(1, add_size) {
    for call in calls {
      match call {
        :tick => if not is_stopped {
          Game.tick([1])
          ticks += 1
        }
        :stop => {
          Game.stop()
          is_stopped = true
        }
        :resume => {
          Game.resume()
          is_stopped = false
        }
        :save | :save_on_full_disk => {
          DiskControl.set_capacity(if call is :save { none } else { 0 })
          if call is :save { saved_ticks = ticks }
          expected: Outcome = if not is_stopped {
            :not_stopped
          } else if saved_ticks < ticks {
            :not_saved
          } else {
            :saved
          }

          expect save_for_a_minute() == expected and Game.status().durable_tick == saved_ticks
        }
      }
    }
  }

  expect saved_tick_and_sum(1) == (saved_ticks, saved_ticks)
}
