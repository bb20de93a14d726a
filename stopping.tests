// A stopped game stays stopped until it's resumed.

import tasks
import ./session { Game }
import ./simulated_disk { DiskControl, SimulatedDisk }
import ./storage { Storage }
import ./test_game { add_size, panic_of, saved_tick_and_sum }
import ./zigzag

with Storage, DiskControl = SimulatedDisk.new()

fn stop_and_fail_to_save() {
  Game.tick([1])
  Game.stop()
  DiskControl.fail_after(0, :error)
  expect zigzag.keep_saving() fails zigzag.NotSaved { cause: :broken, durable_tick: 0 }
}

fn save_and_stop_again() {
  Game.tick([1])
  Game.stop()
  zigzag.keep_saving()
  Game.stop()
}

test "a last save that failed is tried again, with no second stop" {
  with Game = zigzag.open(1, add_size) {
    stop_and_fail_to_save()
    for _ in 0..2 {
      expect tasks.limit_waits(1h, zigzag.keep_saving) succeeds
      expect Game.status().durable_tick == 1 and Game.status().disk_error is none
    }
  }

  expect saved_tick_and_sum(1) == (1, 1)
}

test "a tick after one stop too many panics, and isn't saved" {
  message = panic_of(() => with Game = zigzag.open(1, add_size) {
    save_and_stop_again()
    Game.tick([1])
  })

  expect message is some(text) and text.contains("resume")
  expect saved_tick_and_sum(1) == (1, 1)
}
