// Cancels runs on real threads, where the saver may never have to wait and the second is a real
// one.

import cores
import tasks
import ../session { Game }
import ../simulated_disk { SimulatedDisk }
import ../storage { Storage }
import ../zigzag { World }

data Quit {}

fn rules(edit world: World, _input: [u8]) { world.set(0, world.tick) }

fn tick_for(time: Duration) {
  start = Clock.monotonic()
  while Clock.monotonic() - start < time { Game.tick([]) }
}

fn check_all_is_saved() {
  status = Game.status()
  if status.checkpoint_tick != status.tick { panic("the last tick has no checkpoint") }
}

fn main() {
  with Storage = SimulatedDisk.new(), Game = zigzag.open(1, rules) {
    tasks.limit_waits(50ms, () => cores.each(2, core => {
      if core == 1 { return zigzag.keep_saving() }
      tick_for(100ms)
      Game.stop()
    }))

    check_all_is_saved()
    Game.resume()
    start = Clock.monotonic()
    cores.each(2, core => {
      if core == 1 { return zigzag.keep_saving() }
      tick_for(10ms)
      fail Quit {}
    }) catch Quit(_) {}

    check_all_is_saved()
    took = Clock.monotonic() - start
    if took < 1s { panic("the saver didn't wait for the stop") }
    Console.print("a failed game was saved, and ended after {took}")
  }
}
