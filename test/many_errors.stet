// Fills the root with logs by 24 disk errors, and then plays through a checkpoint of 4 million
// words on real threads, with the default options.

import cores
import tasks
import ../session { Game }
import ../simulated_disk { DiskControl, SimulatedDisk }
import ../storage { Storage }
import ../zigzag { World }

const word_count = 4_000_000

fn fill(edit world: World, _input: [u8]) {
  if world.tick == 1 {
    for word in 0..world.size { world.set(word, word + 1) }
  }

  world.set(0, world.tick)
}

fn play() {
  for tick in 1..=24 {
    DiskControl.fail_after(0, :error)
    Game.tick([1])
    if not zigzag.wait_until_durable(tick, 1m) { panic("a tick wasn't saved after one error") }
  }

  if not Game.begin_checkpoint() { panic("no checkpoint began") }
  for _ in 0..100 {
    _ = tasks.sleep(1ms)
    Game.tick([1])
  }

  Game.stop()
}

fn main() {
  with Storage, DiskControl = SimulatedDisk.new() {
    with Game = zigzag.open(word_count, fill) {
      cores.each(2, core => if core == 1 { zigzag.keep_saving() } else { play() })
    }

    with Game = zigzag.open(word_count, fill) {
      expected = List.filled_by(word_count, word => if word == 0 { 124 } else { word + 1 })
      if Game.status().tick != 124 { panic("a saved tick was lost") }
      if Game.words(0, word_count) != expected { panic("the recovered world is wrong") }
    }
  }
}
