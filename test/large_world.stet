// Plays a world of 16 million words back to back on real threads, so that ticks do much of the
// copying. Then it cuts the power, and compares what's recovered with a plain list.

import cores
import random
import ../session { Game }
import ../simulated_disk { DiskControl, SimulatedDisk }
import ../storage { Storage }
import ../zigzag { World }

const word_count = 16_000_000

// This is enough for the eras' numbers to go round.
const checkpoints = 140

// A tick writes a moving run of whole blocks, and some scattered words.
fn each_written(tick: Int, write: fn(Int)) {
  first = tick * 1600 % (word_count - 50_000)
  for word in first..first + 50_000 { write(word) }
  var rng = random.new(tick)
  for _ in 0..1000 { write(rng.below(word_count)) }
}

fn rules(edit world: World, _input: [u8]) {
  tick = world.tick
  each_written(tick, word => world.set(word, world.get(word) *% 31 +% tick))
}

fn play_and_cut_power() {
  for _ in 0..checkpoints {
    last = Game.status().checkpoint_tick
    while Game.status().checkpoint_tick == last { Game.tick([]) }
  }

  for _ in 0..10 { Game.tick([]) }
  DiskControl.fail_after(0, :power_cut)
  Game.stop()
}

fn main() {
  with Storage, DiskControl = SimulatedDisk.new() {
    before = with Game =
        zigzag.open(word_count, rules, zigzag.Options { checkpoint_interval: 10 }) {
      cores.each(2, core => if core == 1 {
        zigzag.keep_saving()
      } else {
        play_and_cut_power()
      }) catch zigzag.NotSaved(_) {}

      Game.status()
    }

    DiskControl.restart()
    with Game = zigzag.open(word_count, rules) {
      recovered = Game.status().tick
      if recovered < before.durable_tick { panic("a durable tick was lost") }
      var model = List.filled(word_count, 0)
      for tick in 1..=recovered {
        each_written(tick, word => { model[word] = model[word] *% 31 +% tick })
      }

      if Game.words(0, word_count) != model { panic("the recovered world is wrong") }
      Console.print("the recovery was exact, after {recovered} ticks")
    }
  }
}
