// Plays 10,000 ticks that use 6,400 of a million words, on a disk of the size that README.md
// advises.

import cores
import ../session { Game }
import ../simulated_disk { DiskControl, SimulatedDisk }
import ../storage { Storage }
import ../zigzag { World }

const word_count = 1_000_000
const used_words = 6400

fn sweep(edit world: World, input: [u8]) {
  for word in 0..used_words { world.set(word, world.get(word) + input.size) }
}

fn play_short_runs() {
  for _ in 0..20 {
    with Game = zigzag.open(word_count, sweep) {
      for _ in 0..500 { Game.tick([1; 9]) }
      Game.stop()
      zigzag.keep_saving()
    }
  }
}

fn play_long_run() {
  with Game = zigzag.open(word_count, sweep) {
    cores.each(2, core => {
      if core == 1 { return zigzag.keep_saving() }
      for tick in 1..=10_000 {
        Game.tick([1; 9])
        if not zigzag.wait_until_durable(tick, 1m) { panic("saving has stopped") }
        if Game.status().disk_error is not none { panic("the disk has filled") }
      }

      Game.stop()
    })
  }
}

fn main() {
  for is_one_run in [false, true] {
    with Storage, DiskControl = SimulatedDisk.new() {
      DiskControl.set_capacity(168_000)
      if is_one_run { play_long_run() } else { play_short_runs() }
      with Game = zigzag.open(word_count, sweep) {
        expected = List.filled_by(word_count, word => if word < used_words { 90_000 } else { 0 })
        if Game.status().tick != 10_000 { panic("a saved tick was lost") }
        if Game.words(0, word_count) != expected { panic("the recovered world is wrong") }
      }
    }
  }
}
