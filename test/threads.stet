// Plays a world of a million words on real threads, cuts the power at some point of each run, and
// compares what's recovered with a plain list.

import cores
import random
import ../session { Game }
import ../simulated_disk { DiskControl, SimulatedDisk }
import ../storage { Storage }
import ../zigzag { World }

const word_count = 1_000_003
const runs = 40
const max_unsaved_ticks = 3

// Most ticks write a few words, and some write many, so both kinds of checkpoint are made.
fn written_words(input: [u8]) -> List<Int> {
  var rng = random.new(input.load_le64(0))
  count = if rng.below(60) == 0 { 20_000 } else { 100 }
  List.filled_by(count, _ => rng.below(word_count))
}

fn rules(edit world: World, input: [u8]) {
  for word in written_words(input) { world.set(word, world.get(word) *% 31 +% world.tick) }
}

// A tick that was lost is played again with another input.
fn input_for(run: Int, tick: Int) -> [u8; 8] { u64(tick * runs + run).le_bytes() }

fn play_until_the_disk_fails(run: Int) {
  cores.each(2, core => {
    if core == 1 { return zigzag.keep_saving() }
    while Game.status().disk_error is none {
      tick = Game.status().tick + 1
      if zigzag.wait_until_durable(max(tick - max_unsaved_ticks, 0), 10ms) {
        Game.tick(input_for(run, tick))
      }
    }

    Game.stop()
  }) catch zigzag.NotSaved(_) {}
}

fn main() {
  options = zigzag.Options { checkpoint_interval: 10, blocks_per_write: 1024 }
  var model = List.filled(word_count, 0), model_tick = 0, rng = random.new(1)
  with Storage, DiskControl = SimulatedDisk.new() {
    for run in 0..runs {
      before = with Game = zigzag.open(word_count, rules, options) {
        DiskControl.fail_after(rng.below(400), :power_cut)
        play_until_the_disk_fails(run)
        Game.status()
      }

      DiskControl.restart()
      with Game = zigzag.open(word_count, rules, options) {
        recovered = Game.status()
        if recovered.tick < before.durable_tick { panic("a durable tick was lost") }
        for tick in model_tick + 1..=recovered.tick {
          for word in written_words(input_for(run, tick)) {
            model[word] = model[word] *% 31 +% tick
          }
        }

        model_tick = recovered.tick
        if Game.words(0, word_count) != model { panic("the recovered world is wrong") }
        if run == runs - 1 and recovered.checkpoint_tick == 0 { panic("no checkpoint was saved") }
      }
    }
  }

  Console.print("{runs} recoveries were exact, over {model_tick} ticks")
}
