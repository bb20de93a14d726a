// A disk of the size that README.md advises is enough, however much of the world is empty.

import ./session { Game }
import ./simulated_disk { DiskControl, SimulatedDisk }
import ./storage { Storage }
import ./zigzag { World }

with Storage, DiskControl = SimulatedDisk.new()

const word_count = 1_000_000
const used_words = 6400

fn play_and_save(size: Size, take rules: zigzag.Rules, input: [u8]) {
  with Game = zigzag.open(size, rules) {
    Game.tick(input)
    Game.stop()
    zigzag.keep_saving()
  }
}

fn appended_bytes() -> Int { Storage.append.calls.sum(call => call.args.bytes.size) }

fn fill_used(edit world: World, _input: [u8]) {
  if world.tick == 1 {
    for word in 0..used_words { world.set(word, word + 1) }
  }

  world.set(0, world.tick)
}

test "one changed word of a mostly empty world makes a small checkpoint" {
  play_and_save(word_count, fill_used, [1])
  before = appended_bytes()
  play_and_save(word_count, fill_used, [1])
  expect appended_bytes() - before < 1000
}
