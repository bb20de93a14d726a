// A disk of the size that README.md advises is enough, however much of the world is empty.

import ./session { Game }
import ./simulated_disk { DiskControl, SimulatedDisk }
import ./storage { Storage }
import ./test_disk { SlowSync }
import ./test_game { add_size, run_until_power_cut, saved_tick_and_sum, tick_durably }
import ./test_saving { block_by_block, play_and_stop, save, stop_and_save }
import ./zigzag { World }

with Storage, DiskControl = SimulatedDisk.new()

const word_count = 1_000_000
const used_words = 6400

fn appended_bytes() -> Int { Storage.append.calls.sum(call => call.args.bytes.size) }

fn fill_used(edit world: World, _input: [u8]) {
  if world.tick == 1 {
    for word in 0..used_words { world.set(word, word + 1) }
  }

  world.set(0, world.tick)
}

test "one changed word of a mostly empty world makes a small checkpoint" {
  play_and_stop(zigzag.open(word_count, fill_used), [1])
  before = appended_bytes()
  play_and_stop(zigzag.open(word_count, fill_used), [1])
  expect appended_bytes() - before < 1000
}

type BlockCount = Int where 1 <= it <= 100
type WordCount = Int where 1 <= it <= 64
type FewIntervals = Int where 1 <= it <= 6

// The first `words` words of each of some blocks in a row.
data Area { first_block: u8, blocks: BlockCount, words: WordCount }

const area_world_size = 400 * 64

fn Area.input(self) -> List<u8> { [@first_block, u8(@blocks), u8(@words)] }

fn write_area(edit world: World, input: [u8]) {
  for block in Int(input[0])..Int(input[0]) + input[1] {
    for place in 0..Int(input[2]) { world.set(64 * block + place, world.tick) }
  }
}

// `during` is written while each checkpoint is being saved, and `between` at the other ticks.
data Phase { during: Area, between: Area, intervals: FewIntervals }

const interval = 4
const logged_input_size = 4

test "wherever a game writes, the room that's advised for its words so far is enough" (
  runs: [[Phase; 3]; 2],
) {
  var words_by_block = Map<Int, Int>()
  for phases in runs {
    options = zigzag.Options { checkpoint_interval: interval }
    with Game = zigzag.open(area_world_size, write_area, options) {
      for phase in phases {
        for ticks_before in 0..phase.intervals * interval {
          area = if ticks_before % interval == 0 { phase.during } else { phase.between }
          Game.tick(area.input())
          for block in Int(area.first_block)..area.first_block + area.blocks {
            words_by_block[block] = max(words_by_block.get(block) else 0, area.words)
          }

          image_size = words_by_block.values().sum(words => min(16 + 8 * words, 520))
          DiskControl.set_capacity(3 * image_size + 2 * interval * logged_input_size)
          if Game.status().tick % interval != 0 { expect save() succeeds }
        }
      }

      expect stop_and_save() succeeds
    }
  }
}

test "a few changed words make a small checkpoint, however thinly the others are spread" {
  used = Area { first_block: 0, blocks: each(10, 100), words: each(1, 2, 8, 63, 64) }
  play_and_stop(zigzag.open(area_world_size, write_area), used.input())
  before = appended_bytes()
  changed = Area { first_block: 2, blocks: 5, words: 1 }
  play_and_stop(zigzag.open(area_world_size, write_area), changed.input())
  expect appended_bytes() - before == logged_input_size + 5 * 24
}

fn crash_at(last_tick: Size) {
  with Game = zigzag.open(640, add_size, block_by_block) {
    run_until_power_cut(() => {
      while Game.status().tick < last_tick { tick_durably(100) }
    })
  }
}

// The second interval's copy of the last log doesn't fit, so a checkpoint has to take its place.
test "the advised room saves every tick, even if crashes fill the root with logs twice in a row" {
  DiskControl.set_capacity(3 * 5200 + 2 * 600 * 101)
  with Storage = SlowSync { time: 10ms } {
    for start in [0, 620] {
      for ticks in 1..=23 { crash_at(start + ticks) }
      crash_at(start + 620)
    }
  }

  expect saved_tick_and_sum(640) == (1240, 124_000)
}
