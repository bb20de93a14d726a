// Saves and recovers a world while its eras' numbers go round. Each checkpoint begins an era.

import ./manifest { Manifest }
import ./recovery
import ./session { Game }
import ./simulated_disk { DiskControl, SimulatedDisk }
import ./storage { Storage }
import ./tags { era_count }
import ./test_saving { save }
import ./zigzag { World }

with Storage, DiskControl = SimulatedDisk.new()

// These stripes' stamps expire just before the numbers go round, and just after.
const stripes = [0, 1, 61, 62, 63]
const stripe_words = 4096
const word_count = 64 * stripe_words - 100

// There are two ticks to an era. So a word is written again in the same era, the next, or the one
// after, or about when its stamp's number comes round, or never. Each period has its own blocks.
const periods = [1, 2, 4, 2 * era_count - 2, 2 * era_count, 2 * era_count + 2, 512]

fn written_at(tick: Int) -> List<Int> {
  stripes.flat_map(stripe => {
    List.filled_by(periods.size, at => stripe * stripe_words + 512 * at + tick % periods[at])
  })
}

fn rules(edit world: World, _input: [u8]) {
  for word in written_at(world.tick) { world.set(word, world.get(word) *% 31 +% world.tick) }
}

type Model { words: List<Int> = List.filled(word_count, 0), tick: Size = 0 }

fn Model.play(edit self) {
  Game.tick([])
  @tick += 1
  for word in written_at(@tick) { @words[word] = @words[word] *% 31 +% @tick }
}

// Plays one tick before a checkpoint begins, and one before it's copied out.
fn Model.play_era(edit self) -> Manifest {
  @play()
  expect Game.begin_checkpoint()
  @play()
  save()
  saved = manifest.load() else panic("open writes a root")
  expect saved.checkpoint_tick() == @tick - 1
  saved
}

test "every checkpoint recovers while the eras' numbers go round twice" {
  set_time_limit(120s)
  with Game = zigzag.open(word_count, rules) {
    var model = Model {}
    for era in 1..=2 * era_count + 2 {
      saved = model.play_era()
      expect recovery.recover(saved, rules).words(0, word_count) == model.words

      // A full image here would hide a changed word that was missed.
      if era > 2 and (era + 1) % era_count <= 2 { expect saved.chain.last()?.kind == :changes }
    }
  }
}

test "a power cut as the eras' numbers go round loses nothing, and its changes can be built on" {
  var model = Model {}
  for eras in [era_count + each(-1, 0, 1), 1, 0] {
    with Game = zigzag.open(word_count, rules) {
      expect Game.status().tick == model.tick and Game.words(0, word_count) == model.words
      for era in 1..=eras {
        saved = model.play_era()
        if era == eras { expect saved.chain.last()?.kind == :changes }
      }
    }

    DiskControl.restart()
  }
}
