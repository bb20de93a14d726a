// Laws about several calls of a World or a Session. This file is only here for its proofs.

import ./options { Options }
import ./session { Session }
import ./world { World }

pub data Write { word: Size, value: Int }

// Whatever is written after a freeze, a word that's copied out is as it stood at the freeze.
// Copying changes nothing, so this covers each word of a checkpoint.
pub fn copy_after_writes(edit world: World, writes: [Write], word: Size) -> Int {
  require word < world.size
  claim result == (old world).latest(word)

  _ = world.freeze()
  write_all(edit world, writes)
  world.get_frozen(word)
}

// Whatever is written while a checkpoint is saved, its changes have every word that differs from
// the freeze before, and its full image has every word that isn't 0.
pub fn changes_between_freezes(edit world: World, between: [Write], during: [Write]) {
  claim every word in 0..world.size {
    world.is_saved(word, :changes) or world.frozen(word) == (old world).latest(word)
  }

  claim every word in 0..world.size { world.is_saved(word, :full) or world.frozen(word) == 0 }

  _ = world.freeze()
  write_all(edit world, between)
  _ = world.freeze()
  write_all(edit world, during)
}

fn write_all(edit world: World, writes: [Write]) {
  for write in writes { world.set(write.word, write.value) }
}

// A tick function that runs its input as a script, so it may write any values to any words.
fn scripted_rules(edit world: World, script: [u8]) {
  for command in script.chunks(17) {
    (word, operand) = (Int.wrap(command.load_le64(1)), command.load_le64(9))
    match command[0] {
      0 => world.set(word, Int.wrap(operand))
      1 => world.set(word, world.get(Int.wrap(operand)) +% world.tick)
      2 => world.set_float(word, F64.from_bits(operand))
      else => world.set_float(word, world.get_float(word) + F64.from_bits(operand))
    }
  }
}

// Whatever ticks a game plays after a checkpoint begins, its snapshot is the world as it was then.
pub fn play_during_checkpoint(take world: World, options: Options, inputs: [List<u8>]) -> Session {
  require world.tick > 0
  claim if world.is_original {
    result.world.is_original and result.world.snapshot.words == world.all_latest()
  }

  spec start = world
  var game = session.new(world, scripted_rules, 0, 0, options)
  _ = game.begin_checkpoint()
  for input in inputs {
    invariant game.is_saving_checkpoint()
    invariant if start.is_original {
      game.world.is_original and game.world.snapshot.words == start.all_latest()
    }

    game.tick(input)
  }

  game
}
