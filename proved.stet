// Laws about several calls of a World. This file is only here for its proofs.

import ./world { World }

pub data Write { word: Size, value: Int }

// Whatever is written after a freeze, a word that's copied out is as it stood at the freeze.
// Copying changes nothing, so this covers each word of a checkpoint.
pub fn copy_after_writes(edit world: World, writes: [Write], word: Size) -> Int {
  require word < world.size
  claim result == (old world).latest(word)

  _ = world.freeze()
  write_all(edit world, writes)
  world.get_frozen(word)
}

// Whatever is written while a checkpoint is saved, its changes have every word that differs from
// the freeze before, and its full image has every word that isn't 0.
pub fn changes_between_freezes(edit world: World, between: [Write], during: [Write]) {
  claim every word in 0..world.size {
    world.is_saved(word, :changes) or world.frozen(word) == (old world).latest(word)
  }

  claim every word in 0..world.size { world.is_saved(word, :full) or world.frozen(word) == 0 }

  _ = world.freeze()
  write_all(edit world, between)
  _ = world.freeze()
  write_all(edit world, during)
}

fn write_all(edit world: World, writes: [Write]) {
  for write in writes { world.set(write.word, write.value) }
}
