// Laws about several calls of a World. This file is only here for its proofs.

import ./world { World, block_words }

pub data Write { word: Size, value: Int }

// Whatever is written after a freeze, the blocks that are copied out hold the words as they stood
// at the freeze. Copying changes nothing, so this covers each batch of a checkpoint.
pub fn copy_after_writes(edit world: World, writes: [Write], blocks: [Size], edit into: [Int]) {
  require into.size == blocks.size * block_words
  tested claim every at in 0..into.size {
    into[at] == (old world).latest(blocks[at / block_words] * block_words + at % block_words)
  }

  _ = world.freeze()
  write_all(edit world, writes)
  world.copy_frozen(blocks, edit into)
}

// Any word that differs from one freeze to the next is in a block that's reported as changed.
pub fn changes_between_freezes(edit world: World, writes: [Write]) -> List<Bool> {
  tested claim every word in 0..world.size {
    result[word / block_words] or world.latest(word) == (old world).latest(word)
  }

  _ = world.freeze()
  write_all(edit world, writes)
  world.freeze()
}

fn write_all(edit world: World, writes: [Write]) {
  for write in writes { world.set(write.word, write.value) }
}
