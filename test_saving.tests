// Lets a test set the pace of saving.

import ./options { Options }

// With these, a checkpoint takes a step for each block.
pub const block_by_block = Options { blocks_per_write: 1 }

// With these, a checkpoint takes several steps of two batches each, and ticks fall between them.
pub const small_steps = Options { checkpoint_interval: 2, blocks_per_copy: 1, blocks_per_write: 2 }
