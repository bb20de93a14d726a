// Copies a checkpoint's records out of the world, a batch at a time, under the game's lock.
//
// The saver does that between ticks. But the lock isn't fair, so when ticks run back to back it
// gets few turns. Each tick then copies a batch for it, which takes no longer than waiting for it
// would.

import ./manifest { Kind }
import ./memory { mapped_list }
import ./options { Options }
import ./records { max_record_size }
import ./world { World, blocks_for }

// The records of at most `blocks` blocks.
internal data Batch { bytes: List<u8> = [], blocks: Size = 0 }

// The batch has its memory from the start, since a tick that had to grow it would be a long one.
internal fn Batch.new(word_count: Size, options: Options) -> Batch {
  blocks = min(blocks_for(word_count), blocks_ahead(options))
  var bytes = mapped_list(blocks * max_record_size, u8(0), item_size: 1)
  bytes.clear()
  Batch { bytes }
}

// How many whole blocks' worth of bytes may wait for the saver. Beyond 4 MB, more gains little.
fn blocks_ahead(options: Options) -> Size { min(options.blocks_per_write, 8192) }

fn Batch.clear(edit self) {
  @bytes.clear()
  @blocks = 0
}

internal type Copier {
  kind: Kind = :full,
  next_block: Size? = none,
  ready: Batch,
  was_collected_since_tick: Bool = false,
}

internal fn Copier.new(word_count: Size, options: Options) -> Copier {
  Copier { ready: Batch.new(word_count, options) }
}

// Begins at the first block of the last freeze, and drops any records that are waiting.
internal fn Copier.start(edit self, kind: Kind) {
  @kind = kind
  @next_block = 0
  @ready.clear()
}

// Copies ahead if the saver has missed its turn, but never by more than one write's worth of bytes.
internal fn Copier.end_tick(edit self, world: World, options: Options) {
  if replace(edit @was_collected_since_tick, false) { return }
  room = blocks_ahead(options) - @ready.bytes.size.ceil_div(max_record_size)
  @copy_blocks(world, min(options.blocks_per_copy, room))
}

// Replaces `batch` with the records that are waiting, or if there are none, with those of the next
// `count` blocks. Its memory is used again for a later one. Returns whether those were the last.
internal fn Copier.collect(edit self, world: World, count: Size, edit batch: Batch) -> Bool {
  if @ready.blocks == 0 { @copy_blocks(world, count) }
  batch.clear()
  swap(edit batch, edit @ready)
  @was_collected_since_tick = true
  @next_block is none
}

fn Copier.copy_blocks(edit self, world: World, count: Size) {
  start = @next_block else return
  @next_block = records.encode(world, @kind, start, count, edit @ready.bytes)
  @ready.blocks += count
}
