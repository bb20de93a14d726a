// Copies a checkpoint's records out of the world, a batch at a time, under the game's lock.
//
// The saver does that between ticks. But the lock isn't fair, so when ticks run back to back it
// gets few turns. Each tick then copies a batch for it, which takes no longer than waiting for it
// would.

import ./manifest { Kind }
import ./memory { mapped_list }
import ./options { Options }
import ./record_format { covers, covers_join }
import ./records { max_record_size }
import ./world { Snapshot, World, blocks_for }

// The records of at most `blocks` blocks.
internal data Batch { bytes: List<u8> = [], blocks: Size = 0 }

// The batch has its memory from the start, since a tick that had to grow it would be a long one.
internal fn Batch.new(word_count: Size, options: Options) -> Batch {
  blocks = min(blocks_for(word_count), blocks_ahead(options))
  var bytes = mapped_list(blocks * max_record_size, u8(0), item_size: 1)
  bytes.clear()
  Batch { bytes }
}

// How many whole blocks' worth of bytes may wait for the saver. Beyond 4 MB, more gains little.
fn blocks_ahead(options: Options) -> Size { min(options.blocks_per_write, 8192) }

fn Batch.clear(edit self) {
  @bytes.clear()
  @blocks = 0
}

// All the batches that the saver has collected since the last start, which are for the blocks
// before `end`.
internal spec data Collected { bytes: List<u8> = [], end: Int = 0 }

internal type Copier {
  internal readonly kind: Kind = :full,
  next_block: Size? = none,
  ready: Batch,
  was_collected_since_tick: Bool = false,
  // This is none until the first checkpoint begins.
  internal readonly collected: ProofOnly<Collected?> = proof_only(none),
}

// Whether the records that were collected, and then those that are waiting, cover the snapshot's
// blocks up to the next one to copy. That also keeps the progress within those blocks.
internal spec fn Copier.is_exact(self, snapshot: Snapshot) -> Bool {
  collected = @collected else return @next_block is none
  covers(collected.bytes, snapshot, @kind, 0, collected.end)
    and covers(@ready.bytes, snapshot, @kind, collected.end, @next_block else snapshot.blocks())
    and (@next_block is not some(next)
      or collected.end + @ready.blocks <= next <= snapshot.blocks())
}

internal fn Copier.new(word_count: Size, options: Options) -> Copier {
  claim result.collected is none and result.next_block is none

  Copier { ready: Batch.new(word_count, options) }
}

// Begins at the first block of the last freeze, and drops any records that are waiting.
internal fn Copier.start(edit self, kind: Kind) {
  claim @kind == kind and @collected == Collected {}
  claim every snapshot: Snapshot { @is_exact(snapshot) }

  @kind = kind
  @next_block = 0
  @ready.clear()
  @collected = proof_only(Collected {})
}

// Copies ahead if the saver has missed its turn, but never by more than one write's worth of bytes.
internal fn Copier.end_tick(edit self, world: World, options: Options) {
  claim @kind == old @kind and @collected == old @collected
  claim if (old self).is_exact(world.snapshot) { @is_exact(world.snapshot) }

  if replace(edit @was_collected_since_tick, false) { return }
  room = blocks_ahead(options) - @ready.bytes.size.ceil_div(max_record_size)
  @copy_blocks(world, min(options.blocks_per_copy, room))
}

// Replaces `batch` with the records that are waiting, or if there are none, with those of the next
// `count` blocks. Its memory is used again for a later one. Returns whether those were the last.
internal fn Copier.collect(edit self, world: World, count: Size, edit batch: Batch) -> Bool {
  spec snapshot = world.snapshot

  claim if (old self).is_exact(snapshot) {
    @is_exact(snapshot) and @has_handed_over(batch, old self, snapshot, count, result)
  }

  if @ready.blocks == 0 { @copy_blocks(world, count) }
  spec end = @next_block else snapshot.blocks()
  proof if @is_exact(snapshot) and @collected is some(before) {
    covers_join(before.bytes, @ready.bytes, snapshot, @kind, 0, before.end, end)
  }

  @collected = proof_only(
    if @collected is some(before) {
      Collected { bytes: before.bytes + @ready.bytes, end }
    } else {
      none
    }
  )
  batch.clear()
  swap(edit batch, edit @ready)
  @was_collected_since_tick = true
  @next_block is none
}

// What's true of a batch that has just been collected from the copier `earlier`.
internal spec fn Copier.has_handed_over(
  self,
  batch: Batch,
  earlier: Copier,
  snapshot: Snapshot,
  count: Int,
  is_last: Bool,
) -> Bool {
  before = earlier.collected else return @collected is none
  after = @collected else return false
  @kind == earlier.kind
    and after.bytes == before.bytes + batch.bytes
    and covers(batch.bytes, snapshot, @kind, before.end, after.end)
    and if is_last {
      covers(after.bytes, snapshot, @kind, 0, snapshot.blocks())
    } else {
      after.end > before.end or count == 0
    }
}

fn Copier.copy_blocks(edit self, world: World, count: Size) {
  spec snapshot = world.snapshot

  claim if (old self).is_exact(snapshot) {
    @is_exact(snapshot) and (@next_block is none or @ready.blocks == old @ready.blocks + count)
  }

  start = @next_block else return
  @next_block = records.encode(world, @kind, start, count, edit @ready.bytes)
  @ready.blocks += count

  spec waiting = old @ready.bytes
  spec added = @ready.bytes[waiting.size..]
  proof if (old self).is_exact(snapshot) and @collected is some(collected) {
    covers_join(
      waiting,
      added,
      snapshot,
      @kind,
      collected.end,
      start,
      @next_block else snapshot.blocks(),
    )
  }
}
