// Chooses, writes and loads checkpoints.
//
// A checkpoint's file is a row of records, each a block's number and then its words. All of those
// take 8 bytes, and are little-endian.

import ./disk { Damaged, SavedFile }
import ./manifest { Checkpoint, Kind }
import ./storage { DiskError }
import ./world { World, block_words, blocks_for }

pub const record_size = 8 + 8 * block_words

// This keeps the manifest small when there are many checkpoints with few changes.
pub const max_chain_size = 64

const records_per_read = 512

// Saves just the changes as long as they and those already in the chain are smaller than a full
// image. So recovery reads at most two images' worth.
pub fn choose_kind(chain: [Checkpoint], changed_blocks: Size) -> Kind {
  image = chain.first() else return :full
  changes_size = chain[1..].sum(checkpoint => checkpoint.file.size) + changed_blocks * record_size
  if chain.size < max_chain_size and changes_size < image.file.size { :changes } else { :full }
}

// A checkpoint that's being written.
pub type Draft { pub readonly checkpoint: Checkpoint, blocks: List<Size>, blocks_written: Size = 0 }
  where blocks_written <= blocks.size

// Plans a checkpoint to follow `chain`. `is_changed` is what freezing the world at `tick` returned.
pub fn Draft.new(chain: [Checkpoint], tick: Size, is_changed: [Bool], file: SavedFile) -> Draft {
  kind = choose_kind(chain, is_changed.count(changed => changed))
  var blocks = List<Size>()
  for block, changed in is_changed {
    if changed or kind is :full { blocks.push(block) }
  }

  Draft { checkpoint: Checkpoint { kind, tick, file }, blocks }
}

pub fn Draft.is_complete(self) -> Bool { @blocks_written == @blocks.size }

// Durably writes up to `blocks_per_write` more blocks. It gets their frozen words from
// `copy_blocks`, which it asks for at most `blocks_per_copy` at a time.
pub fn Draft.write_part(
  edit self,
  blocks_per_write: Size,
  blocks_per_copy: Size,
  copy_blocks: fn([Size], edit [Int]),
) fails DiskError {
  part = @blocks[@blocks_written..].first_items(blocks_per_write)
  var words = List.filled(min(blocks_per_copy, part.size) * block_words, 0), bytes = List<u8>()
  bytes.reserve(part.size * record_size)
  for batch in part.chunks(blocks_per_copy) {
    copy_blocks(batch, edit words[..batch.size * block_words])
    for at, block in batch {
      bytes.put_le_i64(block)
      bytes.put_le64s(words.chunk(at, block_words), word => u64.wrap(word))
    }
  }

  @checkpoint.file.add(bytes)
  @blocks_written += part.size
}

// Begins again in another file, after a failure. The frozen words are still there to copy.
pub fn Draft.start_over(edit self, file: SavedFile) {
  @checkpoint.file = file
  @blocks_written = 0
}

// Writes a checkpoint's blocks over the world's. If this fails, discard the world.
pub fn load(file: SavedFile, edit world: World) fails DiskError | Damaged {
  if file.size % record_size != 0 { fail Damaged.file(file.number) }
  file.read_pieces(records_per_read * record_size, piece => {
    for record in piece.chunks(record_size) {
      block = record.load_le64(0)
      if block >= u64(blocks_for(world.size)) { fail Damaged.file(file.number) }
      world.restore(Int(block), place => Int.wrap(record.load_le64(8 + 8 * place)))
    }
  })
}
