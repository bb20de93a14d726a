// Chooses, writes and loads checkpoints. A checkpoint's file is a row of records.

import ./disk { Damaged, SavedFile }
import ./manifest { Checkpoint, Kind }
import ./records { max_record_size }
import ./storage { DiskError }
import ./world { World }

// This keeps the manifest small when there are many checkpoints with few changes.
pub const max_chain_size = 64

const bytes_per_read = 512 * max_record_size

// Saves just the changes as long as they and those already in the chain are sure to be smaller than
// an image of every word. So recovery reads at most two such images' worth.
pub fn choose_kind(chain: [Checkpoint], changed_blocks: Size, block_count: Size) -> Kind {
  if chain.is_empty() or chain.size >= max_chain_size { return :full }
  changes_size =
    chain[1..].sum(checkpoint => checkpoint.file.size) + changed_blocks * max_record_size
  if changes_size < block_count * max_record_size { :changes } else { :full }
}

// A checkpoint that's being written.
pub type Draft { pub readonly checkpoint: Checkpoint, next_block: Size? = 0 }

pub fn Draft.new(kind: Kind, tick: Size, file: SavedFile) -> Draft {
  Draft { checkpoint: Checkpoint { kind, tick, file } }
}

pub fn Draft.is_complete(self) -> Bool { @next_block is none }

// Durably writes up to `blocks_per_write` more blocks. It gets their records from `encode`, which
// it asks for at most `blocks_per_copy` at a time.
pub fn Draft.write_part(
  edit self,
  blocks_per_write: Size,
  blocks_per_copy: Size,
  encode: fn(Kind, Size, Size, edit List<u8>) -> Size?,
) fails DiskError {
  var bytes = List<u8>(), next_block = @next_block
  for done in 0..blocks_per_write by blocks_per_copy {
    start = next_block else break
    next_block =
      encode(@checkpoint.kind, start, min(blocks_per_copy, blocks_per_write - done), edit bytes)
  }

  @checkpoint.file.add(bytes)
  @next_block = next_block
}

// Begins again in another file, after a failure. The frozen words are still there to copy.
pub fn Draft.start_over(edit self, file: SavedFile) {
  @checkpoint.file = file
  @next_block = 0
}

// Writes a checkpoint's words over the world's. If this fails, discard the world.
pub fn load(file: SavedFile, edit world: World, piece_size: Size = bytes_per_read)
    fails DiskError | Damaged {
  var unread = List<u8>()
  file.read_pieces(piece_size, piece => {
    unread.extend(piece)
    unread.remove_range(0, records.load(unread, edit world) else fail Damaged.file(file.number))
  })

  if not unread.is_empty() { fail Damaged.file(file.number) }
}
