// Chooses, writes and loads checkpoints. A checkpoint's file is a row of records.

import ./copier { Batch }
import ./disk { Damaged, SavedFile }
import ./manifest { Checkpoint, Kind }
import ./options { Options }
import ./record_format { covers, covers_join, rows_continue, whole_size }
import ./records { max_record_size }
import ./storage { DiskError, Owner, Storage }
import ./world { World, blocks_for }

// This keeps the manifest small when there are many checkpoints with few changes.
pub const max_chain_size = 64

const bytes_per_read = 512 * max_record_size

// Measuring blocks holds up a tick, so any more than this are taken to have every word.
const max_measured_blocks = 2048

// Returns the size that the next changes have to stay under. It keeps all of a chain's changes
// smaller than its full image, so that the chain and the next image fit in the room of three.
pub fn room_for_changes(chain: [Checkpoint]) -> Int {
  if chain.is_empty() or chain.size >= max_chain_size { return 0 }
  chain[0].file.size - chain[1..].sum(checkpoint => checkpoint.file.size)
}

// Chooses for a world that has just been frozen. Changes also take in the words of their blocks
// that are written while they're being saved, so each block counts for all that it has in a full
// image. Any word beyond those makes a full image larger too.
pub fn choose_kind(world: World, changed_blocks: Size, room: Int) -> Kind {
  fits = changed_blocks * max_record_size < room
    or (changed_blocks <= max_measured_blocks and records.full_size_of_changed_blocks(world) < room)
  if fits { :changes } else { :full }
}

// Durably adds a write's worth of blocks to a checkpoint's file, and returns whether those were its
// last. `collect` is as in Copier. After a failure, nothing more may be added to the file.
pub fn write_part(
  edit file: SavedFile,
  options: Options,
  edit batch: Batch,
  owner: Owner,
  collect: fn(Size, edit Batch) -> Bool,
) -> Bool fails DiskError {
  claim before Storage.append(number, _) { number == old file.number and Storage.sync never called }
  claim if succeeds { Storage.sync(old file.number) returned :done }

  var left: Int = options.blocks_per_write
  loop {
    is_last = collect(min(options.blocks_per_copy, left), edit batch)
    left -= batch.blocks
    if is_last or left <= 0 {
      file.add(batch.bytes, owner)
      return is_last
    }

    // Writing between copies also gives a waiting tick time to take the lock.
    file.add_unsynced(batch.bytes, owner)
  }
}

// Freezes a world that isn't being played, and durably writes its full image to a new file.
pub fn write_full(edit world: World, number: Size, options: Options, owner: Owner) -> SavedFile
    fails DiskError {
  // What's appended to the file is exactly an image of the world, and it ends with a sync.
  claim world.snapshot.words == world.all_latest()
    and world.all_latest() == (old world).all_latest()
  claim before Storage.append(appended_to, _) { appended_to == number }
  claim if succeeds {
    covers(appended(), world.snapshot, :full, 0, world.snapshot.blocks())
      and result.number == number
      and result.size == appended().size
      and after Storage.append returned _ { Storage.sync(number) returned :done }
  }

  _ = world.freeze()
  var file = SavedFile { number }, bytes = List<u8>(), next: Size? = 0
  while next is some(start) {
    invariant covers(appended(), world.snapshot, :full, 0, next else world.snapshot.blocks())

    bytes.clear()
    next = records.encode(world, :full, start, options.blocks_per_write, edit bytes)
    proof covers_join(
      appended(),
      bytes,
      world.snapshot,
      :full,
      0,
      start,
      next else world.snapshot.blocks(),
    )
    file.add(bytes, owner)
  }

  file
}

spec fn appended() -> [u8] { Storage.append.calls.flat_map(call => call.args.bytes) }

// Writes a checkpoint's words over the world's. If this fails, discard the world.
pub fn load(file: SavedFile, edit world: World, piece_size: Size = bytes_per_read)
    fails DiskError | Damaged {
  claim never uses Storage except [Storage.read]
  claim every contents: List<u8> {
    if succeeds and file.holds(contents) { records.has_loaded(world, old world, contents) }
  }

  claim if succeeds and (old world).is_as_frozen() { world.is_as_frozen() }

  spec blocks = blocks_for(world.size)
  spec var seen: [u8] = []
  var reader = file.reader(), unread = List<u8>()
  while reader.next_piece(piece_size) is some(piece) {
    invariant reader.file == file and seen.size == reader.at
    invariant every contents: List<u8> {
      if file.holds(contents) { seen == contents[..seen.size] }
    }

    invariant whole_size(seen, blocks) is some(size) and unread == seen[size..]
    invariant records.has_loaded(world, old world, seen)

    proof rows_continue(seen, piece, blocks)
    if not records.load_piece(piece, edit unread, edit world) { fail Damaged.file(file.number) }
    spec seen = seen + piece
  }

  if not unread.is_empty() { fail Damaged.file(file.number) }
}
