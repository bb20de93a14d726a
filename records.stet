// Encodes a world's frozen words as the records of a checkpoint's file, and loads them back.
//
// A record is a block's number and then its words. If the number has its top bit set, a mask comes
// next, and only the words whose bits are set in that. All of those take 8 bytes, and are
// little-endian. Loading leaves alone the words that a file doesn't have.

part proofs/records

import masks
import ./manifest { Kind }
import ./place_masks {
  each_place, every_place, places_are_counted, places_are_ordered, places_below,
}
import ./record_format {
  Record, covers, covers_join, first_record, number_at, rows_continue, saved_value, whole_size,
  word_at,
}
import ./world { Snapshot, World, block_words, blocks_for }

// The size of a record with every word. `encode` never writes a larger one.
pub const max_record_size = 8 + 8 * block_words

// The format also allows a mask that has every word.
const max_loaded_size = max_record_size + 8

const has_mask = u64(1) << 63

// Blocks are encoded in groups, so that the cache misses of scattered ones overlap.
const group_size = 64

// Adds the records of up to `count` blocks from `start` on. Returns the next block to save, or none
// if the checkpoint has no more.
pub simd fn encode(
  world: World,
  kind: Kind,
  start: Size,
  count: Size,
  edit bytes: List<u8>,
) -> Size? {
  spec snapshot = world.snapshot

  claim if result is some(block) {
    start <= block < snapshot.blocks() and start + count <= block
  }

  claim (old bytes).is_prefix_of(bytes)
  claim covers(bytes[old bytes.size..], snapshot, kind, start, result else snapshot.blocks())

  var blocks = [Size(0); group_size], places = [u64(0); group_size]
  var next = world.next_saved_block(kind, start), left = count
  while left > 0 and next is not none {
    invariant if next is some(block) { start + count - left <= block < snapshot.blocks() }

    // The records so far cover every block before the next one to save.
    invariant covers(bytes[old bytes.size..], snapshot, kind, start, next else snapshot.blocks())

    spec first = next else 0
    spec done = bytes[old bytes.size..]
    spec size = bytes.size
    found = find_blocks(world, kind, edit next, edit blocks[..min(left, group_size)])
    spec end = next else snapshot.blocks()
    encode_group(world, kind, blocks[..found], edit places[..found], edit bytes, proof_only(end))
    proof covers_join(done, bytes[size..], snapshot, kind, start, first, end)
    left -= found
  }

  next
}

// Fills `blocks` with those to save from `next` on, and moves `next` past them. Returns how many it
// found.
inline fn find_blocks(world: World, kind: Kind, edit next: Size?, edit blocks: [Size]) -> Size {
  claim result <= blocks.size
  claim if old next is some(first) and first < world.snapshot.blocks() and blocks.size > 0 {
    result > 0
      and blocks[0] == first
      and skips_none(blocks[..result], world.snapshot, kind, next else world.snapshot.blocks())
      and if next is some(block) { first + result <= block < world.snapshot.blocks() }
  }

  var found = 0
  while found < blocks.size and next is some(block) {
    invariant if found == 0 { next == old next } else { old next == blocks[0] }

    blocks[found] = block
    found += 1
    world.prefetch_tag(block * block_words)
    next = world.next_saved_block(kind, block + 1)
  }

  found
}

// Whether these are all the blocks that have to be saved, from the first of them up to `end`.
spec fn skips_none(blocks: [Size], snapshot: Snapshot, kind: Kind, end: Int) -> Bool {
  every at, block in blocks {
    snapshot.can_skip(kind, block + 1, blocks.get(at + 1) else end)
  }
}

// Adds a record for each block. `places` is room for their masks.
inline fn encode_group(
  world: World,
  kind: Kind,
  blocks: [Size],
  edit places: [u64],
  edit bytes: List<u8>,
  end: ProofOnly<Int>,
) {
  require places.size == blocks.size
  claim (old bytes).is_prefix_of(bytes)
  claim if blocks.size > 0 and skips_none(blocks, world.snapshot, kind, end) {
    covers(bytes[old bytes.size..], world.snapshot, kind, blocks[0], end)
  }

  start = bytes.size
  bytes.grow_by(choose_places(world, kind, blocks, edit places), 0)
  encode_blocks(world, kind, blocks, places, edit bytes[start..], end)
}

// Returns the size of the blocks' records.
inline fn choose_places(world: World, kind: Kind, blocks: [Size], edit places: [u64]) -> Size {
  require places.size == blocks.size
  claim result == places.sum(mask => record_size(mask))
  claim every at, block in blocks { world.snapshot.is_enough(kind, block, places[at]) }

  var size = 0
  for at, block in blocks {
    invariant size == places[..at].sum(mask => record_size(mask))

    places[at] = world.saved_places(kind, block)
    world.prefetch_copies(block * block_words + masks.first_set_bit(places[at]))
    size += record_size(places[at])
  }

  size
}

inline fn encode_blocks(
  world: World,
  kind: Kind,
  blocks: [Size],
  places: [u64],
  edit into: [u8],
  end: ProofOnly<Int>,
) {
  spec snapshot = world.snapshot
  spec is_planned = blocks.size > 0
    and skips_none(blocks, snapshot, kind, end)
    and (every at, block in blocks { snapshot.is_enough(kind, block, places[at]) })

  require places.size == blocks.size
  claim if is_planned and into.size == places.sum(mask => record_size(mask)) {
    covers(into, snapshot, kind, blocks[0], end)
  }

  var start = 0
  for at, block in blocks {
    invariant start == places[..at].sum(mask => record_size(mask)) and 0 <= start <= into.size
    invariant if is_planned {
      covers(into[..start], snapshot, kind, blocks[0], blocks.get(at) else end)
    }

    size = record_size(places[at])
    spec done = into[..start]
    encode_block(world, block, places[at], edit into[start..start + size])
    spec added = into[start..start + size]
    proof if is_planned {
      block_covers(added, snapshot, kind, block, places[at], blocks.get(at + 1) else end)
      covers_join(done, added, snapshot, kind, blocks[0], block, blocks.get(at + 1) else end)
    }

    start += size
  }
}

// Returns the bytes that a full image would take for the blocks that changed before the last
// freeze.
pub simd fn full_size_of_changed_blocks(world: World) -> Size {
  var size = 0, start: Size = 0
  while world.next_saved_block(:changes, start) is some(block) {
    size += record_size(world.saved_places(:full, block))
    start = block + 1
  }

  size
}

inline fn header_size(places: u64) -> Size {
  if places == every_place { 8 } else { 16 }
}

inline fn record_size(places: u64) -> Size { header_size(places) + 8 * places.count_ones() }

inline fn encode_block(world: World, block: Size, places: u64, edit into: [u8]) {
  require into.size == record_size(places)
  claim is_record_of(into, world.snapshot, block, places)

  if places == every_place {
    into.store_le64(0, u64(block))
  } else {
    into.store_le64(0, u64(block) | has_mask)
    into.store_le64(8, places)
  }

  encode_words(world, block, places, edit into[header_size(places)..])
  proof header_is_read(into, block, places)
}

spec fn is_record_of(bytes: [u8], snapshot: Snapshot, block: Int, places: u64) -> Bool {
  first_record(bytes) is some(record)
    and record.size == bytes.size
    and record.block == block
    and record.places == places
    and has_words(record.values, snapshot, block, places, block_words)
}

inline fn encode_words(world: World, block: Size, places: u64, edit into: [u8]) {
  claim has_words(into, world.snapshot, block, places, block_words)

  // A busy block's neighbors are likely to be busy too.
  ahead = if places.count_ones() > 2 { 4 * block_words } else { 0 }
  each_place(places, (order, place) => {
    invariant has_words(into, world.snapshot, block, places, place)

    word = block * block_words + place
    world.prefetch_copies(word + ahead)
    proof places_are_ordered(places, place)
    store_word(edit into, order, world.get_frozen(word))
  })
}

// Whether `values` has the snapshot's words at a block's places below `end`, in order.
spec fn has_words(values: [u8], snapshot: Snapshot, block: Int, places: u64, end: Int) -> Bool {
  every place in 0..end {
    not has_bit(places, place)
      or snapshot.words.get(block * block_words + place)
        == word_at(values, places_below(places, place))
  }
}

inline fn store_word(edit values: [u8], order: Int, value: Int) {
  claim word_at(values, order) == value
  claim every earlier in 0..order { word_at(values, earlier) == word_at(old values, earlier) }

  values.store_le64(8 * order, u64.wrap(value))
}

// Loads the next piece of a file. `unread` holds any record that the end of a piece cut short.
// Returns false if a record is for a block outside the world.
pub fn load_piece(piece: [u8], edit unread: List<u8>, edit world: World) -> Bool {
  spec bytes = old unread + piece
  spec blocks = blocks_for(old world.size)

  claim result == (whole_size(bytes, blocks) is not none)
  claim if whole_size(bytes, blocks) is some(size) {
    unread == bytes[size..] and has_loaded(world, old world, bytes)
  }

  carried = unread.size
  unread.extend(piece.first_items(max_loaded_size))
  spec front = unread
  spec back = piece[front.size - carried..]
  proof rows_continue(front, back, blocks)
  joined = load(unread, edit world) else return false
  prove joined > 0 or bytes == front
  if joined == 0 { return true }

  rest = piece[joined - carried..]
  unread.clear()
  loaded = load(rest, edit world) else return false
  unread.extend(rest[loaded..])
  true
}

// Whether `world` is `before` with the values of these records written over it, and not counted as
// changes.
pub spec fn has_loaded(world: World, before: World, bytes: [u8]) -> Bool {
  world.size == before.size
    and (world.is_as_frozen() or not before.is_as_frozen())
    and every word in 0..world.size {
      world.latest(word) == (saved_value(bytes, word) else before.latest(word))
    }
}

// Loads the whole records that `bytes` begins with, and returns their size. Returns none if one is
// for a block outside the world.
pub simd fn load(bytes: [u8], edit world: World) -> Size? {
  claim result == whole_size(bytes, blocks_for(world.size))
  claim if result is not none { has_loaded(world, old world, bytes) }

  spec blocks = blocks_for(world.size)
  var start: Size = 0
  loop {
    invariant if (old world).is_as_frozen() { world.is_as_frozen() }
    invariant whole_size(bytes, blocks)
      == whole_size(bytes[start..], blocks).map(size => start + size)
    invariant every word in 0..world.size {
      (saved_value(bytes[start..], word) else world.latest(word))
        == (saved_value(bytes, word) else (old world).latest(word))
    }

    size = try load_record(bytes[start..], edit world)
    if size == 0 { return start }
    start += size
  }
}

// Loads the first record, and returns its size, or 0 if it's cut short.
inline fn load_record(bytes: [u8], edit world: World) -> Size? {
  claim if first_record(bytes) is some(record) {
    if record.block < blocks_for(world.size) {
      result is some(size) and size == record.size
    } else {
      result is none
    }
  } else {
    result == 0
  }

  claim if result is not none {
    every word in 0..world.size {
      world.latest(word) == (first_record(bytes)?.value_of(word) else (old world).latest(word))
    }
  }

  claim if (old world).is_as_frozen() { world.is_as_frozen() }

  proof first_record_is_read(bytes)
  header = bytes.le64(0) else return 0
  is_masked = (header & has_mask) != 0
  places = if is_masked { bytes.le64(8) else return 0 } else { every_place }
  start = if is_masked { 16 } else { 8 }
  words = bytes.slice(start, start + 8 * places.count_ones()) else return 0
  block = Int(header & ~has_mask)
  if block >= blocks_for(world.size) { return none }
  prove first_record(bytes) == Record { block, places, values: words, size: start + words.size }
  proof values_are_loaded(words, places)
  world.restore(block, places, order => Int.wrap(words.load_le64(8 * order)))
  start + words.size
}
