// Encodes a world's frozen words as the records of a checkpoint's file, and loads them back.
//
// A record is a block's number and then its words. If the number has its top bit set, a mask comes
// next, and only the words whose bits are set in that. All of those take 8 bytes, and are
// little-endian. Loading leaves alone the words that a file doesn't have.

part proofs/records

import masks
import ./manifest { Kind }
import ./record_format { Record, first_record, number_at, saved_value, whole_size }
import ./world {
  World, block_words, blocks_for, each_place, every_place, places_are_counted, places_are_ordered,
  places_below,
}

// The size of a record with every word. One with a mask is never larger.
pub const max_record_size = 8 + 8 * block_words

const has_mask = u64(1) << 63

// Blocks are encoded in groups, so that the cache misses of scattered ones overlap.
const group_size = 64

// Adds the records of up to `count` blocks from `start` on. Returns the next block to save, or none
// if the checkpoint has no more.
pub simd fn encode(
  world: World,
  kind: Kind,
  start: Size,
  count: Size,
  edit bytes: List<u8>,
) -> Size? {
  var blocks = [Size(0); group_size], places = [u64(0); group_size]
  var next = world.next_saved_block(kind, start), left = count
  while left > 0 and next is not none {
    var found = 0
    while found < min(left, group_size) and next is some(block) {
      blocks[found] = block
      found += 1
      world.prefetch_tag(block * block_words)
      next = world.next_saved_block(kind, block + 1)
    }

    var size = 0
    for at, block in blocks[..found] {
      places[at] = world.saved_places(kind, block)
      world.prefetch_copies(block * block_words + masks.first_set_bit(places[at]))
      size += record_size(places[at])
    }

    var end = bytes.size
    bytes.grow_by(size, 0)
    for at, block in blocks[..found] {
      encode_block(world, block, places[at], edit bytes[end..])
      end += record_size(places[at])
    }

    left -= found
  }

  next
}

inline fn header_size(places: u64) -> Size {
  if places == every_place { 8 } else { 16 }
}

inline fn record_size(places: u64) -> Size { header_size(places) + 8 * places.count_ones() }

inline fn encode_block(world: World, block: Size, places: u64, edit into: [u8]) {
  if places == every_place {
    into.store_le64(0, u64(block))
  } else {
    into.store_le64(0, u64(block) | has_mask)
    into.store_le64(8, places)
  }

  // A busy block's neighbors are likely to be busy too.
  ahead = if places.count_ones() > 2 { 4 * block_words } else { 0 }
  edit words = into[header_size(places)..]
  each_place(places, (order, place) => {
    word = block * block_words + place
    world.prefetch_copies(word + ahead)
    words.store_le64(8 * order, u64.wrap(world.get_frozen(word)))
  })
}

// Loads the whole records that `bytes` begins with, and returns their size. Returns none if one is
// for a block outside the world.
pub simd fn load(bytes: [u8], edit world: World) -> Size? {
  claim result == whole_size(bytes, blocks_for(world.size))
  claim if result is not none {
    every word in 0..world.size {
      world.latest(word) == (saved_value(bytes, word) else (old world).latest(word))
    }
  }

  spec blocks = blocks_for(world.size)
  var start: Size = 0
  loop {
    invariant start <= bytes.size
    invariant whole_size(bytes, blocks)
      == whole_size(bytes[start..], blocks).map(size => start + size)
    invariant every word in 0..world.size {
      (saved_value(bytes[start..], word) else world.latest(word))
        == (saved_value(bytes, word) else (old world).latest(word))
    }

    size = try load_record(bytes[start..], edit world)
    if size == 0 { return start }
    prove bytes[start..][size..] == bytes[start + size..]
    start += size
  }
}

// Loads the first record, and returns its size, or 0 if it's cut short.
inline fn load_record(bytes: [u8], edit world: World) -> Size? {
  claim if first_record(bytes) is some(record) {
    if record.block < blocks_for(world.size) {
      result is some(size) and size == record.size
    } else {
      result is none
    }
  } else {
    result == 0
  }

  claim if result is not none {
    every word in 0..world.size {
      world.latest(word) == (first_record(bytes)?.value_of(word) else (old world).latest(word))
    }
  }

  proof first_record_is_read(bytes)
  header = bytes.le64(0) else return 0
  is_masked = (header & has_mask) != 0
  places = if is_masked { bytes.le64(8) else return 0 } else { every_place }
  start = if is_masked { 16 } else { 8 }
  words = bytes.slice(start, start + 8 * places.count_ones()) else return 0
  block = Int(header & ~has_mask)
  if block >= blocks_for(world.size) { return none }
  prove first_record(bytes) == Record { block, places, values: words, size: start + words.size }
  proof values_are_loaded(words, places)
  world.restore(block, places, order => Int.wrap(words.load_le64(8 * order)))
  start + words.size
}
