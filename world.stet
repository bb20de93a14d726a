// A world's words, kept by the zigzag method.
//
// Each word has two copies and two bits. The read bit names the copy with the latest value, and the
// write bit names the copy that may be overwritten. The copy that the write bit doesn't name is the
// frozen one, which a checkpoint saves. To freeze the world is to point each write bit away from
// the latest value, so no word moves.

// The words whose bits share a u64 make a block. Changes are found and saved by the block.
pub const block_words = 64

data Bits { read_from: u64, write_to: u64 }

const unchanged_in_first_copy = Bits { read_from: 0, write_to: u64.max_value() }

// The state that a tick function reads and writes: `size` words, which all start at 0.
pub type World {
  pub readonly size: Size,
  // The tick that's being played, or between ticks the last one played. The first is 1.
  pub readonly tick: Size,
  // A word's copies are side by side, so that both are in one cache line.
  copies: List<[Int; 2]>,
  bits: List<Bits>,
} where size <= copies.size and copies.size == bits.size * block_words

// The caller's tick function, which is given the world and that tick's input. A stored function
// can't use a port, so it has no clock or outside randomness that could spoil a replay.
pub type Rules = fn(edit World, [u8])

pub fn blocks_for(word_count: Size) -> Size { word_count.ceil_div(block_words) }

internal fn World.new(size: Size, tick: Size = 0) -> World {
  claim result.size == size and result.tick == tick
  claim every word in 0..size { result.latest(word) == 0 and result.frozen(word) == 0 }

  blocks = blocks_for(size)
  World {
    size,
    tick,
    copies: List.filled(blocks * block_words, [0, 0]),
    bits: List.filled(blocks, unchanged_in_first_copy),
  }
}

// Returns the value that was last written to a word.
pub inline fn World.get(self, word: Int) -> Int {
  require 0 <= word < @size
  claim result == @latest(word)

  pick(@copies[word], @bits[word / block_words].read_from, word % block_words)
}

pub inline fn World.set(edit self, word: Int, value: Int) {
  require 0 <= word < @size
  claim @latest(word) == value
  claim every other in 0..@copies.size {
    other == word or @latest(other) == (old self).latest(other)
  }

  claim every other in 0..@copies.size { @frozen(other) == (old self).frozen(other) }
  claim never allocates

  bits = @bits[word / block_words]
  place = word % block_words
  @copies[word][Int(is_set(bits.write_to, place))] = value
  @bits[word / block_words].read_from = with_bit_of(bits.read_from, bits.write_to, place)
}

// Reads a word that `set_float` wrote. A word that was never written is 0.0.
pub fn World.get_float(self, word: Int) -> F64 {
  require 0 <= word < @size

  F64.from_bits(u64.wrap(@get(word)))
}

pub fn World.set_float(edit self, word: Int, value: F64) {
  require 0 <= word < @size

  @set(word, Int.wrap(value.bits()))
}

// Plays one tick. Live play and replay both come through here.
internal fn World.play(edit self, rules: Rules, input: [u8]) {
  @tick += 1
  rules(edit self, input)
}

// Makes the latest values the frozen ones. Returns, for each block, whether it was written since
// the freeze before this one.
internal fn World.freeze(edit self) -> List<Bool> {
  claim every word in 0..@copies.size {
    @frozen(word) == (old self).latest(word) and @latest(word) == (old self).latest(word)
  }

  // A checkpoint that leaves out the other blocks misses no change.
  claim result.size == @bits.size
  claim every word in 0..@copies.size {
    result[word / block_words] or @frozen(word) == (old self).frozen(word)
  }

  // A word's two bits are equal only once it has been written, so `set` needn't mark its block.
  is_changed = @bits.map(bits => bits.write_to != ~bits.read_from)
  for edit bits in @bits { bits.write_to = ~bits.read_from }
  is_changed
}

// Copies out blocks as they stood at the last freeze, one after another.
internal fn World.copy_frozen(self, blocks: [Size], edit into: [Int]) {
  require into.size == blocks.size * block_words
  claim every at in 0..into.size {
    into[at] == @frozen(blocks[at / block_words] * block_words + at % block_words)
  }

  for at, block in blocks { @copy_frozen_block(block, edit into.chunk(at, block_words)) }
}

fn World.copy_frozen_block(self, block: Size, edit into: [Int]) {
  require block < @bits.size, into.size == block_words
  claim every place in 0..block_words { into[place] == @frozen(block * block_words + place) }

  frozen_in = ~@bits[block].write_to
  copies = @copies.chunk(block, block_words)
  for place in 0..block_words { into[place] = pick(copies[place], frozen_in, place) }
}

// Gives a block the words that a checkpoint saved, and leaves it counted as unchanged.
internal fn World.restore(edit self, block: Size, saved_word: fn(Int) -> Int) {
  for place, edit copies in @copies.chunk(block, block_words) { copies[0] = saved_word(place) }
  @bits[block] = unchanged_in_first_copy
}

// Both copies are loaded, so that a cache miss on them needn't wait for one on the bits.
inline fn pick(copies: [Int; 2], bits: u64, place: Int) -> Int {
  if is_set(bits, place) { copies[1] } else { copies[0] }
}

inline fn is_set(bits: u64, place: Int) -> Bool { ((bits >> place) & 1) == 1 }

// Returns `bits`, with the one at `place` taken from `source`.
inline fn with_bit_of(bits: u64, source: u64, place: Int) -> u64 {
  require 0 <= place < 64
  claim every other in 0..64 {
    is_set(result, other) == is_set(if other == place { source } else { bits }, other)
  }

  mask = u64(1) << place
  (bits & ~mask) | (source & mask)
}

pub spec fn World.latest(self, word: Int) -> Int {
  @copies[word][if has_bit(@bits[word / 64].read_from, word % 64) { 1 } else { 0 }]
}

pub spec fn World.frozen(self, word: Int) -> Int {
  @copies[word][if has_bit(@bits[word / 64].write_to, word % 64) { 0 } else { 1 }]
}
