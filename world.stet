// A world's words, kept by the zigzag method.
//
// Each word has two copies, and a tag that gives two bits. The read bit names the copy with the
// latest value, and the write bit names the copy that may be overwritten. The copy that the write
// bit doesn't name is the frozen one, which a checkpoint saves. To freeze the world is to point
// each write bit away from the latest value, so no word moves.

import masks
import ./layout { Layout, Table }
import ./manifest { Kind }
import ./memory { mapped_list }
import ./place_masks { each_place, places_below }
import ./tags {
  Era, after_expiry, age, blank, era_count, first_era, frozen_bit, read_bit, expired, stamp,
}

// Changes are found and saved by the block.
pub const block_words = 64

// The tags are dealt into shares, a stripe at a time, and each freeze expires the old stamps of one
// share. So every stamp has expired before its era's number comes round again.
const shares = era_count / 2
const stripe_words = 4096

// Scripts often walk through their words in order, so a write fetches the copies some 4 KB ahead.
// With the extra half of a cache line, a few neighboring writes also fetch the line after theirs.
const prefetch_words = 256 + 2

// How a block stood at the last freeze. A changed one was written in the era that the freeze ended,
// and a used one only before that.
const unused: u8 = 0
const used: u8 = 1
const changed: u8 = 2

// What a plain version would copy at a freeze. `earlier` has the words of the freeze before, which
// a checkpoint of changes builds on.
internal spec data Snapshot { words: List<Int>, earlier: List<Int> }

internal spec fn Snapshot.blocks(self) -> Int { @words.size / block_words }

// The value that recovery gives a word which a checkpoint leaves out.
internal spec fn Snapshot.base(self, kind: Kind, word: Int) -> Int {
  if kind is :full { 0 } else { @earlier.get(word) else 0 }
}

// Whether a checkpoint loses nothing by leaving out the blocks in `from..to`.
internal spec fn Snapshot.can_skip(self, kind: Kind, from: Int, to: Int) -> Bool {
  0 <= from <= to <= @blocks()
    and every word in from * block_words..to * block_words { @words[word] == @base(kind, word) }
}

// Whether a checkpoint loses nothing by saving just these places of a block.
internal spec fn Snapshot.is_enough(self, kind: Kind, block: Int, places: u64) -> Bool {
  0 <= block < @blocks() and every word in block * block_words..(block + 1) * block_words {
    has_bit(places, word - block * block_words) or @words[word] == @base(kind, word)
  }
}

// The state that a tick function reads and writes: `size` words, which all start at 0.
pub type World {
  pub readonly size: Size,
  // The tick that's being played, or between ticks the last one played. The first is 1.
  pub readonly tick: Size,
  // This has no names if the game has no releases.
  internal readonly layout: Frozen<Layout>,
  // A word's copies are side by side, so that both are in one cache line.
  copies: List<[Int; 2]>,
  tags: List<u8>,
  era: Era = first_era,
  // Whether each block has been written in this era.
  is_written: List<Bool>,
  history: List<u8>,
  // A world that's new or has just been loaded counts as frozen as it stands.
  internal readonly snapshot: ProofOnly<Snapshot>,
  // False once a tick function has put a World with another snapshot, tick or size in this one's
  // place. It can copy the one that it's given and put that back, which leaves this true, but it
  // can't keep a copy for a later tick. The prover doesn't know that, so claims about ticks have
  // this as a condition.
  internal readonly is_original: ProofOnly<Bool> = proof_only(true),
}
  where size <= copies.size
    and tags.size == copies.size
    and copies.size == is_written.size * block_words
    and history.size == is_written.size
  // No stamp is more than an era older than the last freeze that expired its share's.
  claim every word, tag in @tags {
    tag < first_era or age(tag, @era) <= eras_since_expiry(word, @era) + 1
  }

  claim every word, tag in @tags { tag / 2 != @era / 2 or @is_written[word / block_words] }

  // A full image misses nothing by leaving out blank words and unused blocks.
  claim every word in 0..@copies.size { @is_saved(word, :full) or @frozen(word) == 0 }

  // The frozen copies are the snapshot, and changes miss no word that differs from the one before.
  claim @is_written.size == @size.ceil_div(block_words)
  claim @snapshot.words.size == @copies.size and @snapshot.earlier.size == @copies.size
  claim every word in 0..@copies.size { @frozen(word) == @snapshot.words[word] }
  claim every word in 0..@copies.size {
    @is_saved(word, :changes) or @snapshot.words[word] == @snapshot.earlier[word]
  }

  // Nothing that a tick function can call changes the snapshot or the tick.
  claim every method except [freeze, play, restore] {
    @snapshot == old @snapshot and @tick == old @tick and @size == old @size
  }

// The caller's tick function, which is given the world and that tick's input. A stored function
// can't use a port, so it has no clock or outside randomness that could spoil a replay.
pub type Rules = fn(edit World, [u8])

pub fn blocks_for(word_count: Size) -> Size { word_count.ceil_div(block_words) }

internal fn World.new(size: Size, tick: Size = 0, take layout: Layout = Layout.of([])) -> World {
  claim result.size == size and result.tick == tick
  claim every word in 0..size { result.latest(word) == 0 and result.frozen(word) == 0 }
  claim result.is_original and result.is_as_frozen()

  blocks = blocks_for(size)
  spec zeros = range_list(0, blocks * block_words).map(_ => 0)
  World {
    size,
    tick,
    layout: Frozen.of(layout),
    copies: mapped_list(blocks * block_words, [0, 0], item_size: 16),
    tags: mapped_list(blocks * block_words, blank, item_size: 1),
    is_written: mapped_list(blocks, false, item_size: 1),
    history: mapped_list(blocks, unused, item_size: 1),
    snapshot: proof_only(Snapshot { words: zeros, earlier: zeros }),
  }
}

// Finds a variable, whose `word(row, column)` then gives a number for `get` and `set`. An unknown
// name panics. To sweep a table, call this once, before the loops.
pub fn World.table(self, name: Str) -> Table { @layout.table(name) }

// Returns the number of a variable's word at row 0, column 0, which may be its only one.
pub fn World.word(self, name: Str) -> Size { @table(name).word(0, 0) }

// Returns the value that was last written to a word.
pub inline fn World.get(self, word: Int) -> Int {
  require 0 <= word < @size
  claim result == @latest(word)

  @copies[word][read_bit(@tags[word])]
}

pub inline fn World.set(edit self, word: Int, value: Int) {
  require 0 <= word < @size
  claim @latest(word) == value
  claim every other in 0..@copies.size {
    other == word or @latest(other) == (old self).latest(other)
  }

  claim every other in 0..@copies.size { @frozen(other) == (old self).frozen(other) }
  claim every other in 0..@copies.size {
    @is_saved(other, :changes) or not (old self).is_saved(other, :changes)
  }

  claim never allocates

  @copies.prefetch(word + prefetch_words)

  // This leaves just the read bit if the word has been written in this era.
  difference = @tags[word] ^ @era
  if difference <= 1 {
    @copies[word][difference] = value
  } else {
    // Under scattered writes, this keeps a cache miss on the copies from waiting for the tag's.
    @copies.prefetch(word)
    write_bit = read_bit(~difference)
    @copies[word][write_bit] = value
    @tags[word] = @era | write_bit
    @is_written[word / block_words] = true
  }
}

// Reads a word that `set_float` wrote. A word that was never written is 0.0.
pub inline fn World.get_float(self, word: Int) -> F64 {
  require 0 <= word < @size
  claim identical(result, F64.from_bits(u64.wrap(@latest(word))))

  F64.from_bits(u64.wrap(@get(word)))
}

pub inline fn World.set_float(edit self, word: Int, value: F64) {
  require 0 <= word < @size
  claim identical(@get_float(word), value)
  claim every other in 0..@copies.size {
    other == word or @latest(other) == (old self).latest(other)
  }

  @set(word, Int.wrap(value.bits()))
}

// Returns the words in `from..to`. Choosing between both copies lets the loop use vectors.
internal simd fn World.words(self, from: Int, to: Int) -> List<Int> {
  require from == to or 0 <= from < to <= @size
  claim result.size == to - from and every at, value in result { value == @latest(from + at) }

  if from == to { return [] }
  copies = @copies[from..to]
  word_tags = @tags[from..to]
  List.filled_by(copies.size, at => {
    [first, second] = copies[at]
    if read_bit(word_tags[at]) == 0 { first } else { second }
  })
}

// Plays one tick. Live play and replay both come through here.
internal fn World.play(edit self, rules: Rules, input: [u8]) {
  claim @is_original == @follows(old self, ticks: 1)

  spec before = self
  @tick += 1
  rules(edit self, input)
  @is_original = proof_only(@follows(before, ticks: 1))
}

// Makes the latest values the frozen ones. Returns how many blocks were written since the freeze
// before this one.
internal fn World.freeze(edit self) -> Size {
  claim every word in 0..@copies.size {
    @frozen(word) == (old self).latest(word) and @latest(word) == (old self).latest(word)
  }

  // A checkpoint misses nothing by leaving out the other words.
  claim every word in 0..@copies.size {
    @is_saved(word, :changes) or @frozen(word) == (old self).frozen(word)
  }

  claim @snapshot.words == @all_latest() and @all_latest() == (old self).all_latest()
  claim @snapshot.earlier == old @snapshot.words

  @snapshot = proof_only(Snapshot { words: @all_latest(), earlier: @snapshot.words })

  expire_share(edit @tags, @era)
  @era = tags.next_era(@era)
  update_history(edit @history, edit @is_written)
}

fn expire_share(edit word_tags: [u8], era: Era) {
  claim every word, tag in word_tags {
    tag
      == if share_of(word) == Int(era / 2) % shares {
        after_expiry((old word_tags)[word], era)
      } else {
        (old word_tags)[word]
      }
  }

  for stripe in 0..word_tags.size.ceil_div(stripe_words) {
    if stripe % shares == Int(era / 2) % shares {
      tags.expire(edit word_tags.chunk_up_to(stripe, stripe_words), era)
    }
  }
}

// Returns the number of changed blocks.
simd fn update_history(edit history: [u8], edit is_written: [Bool]) -> Size {
  require history.size == is_written.size
  claim every block, state in history {
    state == if (old is_written)[block] { changed } else { min((old history)[block], used) }
  }

  for block, edit state in history {
    state = if is_written[block] { changed } else { min(state, used) }
  }

  is_written.fill(false)
  history.count(state => state == changed)
}

// Returns the first block from `start` on that a checkpoint of the last freeze has to save.
internal inline fn World.next_saved_block(self, kind: Kind, start: Size) -> Size? {
  claim every word in start * block_words..(result else @history.size) * block_words {
    not @is_saved(word, kind)
  }

  claim if result is some(block) { start <= block < @snapshot.blocks() }
  claim @snapshot.can_skip(kind, start, result else @snapshot.blocks())

  least = if kind is :full { used } else { changed }
  start + (try @history[start..].find_where(state => state >= least))
}

// Returns a bit for each word of such a block that has to be saved. A full image leaves out the
// words that were never written, and changes leave out those that weren't written in the frozen
// era. A word that's been written again since the freeze may have been either, and is saved.
internal inline fn World.saved_places(self, kind: Kind, block: Size) -> u64 {
  claim every place in 0..block_words {
    has_bit(result, place) or not @is_saved(block * block_words + place, kind)
  }

  claim @snapshot.is_enough(kind, block, result)

  block_tags = @tags.chunk(block, block_words)
  if kind is :full {
    return masks.bitmask_x64(place => stamp(block_tags[place]) != blank)
  }

  (era, frozen_era) = (@era, tags.previous_era(@era))
  masks.bitmask_x64(
    place => (stamp(block_tags[place]) == era) | (stamp(block_tags[place]) == frozen_era)
  )
}

// Returns a word as it stood at the last freeze.
internal inline fn World.get_frozen(self, word: Size) -> Int {
  claim result == @frozen(word)

  @copies[word][frozen_bit(@tags[word], @era)]
}

// Gives the words at a block's `places` the values that a checkpoint saved, which `saved_word`
// returns by their order. It leaves them counted as unchanged.
internal inline fn World.restore(edit self, block: Size, places: u64, saved_word: fn(Int) -> Int) {
  claim every word in 0..@copies.size {
    place = word - block * block_words
    @latest(word)
      == if has_bit(places, place) {
        saved_word(places_below(places, place))
      } else {
        (old self).latest(word)
      }
  }

  claim if (old self).is_as_frozen() { @is_as_frozen() }

  @history[block] = used
  restore_block(
    edit @copies.chunk(block, block_words),
    edit @tags.chunk(block, block_words),
    places,
    saved_word,
  )

  spec words =
    range_list(0, @copies.size).map(word => frozen_copy(@copies[word], @tags[word], @era))
  @snapshot = proof_only(Snapshot { words, earlier: words })
}

inline fn restore_block(
  edit copies: [[Int; 2]],
  edit block_tags: [u8],
  places: u64,
  saved_word: fn(Int) -> Int,
) {
  require copies.size == block_words and block_tags.size == block_words
  claim every at in 0..block_words {
    if has_bit(places, at) {
      copies[at][0] == saved_word(places_below(places, at)) and block_tags[at] == expired
    } else {
      copies[at] == (old copies)[at] and block_tags[at] == (old block_tags)[at]
    }
  }

  each_place(places, (order, place) => {
    invariant every at in 0..block_words {
      if at < place and has_bit(places, at) {
        copies[at][0] == saved_word(places_below(places, at)) and block_tags[at] == expired
      } else {
        copies[at] == (old copies)[at] and block_tags[at] == (old block_tags)[at]
      }
    }

    copies[place][0] = saved_word(order)
    block_tags[place] = expired
  })
}

internal inline fn World.prefetch_tag(self, word: Int) { @tags.prefetch(word) }

internal inline fn World.prefetch_copies(self, word: Int) { @copies.prefetch(word) }

pub spec fn World.latest(self, word: Int) -> Int { @copies[word][@tags[word] % 2] }

internal spec fn World.all_latest(self) -> [Int] {
  range_list(0, @copies.size).map(word => @latest(word))
}

internal spec fn World.is_as_frozen(self) -> Bool {
  opaque

  every word in 0..@copies.size { @frozen(word) == @latest(word) }
}

// Whether this is the original world that `before` was, with the same snapshot, some ticks later.
internal spec fn World.follows(self, before: World, ticks: Int) -> Bool {
  before.is_original
    and @snapshot == before.snapshot
    and @tick == before.tick + ticks
    and @size == before.size
}

pub spec fn World.frozen(self, word: Int) -> Int { frozen_copy(@copies[word], @tags[word], @era) }

spec fn frozen_copy(copies: [Int; 2], tag: u8, era: Era) -> Int {
  if tag / 2 == era / 2 { copies[1 - tag % 2] } else { copies[tag % 2] }
}

// Whether a checkpoint of the last freeze would include a word, if its block were copied out now.
internal spec fn World.is_saved(self, word: Int, kind: Kind) -> Bool {
  match kind {
    :full => @history[word / 64] >= used and @tags[word] >= expired
    :changes =>
      @history[word / 64] >= changed and @tags[word] >= first_era and age(@tags[word], @era) <= 1
  }
}

spec fn share_of(word: Int) -> Int { word / stripe_words % shares }

spec fn eras_since_expiry(word: Int, era: Era) -> Int {
  (Int(era / 2) - 1 - share_of(word)).floor_mod(shares)
}
