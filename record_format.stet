// Says what a row of records means, for the claims on encoding and loading them. It's written apart
// from the code in records.stet, and is never run.

import ./manifest { Kind }
import ./place_masks { places_below }
import ./world { Snapshot }

// Whether `bytes` is a checkpoint's records for the blocks in `from..to`. They're all whole, each
// word in them has the snapshot's value, and no word that the checkpoint needs is left out.
pub spec fn covers(bytes: [u8], snapshot: Snapshot, kind: Kind, from: Int, to: Int) -> Bool {
  opaque

  0 <= from <= to <= snapshot.blocks()
    and whole_size(bytes, snapshot.blocks()) == bytes.size
    and every word in 0..64 * snapshot.blocks() {
      is_in_range = 64 * from <= word < 64 * to
      match saved_value(bytes, word) {
        some(value) => is_in_range and value == snapshot.words[word]
        none => not is_in_range or snapshot.words[word] == snapshot.base(kind, word)
      }
    }
}

// Returns the value that a row of records gives a word, if it has that word. Later records win.
pub spec fn saved_value(bytes: [u8], word: Int) -> Int? {
  decreases bytes.size

  record = first_record(bytes) else return none
  saved_value(bytes[record.size..], word) else record.value_of(word)
}

// Returns the size of the whole records that `bytes` begins with, or none if one of them is for a
// block outside a world of `blocks`.
pub spec fn whole_size(bytes: [u8], blocks: Int) -> Int? {
  decreases bytes.size
  claim if result is some(size) { 0 <= size <= bytes.size }

  record = first_record(bytes) else return 0
  if record.block >= blocks { return none }
  record.size + (try whole_size(bytes[record.size..], blocks))
}

// `values` has 8 bytes for each bit that's set in `places`, and `size` also counts the header.
pub spec data Record { block: Int, places: u64, values: List<u8>, size: Int }

// Returns none if the bytes end before the record does.
pub spec fn first_record(bytes: [u8]) -> Record? {
  opaque

  claim if result is some(record) { 8 <= record.size <= min(bytes.size, 16 + 8 * 64) }

  header = number_at(bytes, 0)
  is_masked = header >= 1 << 63
  places = if is_masked { number_at(bytes, 8) } else { u64.max_value() }
  start = if is_masked { 16 } else { 8 }
  size = start + 8 * places_below(places, 64)
  if size > bytes.size { return none }
  block: Int = if is_masked { Int(header) - (1 << 63) } else { Int(header) }
  Record { block, places, values: bytes[start..size], size }
}

pub spec fn Record.value_of(self, word: Int) -> Int? {
  place = word - 64 * @block
  if not has_bit(@places, place) { return none }
  word_at(@values, places_below(@places, place))
}

pub spec fn word_at(values: [u8], order: Int) -> Int {
  opaque

  Int.wrap(number_at(values, 8 * order))
}

// A little-endian number, or 0 if the bytes end first.
pub spec fn number_at(bytes: [u8], at: Int) -> u64 {
  if 0 <= at <= bytes.size - 8 { u64(little_endian(bytes[at..at + 8])) } else { 0 }
}

// A row can be read in two parts, if what's left over from the first goes before the second.
pub proof fn rows_continue(first: [u8], second: [u8], blocks: Int) {
  decreases first.size
  claim if whole_size(first, blocks) is none { whole_size(first + second, blocks) is none }
  claim if whole_size(first, blocks) is some(used) {
    match whole_size(first + second, blocks) {
      some(size) => whole_size(first[used..] + second, blocks) == size - used
      none => whole_size(first[used..] + second, blocks) is none
    }
  }

  claim if whole_size(first, blocks) is some(used) {
    every word in 0..64 * blocks {
      saved_value(first + second, word)
        == (saved_value(first[used..] + second, word) else saved_value(first, word))
    }
  }

  if first_record(first) is some(record) {
    rest = first[record.size..]
    record_ignores_rest(first, second)
    rows_continue(rest, second, blocks)
  }
}

proof fn record_ignores_rest(bytes: [u8], rest: [u8]) {
  require first_record(bytes) is not none
  claim first_record(bytes + rest) == first_record(bytes)
}

pub proof fn covers_join(
  first: [u8],
  second: [u8],
  snapshot: Snapshot,
  kind: Kind,
  from: Int,
  middle: Int,
  to: Int,
) {
  require covers(first, snapshot, kind, from, middle), covers(second, snapshot, kind, middle, to)
  claim covers(first + second, snapshot, kind, from, to)

  rows_continue(first, second, snapshot.blocks())
}
