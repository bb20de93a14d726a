// Says what a row of records means, for the claims on encoding and loading them. It's written apart
// from the code in records.stet, and is never run.

import ./world { places_below }

// Returns the value that a row of records gives a word, if it has that word. Later records win.
pub spec fn saved_value(bytes: [u8], word: Int) -> Int? {
  decreases bytes.size

  record = first_record(bytes) else return none
  saved_value(bytes[record.size..], word) else record.value_of(word)
}

// Returns the size of the whole records that `bytes` begins with, or none if one of them is for a
// block outside a world of `blocks`.
pub spec fn whole_size(bytes: [u8], blocks: Int) -> Int? {
  decreases bytes.size
  claim if result is some(size) { 0 <= size <= bytes.size }

  record = first_record(bytes) else return 0
  if record.block >= blocks { return none }
  record.size + (try whole_size(bytes[record.size..], blocks))
}

// `values` has 8 bytes for each bit that's set in `places`, and `size` also counts the header.
pub spec data Record { block: Int, places: u64, values: List<u8>, size: Int }

// Returns none if the bytes end before the record does.
pub spec fn first_record(bytes: [u8]) -> Record? {
  opaque

  claim if result is some(record) { 8 <= record.size <= bytes.size }

  header = number_at(bytes, 0)
  is_masked = header >= 1 << 63
  places = if is_masked { number_at(bytes, 8) } else { u64.max_value() }
  start = if is_masked { 16 } else { 8 }
  size = start + 8 * places_below(places, 64)
  if size > bytes.size { return none }
  block: Int = if is_masked { Int(header) - (1 << 63) } else { Int(header) }
  Record { block, places, values: bytes[start..size], size }
}

pub spec fn Record.value_of(self, word: Int) -> Int? {
  place = word - 64 * @block
  if not has_bit(@places, place) { return none }
  Int.wrap(number_at(@values, 8 * places_below(@places, place)))
}

// A little-endian number, or 0 if the bytes end first.
pub spec fn number_at(bytes: [u8], at: Int) -> u64 {
  if 0 <= at <= bytes.size - 8 { bytes[at..at + 8].load_le64(0) } else { 0 }
}

// After whole records, more bytes mean just what they would alone.
pub proof fn rows_join(first: [u8], second: [u8], blocks: Int) {
  require whole_size(first, blocks) == first.size
  decreases first.size
  claim whole_size(first + second, blocks)
    == whole_size(second, blocks).map(size => first.size + size)
  claim every word in 0..64 * blocks {
    saved_value(first + second, word) == (saved_value(second, word) else saved_value(first, word))
  }

  if first_record(first) is some(record) {
    record_ignores_rest(first, second)
    prove (first + second)[record.size..] == first[record.size..] + second
    rows_join(first[record.size..], second, blocks)
  } else {
    prove first + second == second
  }
}

pub proof fn record_ignores_rest(bytes: [u8], rest: [u8]) {
  require first_record(bytes) is not none
  claim first_record(bytes + rest) == first_record(bytes)

  unfold first_record(bytes)
  unfold first_record(bytes + rest)
  prove (bytes + rest)[0..8] == bytes[0..8]
  prove if bytes.size >= 16 { (bytes + rest)[8..16] == bytes[8..16] }
}
