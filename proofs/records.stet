// Lemmas that tie the loads, stores and bit tricks of records.stet to record_format.stet.

part of records

proof fn first_record_is_read(bytes: [u8]) {
  claim first_record(bytes) == read_record(bytes)

  unfold first_record(bytes)
  number_is_loaded(bytes, 0)
  places_are_counted(number_at(bytes, 8))
  header_has_parts(number_at(bytes, 0))
}

spec fn read_record(bytes: [u8]) -> Record? {
  header = try bytes.le64(0)
  is_masked = (header & has_mask) != 0
  places = if is_masked { try bytes.le64(8) } else { every_place }
  start = if is_masked { 16 } else { 8 }
  values = try bytes.slice(start, start + 8 * places.count_ones())
  Record { block: Int(header & ~has_mask), places, values, size: start + values.size }
}

proof fn header_has_parts(header: u64) {
  claim ((header & has_mask) != 0) == (header >= 1 << 63) by bits
  claim (header & ~has_mask) == if header >= 1 << 63 { header - (1 << 63) } else { header } by bits
}

proof fn number_is_loaded(bytes: [u8], at: Size) {
  claim number_at(bytes, at) == (bytes.le64(at) else 0)
}

proof fn values_are_loaded(values: [u8], places: u64) {
  require values.size == 8 * places.count_ones()
  claim every place in 0..block_words {
    at = 8 * places_below(places, place)
    if has_bit(places, place) {
      at + 8 <= values.size
        and word_at(values, places_below(places, place)) == Int.wrap(values.load_le64(at))
    }
  } by {
    places_are_counted(places)
    places_are_ordered(places, block_words)
    number_is_loaded(values, 8 * places_below(places, place))
  }
}

proof fn header_is_read(bytes: [u8], block: Size, places: u64) {
  require bytes.size == record_size(places)
  require if places == every_place {
    bytes.load_le64(0) == u64(block)
  } else {
    bytes.load_le64(0) == (u64(block) | has_mask) and bytes.load_le64(8) == places
  }

  claim first_record(bytes)
    == Record { block, places, values: bytes[header_size(places)..], size: bytes.size }

  first_record_is_read(bytes)
  prove (u64(block) | has_mask) == block + (1 << 63) by bits
}

proof fn block_covers(
  bytes: [u8],
  snapshot: Snapshot,
  kind: Kind,
  block: Int,
  places: u64,
  end: Int,
) {
  require is_record_of(bytes, snapshot, block, places)
  require snapshot.is_enough(kind, block, places), snapshot.can_skip(kind, block + 1, end)
  claim covers(bytes, snapshot, kind, block, end)
}
