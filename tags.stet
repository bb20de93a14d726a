// A word's tag is a byte that says which of its two copies to read, and which to write.
//
// The low bit is the read bit. The rest is a stamp of the era in which the word was last written,
// where an era lasts from one freeze to the next. The write bit equals the read bit if the stamp is
// the current era's, and is its opposite if not. So to begin an era is to point every write bit
// away from the latest value at once, without visiting the words.

// The stamp of a word that has never been written, and so holds 0.
pub const blank: u8 = 0

// The stamp of a word that was written too long ago for its era to matter.
pub const expired: u8 = 2

// An era's number leaves room for the read bit. The numbers go round, and are used again.
pub type Era = u8 where it >= first_era and it % 2 == 0

pub const first_era: u8 = 4
const last_era: u8 = 254
pub const era_count = 126

pub fn next_era(era: Era) -> Era {
  if era == last_era { first_era } else { era + 2 }
}

pub fn previous_era(era: Era) -> Era {
  if era == first_era { last_era } else { era - 2 }
}

pub inline fn stamp(tag: u8) -> u8 { tag & 0xfe }

pub inline fn read_bit(tag: u8) -> u8 { tag & 1 }

// Names the copy that the write bit doesn't.
pub inline fn frozen_bit(tag: u8, era: Era) -> u8 { read_bit(tag) ^ u8(stamp(tag) == era) }

// Expires the stamps of all eras but one, so that their numbers can be used again.
pub simd fn expire(edit tags: [u8], kept: Era) {
  claim every at, tag in tags { tag == after_expiry((old tags)[at], kept) }

  for edit tag in tags {
    tag = if stamp(tag) == blank or stamp(tag) == kept { tag } else { expired | read_bit(tag) }
  }
}

pub spec fn after_expiry(tag: u8, kept: Era) -> Int {
  if tag < expired or tag / 2 == kept / 2 { tag } else { expired + tag % 2 }
}

// How many eras ago a word was written, if its stamp is an era's.
pub spec fn age(tag: u8, era: Era) -> Int { (Int(era / 2) - Int(tag / 2)).floor_mod(era_count) }
