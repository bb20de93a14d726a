// A mask of places has a bit for each word of a block.

import masks
import ./world { block_words }

pub const every_place = u64.max_value()

// Visits the set bits of a mask, with how many came before each. A loop over all of them is kept
// apart so that it can be vectorized.
pub inline fn each_place(places: u64, visit: fn(Int, Int)) {
  if places == every_place {
    prove every at in 0..block_words { has_bit(places, at) } by bits
    for place in 0..block_words {
      invariant places_below(places, place) == place

      visit(place, place)
    }

    return
  }

  var rest = places, order = 0
  while rest != 0 {
    invariant order == places_below(places, masks.first_set_bit(rest))
    invariant every at in 0..block_words {
      has_bit(rest, at) == (at >= masks.first_set_bit(rest) and has_bit(places, at))
    }

    spec place = masks.first_set_bit(rest)
    visit(order, masks.first_set_bit(rest))
    rest = masks.clear_first_set_bit(rest)
    prove every at in place + 1..=masks.first_set_bit(rest) {
      places_below(places, at) == order + 1
    }

    order += 1
  }
}

// How many bits of a mask are set below `place`.
pub spec fn places_below(places: u64, place: Int) -> Int {
  claim 0 <= result <= max(place, 0)

  if place <= 0 {
    0
  } else {
    places_below(places, place - 1) + Int(has_bit(places, place - 1))
  }
}

pub proof fn places_are_counted(places: u64) {
  claim places_below(places, block_words) == places.count_ones()
}

pub proof fn places_are_ordered(places: u64, later: Int) {
  claim every place in 0..later {
    not has_bit(places, place) or places_below(places, place) < places_below(places, later)
  }
}
