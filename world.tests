fn World.frozen_words(self) -> List<Int> { List.filled_by(@size, word => @get_frozen(word)) }

fn World.saved_blocks(self, kind: Kind) -> List<Bool> {
  List.filled_by(@history.size, block => @next_saved_block(kind, block) == block)
}

test "writes after a freeze don't reach the frozen copy" {
  var world = World.new(3)
  world.set(0, 7)
  _ = world.freeze()
  world.set(0, 8)
  world.set(0, 9)
  world.set(2, 5)
  expect world.frozen_words() == [7, 0, 0]
  expect world.get(0) == 9 and world.get(2) == 5
}

test "a float keeps every bit" (bits: u64) {
  var world = World.new(1)
  expect world.get_float(0) == 0.0
  value = F64.from_bits(bits)
  world.set_float(0, value)
  expect world.get_float(0).bits() == value.bits()
}

// These are at the ends of blocks, and few enough that steps often meet at the same word.
const edge_words = [0, 1, 63, 64, 127, 128, 129]

type Edge = Int where 0 <= it < 7
type Step = write(Edge, Int) | freeze

test "a world agrees with a plain list that's copied whole at each freeze" (steps: List<Step>) {
  var world = World.new(130), latest = List.filled(130, 0), frozen = List.filled(130, 0)
  var is_written = List.filled(3, false), is_used = List.filled(3, false)
  for step in steps {
    match step {
      :write(edge, value) => {
        word = edge_words[edge]
        world.set(word, value)
        latest[word] = value
        is_written[word / 64] = true
        is_used[word / 64] = true
      }
      :freeze => {
        expect world.freeze() == is_written.count(written => written)
        expect world.saved_blocks(:changes) == is_written and world.saved_blocks(:full) == is_used
        frozen = latest
        is_written.fill(false)
      }
    }

    expect List.filled_by(130, word => world.get(word)) == latest
    expect world.words(1, 130) == latest[1..] and world.words(130, 130).is_empty()
    expect world.frozen_words() == frozen
  }
}

test "a word that's left alone while the eras' numbers go round is still frozen properly" {
  // Each era rewrites another word of each stripe, so the words wait for every number of eras.
  stripes = [0, 1, shares - 1, shares]
  var world = World.new((shares + 1) * stripe_words - 100)
  waits = 2 * era_count + 2
  for stripe in stripes {
    for wait in 0..waits { world.set(stripe * stripe_words + wait, 7) }
  }

  for wait in 0..waits {
    _ = world.freeze()
    for stripe in stripes {
      word = stripe * stripe_words + wait
      world.set(word, 8)
      expect world.get_frozen(word) == 7 and world.get(word) == 8
    }
  }
}
