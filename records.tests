const word_count = 150 * block_words - 1

// A run of words that are given values from `value` up. Runs fill some blocks, and leave gaps in
// others.
data Run { start: u16, size: u8, value: Int }

// The plain version keeps a whole copy of the words at each freeze.
test "records load as a plain copy of the frozen words, whatever is written while they're encoded" (
  eras: [List<Run>; 4],
  count: u8,
) {
  var world = World.new(word_count), words = List.filled(word_count, 0)
  var from_changes = World.new(word_count)
  for runs in eras {
    frozen = copy words
    _ = world.freeze()
    for run in runs {
      for offset in 0..Int(run.size) {
        word = (run.start + offset) % word_count
        words[word] = run.value +% offset
        world.set(word, words[word])
      }
    }

    var from_image = World.new(word_count)
    transfer(world, :full, Int(count) + 1, edit from_image)
    transfer(world, :changes, Int(count) + 1, edit from_changes)
    expect List.filled_by(word_count, word => from_image.get(word)) == frozen
    expect List.filled_by(word_count, word => from_changes.get(word)) == frozen
  }
}

fn encode_all(world: World, kind: Kind, count: Size) -> List<u8> {
  var bytes = List<u8>(), next: Size? = 0
  while next is some(start) { next = encode(world, kind, start, count, edit bytes) }
  bytes
}

fn transfer(world: World, kind: Kind, count: Size, edit into: World) {
  bytes = encode_all(world, kind, count)
  expect load(bytes, edit into) == bytes.size
}

test "a record has just the words that were written, and needs no mask if that's all of them" {
  var world = World.new(word_count)
  for word in 0..100 * block_words + 2 { world.set(word, 1) }
  _ = world.freeze()
  expect encode_all(world, :full, 1000).size == 100 * max_record_size + 16 + 2 * 8

  world.set(66, 0)
  _ = world.freeze()
  expect encode_all(world, :changes, 1).load_le64s(n => n) == [has_mask | 1, 0b100, 0]
}
