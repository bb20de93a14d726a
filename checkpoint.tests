import ./simulated_disk { DiskControl, SimulatedDisk }
import ./storage { Storage }

with Storage, DiskControl = SimulatedDisk.new()

// `chain_blocks` has the number of blocks in each checkpoint of the chain.
fn kind_after(chain_blocks: List<Size>, changed_blocks: Size) -> Kind {
  chain = List.filled_by(chain_blocks.size, at => Checkpoint {
    kind: if at == 0 { :full } else { :changes },
    tick: at + 1,
    file: SavedFile { number: at, size: chain_blocks[at] * max_record_size },
  })

  choose_kind(chain, changed_blocks, block_count: 10)
}

test kind_after {
  [], 0         => :full
  [10], 9       => :changes
  [10], 10      => :full
  [10, 4, 4], 1 => :changes
  [10, 4, 4], 2 => :full
}

test "a chain of empty checkpoints ends at 64" {
  var chain_blocks: List<Size> = [10]
  chain_blocks.grow_to(63, 0)
  expect kind_after(chain_blocks, 0) == :changes
  chain_blocks.push(0)
  expect kind_after(chain_blocks, 0) == :full
}

const word_count = 300

type Word = Int where 0 <= it < word_count

fn Draft.write_from(edit self, blocks_per_write: Size, blocks_per_copy: Size, world: World) {
  @write_part(
    blocks_per_write,
    blocks_per_copy,
    (kind, start, count, edit bytes) => records.encode(world, kind, start, count, edit bytes),
  )
}

fn words_of(world: World) -> List<Int> { List.filled_by(world.size, word => world.get(word)) }

test "a chain loads as the world stood at the last freeze, whatever was written during each save" (
  rounds: List<List<(Word, Int)>>,
  piece_size: u8,
) {
  var world = World.new(word_count), chain = List<Checkpoint>()
  for number, writes in rounds {
    expected = words_of(world)
    var draft = Draft.new(choose_kind(chain, world.freeze(), 5), number, SavedFile { number })
    loop {
      for (word, value) in writes { world.set(word, world.get(word) +% value) }
      draft.write_from(3, 2, world)
      if draft.is_complete() { break }
    }

    if draft.checkpoint.kind is :full { chain.clear() }
    chain.push(draft.checkpoint)
    var loaded = World.new(word_count)
    for checkpoint in chain { load(checkpoint.file, edit loaded, Int(piece_size) + 1) }
    expect words_of(loaded) == expected
    expect loaded.freeze() == 0
  }
}

test "a draft that starts over saves the same words" {
  var world = World.new(word_count), loaded = World.new(word_count)
  world.set(0, 5)
  world.set(100, 1)
  _ = world.freeze()
  var draft = Draft.new(:full, 1, SavedFile { number: 1 })
  draft.write_from(1, 1, world)
  world.set(0, 6)
  draft.start_over(SavedFile { number: 2 })
  draft.write_from(5, 5, world)
  load(draft.checkpoint.file, edit loaded)
  expect draft.is_complete() and loaded.get(0) == 5
}

test "a record that's cut short, or is for a block outside the world, is damaged" {
  (block, size) = each(
    (0, max_record_size - 1),
    (5, max_record_size),
    (-1, max_record_size),
    (Int.min_value(), 15),
    (Int.min_value() + 5, 16),
  )
  var record = List<u8>(), file = SavedFile { number: 1 }, world = World.new(word_count)
  record.put_le_i64(block)
  record.grow_to(size, 0)
  file.add(record)
  expect load(file, edit world) fails Damaged.file(1)
}
