import ./copier { Copier }
import ./simulated_disk { DiskControl, SimulatedDisk }
import ./storage { Storage }
import ./test_disk { holder }

with Storage, DiskControl = SimulatedDisk.new()

// `chain_blocks` has the number of blocks in each checkpoint of the chain.
fn kind_after(chain_blocks: List<Size>, changed_blocks: Size) -> Kind {
  chain = List.filled_by(chain_blocks.size, at => Checkpoint {
    kind: if at == 0 { :full } else { :changes },
    tick: at + 1,
    file: SavedFile { number: at, size: chain_blocks[at] * max_record_size },
  })

  var world = World.new(640)
  for word in 0..64 * changed_blocks { world.set(word, 1) }
  expect world.freeze() == changed_blocks
  choose_kind(world, changed_blocks, room_for_changes(chain))
}

test kind_after {
  [], 0         => :full
  [10], 9       => :changes
  [10], 10      => :full
  [10, 4, 4], 1 => :changes
  [10, 4, 4], 2 => :full
  [3], 2        => :changes
  [3], 3        => :full
  [3, 3, 3], 0  => :full
}

test "a chain of empty checkpoints ends at 64" {
  var chain_blocks: List<Size> = [10]
  chain_blocks.grow_to(63, 0)
  expect kind_after(chain_blocks, 0) == :changes
  chain_blocks.push(0)
  expect kind_after(chain_blocks, 0) == :full
}

test "blocks are measured unless there are too many, and then they count as whole ones" {
  (blocks, size) = each((2048, 24), (2049, 520))
  var world = World.new(64 * blocks)
  for block in 0..blocks { world.set(64 * block, 1) }
  expect world.freeze() == blocks
  expect choose_kind(world, blocks, room: blocks * size) == :full
  expect choose_kind(world, blocks, room: blocks * size + 1) == :changes
}

const word_count = 300

type Word = Int where 0 <= it < word_count

const small_parts = Options { blocks_per_write: 3, blocks_per_copy: 2 }

fn Copier.write_part_to(edit self, edit file: SavedFile, world: World) -> Bool {
  var spare = Batch {}
  write_part(
    edit file,
    small_parts,
    edit spare,
    holder(),
    (count, edit batch) => @collect(world, count, edit batch),
  )
}

fn words_of(world: World) -> List<Int> { List.filled_by(world.size, word => world.get(word)) }

test "a chain loads as the world stood at the last freeze, whatever was written during each save" (
  rounds: List<List<(Word, Int)>>,
  piece_size: u8,
  ticks_missed: u8,
) {
  var world = World.new(word_count)
  var chain = List<Checkpoint>()
  var copier = Copier.new(word_count, small_parts)
  for number, writes in rounds {
    expected = words_of(world)
    changed_blocks = world.freeze()
    kind = choose_kind(world, changed_blocks, room_for_changes(chain))
    var file = SavedFile { number }
    copier.start(kind)
    loop {
      for _ in 0..=ticks_missed % 3 {
        for (word, value) in writes { world.set(word, world.get(word) +% value) }
        copier.end_tick(world, small_parts)
      }

      if copier.write_part_to(edit file, world) { break }
    }

    if kind is :full { chain.clear() }
    chain.push(Checkpoint { kind, tick: number, file })
    var loaded = World.new(word_count)
    for checkpoint in chain { load(checkpoint.file, edit loaded, Int(piece_size) + 1) }
    expect words_of(loaded) == expected
    expect loaded.freeze() == 0
  }
}

test "a draft that starts over saves the same words" {
  var world = World.new(word_count), loaded = World.new(word_count)
  var copier = Copier.new(word_count, small_parts)
  var abandoned = SavedFile { number: 1 }
  var file = SavedFile { number: 2 }
  for word in 0..word_count by 64 { world.set(word, 5) }
  expected = words_of(world)
  _ = world.freeze()
  copier.start(:full)
  expect not copier.write_part_to(edit abandoned, world)
  world.set(0, 6)
  for _ in 0..2 { copier.end_tick(world, small_parts) }

  copier.start(:full)
  expect not copier.write_part_to(edit file, world) and copier.write_part_to(edit file, world)
  load(file, edit loaded)
  expect words_of(loaded) == expected
}

test "a record that's cut short, or is for a block outside the world, is damaged" {
  (block, size) = each(
    (0, max_record_size - 1),
    (5, max_record_size),
    (-1, max_record_size),
    (Int.min_value(), 15),
    (Int.min_value() + 5, 16),
  )
  var record = List<u8>(), file = SavedFile { number: 1 }, world = World.new(word_count)
  record.put_le_i64(block)
  record.grow_to(size, 0)
  file.add(record, holder())
  expect load(file, edit world) fails Damaged.file(1)
}

test "a record whose mask has every word loads, wherever the pieces end" {
  var bytes = List<u8>(), file = SavedFile { number: 1 }, world = World.new(4 * 64)
  for block in 0..4 {
    bytes.put_le_i64(Int.min_value() + block)
    bytes.put_le_i64(-1)
    for place in 0..64 { bytes.put_le_i64(64 * block + place) }
  }

  file.add(bytes, holder())
  load(file, edit world, each(1, 520, 527, 528, 529, 1056, bytes_per_read))
  expect words_of(world) == List.filled_by(4 * 64, word => word)
}
