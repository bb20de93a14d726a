const small_parts = Options { blocks_per_copy: 2, blocks_per_write: 5 }

fn frozen_world(blocks: Size) -> World {
  var world = World.new(blocks * 64)
  for word in 0..world.size { world.set(word, 1) }
  _ = world.freeze()
  world
}

// Ends some ticks, and returns how many blocks are then waiting for the saver.
fn Copier.waiting_after(edit self, ticks: Size, world: World) -> Size {
  for _ in 0..ticks { @end_tick(world, small_parts) }
  @ready.bytes.size / max_record_size
}

test "ticks copy ahead only when the saver misses its turn, and only by one write" {
  world = frozen_world(20)
  var copier = Copier.new(world.size, small_parts), batch = Batch {}
  expect copier.waiting_after(1, world) == 0
  copier.start(:full)
  expect copier.waiting_after(1, world) == 2
  expect copier.waiting_after(10, world) == 5

  expect not copier.collect(world, 2, edit batch) and batch.bytes.size == 5 * max_record_size
  expect copier.waiting_after(1, world) == 0
  expect copier.waiting_after(1, world) == 2
}
