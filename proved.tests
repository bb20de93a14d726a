// The law says nothing of a checkpoint that never finishes, so this shows that one does.

fn command(kind: u8, word: u64, operand: u64) -> List<u8> {
  concat([[kind], word.le_bytes(), operand.le_bytes()])
}

test "a checkpoint that ticks help to copy, and that starts over, finishes and loads" {
  var world = World.new(130, tick: 1), saved = World.new(130)
  world.set(1, 5)
  saved.set(1, 5)
  _ = world.freeze()
  for word in [0, 64, 129] { world.set(word, 7) }
  frozen = world.words(0, 130)
  steps: List<Step> = [
    :collect(1),
    :tick(command(0, 0, 8)),
    :start_over,
    :tick(command(2, 129, F64(1.5).bits())),
    :tick(command(1, 64, 0)),
    :collect(1),
    :collect(1),
  ]

  room_for_changes = each(0, 1 << 20)
  expect save_and_load(world, Options { blocks_per_copy: 1 }, room_for_changes, steps, edit saved)
    == :loaded
  expect saved.words(0, 130) == frozen
}
