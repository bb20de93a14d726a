import ./records
import ./test_game { model, word_count }

fn new_session() -> Session {
  new(World.new(word_count), test_game.rules, Options { checkpoint_interval: 2 })
}

fn frozen_words() -> List<Int> {
  var batch = Batch {}, loaded = World.new(word_count)
  Game.restart_records(:full)
  expect Game.collect_records(5, edit batch)
  expect records.load(batch.bytes, edit loaded) == batch.bytes.size
  List.filled_by(word_count, word => loaded.get(word))
}

test "a tick changes the world and queues its input" with Game = new_session() {
  Game.tick([9])
  expect Game.words(0, word_count) == model([[9]])
  expect Game.words(13, 14) == [Game.get(13)]
  expect Game.status() == Status { tick: 1, durable_tick: 0, checkpoint_tick: 0, disk_error: none }
  work = Game.take_work()
  expect work.inputs.count == 1 and work.freeze is none and not Game.has_work()
}

test "a checkpoint that's due waits until the one before it is saved" with Game = new_session() {
  for byte in [u8(1), 2, 200, 201, 202] { Game.tick([byte]) }
  expect Game.take_work().freeze == Freeze { tick: 2, kind: :full }
  expect not Game.begin_checkpoint()
  expect frozen_words() == model([[1], [2]])

  Game.report_saved(
    durable_tick: 5,
    checkpoint_tick: 2,
    room_for_changes: 3 * records.max_record_size,
  )
  Game.tick([])
  expect Game.take_work().freeze == Freeze { tick: 6, kind: :changes }
  expect frozen_words() == Game.words(0, word_count)
}

test "a checkpoint can begin early, but only once for a tick" with Game = new_session() {
  expect not Game.begin_checkpoint()
  Game.tick([])
  expect Game.begin_checkpoint()
  Game.report_saved(durable_tick: 1, checkpoint_tick: 1, room_for_changes: 0)
  expect not Game.begin_checkpoint()
}
