import ./manifest { Kind }
import ./records
import ./saver_loop
import ./simulated_disk { DiskControl, SimulatedDisk }
import ./test_disk { holder }
import ./test_game { word_count }
import ./world { World }

with Storage, DiskControl = SimulatedDisk.new()
with Game = new_game()

const small_writes = Options { checkpoint_interval: 2, blocks_per_write: 2 }

// Every word is in use, so a full image has five whole blocks.
fn full_world() -> World {
  var world = World.new(word_count)
  for block in 0..5 { world.restore(block, u64.max_value(), _ => 0) }
  world
}

fn new_game() -> session.Session { session.new(full_world(), test_game.rules, small_writes) }

fn new_saver() -> Saver {
  Saver.start(Manifest.new(word_count), small_writes, holder())
}

fn Saver.play_and_save(edit self, inputs: [List<u8>]) {
  for input in inputs { Game.tick(input) }
  while @has_work() { @step() }
}

fn Saver.kinds(self) -> List<Kind> { @manifest.chain.map(checkpoint => checkpoint.kind) }

test "ticks become durable while a checkpoint is still being written" {
  var saver = new_saver()
  for _ in 0..2 { Game.tick([]) }
  saver.step()
  Game.tick([])
  saver.step()
  expect Game.status().durable_tick == 3 and Game.status().checkpoint_tick == 0
  saver.step()
  expect Game.status().checkpoint_tick == 2 and not saver.has_work()
}

test "older checkpoints stay until a new full one is complete, and then go" {
  var saver = new_saver()
  saver.play_and_save([[], []])
  saver.play_and_save([[1], [2]])
  expect saver.kinds() == [:full, :changes]
  older_files = disk.list()
  expect older_files.size == 2

  for _ in 0..2 { Game.tick([70, 140, 200, 255]) }
  for _ in 0..2 { saver.step() }
  files = disk.list()
  expect older_files.all(number => files.has(number))
  saver.step()
  expect saver.kinds() == [:full] and disk.list() == [saver.manifest.chain[0].file.number]
}

test "a checkpoint that doesn't fit is reported, doesn't stop the log, and is saved once it fits" {
  var saver = new_saver()
  DiskControl.set_capacity(3 * records.max_record_size)
  for tick in 1..=20 {
    Game.tick([1])
    saver.step() catch :full {}
    expect Game.status().durable_tick == tick and Game.status().checkpoint_tick == 0
    expect Game.status().disk_error == if tick >= 3 { :full } else { none }
  }

  DiskControl.set_capacity(none)
  saver.play_and_save([])
  expect Game.status().checkpoint_tick == 2 and Game.status().disk_error is none
}

test "the last save logs an input whose room an unfinished checkpoint has taken" {
  var saver = new_saver()
  for _ in 0..2 { Game.tick([]) }
  saver.step()
  DiskControl.set_capacity(DiskControl.used_bytes())
  Game.tick([1])
  expect saver_loop.finish(edit saver, was_stopped: true) fails :full
  expect Game.status().durable_tick == 3
}

test "if the disk has room for the inputs, a stop loses none, however far a checkpoint has got" {
  ticks = each(1..=6)
  steps = each(0..=ticks)
  input = List.filled(100, u8(1))
  for spare in 0..5 * records.max_record_size by input.size {
    with Storage, DiskControl = SimulatedDisk.new(), Game = new_game() {
      var saver = new_saver()
      DiskControl.set_capacity(ticks * (1 + input.size) + spare)
      for tick in 1..=ticks {
        Game.tick(input)
        if tick <= steps {
          (saver.step() catch :full {}) catch CannotLog { cause: :full } {}
        }
      }

      saver_loop.finish(edit saver, was_stopped: true) catch :full {}
      finished_size = saver.manifest.chain.sum(checkpoint => checkpoint.file.size)
      expect Game.status().durable_tick == ticks or finished_size > spare
    }
  }
}

test "inputs wait until the checkpoint in their place is complete, and later ones are then logged" {
  var saver = new_saver()
  DiskControl.set_capacity(6 * records.max_record_size)
  Game.tick(List.filled(10_000, u8(1)))
  expect saver.step() fails CannotLog { cause: :full }
  for waiting in 1..=2 {
    saver.step()
    expect saver.unlogged.count == waiting and Game.status().durable_tick == 0
    Game.tick([2])
  }

  saver.step()
  expect saver.unlogged.count == 2 and Game.status().durable_tick == 1
  expect Game.status().disk_error == :full and saver.has_work()
  saver.step()
  expect Game.status().durable_tick == 3 and Game.status().disk_error is none
  expect saver.manifest.logs.map(log => log.file.read_whole()) == [[1, 2, 1, 2]]
}

test "what a failed append left in a log is freed, by a retry or by the next run" {
  var saver = new_saver()
  saver.play_and_save([[1]])
  DiskControl.set_capacity(100)
  log = saver.manifest.logs[0].file
  expect Storage.append(log.number, List.filled(200, u8(0)), holder()) is :failed(:full)
  if each(true, false) {
    saver.health = :failed(:log_inputs)
    saver.step()
  } else {
    saver = Saver.start(saver.manifest, small_writes, holder())
  }

  expect DiskControl.used_bytes() == 2 and log.read_whole() == [1, 1]
}

test "a tick isn't called durable if its append, its sync or the root's write failed" {
  var saver = new_saver()
  Game.tick([1])
  DiskControl.fail_after(each(0, 1, 2), :error)
  expect saver.step() fails :broken
  expect Game.status().durable_tick == 0 and Game.status().disk_error == :broken
  saver.step()
  expect Game.status().durable_tick == 1 and Game.status().disk_error is none
}

test "a failure skips a file number, even with no checkpoint under way" {
  var saver = new_saver()
  Game.tick([1])
  DiskControl.fail_after(0, :error)
  expect saver.step() fails :broken
  saver.step()
  expect Storage.append.calls.map(call => call.args.file) == [1, 3]
}

test "the logs stay short when play never pauses for a checkpoint" {
  var saver = new_saver()
  for tick in 1..=50 {
    Game.tick([0, 64, 128, 192, 255])
    saver.step()

    // A checkpoint takes three ticks here, and the logs reach back to just before the last one.
    expect saver.manifest.logs.all(log => tick - log.after_tick <= 6)
    expect disk.list().size <= 4
  }
}
