import sim
import ./disk { SavedFile }
import ./input_log { Inputs }
import ./manifest { Checkpoint, InputLog }
import ./records
import ./simulated_disk { SimulatedDisk }
import ./storage { Storage }
import ./test_disk { holder }
import ./test_game

with Storage = SimulatedDisk.new()

fn write_log(edit manifest: Manifest, number: Size, inputs: [List<u8>]) {
  if inputs.is_empty() { return }
  var encoded = Inputs.new()
  for input in inputs { encoded.push(input) }
  tick = manifest.last_tick()
  empty = InputLog { after_tick: tick, last_tick: tick, file: SavedFile { number } }
  manifest.record_log(input_log.append(empty, encoded, holder()))
}

fn write_checkpoint(edit manifest: Manifest, number: Size, inputs: [List<u8>]) {
  var world = World.new(test_game.word_count)
  for input in inputs { world.play(test_game.rules, input) }
  _ = world.freeze()
  var bytes = List<u8>(), file = SavedFile { number }
  expect records.encode(world, :full, 0, 5, edit bytes) is none
  file.add(bytes, holder())
  manifest.record_checkpoint(Checkpoint { kind: :full, tick: inputs.size, file })
}

test "replay reaches the last logged tick, wherever the checkpoint falls in the logs" (
  inputs: List<List<u8>>,
) {
  var manifest = Manifest.new(test_game.word_count)
  split = Sim.below(inputs.size + 1)
  write_log(edit manifest, 1, inputs[..split])
  write_log(edit manifest, 2, inputs[split..])
  checkpoint_tick = Sim.below(inputs.size + 1)
  if checkpoint_tick > 0 {
    write_checkpoint(edit manifest, 3, inputs[..checkpoint_tick])
  }

  world = recover(manifest, test_game.rules)
  expect world.tick == inputs.size
  expect List.filled_by(world.size, word => world.get(word)) == test_game.model(inputs)
}

test "a log with fewer inputs than ticks is damaged" {
  var manifest = Manifest.new(test_game.word_count), file = SavedFile { number: 1 }
  file.add([0], holder())
  manifest.record_log(InputLog { after_tick: 0, last_tick: 2, file })
  expect recover(manifest, test_game.rules) fails Damaged.file(1)
}
