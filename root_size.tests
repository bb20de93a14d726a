// The root has to be written even on a full disk, so a real disk sets a fixed room aside for it.

import tasks
import ./manifest
import ./session { Game }
import ./simulated_disk { DiskControl, SimulatedDisk }
import ./storage { Owner, Storage }
import ./test_game { model, rules, run, word_count }
import ./zigzag

with Storage, DiskControl = SimulatedDisk.new()

type SmallRoot {}

SmallRoot is Storage {
  forward lock, unlock, read_root, list, read, append, sync, truncate, remove

  fn write_root(self, bytes: [u8], owner: Owner) -> Storage.write_root {
    if bytes.size > storage.max_root_size {
      :failed(:full)
    } else {
      Storage.write_root(bytes, owner)
    }
  }
}

test "inputs are logged for as long as a checkpoint doesn't fit, and it's saved once it does" {
  // The first tick fills the world.
  inputs = [List.filled_by(256, byte => u8(byte))] + List<List<u8>>.filled(400, [])
  options = zigzag.Options { checkpoint_interval: 1 }
  with Storage = SmallRoot {} {
    with Game = zigzag.open(word_count, rules, options) {
      DiskControl.set_capacity(1000)
      run(() => {
        for input in inputs {
          Game.tick(input)
          _ = tasks.sleep(options.retry_delay)
        }

        expect zigzag.wait_until_durable(inputs.size, 1m) and Game.status().checkpoint_tick == 0
        expect manifest.load()?.logs.size == 1
        DiskControl.set_capacity(none)
      })
    }

    with Game = zigzag.open(word_count, rules) {
      expect Game.status().checkpoint_tick == inputs.size
      expect Game.words(0, word_count) == model(inputs)
    }
  }
}

fn long_name(number: Int) -> Text { "v{number.zero_pad(39)}" }

fn add_numbers(edit world: zigzag.World, _input: [u8]) {
  for number in 0..5000 {
    word = world.word(long_name(number))
    world.set(word, world.get(word) + number)
  }
}

test "5,000 variables with long names are saved, opened and upgraded" {
  variables = List.filled_by(5000, number => zigzag.Variable { name: long_name(number) })
  older = zigzag.Release { number: 1, variables, rules: add_numbers }
  newer = zigzag.Release { ..older, number: 2, variables: variables.reversed() }
  words = List.filled_by(5000, number => number)
  with Storage = SmallRoot {} {
    with Game = zigzag.open_releases([older]) { run(() => Game.tick([])) }
    expect zigzag.open_releases([older]).words(0, 5000) == words
    expect zigzag.open_releases([older, newer]).upgraded_from() == 1
    expect zigzag.open_releases([newer]).words(0, 5000) == words.reversed()
  }
}
