import ./simulated_disk { DiskControl, SimulatedDisk }
import ./storage { Storage }
import ./test_disk { holder }
import ./test_game { model, no_replay, rules, run, word_count, words_after_restart }

with Storage, DiskControl = SimulatedDisk.new()

test "a run that ends leaves a checkpoint of its last tick, and nothing to replay" {
  with Game = open(word_count, rules) {
    expect Game.words(0, word_count) == List.filled(word_count, 0)
    run(() => {
      Game.tick([1])
      Game.tick([200])
    })

    expect Game.status().checkpoint_tick == 2
  }

  expect words_after_restart(no_replay) == model([[1], [200]])
}

test "play goes on when the disk has lost power, and recovery replays what was durable" {
  with Game = open(word_count, rules) {
    expect run(() => {
      Game.tick([1])
      expect wait_until_durable(1, 1m)
      DiskControl.fail_after(0, :power_cut)
      Game.tick([2])
      expect not wait_until_durable(2, 1s)
      Game.tick([3])
      expect Game.status().tick == 3 and Game.status().disk_error == :broken
    }) fails NotSaved { cause: :broken, durable_tick: 1 }
  }

  expect words_after_restart(rules) == model([[1]])
}

test "a paused game's last tick becomes durable after an error, with no more ticks" {
  with Game = open(word_count, rules) {
    DiskControl.fail_after(each(0, 1, 2), :error)
    run(() => {
      Game.tick([1])
      expect wait_until_durable(1, 1m)
    })
  }
}

test "a checkpoint that a paused game begins is saved, with no more ticks" {
  with Game = open(word_count, rules) {
    run(() => {
      Game.tick([1])
      _ = tasks.sleep(1m)
      expect Game.begin_checkpoint()
      _ = tasks.sleep(1m)
      expect Game.status().checkpoint_tick == 1
    })
  }
}

test "a second run saves what the first couldn't" {
  with Game = open(word_count, rules) {
    DiskControl.set_capacity(0)
    expect run(() => Game.tick([1])) fails NotSaved { cause: :full, durable_tick: 0 }
    DiskControl.set_capacity(none)
    run(() => {})
  }

  expect words_after_restart(no_replay) == model([[1]])
}

test "a world of another size is refused, and left as it was" {
  with Game = open(word_count, rules) { run(() => Game.tick([1])) }
  expect open(word_count + 1, rules) fails WrongSize { saved: 260, wanted: 261 }
  expect words_after_restart(rules) == model([[1]])
}

test "a save of any release after 0 is refused as newer, whatever its size" {
  saved =
    Manifest.new(each(word_count, 1), manifest.ReleaseMark { number: 1, variables_hash: [0; 32] })
  saved.save(holder())
  DiskControl.restart()
  expect open(word_count, rules) fails TooNew { saved: 1 }
  expect manifest.load() == saved
}

fn do_nothing(edit _world: World, _input: [u8]) {}

test "a world that's empty, or never changes, still keeps its tick" {
  size = each(0, 1, 64)
  for tick in 0..4 {
    with Game = open(size, do_nothing) {
      expect Game.status().tick == tick
      run(() => Game.tick([]))
    }

    DiskControl.restart()
  }
}

fn fall(edit state: World, _input: [u8]) { state.set_float(0, state.get_float(0) - 0.25) }

test "a float is saved like any other word" {
  with Game = open(1, fall) { run(() => Game.tick([])) }
  with Game = open(1, fall) { expect Game.get_float(0) == -0.25 }
}

const odd_nan = 0x7ff0000000000001
const standard_nan = 0x7ff8000000000000

fn copy_nan(edit state: World, _input: [u8]) {
  state.set(0, odd_nan)
  state.set_float(1, state.get_float(0))
}

test "a NaN keeps its bits as a word, and becomes the standard one as a float" {
  with Game = open(2, copy_nan) { run(() => Game.tick([])) }
  with Game = open(2, copy_nan) { expect Game.words(0, 2) == [odd_nan, standard_nan] }
}

fn undo_and_redo(edit state: World, input: [u8]) {
  before = copy state
  for word in 0..state.size { state.set(word, -1) }
  state = before
  rules(edit state, input)
}

test "a tick function may copy the world, and put the copy back" {
  inputs: List<List<u8>> = [[1, 70], [200], [70]]
  with Game = open(word_count, undo_and_redo, Options { checkpoint_interval: 1 }) {
    run(() => {
      for input in inputs { Game.tick(input) }
    })
  }

  expect words_after_restart(no_replay) == model(inputs)
}

// The package's first version wrote this disk. It has a full image, changes and a log.
const first_format = embed "samples/first_format/"

test "a save in the first format opens, and can be built on" {
  for (name, bytes) in first_format {
    if name.to_int() is some(file) {
      expect Storage.append(file, bytes, holder()) is :done
        and Storage.sync(file, holder()) is :done
    } else {
      expect Storage.write_root(bytes, holder()) is :done
    }
  }

  inputs: List<List<u8>> = [[1], [255], [70], [1], [200]]
  expect words_after_restart(rules) == model(inputs)

  // The root was written again just as that version had it.
  expect Storage.read_root() is :found(root) and first_format.any(((_, bytes)) => bytes == root)
  next: List<u8> = each([], [0, 64, 128, 192, 255])
  with Game = open(word_count, rules) { run(() => Game.tick(next)) }
  expect words_after_restart(no_replay) == model(inputs + [next])
}
