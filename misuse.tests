// A game's own mistakes: a word outside the world or its variable, and a script that panics.

import ./disk
import ./session { Game }
import ./simulated_disk { DiskControl, SimulatedDisk }
import ./storage { Storage }
import ./test_game { model, panic_of, rules, run, word_count }
import ./test_releases { Opened, crashed_words, first, make_crashed_save, opened, second, third }
import ./zigzag { Release, World }

with Storage, DiskControl = SimulatedDisk.new()

type Access = get | set | get_float | set_float | game_get | game_get_float | game_words

fn touch(edit world: World, _input: [u8], access: Access, word: Int) {
  match access {
    :get => _ = world.get(word)
    :set => world.set(word, 1)
    :get_float => _ = world.get_float(word)
    :set_float => world.set_float(word, 1.0)
    :game_get | :game_get_float | :game_words => {}
  }
}

fn open_and_touch(size: Size, access: Access, word: Int) {
  with Game = zigzag.open(size, touch(_, _, access, word)) {
    match access {
      :get | :set | :get_float | :set_float => Game.tick([])
      :game_get => _ = Game.get(word)
      :game_get_float => _ = Game.get_float(word)
      :game_words => _ = Game.words(word, word + 1)
    }
  }
}

test "a word outside the world is refused, even in the spare end of the last block" {
  // A world of 260 words has memory for 320.
  (size, word) = each(
    (260, 260),
    (260, 319),
    (260, 320),
    (260, -1),
    (260, Int.min_value()),
    (260, Int.max_value() - 1),
    (64, 64),
    (1, 1),
    (0, 0),
  )
  access = each(Access.all)
  expect panic_of(() => open_and_touch(size, access, word)) is not none
}

test "a world's first and last words are accepted" {
  (size, word) = each((260, 0), (260, 259), (64, 63), (1, 0))
  expect open_and_touch(size, each(Access.all), word) succeeds
}

test "a range of words is refused if it runs out of the world, or backward" {
  (from, to) = each((0, 261), (259, 320), (-1, 1), (2, 1))
  expect panic_of(() => with Game = zigzag.open(260, rules) { _ = Game.words(from, to) })
    is not none
}

test "an empty range of words is accepted, even outside the world" {
  at = each(-5, 1000)
  with Game = zigzag.open(2, rules) { expect Game.words(at, at).is_empty() }
}

const poison = "poison"

// It panics after it has changed the world.
fn fragile_rules(edit world: World, input: [u8]) {
  rules(edit world, input)
  if input == poison.bytes { panic("a bug in the game") }
}

fn is_on_disk(bytes: [u8]) -> Bool {
  disk.list().any(file => Storage.read(file, 0, 1 << 20) is :found(all) and all.contains(bytes))
}

test "a tick that panics leaves neither its input nor its writes, whatever the saver is doing" {
  inputs: List<List<u8>> = [[1, 70, 130, 255], [200], [200, 70]]
  options = zigzag.Options { checkpoint_interval: each(1, 2, 4, 600), blocks_per_write: 2 }
  durable_tick = each(0, 2, 3)
  simulate(only: [], () => {
    message = panic_of(() => with Game = zigzag.open(word_count, fragile_rules, options) {
      run(() => {
        for input in inputs { Game.tick(input) }
        expect zigzag.wait_until_durable(durable_tick, 1h)
        Game.tick(poison)
      })
    })

    expect message is some(text) and text.contains("a bug in the game")
  })

  // The power stays on, so the disk still has whatever wasn't synced.
  expect not is_on_disk(poison)
  with Game = zigzag.open(word_count, fragile_rules) {
    tick = Game.status().tick
    expect durable_tick <= tick <= inputs.size
    expect Game.words(0, word_count) == model(inputs[..tick])
  }
}

fn touch_place(edit world: World, _input: [u8], name: Str, row: Int, column: Int) {
  world.set(world.table(name).word(row, column), 1)
}

test "an unknown name or a place outside its variable panics, though the world has that word" {
  make_crashed_save()
  (name, row, column) = each(
    ("units", 0, 3),
    ("units", 3, 0),
    ("units", 1, -1),
    ("gems", -1, 0),
    ("gems", 0, 1),
    ("units", Int.max_value(), 0),
    ("mana", 0, 0),
  )
  is_in_tick = each(false, true)
  releases = [first(), Release { ..second(), rules: touch_place(_, _, name, row, column) }]
  expect opened(releases).upgraded_from == 1
  message = panic_of(() => with Game = zigzag.open_releases(releases) {
    if is_in_tick { Game.tick([]) } else { _ = Game.table(name).word(row, column) }
  })

  expect message is not none
}

test "a plain opening has no names" {
  expect panic_of(() => with Game = zigzag.open(word_count, rules) { _ = Game.word("") })
    is not none
}

fn fragile_fix_up(_before: World, edit world: World) {
  world.set(0, 99)
  panic("a bug in the fix-up")
}

fn keep_old_world(before: World, edit world: World) { world = before }

test "a fix-up that panics, or puts the old world in the new one's place, keeps the old save" {
  make_crashed_save()
  broken = each(
    Release { ..third(), fix_up: fragile_fix_up },
    Release { ..third(), fix_up: keep_old_world },
    Release { ..third(), variables: second().variables.reversed(), fix_up: keep_old_world },
  )
  expect panic_of(() => { _ = opened([first(), second(), broken]) }) is some(text)
    and text.contains("fix-up")
  expect opened([first()]) == Opened { tick: 3, words: crashed_words }
}
