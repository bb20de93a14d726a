// A game for the tests, and a model of it that keeps its words in a plain list. Every write depends
// on all the ticks before it, so a tick that's lost, repeated or out of order changes the outcome.

import cores
import runtime
import sim
import tasks
import ./session { Game }
import ./simulated_disk { DiskControl }
import ./world { World }
import ./zigzag

// This makes five blocks, the last of them partly used.
pub const word_count = 260

pub fn rules(edit world: World, input: [u8]) {
  world.set(0, world.get(0) *% 31 +% world.tick)
  for byte in input {
    word = Int(byte) + 4
    world.set(word, world.get(word) *% 7 +% world.get(0))
    world.set(0, world.get(0) +% world.get(word) +% word)
  }
}

pub fn model(inputs: [List<u8>]) -> List<Int> {
  var words = List.filled(word_count, 0)
  for ticks_before, input in inputs {
    words[0] = words[0] *% 31 +% (ticks_before + 1)
    for byte in input {
      word = Int(byte) + 4
      words[word] = words[word] *% 7 +% words[0]
      words[0] = words[0] +% words[word] +% word
    }
  }

  words
}

pub fn words_after_restart(take replay_rules: zigzag.Rules) -> List<Int> {
  DiskControl.restart()
  with Game = zigzag.open(word_count, replay_rules) { Game.words(0, word_count) }
}

pub fn no_replay(edit _world: World, _input: [u8]) { panic("there should be nothing to replay") }

// A plainer game, whose every tick changes the whole world.
pub fn add_size(edit world: World, input: [u8]) {
  for word in 0..world.size { world.set(word, world.get(word) + input.size) }
}

// Opens a save of that game, and returns its tick and the value that all its words have.
pub fn saved_tick_and_sum(size: Size = 64) -> (Int, Int) {
  with Game = zigzag.open(size, add_size) {
    expect Game.words(0, size) == List.filled(size, Game.get(0))
    (Game.status().tick, Game.get(0))
  }
}

// A game whose first tick sets each word to its number plus 1. Every tick puts its number in
// word 0.
pub fn fill(edit world: World, _input: [u8]) {
  if world.tick == 1 {
    for word in 0..world.size { world.set(word, word + 1) }
  }

  world.set(0, world.tick)
}

// Opens a save of that game, checks every word, and returns its tick.
pub fn saved_fill_tick(size: Size) -> Int {
  with Game = zigzag.open(size, fill) {
    expect Game.get(0) == Game.status().tick
    for word in 1..size { expect Game.get(word) == word + 1 }
    Game.status().tick
  }
}

// A failure of the game's own.
pub data Quit {}

// Plays on one thread while another saves, as a program would.
pub fn run<E: Copy>(play: concurrent fn() fails E) {
  cores.each(2, core => {
    if core == 1 { return zigzag.keep_saving() }
    play()
    Game.stop()
  })
}

pub fn tick(size: Size) { Game.tick(List.filled(size, u8(1))) }

pub fn tick_durably(size: Size) {
  tick(size)
  expect zigzag.wait_until_durable(Game.status().tick, 3s)
}

pub fn run_until_power_cut(play: concurrent fn()) {
  run(() => {
    play()
    DiskControl.fail_after(0, :power_cut)
  }) catch zigzag.NotSaved(_) {}

  DiskControl.restart()
}

// Runs a program that may panic, and returns the panic's message if it does.
pub fn panic_of<E: Copy>(program: concurrent fn() fails E) -> Text? {
  sim.allow_panics(1)
  tasks.isolated(program) catch tasks.StopReport { reason: :panic, .. } {
    return runtime.last_stop()?.message
  }

  none
}
