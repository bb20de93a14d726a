// Three releases of a game for the tests, and a save that the first one left in a crash.

import ./layout { Variable }
import ./release { Release }
import ./session { Game, Session }
import ./simulated_disk { DiskControl }
import ./test_saving { save }
import ./world { World }
import ./zigzag

// This goes by word numbers, so a plain opening can play it too.
pub fn numbered_rules(edit world: World, input: [u8]) {
  for word, step in [input.size, 5, 1, 2, 3, 4] { world.set(word, world.get(word) + step) }
}

fn add(edit world: World, amount: Int, name: Str, row: Int = 0, column: Int = 0) {
  word = world.table(name).word(row, column)
  world.set(word, world.get(word) + amount)
}

fn first_rules(edit world: World, input: [u8]) {
  add(edit world, input.size, "gold")
  add(edit world, 5, "mana")
  for at in 0..4 { add(edit world, at + 1, "units", at / 2, at % 2) }
}

fn second_rules(edit world: World, input: [u8]) {
  add(edit world, 1, "gems")
  add(edit world, 10 * input.size, "gold")
}

fn third_rules(edit world: World, _input: [u8]) { add(edit world, 1, "cents") }

fn gold_to_cents(before: World, edit world: World) {
  world.set(world.word("cents"), 100 * before.get(before.word("gold")) + 7)
}

pub fn variable(name: Str, rows: Size = 1, columns: Size = 1) -> Variable {
  Variable { name, rows, columns }
}

pub fn first() -> Release {
  variables: List<Variable> = [variable("gold"), variable("mana"), variable("units", 2, 2)]
  Release { number: 1, variables, rules: first_rules }
}

pub fn second() -> Release {
  variables: List<Variable> = [variable("units", 3, 3), variable("gems"), variable("gold")]
  Release { number: 2, variables, rules: second_rules }
}

pub fn third() -> Release {
  variables: List<Variable> = [variable("cents"), variable("units", 1, 3), variable("mana")]
  Release { number: 3, variables, rules: third_rules, fix_up: gold_to_cents }
}

pub fn retired(take release: Release) -> Release { Release { ..release, rules: none } }

pub const crashed_words: List<Int> = [12, 15, 3, 6, 9, 12]

// Those words, carried over to the second release.
pub const second_words: List<Int> = [3, 6, 0, 9, 12, 0, 0, 0, 0, 0, 12]

// Leaves a checkpoint of tick 2, and tick 3 in a log.
pub fn play_and_crash(take game: Session) {
  with Game = take game {
    for tick in 1..=3 {
      Game.tick("four")
      if tick == 2 { expect Game.begin_checkpoint() }
      save()
    }

    expect Game.status().checkpoint_tick == 2 and Game.status().durable_tick == 3
    expect Game.words(0, 6) == crashed_words
  }

  DiskControl.restart()
}

pub fn make_crashed_save() { play_and_crash(zigzag.open_releases([first()])) }

pub data Opened { tick: Size, words: List<Int>, upgraded_from: Size? = none }

pub fn opened(releases: [Release]) -> Opened {
  game = zigzag.open_releases(releases)
  words = game.words(0, game.world.size)
  Opened { tick: game.status().tick, words, upgraded_from: game.upgraded_from() }
}
