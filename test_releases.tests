// Three releases of a game for the tests.

import ./layout { Variable }
import ./release { Release }
import ./world { World }

// This goes by word numbers, so a plain opening can play it too.
pub fn numbered_rules(edit world: World, input: [u8]) {
  for word, step in [input.size, 5, 1, 2, 3, 4] { world.set(word, world.get(word) + step) }
}

fn add(edit world: World, amount: Int, name: Str, row: Int = 0, column: Int = 0) {
  word = world.word(name, row, column)
  world.set(word, world.get(word) + amount)
}

fn first_rules(edit world: World, input: [u8]) {
  add(edit world, input.size, "gold")
  add(edit world, 5, "mana")
  for at in 0..4 { add(edit world, at + 1, "units", at / 2, at % 2) }
}

fn second_rules(edit world: World, input: [u8]) {
  add(edit world, 1, "gems")
  add(edit world, 10 * input.size, "gold")
}

fn third_rules(edit world: World, _input: [u8]) { add(edit world, 1, "cents") }

fn gold_to_cents(before: World, edit world: World) {
  world.set(world.word("cents"), 100 * before.get(before.word("gold")) + 7)
}

pub fn variable(name: Str, rows: Size = 1, columns: Size = 1) -> Variable {
  Variable { name, rows, columns }
}

pub fn first() -> Release {
  variables: List<Variable> = [variable("gold"), variable("mana"), variable("units", 2, 2)]
  Release { number: 1, variables, rules: first_rules }
}

pub fn second() -> Release {
  variables: List<Variable> = [variable("units", 3, 3), variable("gems"), variable("gold")]
  Release { number: 2, variables, rules: second_rules }
}

pub fn third() -> Release {
  variables: List<Variable> = [variable("cents"), variable("units", 1, 3), variable("mana")]
  Release { number: 3, variables, rules: third_rules, fix_up: gold_to_cents }
}
