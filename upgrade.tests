import ./layout { Variable }
import ./test_releases { first, second, third, variable }

fn world_of(release: Release, value_of: fn(Int) -> Int) -> World {
  var world = World.new(release.layout().size, 9, release.layout())
  for word in 0..world.size { world.set(word, value_of(word)) }
  world
}

type Name = a | b | c
type Extent = Int where 0 <= it <= 12
type Shapes = List<(Name, Extent, Extent)>

// Only the first shape of each name is used, since a release that repeats one is refused.
fn release_of(shapes: Shapes) -> Release {
  var variables = List<Variable>()
  for (name, rows, columns) in shapes {
    if variables.all(listed => listed.name != name.name) {
      variables.push(variable(name.name, rows, columns))
    }
  }

  Release { ..first(), variables }
}

// The model lists each word's name, row and column.
fn places_of(release: Release) -> List<(Text, Int, Int)> {
  var places = List<(Text, Int, Int)>()
  for listed in release.variables {
    for row in 0..listed.rows {
      for column in 0..listed.columns { places.push((listed.name, row, column)) }
    }
  }

  places
}

test "a word that both releases have is kept, and any other is 0" (
  old_shapes: Shapes,
  new_shapes: Shapes,
  start: Int,
) {
  (older, newer) = (release_of(old_shapes), release_of(new_shapes))
  world = to_release(world_of(older, word => start +% word), newer)
  old_places = places_of(older)
  expect world.tick == 9
  expect world.words(0, world.size)
    == places_of(newer).map(place => old_places.find(place).map(word => start +% word) else 0)
}

test "a word keeps its exact bits, even those of -0.0 or an odd NaN" {
  bits = each(Int.min_value(), -1, 0x7ff0_0000_0000_0001)
  world = to_release(world_of(first(), _ => bits), second())
  expect world.get(world.word("gold")) == bits
}

fn mana_to_gold(before: World, edit world: World) {
  gold = world.word("gold")
  world.set(gold, world.get(gold) + 10 * before.get(before.word("mana")))
  world.set(world.word("gems"), 100 * before.tick + world.tick)
}

test "a fix-up runs once, after the words are carried, and can read those that were dropped" {
  before = world_of(first(), word => word + 1)
  world = to_release(before, Release { ..second(), fix_up: mana_to_gold })
  expect world.words(0, 11) == [3, 4, 0, 5, 6, 0, 0, 0, 0, 909, 21]
  expect to_release(world, third()).words(0, 5) == [2107, 3, 4, 0, 0]
}
