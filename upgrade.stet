// Carries a world from one release to the next, in memory.

import ./layout { Layout, Table }
import ./release { Release }
import ./world { World }

// Returns the world of `release`, given that of the release before it.
pub fn to_release(before: World, release: Release) -> World uses nothing {
  var world = carry_over(before, release.layout())
  if release.fix_up is some(fix_up) {
    layout = world.layout
    fix_up(before, edit world)

    // Otherwise the old release's words would be saved as the new one's.
    if world.layout != layout { panic("a fix-up put the old world in the new one's place") }
  }

  world
}

fn carry_over(before: World, layout: Layout) -> World {
  var world = World.new(layout.size, before.tick, layout)
  for name, to in layout.tables {
    if before.layout.tables.get(name) is some(from) { carry_table(before, from, edit world, to) }
  }

  world
}

fn carry_table(before: World, from: Table, edit world: World, to: Table) {
  for row in 0..min(from.rows, to.rows) {
    for column in 0..min(from.columns, to.columns) {
      // A word that's never written takes no room in a checkpoint.
      value = before.get(from.word(row, column))
      if value != 0 { world.set(to.word(row, column), value) }
    }
  }
}
