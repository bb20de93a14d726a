// Carries a world from one release to the next in memory, and writes the result beside the old
// save.

import ./checkpoint
import ./disk { SavedFile }
import ./layout { Layout, Table }
import ./manifest { Manifest }
import ./options { Options }
import ./release { FixUp, Release }
import ./storage { DiskError, Owner }
import ./sweeper { Sweeper }
import ./world { World }

// Returns the world of `release`, given that of the release before it.
pub fn to_release(before: World, release: Release) -> World uses nothing {
  claim result.layout.value == release.layout()
  claim if release.fix_up is none { is_carried_over(before, result) }

  var world = carry_over(before, release.layout())
  if release.fix_up is some(fix_up) { run_fix_up(fix_up, before, edit world) }
  world
}

fn run_fix_up(fix_up: FixUp, before: World, edit world: World) {
  proved require is_carried_over(before, world)

  layout = world.layout
  fix_up(before, edit world)

  // Otherwise the old release's words would be saved as the new one's.
  if world.layout != layout { panic("a fix-up put the old world in the new one's place") }
}

fn carry_over(before: World, layout: Layout) -> World {
  claim identical(result.layout.value, layout) and is_carried_over(before, result)

  var world = World.new(layout.size, before.tick, layout)
  for name, to in layout.tables {
    invariant every other, placed in layout.tables {
      if _rest.has(other) {
        is_blank(world, placed)
      } else {
        has_table(before, before.layout.tables.get(other), world, placed)
      }
    }

    if before.layout.tables.get(name) is some(from) { carry_table(before, from, edit world, to) }
  }

  world
}

fn carry_table(before: World, from: Table, edit world: World, to: Table) {
  proved require is_blank(world, to)
  claim has_table(before, from, world, to)
  claim every word in 0..world.size {
    to.first <= word < to.end() or world.latest(word) == (old world).latest(word)
  }

  for row in 0..min(from.rows, to.rows) {
    invariant every done in 0..row { has_row(before, from, world, to, done) }
    invariant every word in 0..world.size {
      to.first <= word < to.first + row * to.columns
        or world.latest(word) == (old world).latest(word)
    }

    carry_row(before, from, edit world, to, row)
  }
}

fn carry_row(before: World, from: Table, edit world: World, to: Table, row: Size) {
  claim has_copied(before, from, old world, world, to, row, to.columns)

  for column in 0..min(from.columns, to.columns) {
    invariant has_copied(before, from, old world, world, to, row, column)

    // A word that's never written takes no room in a checkpoint.
    value = before.get(from.word(row, column))
    if value != 0 { world.set(to.word(row, column), value) }
  }
}

// Whether `world` is `start` with a row's first columns copied in, apart from any zeros.
spec fn has_copied(
  before: World,
  from: Table,
  start: World,
  world: World,
  to: Table,
  row: Int,
  columns: Int,
) -> Bool {
  world.size == start.size and every word in 0..world.size {
    column = word - (to.first + row * to.columns)
    value = value_at(before, from, row, column)
    world.latest(word) == if column < columns and value != 0 { value } else { start.latest(word) }
  }
}

// Whether each word has the value that `before` has at the same name, row and column, or else 0.
spec fn is_carried_over(before: World, world: World) -> Bool {
  world.tick == before.tick
    and world.size == world.layout.size
    and every name, to in world.layout.tables {
      has_table(before, before.layout.tables.get(name), world, to)
    }
}

spec fn has_table(before: World, from: Table?, world: World, to: Table) -> Bool {
  every row in 0..to.rows { has_row(before, from, world, to, row) }
}

spec fn has_row(before: World, from: Table?, world: World, to: Table, row: Int) -> Bool {
  every column in 0..to.columns {
    value_at(world, to, row, column) == value_at(before, from, row, column)
  }
}

// Returns 0 if there's no such variable or place.
spec fn value_at(world: World, variable: Table?, row: Int, column: Int) -> Int {
  placed = variable else return 0
  word = placed.first + row * placed.columns + column
  is_there = 0 <= row < placed.rows and 0 <= column < placed.columns and 0 <= word < world.size
  if is_there { world.latest(word) } else { 0 }
}

spec fn is_blank(world: World, placed: Table) -> Bool {
  placed.end() <= world.size
    and every word in placed.first..placed.end() { world.latest(word) == 0 }
}

// Writes a full image of a world beside a save, which stays the disk's until a root lists the
// image.
pub fn write_beside(saved: Manifest, edit world: World, options: Options, owner: Owner) -> SavedFile
    fails DiskError {
  // A file that a crash left behind may have the image's number, or its room.
  (_, number) = Sweeper.start(saved, owner)
  checkpoint.write_full(edit world, number, options, owner) catch error {
    // If this fails too, the next opening frees the room.
    disk.remove(number, owner) catch _ {}
    fail error
  }
}
