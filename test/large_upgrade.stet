// Grows a table of a million rows from 16 columns to 18, and checks every word, both at once and
// after a power cut.

import ../session { Game }
import ../simulated_disk { DiskControl, SimulatedDisk }
import ../storage { Storage }
import ../zigzag { Release, Variable, World }

const rows = 1_000_000

fn number_words(edit world: World, _input: [u8]) {
  for word in 0..world.size { world.set(word, word + 1) }
}

fn release(number: Size, columns: Size) -> Release {
  Release { number, variables: [Variable { name: "units", rows, columns }], rules: number_words }
}

fn check_units() {
  units = Game.table("units")
  for row in 0..rows {
    for column in 0..18 {
      expected = if column < 16 { 16 * row + column + 1 } else { 0 }
      if Game.get(units.word(row, column)) != expected { panic("the upgraded world is wrong") }
    }
  }
}

fn main() {
  with Storage, DiskControl = SimulatedDisk.new() {
    with Game = zigzag.open_releases([release(1, 16)]) {
      Game.tick([])
      Game.stop()
      zigzag.keep_saving()
    }

    start = Clock.monotonic()
    with Game = zigzag.open_releases([release(1, 16), release(2, 18)]) {
      Console.print("the upgrade took {Clock.monotonic() - start}")
      check_units()
    }

    DiskControl.restart()
    with Game = zigzag.open_releases([release(2, 18)]) { check_units() }
  }
}
