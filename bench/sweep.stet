// Times a tick that sweeps a table by rows and columns, against one that goes by word numbers.

import ../session { Game }
import ../simulated_disk { SimulatedDisk }
import ../storage { Storage }
import ../zigzag { Release, Rules, Variable, World }

const columns = 16

fn by_number(edit world: World, _input: [u8]) {
  for word in 0..world.size { world.set(word, world.get(word) + 1) }
}

fn by_name(edit world: World, _input: [u8]) {
  units = world.table("units")
  for row in 0..units.rows {
    for column in 0..units.columns {
      word = units.word(row, column)
      world.set(word, world.get(word) + 1)
    }
  }
}

fn median_tick(rows: Size, take rules: Rules) -> Duration {
  release = Release { number: 1, variables: [Variable { name: "units", rows, columns }], rules }
  var times = List<Duration>()
  with Storage = SimulatedDisk.new(), Game = zigzag.open_releases([release]) {
    for _ in 0..101 {
      start = Clock.monotonic()
      Game.tick([])
      times.push(Clock.monotonic() - start)
    }
  }

  times.sorted()[times.size / 2]
}

fn main() {
  for rows in [10_000, 1_000_000] {
    (numbered, named) = (median_tick(rows, by_number), median_tick(rows, by_name))
    Console.print("{rows} rows of {columns}: {numbered} by number, {named} by name")
  }
}
