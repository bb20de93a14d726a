import ./world { World }

const variables: List<Variable> = [
  Variable { name: "gold" },
  Variable { name: "nothing", rows: 0, columns: 4 },
  Variable { name: "units", rows: 2, columns: 3 },
  Variable { name: "mana" },
]

test "variables lie in the order listed, from word 0, row after row" {
  layout = Layout.of(variables)
  world = World.new(layout.size, layout: layout)
  expect world.size == 8 and world.word("gold") == 0 and world.word("mana") == 7
  expect List.filled_by(6, at => world.table("units").word(at / 3, at % 3)) == [1, 2, 3, 4, 5, 6]
  units = world.table("units")
  expect (units.first, units.rows, units.columns) == (1, 2, 3) and units.word(1, 0) == 4
}
