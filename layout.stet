// Says where a release's variables lie among a world's words.

// One word, or a table of them.
pub data Variable { name: Text, rows: Size = 1, columns: Size = 1 }

// Where a variable lies: row after row, from the word `first`.
pub type Table { pub readonly first: Size, pub readonly rows: Size, pub readonly columns: Size }
  where first + rows * columns <= Size.largest()

// Returns the number of the word at a place. One outside the table panics.
pub inline fn Table.word(self, row: Int, column: Int) -> Size {
  require 0 <= row < @rows, 0 <= column < @columns
  claim result == @first + row * @columns + column
  claim @first <= result < @end()

  @first + row * @columns + column
}

pub spec fn Table.end(self) -> Int { @first + @rows * @columns }

internal type Layout { internal readonly tables: Map<Text, Table>, internal readonly size: Size }
  claim are_apart(@tables, @size)

// Whether the tables are all within `size` words, and no word belongs to two of them.
spec fn are_apart(tables: Map<Text, Table>, size: Int) -> Bool {
  every name, one in tables {
    one.end() <= size and every other_name, other in tables {
      name == other_name or one.end() <= other.first or other.end() <= one.first
    }
  }
}

// Lays out the variables in order, from word 0.
internal fn Layout.of(variables: [Variable]) -> Layout {
  claim result.size == words_in(variables)
  claim every name, _ in result.tables { variables.any(variable => variable.name == name) }
  claim if has_distinct_names(variables) {
    every at in 0..variables.size { is_placed(variables, at, result.tables) }
  }

  var tables = Map<Text, Table>(), size: Size = 0
  for done, variable in variables {
    invariant size == words_in(variables[..done]) and are_apart(tables, size)
    invariant if has_distinct_names(variables) {
      every at in 0..done { is_placed(variables, at, tables) }
    }

    tables[variable.name] = Table { first: size, rows: variable.rows, columns: variable.columns }
    size += variable.rows * variable.columns
  }

  Layout { tables, size }
}

spec fn words_in(variables: [Variable]) -> Int {
  variables.sum(variable => variable.rows * variable.columns)
}

pub spec fn has_distinct_names(variables: [Variable]) -> Bool {
  every at, variable in variables {
    every earlier in 0..at { variables[earlier].name != variable.name }
  }
}

// Whether a variable has its own shape, and begins just after those listed before it.
spec fn is_placed(variables: [Variable], at: Int, tables: Map<Text, Table>) -> Bool {
  variables.get(at) is some(variable)
    and tables.get(variable.name) is some(placed)
    and placed.first == words_in(variables[..at])
    and placed.rows == variable.rows
    and placed.columns == variable.columns
}

internal fn Layout.table(self, name: Str) -> Table {
  claim @tables.get(name) == result

  @tables.get(name) else panic("this release has no variable named {name}")
}
