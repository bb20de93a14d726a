// Says where a release's variables lie among a world's words.

// One word, or a table of them.
pub data Variable { name: Text, rows: Size = 1, columns: Size = 1 }

// Where a variable lies: row after row, from the word `first`.
pub type Table { pub readonly first: Size, pub readonly rows: Size, pub readonly columns: Size }
  where first + rows * columns <= Size.largest()

// Returns the number of the word at a place. One outside the table panics.
pub inline fn Table.word(self, row: Int, column: Int) -> Size {
  require 0 <= row < @rows, 0 <= column < @columns
  claim result == @first + row * @columns + column
  claim @first <= result < @end()

  @first + row * @columns + column
}

pub spec fn Table.end(self) -> Int { @first + @rows * @columns }

internal type Layout { internal readonly tables: Map<Text, Table>, internal readonly size: Size }
  // No word belongs to two variables.
  claim every name, one in @tables {
    every other_name, other in @tables {
      name == other_name or one.end() <= other.first or other.end() <= one.first
    }
  }

  claim every _, one in @tables { one.end() <= @size }

// Lays out the variables in order, from word 0.
internal fn Layout.of(variables: [Variable]) -> Layout {
  var tables = Map<Text, Table>(), size: Size = 0
  for variable in variables {
    tables[variable.name] = Table { first: size, rows: variable.rows, columns: variable.columns }
    size += variable.rows * variable.columns
  }

  Layout { tables, size }
}

internal fn Layout.table(self, name: Str) -> Table {
  claim @tables.get(name) == result

  @tables.get(name) else panic("this release has no variable named {name}")
}
