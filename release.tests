import codec
import ./test_releases { first, second, third, variable }

test "a list has at least one release, and its numbers go up by one" {
  expect check_list([first(), second(), third()]) succeeds
  expect check_list([third()]) succeeds
  expect check_list([]) fails :empty
  expect check_list([first(), third()]) fails :out_of_sequence(3)
  expect check_list([second(), first()]) fails :out_of_sequence(1)
  expect check_list([first(), second(), second()]) fails :out_of_sequence(2)
}

test "no release of a list repeats a name, even for a variable with no words" {
  variables = second().variables + [variable("gems", each(0, 1))]
  expect check_list([first(), Release { ..second(), variables }, third()]) fails :repeated_name(
    2,
    "gems",
  )
}

test "a mark tells apart variables that differ in name, order or shape" {
  lists: List<List<Variable>> = [
    [],
    [variable("", 0, 0)],
    [variable("a"), variable("bc")],
    [variable("ab"), variable("c")],
    [variable("bc"), variable("a")],
    [variable("a", 1, 2)],
    [variable("A", 1, 2)],
    [variable("a", 2, 1)],
    [variable("a", 2, 1), variable("b", 0, 1)],
    [variable("a", 2, 1), variable("b", 0, 2)],
  ]

  marks = lists.map(variables => Release { ..first(), variables }.mark())
  expect marks.all(mark => marks.count(other => other == mark) == 1)
}

test "a mark stays as saves have it" {
  mark = first().mark() else panic("only release 0 has no mark")
  expect codec.hex(mark.variables_hash)
    == "8dff539e6b343f4894cccddb0c1a0caf7e7e86cfcd13ca176d1148719c007aec"
  expect Release { ..first(), number: 0 }.mark() is none
}
