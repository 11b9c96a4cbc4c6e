// Takes each of the package's recursions to its limit and past it, and checks what a user is told.
// test/web_stack.sh runs these as JavaScript and Wasm too, where the stack is far smaller.

import patterns {
  Case, ExampleTooDeep, Pattern, PatternTooDeep, Row, Shape, Table, TooManyTests,
  analyse_asking_first,
}
import ./answers { verdict }
import ./tables { bare_list, columns, flag, in_choices, list_pattern, table_of }

fn nested_shape(levels: Size) -> Shape {
  var shape = Shape.range(0, 1)
  for _ in 1..levels { shape = :tuple([shape]) }
  shape
}

fn nested_pattern(levels: Size) -> Pattern {
  var pattern = Pattern.number(0)
  for _ in 1..levels { pattern = :tuple([pattern]) }
  pattern
}

fn list_table(levels: Size, first: List<Int>? = none) -> Table<()> {
  table_of(:named("list"), [list_pattern(levels), :wildcard], first, bare_list())
}

test "an example can be 2,000 levels deep" {
  example = table_of(nested_shape(2_000), []).uncovered[0]
  expect "{example}" == "(".repeat(1_999) + "0" + ")".repeat(1_999)
  expect table_of(nested_shape(2_001), []) fails ExampleTooDeep {}
}

// A table with no rows, whose shape has a definition for each of this many levels.
fn chain_table(levels: Size) -> Table<()> {
  var chain: Map<Text, Shape> = Map.of_pairs([("{levels}", flag())])
  for n in 1..levels { chain["{n}"] = :tuple([:named("{n + 1}")]) }
  table_of(:named("1"), [], definitions: chain)
}

test "an example that a chain of definitions makes too deep is refused" {
  expect chain_table(3_001) fails ExampleTooDeep {}
}

test "the deepest example is printed in full, and a deeper value is cut off" {
  var value = chain_table(2_000).uncovered[0]
  expect "{value}" == "(".repeat(1_999) + "no" + ")".repeat(1_999)

  for _ in 0..200_000 { value = :tuple([value]) }
  expect "{value}" == "(".repeat(2_000) + "…"
}

test "a pattern can be 2,000 levels deep" {
  expect table_of(nested_shape(2_000), [nested_pattern(2_000), :wildcard]).node_count() == 3
  expect table_of(nested_shape(2_001), [nested_pattern(2_001), :wildcard]) fails PatternTooDeep {
    row: 0,
  }
}

test "a list can need 1,999 tests" {
  expect list_table(1_999).node_count() == 2_001
  expect list_table(2_000) fails TooManyTests {}
}

fn wide_table(width: Size) -> Table<()> {
  table_of(:tuple(List.filled(width, flag())), [:tuple(List.filled(width, :case("yes", [])))])
}

test "a value can need up to 1,999 tests" {
  expect wide_table(1_999).select_row(_ => :case("yes")) == 0
  expect wide_table(2_000) fails TooManyTests {}
}

test "each choice is a level of depth" {
  expect table_of(columns(2, 1), [in_choices(:wildcard, 3_000)]) fails PatternTooDeep { row: 0 }
}

test "choices can be nested 2,000 levels deep, whether or not they're flat" {
  (shape, zero, count) =
    each((nested_shape(1), nested_pattern(1), 1_998), (nested_shape(2), nested_pattern(2), 1_997))

  twice = Pattern.choice([zero, zero])
  table = table_of(shape, [in_choices(twice, count)])
  expect table.unused.map(it => it.place) == [List.filled(count, 0) + [1]]
  expect table_of(shape, [in_choices(twice, count + 1)]) fails PatternTooDeep { row: 0 }
}

test "an unused alternative can be found below 1,999 tests" {
  shape = Shape.tuple(List.filled(1_999, Shape.range(0, 1)))
  fields = List.filled(1_998, Pattern.number(0)) + [:choice([:number(0), :number(0)])]
  expect table_of(shape, [:tuple(fields)]).unused.map(it => it.place) == [[1_998, 1]]
}

test "naming a part doesn't use up a test, however deep it is" {
  path = List.filled(each(0, 1_998, 1_999, 100_000), 0)
  expect list_table(1_999, path).node_count() == 2_001
  expect list_table(2_000, path) fails TooManyTests {}
}

test "the tuples around a named part don't use up any tests" {
  path = List.filled(1_999, 0)
  expect table_of(nested_shape(2_000), [nested_pattern(2_000), :wildcard], path).node_count() == 3
}

test "a part that's common to all values comes ahead of 1,998 variants" {
  var definitions: Map<Text, Shape> = Map.of_pairs([("0", Shape.range(0, 1))])
  var pattern = Pattern.number(0)
  for level in 1..=1_998 {
    fields: List<Shape> = [:named("{level - 1}")]
    definitions["{level}"] = :variant([Case { name: "a", fields }, Case { name: "b", fields }])
    pattern = :case("b", [pattern])
  }

  path = List.filled(1_998, 0)
  table = analyse_asking_first(:named("1998"), [Row { pattern, outcome: () }], path, definitions)
  expect table.node(table.root()) is :test(first, _) and first == path
  expect table.node_count() == 2_001
}

test "a pattern that's too deep is refused with its row and the limit" {
  (deep, too_deep) = (in_choices(:number(1), 1_999), in_choices(:number(1), 2_000))
  expect verdict(:range(0, 9), [:number(0), deep, deep]) == "unreachable: [2]"
  expect verdict(:range(0, 9), [:range(5, 1), too_deep, too_deep])
    == "in row 0, at []: the range 5..=1 is backward"
  expect verdict(:range(0, 9), [:number(0), too_deep, too_deep])
    == "in row 1, the pattern is too deep: the limit is 2,000 levels"
}

test "an example that's too deep is refused with the limit, and no row" {
  var shape = Shape.range(0, 9)
  for _ in 0..3_000 { shape = :tuple([shape]) }
  expect verdict(shape, []) == "an uncovered example is too deep: the limit is 2,000 levels"
}

test "a row that looks at 2,000 parts is refused with the limit" {
  expect verdict(columns(2_000, 1), [:tuple(List.filled(2_000, :number(1)))])
    == "the rows look at 2000 or more parts of one value"
}

test "the first fault as written is reported, within a row too" {
  (too_deep, backward) = (in_choices(:number(1), 2_000), Pattern.range(5, 1))
  expect verdict(:range(0, 9), [too_deep, backward])
    .starts_with("in row 0, the pattern is too deep")
  expect verdict(:range(0, 9), [:wildcard, :choice([too_deep, backward])])
    .starts_with("in row 1, the pattern is too deep")
  expect verdict(:range(0, 9), [:choice([backward, too_deep])]).ends_with("is backward")
}
