// Worked examples of tables with choices.

import patterns { BadPattern, Case, Limits, Pattern, Shape, Table, Value }
import ./answers { examples, nodes_of, run }
import ./tables { cases, cons, flag, nil, numbers, pair, table_of, variant_of }

fn digit_list() -> Map<Text, Shape> {
  list = Shape.variant([
    Case { name: "nil" },
    Case { name: "cons", fields: [:range(0, 9), :named("list")] },
  ])

  Map.of_pairs([("list", list)])
}

fn two_bits() -> Shape { :tuple([:range(0, 1), :range(0, 1)]) }

fn unused(table: Table<()>) -> List<(Size, List<Int>)> {
  table.unused.map(it => (it.row, it.place))
}

test "a choice of cases matches each of them" {
  table = table_of(variant_of(["a", "b", "c", "d", "e"]), [
    cases(["a", "c"]),
    cases(["b", "c", "d"]),
    cases(["a", "d"]),
  ])

  expect table.unreachable == [2] and examples(table) == ["e"]
  expect unused(table) == [(1, [1])]
  expect "{table.unused[0]}" == "in row 1, the alternative at [1] is unused"
  expect run(table, :case("c", [])).0 == 0 and run(table, :case("d", [])).0 == 1
}

test "alternatives can overlap, or lie outside the shape" {
  table = table_of(:range(0, 20), [
    :range(0, 4),
    :choice([:range(5, 9), :range(3, 7), :number(11), :range(8, 12), :number(30)]),
  ])

  expect table.unreachable == [] and examples(table) == ["13"]
  expect unused(table) == [(1, [1]), (1, [4])]
}

test "choices in two fields match every combination" {
  both = pair(numbers([0, 1]), numbers([0, 1]))
  table = table_of(two_bits(), [pair(:number(0), :number(0)), both])
  expect table.unreachable == [] and table.uncovered == [] and table.unused == []
  expect unused(table_of(two_bits(), [pair(:number(0), :wildcard), both])) == [(1, [0, 0])]
}

test "a choice of tuples asks about each field once" {
  one = Pattern.number(1)
  table =
    table_of(two_bits(), [:choice([pair(one, :wildcard), pair(:wildcard, one), pair(one, one)])])
  expect examples(table) == ["(0, 0)"] and unused(table) == [(0, [2])]
  expect run(table, :tuple([:number(0), :number(1)])) == (0, [[0], [1]])
}

test "choices can be nested in a recursive shape" {
  written: List<Pattern> = [
    :choice([nil(), cons(:wildcard, nil())]),
    :choice([
      cons(numbers([0, 1]), :choice([nil(), cons(:wildcard, :wildcard)])),
      cons(numbers([1, 0]), :wildcard),
    ]),
  ]

  table = table_of(:named("list"), written, definitions: digit_list())
  expect table.unreachable == [] and examples(table).has("cons(2, cons(0, nil))")
  expect unused(table) == [(1, [0, 1, 0]), (1, [1])]
  expect run(table, :case("nil", [])) == (0, [[]])
}

test "a test is left out if it only tells a row's alternatives apart" {
  table =
    table_of(two_bits(), [:choice([pair(:number(0), :number(1)), pair(:number(1), :number(1))])])
  expect run(table, :tuple([:number(0), :number(1)])) == (0, [[1]])
  expect table.node_count() == 3
}

test "choices in thirty fields aren't multiplied out" {
  first = List.filled(30, numbers([1, 4, 7]))
  second = [numbers([1, 2])] + first[1..]
  shape = Shape.tuple(List.filled(30, Shape.range(0, 9)))
  table = table_of(shape, [:tuple(first), :tuple(second)], limits: Limits { max_steps: 100_000 })
  expect table.unreachable == [] and unused(table) == [(1, [0, 0])]
  expect run(table, :tuple([Value.number(2)] + List.filled(29, Value.number(7)))).0 == 1
}

test "a choice can have 50,000 alternatives" {
  row = numbers(List.filled_by(50_000, n => 2 * n) + [500])
  table = table_of(:range(0, 99_999), [row], limits: Limits { max_steps: 10_000_000 })
  expect run(table, :number(99_998)).0 == 0
  expect unused(table) == [(0, [50_000])]
  expect table.uncovered.size == 10
  expect table.uncovered.all(value => value is :number(number) and number % 2 == 1)
}

fn refusal(written: [Pattern]) -> BadPattern? {
  _ = table_of(:tuple([:range(0, 120), flag()]), written) catch BadPattern(bad) { return bad }

  none
}

test "a fault in an unused alternative is reported with its path and its place" {
  bad = refusal([:wildcard, pair(:wildcard, cases(["no", "maybe"]))]) else panic("it's refused")
  expect bad == BadPattern { row: 1, path: [1], place: [1, 1], fault: :unknown_case("maybe") }
  expect "{bad}" == "in row 1, at [1] (place [1, 1]): the variant has no case named maybe"
}

test "a choice needs an alternative" {
  bad = refusal([pair(:choice([]), :wildcard)]) else panic("it's refused")
  expect bad == BadPattern { row: 0, path: [0], place: [0], fault: :empty_choice }
  expect "{bad}" == "in row 0, at [0]: a choice needs at least one alternative"
}

fn optional(high: Int, others: [Case] = []) -> Shape {
  :variant([Case { name: "none" }, Case { name: "some", fields: [:range(0, high)] }] + others)
}

fn any_some() -> Pattern { :case("some", [:wildcard]) }
fn none_or_some() -> Pattern { :choice([:case("none", []), any_some()]) }

test "a choice of every case, with wildcards for its fields, counts as a wildcard" {
  shape = Shape.tuple([optional(9), :range(0, 1)])
  second = pair(:case("none", []), :wildcard)
  table = table_of(shape, [pair(none_or_some(), :number(0)), second])
  expect nodes_of(table) == nodes_of(table_of(shape, [pair(:wildcard, :number(0)), second]))
  expect run(table, :tuple([:case("none", []), :number(0)])) == (0, [[1]])
  expect table.unused == [] and examples(table) == ["(some(0), 1)"]
}

test "choices of cases with wildcards in thirty fields aren't multiplied out" {
  first = List.filled(30, none_or_some())
  second = [Pattern.choice([any_some(), :case("other", [])])] + first[1..]
  shape = Shape.tuple(List.filled(30, optional(120, [Case { name: "other" }])))
  table = table_of(shape, [:tuple(first), :tuple(second)], limits: Limits { max_steps: 100_000 })
  expect table.unreachable == [] and unused(table) == [(1, [0, 0])]
  sevens = List.filled(29, Value.case("some", [:number(7)]))
  expect run(table, :tuple([Value.case("other", [])] + sevens)).0 == 1
}
