// Worked examples of naming the part to ask about first.

import patterns {
  BadPath, BadPattern, BadShape, Case, ExampleTooDeep, Limits, Pattern, PatternTooDeep, Shape,
  Table, TooManyTests, TooMuchWork, Unused, Value, analyse, analyse_asking_first,
}
import ./answers { run }
import ./tables { cases, columns, numbers, pair, rows_of, table_of, variant_of }

fn tuple_of(all: [Int]) -> Value { :tuple(all.map(number => Value.number(number))) }

fn application() -> Shape { :tuple([:range(300, 850), variant_of(["term", "whole"])]) }
fn credit_rules() -> List<Pattern> { [pair(:range(300, 579), :case("whole", [])), :wildcard] }
fn scoring_500(product: Str) -> Value { :tuple([:number(500), :case(product, [])]) }

test "the score isn't asked for when the product settles it" {
  table = table_of(application(), credit_rules(), [1])
  expect run(table, scoring_500("term")) == (1, [[1]])
  expect run(table, scoring_500("whole")) == (0, [[1], [0]])
}

// This wouldn't compile if `analyse` could fail in a new way.
fn unnamed() -> Table<()>
    fails BadShape | BadPattern | TooMuchWork | TooManyTests | PatternTooDeep | ExampleTooDeep {
  analyse(application(), rows_of(credit_rules()))
}

test "with no part named, the score is asked for even when the product settles it" {
  expect run(unnamed(), scoring_500("term")) == (1, [[0], [1]])
}

test "the other parts follow the named one in their usual order" {
  table = table_of(columns(3, 1), [:tuple(List.filled(3, Pattern.number(1)))], [2])
  expect run(table, tuple_of([1, 1, 1])) == (0, [[2], [0], [1]])
  expect run(table, tuple_of([1, 1, 0])) == (none, [[2]])
}

test "a named part comes first even if the first row doesn't look at it" {
  table = table_of(columns(2, 1), [pair(:number(0), :wildcard), pair(:wildcard, :number(0))], [1])
  expect table.node(table.root()) is :test([1], _)
  expect run(table, tuple_of([0, 1])) == (0, [[1], [0]])
  expect table.uncovered == [tuple_of([1, 1])]
}

test "a named part's test is left out if the branches are all the same" {
  table = table_of(
    columns(2, 1),
    [pair(:number(0), :wildcard), pair(:number(0), :number(1)), :wildcard],
    [1],
  )
  expect table.unreachable == [1]
  expect table.node(table.root()) is :test([0], _) and table.node_count() == 3
  expect run(table, tuple_of([each(0, 1), each(0, 1)])).1 == [[0]]
}

test "a named part can be inside a tuple, and have choices" {
  shape = Shape.tuple([:range(0, 9), :tuple([:range(0, 9), variant_of(["a", "b", "c"])])])
  written =
    [cases(["a", "b"]), cases(["b", "c"])].map(it => pair(:range(0, 4), pair(:wildcard, it)))
  table = table_of(shape, written, [1, 1])
  expect run(table, :tuple([:number(3), :tuple([:number(0), :case("c", [])])]))
    == (1, [[1, 1], [0]])
  expect table.unreachable == [] and table.unused == [Unused { row: 1, place: [1, 1, 0] }]
}

fn refusal(path: [Int]) -> BadPath {
  _ = table_of(application(), credit_rules(), path) catch BadPath(bad) { return bad }
  panic("{path} was accepted")
}

test "a path is refused if there's no number or case there" {
  paths: List<List<Int>> = [[], [2], [-1], [0, 0]]
  for path in paths { expect refusal(path).path == path }
  expect "{refusal([0, 0])}" == "no value of the shape has a number or a case at [0, 0]"
  expect table_of(:range(0, 9), [:range(0, 4)], []).uncovered == [:number(5)]
}

test "an ill-formed shape or row is reported ahead of the path" {
  expect table_of(application(), [pair(:wildcard, :case("annuity", []))], [2]) fails BadPattern {
    row: 0,
    fault: :unknown_case("annuity"),
    ..,
  }

  expect table_of(:range(1, 0), [], [2]) fails BadShape { .. }
}

test "choices in thirty fields aren't multiplied out when a part is named" {
  first = List.filled(30, numbers([1, 4, 7]))
  rows = rows_of([:tuple(first), :tuple([numbers([1, 2])] + first[1..])])
  shape = Shape.tuple(List.filled(30, Shape.range(0, 9)))
  limits = each(Limits {}, Limits { max_steps: 100_000 })
  table = analyse_asking_first(shape, rows, [29], limits: limits)
  expect table.unused == [Unused { row: 1, place: [0, 0] }]
  expect run(table, tuple_of(List.filled(29, 1) + [0])) == (none, [[29]])
}

fn applicant() -> Shape {
  :tuple([
    :range(0, 120),
    :variant([
      Case { name: "never" },
      Case { name: "quit", fields: [:range(0, 100)] },
      Case { name: "smokes", fields: [variant_of(["pipe", "cigar"])] },
    ]),
  ])
}

fn aged_30(name: Str, fields: [Value]) -> Value { :tuple([:number(30), :case(name, fields)]) }

test "a part that only some values have comes straight after its variant, in each case that has it" {
  table = table_of(
    applicant(),
    [
      pair(:range(0, 17), :wildcard),
      pair(:wildcard, :case("quit", [:range(5, 100)])),
      pair(:wildcard, :case("smokes", [:case("pipe", [])])),
    ],
    [1, 0],
  )

  expect run(table, aged_30("quit", [:number(7)])) == (1, [[1], [1, 0], [0]])
  expect run(table, aged_30("smokes", [:case("pipe", [])])) == (2, [[1], [1, 0], [0]])
  expect run(table, aged_30("never", [])) == (none, [[1], [0]])
}

test "a named part's variant stays where it was if no row looks at the part" {
  second = each(
    pair(:wildcard, :case("quit", [:wildcard])),
    pair(:wildcard, :case("quit", [:range(0, 100)])),
    pair(:wildcard, :case("quit", [:number(101)])),
  )

  written = [pair(:range(0, 40), :wildcard), second, pair(:wildcard, :case("never", []))]
  expect run(table_of(applicant(), written, [1, 0]), aged_30("quit", [:number(7)])) == (0, [[0]])
}

test "a named part's variant is moved up even if only an unreachable row looks at the part" {
  a_or_b = Shape.variant([Case { name: "a" }, Case { name: "b", fields: [:range(0, 1)] }])
  shape = Shape.tuple([:range(0, 1), a_or_b])
  (first, last) = (pair(:number(0), :wildcard), pair(:wildcard, :case("a", [])))
  written = [first, pair(:number(0), :case("b", [:number(0)])), last]
  (plain, named) = (table_of(shape, written), table_of(shape, written, [1, 0]))
  expect plain.unreachable == [1] and named.unreachable == [1]

  value = Value.tuple([:number(0), :case("a", [])])
  expect run(plain, value) == (0, [[0]])
  expect run(named, value) == (0, [[1], [0]])
  expect run(table_of(shape, [first, last], [1, 0]), value) == (0, [[0]])
}
