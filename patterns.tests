fn flag() -> Shape { :variant([Case { name: "no" }, Case { name: "yes" }]) }
fn no() -> Pattern { :case("no", []) }
fn yes() -> Pattern { :case("yes", []) }
fn nil() -> Pattern { :case("nil", []) }
fn cons(head: Pattern, tail: Pattern) -> Pattern { :case("cons", [head, tail]) }

// The recursive case comes first, so that an example can't end just by taking first cases.
fn definitions() -> Map<Text, Shape> {
  Map.of_pairs([
    (
      "list",
      :variant([Case { name: "cons", fields: [flag(), :named("list")] }, Case { name: "nil" }]),
    ),
    ("endless", :variant([Case { name: "more", fields: [:named("endless")] }])),
  ])
}

// Each row's outcome is its name.
fn table_of(shape: Shape, patterns: [Pattern], limits: Limits = Limits {}) -> Table<Text> {
  rows = List.filled_by(patterns.size, row => Row { pattern: patterns[row], outcome: "row {row}" })
  analyse(shape, rows, definitions(), limits)
}

test "a row that earlier ones only hide together is unreachable" {
  expect table_of(:range(0, 9), [:range(0, 4), :range(5, 9), :range(3, 6)]).unreachable == [2]
  expect table_of(:range(0, 9), [:range(0, 4), :range(6, 9), :range(3, 6)]).unreachable == []

  patterns: List<Pattern> = [
    :tuple([yes(), :wildcard]),
    :tuple([no(), yes()]),
    :tuple([:wildcard, yes()]),
    :wildcard,
  ]

  expect table_of(:tuple([flag(), flag()]), patterns).unreachable == [2]
}

test "a row is unreachable if its numbers are all outside the shape" {
  expect table_of(:range(0, 9), [:number(10), :range(-5, -1), :range(9, 99)]).unreachable == [0, 1]
}

test "rows over a recursive shape can hide each other" {
  patterns = [
    nil(),
    cons(:wildcard, nil()),
    cons(:wildcard, cons(:wildcard, :wildcard)),
    cons(yes(), :wildcard),
  ]
  expect table_of(:named("list"), patterns).unreachable == [3]
}

test "a row that only matches values that can't exist is unreachable" {
  result = Shape.variant([Case { name: "error", fields: [:named("endless")] }, Case { name: "ok" }])
  expect table_of(result, [:case("error", [:wildcard]), :case("ok", []), :wildcard]).unreachable
    == [0, 2]
  expect table_of(:named("endless"), [:wildcard]).unreachable == [0]
}

test "an ill-formed table is refused, even if the bad row is hidden" {
  expect table_of(flag(), [:wildcard, nil()]) fails BadPattern { row: 1, .. }
  expect table_of(:named("missing"), []) fails BadShape { .. }
}

test "an analysis stops at its limit" {
  expect table_of(flag(), [yes()], Limits { max_steps: 3 }) fails TooMuchWork { max_steps: 3 }
}
