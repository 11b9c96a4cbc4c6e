fn flag() -> Shape { :variant([Case { name: "no" }, Case { name: "yes" }]) }
fn no() -> Pattern { :case("no", []) }
fn yes() -> Pattern { :case("yes", []) }
fn nil() -> Pattern { :case("nil", []) }
fn cons(head: Pattern, tail: Pattern) -> Pattern { :case("cons", [head, tail]) }

// The recursive case comes first, so that an example can't end just by taking first cases.
fn definitions() -> Map<Text, Shape> {
  Map.of_pairs([
    (
      "list",
      :variant([Case { name: "cons", fields: [flag(), :named("list")] }, Case { name: "nil" }]),
    ),
    ("endless", :variant([Case { name: "more", fields: [:named("endless")] }])),
  ])
}

// Each row's outcome is its name.
fn table_of(shape: Shape, patterns: [Pattern], limits: Limits = Limits {}) -> Table<Text> {
  rows = List.filled_by(patterns.size, row => Row { pattern: patterns[row], outcome: "row {row}" })
  analyse(shape, rows, definitions(), limits)
}

test "a row that earlier ones only hide together is unreachable" {
  expect table_of(:range(0, 9), [:range(0, 4), :range(5, 9), :range(3, 6)]).unreachable == [2]
  expect table_of(:range(0, 9), [:range(0, 4), :range(6, 9), :range(3, 6)]).unreachable == []

  patterns: List<Pattern> = [
    :tuple([yes(), :wildcard]),
    :tuple([no(), yes()]),
    :tuple([:wildcard, yes()]),
    :wildcard,
  ]

  expect table_of(:tuple([flag(), flag()]), patterns).unreachable == [2]
}

test "a row is unreachable if its numbers are all outside the shape" {
  expect table_of(:range(0, 9), [:number(10), :range(-5, -1), :range(9, 99)]).unreachable == [0, 1]
}

test "rows over a recursive shape can hide each other" {
  patterns = [
    nil(),
    cons(:wildcard, nil()),
    cons(:wildcard, cons(:wildcard, :wildcard)),
    cons(yes(), :wildcard),
  ]
  expect table_of(:named("list"), patterns).unreachable == [3]
}

test "a row that only matches values that can't exist is unreachable" {
  result = Shape.variant([Case { name: "error", fields: [:named("endless")] }, Case { name: "ok" }])
  expect table_of(result, [:case("error", [:wildcard]), :case("ok", []), :wildcard]).unreachable
    == [0, 2]
  expect table_of(:named("endless"), [:wildcard]).unreachable == [0]
}

test "an ill-formed table is refused, even if the bad row is hidden" {
  expect table_of(flag(), [:wildcard, nil()]) fails BadPattern { row: 1, .. }
  expect table_of(:named("missing"), []) fails BadShape { .. }
}

test "an analysis stops at its limit" {
  expect table_of(flag(), [yes()], Limits { max_steps: 3 }) fails TooMuchWork { max_steps: 3 }
}

data Applicant { age: Int, smokes: Bool }

fn inspect(applicant: Applicant, path: [Int]) -> Reading {
  if path == [0] {
    :number(applicant.age)
  } else {
    :case(if applicant.smokes { "yes" } else { "no" })
  }
}

fn eligibility() -> Table<Text> {
  table_of(:tuple([:range(0, 120), flag()]), [
    :tuple([:range(0, 17), :wildcard]),
    :tuple([:range(0, 59), no()]),
    :tuple([:wildcard, yes()]),
  ])
}

test "the first row that matches gives the outcome" {
  table = eligibility()
  expect table.select(path => inspect(Applicant { age: 17, smokes: true }, path)) == "row 0"
  expect table.select(path => inspect(Applicant { age: 18, smokes: true }, path)) == "row 2"
  expect table.select_row(path => inspect(Applicant { age: 59, smokes: false }, path)) == 1
  expect table.select(path => inspect(Applicant { age: 60, smokes: false }, path)) is none
}

test "a reading that the shape doesn't allow is refused" {
  reading = each(Reading.number(-1), Reading.number(121), Reading.case("yes"))
  expect eligibility().select(_ => reading) fails BadReading { path: [0], .. }
  expect eligibility().select(_ => :number(30)) fails BadReading { path: [1], .. }
  expect table_of(flag(), [yes()]).select(_ => :case("maybe")) fails BadReading { .. }

  result = Shape.variant([
    Case { name: "error", fields: [:variant([])] },
    Case { name: "a" },
    Case { name: "b" },
  ])
  expect table_of(result, [:case("a", [])]).select(_ => :case("error")) fails BadReading { .. }
}

data Offline {}

fn look_up(path: [Int]) -> Reading {
  if path == [0] { :number(30) } else { fail Offline {} }
}

test "the inspecting function's own failure reaches the caller" {
  expect eligibility().select(look_up) fails Offline {}
}

unique type Voucher { cents: Int }

test "an outcome needn't be copyable or comparable" {
  table = analyse(:range(0, 1), [Row { pattern: :wildcard, outcome: Voucher { cents: 5 } }])
  expect table.select(_ => :number(0))?.cents == 5
}
