import ./tests/answers { examples, run, verdict }
import ./tests/tables { columns, cons, flag, nil, pair, pairs_of, table_of, variant_of }

fn no() -> Pattern { :case("no", []) }
fn yes() -> Pattern { :case("yes", []) }

// The recursive case comes first, so that an example can't end just by taking first cases.
fn definitions() -> Map<Text, Shape> {
  Map.of_pairs([
    (
      "list",
      :variant([Case { name: "cons", fields: [flag(), :named("list")] }, Case { name: "nil" }]),
    ),
    ("endless", :variant([Case { name: "more", fields: [:named("endless")] }])),
  ])
}

test "a row that earlier ones only hide together is unreachable" {
  expect table_of(:range(0, 9), [:range(0, 4), :range(5, 9), :range(3, 6)]).unreachable == [2]
  expect table_of(:range(0, 9), [:range(0, 4), :range(6, 9), :range(3, 6)]).unreachable == []

  patterns: List<Pattern> = [
    :tuple([yes(), :wildcard]),
    :tuple([no(), yes()]),
    :tuple([:wildcard, yes()]),
    :wildcard,
  ]

  expect table_of(:tuple([flag(), flag()]), patterns).unreachable == [2]
}

test "a row is unreachable if its numbers are all outside the shape" {
  expect table_of(:range(0, 9), [:number(10), :range(-5, -1), :range(9, 99)]).unreachable == [0, 1]
}

test "rows over a recursive shape can hide each other" {
  patterns = [
    nil(),
    cons(:wildcard, nil()),
    cons(:wildcard, cons(:wildcard, :wildcard)),
    cons(yes(), :wildcard),
  ]
  expect table_of(:named("list"), patterns, definitions: definitions()).unreachable == [3]
}

test "a row that only matches values that can't exist is unreachable" {
  result = Shape.variant([Case { name: "error", fields: [:named("endless")] }, Case { name: "ok" }])
  patterns: List<Pattern> = [:case("error", [:wildcard]), :case("ok", []), :wildcard]
  expect table_of(result, patterns, definitions: definitions()).unreachable == [0, 2]
  expect table_of(:named("endless"), [:wildcard], definitions: definitions()).unreachable == [0]
}

test "an ill-formed table is refused, even if the bad row is hidden" {
  expect table_of(flag(), [:wildcard, nil()]) fails BadPattern { row: 1, .. }
  expect table_of(:named("missing"), [], definitions: definitions()) fails BadShape { .. }
}

test "an ill-formed shape is refused with its fault, and where that is" {
  expect verdict(:range(3, 1), []) == "in the table's shape, the range 3..=1 is backward"
  expect verdict(variant_of(["a", "a"]), [])
    == "in the table's shape, a variant has two cases named a"
  expect verdict(:named("x"), [], Map.of_pairs([("x", Shape.tuple([:named("y")]))]))
    == "in the definition of x, y isn't defined"
  expect verdict(:named("x"), [], Map.of_pairs([("x", Shape.named("x"))]))
    == "in the definition of x, x is only a name for itself"
}

test "an analysis stops at its limit" {
  limits = Limits { max_steps: 3 }
  expect table_of(flag(), [yes()], limits: limits) fails TooMuchWork { max_steps: 3 }
}

test "a lone wildcard needs no steps" {
  expect table_of(:range(0, 9), [:wildcard], limits: Limits { max_steps: 0 }) succeeds
}

test "a table is accepted with just the steps that it needs, and refused with one fewer" {
  needs: List<(Shape, List<Pattern>, Size)> = [
    (:range(0, 9), [], 10),
    (:range(0, 9), [:range(0, 4)], 20),
    (columns(2, 9), [pair(:range(0, 4), :wildcard)], 41),
  ]

  for (shape, patterns, steps) in needs {
    (enough, too_few) = (Limits { max_steps: steps }, Limits { max_steps: steps - 1 })
    expect table_of(shape, patterns, limits: enough) succeeds
    expect table_of(shape, patterns, limits: too_few) fails TooMuchWork { .. }
  }
}

data Applicant { age: Int, smokes: Bool }

fn inspect(applicant: Applicant, path: [Int]) -> Reading {
  if path == [0] {
    :number(applicant.age)
  } else {
    :case(if applicant.smokes { "yes" } else { "no" })
  }
}

fn eligibility() -> Table<Text> {
  rows: List<Row<Text>> = [
    Row { pattern: :tuple([:range(0, 17), :wildcard]), outcome: "row 0" },
    Row { pattern: :tuple([:range(0, 59), no()]), outcome: "row 1" },
    Row { pattern: :tuple([:wildcard, yes()]), outcome: "row 2" },
  ]

  analyse(:tuple([:range(0, 120), flag()]), rows)
}

test "the first row that matches gives the outcome" {
  table = eligibility()
  expect table.select(path => inspect(Applicant { age: 17, smokes: true }, path)) == "row 0"
  expect table.select(path => inspect(Applicant { age: 18, smokes: true }, path)) == "row 2"
  expect table.select_row(path => inspect(Applicant { age: 59, smokes: false }, path)) == 1
  expect table.select(path => inspect(Applicant { age: 60, smokes: false }, path)) is none
}

test "a reading that the shape doesn't allow is refused" {
  reading = each(Reading.number(-1), Reading.number(121), Reading.case("yes"))
  expect eligibility().select(_ => reading) fails BadReading { path: [0], .. }
  expect eligibility().select(_ => :number(30)) fails BadReading { path: [1], .. }
  expect table_of(flag(), [yes()]).select(_ => :case("maybe")) fails BadReading { .. }

  result = Shape.variant([
    Case { name: "error", fields: [:variant([])] },
    Case { name: "a" },
    Case { name: "b" },
  ])
  expect table_of(result, [:case("a", [])]).select(_ => :case("error")) fails BadReading { .. }
}

fn complaint(table: Table<()>, value: Value) -> Text {
  _ = run(table, value) catch BadReading(bad) { return "{bad}" }
  panic("{value} was accepted")
}

test "only the parts that are asked about are checked against the shape" {
  table = table_of(:tuple([:range(18, 65), :range(0, 1)]), [pair(:range(18, 65), :number(0))])
  expect run(table, :tuple([:number(12), :number(0)])) == (0, [[1]])
  expect complaint(table, :tuple([:number(30), :number(2)]))
    == "at [1], the value has the number 2, which its shape doesn't allow"
  expect complaint(table, :tuple([:number(30), :case("yes", [])]))
    == "at [1], the value has the case yes, which its shape doesn't allow"
}

data Offline {}

fn look_up(path: [Int]) -> Reading {
  if path == [0] { :number(30) } else { fail Offline {} }
}

test "the inspecting function's own failure reaches the caller" {
  expect eligibility().select(look_up) fails Offline {}
}

unique type Voucher { cents: Int }

test "an outcome needn't be copyable or comparable" {
  table = analyse(:range(0, 1), [Row { pattern: :wildcard, outcome: Voucher { cents: 5 } }])
  expect table.select(_ => :number(0))?.cents == 5
}

test "each gap has a simple example" {
  expect eligibility().uncovered == [:tuple([:number(60), :case("no", [])])]
  expect examples(table_of(:range(-9, 9), [:range(-5, -2), :range(3, 4)])) == ["-6", "0", "5"]

  patterns = [nil(), cons(no(), :wildcard), cons(:wildcard, nil())]
  expect examples(table_of(:named("list"), patterns, definitions: definitions()))
    == ["cons(yes, cons(no, nil))"]
}

test "an example has the first of the smallest cases that its gap allows" {
  cases = [("a", 3), ("b", 1), ("c", 2), ("d", 1), ("e", 0), ("f", 2), ("g", 1)]
  shape =
    Shape.variant(cases.map(((name, count)) => Case { name, fields: List.filled(count, flag()) }))
  expect examples(table_of(shape, [])) == ["e"]
  expect examples(table_of(shape, [:case("e", [])])) == ["b(no)", "g(no)"]
}

test "an empty table has a gap, unless its shape has no values" {
  shape = Shape.tuple([:range(3, 9), :named("list"), :tuple([])])
  expect examples(table_of(shape, [], definitions: definitions())) == ["(3, nil, ())"]
  expect examples(table_of(:named("endless"), [], definitions: definitions())) == []
}

test "a case that has no values needn't be covered" {
  result = Shape.variant([Case { name: "error", fields: [:named("endless")] }, Case { name: "ok" }])
  expect examples(table_of(result, [:case("ok", [])], definitions: definitions())) == []
}

test "a gap of one number at either end of Int is found" {
  least = Int.min_value()
  most = Int.max_value()
  expect examples(table_of(:range(least, most), [:range(least + 1, most - 1)]))
    == ["{least}", "{most}"]
  expect examples(table_of(:range(least, most), [:range(least, -1), :range(0, most)])) == []
}

test "the caller chooses how many examples there can be" {
  evens = List.filled_by(50, n => Pattern.number(2 * n))
  expect examples(table_of(:range(0, 99), evens)).size == 10
  expect examples(table_of(:range(0, 99), evens, limits: Limits { max_examples: 1 })) == ["1"]
  expect examples(table_of(:range(0, 99), evens, limits: Limits { max_examples: 99 })).size == 50
}

test "an example that's too large to build is refused" {
  (doubling, limits) = (pairs_of(flag(), 100), Limits { max_steps: 10_000 })
  expect table_of(:named("0"), [], definitions: doubling, limits: limits) fails TooMuchWork { .. }
}

test "a large example only refuses the analysis if it's among those that are asked for" {
  big = Case { name: "big", fields: List.filled(2_000, Shape.range(0, 9)) }
  shape = Shape.variant([Case { name: "small" }, Case { name: "ok" }, big])
  patterns: List<Pattern> = [:case("ok", [])]
  one = Limits { max_steps: 10_000, max_examples: 1 }
  two = Limits { ..one, max_examples: 2 }
  expect examples(table_of(shape, patterns, limits: one)) == ["small"]
  expect table_of(shape, patterns, limits: two) fails TooMuchWork { .. }
  expect table_of(shape, patterns).uncovered.size == 2
}

test "the tree can be read, and neighbours with the same answer share a branch" {
  suit = variant_of(["clubs", "diamonds", "hearts", "spades"])
  table = table_of(suit, [:case("spades", [])])
  :test([], [others, spades]) = table.node(table.root()) else panic("the root tests the suit")
  expect others.choice == :cases(["clubs", "diamonds", "hearts"])
    and table.node(others.next) == :no_row
  expect spades.choice == :cases(["spades"]) and table.node(spades.next) == :row(0)
  expect table.node_count() == 3
}

// Row n needs a 1 in the nth column from each end, and has `other` in the rest. Its tree is small
// if each pair is tested together, but has a million nodes if the left half is tested first.
fn mirrored_rows(other: Pattern) -> List<List<Pattern>> {
  List.filled_by(20, n => {
    List.filled_by(40, at => if at == n or at == 39 - n { Pattern.number(1) } else { other })
  })
}

fn mirrored_table(rows: [List<Pattern>]) -> Table<()> {
  shape = Shape.tuple(List.filled(40, Shape.range(0, 2)))
  table_of(shape, rows.map(row => Pattern.tuple(row)), limits: Limits { max_steps: 100_000 })
}

test "a range that has all of its shape's numbers costs no more than a wildcard" {
  other = each(Pattern.wildcard, Pattern.range(0, 2), Pattern.range(-9, 9))
  expect mirrored_table(mirrored_rows(other)).node_count() == 61
}

test "a choice that has all of its shape's numbers costs no more than a wildcard" {
  other = each(
    Pattern.choice([:number(2), :number(0), :number(1)]),
    Pattern.choice([:choice([:number(1), :number(7)]), :wildcard]),
  )

  expect mirrored_table(mirrored_rows(other)).node_count() == 61
}

test "a row with a number that's outside its shape doesn't add to the work" {
  stale = List.filled(39, Pattern.range(0, 1)) + [:number(200)]
  table = mirrored_table([stale] + mirrored_rows(:wildcard))
  expect table.unreachable == [0] and table.node_count() == 61
}

test "a row that matches nothing doesn't part neighbouring cases that are all missing" {
  shape = Shape.variant(["a", "b", "c"].map(name => Case { name, fields: [:range(0, 9)] }))
  expect examples(table_of(shape, [:case("b", [:number(50)])])) == ["a(0)"]
}

test "an example doesn't pay for all the cases of a variant that it could have had" {
  code = Shape.variant(List.filled_by(2_000, n => Case { name: "c{n}" }))
  shape = Shape.tuple(List.filled(100, :named("code")))
  named: Map<Text, Shape> = Map.of_pairs([("code", code)])
  table = analyse(shape, List<Row<Int>>(), named, Limits { max_steps: 10_000 })
  expect table.uncovered == [:tuple(List.filled(100, :case("c0", [])))]
}

test "an example doesn't pay for the parts that only other cases have" {
  cases = List.filled_by(2_000, n => Case { name: "c{n}", fields: [:range(0, 9)] })
  patterns = cases.map(case => Pattern.case(case.name, [:range(0, 4)]))
  limits = Limits { max_steps: 1_000_000, max_examples: 2_000 }
  found = examples(table_of(:variant(cases), patterns, limits: limits))
  expect found == cases.map(case => "{case.name}(5)")
}
