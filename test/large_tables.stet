// Analyses large tables under the default limits, and some that have to be refused. It prints how
// long each takes, and fails if a result is wrong.

import patterns { Case, Limits, Pattern, Row, Shape, Table, analyse }
import random
import ../tests/tables {
  bare_list, columns, evens, in_choices, list_pattern, numbers, pairs_of, table_of,
}

data Unexpected { name: Text, found: Text }

const too_much_work =
  "the analysis needs more than 100000000 steps: raise max_steps, or split the table"

fn measure<E: Shown>(name: Str, wanted: Str, build: fn() -> Table<()> fails E) {
  start = Clock.monotonic()
  found = {
    table = build()
    unused = if table.unused.is_empty() { "" } else { ", {table.unused.size} unused" }
    "{table.unreachable.size} unreachable, {table.uncovered.size} uncovered{unused}"
  } catch problem {
    "{problem}"
  }

  Console.print("{name}: {(Clock.monotonic() - start).ms()} ms")
  if found != wanted { fail Unexpected { name, found } }
}

// Each row limits `used` of the columns to a random range, and has `other` in the rest.
fn random_rows(
  count: Size,
  width: Size,
  high: Int,
  used: Size,
  other: Pattern = :wildcard,
) -> List<Pattern> {
  var rng = random.new(1)
  List.filled_by(count, _ => {
    var fields = List.filled(width, other)
    for _ in 0..used {
      low = rng.below(high + 1)
      fields[rng.below(width)] = :range(low, low + rng.below(high + 1 - low))
    }

    :tuple(fields)
  })
}

fn grid_cell(n: Int) -> Pattern {
  :tuple([:number(n % 40), :number(n / 40 % 40), :number(n / 1_600)])
}

fn all_equal(width: Size, number: Int) -> Pattern {
  :tuple(List.filled(width, Pattern.number(number)))
}

fn accepted_tables() {
  measure("100,000 numbers", "0 unreachable, 10 uncovered", () => {
    table_of(:range(0, 1_000_000), List.filled_by(100_000, n => Pattern.number(7 * n)))
  })

  measure("100,000 thresholds", "0 unreachable, 1 uncovered", () => {
    table_of(:range(0, 1_000_000), List.filled_by(100_000, n => Pattern.range(0, n)))
  })

  measure("50,000 cases", "0 unreachable, 10 uncovered", () => {
    cases = List.filled_by(50_000, n => Case { name: "c{n}", fields: [:range(0, 9)] })
    table_of(:variant(cases), cases.map(case => Pattern.case(case.name, [:range(0, 4)])))
  })

  measure("64,000 cells that hide a wildcard", "1 unreachable, 0 uncovered", () => {
    table_of(columns(3, 39), List.filled_by(64_000, grid_cell) + [:wildcard])
  })

  measure("200 overlapping rules", "10 unreachable, 10 uncovered", () => {
    table_of(columns(8, 9), random_rows(200, 8, 9, 4))
  })

  measure("200 rules with no wildcards", "10 unreachable, 10 uncovered", () => {
    table_of(columns(8, 9), random_rows(200, 8, 9, 4, other: :range(0, 9)))
  })

  measure("2,000 fields of 70,000 codes", "0 unreachable, 1 uncovered", () => {
    code = Shape.variant(List.filled_by(70_000, n => Case { name: "c{n}" }))
    table_of(:tuple(List.filled(2_000, :named("code"))), [], definitions: Map.of_pairs([
      ("code", code),
    ]))
  })

  measure("every gap of 50,000 cases", "0 unreachable, 50000 uncovered", () => {
    cases = List.filled_by(50_000, n => Case { name: "c{n}", fields: [:range(0, 9)] })
    rows = cases.map(case => Row { pattern: :case(case.name, [:range(0, 4)]), outcome: () })
    analyse(:variant(cases), rows, limits: Limits { max_examples: 50_000 })
  })

  measure("1,999 columns", "0 unreachable, 10 uncovered", () => {
    table_of(columns(1_999, 1), [all_equal(1_999, 1)])
  })

  measure("a list of 1,998 items", "0 unreachable, 10 uncovered", () => {
    table_of(:named("list"), [list_pattern(1_999)], definitions: bare_list())
  })
}

// Each row lists `count` different numbers in each column, whose numbers are below `size`.
fn listing_rows(rows: Size, lists: [(Size, Size)]) -> List<Pattern> {
  var rng = random.new(1)
  List.filled_by(rows, _ => Pattern.tuple(lists.map(((count, size)) => {
    var all = List.filled_by(size, n => Int(n))
    rng.shuffle(edit all)
    numbers(all[..count])
  })))
}

fn either_in_each(width: Size) -> Table<()> {
  either = Pattern.choice([:tuple([:number(0)]), :tuple([:number(1)])])
  table_of(:tuple(List.filled(width, columns(1, 2))), [:tuple(List.filled(width, either))])
}

fn gaps_below_512_tests(max_examples: Size) -> Table<()> {
  pattern = Pattern.tuple(List.filled(512, Pattern.number(0)) + [evens(200_000)])
  analyse(columns(513, 999_999), [Row { pattern, outcome: () }], limits: Limits { max_examples })
}

fn tables_with_choices() {
  measure(
    "40 rules of 12 states, 5 occupations and 3 products",
    "0 unreachable, 10 uncovered, 1 unused",
    () => {
      shape = Shape.tuple([:range(0, 49), :range(0, 19), :range(0, 7)])
      table_of(shape, listing_rows(40, [(12, 50), (5, 20), (3, 8)]))
    },
  )

  measure("50,000 alternatives", "0 unreachable, 10 uncovered, 1 unused", () => {
    table_of(:range(0, 99_999), [numbers(List.filled_by(50_000, n => 2 * n) + [500])])
  })

  measure("500,000 alternatives", "0 unreachable, 10 uncovered", () => {
    table_of(:range(0, 999_999), [evens(500_000)])
  })

  measure("5 columns of 50,000 alternatives", "0 unreachable, 10 uncovered", () => {
    table_of(columns(5, 99_999), [:tuple(List.filled(5, evens(50_000)))])
  })

  measure("1,999 columns of 3 alternatives", "0 unreachable, 10 uncovered", () => {
    table_of(columns(1_999, 9), [:tuple(List.filled(1_999, numbers([1, 4, 7])))])
  })

  measure("100,000 choices", "0 unreachable, 1 uncovered, 99999 unused", () => {
    table_of(:range(0, 1_000_000), List.filled_by(100_000, n => numbers([n, n + 1])))
  })

  measure("100,000 alternatives inside 1,998 choices", "0 unreachable, 10 uncovered", () => {
    table_of(:range(0, 199_999), [in_choices(evens(100_000), 1_998)])
  })

  measure("40,000 unused inside 1,998 choices", "0 unreachable, 0 uncovered, 40000 unused", () => {
    table_of(:range(0, 0), [in_choices(evens(40_001), 1_998)])
  })

  measure("100,000 unused inside 1,998 choices", too_much_work, () => {
    table_of(:range(0, 0), [in_choices(evens(100_001), 1_998)])
  })

  measure("10 gaps of a wide table", "0 unreachable, 10 uncovered", () => gaps_below_512_tests(10))
  measure("200,000 gaps of a wide table", too_much_work, () => gaps_below_512_tests(1_000_000))
  measure("16 choices of tuples", "0 unreachable, 10 uncovered", () => either_in_each(16))
  measure("100 choices of tuples", too_much_work, () => either_in_each(100))
}

// Names a part this far along a chain, each of whose links can be any of 50,000 cases.
fn along_a_chain(links: Size) -> Table<()> {
  cases = List.filled_by(50_000, n => Case { name: "c{n}", fields: [:named("chain")] })
  chain = Shape.variant(cases + [Case { name: "end" }])
  table_of(:named("chain"), [:wildcard], List.filled(links, 0), Map.of_pairs([("chain", chain)]))
}

fn tables_with_a_named_part() {
  measure("the last of 30 choices first", "0 unreachable, 10 uncovered, 1 unused", () => {
    first = List.filled(30, numbers([1, 4, 7]))
    table_of(columns(30, 9), [:tuple(first), :tuple([numbers([1, 2])] + first[1..])], [29])
  })

  measure("the last of 1,999 first", "0 unreachable, 10 uncovered", () => {
    table_of(columns(1_999, 9), [:tuple(List.filled(1_999, numbers([1, 4, 7])))], [1_998])
  })

  measure("64,000 cells by their last column", "1 unreachable, 0 uncovered", () => {
    table_of(columns(3, 39), List.filled_by(64_000, grid_cell) + [:wildcard], [2])
  })

  measure("a field of 50,000 cases first", "0 unreachable, 10 uncovered", () => {
    cases = List.filled_by(50_000, n => Case { name: "c{n}", fields: [:range(0, 9), :range(0, 9)] })
    written = cases.map(case => Pattern.case(case.name, [:range(0, 4), :range(0, 4)]))
    table_of(:variant(cases), written, [1])
  })

  measure("a path through 1,999 links", "0 unreachable, 0 uncovered", () => along_a_chain(1_999))
  measure("a path through a million links", too_much_work, () => along_a_chain(1_000_000))
}

fn cases_of(count: Size, fields: [Shape]) -> List<Case> {
  List.filled_by(count, n => Case { name: "c{n}", fields })
}

fn any_case(cases: [Case], field: Pattern) -> Pattern {
  :choice(cases.map(case => Pattern.case(case.name, [field])))
}

fn tables_with_alike_cases() {
  measure("50,000 cases that share a node", "0 unreachable, 10 uncovered", () => {
    cases = cases_of(50_000, [:range(0, 9)])
    table = table_of(:variant(cases), [any_case(cases, :range(0, 4))])
    if table.node_count() != 3 { panic("only the number should be tested") }
    table
  })

  measure("100 overlapping rules in each of two cases", "4 unreachable, 10 uncovered", () => {
    cases = cases_of(2, [columns(8, 9)])
    table_of(
      :variant(cases),
      random_rows(100, 8, 9, 4).flat_map(row => cases.map(case => Pattern.case(case.name, [row]))),
    )
  })

  measure("1,999 choices of cases with wildcards", "0 unreachable, 10 uncovered", () => {
    cases = cases_of(3, [:range(0, 120)])
    row = Pattern.tuple(List.filled(1_999, any_case(cases[..2], :wildcard)))
    table_of(:tuple(List.filled(1_999, Shape.variant(cases))), [row])
  })
}

fn refused_tables() {
  measure("100 rows of 1,999 columns", too_much_work, () => {
    table_of(columns(1_999, 99), List.filled_by(100, n => all_equal(1_999, n)))
  })

  measure("a satisfiability puzzle", too_much_work, () => {
    table_of(columns(60, 1), random_rows(260, 60, 1, 5))
  })

  measure("1,000 tangled rules", too_much_work, () => {
    table_of(columns(20, 999), random_rows(1_000, 20, 999, 3))
  })

  measure("an example with 2^100 pieces", too_much_work, () => {
    table_of(:named("0"), [], definitions: pairs_of(:range(0, 1), 100))
  })
}

// Every number of the largest tree, and the longest way through a tree, lead to the right row.
fn selected_rows() {
  sevens = table_of(:range(0, 1_000_000), List.filled_by(100_000, n => Pattern.number(7 * n)))
  for number in 0..=1_000_000 {
    row = sevens.select_row(_ => :number(number))
    if row != if number % 7 == 0 and number < 700_000 { Size.of(number / 7) } else { none } {
      fail Unexpected { name: "the row for {number}", found: "{row else -1}" }
    }
  }

  wide = table_of(columns(1_999, 1), [all_equal(1_999, 1), :wildcard])
  row = wide.select_row(path => :number(if path == [1_998] { 0 } else { 1 }))
  if row != 1 {
    fail Unexpected { name: "the last of 1,999 columns", found: "{row else -1}" }
  }
}

// This took minutes when each level of a value copied the text of those inside it.
fn printed_example() {
  leaf = Shape.variant([Case { name: "x".repeat(20_000) }])
  var definitions: Map<Text, Shape> = Map.of_pairs([("1990", leaf)])
  for n in 0..1_990 {
    definitions["{n}"] = :tuple(List.filled(if n < 1_978 { 1 } else { 2 }, :named("{n + 1}")))
  }

  size = "{table_of(:named("0"), [], definitions: definitions).uncovered[0]}".size
  if size != 4_096 * 20_000 + 4_095 * 4 + 1_978 * 2 {
    fail Unexpected { name: "a deep example with long names", found: "{size} bytes" }
  }
}

fn main() {
  accepted_tables()
  tables_with_choices()
  tables_with_a_named_part()
  tables_with_alike_cases()
  selected_rows()
  printed_example()
  refused_tables()
}
