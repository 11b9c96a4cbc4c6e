// Times the analysis of large tables, and of some that are meant to be refused. With an argument,
// it runs only the table of that name.

import patterns { Case, Pattern, Row, Shape, analyse }
import random

fn measure(name: Str, shape: Shape, written: [Pattern], definitions: Map<Text, Shape> = Map()) {
  if Env.args() is [wanted] and wanted != name { return }

  rows = written.map(pattern => Row { pattern, outcome: () })
  start = Clock.monotonic()
  result = {
    table = analyse(shape, rows, definitions)
    "{table.node_count()} nodes, {table.unreachable.size} unreachable, {table.uncovered.size} examples"
  } catch problem {
    "{problem}"
  }

  Console.print("{name}: {(Clock.monotonic() - start).ms()} ms, {result}")
}

fn columns(count: Size, high: Int) -> Shape { :tuple(List.filled(count, Shape.range(0, high))) }

// Each row limits `used` of the columns to a random range.
fn random_rows(count: Size, width: Size, high: Int, used: Size) -> List<Pattern> {
  var rng = random.new(1)
  List.filled_by(count, _ => {
    var fields = List.filled(width, Pattern.wildcard)
    for _ in 0..used {
      low = rng.below(high + 1)
      fields[rng.below(width)] = :range(low, low + rng.below(high + 1 - low))
    }

    :tuple(fields)
  })
}

fn main() {
  measure("numbers", :range(0, 1_000_000), List.filled_by(100_000, n => Pattern.number(7 * n)))
  measure("thresholds", :range(0, 1_000_000), List.filled_by(100_000, n => Pattern.range(0, n)))
  measure(
    "cases",
    :variant(List.filled_by(50_000, n => Case { name: "c{n}", fields: [:range(0, 9)] })),
    List.filled_by(50_000, n => Pattern.case("c{n}", [:range(0, 4)])),
  )

  measure(
    "grid",
    columns(3, 39),
    List.filled_by(64_000, n => Pattern.tuple([
      :number(n % 40),
      :number(n / 40 % 40),
      :number(n / 1_600),
    ])),
  )
  measure("rules", columns(8, 9), random_rows(200, 8, 9, 4))
  measure("wide", columns(1_999, 1), [:tuple(List.filled(1_999, Pattern.number(1)))])

  list = Shape.variant([Case { name: "nil" }, Case { name: "cons", fields: [:named("list")] }])
  var long = Pattern.case("nil", [])
  for _ in 0..1_990 { long = :case("cons", [long]) }
  measure("deep", :named("list"), [long], Map.of_pairs([("list", list)]))

  measure("too-wide", columns(2_001, 1), [:tuple(List.filled(2_001, Pattern.number(1)))])
  measure(
    "too-many",
    columns(1_999, 99),
    List.filled_by(100, n => Pattern.tuple(List.filled(1_999, Pattern.number(n)))),
  )
  measure("too-hard", columns(60, 1), random_rows(260, 60, 1, 5))
  measure("too-tangled", columns(20, 999), random_rows(1_000, 20, 999, 3))

  var doubling: Map<Text, Shape> = Map.of_pairs([("100", Shape.range(0, 1))])
  for n in 0..100 {
    doubling["{n}"] = :tuple([:named("{n + 1}"), :named("{n + 1}")])
  }

  measure("too-large", :named("0"), [], doubling)
}
