#!/bin/sh
# Releases a program that imports the package. That proves the package's preconditions and guards
# again, for the importer's own types, and can fail where the package's own proofs pass.
set -e
package=$PWD
project=$(mktemp -d)
trap 'rm -rf "$project"' EXIT
cd "$project"
stet new . tool empty
stet add "$package" acme/patterns
rm -f src/main.tests
cat > src/main.stet <<'END'
import acme/patterns { Case, Row, Shape, analyse }

data Price { rate: F64, extras: Map<Text, Int> = Map() }

fn main() {
  smoker = Shape.variant([Case { name: "no" }, Case { name: "yes" }])
  rows = [Row { pattern: :tuple([:range(0, 17), :wildcard]), outcome: Price { rate: 1.5 } }]
  table = analyse(:tuple([:range(0, 120), smoker]), rows)
  :test(first_path, _) = table.node(table.root()) else panic("the root tests the age")
  price = table.select(path => {
    Console.print("asked {path}")
    if path == first_path { :number(3) } else { panic("the age decides") }
  })

  Console.print("{table.uncovered} {price?.rate else 0.0}")
}
END
stet release
test "$(out/main)" = "asked [0]
[(18, no)] 1.5"

# A program that mustn't panic or hang has to prove that of all that it calls in the package.
cat > src/main.stet <<'END'
must not panic
must terminate

import acme/patterns { Row, analyse }

fn main() -> u8 {
  rows: List<Row<Text>> = [Row { pattern: :range(0, 17), outcome: "too young" }]
  table = analyse(:range(0, 120), rows) catch _ { return 1 }
  row = table.select_row(_ => :number(3)) catch _ { return 2 }
  outcome = table.select(_ => :number(3)) catch _ { return 3 }
  for number in 0..table.node_count() {
    if table.node(number) is :row(1) { return 4 }
  }

  if row == 0 and outcome == "too young" and "{table.uncovered}" == "[18]" { 0 } else { 5 }
}
END
stet release
out/main
