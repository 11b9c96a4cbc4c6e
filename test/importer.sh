#!/bin/sh
# Releases a program that imports the package. That proves the package's preconditions and guards
# again, for the importer's own types, and can fail where the package's own proofs pass.
set -e
. test/new_importer.sh
cat > src/main.stet <<'END'
import acme/patterns { Case, Row, Shape, analyse, analyse_asking_first }

data Price { rate: F64, extras: Map<Text, Int> = Map() }

fn main() {
  smoker = Shape.variant([Case { name: "no" }, Case { name: "yes" }])
  rows = [Row { pattern: :tuple([:range(0, 17), :wildcard]), outcome: Price { rate: 1.5 } }]
  table = analyse(:tuple([:range(0, 120), smoker]), rows)
  :test(first_path, _) = table.node(table.root()) else panic("the root tests the age")
  price = table.select(path => {
    Console.print("asked {path}")
    if path == first_path { :number(3) } else { panic("the age decides") }
  })

  Console.print("{table.uncovered} {price?.rate else 0.0}")
  Console.print("{analyse_asking_first(:tuple([:range(0, 120), smoker]), rows, [1]).uncovered}")
}
END
stet release
test "$(out/main)" = "asked [0]
[(18, no)] 1.5
[(18, no)]"
