#!/bin/sh
# Releases a program that imports the package, and that mustn't panic or hang. It has to prove that
# of all that it calls in the package, and can fail where the package's own proofs pass.
# Run it from the project's top. It takes over a minute with an empty cache.
set -e
. test/new_importer.sh
cat > src/main.stet <<'END'
must not panic
must terminate

import acme/patterns { Row, analyse, analyse_asking_first }

fn main() -> u8 {
  rows: List<Row<Text>> = [Row { pattern: :range(0, 17), outcome: "too young" }]
  table = analyse(:range(0, 120), rows) catch _ { return 1 }
  row = table.select_row(_ => :number(3)) catch _ { return 2 }
  outcome = table.select(_ => :number(3)) catch _ { return 3 }
  for number in 0..table.node_count() {
    if table.node(number) is :row(1) { return 4 }
  }

  _ = analyse_asking_first(:range(0, 120), rows, []) catch _ { return 6 }
  if row == 0 and outcome == "too young" and "{table.uncovered}" == "[18]" { 0 } else { 5 }
}
END
stet release
out/main
