// This file is only here for its proofs, and the package's users can't import it.

import ./patterns { Reading, Row, Shape, analyse }
import ./shapes/meaning { first_matching, has_shape, reading_at }

pub data Unavailable {}

// A function that takes another is only proved for those that the package passes to it. A proof
// knows nothing of a port's replies, so this one stands for any function that a user could pass.
pub port Inspector {
  read(path: List<Int>) -> Reading fails Unavailable
}

// Analysing a table and then running it, as a user does, gives the outcome of the first row that
// matches.
pub fn analyse_then_select(
  shape: Shape,
  rows: List<Row<Int>>,
  definitions: Map<Text, Shape>,
) -> Int? {
  claim every value: patterns.Value {
    if succeeds
        and has_shape(value, shape, SpecMap.of(definitions))
        and every patterns.ask(path, _) returned reading { reading_at(value, path) == reading } {
      if first_matching(rows.map(row => row.pattern), value) is some(row) {
        result == rows[row].outcome
      } else {
        result is none
      }
    }
  }

  table = analyse(shape, rows, definitions)
  table.select(path => Inspector.read(path))
}
