// This file is only here for its proofs, and the package's users can't import it.

import ./patterns { Reading, Row, Shape, Table, Unused, analyse, analyse_asking_first }
import ./shapes/meaning { first_matching, has_shape, reading_at }

pub data Unavailable {}

// A function that takes another is only proved for those that the package passes to it. A proof
// knows nothing of a port's replies, so this one stands for any function that a user could pass.
pub port Inspector {
  read(path: List<Int>) -> Reading fails Unavailable
}

// Analysing a table and then running it, as a user does, gives the outcome of the first row that
// matches, whichever part is named, if any.
pub fn analyse_then_select(
  shape: Shape,
  rows: List<Row<Int>>,
  definitions: Map<Text, Shape>,
  first_path: List<Int>?,
) -> Int? {
  claim every value: patterns.Value {
    if succeeds
        and has_shape(value, shape, SpecMap.of(definitions))
        and every patterns.ask(path, _) returned reading { reading_at(value, path) == reading } {
      if first_matching(rows.map(row => row.pattern), value) is some(row) {
        result == rows[row].outcome
      } else {
        result is none
      }
    }
  }

  table = if first_path is some(path) {
    analyse_asking_first(shape, rows, path, definitions)
  } else {
    analyse(shape, rows, definitions)
  }

  table.select(path => Inspector.read(path))
}

// Naming a part never changes the unreachable rows, the unused alternatives, or whether there's an
// example.
pub fn analyse_both_ways(
  shape: Shape,
  rows: List<Row<Int>>,
  path: List<Int>,
  definitions: Map<Text, Shape>,
  limits: patterns.Limits,
) -> (Table<Int>, Table<Int>) {
  claim if succeeds {
    (every row: Size {
      result.0.unreachable.has(row) == result.1.unreachable.has(row)
    })
      and (every entry: Unused { result.0.unused.has(entry) == result.1.unused.has(entry) })
      and result.0.uncovered.is_empty() == result.1.uncovered.is_empty()
  }

  (
    analyse(shape, rows, definitions, limits),
    analyse_asking_first(shape, rows, path, definitions, limits),
  )
}
