// Reads a table's answers in forms that a test can compare.

import patterns { Node, Table, Value }
import ./model { read_at }

// Returns the row that the value selects, and the paths that were asked about.
pub fn run(table: Table<()>, value: Value) -> (Size?, List<List<Int>>) {
  var asked = List<List<Int>>()
  row = table.select_row(path => {
    asked.push(path)
    read_at(value, path)
  })

  (row, asked)
}

pub fn examples(table: Table<()>) -> List<Text> { table.uncovered.map(value => "{value}") }

pub fn nodes_of<Outcome: Owned>(table: Table<Outcome>) -> List<Node> {
  List.filled_by(table.node_count(), number => table.node(number))
}
