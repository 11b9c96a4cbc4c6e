// Reads a table's answers in forms that a test can compare.

import patterns { Node, Pattern, Shape, Table, Value }
import ./model { read_at }
import ./tables { table_of }

// Returns the row that the value selects, and the paths that were asked about.
pub fn run(table: Table<()>, value: Value) -> (Size?, List<List<Int>>) {
  var asked = List<List<Int>>()
  row = table.select_row(path => {
    asked.push(path)
    read_at(value, path)
  })

  (row, asked)
}

pub fn examples(table: Table<()>) -> List<Text> { table.uncovered.map(value => "{value}") }

pub fn nodes_of<Outcome: Owned>(table: Table<Outcome>) -> List<Node> {
  List.filled_by(table.node_count(), number => table.node(number))
}

// Returns the sentence that a table is refused with, or else its unreachable rows.
pub fn verdict(shape: Shape, written: [Pattern], definitions: Map<Text, Shape> = Map()) -> Text {
  table = table_of(shape, written, definitions: definitions) catch problem { return "{problem}" }
  "unreachable: {table.unreachable}"
}
