// A decision tree over points, and how to run it.

import ./rules { Range }

// `next` is the node for the numbers in `range`.
pub data Branch { range: Range, next: Size }

// An answer is the row that's selected, if any. A test has a position, and branches that cover the
// position's numbers in order.
pub type Node = answer(Size?) | test(Size, List<Branch>)

// Equal subtrees are stored once, and a node comes after all those that it leads to.
pub data Tree { nodes: List<Node>, root: Size }

// Returns the selected row. `number_at` must return a number that the position can have.
pub fn Tree.run<E>(self, number_at: fn(Size) -> Int fails E) -> Size? fails E {
  var at = @root
  loop {
    match @nodes[at] {
      :answer(row) => return row
      :test(position, branches) => at = follow(branches, number_at(position))
    }
  }
}

fn follow(branches: [Branch], number: Int) -> Size {
  branches[branches.partition_point(branch => branch.range.high < number)].next
}
