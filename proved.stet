// This file is only here for its proofs, and the package's users can't import it.

import ./core/budget { Budget }
import ./core/rules { first_match, is_inside }
import ./core/solve { Problem, solve }
import ./core/tree { answer_from, was_told }

// Building a tree and running it selects the same row as trying each rule in order.
pub fn build_then_run(problem: Problem, point: List<Int>, edit budget: Budget) -> Size? {
  claim if succeeds and is_inside(point, problem.domains) {
    result == first_match(problem.rules, point)
  }

  tree = solve(problem, 1, edit budget).tree
  row = tree.run(position => point[position])
  prove was_told(point)

  // `run` follows the nodes, and `solve` has claimed that they lead to the first match.
  prove if is_inside(point, problem.domains) { row == answer_from(tree.nodes, tree.root, point) }
  row
}
