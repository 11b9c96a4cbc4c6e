// This file is only here for its proofs, and the package's users can't import it.

import ./core/budget { Budget }
import ./core/rules { first_match, is_inside }
import ./core/solve { Problem, solve }
import ./core/tree { Tree, answer_from, was_told }

// Building a tree and running it selects the same row as trying each rule in order.
pub fn build_then_run(problem: Problem, point: List<Int>, edit budget: Budget) -> Size? {
  claim if succeeds and is_inside(point, problem.domains) {
    result == first_match(problem.rules, point)
  }

  run_on(solve(problem, 1, edit budget).tree, point)
}

// This is a function of its own so that its proof needn't search through all that `solve` claims.
fn run_on(tree: Tree, point: List<Int>) -> Size? {
  claim if is_inside(point, tree.domains) { result == answer_from(tree.nodes, tree.root, point) }

  row = tree.run(position => point[position])
  prove was_told(point)  // This is the condition of the claim on `run`.
  row
}
