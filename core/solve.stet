// Builds the decision tree for a list of rules, and finds their unreachable rows and their gaps.

import ./budget { Budget, TooMuchWork }
import ./rules { Range, Rule }
import ./split { split }
import ./tree { Branch, Node, Tree }

// The tree is built by recursion, with a level for each test, so this protects the stack.
const max_tests = 2_000

pub data TooManyTests {}

TooManyTests is Shown {
  fn text(self) -> Text { "the rows look at {max_tests} or more parts of one value" }
}

// A table, reduced to numbers. A row that can't match anything needn't have a rule.
pub data Problem {
  row_count: Size,
  rules: List<Rule>,
  // The numbers that each position can have.
  domains: List<Range>,
}

pub data Solution {
  tree: Tree,
  unreachable: List<Size>,
  // Each gap has a range for every position. No two gaps share a point.
  gaps: List<List<Range>>,
}

pub fn solve(problem: Problem, max_gaps: Size, edit budget: Budget) -> Solution
    fails TooMuchWork | TooManyTests {
  var solver = Solver { region: problem.domains, max_gaps }
  root = solver.decide(problem.rules, edit budget) catch TooDeep(_) { fail TooManyTests {} }

  // A leaf is only made for a region that has points, so having a leaf means being selected.
  var unreachable = List<Size>()
  for row in 0..problem.row_count {
    if not solver.node_ids.has(:answer(row)) { unreachable.push(row) }
  }

  Solution { tree: Tree { nodes: take solver.nodes, root }, unreachable, gaps: take solver.gaps }
}

type Solver {
  // The numbers that each position can still have, after the tests on the way to the current node.
  region: List<Range>,
  nodes: List<Node> = [],
  node_ids: Map<Node, Size> = Map(),
  // The node for each list of rules that has been decided. Rules never mention a position that was
  // already tested, so their node doesn't depend on the way that led to them.
  decided: Map<List<Rule>, Size> = Map(),
  gaps: List<List<Range>> = [],
  max_gaps: Size,
}

// Returns a node that answers as the rules do.
fn Solver.decide(edit self, rules: [Rule], edit budget: Budget) -> Size
    fails TooMuchWork | TooDeep {
  max_depth max_tests

  first = rules.first() else {
    if @gaps.size < @max_gaps {
      budget.spend(@region.size)
      @gaps.push(@region)
    }

    return @add(:answer(none))
  }

  condition = first.conditions.first() else return @add(:answer(first.row))
  if @decided.get(rules) is some(id) { return id }

  // No answer is possible until the first rule is settled. Taking its conditions in order also
  // means that a variant's case is known before any of its fields is tested.
  position = condition.position
  domain = copy @region[position]
  var branches = List<Branch>()
  for piece in split(rules, position, domain, edit budget) {
    @region[position] = piece.range
    add_branch(edit branches, Branch {
      range: piece.range,
      next: @decide(piece.rules, edit budget),
    })
  }

  @region[position] = domain
  id = if branches is [only] { only.next } else { @add(:test(position, branches)) }
  @decided[rules] = id
  id
}

// Returns the id of this node, which is only stored if there's none like it.
fn Solver.add(edit self, take node: Node) -> Size {
  if @node_ids.get(node) is some(id) { return id }

  id = @nodes.size
  @node_ids[node] = id
  @nodes.push(node)
  id
}

// Adds the branch for the next range, or widens the last one if it leads to the same node.
fn add_branch(edit branches: List<Branch>, branch: Branch) {
  if edit branches.last() is some(last) and last.next == branch.next {
    last.range = Range { low: last.range.low, high: branch.range.high }
  } else {
    branches.push(branch)
  }
}

// The solution for a shape that has no values, which leaves nothing to select or to miss.
pub fn Solution.without_points(row_count: Size) -> Solution {
  Solution {
    tree: Tree { nodes: [:answer(none)], root: 0 },
    unreachable: List.filled_by(row_count, row => row),
    gaps: [],
  }
}
