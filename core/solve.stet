// Builds the decision tree for a list of rules, and finds their unreachable rows and their gaps.

part solve_proofs

import ./budget { Budget, TooMuchWork }
import ./gap { Gap, differs_only_at }
import ./numbers { NumberSet }
import ./rules {
  Condition, Range, Rule, are_defined, first_match, has_condition, have_their_sets, is_in,
  is_inside, is_lead, leads_change_no_answer, looks_at, tiles,
}
import ./split { Piece, is_piece_of, split }
import ./tree {
  Branch, Builder, Node, Tree, add_branch, answer_from, finds_a_branch, fits, is_well_formed,
  reaches, reaches_a_leaf, times_tested,
}

// The tree is built by recursion, with a level for each test, so this protects the stack.
pub const max_tests = 2_000

pub data TooManyTests {}

TooManyTests is Shown {
  fn text(self) -> Text { "the rows look at {max_tests} or more parts of one value" }
}

// A table, reduced to numbers. A row has a rule for each way in which it can match.
pub data Problem {
  row_count: Size,
  rules: List<Rule>,
  // The numbers that each position can have.
  domains: List<Range>,
  sets: List<NumberSet> = [],
  // Rules that match no point, and only say what to test first.
  leads: List<Rule> = [],
}

pub spec fn Problem.is_valid(self) -> Bool {
  (every rule in @rules { are_defined(rule.conditions, @domains.size, @sets) })
    and every rule in @leads {
      is_lead(rule) and are_defined(rule.conditions, @domains.size, @sets)
    }
}

// It can't be 0, since a table with a gap would then look complete.
pub type GapCount = Size where it >= 1

pub data Solution {
  tree: Tree,
  unreachable: List<Size>,
  // No two gaps share a point.
  gaps: List<Gap>,
}

// Whether the tree answers as the problem's rules do, and has no leaf that no point ends at.
pub spec fn is_tree_of(tree: Tree, problem: Problem) -> Bool {
  tree.domains == problem.domains
    and decides(tree.nodes, tree.root, problem.leads + problem.rules, problem.domains, problem.sets)
    and every node in tree.nodes {
      if node is :answer(row) { is_selected(problem, row) }
    }
}

// Besides having the problem's tree, a solution calls a row unreachable exactly when no point
// selects it. No rule matches a point in a gap, and there's a gap if any point matches no rule.
pub spec fn solves(solution: Solution, problem: Problem) -> Bool {
  is_tree_of(solution.tree, problem)
    and (every row: Size {
      solution.unreachable.has(row) == (row < problem.row_count and not is_selected(problem, row))
    })
    and (every gap in solution.gaps { stands_for([], gap.region(problem.domains), problem) })
    and solution.gaps.is_empty() == not is_selected(problem, none)
}

// Each of the gaps has paid toward its example.
pub fn solve(problem: Problem, max_gaps: GapCount, edit budget: Budget) -> Solution
    fails TooMuchWork | TooManyTests {
  proved require problem.is_valid()
  claim if succeeds { solves(result, problem) }

  search(problem, max_gaps, wants_examples: true, edit budget)
}

// Returns the same tree as `solve`, without paying for any example.
pub fn tree_for(problem: Problem, edit budget: Budget) -> Tree fails TooMuchWork | TooManyTests {
  proved require problem.is_valid()
  claim if succeeds { is_tree_of(result, problem) }

  search(problem, max_gaps: 1, wants_examples: false, edit budget).tree
}

fn search(
  problem: Problem,
  max_gaps: GapCount,
  wants_examples: Bool,
  edit budget: Budget,
) -> Solution fails TooMuchWork | TooManyTests {
  proved require problem.is_valid()
  claim if succeeds { solves(result, problem) }

  var solver = Solver {
    problem: proof_only(problem),
    sets: problem.sets,
    region: problem.domains,
    builder: Builder.new(problem.domains),
    max_gaps,
    wants_examples,
  }

  proof leads_change_no_answer(problem.leads, problem.rules, problem.sets)
  root = solver.decide(problem.leads + problem.rules, edit budget) catch TooDeep(_) {
    fail TooManyTests {}
  }

  // A leaf is only made for a region that has points, so having a leaf means being selected.
  prove every point: List<Int> {
    if is_inside(point, problem.domains) {
      solver.builder.nodes.has(:answer(first_match(problem.rules, point, problem.sets)))
    }
  } by {
    reaches_a_leaf(solver.builder.nodes, problem.domains, root, point)
  }

  var unreachable = List<Size>()
  for row in 0..problem.row_count {
    if not solver.builder.has(:answer(row)) { unreachable.push(row) }
  }

  Solution { tree: (take solver.builder).finish(root), unreachable, gaps: take solver.gaps }
}

type Solver {
  problem: ProofOnly<Problem>,
  sets: [NumberSet],
  // The numbers that each position can still have, after the tests on the way to the current node.
  region: List<Range>,
  // The positions of those tests.
  tested: List<Size> = [],
  builder: Builder,
  // The node for each list of rules that has been decided. Rules never mention a position that was
  // already tested, so their node doesn't depend on the way that led to them.
  decided: Map<List<Rule>, Size> = Map(),
  gaps: List<Gap> = [],
  max_gaps: GapCount,
  wants_examples: Bool,
}
  claim @builder.domains == @problem.domains and @sets == @problem.sets
  claim every rules, id in @decided {
    decides(@builder.nodes, id, rules, @problem.domains, @problem.sets)
  }
  claim every node in @builder.nodes { is_justified(node, @problem, @gaps) }
  claim every gap in @gaps { stands_for([], gap.region(@problem.domains), @problem) }
  claim @gaps.is_empty() or is_selected(@problem, none)

// Returns a node that answers as the rules do.
fn Solver.decide(edit self, rules: [Rule], edit budget: Budget) -> Size
    fails TooMuchWork | TooDeep {
  max_depth max_tests
  proved require is_untested(rules, @region, @problem.domains)
    and stands_for(rules, @region, @problem)
  proved require have_their_sets(rules, @sets)
  proved require differs_only_at(@tested, @region, @problem.domains)
  claim if succeeds {
    decides(@builder.nodes, result, rules, @problem.domains, @problem.sets)
  }

  claim if succeeds {
    @region == old @region
      and @tested == old @tested
      and (old @builder.nodes).is_prefix_of(@builder.nodes)
  }

  claim identical(@problem, old @problem)

  proof leaf_has_a_point(rules, @region, @problem)
  first = rules.first() else {
    if @gaps.size < @max_gaps {
      @gaps.push(
        Gap.new(@region, @tested, proof_only(@problem.domains), @wants_examples, edit budget)
      )
    }

    return @add(:answer(none))
  }

  condition = first.conditions.first() else return @add(:answer(first.row))
  if @decided.get(rules) is some(id) { return id }

  // No answer is possible until the first rule is settled. Its conditions are taken in order, since
  // one may be about a part that a value only has if the earlier ones hold.
  position = condition.position
  domain = copy @region[position]
  var branches = List<Branch>()
  pieces = split(rules, position, domain, @sets, edit budget)
  @tested.push(position)
  for at, piece in pieces {
    invariant if at == 0 {
      branches.is_empty()
    } else {
      reaches(branches, domain.low, pieces[at - 1].range.high)
    }

    invariant every branch in branches {
      serves(@builder.nodes, branch, position, rules, @problem.domains, @problem.sets)
    }

    @region[position] = piece.range
    proof piece_stands_for(piece, rules, position, old @region, @problem)
    spec before = @builder.nodes
    branch = Branch { range: piece.range, next: @decide(piece.rules, edit budget) }
    prove every earlier in branches {
      serves(@builder.nodes, earlier, position, rules, @problem.domains, @problem.sets)
    } by {
      still_serves(
        before, @builder.nodes, earlier, position, rules, @problem.domains, @problem.sets,
      )
    }

    proof piece_serves(
      @builder.nodes, branch, piece, position, rules, @problem.domains, @problem.sets,
    )
    add_branch(edit branches, branch)
  }

  @region[position] = domain
  _ = @tested.pop()
  id = @add_test(position, branches, proof_only(rules))
  @decided[rules] = id
  id
}

// Returns a node that takes these branches. With only one, there's no need to test.
fn Solver.add_test(
  edit self,
  position: Size,
  take branches: List<Branch>,
  rules: ProofOnly<List<Rule>>,
) -> Size {
  proved require position < @problem.domains.size
    and tiles(branches.map(branch => branch.range), @problem.domains[position])
  proved require every branch in branches {
    serves(@builder.nodes, branch, position, rules, @problem.domains, @problem.sets)
  }

  proved require starts_with(rules, position)
  claim decides(@builder.nodes, result, rules, @problem.domains, @problem.sets)
  claim (old @builder.nodes).is_prefix_of(@builder.nodes)
  claim identical(self, Solver { ..old self, builder: @builder })

  if branches is [only] { return only.next }
  id = @add(:test(position, branches))
  proof test_decides(
    old @builder.nodes,
    @builder.nodes,
    id,
    position,
    old branches,
    rules,
    @problem.domains,
    @problem.sets,
  )
  id
}

fn Solver.add(edit self, take node: Node) -> Size {
  proved require fits(node, @builder.nodes.size, @problem.domains)
  proved require is_justified(node, @problem, @gaps)
  claim result < @builder.nodes.size and @builder.nodes[result] == old node
  claim (old @builder.nodes).is_prefix_of(@builder.nodes)
  claim identical(self, Solver { ..old self, builder: @builder })

  id = @builder.add(node)
  prove every rules, known in @decided {
    decides(@builder.nodes, known, rules, @problem.domains, @problem.sets)
  } by {
    still_decides(old @builder.nodes, @builder.nodes, known, rules, @problem.domains, @problem.sets)
  }

  id
}

// The solution for a shape that has no values, which leaves nothing to select or to miss.
pub fn Solution.without_points(row_count: Size) -> Solution {
  claim every row: Size { result.unreachable.has(row) == (row < row_count) }
  claim result.gaps.is_empty()
    and result.tree.nodes == [:answer(none)]
    and result.tree.domains.is_empty()

  var builder = Builder.new([])
  root = builder.add(:answer(none))
  Solution {
    tree: builder.finish(root),
    unreachable: List.filled_by(row_count, row => row),
    gaps: [],
  }
}

// Whether the node answers as the rules do, for every point. On the way it may only test what the
// rules look at, and nothing twice.
pub spec fn decides(
  nodes: [Node],
  id: Int,
  rules: [Rule],
  domains: [Range],
  sets: [NumberSet],
) -> Bool {
  0 <= id < nodes.size and every point: List<Int> {
    if is_inside(point, domains) {
      answer_from(nodes, id, point) == first_match(rules, point, sets) and every position: Size {
        times_tested(nodes, id, point, position) <= Int(looks_at(rules, point, position, sets))
      }
    }
  }
}

// Whether some point selects this row, or for none, whether some point matches no rule.
pub spec fn is_selected(problem: Problem, row: Size?) -> Bool {
  any point: List<Int> {
    is_inside(point, problem.domains) and first_match(problem.rules, point, problem.sets) == row
  }
}

// Whether the region is a part of the problem's domains where these rules answer as all of them do.
pub spec fn stands_for(rules: [Rule], region: [Range], problem: Problem) -> Bool {
  region.size == problem.domains.size
    and (every position, range in region {
      problem.domains[position].low <= range.low and range.high <= problem.domains[position].high
    })
    and every point: List<Int> {
      if is_inside(point, region) {
        first_match(rules, point, problem.sets) == first_match(problem.rules, point, problem.sets)
      }
    }
}
