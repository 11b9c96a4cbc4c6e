import ./rules { lead }
import ./samples { Sample, all_points, all_sets, rule, rules_of, try_in_order }
import ./tree { follow }

fn solved(rules: [Rule], positions: Size, high: Size, leads: [Rule] = []) -> Solution {
  var budget = Budget.new(1_000_000)
  domains = List.filled(positions, Range { low: 0, high })
  solve(Problem { row_count: rules.size, rules, domains, sets: all_sets(), leads }, 3, edit budget)
}

test "the tree selects the first rule that matches, and asks nothing twice" (
  samples: List<Sample>,
) {
  rules = rules_of(samples)
  tree = solved(rules, 3, 3).tree
  for point in all_points() {
    var asked = Set<Size>(), at = tree.root
    while tree.nodes[at] is :test(position, branches) {
      expect asked.add(position)
      at = follow(branches, point[position])
    }

    expect tree.nodes[at] == :answer(try_in_order(rules, point))
  }
}

test "a test that can't change the answer is left out" {
  rules = [rule(0, [(0, 0, 3), (1, 0, 1)]), rule(1, [(2, 2, 2), (1, 0, 0)])]
  expect solved(rules, 3, 3).tree.nodes.count(node => node is :test(_, _)) == 1
}

test "subtrees are shared, where a plain tree would have 2^40 leaves" {
  rules = List.filled_by(40, row => rule(row, [(2 * row, 1, 1), (2 * row + 1, 1, 1)]))
  expect solved(rules, 80, 1).tree.nodes.size == 80 + 41
}

test "the unreachable rows are those that no point selects" (samples: List<Sample>) {
  rules = rules_of(samples)
  selected = all_points().filter_map(point => try_in_order(rules, point))
  expect solved(rules, 3, 3).unreachable
    == rules.map(rule => rule.row).filter(row => not selected.has(row))
}

fn is_in_gap(point: [Int], gap: Gap) -> Bool {
  var budget = Budget.new(1_000)
  for at, number in point {
    if gap.pay_for_piece(at, edit budget) is some(left) and not left.has(number) { return false }
  }

  true
}

test "gaps hold only uncovered points, and there's one if any is" (samples: List<Sample>) {
  rules = rules_of(samples)
  gaps = solved(rules, 3, 3).gaps
  expect gaps.size <= 3
  expect gaps.is_empty() == all_points().all(point => try_in_order(rules, point) is not none)
  for point in all_points() {
    holding = gaps.count(gap => is_in_gap(point, gap))
    expect holding <= if try_in_order(rules, point) is none { 1 } else { 0 }
  }
}

// Returns the point's answer, and the positions that are tested on the way.
fn run(tree: Tree, point: [Int]) -> (Node, List<Size>) {
  var asked = List<Size>(), at = tree.root
  while tree.nodes[at] is :test(position, branches) {
    asked.push(position)
    at = follow(branches, point[position])
  }

  (tree.nodes[at], asked)
}

test "a lead's position is tested first or not at all, and no answer changes" (
  samples: List<Sample>,
) {
  first = Size(each(0..3))
  rules = rules_of(samples)
  (plain, led) = (solved(rules, 3, 3), solved(rules, 3, 3, [lead([], first)]))
  expect led.unreachable == plain.unreachable and led.gaps.is_empty() == plain.gaps.is_empty()
  for point in all_points() {
    (answer, asked) = run(led.tree, point)
    expect answer == :answer(try_in_order(rules, point))
    expect asked.is_empty() or not asked[1..].has(first)
  }
}

test "a lead only counts where its guards hold" {
  rules = [rule(0, [(0, 0, 0), (1, 0, 1), (2, 0, 0)])]
  tree = solved(rules, 3, 3, [lead(rule(0, [(1, 1, 1)]).conditions, 2)]).tree
  expect run(tree, [0, 1, 0]) == (:answer(0), [1, 2, 0])
  expect run(tree, [0, 0, 0]) == (:answer(0), [1, 0, 2])
}

test "a solution's gaps pay toward their examples, and a tree alone doesn't" {
  problem = Problem {
    row_count: 1,
    rules: [rule(0, [(0, 0, 0)])],
    domains: [Range { low: 0, high: 1 }],
  }

  var for_tree = Budget.new(10), too_small = Budget.new(19), enough = Budget.new(20)
  expect tree_for(problem, edit for_tree).nodes.size == 3
  expect solve(problem, 1, edit too_small) fails TooMuchWork { .. }
  expect solve(problem, 1, edit enough).gaps.size == 1
}
