import ./samples { Sample, all_points, rule, rules_of, try_in_order }

fn solved(rules: [Rule], positions: Size, high: Size) -> Solution {
  var budget = Budget.new(1_000_000)
  solve(rules, List.filled(positions, Range { low: 0, high }), edit budget)
}

test "the tree selects the first rule that matches, and asks nothing twice" (
  samples: List<Sample>,
) {
  rules = rules_of(samples)
  tree = solved(rules, 3, 3).tree
  for point in all_points() {
    var asked = Set<Size>()
    row = tree.run(position => {
      expect asked.add(position)
      point[position]
    })

    expect row == try_in_order(rules, point)
  }
}

test "a test that can't change the answer is left out" {
  rules = [rule(0, [(0, 0, 3), (1, 0, 1)]), rule(1, [(2, 2, 2), (1, 0, 0)])]
  expect solved(rules, 3, 3).tree.nodes.count(node => node is :test(_, _)) == 1
}

test "subtrees are shared, where a plain tree would have 2^40 leaves" {
  rules = List.filled_by(40, row => rule(row, [(2 * row, 1, 1), (2 * row + 1, 1, 1)]))
  expect solved(rules, 80, 1).tree.nodes.size == 80 + 41
}
