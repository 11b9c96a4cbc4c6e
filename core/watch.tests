import ./samples { Digit, Sample, all_points, all_sets, rule, rules_of, try_in_order }

fn taken(rules: [Rule], watched: [List<Size>], watches: [Watch]) -> List<List<Int>> {
  var budget = Budget.new(1_000_000)
  domains = List.filled(3, Range { low: 0, high: 3 })
  problem = Problem { row_count: rules.size, rules, domains, sets: all_sets() }
  tree = tree_for(problem, edit budget)
  taken_ranges(problem, tree, watched, watches, edit budget).map(set => {
    set.ranges.flat_map(range => List.filled_by(range.high - range.low + 1, n => range.low + n))
  })
}

test "a range is taken just if it comes first for a point that selects a watched rule" (
  samples: List<Sample>,
  ends: List<(Digit, Digit)>,
) {
  // Each rule watches every position, and shares those watches with the rule that's 3 later.
  rules = rules_of(samples)
  ranges = ends.map(((a, b)) => Range { low: min(a, b), high: max(a, b) })
  watches = List.filled_by(9, id => Watch { position: id % 3, ranges })
  watched = List.filled_by(rules.size, at => List.filled_by(3, n => Size(at % 3 * 3 + n)))

  var wanted = List.filled(9, Set<Int>())
  for point in all_points() {
    at = try_in_order(rules, point) else continue
    for id in watched[at] {
      wanted[id].add(ranges.find_where(range => range.has(point[id % 3])) else continue)
    }
  }

  rules_per_row = each(1, 2)
  in_rows = rules.map(it => Rule { ..it, row: it.row / rules_per_row })
  expect taken(in_rows, watched, watches) == wanted.map(set => set.keys().sorted())
}

test "a position that's only tested on some ways to a rule can have any number" {
  digits = List.filled_by(4, n => Range { low: n, high: n })
  watches = [Watch { position: 1, ranges: digits }]
  expect taken([rule(0, [(0, 0, 2), (1, 0, 1)]), rule(1, [])], [[], [0]], watches) == [[0, 1, 2, 3]]
  expect taken([rule(0, [(0, 0, 3), (1, 0, 1)]), rule(1, [])], [[], [0]], watches) == [[2, 3]]
}
