import ./samples { Sample, all_points, all_sets, rule, rules_of, try_in_order }

fn pieces_of(rules: [Rule], low: Int, high: Int) -> List<Piece> {
  var budget = Budget.new(1_000_000)
  split(rules, 0, Range { low, high }, all_sets(), edit budget)
}

test "the pieces cover the range in order, and answer as the rules do" (samples: List<Sample>) {
  rules = rules_of(samples)
  var next = 0
  for piece in pieces_of(rules, 0, 3) {
    expect piece.range.low == next
    next = piece.range.high + 1
    expect piece.rules.all(rule => rule.conditions.all(it => it.position != 0))
    for point in all_points().filter(point => piece.range.has(point[0])) {
      expect try_in_order(piece.rules, point) == try_in_order(rules, point)
    }
  }

  expect next == 4
}

test "a rule behind one that's sure to match cuts nothing" {
  pieces = pieces_of([rule(0, [(0, 0, 9)]), rule(1, [(0, 4, 5)])], 0, 9)
  expect pieces == [Piece { range: Range { low: 0, high: 9 }, rules: [rule(0, [])] }]
}

test "the ends of Int are numbers like any other" {
  least = Int.min_value()
  most = Int.max_value()
  pieces = pieces_of([rule(0, [(0, least, least)]), rule(1, [(0, most, most)])], least, most)
  expect pieces.map(piece => (piece.range.low, piece.range.high))
    == [(least, least), (least + 1, most - 1), (most, most)]
}

test "ten thousand different numbers don't take a pass each" {
  rules = List.filled_by(10_000, row => rule(row, [(0, row, row)]))
  expect pieces_of(rules, 0, 9_999).size == 10_000
}

test "a set of ten thousand numbers doesn't take a pass for each" {
  var budget = Budget.new(1_000_000)
  evens = NumberSet.of(List.filled_by(10_000, n => Range { low: 2 * n, high: 2 * n }))
  conditions = Frozen.of<List<Condition>>([Condition { position: 0, allowed: :set(0) }])
  pieces =
    split([Rule { row: 0, conditions }], 0, Range { low: 0, high: 19_999 }, [evens], edit budget)
  expect pieces.map(piece => piece.rules.size) == List.filled_by(20_000, n => 1 - n % 2)
}

test "splitting stops when the budget runs out" {
  var budget = Budget.new(5)
  expect split(
    [rule(0, [(0, 4, 5)])],
    0,
    Range { low: 0, high: 9 },
    [],
    edit budget,
  ) fails TooMuchWork { max_steps: 5 }
}
