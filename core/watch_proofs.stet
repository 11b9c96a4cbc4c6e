// The definitions and lemmas that only the proofs in watch.stet use.

part of watch

spec fn is_seen(
  problem: Problem,
  watched: [List<Size>],
  id: Size,
  position: Size,
  number: Int,
) -> Bool {
  any point: List<Int> {
    is_inside(point, problem.domains)
      and is_watched(problem.rules, watched, Probe { point, sets: problem.sets }, id)
      and point.get(position) == number
  }
}

// Whether this range is the first to have one of the numbers that are within `bounds`.
spec fn comes_first(ranges: [Range], index: Int, numbers: NumberSet, bounds: Range) -> Bool {
  any number: Int {
    bounds.low <= number <= bounds.high
      and numbers.has(number)
      and first_range(ranges, number) == index
  }
}

proof fn answers_are_rules(tree: Tree, problem: Problem) {
  require is_tree_of(tree, problem) and every at, rule in problem.rules { rule.row == at }
  claim every node in tree.nodes {
    if node is :answer(some(at)) { at < problem.rules.size }
  }

  prove every point: List<Int> {
    if first_match(problem.rules, point, problem.sets) is some(at) { at < problem.rules.size }
  } by {
    first_match_is_found(problem.rules, point, problem.sets)
  }
}

// A tree for the numbered rules leads each point to the watches of its first rule.
proof fn sees_the_rules(survey: Survey, numbered: Problem, problem: Problem) {
  require is_tree_of(survey.tree, numbered)
    and numbered.domains == problem.domains
    and numbered.sets == problem.sets
  require numbered.rules.size == problem.rules.size and every at, rule in numbered.rules {
    rule.row == at and rule.conditions == problem.rules[at].conditions
  }

  claim survey.tests_once(survey.tree.root)
  claim every id, position in survey.positions {
    every number: Int {
      survey.sees(survey.tree.root, Size(id), number)
        == is_seen(problem, survey.watched, Size(id), position, number)
    }
  }

  prove every point: List<Int> {
    if is_inside(point, problem.domains) {
      answer_from(survey.tree.nodes, survey.tree.root, point)
        == first_index(problem.rules, point, problem.sets)
    }
  } by {
    first_match_is_found(numbered.rules, point, problem.sets)
    prove every at, rule in numbered.rules {
      matches(rule, point, problem.sets) == matches(problem.rules[at], point, problem.sets)
    }
  }
}

proof fn first_is_taken(
  problem: Problem,
  watched: [List<Size>],
  id: Size,
  watch: Watch,
  numbers: NumberSet,
  index: Int,
) {
  require watch.position < problem.domains.size
  require every number: Int {
    numbers.has(number) == is_seen(problem, watched, id, watch.position, number)
  }

  claim comes_first(watch.ranges, index, numbers, problem.domains[watch.position])
    == is_taken(problem, watched, id, watch, index)

  prove every point: List<Int> {
    if is_inside(point, problem.domains)
        and is_watched(problem.rules, watched, Probe { point, sets: problem.sets }, id) {
      numbers.has(point[watch.position])
    }
  }
}

// The same range comes first for all of a piece's numbers.
proof fn piece_has_one_first(
  piece: Piece,
  rules: [Rule],
  ranges: [Range],
  numbers: NumberSet,
  domain: Range,
) {
  require is_piece_of(piece, rules, 0, domain, []) and rules.size == ranges.size
  require every at, rule in rules {
    rule.row == at
      and rule.conditions.size == 1
      and rule.conditions[0] == Condition { position: 0, allowed: :range(ranges[at]) }
  }

  claim every index: Int {
    comes_first(ranges, index, numbers, piece.range)
      == (piece.rules.first()?.row == index and numbers.meets(piece.range))
  }

  if piece.rules.size > 0 and piece.rules[0].conditions.size > 0 {
    prove has_condition(piece.rules, piece.rules[0].conditions[0])
  }

  prove every number: Int {
    if piece.range.low <= number <= piece.range.high {
      first_range(ranges, number) == piece.rules.first()?.row
    }
  } by {
    prove first_match(piece.rules, [number], []) == first_match(rules, [number], [])
    first_match_is_found(rules, [number], [])
    prove every at, rule in rules {
      matches(rule, [number], []) == (ranges[at].low <= number <= ranges[at].high)
    }
  }

  prove every it in numbers.ranges {
    if it.low <= piece.range.high and piece.range.low <= it.high {
      numbers.has(max(it.low, piece.range.low))
    }
  }
}

proof fn comes_first_in_a_piece(
  pieces: [Piece],
  ranges: [Range],
  index: Int,
  numbers: NumberSet,
  domain: Range,
) {
  require tiles(pieces.map(piece => piece.range), domain)
  require every piece in pieces {
    domain.low <= piece.range.low and piece.range.high <= domain.high
  }

  claim comes_first(ranges, index, numbers, domain)
    == any piece in pieces { comes_first(ranges, index, numbers, piece.range) }

  prove every number: Int {
    if domain.low <= number <= domain.high {
      any piece in pieces { piece.range.low <= number <= piece.range.high }
    }
  } by {
    if pieces.find_where(piece => number <= piece.range.high) is some(at) {
      prove pieces[at].range.low <= number
    }
  }
}
