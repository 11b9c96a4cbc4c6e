// The definitions and lemmas that only the proofs in watch.stet use.

part of watch

spec fn is_seen(
  problem: Problem,
  watched: [List<Size>],
  id: Size,
  position: Size,
  number: Int,
) -> Bool {
  any point: List<Int> {
    is_inside(point, problem.domains)
      and is_watched(problem.rules, watched, Probe { point, sets: problem.sets }, id)
      and point.get(position) == number
  }
}

// Whether this range is the first to have one of the numbers that are within `bounds`.
spec fn comes_first(ranges: [Range], index: Int, numbers: NumberSet, bounds: Range) -> Bool {
  any number: Int {
    bounds.low <= number <= bounds.high
      and numbers.has(number)
      and first_range(ranges, number) == index
  }
}

// A tree for the numbered rules leads each point to the watches of its first rule.
proof fn sees_the_rules(survey: Survey, numbered: Problem, problem: Problem) {
  require numbered.is_valid()
    and is_tree_of(survey.tree, numbered)
    and numbered.domains == problem.domains
    and numbered.sets == problem.sets
  require numbered.rules.size == problem.rules.size and every at, rule in numbered.rules {
    rule.row == at and rule.conditions == problem.rules[at].conditions
  }

  claim survey.tests_once(survey.tree.root)
  claim every id, position in survey.positions {
    every number: Int {
      survey.sees(survey.tree.root, Size(id), number)
        == is_seen(problem, survey.watched, Size(id), position, number)
    }
  }

  leads_change_no_answer(numbered.leads, numbered.rules, numbered.sets)
  prove every point: List<Int> {
    if is_inside(point, problem.domains) {
      answer_from(survey.tree.nodes, survey.tree.root, point)
        == first_index(problem.rules, point, problem.sets)
    }
  } by {
    first_match_is_found(numbered.rules, point, problem.sets)
  }
}

// The same range comes first for all of a piece's numbers.
proof fn piece_has_one_first(
  piece: Piece,
  rules: [Rule],
  ranges: [Range],
  numbers: NumberSet,
  domain: Range,
) {
  require is_piece_of(piece, rules, 0, domain, []) and rules.size == ranges.size
  require every at, rule in rules {
    rule.row == at
      and rule.conditions.size == 1
      and rule.conditions[0] == Condition { position: 0, allowed: :range(ranges[at]) }
  }

  claim every index: Int {
    comes_first(ranges, index, numbers, piece.range)
      == (piece.rules.first()?.row == index and numbers.meets(piece.range))
  }

  if piece.rules.size > 0 and piece.rules[0].conditions.size > 0 {
    prove has_condition(piece.rules, piece.rules[0].conditions[0])
  }

  prove every number: Int {
    if piece.range.low <= number <= piece.range.high {
      first_range(ranges, number) == piece.rules.first()?.row
    }
  } by {
    first_match_is_found(rules, [number], [])
  }

  prove every it in numbers.ranges {
    if it.low <= piece.range.high and piece.range.low <= it.high {
      numbers.has(max(it.low, piece.range.low))
    }
  }
}

proof fn comes_first_in_a_piece(
  pieces: [Piece],
  ranges: [Range],
  index: Int,
  numbers: NumberSet,
  domain: Range,
) {
  require tiles(pieces.map(piece => piece.range), domain)
  require every piece in pieces {
    domain.low <= piece.range.low and piece.range.high <= domain.high
  }

  claim comes_first(ranges, index, numbers, domain)
    == any piece in pieces { comes_first(ranges, index, numbers, piece.range) }

  prove every number: Int {
    if domain.low <= number <= domain.high {
      any piece in pieces { piece.range.low <= number <= piece.range.high }
    }
  } by {
    if pieces.find_where(piece => number <= piece.range.high) is some(at) {
      prove pieces[at].range.low <= number
    }
  }
}
