// The definitions and lemmas that only the proofs in solve.stet use.

part of solve

// Whether the branch's node answers as the rules do, for the points that take that branch.
spec fn serves(
  nodes: [Node],
  branch: Branch,
  position: Int,
  rules: [Rule],
  domains: [Range],
  sets: [NumberSet],
) -> Bool {
  branch.next < nodes.size and every point: List<Int> {
    if is_inside(point, domains) and is_in(point, position, branch.range) {
      answer_from(nodes, branch.next, point) == first_match(rules, point, sets)
        and every other: Size {
          times_tested(nodes, branch.next, point, other)
            <= Int(other != position and looks_at(rules, point, other, sets))
        }
    }
  }
}

spec fn starts_with(rules: [Rule], position: Int) -> Bool {
  rules.size > 0 and rules[0].conditions.size > 0 and rules[0].conditions[0].position == position
}

// Whether the rules only mention positions that can still have all their numbers.
spec fn is_untested(rules: [Rule], region: [Range], domains: [Range]) -> Bool {
  region.size == domains.size and every condition: Condition {
    if has_condition(rules, condition) {
      condition.position < region.size and region[condition.position] == domains[condition.position]
    }
  }
}

// Adding nodes doesn't change the answers of those that were there.
proof fn still_serves(
  nodes: [Node],
  more: [Node],
  branch: Branch,
  position: Int,
  rules: [Rule],
  domains: [Range],
  sets: [NumberSet],
) {
  require nodes.is_prefix_of(more) and serves(nodes, branch, position, rules, domains, sets)
  claim serves(more, branch, position, rules, domains, sets)
}

proof fn still_decides(
  nodes: [Node],
  more: [Node],
  id: Int,
  rules: [Rule],
  domains: [Range],
  sets: [NumberSet],
) {
  require nodes.is_prefix_of(more) and decides(nodes, id, rules, domains, sets)
  claim decides(more, id, rules, domains, sets)
}

// A piece's rules don't mention the position, so the node that decides them doesn't test it again.
proof fn piece_serves(
  nodes: [Node],
  branch: Branch,
  piece: Piece,
  position: Size,
  rules: [Rule],
  domains: [Range],
  sets: [NumberSet],
) {
  require position < domains.size and is_piece_of(piece, rules, position, domains[position], sets)
  require branch.range == piece.range and decides(nodes, branch.next, piece.rules, domains, sets)
  claim serves(nodes, branch, position, rules, domains, sets)

  prove every point: List<Int> { not looks_at(piece.rules, point, position, sets) }
}

// A test is right if each of its branches is.
proof fn test_decides(
  nodes: [Node],
  more: [Node],
  id: Int,
  position: Size,
  branches: List<Branch>,
  rules: [Rule],
  domains: [Range],
  sets: [NumberSet],
) {
  require nodes.is_prefix_of(more) and is_well_formed(more, domains)
  require 0 <= id < more.size and more[id] == :test(position, branches)
  require every branch in branches { serves(nodes, branch, position, rules, domains, sets) }
  require starts_with(rules, position)
  claim decides(more, id, rules, domains, sets)

  prove every point: List<Int> {
    if is_inside(point, domains) {
      answer_from(more, id, point) == first_match(rules, point, sets) and every other: Size {
        times_tested(more, id, point, other) <= Int(looks_at(rules, point, other, sets))
      }
    }
  } by {
    finds_a_branch(branches, domains[position], point[position])
  }
}

// A leaf needs a point that ends there, and the leaf for no row needs a reported gap too.
spec fn is_justified(node: Node, problem: Problem, gaps: [Gap]) -> Bool {
  if node is :answer(row) {
    is_selected(problem, row) and (row is not none or gaps.size > 0)
  } else {
    true
  }
}

// No range is empty, so a region has at least its lowest corner.
proof fn leaf_has_a_point(rules: [Rule], region: List<Range>, problem: Problem) {
  require stands_for(rules, region, problem)
  claim if rules.is_empty() { is_selected(problem, none) }
  claim if rules.size > 0 and rules[0].conditions.is_empty() { is_selected(problem, rules[0].row) }

  spec corner = region.map(range => range.low)
  prove is_inside(corner, region) and is_inside(corner, problem.domains)
  prove first_match(rules, corner, problem.sets) == first_match(problem.rules, corner, problem.sets)
}

// A piece's rules stand for the whole table, once the region is narrowed to that piece.
proof fn piece_stands_for(
  piece: Piece,
  rules: [Rule],
  position: Size,
  region: [Range],
  problem: Problem,
) {
  require position < region.size
    and is_piece_of(piece, rules, position, region[position], problem.sets)
  require stands_for(rules, region, problem)
  claim stands_for(piece.rules, region.with_item_at(position, piece.range), problem)
}
