// The definitions and lemmas that only the proofs in seen.stet use.

part of seen

// Whether the watch sees every number, as far as the tests from this node down are concerned.
spec fn Survey.is_free(self, node: Int, id: Size) -> Bool {
  position = @positions.get(id) else return false
  domain = @tree.domains.get(position) else return false
  every number: Int {
    if domain.low <= number <= domain.high { @sees(node, id, number) }
  }
}

// Whether these watches are free at the node, and the others have been shown all that they see from
// it.
spec fn Survey.is_done(self, node: Int, open: [Size], seen: [List<Range>]) -> Bool {
  (every id in open { @is_free(node, id) }) and every id, ranges in seen {
    every number: Int {
      if @sees(node, Size(id), number) { open.has(Size(id)) or is_among(number, ranges) }
    }
  }
}

spec fn Survey.is_right(self, open: Open, seen: [List<Range>]) -> Bool {
  (every node, visited in open {
    if visited is some(ids) { @is_done(node, ids, seen) }
  })
    and every id, ranges in seen {
      every number: Int {
        if is_among(number, ranges) { @sees(@tree.root, Size(id), number) }
      }
    }
}

// Whether what a watch sees at a test below this node, it also sees from the root.
spec fn Survey.is_reached(self, node: Int) -> Bool {
  @tests_once(node) and every point: List<Int> {
    every id, position in @positions {
      if @leads_to_watch(node, point, Size(id))
          and times_tested(@tree.nodes, node, point, position) > 0
          and point.get(position) is some(number) {
        @sees(@tree.root, Size(id), number)
      }
    }
  }
}

// Whether the watch is open below a branch that has this number.
spec fn is_below(branches: [Branch], open: Open, id: Size, number: Int) -> Bool {
  any branch in branches {
    branch.range.low <= number <= branch.range.high and is_open(open, branch.next, id)
  }
}

spec fn is_open(open: Open, node: Size, id: Size) -> Bool {
  open.get(node) is some(some(ids)) and ids.has(id)
}

// Whether `above` and `more` are what these branches of a test leave open, and add to `few`.
spec fn Survey.passes_up(
  self,
  position: Size,
  branches: [Branch],
  open: Open,
  above: [Size],
  few: [List<Range>],
  more: [List<Range>],
) -> Bool {
  few.size == @positions.size
    and more.size == few.size
    and (every id: Size {
      above.has(id)
        == (@positions.get(id) != position
          and any branch in branches { is_open(open, branch.next, id) })
    })
    and every id, ranges in more {
      every number: Int {
        is_among(number, ranges)
          == (is_among(number, few[id])
            or (@positions[id] == position and is_below(branches, open, Size(id), number)))
      }
    }
}

// A point can be moved onto any number of a branch, and then goes on as it would from that branch's
// node.
proof fn steer(
  survey: Survey,
  node: Size,
  position: Size,
  branches: List<Branch>,
  branch: Branch,
  point: List<Int>,
  number: Int,
) {
  spec nodes = survey.tree.nodes

  require nodes.get(node) == :test(position, branches)
    and branches.has(branch)
    and survey.tests_once(node)
  require is_inside(point, survey.tree.domains) and branch.range.low <= number <= branch.range.high

  spec moved = point.with_item_at(position, number)
  claim position < point.size and is_inside(moved, survey.tree.domains)
  claim answer_from(nodes, node, moved) == answer_from(nodes, branch.next, point)
  claim every other: Size {
    times_tested(nodes, node, moved, other)
      == Int(other == position) + times_tested(nodes, branch.next, point, other)
  }

  stays_in_domain(branches, survey.tree.domains[position])
  has_one_branch(branches, survey.tree.domains[position], number)
  prove is_inside(moved, survey.tree.domains)
  ignores_untested(nodes, survey.tree.domains, branch.next, moved, position, point[position])
}

proof fn branch_is_reached(
  survey: Survey,
  node: Size,
  position: Size,
  branches: List<Branch>,
  branch: Branch,
) {
  spec nodes = survey.tree.nodes

  require nodes.get(node) == :test(position, branches)
    and branches.has(branch)
    and survey.is_reached(node)

  claim survey.is_reached(branch.next)

  prove every point: List<Int> {
    if is_inside(point, survey.tree.domains) {
      every other: Size {
        times_tested(nodes, branch.next, point, other) <= Int(other != position)
      }
    }
  } by {
    steer(survey, node, position, branches, branch, point, branch.range.low)
  }

  prove every point: List<Int> {
    every id, other in survey.positions {
      if survey.leads_to_watch(branch.next, point, Size(id))
          and times_tested(nodes, branch.next, point, other) > 0
          and point.get(other) is some(number) {
        survey.sees(survey.tree.root, Size(id), number)
      }
    }
  } by {
    steer(survey, node, position, branches, branch, point, branch.range.low)
  }
}

proof fn leaf_is_done(
  survey: Survey,
  node: Size,
  answer: Size?,
  open: List<Size>,
  seen: [List<Range>],
) {
  require survey.is_valid()
    and survey.tree.nodes.get(node) == :answer(answer)
    and seen.size == survey.positions.size
  require if answer is some(at) { survey.watched.get(at) == open } else { open.size == 0 }
  claim survey.is_done(node, open, seen)

  spec corner = survey.tree.domains.map(range => range.low)
  prove every id in open {
    every number: Int {
      if survey.tree.domains[survey.positions[id]].low
          <= number
          <= survey.tree.domains[survey.positions[id]].high {
        survey.sees(node, id, number)
      }
    }
  } by {
    prove survey.leads_to_watch(node, corner.with_item_at(survey.positions[id], number), id)
  }
}

// What a watch sees from a branch's node, it sees from the test above, if the branch allows it.
proof fn seen_above(
  survey: Survey,
  node: Size,
  position: Size,
  branches: List<Branch>,
  branch: Branch,
  id: Size,
  number: Int,
) {
  require survey.tree.nodes.get(node) == :test(position, branches)
    and branches.has(branch)
    and survey.is_reached(node)
  require id < survey.positions.size and survey.sees(branch.next, id, number)
  require survey.positions[id] != position or branch.range.low <= number <= branch.range.high
  claim survey.sees(node, id, number)
  claim if survey.positions[id] == position { survey.sees(survey.tree.root, id, number) }

  spec target = if survey.positions[id] == position { number } else { branch.range.low }
  prove every point: List<Int> {
    if survey.leads_to_watch(branch.next, point, id) and point.get(survey.positions[id]) == number {
      survey.sees(node, id, number)
        and (survey.positions[id] != position or survey.sees(survey.tree.root, id, number))
    }
  } by {
    steer(survey, node, position, branches, branch, point, target)
  }
}

// What it sees from a test, it sees from one of the branches.
proof fn seen_below(
  survey: Survey,
  node: Size,
  position: Size,
  branches: List<Branch>,
  id: Size,
  number: Int,
) {
  require survey.tree.nodes.get(node) == :test(position, branches)
    and id < survey.positions.size
    and survey.sees(node, id, number)
  claim any branch in branches {
    survey.sees(branch.next, id, number)
      and (survey.positions[id] != position or branch.range.low <= number <= branch.range.high)
  }
}

proof fn test_is_done(
  survey: Survey,
  node: Size,
  position: Size,
  branches: List<Branch>,
  open: Open,
  above: List<Size>,
  few: [List<Range>],
  more: [List<Range>],
) {
  require survey.is_valid() and survey.has_room(open, few) and survey.is_right(open, few)
  require survey.tree.nodes.get(node) == :test(position, branches) and survey.is_reached(node)
  require every branch in branches { open.get(branch.next) is some(some(_)) }
  require survey.passes_up(position, branches, open, above, few, more)
  claim survey.is_done(node, above, more) and survey.is_right(open, more)

  stays_in_domain(branches, survey.tree.domains[position])
  prove every branch in branches {
    every id: Size {
      every number: Int {
        if is_open(open, branch.next, id)
            and survey.sees(branch.next, id, number)
            and (survey.positions[id] != position
              or branch.range.low <= number <= branch.range.high) {
          survey.sees(node, id, number)
            and (survey.positions[id] != position or survey.sees(survey.tree.root, id, number))
        }
      }
    }
  } by {
    seen_above(survey, node, position, branches, branch, id, number)
  }

  prove every branch in branches {
    every id: Size {
      if is_open(open, branch.next, id) { survey.is_free(branch.next, id) }
    }
  }

  prove every id in above { survey.is_free(node, id) }
  prove every id, ranges in more {
    every number: Int {
      if survey.sees(node, Size(id), number) { above.has(Size(id)) or is_among(number, ranges) }
    }
  } by {
    seen_below(survey, node, position, branches, Size(id), number)
  }
}
