// Finds which of a list of ranges come first for some point that selects a rule.

import ./budget { Budget, TooMuchWork }
import ./numbers { NumberSet }
import ./rules { Condition, Range, Rule, first_match, first_match_is_found }
import ./seen { Survey }
import ./solve { Problem, TooManyTests, decides, is_selected, solve }
import ./split { split }
import ./tree { Tree }

// Some rules have this watch. A point that selects one of them *takes* the first of the ranges that
// has its number at this position.
pub data Watch { position: Size, ranges: List<Range> }

pub spec fn are_watched(rules: [Rule], watched: [List<Size>], watch_count: Int) -> Bool {
  watched.size == rules.size and every ids in watched {
    every id in ids { id < watch_count }
  }
}

pub spec fn is_tree_of(tree: Tree, problem: Problem) -> Bool {
  tree.domains == problem.domains
    and decides(tree.nodes, tree.root, problem.rules, problem.domains, problem.sets)
    and every node in tree.nodes {
      if node is :answer(row) { is_selected(problem, row) }
    }
}

// For each watch, returns the indexes of the ranges that some point takes. `tree` decides the
// problem, and `watched` has the watches of each of its rules.
pub fn taken_ranges(
  problem: Problem,
  tree: Tree,
  watched: [List<Size>],
  watches: [Watch],
  edit budget: Budget,
) -> List<NumberSet> fails TooMuchWork | TooManyTests | TooDeep {
  proved require every rule in problem.rules {
    every condition in rule.conditions {
      condition.position < problem.domains.size and condition.allowed.is_defined(problem.sets)
    }
  }

  proved require is_tree_of(tree, problem) and are_watched(problem.rules, watched, watches.size)
  proved require every watch in watches { watch.position < problem.domains.size }
  claim if succeeds { result.size == watches.size }

  positions = watches.map(watch => watch.position)

  // If a row has several rules, its tree doesn't tell them apart, so they need one of their own.
  rules = List.filled_by(problem.rules.size, at => Rule { ..problem.rules[at], row: at })
  seen = if rules == problem.rules {
    proof answers_are_rules(tree, problem)
    Survey { tree, positions, watched }.seen(edit budget)
  } else {
    by_rule = Problem { ..problem, row_count: rules.size, rules }
    its_tree = solve(by_rule, 1, edit budget).tree
    proof answers_are_rules(its_tree, by_rule)
    Survey { tree: its_tree, positions, watched }.seen(edit budget)
  }

  var taken = List<NumberSet>()
  for at, ranges in take seen {
    watch = watches[at]
    domain = problem.domains[watch.position]
    taken.push(firsts(watch.ranges, NumberSet.of(ranges), domain, edit budget))
  }

  taken
}

// Returns the index of each range that's the first to have one of these numbers. The ranges are
// like a table with one column, so `split` can say which comes first where.
fn firsts(ranges: [Range], numbers: NumberSet, domain: Range, edit budget: Budget) -> NumberSet
    fails TooMuchWork | TooDeep {
  rules = List.filled_by(ranges.size, row => {
    conditions: List<Condition> = [Condition { position: 0, allowed: :range(ranges[row]) }]
    Rule { row, conditions: Frozen.of(conditions) }
  })

  var found = List<Range>()
  for piece in split(rules, 0, domain, [], edit budget) {
    if piece.rules.first() is some(rule) and numbers.overlaps(piece.range) {
      found.push(Range { low: rule.row, high: rule.row })
    }
  }

  NumberSet.of(found)
}

proof fn answers_are_rules(tree: Tree, problem: Problem) {
  require is_tree_of(tree, problem) and every at, rule in problem.rules { rule.row == at }
  claim every node in tree.nodes {
    if node is :answer(some(at)) { at < problem.rules.size }
  }

  prove every point: List<Int> {
    if first_match(problem.rules, point, problem.sets) is some(at) { at < problem.rules.size }
  } by {
    first_match_is_found(problem.rules, point, problem.sets)
  }
}
