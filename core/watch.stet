// Finds which of a list of ranges come first for some point that selects a rule.

import ./budget { Budget, TooMuchWork }
import ./numbers { NumberSet }
import ./rules { Condition, Range, Rule }
import ./seen { Survey }
import ./solve { Problem, TooManyTests, solve }
import ./split { split }
import ./tree { Tree }

// Some rules have this watch. A point that selects one of them *takes* the first of the ranges that
// has its number at this position.
pub data Watch { position: Size, ranges: List<Range> }

// For each watch, returns the indexes of the ranges that some point takes. `tree` decides the
// problem, and `watched` has the watches of each of its rules.
pub fn taken_ranges(
  problem: Problem,
  tree: Tree,
  watched: [List<Size>],
  watches: [Watch],
  edit budget: Budget,
) -> List<NumberSet> fails TooMuchWork | TooManyTests | TooDeep {
  positions = watches.map(watch => watch.position)

  // If a row has several rules, its tree doesn't tell them apart, so they need one of their own.
  rules = List.filled_by(problem.rules.size, at => Rule { ..problem.rules[at], row: at })
  seen = if rules == problem.rules {
    Survey { tree, positions, watched }.seen(edit budget)
  } else {
    by_rule = solve(Problem { ..problem, row_count: rules.size, rules }, 1, edit budget)
    Survey { tree: by_rule.tree, positions, watched }.seen(edit budget)
  }

  var taken = List<NumberSet>()
  for at, ranges in take seen {
    watch = watches[at]
    domain = problem.domains[watch.position]
    taken.push(firsts(watch.ranges, NumberSet.of(ranges), domain, edit budget))
  }

  taken
}

// Returns the index of each range that's the first to have one of these numbers. The ranges are
// like a table with one column, so `split` can say which comes first where.
fn firsts(ranges: [Range], numbers: NumberSet, domain: Range, edit budget: Budget) -> NumberSet
    fails TooMuchWork | TooDeep {
  rules = List.filled_by(ranges.size, row => {
    conditions: List<Condition> = [Condition { position: 0, allowed: :range(ranges[row]) }]
    Rule { row, conditions: Frozen.of(conditions) }
  })

  var found = List<Range>()
  for piece in split(rules, 0, domain, [], edit budget) {
    if piece.rules.first() is some(rule) and numbers.overlaps(piece.range) {
      found.push(Range { low: rule.row, high: rule.row })
    }
  }

  NumberSet.of(found)
}
