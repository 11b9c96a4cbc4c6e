// Finds which of a list of ranges come first for some point that selects a rule.

part watch_proofs

import ./budget { Budget, TooMuchWork }
import ./numbers { NumberSet, is_among }
import ./rules {
  Condition, Range, Rule, first_index, first_match_is_found, has_condition, is_inside,
  leads_change_no_answer, tiles,
}
import ./seen { Survey }
import ./solve { Problem, TooManyTests, is_tree_of, tree_for }
import ./split { Piece, is_piece_of, split }
import ./tree { Tree, answer_from }
import ./ways { Probe }

// Some rules have this watch. A point that selects one of them *takes* the first of the ranges that
// has its number at this position.
pub data Watch { position: Size, ranges: List<Range> }

pub spec fn Watch.index_for(self, point: [Int]) -> Int? {
  first_range(@ranges, try point.get(@position))
}

pub spec fn first_range(ranges: [Range], number: Int) -> Int? {
  ranges.find_where(range => range.low <= number <= range.high)
}

// Whether the first rule that matches the point has this watch.
pub spec fn is_watched(rules: [Rule], watched: [List<Size>], probe: Probe, id: Size) -> Bool {
  first_index(rules, probe.point, probe.sets) is some(at)
    and watched.get(at) is some(ids)
    and ids.has(id)
}

pub spec fn is_taken(
  problem: Problem,
  watched: [List<Size>],
  id: Size,
  watch: Watch,
  index: Int,
) -> Bool {
  any point: List<Int> {
    is_inside(point, problem.domains)
      and is_watched(problem.rules, watched, Probe { point, sets: problem.sets }, id)
      and watch.index_for(point) == index
  }
}

pub spec fn are_watched(rules: [Rule], watched: [List<Size>], watch_count: Int) -> Bool {
  watched.size == rules.size and every ids in watched {
    every id in ids { id < watch_count }
  }
}

// For each watch, returns the indexes of the ranges that some point takes. `tree` decides the
// problem, and `watched` has the watches of each of its rules.
pub fn taken_ranges(
  problem: Problem,
  tree: Tree,
  watched: [List<Size>],
  watches: [Watch],
  edit budget: Budget,
) -> List<NumberSet> fails TooMuchWork | TooManyTests | TooDeep {
  proved require problem.is_valid() and is_tree_of(tree, problem)
  proved require are_watched(problem.rules, watched, watches.size)
  proved require every watch in watches { watch.position < problem.domains.size }
  claim if succeeds { result.size == watches.size }
  claim if succeeds {
    every id, taken in result {
      every index: Int {
        taken.has(index) == is_taken(problem, watched, Size(id), watches[id], index)
      }
    }
  }

  if watches.is_empty() { return [] }

  positions = watches.map(watch => watch.position)

  // The tree's answers are rows. Unless each row has just one rule, the rules need their own tree.
  rules = List.filled_by(problem.rules.size, at => Rule { ..problem.rules[at], row: at })
  seen = if rules == problem.rules {
    proof sees_the_rules(Survey { tree, positions, watched }, problem, problem)
    Survey { tree, positions, watched }.seen(edit budget)
  } else {
    by_rule = Problem { ..problem, row_count: rules.size, rules }
    its_tree = tree_for(by_rule, edit budget)
    proof sees_the_rules(Survey { tree: its_tree, positions, watched }, by_rule, problem)
    Survey { tree: its_tree, positions, watched }.seen(edit budget)
  }

  var taken = List<NumberSet>()
  for at, ranges in take seen {
    invariant taken.size == at and every id, set in taken {
      every index: Int {
        set.has(index) == is_taken(problem, watched, Size(id), watches[id], index)
      }
    }

    watch = watches[at]
    domain = problem.domains[watch.position]
    taken.push(ranges_taken_by(watch.ranges, NumberSet.of(ranges), domain, edit budget))
  }

  taken
}

// Returns the index of each range that's the first to have one of these numbers. The ranges are
// like a table with one column, so `split` can say which comes first where.
fn ranges_taken_by(
  ranges: [Range],
  numbers: NumberSet,
  domain: Range,
  edit budget: Budget,
) -> NumberSet fails TooMuchWork | TooDeep {
  claim if succeeds {
    every index: Int {
      result.has(index) == comes_first(ranges, index, numbers, domain)
    }
  }

  rules = List.filled_by(ranges.size, row => {
    conditions: List<Condition> = [Condition { position: 0, allowed: :range(ranges[row]) }]
    Rule { row, conditions: Frozen.of(conditions) }
  })

  var found = List<Range>()
  pieces = split(rules, 0, domain, [], edit budget)
  for at, piece in pieces {
    invariant every index: Int {
      is_among(index, found)
        == any done in pieces[..at] { comes_first(ranges, index, numbers, done.range) }
    }

    proof piece_has_one_first(piece, rules, ranges, numbers, domain)
    if piece.rules.first() is some(rule) and numbers.overlaps(piece.range) {
      found.push(Range { low: rule.row, high: rule.row })
    }
  }

  prove every index: Int {
    is_among(index, found) == comes_first(ranges, index, numbers, domain)
  } by {
    comes_first_in_a_piece(pieces, ranges, index, numbers, domain)
  }

  NumberSet.of(found)
}
