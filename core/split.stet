// Splits the numbers at one position into pieces that the rules treat alike.

import ./budget { Budget, TooMuchWork }
import ./numbers { NumberSet }
import ./rules {
  Condition, Range, Rule, agree, has_condition, have_their_sets, narrow, stays_undecided, tiles,
}

// A range of numbers, and the rules that are left there. None of them mentions the position.
pub data Piece { range: Range, rules: List<Rule> }

// Returns pieces that cover `range`, in order.
//
// It halves the range at the rules' middle boundary, and narrows the rules to each half. So n rules
// for n different numbers take about n log n steps, where a pass for each piece would take n * n.
pub fn split(
  rules: [Rule],
  position: Size,
  range: Range,
  sets: [NumberSet],
  edit budget: Budget,
) -> List<Piece> fails TooMuchWork | TooDeep {
  // Each half has at most half of the cuts, so no list is long enough to reach this.
  max_depth 64
  proved require have_their_sets(rules, sets)
  claim terminates
  claim if succeeds { tiles(result.map(piece => piece.range), range) }
  claim if succeeds {
    every piece in result { is_piece_of(piece, rules, position, range, sets) }
  }

  budget.spend(1)
  for rule in rules { budget.spend(1 + rule.conditions.size) }
  left = narrow(rules, position, range, sets)
  var cuts = cuts_inside(left, position, range, sets, edit budget)
  if cuts.is_empty() { return [Piece { range, rules: left }] }

  cuts.sort()
  cut = cuts[cuts.size / 2]
  below = split(left, position, Range { low: range.low, high: cut - 1 }, sets, edit budget)
  above = split(left, position, Range { low: cut, high: range.high }, sets, edit budget)
  below + above
}

// Returns each number in `range` that a condition treats differently from the one before it.
fn cuts_inside(
  rules: [Rule],
  position: Size,
  range: Range,
  sets: [NumberSet],
  edit budget: Budget,
) -> List<Int> fails TooMuchWork {
  proved require have_their_sets(rules, sets)
  claim if succeeds {
    every cut in result { range.low < cut <= range.high }
  }

  claim if succeeds and result.is_empty() {
    every rule in rules {
      every condition in rule.conditions {
        condition.position != position or not stays_undecided(condition, position, range, sets)
      }
    }
  }

  var cuts = List<Int>()
  for rule in rules {
    for condition in rule.conditions {
      if condition.position != position { continue }
      match condition.allowed {
        :range(allowed) => add_cuts(edit cuts, allowed, range)
        :set(id) => {
          touching = sets[id].touching(range)
          budget.spend(2 * touching.size)
          for allowed in touching { add_cuts(edit cuts, allowed, range) }
        }
        :nothing => {}
      }
    }
  }

  cuts
}

fn add_cuts(edit cuts: List<Int>, allowed: Range, range: Range) {
  if range.low < allowed.low <= range.high { cuts.push(allowed.low) }
  if range.low <= allowed.high < range.high { cuts.push(allowed.high + 1) }
}

pub spec fn is_piece_of(
  piece: Piece,
  rules: [Rule],
  position: Int,
  range: Range,
  sets: [NumberSet],
) -> Bool {
  range.covers(piece.range)
    and agree(piece.rules, rules, position, piece.range, sets)
    and every condition: Condition {
      if has_condition(piece.rules, condition) {
        has_condition(rules, condition) and condition.position != position
      }
    }
}
