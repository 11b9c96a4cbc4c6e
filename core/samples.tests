// Small tables for the tests of this folder, and a plain way to answer them.

import ./rules { Condition, Range, Rule }

pub type Digit = Int where 0 <= it <= 3
type Column = Int where 0 <= it <= 2

// A rule's conditions, each as a position and the two ends of a range.
pub type Sample = List<(Column, Digit, Digit)> where it.size <= 4

pub fn rule(row: Size, conditions: [(Size, Int, Int)]) -> Rule {
  Rule {
    row,
    conditions: Frozen.of(conditions.map(((position, a, b)) => {
      Condition { position, range: Range { low: min(a, b), high: max(a, b) } }
    })),
  }
}

pub fn rules_of(samples: [Sample]) -> List<Rule> {
  List.filled_by(
    samples.size,
    row => rule(row, samples[row].map(((at, a, b)) => (Size(at), Int(a), Int(b)))),
  )
}

pub fn all_points() -> List<List<Int>> { List.filled_by(64, n => [n % 4, n / 4 % 4, n / 16]) }

pub fn try_in_order(rules: [Rule], point: [Int]) -> Size? {
  rules.first_where(rule => {
    rule.conditions.all(it => it.range.low <= point[it.position] <= it.range.high)
  })?.row
}
