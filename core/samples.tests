// Small tables for the tests of this folder, and a plain way to answer them.

import ./numbers { NumberSet }
import ./rules { Condition, Range, Rule }

pub type Digit = Int where 0 <= it <= 3
type Column = Int where 0 <= it <= 2

// A rule's conditions, each as a position and its numbers. Those are the two ends of a range, or
// one of `all_sets`.
pub type Sample = List<(Column, Numbers)> where it.size <= 4
pub type Numbers = ends(Digit, Digit) | set(SetId)
type SetId = Int where 0 <= it <= 15

// Every set of digits. A set has the digits whose bits are in its index.
pub fn all_sets() -> List<NumberSet> {
  List.filled_by(16, id => {
    NumberSet.of(
      [0, 1, 2, 3].filter(digit => has_digit(id, digit)).map(digit => between(digit, digit))
    )
  })
}

fn has_digit(set: Int, digit: Int) -> Bool { ((set >> digit) & 1) == 1 }
pub fn between(a: Int, b: Int) -> Range { Range { low: min(a, b), high: max(a, b) } }

pub fn rule(row: Size, conditions: [(Size, Int, Int)]) -> Rule {
  Rule {
    row,
    conditions: Frozen.of(conditions.map(((position, a, b)) => {
      Condition { position, allowed: :range(between(a, b)) }
    })),
  }
}

pub fn rules_of(samples: [Sample]) -> List<Rule> {
  List.filled_by(samples.size, row => {
    conditions = samples[row].map(((position, numbers)) => match numbers {
      :ends(a, b) => Condition { position, allowed: :range(between(a, b)) }
      :set(id) => Condition { position, allowed: :set(id) }
    })

    Rule { row, conditions: Frozen.of(conditions) }
  })
}

pub fn all_points() -> List<List<Int>> { List.filled_by(64, n => [n % 4, n / 4 % 4, n / 16]) }

pub fn try_in_order(rules: [Rule], point: [Int]) -> Size? {
  rules.first_where(rule => {
    rule.conditions.all(it => match it.allowed {
      :range(range) => range.low <= point[it.position] <= range.high
      :set(id) => has_digit(id, point[it.position])
      :nothing => false
    })
  })?.row
}
