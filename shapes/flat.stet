// A *flat* choice has only numbers, ranges, wildcards, cases without fields and other flat choices.
// It looks at a single number, so one condition can stand for it.

import ../core/budget { Budget, TooMuchWork }
import ../core/rules { Range }
import ./pattern { Pattern, max_nesting }
import ./schema { Kind }

pub const every_number = Range { low: Int.min_value(), high: Int.max_value() }

pub fn is_flat(pattern: Pattern, edit budget: Budget) -> Bool fails TooMuchWork | TooDeep {
  max_depth max_nesting

  budget.spend(1)
  match pattern {
    :wildcard | :number(_) | :range(_, _) => true
    :case(_, fields) => fields.is_empty()
    :tuple(_) => false
    :choice(alternatives) => {
      for alternative in alternatives {
        if not is_flat(alternative, edit budget) { return false }
      }

      true
    }
  }
}

// Returns the numbers of a flat choice's alternative, which mustn't be a choice itself.
pub fn range_of(kind: Kind, pattern: Pattern) -> Range {
  match (kind, pattern) {
    (_, :wildcard) => every_number
    (_, :number(number)) => Range { low: number, high: number }
    (_, :range(low, high)) => Range { low, high }
    (:variant(variant), :case(name, _)) if variant.numbers.get(name) is some(number) => Range {
      low: number,
      high: number,
    }
    else => panic("the pattern is flat, and has been checked")
  }
}
