// A *flat* choice has only numbers, ranges, wildcards, cases without fields and other flat choices.
// It looks at a single number, so one condition can stand for it.

import ../core/budget { Budget, TooMuchWork }
import ../core/rules { Range }
import ./pattern { Pattern, max_nesting }
import ./schema { Kind }

// An alternative takes about as much memory as this many steps of building the tree.
const steps_per_alternative = 4

pub fn is_flat(pattern: Pattern, edit budget: Budget) -> Bool fails TooMuchWork | TooDeep {
  max_depth max_nesting

  budget.spend(1)
  match pattern {
    :wildcard | :number(_) | :range(_, _) => true
    :case(_, fields) => fields.is_empty()
    :tuple(_) => false
    :choice(alternatives) => {
      for alternative in alternatives {
        if not is_flat(alternative, edit budget) { return false }
      }

      true
    }
  }
}

// Adds the numbers of each alternative that isn't itself a choice, as they're written.
pub fn add_ranges(
  kind: Kind,
  alternatives: [Pattern],
  edit ranges: List<Range>,
  edit budget: Budget,
) fails TooMuchWork | TooDeep {
  max_depth max_nesting

  for alternative in alternatives {
    budget.spend(steps_per_alternative)
    if alternative is :choice(inner) {
      add_ranges(kind, inner, edit ranges, edit budget)
    } else {
      ranges.push(range_of(kind, alternative))
    }
  }
}

fn range_of(kind: Kind, pattern: Pattern) -> Range {
  match (kind, pattern) {
    (_, :wildcard) => Range { low: Int.min_value(), high: Int.max_value() }
    (_, :number(number)) => Range { low: number, high: number }
    (_, :range(low, high)) => Range { low, high }
    (:variant(variant), :case(name, _)) if variant.numbers.get(name) is some(number) => Range {
      low: number,
      high: number,
    }
    else => panic("the pattern is flat, and has been checked")
  }
}
