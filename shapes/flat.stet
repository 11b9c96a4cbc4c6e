// A *flat* choice has only numbers, ranges, wildcards, other flat choices, and cases whose fields
// are all wildcards, if they have any. It looks at a single number, so one condition can stand for
// it.

import ../core/budget { Budget, TooMuchWork }
import ../core/rules { Range }
import ./meaning { matches }
import ./pattern { Pattern, max_nesting }
import ./schema { Schema }
import ./value { Value }

pub const every_number = Range { low: Int.min_value(), high: Int.max_value() }

// A case's wildcards are quick to read, but they're read again for each choice around it.
const wildcards_per_step = 16

pub spec fn looks_flat(pattern: Pattern) -> Bool {
  match pattern {
    :wildcard | :number(_) | :range(_, _) => true
    :case(_, fields) => every field in fields { field is :wildcard }
    :tuple(_) => false
    :choice(alternatives) => every alternative in alternatives { looks_flat(alternative) }
  }
}

pub fn is_flat(pattern: Pattern, edit budget: Budget) -> Bool fails TooMuchWork | TooDeep {
  max_depth max_nesting
  claim if succeeds { result == looks_flat(pattern) }

  budget.spend(1)
  match pattern {
    :wildcard | :number(_) | :range(_, _) => true
    :case(_, fields) => {
      wildcards = fields.find_where(field => field is not :wildcard) else fields.size
      budget.spend(wildcards / wildcards_per_step)
      wildcards == fields.size
    }
    :tuple(_) => false
    :choice(alternatives) => {
      for alternative in alternatives {
        if not is_flat(alternative, edit budget) { return false }
      }

      true
    }
  }
}

// Returns the numbers of a flat choice's alternative, which mustn't be a choice itself.
pub fn range_of(schema: Schema, shape: Size, pattern: Pattern) -> Range {
  proved require shape < schema.kinds.size and schema.source.fits(shape, pattern)
  proved require looks_flat(pattern) and pattern is not :choice(_)
  claim every part: Value {
    if schema.source.has(shape, part) and schema.kinds[shape].number_of(part) is some(number) {
      matches(pattern, part) == (result.low <= number <= result.high)
    }
  }

  match (schema.kinds[shape], pattern) {
    (_, :wildcard) => every_number
    (_, :number(number)) => Range { low: number, high: number }
    (_, :range(low, high)) => Range { low, high }
    (:variant(variant), :case(name, _)) if variant.numbers.get(name) is some(number) => Range {
      low: number,
      high: number,
    }
    else => panic("the pattern is flat, and has been checked")
  }
}
