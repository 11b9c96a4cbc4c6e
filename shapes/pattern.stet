// Patterns, and the check that one fits its shape.

import ./schema { Schema }
import ./source { patterns_of_kind }

// Patterns and examples are walked by recursion, so this keeps them from overflowing the stack.
pub const max_nesting = 2_000

pub type Pattern =
  | wildcard
  | number(Int)
  | range(Int, Int)  // The integers from the first to the second, including both.
  | tuple(List<Pattern>)
  | case(Text, List<Pattern>)
  | choice(List<Pattern>)  // It matches when any of these alternatives does.

// `path` has the index of each field on the way from the row's pattern to the part that's wrong.
// `place` has the index of each alternative on the way too.
pub data BadPattern { row: Size, path: List<Int>, place: List<Int>, fault: PatternFault }

pub type PatternFault =
  | expected_number
  | expected_tuple
  | expected_case
  | backward_range(Int, Int)
  | unknown_case(Text)
  | field_count(Size, Size)  // How many fields the shape has, and how many the pattern has.
  | empty_choice

BadPattern is Shown {
  fn text(self) -> Text {
    reason = match @fault {
      :expected_number => "expected a number or a range"
      :expected_tuple => "expected a tuple"
      :expected_case => "expected a case of a variant"
      :backward_range(low, high) => "the range {low}..={high} is backward"
      :unknown_case(name) => "the variant has no case named {name}"
      :field_count(wanted, found) => "expected {wanted.with_noun("field", "fields")}, not {found}"
      :empty_choice => "a choice needs at least one alternative"
    }

    place = if @place == @path { "" } else { " (place {@place})" }
    "in row {@row}, at {@path}{place}: {reason}"
  }
}

// This row's pattern has more than `max_nesting` levels.
pub data PatternTooDeep { row: Size }

PatternTooDeep is Shown {
  fn text(self) -> Text {
    "in row {@row}, the pattern is too deep: the limit is {max_nesting.with_commas()} levels"
  }
}

// Checks every part of the pattern, even one that no value could reach.
pub fn check(schema: Schema, row: Size, pattern: Pattern) fails BadPattern | PatternTooDeep {
  claim if succeeds { schema.source.fits(0, pattern) }
  claim if fails BadPattern(bad) { bad.row == row and not schema.source.fits(0, pattern) }

  var path = List<Int>(), place = List<Int>()
  found = first_fault(schema, 0, pattern, edit path, edit place) catch TooDeep(_) {
    fail PatternTooDeep { row }
  }

  if found is some(fault) { fail BadPattern { row, path, place, fault } }
}

// If there's a fault, `path` and `place` are left pointing at it.
fn first_fault(
  schema: Schema,
  shape: Size,
  pattern: Pattern,
  edit path: List<Int>,
  edit place: List<Int>,
) -> PatternFault? fails TooDeep {
  max_depth max_nesting
  proved require shape < schema.kinds.size
  claim if succeeds { (result is none) == schema.source.fits(shape, pattern) }

  proof patterns_of_kind(schema.source, schema.kinds[shape], shape, pattern)
  (shapes, patterns) = match (schema.kinds[shape], pattern) {
    (_, :wildcard) | (:range(_), :number(_)) => return none
    (:range(_), :range(low, high)) => return if low > high {
      :backward_range(low, high)
    } else {
      none
    }
    (:tuple(shapes), :tuple(patterns)) => (shapes[..], patterns[..])
    (:variant(variant), :case(name, patterns)) => {
      number = variant.numbers.get(name) else return :unknown_case(name)
      (variant.cases[number].fields[..], patterns[..])
    }
    (_, :choice([])) => return :empty_choice
    (_, :choice(alternatives)) => {
      for index, alternative in alternatives {
        place.push(index)
        if first_fault(schema, shape, alternative, edit path, edit place) is some(fault) {
          return fault
        }

        _ = place.pop()
      }

      return none
    }
    (:range(_), _) => return :expected_number
    (:tuple(_), _) => return :expected_tuple
    (:variant(_), _) => return :expected_case
  }

  if shapes.size != patterns.size { return :field_count(shapes.size, patterns.size) }
  for index, field in patterns {
    invariant every i in 0..index { schema.source.fits(shapes[i], patterns[i]) }

    path.push(index)
    place.push(index)
    if first_fault(schema, shapes[index], field, edit path, edit place) is some(fault) {
      return fault
    }

    _ = path.pop()
    _ = place.pop()
  }

  none
}
