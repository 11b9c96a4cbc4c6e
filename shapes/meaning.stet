// What shapes, patterns and values mean, in a user's terms. The package's promises are claimed in
// these words, and none of them calls the code that it judges.

import ./choices { Unused }
import ./pattern { Pattern }
import ./reading { Reading }
import ./schema { Shape }
import ./value { Value }

pub type Definitions = SpecMap<Text, Shape>

// Follows names to the shape that they stand for. It's none if one is undefined, or comes up twice.
pub spec fn resolved(shape: Shape, definitions: Definitions) -> Shape? {
  decreases definitions.size()
  claim result is not some(:named(_))

  :named(name) = shape else return shape
  resolved(try definitions.get(name), definitions.without(name))
}

pub spec fn has_shape(value: Value, shape: Shape, definitions: Definitions) -> Bool {
  body = resolved(shape, definitions) else return false
  match value {
    :number(number) => body is :range(low, high) and low <= number <= high
    :tuple(fields) => body is :tuple(shapes) and have_shapes(fields, shapes, definitions)
    :case(name, fields) => body is :variant(cases) and any case in cases {
      case.name == name and have_shapes(fields, case.fields, definitions)
    }
  }
}

pub spec fn have_shapes(fields: [Value], shapes: [Shape], definitions: Definitions) -> Bool {
  fields.size == shapes.size
    and every index, field in fields { has_shape(field, shapes[index], definitions) }
}

pub spec fn fields_of(value: Value) -> [Value] {
  match value {
    :number(_) => []
    :tuple(fields) | :case(_, fields) => fields
  }
}

// Whether the pattern is well formed for the shape. Its numbers needn't be in the shape's range.
pub spec fn fits_shape(pattern: Pattern, shape: Shape, definitions: Definitions) -> Bool {
  body = resolved(shape, definitions) else return false
  match pattern {
    :wildcard => true
    :number(_) => body is :range(_, _)
    :range(low, high) => body is :range(_, _) and low <= high
    :tuple(fields) => body is :tuple(shapes) and fit_shapes(fields, shapes, definitions)
    :case(name, fields) => body is :variant(cases) and any case in cases {
      case.name == name and fit_shapes(fields, case.fields, definitions)
    }
    :choice(alternatives) => alternatives.size > 0
      and every alternative in alternatives { fits_shape(alternative, shape, definitions) }
  }
}

pub spec fn fit_shapes(fields: [Pattern], shapes: [Shape], definitions: Definitions) -> Bool {
  fields.size == shapes.size
    and every index, field in fields { fits_shape(field, shapes[index], definitions) }
}

// Whether this is the first row that isn't well formed.
pub spec fn is_first_misfit(
  row: Size,
  rows: [Pattern],
  shape: Shape,
  definitions: Definitions,
) -> Bool {
  row < rows.size
    and not fits_shape(rows[row], shape, definitions)
    and every earlier in rows[..row] { fits_shape(earlier, shape, definitions) }
}

pub spec fn matches(pattern: Pattern, value: Value) -> Bool {
  match pattern {
    :wildcard => true
    :number(wanted) => value is :number(number) and number == wanted
    :range(low, high) => value is :number(number) and low <= number <= high
    :tuple(wanted) => value is :tuple(fields) and all_match(wanted, fields)
    :case(case, wanted) =>
      value is :case(name, fields) and name == case and all_match(wanted, fields)
    :choice(alternatives) => any alternative in alternatives { matches(alternative, value) }
  }
}

pub spec fn all_match(wanted: [Pattern], fields: [Value]) -> Bool {
  wanted.size == fields.size and every index, pattern in wanted { matches(pattern, fields[index]) }
}

// The row that's selected by trying each in order.
pub spec fn first_matching(rows: [Pattern], value: Value) -> Int? {
  rows.find_where(pattern => matches(pattern, value))
}

// A pattern's fields, or its alternatives.
pub spec fn parts_of(pattern: Pattern) -> [Pattern] {
  match pattern {
    :wildcard | :number(_) | :range(_, _) => []
    :tuple(parts) | :case(_, parts) | :choice(parts) => parts
  }
}

pub spec fn pattern_at(pattern: Pattern, place: [Int]) -> Pattern? {
  index = place.last() else return pattern
  parts_of(try pattern_at(pattern, place[..place.size - 1])).get(index)
}

pub spec fn is_alternative(pattern: Pattern, place: [Int]) -> Bool {
  index = place.last() else return false
  pattern_at(pattern, place[..place.size - 1]) is some(:choice(alternatives))
    and 0 <= index < alternatives.size
}

// The part of the value that's matched at this place. It's none unless the value matches the
// pattern, and each alternative on the way is the first of its choice that matches.
pub spec fn part_taken(pattern: Pattern, value: Value, place: [Int]) -> Value? {
  claim if result is some(part) {
    pattern_at(pattern, place) is some(inner) and matches(inner, part)
  }

  index = place.last() else return if matches(pattern, value) { value } else { none }
  outer = place[..place.size - 1]
  part = try part_taken(pattern, value, outer)
  match try pattern_at(pattern, outer) {
    :choice(alternatives) => if first_matching(alternatives, part) == index { part } else { none }
    :tuple(_) | :case(_, _) => fields_of(part).get(index)
    :wildcard | :number(_) | :range(_, _) => none
  }
}

// Whether the value selects the row, and takes each alternative on the way to this place.
pub spec fn goes_to(rows: [Pattern], value: Value, row: Int, place: [Int]) -> Bool {
  first_matching(rows, value) == row and part_taken(rows[row], value, place) is not none
}

pub spec fn is_used(
  rows: [Pattern],
  row: Int,
  place: [Int],
  shape: Shape,
  definitions: Definitions,
) -> Bool {
  any value: Value {
    has_shape(value, shape, definitions) and goes_to(rows, value, row, place)
  }
}

// Whether this is an unused alternative of a reachable row, and isn't inside another unused one.
pub spec fn is_outermost_unused(
  rows: [Pattern],
  row: Int,
  place: [Int],
  shape: Shape,
  definitions: Definitions,
) -> Bool {
  pattern = rows.get(row) else return false
  is_alternative(pattern, place)
    and not is_used(rows, row, place, shape, definitions)
    and (any value: Value {
      has_shape(value, shape, definitions) and first_matching(rows, value) == row
    })
    and every size in 1..place.size {
      not is_alternative(pattern, place[..size])
        or is_used(rows, row, place[..size], shape, definitions)
    }
}

pub spec fn is_deleted(deleted: [Unused], row: Int, place: [Int]) -> Bool {
  any entry in deleted { entry.row == row and entry.place == place }
}

// Whether the pattern at this place of this row would match, without the deleted alternatives.
pub spec fn matches_without(
  pattern: Pattern,
  value: Value,
  deleted: [Unused],
  row: Int,
  place: [Int],
) -> Bool {
  match pattern {
    :wildcard | :number(_) | :range(_, _) => matches(pattern, value)
    :tuple(wanted) =>
      value is :tuple(fields) and all_match_without(wanted, fields, deleted, row, place)
    :case(case, wanted) => value is :case(name, fields)
      and name == case
      and all_match_without(wanted, fields, deleted, row, place)
    :choice(alternatives) => any index, alternative in alternatives {
      not is_deleted(deleted, row, place + [index])
        and matches_without(alternative, value, deleted, row, place + [index])
    }
  }
}

pub spec fn all_match_without(
  wanted: [Pattern],
  fields: [Value],
  deleted: [Unused],
  row: Int,
  place: [Int],
) -> Bool {
  wanted.size == fields.size and every index, pattern in wanted {
    matches_without(pattern, fields[index], deleted, row, place + [index])
  }
}

pub spec fn first_matching_without(rows: [Pattern], deleted: [Unused], value: Value) -> Int? {
  range_list(0, rows.size).find_where(
    row => rows.get(row) is some(pattern) and matches_without(pattern, value, deleted, row, [])
  )
}

// Whether each choice that has an alternative would still have one. A deletion can't spoil a
// pattern in any other way.
pub spec fn keeps_every_choice(rows: [Pattern], deleted: [Unused]) -> Bool {
  every row, pattern in rows {
    every place: List<Int> {
      if pattern_at(pattern, place) is some(:choice(alternatives)) and alternatives.size > 0 {
        any index in 0..alternatives.size { not is_deleted(deleted, row, place + [index]) }
      }
    }
  }
}

pub spec fn part_at(value: Value, path: [Int]) -> Value? {
  index = path.last() else return value
  parent = try part_at(value, path[..path.size - 1])
  fields_of(parent).get(index)
}

// What an inspecting function should say about a path, or none if the value has no number or case
// there.
pub spec fn reading_at(value: Value, path: [Int]) -> Reading? {
  reading_of(try part_at(value, path))
}

// Whether some value of the shape has a number or a case at this path.
pub spec fn is_readable(path: [Int], shape: Shape, definitions: Definitions) -> Bool {
  any value: Value {
    has_shape(value, shape, definitions) and reading_at(value, path) is not none
  }
}

pub spec fn reading_of(value: Value) -> Reading? {
  match value {
    :number(number) => :number(number)
    :case(name, _) => :case(name)
    :tuple(_) => none
  }
}
