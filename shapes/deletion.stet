// Shows that deleting the outermost unused alternatives does no harm. Only proofs use it.

import ./choices { Unused }
import ./meaning {
  Definitions, fields_of, first_matching, first_matching_without, goes_to, has_shape, is_deleted,
  is_outermost_unused, keeps_every_choice, matches, matches_without, part_taken, parts_of,
  pattern_at,
}
import ./pattern { Pattern }
import ./schema { Shape }
import ./spots { is_outermost_if_offered }
import ./value { Value }

pub proof fn can_be_deleted(
  rows: [Pattern],
  deleted: [Unused],
  shape: Shape,
  definitions: Definitions,
) {
  require every entry in deleted {
    is_outermost_unused(rows, entry.row, entry.place, shape, definitions)
  }

  claim every value: Value {
    if has_shape(value, shape, definitions) {
      first_matching_without(rows, deleted, value) == first_matching(rows, value)
    }
  } by {
    selects_the_same(rows, deleted, value)
  }

  claim keeps_every_choice(rows, deleted)

  prove every row, pattern in rows {
    every place: List<Int> {
      if pattern_at(pattern, place) is some(:choice(alternatives)) and alternatives.size > 0 {
        any index in 0..alternatives.size { not is_deleted(deleted, row, place + [index]) }
      }
    }
  } by {
    keeps_one(rows, deleted, Size(row), place, shape, definitions)
  }
}

proof fn selects_the_same(rows: [Pattern], deleted: [Unused], value: Value) {
  require every entry in deleted { not goes_to(rows, value, entry.row, entry.place) }
  claim first_matching_without(rows, deleted, value) == first_matching(rows, value)

  prove every row, pattern in rows {
    if matches_without(pattern, value, deleted, row, []) { matches(pattern, value) }
  } by {
    matches_no_more(pattern, value, deleted, row, [])
  }

  if first_matching(rows, value) is some(row) {
    still_matches(rows, value, deleted, row, [], rows[row], value)
  }
}

proof fn matches_no_more(
  pattern: Pattern,
  value: Value,
  deleted: [Unused],
  row: Int,
  place: [Int],
) {
  require matches_without(pattern, value, deleted, row, place)
  claim matches(pattern, value)

  if pattern is :choice(parts) {
    prove every index, inner in parts {
      if matches_without(inner, value, deleted, row, place + [index]) { matches(inner, value) }
    } by {
      matches_no_more(inner, value, deleted, row, place + [index])
    }
  }

  if pattern is :tuple(parts) | :case(_, parts) {
    prove every index, inner in parts { matches(inner, fields_of(value)[index]) } by {
      matches_no_more(inner, fields_of(value)[index], deleted, row, place + [index])
    }
  }
}

// Nothing that the value takes is deleted, so it matches as it did.
proof fn still_matches(
  rows: [Pattern],
  value: Value,
  deleted: [Unused],
  row: Int,
  place: [Int],
  pattern: Pattern,
  part: Value,
) {
  require every entry in deleted { not goes_to(rows, value, entry.row, entry.place) }
  require first_matching(rows, value) == row
  require pattern_at(rows[row], place) == pattern and part_taken(rows[row], value, place) == part
  claim matches_without(pattern, part, deleted, row, place)

  if pattern is :choice(parts) and first_matching(parts, part) is some(index) {
    prove goes_to(rows, value, row, place + [index])
    still_matches(rows, value, deleted, row, place + [index], parts[index], part)
  }

  if pattern is :tuple(parts) | :case(_, parts) {
    prove every index, inner in parts {
      matches_without(inner, fields_of(part)[index], deleted, row, place + [index])
    } by {
      still_matches(rows, value, deleted, row, place + [index], inner, fields_of(part)[index])
    }
  }
}

// If a value gets to a choice, it takes one of the alternatives. If none does, none is deleted.
proof fn keeps_one(
  rows: [Pattern],
  deleted: [Unused],
  row: Size,
  place: [Int],
  shape: Shape,
  definitions: Definitions,
) {
  require every entry in deleted {
    is_outermost_unused(rows, entry.row, entry.place, shape, definitions)
  }

  require row < rows.size
    and pattern_at(rows[row], place) is some(:choice(found))
    and found.size > 0

  spec alternatives = parts_of(pattern_at(rows[row], place) else rows[row])
  claim any index in 0..alternatives.size { not is_deleted(deleted, row, place + [index]) }

  if is_deleted(deleted, row, place + [0]) {
    is_outermost_if_offered(rows, row, place + [0], shape, definitions)
    prove every value: Value {
      if has_shape(value, shape, definitions) and goes_to(rows, value, row, place) {
        any index in 0..alternatives.size { not is_deleted(deleted, row, place + [index]) }
      }
    } by {
      if part_taken(rows[row], value, place) is some(part)
          and first_matching(alternatives, part) is some(index) {
        prove goes_to(rows, value, row, place + [index])
        prove not is_deleted(deleted, row, place + [index])
      }
    }
  }
}
