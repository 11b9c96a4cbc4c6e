// Says where in a table's patterns a value goes. Only proofs use it.

import ../core/ways { Probe }
import ./meaning {
  Definitions, fields_of, first_matching, goes_to, has_shape, is_alternative, is_outermost_unused,
  is_used, matches, part_taken, parts_of, pattern_at,
}
import ./pattern { Pattern }
import ./schema { Shape }
import ./value { Value }

// A place in a row's pattern.
pub spec data Spot { row: Size, place: List<Int> }

pub spec fn Spot.then(self, index: Int) -> Spot { Spot { row: @row, place: @place + [index] } }

// A value and a point that may stand for it, with the rows and the sets of the finished table.
pub spec data Trial { value: Value, probe: Probe, rows: List<Pattern> }

pub spec fn Trial.reaches(self, spot: Spot) -> Bool {
  opaque

  goes_to(@rows, @value, spot.row, spot.place)
}

pub spec fn Trial.pattern(self, spot: Spot) -> Pattern? {
  opaque

  pattern_at(try @rows.get(spot.row), spot.place)
}

pub spec fn Trial.part(self, spot: Spot) -> Value? {
  opaque

  part_taken(try @rows.get(spot.row), @value, spot.place)
}

pub spec fn Trial.has_choice(self, spot: Spot, alternatives: [Pattern]) -> Bool {
  @pattern(spot) is some(:choice(found)) and found == alternatives
}

// Whether the value comes to a choice here, which has an alternative with this index.
pub spec fn Trial.is_offered(self, spot: Spot, index: Int) -> Bool {
  @reaches(spot)
    and @pattern(spot) is some(:choice(alternatives))
    and 0 <= index < alternatives.size
}

// Whether `listed` has each alternative that the value is offered, here or further in.
pub spec fn Trial.is_covered(self, listed: [Spot], spot: Spot) -> Bool {
  opaque

  every inner: Spot {
    every index: Size {
      if inner.row == spot.row
          and spot.place.is_prefix_of(inner.place)
          and @is_offered(inner, index) {
        listed.has(inner.then(index))
      }
    }
  }
}

// The same, as far as this many of the fields or alternatives here.
pub spec fn Trial.is_covered_up_to(self, listed: [Spot], spot: Spot, count: Int) -> Bool {
  every index in 0..count {
    (not @is_offered(spot, index) or listed.has(spot.then(index)))
      and (not @reaches(spot.then(index)) or @is_covered(listed, spot.then(index)))
  }
}

// A value starts at the top of the row that it selects.
pub proof fn at_the_top(trial: Trial, row: Size) {
  spec top = Spot { row, place: [] }
  claim trial.reaches(top) == (first_matching(trial.rows, trial.value) == row)
  claim if trial.reaches(top) {
    trial.part(top) == trial.value and trial.pattern(top) == trial.rows.get(row)
  }
}

// It only goes to patterns that it matches.
pub proof fn matches_there(trial: Trial, spot: Spot) {
  claim if trial.reaches(spot) {
    trial.pattern(spot) is some(pattern)
      and trial.part(spot) is some(part)
      and matches(pattern, part)
  }
}

// From there it goes on to every field, or to the first alternative that it matches.
pub proof fn one_step(trial: Trial, spot: Spot, index: Int) {
  spec next = spot.then(index)
  claim if trial.reaches(next) { trial.reaches(spot) }
  claim if trial.reaches(spot) {
    trial.pattern(spot) is some(pattern)
      and trial.part(spot) is some(part)
      and trial.pattern(next) == parts_of(pattern).get(index)
      and if pattern is :choice(alternatives) {
        trial.reaches(next) == (first_matching(alternatives, part) == index)
          and if trial.reaches(next) { trial.part(next) == part }
      } else {
        trial.reaches(next) == (0 <= index < parts_of(pattern).size)
          and if trial.reaches(next) { trial.part(next) == fields_of(part).get(index) }
      }
  }
}

// It gets to a spot through each of those on the way.
pub proof fn on_the_way(trial: Trial, spot: Spot, size: Int) {
  require trial.reaches(spot) and 0 <= size <= spot.place.size
  claim trial.reaches(Spot { row: spot.row, place: spot.place[..size] })
  decreases spot.place.size - size

  if size < spot.place.size { on_the_way(trial, spot, size + 1) }
}

pub proof fn stays_covered(trial: Trial, few: [Spot], more: [Spot], spot: Spot, count: Int) {
  require few.is_prefix_of(more)
  claim if trial.is_covered(few, spot) { trial.is_covered(more, spot) }
  claim if trial.is_covered_up_to(few, spot, count) { trial.is_covered_up_to(more, spot, count) }
}

pub proof fn is_covered_by_parts(trial: Trial, listed: [Spot], spot: Spot) {
  claim if trial.pattern(spot) is some(pattern)
      and trial.is_covered_up_to(listed, spot, parts_of(pattern).size) {
    trial.is_covered(listed, spot)
  }

  if trial.pattern(spot) is some(pattern)
      and trial.is_covered_up_to(listed, spot, parts_of(pattern).size) {
    prove every inner: Spot {
      every index: Size {
        if inner.row == spot.row
            and spot.place.is_prefix_of(inner.place)
            and trial.is_offered(inner, index) {
          listed.has(inner.then(index))
        }
      }
    } by {
      if inner.place.size > spot.place.size {
        spec next = inner.place[spot.place.size]
        on_the_way(trial, inner, spot.place.size + 1)
        one_step(trial, spot, next)
      }
    }
  }
}

// There's nothing to list inside a pattern whose fields are all wildcards.
pub proof fn wildcards_are_covered(trial: Trial, listed: [Spot], spot: Spot) {
  claim if trial.reaches(spot)
      and trial.pattern(spot) is some(pattern)
      and pattern is not :choice(_)
      and every field in parts_of(pattern) { field is :wildcard } {
    trial.is_covered(listed, spot)
  }

  if trial.reaches(spot) and trial.pattern(spot) is some(pattern) {
    prove every index, field in parts_of(pattern) {
      if field is :wildcard { trial.is_covered(listed, spot.then(index)) }
    } by {
      is_covered_by_parts(trial, listed, spot.then(index))
    }
  }
}

// An unused alternative is an outermost one just when some value gets to its choice.
pub proof fn is_outermost_if_offered(
  rows: [Pattern],
  row: Size,
  place: [Int],
  shape: Shape,
  definitions: Definitions,
) {
  claim is_outermost_unused(rows, row, place, shape, definitions)
    == (row < rows.size
      and is_alternative(rows[row], place)
      and not is_used(rows, row, place, shape, definitions)
      and is_used(rows, row, place[..place.size - 1], shape, definitions))

  if row >= rows.size or not is_alternative(rows[row], place) { return }

  spec choice = place[..place.size - 1]
  if is_outermost_unused(rows, row, place, shape, definitions) {
    is_used_by_alternatives(rows, row, choice, shape, definitions)
  }

  if is_used(rows, row, choice, shape, definitions) {
    prove every size in 1..place.size { is_used(rows, row, place[..size], shape, definitions) } by {
      is_used_on_the_way(rows, row, choice, size, shape, definitions)
    }
  }
}

proof fn is_used_on_the_way(
  rows: [Pattern],
  row: Size,
  place: [Int],
  size: Int,
  shape: Shape,
  definitions: Definitions,
) {
  require is_used(rows, row, place, shape, definitions) and 0 <= size <= place.size
  claim is_used(rows, row, place[..size], shape, definitions)
  decreases place.size

  if size < place.size {
    is_used_on_the_way(rows, row, place[..place.size - 1], size, shape, definitions)
  }
}

// Only an alternative can turn a value away.
proof fn is_used_by_alternatives(
  rows: [Pattern],
  row: Size,
  place: [Int],
  shape: Shape,
  definitions: Definitions,
) {
  require row < rows.size and pattern_at(rows[row], place) is not none
  require any value: Value {
    has_shape(value, shape, definitions) and first_matching(rows, value) == row
  }

  require every size in 1..=place.size {
    not is_alternative(rows[row], place[..size])
      or is_used(rows, row, place[..size], shape, definitions)
  }

  claim is_used(rows, row, place, shape, definitions)
  decreases place.size

  if place.size > 0 {
    spec outer = place[..place.size - 1]
    is_used_by_alternatives(rows, row, outer, shape, definitions)
  }
}
