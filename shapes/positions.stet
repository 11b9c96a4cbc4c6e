// Reduces patterns to rules, by numbering the positions in a value that they look at.

part positions_proofs

import ../core/budget { Budget, TooMuchWork }
import ../core/rules { Condition, Range, Rule, all_hold, gets_to }
import ./example { Value }
import ./meaning { fields_of, matches }
import ./pattern { Pattern, max_nesting }
import ./schema { Kind, Schema, by_parts, has_possible_fields }
import ./source { patterns_of_kind }

// A part of a value. `path` has the index of each field on the way to it, and `route` has the cases
// too.
pub data Position { path: List<Int>, shape: Size, route: ProofOnly<List<Step>> }

// A step into a field, from a part that has this shape.
pub spec data Step { shape: Size, field: Field }

// The same field of two different cases is two positions, so each position has just one shape. A
// tuple counts as case 0.
pub data Field { parent: Size, case: Size, index: Size }

// Position 0 is the whole value. There are none inside a case that has no values.
pub type Positions { pub readonly all: List<Position>, pub readonly ids: Map<Field, Size> = Map() }

pub fn Positions.new() -> Positions {
  Positions { all: [Position { path: [], shape: 0, route: proof_only([]) }] }
}

// Generic code reads positions through this, as it reads nodes through `Tree.node`.
pub fn Positions.at(self, id: Size) -> read Position {
  proved require id < @all.size

  @all[id]
}

pub fn Positions.find(self, field: Field) -> Size? { @ids.get(field) }

// Returns the rule for a pattern that has been checked, or none if no value matches it.
pub fn Positions.rule_for(
  edit self,
  schema: Schema,
  row: Size,
  pattern: Pattern,
  edit budget: Budget,
) -> Rule? fails TooMuchWork | TooDeep {
  proved require @are_in(schema) and schema.source.fits(0, pattern)
  claim if succeeds { @are_in(schema) and (old @all).is_prefix_of(@all) }
  claim if succeeds { @is_rule_for(schema, result, row, pattern) }

  // A condition that the shape alone decides would only make the tree split for nothing.
  claim if succeeds and result is some(rule) {
    every condition in rule.conditions { @is_undecided(schema, condition) }
  }

  var conditions = List<Condition>()
  if not @add_conditions(schema, 0, pattern, edit conditions, edit budget) { return none }
  Rule { row, conditions: Frozen.of(conditions) }
}

// Returns false if no value matches the pattern. A case's condition comes before those of its
// fields, which is what keeps the tree from asking about a field that isn't there.
fn Positions.add_conditions(
  edit self,
  schema: Schema,
  position: Size,
  pattern: Pattern,
  edit conditions: List<Condition>,
  edit budget: Budget,
) -> Bool fails TooMuchWork | TooDeep {
  max_depth max_nesting
  proved require @are_in(schema)
    and position < @all.size
    and schema.source.fits(@all[position].shape, pattern)
  proved require every condition in conditions { @is_undecided(schema, condition) }
  claim if succeeds { @are_in(schema) and (old @all).is_prefix_of(@all) }
  claim if succeeds {
    every condition in conditions { @is_undecided(schema, condition) }
  }

  // The new conditions hold just when the part matches, and only look at parts that exist.
  claim if succeeds {
    every sample: Sample {
      if @encode(schema, sample) and (old self).lead_to(schema, old conditions, position, sample) {
        @express(
          schema,
          conditions,
          result,
          sample,
          all_hold(old conditions, sample.point, [])
            and @part(schema, position, sample.value) is some(part)
            and matches(pattern, part),
        )
      }
    }
  }

  shape = @all[position].shape
  proof patterns_of_kind(schema.source, schema.kinds[shape], shape, pattern)
  (case, shapes, patterns) = match (schema.kinds[shape], pattern) {
    (_, :wildcard) => return true
    (_, :number(number)) => return @add_between(schema, position, number, number, edit conditions)
    (_, :range(low, high)) => return @add_between(schema, position, low, high, edit conditions)
    (:tuple(shapes), :tuple(patterns)) => (Size(0), shapes[..], patterns[..])
    (:variant(variant), :case(name, patterns)) => {
      number = variant.numbers.get(name) else panic("the pattern has been checked")
      if not @add_between(schema, position, number, number, edit conditions) { return false }
      (number, variant.cases[number].fields[..], patterns[..])
    }
    else => panic("the pattern has been checked")
  }

  spec start = Start { positions: old self, conditions: old conditions, id: position }
  prove shapes == schema.kinds[shape].fields(case) and schema.source.fits_all(shapes, patterns)
  proof has_possible_fields(schema, shape, case)
  prove every part: Value {
    if schema.source.has(shape, part) {
      matches(pattern, part) == starts_to_match(schema.kinds[shape], case, patterns, part)
    }
  }

  for index, field in patterns {
    invariant every sample: Sample {
      @express_fields(schema, start, conditions, true, case, patterns[..index], sample)
    }

    if field is :wildcard {
      prove every part: Value {
        if schema.source.has(shape, part) {
          starts_to_match(schema.kinds[shape], case, patterns[..index + 1], part)
            == starts_to_match(schema.kinds[shape], case, patterns[..index], part)
        }
      }

      continue
    }

    spec before = self
    spec earlier = conditions
    inner =
      @add(Field { parent: position, case, index }, shapes[index], proof_only(schema), edit budget)
    spec middle = self
    is_possible = @add_conditions(schema, inner, field, edit conditions, edit budget)
    prove every sample: Sample {
      @express_fields(schema, start, conditions, is_possible, case, patterns[..index + 1], sample)
    } by {
      with_more_positions(before, middle, schema, earlier, sample)
      next_field(middle, schema, position, inner, case, patterns, index, sample)
    }

    if not is_possible { return false }
  }

  true
}

// Asks for a number from low to high at this position, or returns false if it can't have one. It
// needs no condition if it can't have any other.
fn Positions.add_between(
  self,
  schema: Schema,
  position: Size,
  low: Int,
  high: Int,
  edit conditions: List<Condition>,
) -> Bool {
  proved require low <= high and @are_in(schema) and position < @all.size

  spec added = Condition { position, allowed: :range(Range { low, high }) }
  claim conditions == old conditions
    or (conditions == old conditions + [added] and @is_undecided(schema, added))
  claim every sample: Sample {
    if @encode(schema, sample) and @lead_to(schema, old conditions, position, sample) {
      @express(
        schema,
        conditions,
        result,
        sample,
        all_hold(old conditions + [added], sample.point, []),
      )
    }
  } by {
    if @part(schema, position, sample.value) is some(part) {
      by_parts(schema, @all[position].shape, part)
    }
  }

  range = Range { low, high }
  domain = schema.domain(@all[position].shape)
  if not range.overlaps(domain) { return false }
  if not range.covers(domain) {
    conditions.push(Condition { position, allowed: :range(range) })
  }

  true
}

// Returns the field's position, and numbers it if it's new.
fn Positions.add(
  edit self,
  field: Field,
  shape: Size,
  schema: ProofOnly<Schema>,
  edit budget: Budget,
) -> Size fails TooMuchWork {
  proved require @are_in(schema) and field.parent < @all.size and schema.is_possible(shape)
  proved require schema.kinds[@all[field.parent].shape].fields(field.case).get(field.index) == shape
  claim if succeeds {
    @are_in(schema) and (old @all).is_prefix_of(@all) and @ids.get(field) == result
  }

  claim if succeeds { result < @all.size and @all[result].shape == shape }

  if @find(field) is some(id) { return id }

  parent = @all[field.parent]
  path = parent.path + [field.index]
  budget.spend(path.size)
  position = Position {
    path,
    shape,
    route: proof_only(parent.route + [Step { shape: parent.shape, field }]),
  }

  id = @all.size
  @ids[field] = id
  @all.push(position)
  id
}

// Whether the positions form a tree of the parts that the schema's values can have.
pub spec fn Positions.are_in(self, schema: Schema) -> Bool {
  @all.size > 0
    and @all[0].shape == 0
    and @all[0].path.is_empty()
    and @all[0].route.is_empty()
    and (every position in @all { schema.is_possible(position.shape) })
    and (every id in 1..@all.size {
      @all[id].route.last() is some(step) and @ids.get(step.field) == id
    })
    and every field, id in @ids {
      field.parent < id < @all.size and is_field(@all[id], @all[field.parent], field, schema)
    }
}

pub spec fn is_field(position: Position, parent: Position, field: Field, schema: Schema) -> Bool {
  position.path == parent.path + [field.index]
    and position.route == parent.route + [Step { shape: parent.shape, field }]
    and schema.kinds.get(parent.shape) is some(kind)
    and kind.fields(field.case).get(field.index) == position.shape
}

// The part of a value at the end of a route, or none if the value has another case on the way.
pub spec fn part_on(route: [Step], value: Value, schema: Schema) -> Value? {
  step = route.last() else return value
  parent = try part_on(route[..route.size - 1], value, schema)
  kind = try schema.kinds.get(step.shape)
  if kind.number_of(parent) == step.field.case {
    fields_of(parent).get(step.field.index)
  } else {
    none
  }
}

// A value, and a point that may stand for it.
pub spec data Sample { value: Value, point: List<Int> }

pub spec fn Positions.part(self, schema: Schema, id: Int, value: Value) -> Value? {
  position = try @all.get(id)
  part_on(position.route, value, schema)
}

// Whether each part that the value has is of its position's shape, and has its number in the point.
pub spec fn Positions.encode(self, schema: Schema, sample: Sample) -> Bool {
  every id, position in @all {
    if part_on(position.route, sample.value, schema) is some(part) {
      schema.source.has(position.shape, part)
        and id < sample.point.size
        and schema.kinds.get(position.shape) is some(kind)
        and kind.number_of(part) == sample.point[id]
    }
  }
}

// Whether the condition holds for some of the numbers that its position can have, but not for all.
spec fn Positions.is_undecided(self, schema: Schema, condition: Condition) -> Bool {
  position = @all.get(condition.position) else return false
  kind = schema.kinds.get(position.shape) else return false
  :range(Range { low, high }) = condition.allowed else return false
  (kind.allows(low - 1) and kind.allows(low)) or (kind.allows(high) and kind.allows(high + 1))
}

// Whether testing the conditions in order only looks at parts that the value has.
pub spec fn Positions.stay_inside(
  self,
  schema: Schema,
  conditions: [Condition],
  sample: Sample,
) -> Bool {
  every id: Size {
    if gets_to(conditions, sample.point, id, []) { @part(schema, id, sample.value) is not none }
  }
}

// Whether the conditions hold just when `is_match` says, and are safe to test in order. Conditions
// that aren't possible never hold.
pub spec fn Positions.express(
  self,
  schema: Schema,
  conditions: [Condition],
  is_possible: Bool,
  sample: Sample,
  is_match: Bool,
) -> Bool {
  is_match == (is_possible and all_hold(conditions, sample.point, []))
    and @stay_inside(schema, conditions, sample)
}

// Whether the rule matches the points of just those values that match the pattern. None matches
// nothing.
pub spec fn Positions.is_rule_for(
  self,
  schema: Schema,
  rule: Rule?,
  row: Int,
  pattern: Pattern,
) -> Bool {
  (if rule is some(it) {
    it.row == row and every condition in it.conditions { condition.position < @all.size }
  })
    and every sample: Sample {
      if @encode(schema, sample) {
        if rule is some(it) {
          @express(schema, it.conditions, true, sample, matches(pattern, sample.value))
        } else {
          not matches(pattern, sample.value)
        }
      }
    }
}
