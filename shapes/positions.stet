// Reduces patterns to rules, by numbering the positions in a value that they look at.

part positions_proofs

import ../core/budget { Budget, TooMuchWork }
import ../core/numbers { NumberSet }
import ../core/rules { Condition, Range }
import ../core/ways { Ways }
import ./choices { Choices, Outer, Site }
import ./example { Value }
import ./flat { is_flat }
import ./meaning { fields_of, matches }
import ./pattern { Pattern, max_nesting }
import ./schema { Kind, Schema, by_parts, has_possible_fields }
import ./source { patterns_of_kind }

// A part of a value. `path` has the index of each field on the way to it, and `route` has the cases
// too.
pub data Position { path: List<Int>, shape: Size, route: ProofOnly<List<Step>> }

// A step into a field, from a part that has this shape.
pub spec data Step { shape: Size, field: Field }

// The same field of two different cases is two positions, so each position has just one shape. A
// tuple counts as case 0.
pub data Field { parent: Size, case: Size, index: Size }

// Position 0 is the whole value. There are none inside a case that has no values.
pub type Positions {
  pub readonly all: List<Position>,
  pub readonly ids: Map<Field, Size> = Map(),
  // The sets of numbers that flat choices allow.
  pub readonly sets: List<NumberSet> = [],
}

pub fn Positions.new() -> Positions {
  Positions { all: [Position { path: [], shape: 0, route: proof_only([]) }] }
}

// Generic code reads positions through this, as it reads nodes through `Tree.node`.
pub fn Positions.at(self, id: Size) -> read Position {
  proved require id < @all.size

  @all[id]
}

pub fn Positions.find(self, field: Field) -> Size? { @ids.get(field) }

// Returns the ways in which a value can match a pattern that has been checked, and records its
// choices.
pub fn Positions.ways_for(
  edit self,
  schema: Schema,
  row: Size,
  pattern: Pattern,
  edit choices: Choices,
  edit budget: Budget,
) -> Ways fails TooMuchWork | TooDeep {
  proved require @are_in(schema) and schema.source.fits(0, pattern)
  claim if succeeds { @are_in(schema) and @follow(old self) }
  claim if succeeds {
    every sample: Sample {
      if @encode(schema, sample) {
        @express(schema, result, sample, matches(pattern, sample.value))
      }
    }
  }

  // A condition that the shape alone decides would only make the tree split for nothing.
  claim if succeeds { @leave_undecided(schema, result) }

  var ways = Ways.for_every_point()
  @add_conditions(schema, 0, Outer { row }, pattern, edit ways, edit choices, edit budget)
  ways
}

// Narrows the ways to the values whose part at this position matches. A case's condition comes
// before those of its fields, which is what keeps the tree from asking about a field that isn't
// there.
fn Positions.add_conditions(
  edit self,
  schema: Schema,
  position: Size,
  outer: Outer,
  pattern: Pattern,
  edit ways: Ways,
  edit choices: Choices,
  edit budget: Budget,
) fails TooMuchWork | TooDeep {
  max_depth max_nesting
  proved require @are_in(schema) and position < @all.size and @leave_undecided(schema, ways)
  proved require schema.source.fits(@all[position].shape, pattern)
  claim if succeeds {
    @are_in(schema) and @follow(old self) and @leave_undecided(schema, ways)
  }

  claim if succeeds {
    every sample: Sample {
      @narrow(
        schema,
        old self,
        old ways,
        position,
        ways,
        sample,
        @part(schema, position, sample.value) is some(part) and matches(pattern, part),
      )
    }
  }

  shape = @all[position].shape
  (case, shapes, patterns) = match (schema.kinds[shape], pattern) {
    (_, :wildcard) => return
    (_, :number(number)) =>
      return @add_between(schema, position, number, number, edit ways, edit budget)
    (_, :range(low, high)) =>
      return @add_between(schema, position, low, high, edit ways, edit budget)
    (_, :choice(alternatives)) if is_flat(pattern, edit budget) => return @add_flat_choice(
      schema,
      position,
      outer,
      alternatives,
      edit ways,
      edit choices,
      edit budget,
    )
    (_, :choice(alternatives)) => return @add_alternatives(
      schema,
      position,
      outer,
      alternatives,
      edit ways,
      edit choices,
      edit budget,
    )
    (:tuple(shapes), :tuple(patterns)) => (Size(0), shapes[..], patterns[..])
    (:variant(variant), :case(name, patterns)) => {
      number = variant.numbers.get(name) else panic("the pattern has been checked")
      @add_between(schema, position, number, number, edit ways, edit budget)
      (number, variant.cases[number].fields[..], patterns[..])
    }
    else => panic("the pattern has been checked")
  }

  for index, field in patterns {
    if ways.is_empty() { return }
    if field is :wildcard { continue }

    inner =
      @add(Field { parent: position, case, index }, shapes[index], proof_only(schema), edit budget)
    @add_conditions(schema, inner, outer, field, edit ways, edit choices, edit budget)
  }
}

// Each alternative gets its own copy of the ways so far.
fn Positions.add_alternatives(
  edit self,
  schema: Schema,
  position: Size,
  outer: Outer,
  alternatives: [Pattern],
  edit ways: Ways,
  edit choices: Choices,
  edit budget: Budget,
) fails TooMuchWork | TooDeep {
  proved require @are_in(schema) and position < @all.size and @leave_undecided(schema, ways)
  proved require every it in alternatives { schema.source.fits(@all[position].shape, it) }
  claim if succeeds {
    @are_in(schema) and @follow(old self) and @leave_undecided(schema, ways)
  }

  claim if succeeds {
    every sample: Sample {
      @narrow(
        schema,
        old self,
        old ways,
        position,
        ways,
        sample,
        @part(schema, position, sample.value) is some(part)
          and any it in alternatives { matches(it, part) },
      )
    }
  }

  site = @site(position, outer, edit budget)
  before = replace(edit ways, Ways.for_no_point())
  for index, alternative in alternatives {
    (id, watch) = choices.add_single(site, index, position, edit budget)
    var its_ways = before.copied(edit budget)
    its_ways.add_watch(watch, edit budget)
    @add_conditions(
      schema,
      position,
      site.inside(id),
      alternative,
      edit its_ways,
      edit choices,
      edit budget,
    )
    ways.append(its_ways, edit budget)
  }
}

// Asks for one of the choice's numbers, as `add_between` does for a range's.
fn Positions.add_flat_choice(
  edit self,
  schema: Schema,
  position: Size,
  outer: Outer,
  alternatives: [Pattern],
  edit ways: Ways,
  edit choices: Choices,
  edit budget: Budget,
) fails TooMuchWork | TooDeep {
  shape = @all[position].shape
  site = @site(position, outer, edit budget)
  watch = choices.add_flat(site, schema.kinds[shape], position, alternatives, edit budget)
  ways.add_watch(watch, edit budget)

  set = NumberSet.of(choices.watches[watch].ranges)
  domain = schema.domain(shape)
  if not set.overlaps(domain) {
    ways = Ways.for_no_point()
  } else if not set.covers(domain) {
    ways.add_condition(Condition { position, allowed: :set(@sets.size) }, edit budget)
    @sets.push(set)
  }
}

fn Positions.site(self, position: Size, outer: Outer, edit budget: Budget) -> Frozen<Site>
    fails TooMuchWork {
  fields = @all[position].path[outer.depth..]
  budget.spend(fields.size)
  Frozen.of(Site { outer, fields })
}

// Asks for a number from low to high at this position. That leaves no way if it can't have one, and
// needs no condition if it can't have any other.
fn Positions.add_between(
  self,
  schema: Schema,
  position: Size,
  low: Int,
  high: Int,
  edit ways: Ways,
  edit budget: Budget,
) fails TooMuchWork {
  proved require low <= high and @are_in(schema) and position < @all.size
  claim if succeeds and @leave_undecided(schema, old ways) { @leave_undecided(schema, ways) }
  claim if succeeds {
    every sample: Sample {
      @narrow(
        schema,
        self,
        old ways,
        position,
        ways,
        sample,
        sample.point.get(position) is some(number) and low <= number <= high,
      )
    }
  }

  range = Range { low, high }
  domain = schema.domain(@all[position].shape)
  if not range.overlaps(domain) {
    ways = Ways.for_no_point()
  } else if not range.covers(domain) {
    ways.add_condition(Condition { position, allowed: :range(range) }, edit budget)
  }
}

// Returns the field's position, and numbers it if it's new.
fn Positions.add(
  edit self,
  field: Field,
  shape: Size,
  schema: ProofOnly<Schema>,
  edit budget: Budget,
) -> Size fails TooMuchWork {
  proved require @are_in(schema) and field.parent < @all.size and schema.is_possible(shape)
  proved require schema.kinds[@all[field.parent].shape].fields(field.case).get(field.index) == shape
  claim if succeeds {
    @are_in(schema) and (old @all).is_prefix_of(@all) and @ids.get(field) == result
  }

  claim if succeeds { result < @all.size and @all[result].shape == shape }

  if @find(field) is some(id) { return id }

  parent = @all[field.parent]
  path = parent.path + [field.index]
  budget.spend(path.size)
  position = Position {
    path,
    shape,
    route: proof_only(parent.route + [Step { shape: parent.shape, field }]),
  }

  id = @all.size
  @ids[field] = id
  @all.push(position)
  id
}

// Whether the positions form a tree of the parts that the schema's values can have.
pub spec fn Positions.are_in(self, schema: Schema) -> Bool {
  @all.size > 0
    and @all[0].shape == 0
    and @all[0].path.is_empty()
    and @all[0].route.is_empty()
    and (every position in @all { schema.is_possible(position.shape) })
    and (every id in 1..@all.size {
      @all[id].route.last() is some(step) and @ids.get(step.field) == id
    })
    and every field, id in @ids {
      field.parent < id < @all.size and is_field(@all[id], @all[field.parent], field, schema)
    }
}

pub spec fn is_field(position: Position, parent: Position, field: Field, schema: Schema) -> Bool {
  position.path == parent.path + [field.index]
    and position.route == parent.route + [Step { shape: parent.shape, field }]
    and schema.kinds.get(parent.shape) is some(kind)
    and kind.fields(field.case).get(field.index) == position.shape
}

// The part of a value at the end of a route, or none if the value has another case on the way.
pub spec fn part_on(route: [Step], value: Value, schema: Schema) -> Value? {
  step = route.last() else return value
  parent = try part_on(route[..route.size - 1], value, schema)
  kind = try schema.kinds.get(step.shape)
  if kind.number_of(parent) == step.field.case {
    fields_of(parent).get(step.field.index)
  } else {
    none
  }
}

// A value, a point that may stand for it, and the sets that the finished table has.
pub spec data Sample { value: Value, point: List<Int>, sets: List<NumberSet> }

pub spec fn Positions.part(self, schema: Schema, id: Int, value: Value) -> Value? {
  position = try @all.get(id)
  part_on(position.route, value, schema)
}

// Whether each part that the value has is of its position's shape, and has its number in the point.
pub spec fn Positions.encode(self, schema: Schema, sample: Sample) -> Bool {
  @sets.is_prefix_of(sample.sets) and every id, position in @all {
    if part_on(position.route, sample.value, schema) is some(part) {
      schema.source.has(position.shape, part)
        and id < sample.point.size
        and schema.kinds.get(position.shape) is some(kind)
        and kind.number_of(part) == sample.point[id]
    }
  }
}

// Whether the condition holds for some of the numbers that its position can have, but not for all.
spec fn Positions.is_undecided(self, schema: Schema, condition: Condition) -> Bool {
  position = @all.get(condition.position) else return false
  kind = schema.kinds.get(position.shape) else return false
  domain = kind.numbers() else return false
  condition.allowed.meets(domain, @sets) and not condition.allowed.fills(domain, @sets)
}

pub spec fn Positions.leave_undecided(self, schema: Schema, ways: Ways) -> Bool {
  every condition: Condition {
    if ways.have(condition) { @is_undecided(schema, condition) }
  }
}

// Whether these only add to the earlier ones.
pub spec fn Positions.follow(self, earlier: Positions) -> Bool {
  earlier.all.is_prefix_of(@all) and earlier.sets.is_prefix_of(@sets)
}

// Whether the ways hold just when `is_match` says, and testing their conditions in order only looks
// at parts that the value has.
pub spec fn Positions.express(
  self,
  schema: Schema,
  ways: Ways,
  sample: Sample,
  is_match: Bool,
) -> Bool {
  is_match == ways.hold(sample.point, sample.sets) and @stay_inside(schema, ways, sample)
}

pub spec fn Positions.stay_inside(self, schema: Schema, ways: Ways, sample: Sample) -> Bool {
  every id: Size {
    if ways.look_at(sample.point, id, sample.sets) { @part(schema, id, sample.value) is not none }
  }
}
