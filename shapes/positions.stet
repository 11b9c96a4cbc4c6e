// Numbers the positions in a value that a table's patterns look at.

import ../core/budget { Budget, TooMuchWork }
import ../core/rules { Allowed, Condition, Range, Rule, lead }
import ../core/watch { Watch }
import ./alike { read_alike }
import ./common { CommonPart, Progress, can_be_at, field_can_be_at }
import ./meaning { fields_of }
import ./schema { Schema, field_shapes, has_possible_fields }
import ./value { Value }

// A part of a value. `path` has the index of each field on the way to it, and `route` has the cases
// too.
pub data Position {
  path: List<Int>,
  shape: Size,
  progress: Progress,
  // The position that has its number in a point, which is itself unless it's the common part.
  tested_as: Size,
  route: ProofOnly<List<Step>>,
}

pub fn Position.condition(self, allowed: Allowed) -> Condition {
  Condition { position: @tested_as, allowed }
}

pub fn Position.watch(self, take ranges: List<Range>) -> Watch {
  Watch { position: @tested_as, ranges }
}

// A step into a field, from a part that has this shape.
pub spec data Step { shape: Size, field: Field }

// The same field of two different cases is two positions, so each position has just one shape. A
// tuple counts as case 0.
pub data Field { parent: Size, case: Size, index: Size }

// Position 0 is the whole value. There are none inside a case that has no values.
pub type Positions {
  pub readonly all: List<Position>,
  pub readonly ids: Map<Field, Size> = Map(),
  pub readonly common: CommonPart,
}

pub fn Positions.new(take common: CommonPart) -> Positions {
  claim every schema: Schema {
    if schema.is_possible(0) and (old common).is_new_in(schema) { result.are_in(schema) }
  }

  whole = Position {
    path: [],
    shape: 0,
    progress: common.start(),
    tested_as: 0,
    route: proof_only([]),
  }

  Positions { all: [whole], common }
}

// Generic code reads positions through this, as it reads nodes through `Tree.node`.
pub fn Positions.at(self, id: Size) -> read Position {
  proved require id < @all.size

  @all[id]
}

pub fn Positions.find(self, field: Field) -> Size? { @ids.get(field) }

// Returns the field's position, and numbers it if it's new.
pub fn Positions.add(edit self, schema: Schema, field: Field, edit budget: Budget) -> Size
    fails TooMuchWork {
  spec kind = schema.kinds[(old @all)[field.parent].shape]
  proved require @are_in(schema) and field.parent < @all.size
  proved require kind.allows(field.case) and field.index < kind.fields(field.case).size
  claim if succeeds {
    @are_in(schema) and @follow(old self) and @ids.get(field) == result
  }

  claim if succeeds {
    result < @all.size and @all[result].shape == kind.fields(field.case)[field.index]
  }

  if @find(field) is some(id) { return id }

  parent = @all[field.parent]
  path = parent.path + [field.index]
  budget.spend(path.size)
  proof has_possible_fields(schema, parent.shape, field.case)
  proof field_can_be_at(schema, parent.shape, parent.path, field.case, field.index)
  id = @all.size
  progress = @common.step(parent.progress, field.index)
  position = Position {
    path,
    shape: field_shapes(schema.kinds[parent.shape], field.case)[field.index],
    progress,
    tested_as: @common.add_position(id, progress),
    route: proof_only(parent.route + [Step { shape: parent.shape, field }]),
  }

  @ids[field] = id
  @all.push(position)
  id
}

// Returns a lead to this position. `guards` has the cases on the way to it, which the common part
// doesn't have to wait for.
pub fn Positions.lead_to(self, id: Size, guards: [Condition]) -> Rule {
  proved require id < @all.size

  tested_as = @all[id].tested_as
  lead(if tested_as == @common.position { [] } else { guards }, tested_as)
}

// Whether the positions form a tree of the parts that the schema's values can have.
pub spec fn Positions.are_in(self, schema: Schema) -> Bool {
  @all.size > 0
    and @all[0].shape == 0
    and @all[0].path.is_empty()
    and @all[0].route.is_empty()
    and (every position in @all { schema.is_possible(position.shape) })
    and (every id in 1..@all.size {
      @all[id].route.last() is some(step) and @ids.get(step.field) == id
    })
    and every field, id in @ids {
      field.parent < id < @all.size and is_field(@all[id], @all[field.parent], field, schema)
    }
    and (every id, position in @all {
      position.tested_as == id or position.tested_as == @common.position
    })
    and (if @common.position is some(id) { id < @all.size })
    and @share_the_common_part(schema)
}

// Whether the positions at the common path, and no others, are tested as the one for that part.
pub spec fn Positions.share_the_common_part(self, schema: Schema) -> Bool {
  opaque

  @common.is_in(schema)
    and (if @common.position is some(id) { 0 < id < @all.size and @common.path == @all[id].path })
    and every id, position in @all {
      can_be_at(schema, position.shape, position.path)
        and @common.is_progress_at(position.progress, position.path)
        and if id > 0 and @common.path == position.path {
          position.tested_as == @common.position
        } else {
          position.tested_as == id
        }
    }
}

// Whether they only add to the earlier ones.
pub spec fn Positions.follow(self, earlier: Positions) -> Bool {
  earlier.all.is_prefix_of(@all)
    and (earlier.common.position is none or earlier.common.position == @common.position)
}

pub proof fn is_tested_alike(positions: Positions, schema: Schema, id: Size) {
  require positions.are_in(schema) and id < positions.all.size

  spec own = positions.all[id]
  spec tested = positions.all[own.tested_as]
  claim tested.path == own.path and tested.tested_as == own.tested_as
  claim schema.kinds[tested.shape].numbers() == schema.kinds[own.shape].numbers()
  claim every part: Value {
    schema.kinds[tested.shape].read(part) == schema.kinds[own.shape].read(part)
  }

  if own.tested_as != id { read_alike(schema, own.shape, tested.shape) }
}

pub spec fn is_field(position: Position, parent: Position, field: Field, schema: Schema) -> Bool {
  position.path == parent.path + [field.index]
    and position.route == parent.route + [Step { shape: parent.shape, field }]
    and schema.kinds.get(parent.shape) is some(kind)
    and kind.fields(field.case).get(field.index) == position.shape
}

// The part of a value at the end of a route, or none if the value has another case on the way.
pub spec fn part_on(route: [Step], value: Value, schema: Schema) -> Value? {
  step = route.last() else return value
  parent = try part_on(route[..route.size - 1], value, schema)
  kind = try schema.kinds.get(step.shape)
  if kind.number_of(parent) == step.field.case {
    fields_of(parent).get(step.field.index)
  } else {
    none
  }
}

// A value, and a point that may stand for it.
pub spec data Sample { value: Value, point: List<Int> }

pub spec fn Positions.part(self, schema: Schema, id: Int, value: Value) -> Value? {
  position = try @all.get(id)
  part_on(position.route, value, schema)
}

// Whether a rule may look at this position of the value's point.
pub spec fn Positions.may_test(self, schema: Schema, id: Size, value: Value) -> Bool {
  id == @common.position or (@part(schema, id, value) is not none and @all.get(id)?.tested_as == id)
}

// Whether each part that the value has is of its position's shape, and has its number in the point.
pub spec fn Positions.encode(self, schema: Schema, sample: Sample) -> Bool {
  every position in @all {
    if part_on(position.route, sample.value, schema) is some(part) {
      schema.source.has(position.shape, part)
        and position.tested_as < sample.point.size
        and schema.kinds.get(position.shape) is some(kind)
        and kind.number_of(part) == sample.point[position.tested_as]
    }
  }
}
