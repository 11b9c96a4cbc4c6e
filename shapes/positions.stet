// Numbers the positions in a value that a table's patterns look at.

import ../core/budget { Budget, TooMuchWork }
import ./example { Value }
import ./meaning { fields_of }
import ./schema { Schema, field_shapes, has_possible_fields }

// A part of a value. `path` has the index of each field on the way to it, and `route` has the cases
// too. `tested_as` is the position that has its number in a point.
pub data Position { path: List<Int>, shape: Size, tested_as: Size, route: ProofOnly<List<Step>> }

// A step into a field, from a part that has this shape.
pub spec data Step { shape: Size, field: Field }

// The same field of two different cases is two positions, so each position has just one shape. A
// tuple counts as case 0.
pub data Field { parent: Size, case: Size, index: Size }

// Position 0 is the whole value. There are none inside a case that has no values.
pub type Positions {
  pub readonly all: List<Position>,
  pub readonly ids: Map<Field, Size> = Map(),
  // The named part's path, if that part is common. All the positions there are tested as the first
  // of them, `common_id`, so that it can be tested before the case is known. Any other position is
  // tested as itself.
  pub readonly common_path: List<Int>?,
  pub readonly common_id: Size? = none,
}

pub fn Positions.new(take common_path: List<Int>?) -> Positions {
  Positions {
    all: [Position { path: [], shape: 0, tested_as: 0, route: proof_only([]) }],
    common_path,
  }
}

// Generic code reads positions through this, as it reads nodes through `Tree.node`.
pub fn Positions.at(self, id: Size) -> read Position {
  proved require id < @all.size

  @all[id]
}

pub fn Positions.find(self, field: Field) -> Size? { @ids.get(field) }

// Returns the field's position, and numbers it if it's new.
pub fn Positions.add(edit self, schema: Schema, field: Field, edit budget: Budget) -> Size
    fails TooMuchWork {
  spec kind = schema.kinds[(old @all)[field.parent].shape]
  proved require @are_in(schema) and field.parent < @all.size
  proved require kind.allows(field.case) and field.index < kind.fields(field.case).size
  claim if succeeds {
    @are_in(schema) and (old @all).is_prefix_of(@all) and @ids.get(field) == result
  }

  claim if succeeds {
    result < @all.size and @all[result].shape == kind.fields(field.case)[field.index]
  }

  if @find(field) is some(id) { return id }

  parent = @all[field.parent]
  path = parent.path + [field.index]
  budget.spend(path.size)
  proof has_possible_fields(schema, parent.shape, field.case)
  id = @all.size
  is_common = @common_path == path
  if is_common and @common_id is none { @common_id = id }
  position = Position {
    path,
    shape: field_shapes(schema.kinds[parent.shape], field.case)[field.index],
    tested_as: if is_common and @common_id is some(first) { first } else { id },
    route: proof_only(parent.route + [Step { shape: parent.shape, field }]),
  }

  @ids[field] = id
  @all.push(position)
  id
}

// Whether the positions form a tree of the parts that the schema's values can have.
pub spec fn Positions.are_in(self, schema: Schema) -> Bool {
  @all.size > 0
    and @all[0].shape == 0
    and @all[0].path.is_empty()
    and @all[0].route.is_empty()
    and (every position in @all { schema.is_possible(position.shape) })
    and (every id in 1..@all.size {
      @all[id].route.last() is some(step) and @ids.get(step.field) == id
    })
    and every field, id in @ids {
      field.parent < id < @all.size and is_field(@all[id], @all[field.parent], field, schema)
    }
}

pub spec fn is_field(position: Position, parent: Position, field: Field, schema: Schema) -> Bool {
  position.path == parent.path + [field.index]
    and position.route == parent.route + [Step { shape: parent.shape, field }]
    and schema.kinds.get(parent.shape) is some(kind)
    and kind.fields(field.case).get(field.index) == position.shape
}

// The part of a value at the end of a route, or none if the value has another case on the way.
pub spec fn part_on(route: [Step], value: Value, schema: Schema) -> Value? {
  step = route.last() else return value
  parent = try part_on(route[..route.size - 1], value, schema)
  kind = try schema.kinds.get(step.shape)
  if kind.number_of(parent) == step.field.case {
    fields_of(parent).get(step.field.index)
  } else {
    none
  }
}

// A value, and a point that may stand for it.
pub spec data Sample { value: Value, point: List<Int> }

pub spec fn Positions.part(self, schema: Schema, id: Int, value: Value) -> Value? {
  position = try @all.get(id)
  part_on(position.route, value, schema)
}

// Whether each part that the value has is of its position's shape, and has its number in the point.
pub spec fn Positions.encode(self, schema: Schema, sample: Sample) -> Bool {
  every id, position in @all {
    if part_on(position.route, sample.value, schema) is some(part) {
      schema.source.has(position.shape, part)
        and id < sample.point.size
        and schema.kinds.get(position.shape) is some(kind)
        and kind.number_of(part) == sample.point[id]
    }
  }
}
