// Ties values to the points and regions that stand for them. Only proofs use it.

import ../core/rules { Range, is_inside }
import ./common { is_readable_there }
import ./meaning { part_at }
import ./positions { Field, Positions, Sample, is_tested_alike }
import ./schema { Kind, Schema, by_parts, has_possible_fields }
import ./value { Value }

// `ranges` has some of the numbers that each of the positions can have.
pub spec data Region { schema: Schema, positions: Positions, ranges: List<Range> }

pub spec fn Region.is_valid(self) -> Bool {
  @positions.are_in(@schema)
    and @ranges.size == @positions.all.size
    and every id, range in @ranges { @kind(id).allows(range.low) and @kind(id).allows(range.high) }
}

// Whether it has every number that each position can have.
pub spec fn Region.is_whole(self) -> Bool {
  @is_valid() and every id, range in @ranges {
    every number: Int {
      if @kind(id).allows(number) { range.low <= number <= range.high }
    }
  }
}

pub spec fn Region.kind(self, id: Int) -> Kind {
  position = @positions.all.get(id) else return :tuple([])
  @schema.kinds.get(position.shape) else :tuple([])
}

// Whether this part of a value has numbers from the region, at position `id` and at those inside
// it.
pub spec fn Region.holds(self, id: Size, part: Value) -> Bool {
  number = @kind(id).number_of(part) else return false
  position = @positions.all.get(id) else return false
  range = @ranges.get(position.tested_as) else return false
  range.low <= number <= range.high and match part {
    :number(_) => true
    :tuple(fields) | :case(_, fields) =>
      Size.of(number) is some(case) and @holds_fields(id, case, fields)
  }
}

pub spec fn Region.holds_fields(self, id: Size, case: Size, fields: [Value]) -> Bool {
  every field, inner in @positions.ids {
    if field.parent == id and field.case == case and field.index < fields.size {
      @holds(inner, fields[field.index])
    }
  }
}

// The number that a test of this position would find in the value, whatever its cases on the way.
pub spec fn Region.read(self, id: Int, value: Value) -> Int? {
  position = try @positions.all.get(id)
  @kind(id).read(try part_at(value, position.path))
}

// The point for a value. Where the value has none of the region's numbers, any of them will do.
pub spec fn Region.point_for(self, value: Value) -> [Int] {
  range_list(0, @ranges.size).map(id => @number_at(id, value))
}

pub spec fn Region.number_at(self, id: Int, value: Value) -> Int {
  range = @ranges.get(id) else return 0
  if @read(id, value) is some(number) and range.low <= number <= range.high {
    number
  } else {
    range.low
  }
}

// A value that's in the region has a point there.
pub proof fn has_a_point(region: Region, value: Value) {
  require region.is_valid() and region.schema.source.has(0, value)
  require region.is_whole() or region.holds(0, value)
  claim region.positions.encode(region.schema, Sample { value, point: region.point_for(value) })
  claim is_inside(region.point_for(value), region.ranges)

  prove every id, position in region.positions.all {
    if region.positions.part(region.schema, id, value) is some(part) {
      region.schema.source.has(position.shape, part)
        and region.kind(id).number_of(part) == region.number_at(position.tested_as, value)
    }
  } by {
    number_is_right(region, Size(id), value)
  }
}

proof fn number_is_right(region: Region, id: Size, value: Value) {
  require region.is_valid() and region.schema.source.has(0, value) and id < region.ranges.size
  require region.is_whole() or region.holds(0, value)

  spec position = region.positions.all[id]
  claim if region.positions.part(region.schema, id, value) is some(part) {
    region.schema.source.has(position.shape, part)
      and region.read(id, value) == region.number_at(position.tested_as, value)
      and region.read(id, value) == region.kind(id).number_of(part)
  }

  if region.positions.part(region.schema, id, value) is some(part) {
    part_is_right(region, id, value)
    by_parts(region.schema, position.shape, part)
    is_at_its_path(region.schema, region.positions, id, value)
    is_tested_alike(region.positions, region.schema, id)
  }
}

proof fn part_is_right(region: Region, id: Size, value: Value) {
  require region.is_valid() and region.schema.source.has(0, value) and id < region.ranges.size
  claim if region.positions.part(region.schema, id, value) is some(part) {
    region.schema.source.has(region.positions.all[id].shape, part)
      and (not region.holds(0, value) or region.holds(id, part))
  }

  decreases id

  if id > 0 and region.positions.all[id].route.last() is some(step) {
    prove region.positions.ids.get(step.field) == id
    part_is_right(region, step.field.parent, value)
    if region.positions.part(region.schema, step.field.parent, value) is some(parent) {
      by_parts(region.schema, step.shape, parent)
    }
  }
}

// Every point stands for some value.
pub proof fn has_a_value(whole: Region, point: List<Int>) {
  require whole.is_valid() and is_inside(point, whole.ranges)
  claim any value: Value {
    whole.schema.source.has(0, value)
      and whole.positions.encode(whole.schema, Sample { value, point })
  }

  spec single = Region { ..whole, ranges: point.map(number => Range { low: number, high: number }) }
  has_a_part(single, 0)
  prove every value: Value {
    if whole.schema.source.has(0, value) and single.holds(0, value) {
      whole.positions.encode(whole.schema, Sample { value, point })
    }
  } by {
    has_a_point(single, value)
  }
}

proof fn has_a_part(region: Region, id: Size) {
  require region.is_valid() and id < region.ranges.size
  claim any part: Value {
    region.schema.source.has(region.positions.all[id].shape, part) and region.holds(id, part)
  }

  decreases (region.ranges.size - id, 1, 0)

  spec shape = region.positions.all[id].shape
  spec number = region.ranges[region.positions.all[id].tested_as].low
  is_tested_alike(region.positions, region.schema, id)
  if region.kind(id) is :range(_) {
    by_parts(region.schema, shape, :number(number))
    prove region.schema.source.has(shape, :number(number)) and region.holds(id, :number(number))
  } else {
    spec shapes = region.kind(id).fields(number)
    has_possible_fields(region.schema, shape, number)
    has_fields(region, id, Size(number), shapes.size)
    prove every fields: List<Value> {
      if region.schema.source.has_all(shapes[..shapes.size], fields)
          and region.holds_fields(id, Size(number), fields) {
        any part: Value {
          region.schema.source.has(shape, part) and region.holds(id, part)
        }
      }
    } by {
      spec built = if region.kind(id) is :variant(variant) {
        Value.case(variant.cases[number].name, fields)
      } else {
        Value.tuple(fields)
      }

      by_parts(region.schema, shape, built)
      prove region.schema.source.has(shape, built) and region.holds(id, built)
    }
  }
}

proof fn has_fields(region: Region, id: Size, case: Size, count: Int) {
  spec shapes = region.kind(id).fields(case)

  require region.is_valid() and id < region.ranges.size and 0 <= count <= shapes.size
  require every shape in shapes { region.schema.is_possible(shape) }

  claim any fields: List<Value> {
    region.schema.source.has_all(shapes[..count], fields) and region.holds_fields(id, case, fields)
  }

  decreases (region.ranges.size - id, 0, count)

  if count == 0 { return }

  spec index = Size(count - 1)
  spec inner = region.positions.ids.get(Field { parent: id, case, index })
  has_fields(region, id, case, index)
  if inner is some(next) { has_a_part(region, next) }

  prove every fields: List<Value> {
    every part: Value {
      if region.schema.source.has_all(shapes[..index], fields)
          and region.holds_fields(id, case, fields)
          and region.schema.source.has(shapes[index], part)
          and (if inner is some(next) { region.holds(next, part) }) {
        any all: List<Value> {
          region.schema.source.has_all(shapes[..count], all) and region.holds_fields(id, case, all)
        }
      }
    }
  } by {
    prove region.schema.source.has_all(shapes[..count], fields + [part])
      and region.holds_fields(id, case, fields + [part])
  }
}

// If a value has a position, that's the part that the position's path leads to.
proof fn is_at_its_path(schema: Schema, positions: Positions, id: Size, value: Value) {
  require positions.are_in(schema) and positions.part(schema, id, value) is not none
  claim part_at(value, positions.all[id].path) == positions.part(schema, id, value)
  decreases id

  if id > 0 and positions.all[id].route.last() is some(step) {
    is_at_its_path(schema, positions, step.field.parent, value)
  }
}

// Positions in different cases can share a path, but no value has both.
proof fn paths_differ(schema: Schema, positions: Positions, a: Size, b: Size, value: Value) {
  require positions.are_in(schema)
    and positions.part(schema, a, value) is not none
    and positions.part(schema, b, value) is not none
  claim a == b or positions.all[a].path != positions.all[b].path
  decreases a

  if a > 0
      and b > 0
      and positions.all[a].route.last() is some(one)
      and positions.all[b].route.last() is some(other) {
    paths_differ(schema, positions, one.field.parent, other.field.parent, value)
  }
}

// A value has a reading for each position that a rule may look at.
pub proof fn can_be_read(whole: Region, id: Size, value: Value) {
  require whole.is_whole() and whole.schema.source.has(0, value)
  require whole.positions.may_test(whole.schema, id, value)
  claim whole.read(id, value) is not none

  if id == whole.positions.common.position {
    is_readable_there(
      whole.schema,
      whole.positions.all[id].path,
      whole.positions.all[id].shape,
      value,
    )
  } else {
    number_is_right(whole, id, value)
  }
}

// No two of those positions share a path.
pub proof fn tested_paths_differ(
  schema: Schema,
  positions: Positions,
  a: Size,
  b: Size,
  value: Value,
) {
  require positions.are_in(schema)
    and positions.may_test(schema, a, value)
    and positions.may_test(schema, b, value)
  claim a == b or positions.all[a].path != positions.all[b].path

  if a != positions.common.position and b != positions.common.position {
    paths_differ(schema, positions, a, b, value)
  }
}
