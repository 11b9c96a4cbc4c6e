// The definitions and lemmas that only the proofs about the common part use.

part of common

pub spec fn CommonPart.is_in(self, schema: Schema) -> Bool {
  if @path is some(path) { is_common(schema, path) }
}

pub spec fn CommonPart.is_new_in(self, schema: Schema) -> Bool {
  @is_in(schema) and @position is none
}

// Whether this is the progress of a part that has this path.
pub spec fn CommonPart.is_progress_at(self, progress: Progress, path: [Int]) -> Bool {
  if @path is some(whole) and path.is_prefix_of(whole) {
    progress is :along(count) and count == path.size
  } else {
    progress is :off_the_path
  }
}

// Whether some choice of cases that have values leads along the path to this shape.
pub spec fn can_be_at(schema: Schema, shape: Size, path: [Int]) -> Bool {
  decreases path.size

  index = path.last() else return shape == 0
  any outer: Size {
    can_be_at(schema, outer, path[..path.size - 1]) and has_field(schema, outer, index, shape)
  }
}

// Whether the shape has a case with values, whose field at this index has the inner shape.
pub spec fn has_field(schema: Schema, shape: Size, index: Int, inner: Size) -> Bool {
  schema.kinds.get(shape) is some(kind)
    and any case: Int { kind.allows(case) and kind.fields(case).get(index) == inner }
}

pub proof fn field_can_be_at(schema: Schema, shape: Size, path: [Int], case: Int, index: Size) {
  require shape < schema.kinds.size and schema.kinds[shape].allows(case)
  claim if can_be_at(schema, shape, path)
      and schema.kinds[shape].fields(case).get(index) is some(inner) {
    can_be_at(schema, inner, path + [index])
  }
}

// Whether every value has a part at this path, and all the shapes that it can have are alike.
pub spec fn is_common(schema: Schema, path: [Int]) -> Bool {
  opaque

  (every value: Value {
    if schema.source.has(0, value) {
      part_at(value, path) is some(part) and any shape: Size {
        can_be_at(schema, shape, path) and schema.source.has(shape, part)
      }
    }
  })
    and every a: Size {
      every b: Size {
        if can_be_at(schema, a, path) and can_be_at(schema, b, path) { is_alike(schema, a, b) }
      }
    }
}

pub proof fn are_alike_there(schema: Schema, path: [Int], a: Size, b: Size) {
  require is_common(schema, path) and can_be_at(schema, a, path) and can_be_at(schema, b, path)
  claim is_alike(schema, a, b) and schema.kinds[a].numbers() == schema.kinds[b].numbers()
}

// Any of those shapes can read any value's part.
pub proof fn is_readable_there(schema: Schema, path: [Int], shape: Size, value: Value) {
  require is_common(schema, path) and can_be_at(schema, shape, path) and schema.source.has(0, value)
  require shape < schema.kinds.size
  claim part_at(value, path) is some(part) and schema.kinds[shape].read(part) is not none

  prove every own: Size {
    if part_at(value, path) is some(part)
        and can_be_at(schema, own, path)
        and schema.source.has(own, part) {
      schema.kinds[shape].read(part) is not none
    }
  } by {
    read_alike(schema, own, shape)
    if part_at(value, path) is some(part) { by_parts(schema, own, part) }
  }
}
