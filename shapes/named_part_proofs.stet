// The definitions and lemmas that only the proofs in named_part.stet use.

part of named_part

spec fn are_possible(schema: Schema, shapes: [Size]) -> Bool {
  every shape in shapes { schema.is_possible(shape) }
}

spec fn have_field(schema: Schema, shapes: [Size], index: Int, inner: Size) -> Bool {
  any shape in shapes { has_field(schema, shape, index, inner) }
}

spec fn is_part_at(schema: Schema, part: Value, path: [Int]) -> Bool {
  any value: Value { schema.source.has(0, value) and part_at(value, path) == part }
}

spec fn has_one_of(schema: Schema, part: Value, shapes: [Size]) -> Bool {
  any shape in shapes { schema.source.has(shape, part) }
}

// Whether the values of these shapes are just the parts that can be at the path.
spec fn are_shapes_at(schema: Schema, shapes: [Size], path: [Int]) -> Bool {
  every part: Value {
    is_part_at(schema, part, path) == has_one_of(schema, part, shapes)
  }
}

proof fn one_level_down(schema: Schema, outer: [Size], inner: [Size], path: [Int]) {
  require path.size > 0 and are_possible(schema, outer)

  spec (above, index) = (path[..path.size - 1], path[path.size - 1])

  require are_shapes_at(schema, outer, above)
  require every shape: Size { inner.has(shape) == have_field(schema, outer, index, shape) }

  claim are_shapes_at(schema, inner, path)

  prove every value: Value {
    if schema.source.has(0, value) and part_at(value, path) is some(part) {
      has_one_of(schema, part, inner)
    }
  } by {
    if part_at(value, above) is some(parent) {
      field_has_a_shape(schema, outer, inner, index, parent)
    }
  }

  prove every part: Value {
    if has_one_of(schema, part, inner) { is_part_at(schema, part, path) }
  } by {
    prove every shape in outer {
      every case: Int {
        if is_field_of(schema, shape, case, index, part) {
          any parent: Value {
            schema.source.has(shape, parent) and fields_of(parent).get(index) == part
          }
        }
      }
    } by {
      has_a_parent(schema, shape, case, index, part)
    }

    prove any parent: Value {
      has_one_of(schema, parent, outer) and fields_of(parent).get(index) == part
    }
  }
}

spec fn is_always_there(schema: Schema, path: [Int]) -> Bool {
  every value: Value {
    if schema.source.has(0, value) { part_at(value, path) is not none }
  }
}

spec fn is_in_each_case(kind: Kind, index: Int) -> Bool {
  every case: Int {
    if kind.allows(case) { 0 <= index < kind.fields(case).size }
  }
}

// Every value has a field if it has the parent, and each of the parent's cases has that field.
proof fn stays_there(schema: Schema, outer: [Size], path: [Int]) {
  require path.size > 0 and are_possible(schema, outer)

  spec (above, index) = (path[..path.size - 1], path[path.size - 1])

  require are_shapes_at(schema, outer, above)

  claim if is_always_there(schema, above)
      and every shape in outer { is_in_each_case(schema.kinds[shape], index) } {
    is_always_there(schema, path)
  }

  prove every shape in outer {
    every parent: Value {
      if schema.source.has(shape, parent) and is_in_each_case(schema.kinds[shape], index) {
        0 <= index < fields_of(parent).size
      }
    }
  } by {
    by_parts(schema, shape, parent)
  }
}

proof fn field_has_a_shape(
  schema: Schema,
  outer: [Size],
  inner: [Size],
  index: Int,
  parent: Value,
) {
  require are_possible(schema, outer) and has_one_of(schema, parent, outer)
  require every shape: Size { inner.has(shape) == have_field(schema, outer, index, shape) }
  claim if fields_of(parent).get(index) is some(part) { has_one_of(schema, part, inner) }

  if outer.find_where(shape => schema.source.has(shape, parent)) is some(at) {
    by_parts(schema, outer[at], parent)
  }
}

spec fn is_field_of(schema: Schema, shape: Size, case: Int, index: Int, part: Value) -> Bool {
  schema.is_possible(shape)
    and schema.kinds[shape].allows(case)
    and schema.kinds[shape].fields(case).get(index) is some(inner)
    and schema.source.has(inner, part)
}

// The case's other fields have values too, so a value can be built around the part.
proof fn has_a_parent(schema: Schema, shape: Size, case: Int, index: Int, part: Value) {
  require is_field_of(schema, shape, case, index, part)
  claim any parent: Value {
    schema.source.has(shape, parent) and fields_of(parent).get(index) == part
  }

  spec shapes = schema.kinds[shape].fields(case)
  has_fields_with(schema, shapes, index, part)
  prove every fields: List<Value> {
    if schema.source.has_all(shapes, fields) and fields.get(index) == part {
      any parent: Value {
        schema.source.has(shape, parent) and fields_of(parent).get(index) == part
      }
    }
  } by {
    spec built = if schema.kinds[shape] is :variant(variant) {
      Value.case(variant.cases[case].name, fields)
    } else {
      Value.tuple(fields)
    }

    by_parts(schema, shape, built)
  }
}

spec fn are_fields_with(
  schema: Schema,
  shapes: [Size],
  fields: [Value],
  index: Int,
  part: Value,
) -> Bool {
  schema.source.has_all(shapes, fields) and if fields.get(index) is some(field) { field == part }
}

proof fn has_fields_with(schema: Schema, shapes: [Size], index: Int, part: Value) {
  require shapes.size <= Size.max_items() and are_possible(schema, shapes)
  require if shapes.get(index) is some(shape) { schema.source.has(shape, part) }
  claim any fields: List<Value> { are_fields_with(schema, shapes, fields, index, part) }
  decreases shapes.size

  if shapes.size == 0 { return }

  spec last = shapes.size - 1
  has_fields_with(schema, shapes[..last], index, part)
  prove every fields: List<Value> {
    every field: Value {
      if are_fields_with(schema, shapes[..last], fields, index, part)
          and schema.source.has(shapes[last], field)
          and (last != index or field == part) {
        any all: List<Value> { are_fields_with(schema, shapes, all, index, part) }
      }
    }
  } by {
    prove are_fields_with(schema, shapes, fields + [field], index, part)
  }
}

proof fn only_tuples_are_unreadable(schema: Schema, shapes: [Size], path: [Int]) {
  require are_possible(schema, shapes) and are_shapes_at(schema, shapes, path)
  claim (any value: Value {
    schema.source.has(0, value) and reading_at(value, path) is not none
  }) == any shape in shapes { schema.kinds[shape] is not :tuple(_) }

  prove every shape in shapes {
    every part: Value {
      if schema.source.has(shape, part) {
        is_part_at(schema, part, path) and (part is :tuple(_)) == (schema.kinds[shape] is :tuple(_))
      }
    }
  }
}

// Whether the conditions are safe, and a value that meets them has the part at this position.
spec fn are_guards(guards: [Condition], id: Size, translator: Translator) -> Bool {
  id < translator.positions.all.size
    and are_safe(guards, translator.schema, translator.positions, translator.sets)
    and every sample: Sample {
      if translator.positions.encode(translator.schema, sample)
          and all_hold(guards, sample.point, translator.sets) {
        translator.positions.part(translator.schema, id, sample.value) is not none
      }
    }
}

proof fn is_safe_to_test(guards: [Condition], id: Size, allowed: Allowed, translator: Translator) {
  require translator.positions.are_in(translator.schema)
  require are_guards(guards, id, translator) and allowed.is_defined(translator.sets)

  spec next = Condition { position: translator.positions.all[id].tested_as, allowed }
  claim are_safe(guards + [next], translator.schema, translator.positions, translator.sets)
}

// A value has a field if it has the parent, with that field's case.
proof fn guards_of_field(outer: [Condition], field: Field, id: Size, translator: Translator) {
  require translator.positions.are_in(translator.schema)
    and translator.positions.ids.get(field) == id
  require are_guards(outer, field.parent, translator)

  spec shape = translator.positions.all[field.parent].shape
  spec case = Range { low: field.case, high: field.case }
  spec guard = Condition {
    position: translator.positions.all[field.parent].tested_as,
    allowed: :range(case),
  }

  claim are_guards(outer + [guard], id, translator)
  claim if translator.schema.kinds[shape].numbers() == case { are_guards(outer, id, translator) }

  prove every part: Value {
    if translator.schema.source.has(shape, part)
        and translator.schema.kinds[shape].number_of(part) is some(number) {
      translator.schema.kinds[shape].allows(number)
        and (number != field.case or field.index < fields_of(part).size)
    }
  } by {
    by_parts(translator.schema, shape, part)
  }
}
