// The definitions and lemmas that only the proofs in schema.stet use.

part of schema

// A name means what its definition does.
proof fn name_resolves(name: Text, definitions: Definitions) {
  require name.size <= Size.max_items() and definitions.has(name)
  claim resolved(:named(name), definitions) == resolved(definitions[name], definitions)

  more_definitions(definitions[name], definitions.without(name), definitions)
  one_definition_less(definitions[name], name, definitions.without(name), definitions)
}

proof fn more_definitions(shape: Shape, few: Definitions, all: Definitions) {
  require every name: Text { not few.has(name) or few.get(name) == all.get(name) }
  claim resolved(shape, few) is none or resolved(shape, few) == resolved(shape, all)
  decreases few.size()

  if shape is :named(name) and few.get(name) is some(next) {
    more_definitions(next, few.without(name), all.without(name))
  }
}

// A chain of names either does without the missing one, or ends where that one does.
proof fn one_definition_less(shape: Shape, missing: Text, few: Definitions, all: Definitions) {
  require missing.size <= Size.max_items()
  require every name: Text { name == missing or few.get(name) == all.get(name) }
  claim resolved(shape, all) is none
    or resolved(shape, all) == resolved(shape, few)
    or resolved(shape, all) == resolved(:named(missing), all)
  decreases all.size()

  if shape is :named(name) and name != missing and all.get(name) is some(next) {
    one_definition_less(next, missing, few.without(name), all.without(name))
    more_definitions(:named(missing), all.without(name), all)
  }
}

// The number of pieces that a shape is written with.
spec fn weight(shape: Shape) -> Int {
  claim result >= 1

  match shape {
    :range(_, _) | :named(_) => 1
    :tuple(fields) => 1 + fields.sum(field => weight(field))
    :variant(cases) => 1 + cases.sum(case => case.fields.sum(field => weight(field)))
  }
}

spec fn Resolver.source(self) -> Source {
  Source { shapes: @found.map(it => it.shape), definitions: SpecMap.of(@definitions) }
}

spec fn Resolver.weight_from(self, id: Int) -> Int {
  require 0 <= id <= @found.size
  claim result >= 0

  @source().shapes[id..].sum(it => weight(it))
}

// Whether the resolver has only added shapes. Unless it met a new name, they weigh at most `most`.
spec fn Resolver.follows(self, before: Resolver, most: Int) -> Bool {
  identical(@definitions, before.definitions)
    and before.source().shapes.is_prefix_of(@source().shapes)
    and @named_ids.size >= before.named_ids.size
    and (@named_ids.size > before.named_ids.size or @weight_from(0) <= before.weight_from(0) + most)
}

// Whether a value of the kind can be made of these parts.
spec fn is_made_of(kind: Kind, parts: [Size]) -> Bool {
  match kind {
    :range(_) => parts.is_empty()
    :tuple(fields) => parts == fields
    :variant(variant) => any case in variant.cases { case.fields == parts }
  }
}

spec fn are_recipes_of(recipes: [Recipe], kinds: [Kind]) -> Bool {
  (every recipe in recipes {
    recipe.shape < kinds.size and is_made_of(kinds[recipe.shape], recipe.parts)
  })
    and every shape, kind in kinds {
      every parts: List<Size> {
        if is_made_of(kind, parts) {
          any recipe in recipes { recipe.shape == shape and recipe.parts == parts }
        }
      }
    }
}

proof fn sizes_are_right(source: Source, kinds: [Kind], recipes: [Recipe], sizes: [Size?]) {
  require kinds.size <= Size.max_items()
  require source.is_described_by(kinds)
    and are_recipes_of(recipes, kinds)
    and sizes.size == kinds.size
  require every recipe in recipes {
    if are_sized(recipe.parts, sizes) { sizes[recipe.shape] is not none }
  }

  require every shape, size in sizes { size is none or can_make(recipes, shape) }
  claim every id, size in sizes { (size is not none) == source.has_values(id) }

  // The recipes add nothing to the shapes that have values, so all that they can make has values.
  spec made: List<Bool> = range_list(0, kinds.size).map(id => source.has_values(id))
  prove every recipe in recipes {
    if every part in recipe.parts { made.get(part) == true } { made.get(recipe.shape) == true }
  } by {
    parts_make_a_value(source, kinds[recipe.shape], recipe.shape, recipe.parts)
  }

  // The other way round, a value shows how to make its shape.
  prove every id, size in sizes {
    every value: Value {
      if source.has(id, value) { size is not none }
    }
  } by {
    value_has_a_size(source, kinds, recipes, sizes, id, value)
  }
}

proof fn value_has_a_size(
  source: Source,
  kinds: [Kind],
  recipes: [Recipe],
  sizes: [Size?],
  id: Int,
  value: Value,
) {
  require source.is_described_by(kinds)
    and are_recipes_of(recipes, kinds)
    and sizes.size == kinds.size
  require every recipe in recipes {
    if are_sized(recipe.parts, sizes) { sizes[recipe.shape] is not none }
  }

  require source.has(id, value)
  claim sizes[id] is not none

  kind_admits(source, kinds[id], id, value)
  prove every parts: List<Size> {
    if source.has_all(parts, fields_of(value)) { are_sized(parts, sizes) }
  } by {
    prove every index, part in parts { part < sizes.size and sizes[part] is not none } by {
      if value is :tuple(fields) {
        value_has_a_size(source, kinds, recipes, sizes, part, fields[index])
      }

      if value is :case(_, fields) {
        value_has_a_size(source, kinds, recipes, sizes, part, fields[index])
      }
    }
  }

  prove any parts: List<Size> { is_made_of(kinds[id], parts) and are_sized(parts, sizes) } by {
    if kinds[id] is :range(_) { prove is_made_of(kinds[id], []) and are_sized([], sizes) }
  }
}

proof fn parts_make_a_value(source: Source, kind: Kind, id: Int, parts: List<Size>) {
  require source.describes(kind, id) and is_made_of(kind, parts)
  require every part in parts { source.has_values(part) }
  claim source.has_values(id)

  parts_have_values(source, parts)
  prove every fields: List<Value> {
    if source.has_all(parts, fields) { source.has_values(id) }
  } by {
    if kind is :range(range) { kind_admits(source, kind, id, :number(range.low)) }
    if kind is :tuple(_) { kind_admits(source, kind, id, :tuple(fields)) }
    if kind is :variant(variant)
        and variant.cases.first_where(it => it.fields == parts) is some(case) {
      kind_admits(source, kind, id, :case(case.name, fields))
    }
  }
}

// A proof's slice can be of any size, but the fields have to fit in a real List.
proof fn parts_have_values(source: Source, parts: [Size]) {
  require parts.size <= Size.max_items() and every part in parts { source.has_values(part) }
  claim any fields: List<Value> { source.has_all(parts, fields) }

  if parts.last() is some(last) {
    parts_have_values(source, parts[..parts.size - 1])
    prove every fields: List<Value> {
      every value: Value {
        if source.has_all(parts[..parts.size - 1], fields) and source.has(last, value) {
          any all: List<Value> { source.has_all(parts, all) }
        }
      }
    } by {
      prove source.has_all(parts, fields + [value])
    }
  }
}

proof fn kind_admits(source: Source, kind: Kind, id: Int, value: Value) {
  require source.describes(kind, id)
  claim source.has(id, value) == match value {
    :number(number) => kind is :range(range) and range.has(number)
    :tuple(fields) => kind is :tuple(ids) and source.has_all(ids, fields)
    :case(name, fields) => kind is :variant(variant)
      and any case in variant.cases { case.name == name and source.has_all(case.fields, fields) }
  }

  prove every ids: List<Size> {
    every shapes: List<Shape> {
      if source.stand_for(ids, shapes) {
        source.has_all(ids, fields_of(value))
          == have_shapes(fields_of(value), shapes, source.definitions)
      }
    }
  }
}

proof fn still_describes(source: Source, more: Source, kind: Kind, id: Int) {
  require source.describes(kind, id)
    and source.shapes.is_prefix_of(more.shapes)
    and identical(source.definitions, more.definitions)
  claim more.describes(kind, id)
}

// Resolving a shape either meets a new name, or leaves less weight to resolve.
proof fn less_is_left(before: Resolver, after: Resolver, id: Int) {
  require 0 <= id < before.found.size and after.follows(before, weight(before.found[id].shape) - 1)
  claim before.named_ids.size <= after.named_ids.size <= after.definitions.size
  claim after.named_ids.size > before.named_ids.size
    or after.weight_from(id + 1) < before.weight_from(id)

  pigeonhole(after.named_ids.keys(), name => name, after.definitions.keys())
  spec few = before.source().shapes
  prove before.weight_from(0) == few[..id + 1].sum(it => weight(it)) + before.weight_from(id + 1)
}

proof fn has_a_number(schema: Schema, shape: Size) {
  require schema.is_possible(shape)
  claim if schema.kinds[shape] is :variant(variant) { variant.possible_count > 0 }

  prove every value: Value {
    if schema.source.has(shape, value) and schema.kinds[shape] is :variant(variant) {
      variant.possible_count > 0
    }
  } by {
    by_parts(schema, shape, value)
  }
}
