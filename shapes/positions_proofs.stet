// The definitions and lemmas that only the proofs in positions.stet use.

part of positions

// Whether the conditions are safe to test in order, and only hold if the value has this position.
spec fn Positions.lead_to(
  self,
  schema: Schema,
  conditions: [Condition],
  id: Int,
  sample: Sample,
) -> Bool {
  @stay_inside(schema, conditions, sample)
    and (not all_hold(conditions, sample.point, []) or @part(schema, id, sample.value) is not none)
}

// How things stood when a pattern was begun, and the position that it's for.
spec data Start { positions: Positions, conditions: List<Condition>, id: Size }

// Whether the conditions add to those at the start that the part has this case, and that its first
// fields match these patterns.
spec fn Positions.express_fields(
  self,
  schema: Schema,
  start: Start,
  conditions: [Condition],
  is_possible: Bool,
  case: Size,
  patterns: [Pattern],
  sample: Sample,
) -> Bool {
  position = @all.get(start.id) else return false
  kind = schema.kinds.get(position.shape) else return false
  is_match = all_hold(start.conditions, sample.point, [])
    and @part(schema, start.id, sample.value) is some(part)
    and starts_to_match(kind, case, patterns, part)
  if @encode(schema, sample)
      and start.positions.lead_to(schema, start.conditions, start.id, sample) {
    @express(schema, conditions, is_possible, sample, is_match)
  } else {
    true
  }
}

// Whether the part has this case, and its first fields match these patterns.
spec fn starts_to_match(kind: Kind, case: Size, patterns: [Pattern], part: Value) -> Bool {
  kind.number_of(part) == case and every index, pattern in patterns {
    fields_of(part).get(index) is some(field) and matches(pattern, field)
  }
}

proof fn with_more_positions(
  few: Positions,
  more: Positions,
  schema: Schema,
  conditions: [Condition],
  sample: Sample,
) {
  require few.all.is_prefix_of(more.all)
  claim if more.encode(schema, sample) { few.encode(schema, sample) }
  claim if few.stay_inside(schema, conditions, sample) {
    more.stay_inside(schema, conditions, sample)
  }
}

// Matching one more field means matching the part at that field's position.
proof fn next_field(
  positions: Positions,
  schema: Schema,
  id: Size,
  inner: Size,
  case: Size,
  patterns: [Pattern],
  index: Size,
  sample: Sample,
) {
  require positions.are_in(schema) and positions.ids.get(Field { parent: id, case, index }) == inner
  require positions.encode(schema, sample) and index < patterns.size

  spec kind = schema.kinds[positions.all[id].shape]
  claim if positions.part(schema, id, sample.value) is some(part) {
    if starts_to_match(kind, case, patterns[..index], part) {
      positions.part(schema, inner, sample.value) is some(field)
        and starts_to_match(kind, case, patterns[..index + 1], part)
          == matches(patterns[index], field)
    } else {
      not starts_to_match(kind, case, patterns[..index + 1], part)
    }
  }

  if positions.part(schema, id, sample.value) is some(part) {
    by_parts(schema, positions.all[id].shape, part)
  }
}
