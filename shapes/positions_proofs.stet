// The definitions and lemmas that only the proofs in positions.stet use.

part of positions

// Whether the ways are safe to test in order, and only hold if the value has this position.
spec fn Positions.lead_to(self, schema: Schema, ways: Ways, id: Int, sample: Sample) -> Bool {
  @stay_inside(schema, ways, sample)
    and (not ways.hold(sample.point, sample.sets) or @part(schema, id, sample.value) is not none)
}

// Whether `after` holds just when `before` does and the part at this position matches.
spec fn Positions.narrow(
  self,
  schema: Schema,
  earlier: Positions,
  before: Ways,
  id: Int,
  after: Ways,
  sample: Sample,
  is_match: Bool,
) -> Bool {
  if @encode(schema, sample) and earlier.lead_to(schema, before, id, sample) {
    @express(schema, after, sample, before.hold(sample.point, sample.sets) and is_match)
  }
}

// Whether the part has this case, and its first fields match these patterns.
spec fn starts_to_match(kind: Kind, case: Size, patterns: [Pattern], part: Value) -> Bool {
  kind.number_of(part) == case and every index, pattern in patterns {
    fields_of(part).get(index) is some(field) and matches(pattern, field)
  }
}

proof fn with_more_positions(
  few: Positions,
  more: Positions,
  schema: Schema,
  ways: Ways,
  sample: Sample,
) {
  require more.follow(few)
  claim if more.encode(schema, sample) { few.encode(schema, sample) }
  claim if few.stay_inside(schema, ways, sample) { more.stay_inside(schema, ways, sample) }
}

// Matching one more field means matching the part at that field's position.
proof fn next_field(
  positions: Positions,
  schema: Schema,
  id: Size,
  inner: Size,
  case: Size,
  patterns: [Pattern],
  index: Size,
  sample: Sample,
) {
  require positions.are_in(schema) and positions.ids.get(Field { parent: id, case, index }) == inner
  require positions.encode(schema, sample) and index < patterns.size

  spec kind = schema.kinds[positions.all[id].shape]
  claim if positions.part(schema, id, sample.value) is some(part) {
    if starts_to_match(kind, case, patterns[..index], part) {
      positions.part(schema, inner, sample.value) is some(field)
        and starts_to_match(kind, case, patterns[..index + 1], part)
          == matches(patterns[index], field)
    } else {
      not starts_to_match(kind, case, patterns[..index + 1], part)
    }
  }

  if positions.part(schema, id, sample.value) is some(part) {
    by_parts(schema, positions.all[id].shape, part)
  }
}
