// The definitions and lemmas that only the proofs in translate.stet use.

part of translate

spec fn Translator.kind(self, id: Int) -> Kind {
  position = @positions.all.get(id) else return :tuple([])
  @schema.kinds.get(position.shape) else :tuple([])
}

spec fn Translator.fits(self, id: Int, pattern: Pattern) -> Bool {
  @positions.all.get(id) is some(position) and @schema.source.fits(position.shape, pattern)
}

spec fn Translator.can_read(self, id: Size, outer: Outer) -> Bool {
  @is_sound()
    and id < @positions.all.size
    and outer.depth <= @positions.all[id].path.size
    and @choices.know(outer)
}

// Whether the ways are safe to test in order, and only hold if the value has this position.
spec fn Translator.leads_to(self, id: Int, trial: Trial) -> Bool {
  @stay_inside(@ways, trial) and (not @ways.hold(trial.probe) or @part(id, trial) is not none)
}

// Whether the ways hold just when the earlier ones did and `is_match` says so.
spec fn Translator.narrows(
  self,
  earlier: Translator,
  id: Int,
  trial: Trial,
  is_match: Bool,
) -> Bool {
  if @admits(trial) and earlier.leads_to(id, trial) {
    @ways.hold(trial.probe) == (earlier.ways.hold(trial.probe) and is_match)
      and @stay_inside(@ways, trial)
  }
}

spec fn Translator.part_matches(self, id: Int, patterns: [Pattern], trial: Trial) -> Bool {
  @part(id, trial) is some(part) and any pattern in patterns { matches(pattern, part) }
}

// Whether the ways have been narrowed to the parts whose first fields match these patterns, given
// that they already asked for this case.
spec fn Translator.narrows_fields(
  self,
  earlier: Translator,
  id: Size,
  case: Size,
  patterns: [Pattern],
  trial: Trial,
) -> Bool {
  if not earlier.ways.hold(trial.probe) or trial.probe.point.get(id) == case {
    @narrows(
      earlier,
      id,
      trial,
      earlier.part(id, trial) is some(part) and starts_to_match(patterns, part),
    )
  }
}

spec fn starts_to_match(patterns: [Pattern], part: Value) -> Bool {
  every index, pattern in patterns {
    fields_of(part).get(index) is some(field) and matches(pattern, field)
  }
}

spec fn are_alike(a: Ways, b: Ways) -> Bool {
  every probe: Probe {
    a.hold(probe) == b.hold(probe)
      and every id: Size { a.look_at(probe, id) == b.look_at(probe, id) }
  }
}

// What's known of some ways stays true as the translator goes on.
pub proof fn carries_over(few: Translator, more: Translator, ways: Ways) {
  require more.follows(few)
  claim if few.made(ways) { more.made(ways) }
  claim every trial: Trial {
    if more.admits(trial) { few.admits(trial) }
  }

  claim every trial: Trial {
    if few.stay_inside(ways, trial) { more.stay_inside(ways, trial) }
  }
}

proof fn has_its_number(translator: Translator, id: Size, trial: Trial) {
  require id < translator.positions.all.size

  spec kind = translator.kind(id)
  claim if translator.admits(trial) and translator.part(id, trial) is some(part) {
    translator.schema.source.has(translator.positions.all[id].shape, part)
      and trial.probe.point.get(id) is some(number)
      and kind.number_of(part) == number
      and kind.allows(number)
      and fields_of(part).size == kind.fields(number).size
  }

  if translator.admits(trial) and translator.part(id, trial) is some(part) {
    by_parts(translator.schema, translator.positions.all[id].shape, part)
  }
}

// Matching one more field means matching the part at that field's position.
proof fn next_field(
  start: Translator,
  before: Translator,
  middle: Translator,
  after: Translator,
  id: Size,
  inner: Size,
  case: Size,
  patterns: [Pattern],
  index: Size,
  trial: Trial,
) {
  require before.follows(start)
    and middle.follows(before)
    and after.follows(middle)
    and middle.ways == before.ways
  require middle.positions.are_in(middle.schema)
    and middle.positions.ids.get(Field { parent: id, case, index }) == inner
  require id < start.positions.all.size
    and index < patterns.size
    and index < start.kind(id).fields(case).size
  require before.narrows_fields(start, id, case, patterns[..index], trial)
  require after.narrows(middle, inner, trial, after.part_matches(inner, [patterns[index]], trial))
  claim after.narrows_fields(start, id, case, patterns[..index + 1], trial)

  carries_over(before, middle, before.ways)
  carries_over(middle, after, before.ways)
  has_its_number(middle, id, trial)
  if after.admits(trial)
      and start.part(id, trial) is some(part)
      and trial.probe.point.get(id) == case {
    prove middle.part(id, trial) == part
    prove middle.part(inner, trial) == fields_of(part)[index]
    prove after.part(inner, trial) == fields_of(part)[index]
    prove starts_to_match(patterns[..index + 1], part)
      == (starts_to_match(patterns[..index], part)
        and matches(patterns[index], fields_of(part)[index]))
  }
}
