// The definitions and lemmas that only the proofs in translate.stet use.

part of translate

spec fn Translator.kind(self, id: Int) -> Kind {
  position = @positions.all.get(id) else return :tuple([])
  @schema.kinds.get(position.shape) else :tuple([])
}

// The number that the trial's point has for this position.
spec fn Translator.number(self, id: Int, trial: Trial) -> Int? {
  trial.probe.point.get(try @positions.all.get(id)?.tested_as)
}

spec fn Translator.fits(self, id: Int, pattern: Pattern) -> Bool {
  @positions.all.get(id) is some(position) and @schema.source.fits(position.shape, pattern)
}

spec fn Translator.can_read(self, id: Size, outer: Outer) -> Bool {
  @is_sound()
    and id < @positions.all.size
    and outer.depth <= @positions.all[id].path.size
    and @choices.know(outer)
}

// Whether the ways are safe to test in order, and only hold if the value has this position.
spec fn Translator.leads_to(self, id: Int, trial: Trial) -> Bool {
  @stay_inside(@ways, trial) and (not @ways.hold(trial.probe) or @part(id, trial) is not none)
}

// Whether the ways hold just when the earlier ones did and `is_match` says so.
spec fn Translator.narrows(
  self,
  earlier: Translator,
  id: Int,
  trial: Trial,
  is_match: Bool,
) -> Bool {
  if @admits(trial) and earlier.leads_to(id, trial) {
    @ways.hold(trial.probe) == (earlier.ways.hold(trial.probe) and is_match)
      and @stay_inside(@ways, trial)
  }
}

spec fn Translator.part_matches(self, id: Int, patterns: [Pattern], trial: Trial) -> Bool {
  @part(id, trial) is some(part) and any pattern in patterns { matches(pattern, part) }
}

// Whether the ways have been narrowed to the parts whose first fields match these patterns, given
// that they already asked for this case.
spec fn Translator.narrows_fields(
  self,
  earlier: Translator,
  id: Size,
  case: Size,
  patterns: [Pattern],
  trial: Trial,
) -> Bool {
  if not earlier.ways.hold(trial.probe) or earlier.number(id, trial) == case {
    @narrows(
      earlier,
      id,
      trial,
      earlier.part(id, trial) is some(part) and starts_to_match(patterns, part),
    )
  }
}

spec fn starts_to_match(patterns: [Pattern], part: Value) -> Bool {
  every index, pattern in patterns {
    fields_of(part).get(index) is some(field) and matches(pattern, field)
  }
}

spec fn have_same_tests(a: Ways, b: Ways) -> Bool {
  every probe: Probe {
    a.hold(probe) == b.hold(probe)
      and every id: Size { a.look_at(probe, id) == b.look_at(probe, id) }
  }
}

// What's known of some ways stays true as the translator goes on.
pub proof fn carries_over(few: Translator, more: Translator, ways: Ways) {
  require more.follows(few)
  claim if few.made(ways) { more.made(ways) }
  claim every trial: Trial {
    if more.admits(trial) { few.admits(trial) }
  }

  claim every trial: Trial {
    if few.stay_inside(ways, trial) { more.stay_inside(ways, trial) }
  }
}

proof fn has_its_number(translator: Translator, id: Size, trial: Trial) {
  require id < translator.positions.all.size

  spec kind = translator.kind(id)
  claim if translator.admits(trial) and translator.part(id, trial) is some(part) {
    translator.schema.source.has(translator.positions.all[id].shape, part)
      and translator.number(id, trial) is some(number)
      and kind.number_of(part) == number
      and kind.allows(number)
      and fields_of(part).size == kind.fields(number).size
  }

  if translator.admits(trial) and translator.part(id, trial) is some(part) {
    by_parts(translator.schema, translator.positions.all[id].shape, part)
  }
}

// Matching one more field means matching the part at that field's position.
proof fn next_field(
  start: Translator,
  before: Translator,
  middle: Translator,
  after: Translator,
  id: Size,
  inner: Size,
  case: Size,
  patterns: [Pattern],
  index: Size,
  trial: Trial,
) {
  require before.follows(start)
    and middle.follows(before)
    and after.follows(middle)
    and middle.ways == before.ways
  require middle.positions.are_in(middle.schema)
    and middle.positions.ids.get(Field { parent: id, case, index }) == inner
  require id < start.positions.all.size
    and index < patterns.size
    and index < start.kind(id).fields(case).size
  require before.narrows_fields(start, id, case, patterns[..index], trial)
  require after.narrows(middle, inner, trial, after.part_matches(inner, [patterns[index]], trial))
  claim after.narrows_fields(start, id, case, patterns[..index + 1], trial)

  carries_over(before, middle, before.ways)
  carries_over(middle, after, before.ways)
  has_its_number(middle, id, trial)
  if after.admits(trial)
      and start.part(id, trial) is some(part)
      and start.number(id, trial) == case {
    prove after.part(inner, trial) == fields_of(part)[index]
  }
}

// Where the pattern for this position is, when only fields lead to it from `outer`.
spec fn Translator.spot(self, id: Int, outer: Outer) -> Spot {
  position = @positions.all.get(id) else return outer.spot()
  Spot {
    row: outer.row,
    place: outer.place + position.path[min(outer.depth, position.path.size)..],
  }
}

// Whether all that comes before this position's pattern has been recorded. `is_there` says that the
// row really has that pattern.
spec fn Translator.is_ready(self, id: Size, outer: Outer, trial: Trial, is_there: Bool) -> Bool {
  spot = @spot(id, outer)
  @leads_to(id, trial)
    and @choices.are_right(trial)
    and trial.reaches(spot) == trial.reaches(outer.spot())
    and if trial.reaches(spot) {
      is_there and trial.part(spot) == @part(id, trial) and @tracks(@ways, trial)
    }
}

spec fn Translator.records(
  self,
  earlier: Translator,
  id: Size,
  outer: Outer,
  trial: Trial,
  is_there: Bool,
) -> Bool {
  if @admits(trial) and earlier.is_ready(id, outer, trial, is_there) {
    @has_recorded(earlier, earlier.spot(id, outer), @ways, trial)
  }
}

spec fn are_fields_at(trial: Trial, spot: Spot, fields: [Pattern]) -> Bool {
  trial.pattern(spot) is some(pattern) and pattern is not :choice(_) and parts_of(pattern) == fields
}

// The same, for this many of a tuple's or a case's fields.
spec fn Translator.records_fields(
  self,
  earlier: Translator,
  id: Size,
  outer: Outer,
  case: Size,
  fields: [Pattern],
  count: Int,
  trial: Trial,
) -> Bool {
  spot = earlier.spot(id, outer)
  if @admits(trial)
      and earlier.is_ready(id, outer, trial, are_fields_at(trial, spot, fields))
      and (not earlier.ways.hold(trial.probe) or earlier.number(id, trial) == case) {
    @choices.are_right(trial)
      and if trial.reaches(spot) {
        @tracks(@ways, trial) and trial.is_covered_up_to(@choices.spots(), spot, count)
      } else {
        @reaches_as(earlier, trial)
      }
  }
}

proof fn field_is_recorded(
  start: Translator,
  before: Translator,
  middle: Translator,
  after: Translator,
  id: Size,
  inner: Size,
  outer: Outer,
  case: Size,
  patterns: [Pattern],
  index: Size,
  trial: Trial,
) {
  require before.follows(start) and middle.follows(before) and after.follows(middle)
  require middle.ways == before.ways and identical(middle.choices, before.choices)
  require middle.positions.are_in(middle.schema)
    and middle.positions.ids.get(Field { parent: id, case, index }) == inner
  require start.can_read(id, outer)
    and index < patterns.size
    and index < start.kind(id).fields(case).size
  require before.narrows_fields(start, id, case, patterns[..index], trial)
  require before.records_fields(start, id, outer, case, patterns, index, trial)

  spec spot = start.spot(id, outer)

  require after.records(
    middle,
    inner,
    outer,
    trial,
    trial.pattern(middle.spot(inner, outer)) == patterns[index],
  )

  claim after.records_fields(start, id, outer, case, patterns, index + 1, trial)

  if not (after.admits(trial)
      and start.is_ready(id, outer, trial, are_fields_at(trial, spot, patterns))
      and (not start.ways.hold(trial.probe) or start.number(id, trial) == case)) {
    return
  }

  carries_over(before, middle, before.ways)
  carries_over(middle, after, before.ways)
  has_its_number(middle, id, trial)
  one_step(trial, spot, index)
  prove middle.spot(inner, outer) == spot.then(index)

  prove middle.is_ready(inner, outer, trial, trial.pattern(spot.then(index)) == patterns[index])
  stays_covered(trial, before.choices.spots(), after.choices.spots(), spot, index)
}

// The same, for this many of a choice's alternatives, whose ways are `ways`.
spec fn Translator.records_alternatives(
  self,
  earlier: Translator,
  id: Size,
  outer: Outer,
  alternatives: [Pattern],
  count: Int,
  ways: Ways,
  trial: Trial,
) -> Bool {
  spot = earlier.spot(id, outer)
  if @admits(trial) and earlier.is_ready(id, outer, trial, trial.has_choice(spot, alternatives)) {
    @choices.are_right(trial)
      and (not trial.reaches(spot) or trial.is_covered_up_to(@choices.spots(), spot, count))
      and if trial.reaches(spot) and ways.hold(trial.probe) {
        @tracks(ways, trial)
      } else {
        @reaches_as(earlier, trial)
      }
  }
}

// Whether this alternative has been recorded with a new watch, and the ways are `before` with that
// watch.
spec fn Translator.has_started(
  self,
  earlier: Translator,
  id: Size,
  site: Site,
  index: Size,
  before: Ways,
  inside: Outer,
) -> Bool {
  spot = site.spot().then(index)
  watch = Size.of(earlier.choices.watches.size) else return false
  position = earlier.positions.all.get(id) else return false
  inside.spot() == spot
    and @choices.add_watch(earlier.choices, watch, spot)
    and @choices.spots() == earlier.choices.spots() + [spot]
    and (every probe: Probe {
      every other: Size {
        @ways.watch(probe, other)
          == (before.watch(probe, other) or (other == watch and before.hold(probe)))
      }
    })
    and every trial: Trial {
      if earlier.choices.are_right(trial) and is_at_single(trial, site, index, position.tested_as) {
        @choices.are_right(trial)
      }
    }
}

proof fn alternative_is_recorded(
  start: Translator,
  before: Translator,
  middle: Translator,
  after: Translator,
  id: Size,
  site: Site,
  inside: Outer,
  alternatives: [Pattern],
  index: Size,
  few: Ways,
  more: Ways,
  trial: Trial,
) {
  spec outer = site.outer
  spec spot = start.spot(id, outer)

  require before.follows(start) and middle.follows(before) and after.follows(middle)
  require start.can_read(id, outer) and index < alternatives.size
  require site.spot() == spot and inside.depth == start.positions.all[id].path.size
  require middle.has_started(before, id, site, index, start.ways, inside)
    and have_same_tests(middle.ways, start.ways)
  require Translator { ..before, ways: few }.narrows(
    start,
    id,
    trial,
    start.part_matches(id, alternatives[..index], trial),
  )
  require before.records_alternatives(start, id, outer, alternatives, index, few, trial)
  require after.narrows(middle, id, trial, after.part_matches(id, [alternatives[index]], trial))
  require after.records(
    middle,
    id,
    inside,
    trial,
    trial.pattern(middle.spot(id, inside)) == alternatives[index],
  )
  require more.hold(trial.probe) == (few.hold(trial.probe) or after.ways.hold(trial.probe))
  require every watch: Size {
    more.watch(trial.probe, watch)
      == if few.hold(trial.probe) {
        few.watch(trial.probe, watch)
      } else {
        after.ways.watch(trial.probe, watch)
      }
  }

  claim after.records_alternatives(start, id, outer, alternatives, index + 1, more, trial)

  if not (after.admits(trial)
      and start.is_ready(id, outer, trial, trial.has_choice(spot, alternatives))) {
    return
  }

  spec next = spot.then(index)
  carries_over(start, middle, start.ways)
  carries_over(before, after, few)
  carries_over(middle, after, few)
  has_its_number(start, id, trial)
  one_step(trial, spot, index)
  prove middle.spot(id, inside) == next
  prove middle.part(id, trial) == start.part(id, trial)
    and after.part(id, trial) == start.part(id, trial)
  prove is_at_single(trial, site, index, start.positions.all[id].tested_as)
  prove middle.leads_to(id, trial)
  prove trial.reaches(next)
    == (trial.reaches(spot) and not few.hold(trial.probe) and after.ways.hold(trial.probe))
  prove middle.is_ready(id, inside, trial, trial.pattern(next) == alternatives[index])
  stays_covered(trial, before.choices.spots(), after.choices.spots(), spot, index)
  prove after.choices.spots()[before.choices.spots().size] == next
}
