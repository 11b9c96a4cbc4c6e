// The definitions and lemmas that only the proofs in choices.stet use.

part of choices

spec fn spots_of(alternatives: [Alternative]) -> [Spot] { alternatives.map(it => it.spot()) }

// Whether the value takes the alternative just when it reaches the watch and takes one of its
// ranges.
spec fn Alternative.is_right(self, trial: Trial, reaches_watch: Bool, range: Int?) -> Bool {
  @site.is_right(trial)
    and (not trial.reaches(@site.spot()) or trial.is_offered(@site.spot(), @index))
    and trial.reaches(@spot())
      == (reaches_watch and range is some(at) and @ranges.low <= at <= @ranges.high)
}

// A trial, and the part and the number that it has at a flat choice, if it reaches that choice.
spec data Visit { trial: Trial, is_there: Bool, part: Value, number: Int }

// Whether the value reaches this part of the flat choice just when no earlier range has its number.
spec fn Visit.starts(
  self,
  site: Site,
  patterns: [Pattern],
  earlier: [Range],
  schema: Schema,
  shape: Size,
) -> Bool {
  (not @is_there
      or (schema.source.has(shape, @part) and schema.kinds.get(shape)?.number_of(@part) == @number))
    and site.is_right(@trial)
    and @trial.reaches(site.spot())
      == (@is_there
        and not is_among(@number, earlier)
        and any pattern in patterns { matches(pattern, @part) })
    and if @trial.reaches(site.spot()) {
      @trial.has_choice(site.spot(), patterns) and @trial.part(site.spot()) == @part
    }
}

spec fn Visit.agrees(self, alternatives: [Alternative], start: Int, ranges: [Range]) -> Bool {
  every id, alternative in alternatives {
    if id >= start {
      alternative.ranges.high < ranges.size
        and alternative.is_right(@trial, @is_there, first_range(ranges, @number))
    }
  }
}

// What `add_ranges` has recorded so far.
spec data Record { alternatives: List<Alternative>, ranges: List<Range> }

// Whether the record is right for the visit, and has gone from `start` through this many of the
// patterns.
spec fn Visit.is_recorded(
  self,
  site: Site,
  patterns: [Pattern],
  count: Int,
  start: Record,
  now: Record,
  schema: Schema,
  shape: Size,
) -> Bool {
  if @starts(site, patterns, start.ranges, schema, shape) {
    @agrees(now.alternatives, start.alternatives.size, now.ranges)
      and @trial.is_covered_up_to(spots_of(now.alternatives), site.spot(), count)
  }
}

// `inner` is the record before the alternative's own ranges were filled in.
proof fn one_more_alternative(
  visit: Visit,
  site: Site,
  patterns: [Pattern],
  index: Size,
  start: Record,
  before: Record,
  pushed: Record,
  inner_site: Site,
  inner: Record,
  after: Record,
  schema: Schema,
  shape: Size,
) {
  spec id = before.alternatives.size

  require index < patterns.size and start.alternatives.size <= id < after.alternatives.size
  require before.ranges.is_prefix_of(after.ranges)
    and before.alternatives.is_prefix_of(after.alternatives)
  require adds_matches(start.ranges, before.ranges, patterns[..index], schema, shape)
  require adds_matches(before.ranges, after.ranges, [patterns[index]], schema, shape)
  require visit.is_recorded(site, patterns, index, start, before, schema, shape)

  spec added = after.alternatives[id]

  require identical(added.site.value, site)
    and added.index == index
    and added.ranges.low == before.ranges.size
    and added.ranges.high == after.ranges.size - 1
  require if patterns[index] is :choice(parts) {
    inner_site.spot() == added.spot()
      and inner_site.outer.spot() == added.spot()
      and pushed.ranges == before.ranges
      and pushed.alternatives.size == id + 1
      and inner.ranges == after.ranges
      and inner.alternatives.size == after.alternatives.size
      and identical(inner.alternatives[id + 1..], after.alternatives[id + 1..])
      and spots_of(inner.alternatives) == spots_of(after.alternatives)
      and visit.is_recorded(inner_site, parts, parts.size, pushed, inner, schema, shape)
  } else {
    after.alternatives.size == id + 1
      and every field in parts_of(patterns[index]) { field is :wildcard }
  }

  claim visit.is_recorded(site, patterns, index + 1, start, after, schema, shape)

  if not visit.starts(site, patterns, start.ranges, schema, shape) { return }

  spec trial = visit.trial
  spec listed = spots_of(after.alternatives)
  one_step(trial, site.spot(), index)
  stays_covered(trial, spots_of(before.alternatives), listed, site.spot(), index)
  is_covered_by_parts(trial, listed, added.spot())
  wildcards_are_covered(trial, listed, added.spot())
}

proof fn flat_choice_is_right(
  trial: Trial,
  site: Site,
  patterns: [Pattern],
  position: Size,
  few: Choices,
  more: Choices,
  schema: Schema,
  shape: Size,
) {
  spec watch = few.watches.size

  require more.follow(few)
    and few.watch_spots.size == watch
    and more.watch_spots == few.watch_spots + [site.spot()]
  require more.watches.size == watch + 1 and more.watches[watch].position == position
  require every id in few.alternatives.size..more.alternatives.size {
    more.alternatives[id].watch == watch
  }

  spec start = Record { alternatives: few.alternatives, ranges: [] }
  spec end = Record { alternatives: more.alternatives, ranges: more.watches[watch].ranges }

  require every visit: Visit {
    visit.is_recorded(site, patterns, patterns.size, start, end, schema, shape)
  }

  require few.are_right(trial) and is_at_flat_choice(trial, site, patterns, position, schema, shape)

  claim more.are_right(trial)
    and (not trial.reaches(site.spot()) or trial.is_covered(more.spots(), site.spot()))

  spec visit = Visit {
    trial,
    is_there: trial.reaches(site.spot()),
    part: trial.part(site.spot()) else trial.value,
    number: trial.probe.point.get(position) else 0,
  }

  matches_there(trial, site.spot())
  prove visit.starts(site, patterns, [], schema, shape)
  prove visit.is_recorded(site, patterns, patterns.size, start, end, schema, shape)
  is_covered_by_parts(trial, more.spots(), site.spot())
}

spec fn Alternative.is_taken(self, taken: [NumberSet]) -> Bool {
  taken.get(@watch) is some(set) and set.meets(@ranges)
}

spec fn is_entered(
  outer: Outer,
  alternatives: [Alternative],
  taken: [NumberSet],
  unreachable: [Size],
) -> Bool {
  id = outer.alternative else return not unreachable.has(outer.row)
  alternatives.get(id) is some(it) and it.is_taken(taken)
}

// Whether one of the first few alternatives is at this spot, and isn't taken though its choice is
// reached.
spec fn is_listed(
  alternatives: [Alternative],
  count: Int,
  spot: Spot,
  taken: [NumberSet],
  unreachable: [Size],
) -> Bool {
  any id, it in alternatives {
    id < count
      and it.spot() == spot
      and is_entered(it.site.outer, alternatives, taken, unreachable)
      and not it.is_taken(taken)
  }
}
