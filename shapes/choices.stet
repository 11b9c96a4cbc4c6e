// Records the alternatives of a table's choices, and lists those that no value takes.

part choices_proofs, unused_proofs

import ../core/budget { Budget, TooMuchWork }
import ../core/numbers { NumberSet, is_among }
import ../core/rules { Range, Rule, is_inside }
import ../core/solve { Problem }
import ../core/watch { Watch, first_range, is_taken, is_watched }
import ../core/ways { Probe }
import ./flat { every_number, looks_flat, range_of }
import ./meaning {
  goes_to, has_shape, is_alternative, is_outermost_unused, is_used, matches, parts_of,
}
import ./pattern { Pattern, PatternTooDeep, max_nesting }
import ./positions { Position, Sample }
import ./regions { Region, has_a_point, has_a_value }
import ./schema { Schema, Shape }
import ./source { patterns_of_kind }
import ./spots {
  Spot, Trial, at_the_top, is_covered_by_parts, is_outermost_if_offered, matches_there, one_step,
  stays_covered, wildcards_are_covered,
}
import ./value { Value }

// In memory, each of these is worth about this many steps of building the tree. An entry in the
// list also takes one for each index in its place.
const steps_per_alternative = 6
const steps_per_watch = 6
const steps_per_entry = 2

// `place` has the index of each field and each alternative on the way from the row's pattern, and
// ends with this alternative's own.
pub data Unused { row: Size, place: List<Int> }

// This isn't a method of Unused, since the package would then have to export Spot.
pub spec fn spot_of(entry: Unused) -> Spot { Spot { row: entry.row, place: entry.place } }

Unused is Shown {
  fn text(self) -> Text { "in row {@row}, the alternative at {@place} is unused" }
}

// What a pattern is inside: its row, and the innermost alternative, if there is one. `depth` is the
// size of that one's path.
pub data Outer {
  row: Size,
  alternative: Size? = none,
  depth: Size = 0,
  place: ProofOnly<List<Int>> = proof_only([]),
}

pub spec fn Outer.spot(self) -> Spot { Spot { row: @row, place: @place } }

// Where a choice is. `fields` leads to it from what it's inside, since a whole place for each would
// multiply a pattern's size by its depth. `depth` is the size of its path.
pub data Site { outer: Outer, fields: List<Int>, depth: Size }

pub spec fn Site.spot(self) -> Spot { Spot { row: @outer.row, place: @outer.place + @fields } }

// Whether the value gets here just when it gets to what the site is inside.
pub spec fn Site.is_right(self, trial: Trial) -> Bool {
  trial.reaches(@spot()) == trial.reaches(@outer.spot())
}

// What's inside the alternative that has this id, and this index in the choice.
pub fn Site.inside(self, id: Size, index: ProofOnly<Size>) -> Outer {
  Outer {
    row: @outer.row,
    alternative: id,
    depth: @depth,
    place: proof_only(@spot().then(index).place),
  }
}

// A value takes an alternative when its point takes one of these ranges of this watch.
data Alternative { site: Frozen<Site>, index: Size, watch: Size, ranges: Range }

spec fn Alternative.spot(self) -> Spot { @site.spot().then(@index) }

// The alternatives are in the order that they're written in.
pub type Choices {
  pub readonly watches: List<Watch> = [],
  alternatives: List<Alternative> = [],
  // A value's point has a watch when the value reaches its spot.
  watch_spots: ProofOnly<List<Spot>> = proof_only([]),
}

pub spec fn Choices.are_valid(self, position_count: Int) -> Bool {
  (every watch in @watches { watch.position < position_count })
    and (every alternative in @alternatives { alternative.watch < @watches.size })
    and are_linked(@alternatives)
    and @watch_spots.size == @watches.size
}

spec fn are_linked(alternatives: [Alternative]) -> Bool {
  every id, alternative in alternatives { is_known(alternative.site.outer, alternatives[..id]) }
}

spec fn is_known(outer: Outer, alternatives: [Alternative]) -> Bool {
  if outer.alternative is some(id) {
    id < alternatives.size and alternatives[id].spot() == outer.spot()
  } else {
    outer.place.size == 0
  }
}

pub spec fn Choices.know(self, outer: Outer) -> Bool { is_known(outer, @alternatives) }

// Whether they only add to the earlier ones.
pub spec fn Choices.follow(self, earlier: Choices) -> Bool {
  earlier.watches.is_prefix_of(@watches)
    and earlier.alternatives.is_prefix_of(@alternatives)
    and earlier.spots().is_prefix_of(@spots())
}

pub spec fn Choices.spots(self) -> [Spot] { spots_of(@alternatives) }

pub spec fn Choices.are_before(self, row: Int) -> Bool {
  every spot in @spots() { spot.row < row }
}

// Whether all that has been added is in this row.
pub spec fn Choices.add_to(self, earlier: Choices, row: Size) -> Bool {
  every id in earlier.spots().size..@spots().size { @spots()[id].row == row }
}

pub spec fn Choices.is_reached(self, watch: Size, trial: Trial) -> Bool {
  @watch_spots.get(watch) is some(spot) and trial.reaches(spot)
}

// Whether the watches say truly which alternatives the value takes.
pub spec fn Choices.are_right(self, trial: Trial) -> Bool {
  opaque

  every alternative in @alternatives {
    @watches.get(alternative.watch) is some(watch)
      and alternative.is_right(
        trial,
        @is_reached(alternative.watch, trial),
        watch.index_for(trial.probe.point),
      )
  }
}

// Whether the only new watch is this one, for this spot.
pub spec fn Choices.add_watch(self, earlier: Choices, watch: Size, spot: Spot) -> Bool {
  every trial: Trial {
    not earlier.is_reached(watch, trial) and every id: Size {
      @is_reached(id, trial)
        == if id == watch { trial.reaches(spot) } else { earlier.is_reached(id, trial) }
    }
  }
}

pub fn Choices.new() -> Choices { Choices {} }

// Records an alternative that has ways of its own, and returns its id and the watch for those ways.
pub fn Choices.add_single(
  edit self,
  site: Frozen<Site>,
  index: Size,
  position: Position,
  edit budget: Budget,
) -> (Size, Size) fails TooMuchWork {
  proved require @know(site.outer) and any count: Size { @are_valid(count) }
  claim if succeeds {
    @follow(old self)
      and @know(site.inside(result.0, proof_only(index)))
      and result.1 < @watches.size
  }

  claim if succeeds {
    every count: Size {
      if (old self).are_valid(count) and position.tested_as < count { @are_valid(count) }
    }
  }

  claim if succeeds {
    @add_watch(old self, result.1, site.spot().then(index))
      and @spots() == (old self).spots() + [site.spot().then(index)]
  }

  claim if succeeds {
    every trial: Trial {
      if (old self).are_right(trial) and is_at_single(trial, site, index, position.tested_as) {
        @are_right(trial)
      }
    }
  }

  budget.spend(steps_per_alternative + steps_per_watch)
  (id, watch) = (@alternatives.size, @watches.size)
  @alternatives.push(Alternative { site, index, watch, ranges: Range { low: 0, high: 0 } })
  @watches.push(position.watch([every_number]))
  @watch_spots = proof_only(@watch_spots + [site.spot().then(index)])
  (id, watch)
}

// Whether the value is offered this alternative and has a number at this position, if it gets to
// the site at all.
pub spec fn is_at_single(trial: Trial, site: Site, index: Size, position: Size) -> Bool {
  site.is_right(trial)
    and if trial.reaches(site.spot()) {
      trial.is_offered(site.spot(), index)
        and trial.probe.point.get(position) is some(number)
        and every_number.low <= number <= every_number.high
    }
}

// Records all the alternatives of a flat choice, and returns the one watch that they share.
pub fn Choices.add_flat(
  edit self,
  site: Frozen<Site>,
  schema: Schema,
  position: Position,
  patterns: [Pattern],
  edit budget: Budget,
) -> Size fails TooMuchWork | TooDeep {
  proved require are_flat(patterns, schema, position.shape) and @know(site.outer)
  proved require any count: Size { @are_valid(count) }
  claim if succeeds { @follow(old self) and result < @watches.size }
  claim if succeeds {
    every count: Size {
      if (old self).are_valid(count) and position.tested_as < count { @are_valid(count) }
    }
  }

  claim if succeeds {
    adds_matches([], @watches[result].ranges, patterns, schema, position.shape)
  }

  claim if succeeds {
    @add_watch(old self, result, site.spot()) and @add_to(old self, site.outer.row)
  }

  claim if succeeds {
    every trial: Trial {
      if (old self).are_right(trial)
          and is_at_flat_choice(trial, site, patterns, position.tested_as, schema, position.shape) {
        @are_right(trial)
          and (not trial.reaches(site.spot()) or trial.is_covered(@spots(), site.spot()))
      }
    }
  } by {
    flat_choice_is_right(
      trial,
      site,
      patterns,
      position.tested_as,
      old self,
      self,
      schema,
      position.shape,
    )
  }

  budget.spend(steps_per_watch)
  watch = @watches.size
  var ranges = List<Range>()
  add_ranges(
    site,
    schema,
    position.shape,
    watch,
    patterns,
    edit @alternatives,
    edit ranges,
    edit budget,
  )
  @watches.push(position.watch(ranges))
  @watch_spots = proof_only(@watch_spots + [site.spot()])
  watch
}

pub spec fn are_flat(patterns: [Pattern], schema: Schema, shape: Size) -> Bool {
  shape < schema.kinds.size
    and every pattern in patterns { looks_flat(pattern) and schema.source.fits(shape, pattern) }
}

// Whether the value finds these patterns at the site, and has its part's number at this position,
// if it gets there at all.
pub spec fn is_at_flat_choice(
  trial: Trial,
  site: Site,
  patterns: [Pattern],
  position: Size,
  schema: Schema,
  shape: Size,
) -> Bool {
  site.is_right(trial)
    and if trial.reaches(site.spot()) {
      trial.has_choice(site.spot(), patterns)
        and trial.part(site.spot()) is some(part)
        and trial.probe.point.get(position) is some(number)
        and schema.source.has(shape, part)
        and schema.kinds.get(shape)?.number_of(part) == number
    }
}

// Whether `more` has the numbers of `few`, and those of the parts that match one of the patterns.
pub spec fn adds_matches(
  few: [Range],
  more: [Range],
  patterns: [Pattern],
  schema: Schema,
  shape: Size,
) -> Bool {
  every part: Value {
    if schema.source.has(shape, part) and schema.kinds.get(shape)?.number_of(part) is some(number) {
      is_among(number, more)
        == (is_among(number, few) or any pattern in patterns { matches(pattern, part) })
    }
  }
}

// An alternative has one range, unless it's a choice, which has those of its own alternatives.
// It leaves the building to helpers, so that the deepest choice fits on the stack in Wasm.
fn add_ranges(
  site: Frozen<Site>,
  schema: Schema,
  shape: Size,
  watch: Size,
  patterns: [Pattern],
  edit alternatives: List<Alternative>,
  edit ranges: List<Range>,
  edit budget: Budget,
) fails TooMuchWork | TooDeep {
  max_depth max_nesting
  spec start = Record { alternatives: old alternatives, ranges: old ranges }
  proved require are_flat(patterns, schema, shape) and is_known(site.outer, alternatives)
  claim if succeeds {
    (old ranges).is_prefix_of(ranges)
      and ranges.size >= (old ranges).size + patterns.size
      and (old alternatives).is_prefix_of(alternatives)
      and every id in (old alternatives).size..alternatives.size {
        alternatives[id].watch == watch and alternatives[id].spot().row == site.outer.row
      }
  }

  claim if succeeds and are_linked(old alternatives) { are_linked(alternatives) }
  claim if succeeds { adds_matches(old ranges, ranges, patterns, schema, shape) }

  claim if succeeds {
    every visit: Visit {
      visit.is_recorded(
        site,
        patterns,
        patterns.size,
        start,
        Record { alternatives, ranges },
        schema,
        shape,
      )
    }
  }

  for index, pattern in patterns {
    invariant adds_matches(old ranges, ranges, patterns[..index], schema, shape)
    invariant every visit: Visit {
      visit.is_recorded(
        site,
        patterns,
        index,
        start,
        Record { alternatives, ranges },
        schema,
        shape,
      )
    }

    proof patterns_of_kind(schema.source, schema.kinds[shape], shape, pattern)
    spec before = Record { alternatives, ranges }
    id = alternatives.size
    start_alternative(edit alternatives, site, index, watch, ranges.size, edit budget)
    spec pushed = Record { alternatives, ranges }
    spec var inner_record = pushed
    spec var its_site = site.value
    if pattern is :choice(inner) {
      inner_site = nested_site(site, id, proof_only(index))
      add_ranges(
        inner_site,
        schema,
        shape,
        watch,
        inner,
        edit alternatives,
        edit ranges,
        edit budget,
      )
      spec inner_record = Record { alternatives, ranges }
      spec its_site = inner_site.value
      end_alternative(edit alternatives, id, ranges.size)
    } else {
      ranges.push(range_of(schema, shape, pattern))
    }

    spec after = Record { alternatives, ranges }
    prove adds_matches(before.ranges, ranges, [pattern], schema, shape)
    prove every visit: Visit {
      visit.is_recorded(site, patterns, index + 1, start, after, schema, shape)
    } by {
      one_more_alternative(
        visit, site, patterns, index, start, before, pushed, its_site, inner_record, after, schema,
        shape,
      )
    }
  }
}

fn start_alternative(
  edit alternatives: List<Alternative>,
  site: Frozen<Site>,
  index: Size,
  watch: Size,
  low: Size,
  edit budget: Budget,
) fails TooMuchWork {
  budget.spend(steps_per_alternative)
  alternatives.push(Alternative { site, index, watch, ranges: Range { low, high: low } })
}

fn end_alternative(edit alternatives: List<Alternative>, id: Size, range_count: Size) {
  proved require id < alternatives.size and alternatives[id].ranges.low < range_count

  alternatives[id].ranges = Range { low: alternatives[id].ranges.low, high: range_count - 1 }
}

// The site of a choice that's itself an alternative.
fn nested_site(site: Site, id: Size, index: ProofOnly<Size>) -> Frozen<Site> {
  Frozen.of(Site { outer: site.inside(id, index), fields: [], depth: site.depth })
}

// Whether the list should have this entry, going by the ranges that are taken and the rows that
// can't be reached.
pub spec fn Choices.list(self, spot: Spot, taken: [NumberSet], unreachable: [Size]) -> Bool {
  is_listed(@alternatives, @alternatives.size, spot, taken, unreachable)
}

// Returns the alternatives that no value takes, though some value gets to their choice. `taken` is
// as `taken_ranges` returns it.
pub fn Choices.unused(
  self,
  taken: [NumberSet],
  unreachable: [Size],
  edit budget: Budget,
) -> List<Unused> fails TooMuchWork | PatternTooDeep {
  proved require taken.size == @watches.size and any count: Size { @are_valid(count) }
  claim if succeeds {
    every entry: Unused {
      result.has(entry) == @list(spot_of(entry), taken, unreachable)
    }
  }

  hidden_rows = Set.of(unreachable)
  var unused = List<Unused>()
  for id, alternative in @alternatives {
    invariant every entry: Unused {
      unused.has(entry) == is_listed(@alternatives, id, spot_of(entry), taken, unreachable)
    }

    outer = alternative.site.outer
    is_offered = if outer.alternative is some(outer_id) {
      @alternatives[outer_id].is_used(taken)
    } else {
      not hidden_rows.has(outer.row)
    }

    if is_offered and not alternative.is_used(taken) {
      place = @place_of(id) catch TooDeep(_) { fail PatternTooDeep { row: outer.row } }
      budget.spend(steps_per_entry + place.size)
      unused.push(Unused { row: outer.row, place })
    }
  }

  unused
}

fn Alternative.is_used(self, taken: [NumberSet]) -> Bool {
  proved require @watch < taken.size

  taken[@watch].overlaps(@ranges)
}

fn Choices.place_of(self, id: Size) -> List<Int> fails TooDeep {
  max_depth max_nesting
  proved require id < @alternatives.size and are_linked(@alternatives)
  claim if succeeds { result == @alternatives[id].spot().place }

  Alternative { site, index, .. } = @alternatives[id]
  var place = if site.outer.alternative is some(outer) { @place_of(outer) } else { List<Int>() }
  place.extend(site.fields)
  place.push(index)
  place
}
