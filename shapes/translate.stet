// Reduces patterns to the ways in which they can match.

part translate_proofs

import ../core/budget { Budget, TooMuchWork }
import ../core/numbers { NumberSet }
import ../core/rules { Condition, Range }
import ../core/ways { Probe, Ways }
import ./choices { Choices, Outer, Site, are_flat, is_at_single }
import ./flat { is_flat }
import ./meaning { fields_of, matches, parts_of }
import ./pattern { Pattern, PatternTooDeep, max_nesting }
import ./positions { Field, Positions, Sample, is_tested_alike }
import ./schema { Kind, Schema, by_parts }
import ./source { patterns_of_kind }
import ./spots {
  Spot, Trial, at_the_top, is_covered_by_parts, matches_there, one_step, stays_covered,
}
import ./value { Value }

// The deepest pattern has to fit on the stack in JavaScript and Wasm. So the recursion keeps its
// state here, and is inlined into one small call for each level.
pub data Translator {
  schema: read Schema,
  positions: Positions,
  // The sets of numbers that flat choices allow.
  sets: List<NumberSet> = [],
  choices: Choices = Choices.new(),
  // The ways in which a value can match as much of the current row as has been read.
  ways: Ways = Ways.for_no_point(),
}

// Returns the ways in which a value can match a pattern that has been checked.
pub fn Translator.ways_for(edit self, row: Size, pattern: Pattern, edit budget: Budget) -> Ways
    fails TooMuchWork | PatternTooDeep {
  proved require @is_sound() and @schema.source.fits(0, pattern)
  claim if succeeds { @is_sound() and @follows(old self) }
  claim if succeeds { @choices.add_to(old @choices, row) }
  claim if succeeds {
    every trial: Trial {
      if @admits(trial) {
        result.hold(trial.probe) == matches(pattern, trial.value) and @stay_inside(result, trial)
      }
    }
  }

  // A condition that the shape alone decides would only make the tree split for nothing.
  claim if succeeds { @made(result) }

  claim if succeeds {
    every trial: Trial {
      if @admits(trial) and trial.rows.get(row) == pattern {
        @records_row(old self, row, result, trial)
      }
    }
  } by {
    at_the_top(trial, row)
  }

  @ways = Ways.for_every_point()
  @add_pattern(0, Outer { row }, pattern, edit budget) catch TooDeep(_) {
    fail PatternTooDeep { row }
  }

  @take_ways()
}

fn Translator.take_ways(edit self) -> Ways { replace(edit @ways, Ways.for_no_point()) }

// Narrows the ways to the values whose part at this position matches. A case's condition comes
// before those of its fields, which is what keeps the tree from asking about a field that isn't
// there.
fn Translator.add_pattern(
  edit self,
  position: Size,
  outer: Outer,
  pattern: Pattern,
  edit budget: Budget,
) fails TooMuchWork | TooDeep {
  max_depth max_nesting
  proved require @can_read(position, outer)
  proved require @fits(position, pattern)
  claim if succeeds { @is_sound() and @follows(old self) }
  claim if succeeds { @choices.add_to(old @choices, outer.row) }
  claim if succeeds {
    every trial: Trial {
      @narrows(old self, position, trial, @part_matches(position, [pattern], trial))
    }
  } by {
    has_its_number(self, position, trial)
  }

  spec spot = (old self).spot(position, outer)
  claim if succeeds {
    every trial: Trial {
      @records(old self, position, outer, trial, trial.pattern(spot) == pattern)
    }
  } by {
    has_its_number(self, position, trial)
    matches_there(trial, spot)
    is_covered_by_parts(trial, @choices.spots(), spot)
  }

  proof patterns_of_kind(@schema.source, @kind(position), @positions.all[position].shape, pattern)
  match pattern {
    :wildcard => {}
    :number(number) => @add_between(position, number, number, edit budget)
    :range(low, high) => @add_between(position, low, high, edit budget)
    :tuple(fields) | :case(_, fields) => {
      case: Size = if pattern is :case(name, _) {
        @add_case(position, name, edit budget)
      } else {
        0
      }

      @add_fields(position, outer, case, fields, edit budget)
    }
    :choice(alternatives) => if is_flat(pattern, edit budget) {
      @add_flat_choice(position, outer, alternatives, edit budget)
    } else {
      @add_alternatives(position, outer, alternatives, edit budget)
    }
  }
}

// Asks for this case, and returns its number.
fn Translator.add_case(edit self, position: Size, name: Str, edit budget: Budget) -> Size
    fails TooMuchWork {
  proved require @is_sound() and position < @positions.all.size
  proved require @kind(position) is :variant(variant) and variant.numbers.has(name)
  claim if succeeds {
    @is_sound() and identical(self, Translator { ..old self, ways: @ways })
  }

  claim if succeeds {
    @kind(position) is :variant(it) and it.numbers.get(name) == result
  }

  claim if succeeds { @ways.all.size == 0 or @kind(position).allows(result) }
  claim if succeeds {
    every trial: Trial {
      @narrows(old self, position, trial, (old self).number(position, trial) == result)
    }
  }

  claim if succeeds { @ways.watch_as(old @ways) }

  :variant(variant) =
    @schema.kinds[@positions.all[position].shape] else panic("the pattern has been checked")
  number = variant.numbers.get(name) else panic("the pattern has been checked")
  @add_between(position, number, number, edit budget)
  number
}

inline fn Translator.add_fields(
  edit self,
  position: Size,
  outer: Outer,
  case: Size,
  fields: [Pattern],
  edit budget: Budget,
) fails TooMuchWork | TooDeep {
  proved require @can_read(position, outer)
  proved require @schema.source.fits_all(@kind(position).fields(case), fields)
  proved require @ways.all.size == 0 or @kind(position).allows(case)
  claim if succeeds { @is_sound() and @follows(old self) }
  claim if succeeds { @choices.add_to(old @choices, outer.row) }
  claim if succeeds {
    every trial: Trial { @narrows_fields(old self, position, case, fields, trial) }
  }

  spec spot = (old self).spot(position, outer)
  claim if succeeds {
    every trial: Trial {
      @records_fields(old self, position, outer, case, fields, fields.size, trial)
    }
  }

  for index, field in fields {
    invariant @is_sound() and @follows(old self)
    invariant @ways.all.size == 0 or (old self).kind(position).allows(case)
    invariant every trial: Trial {
      @narrows_fields(old self, position, case, fields[..index], trial)
    }

    invariant every trial: Trial {
      @records_fields(old self, position, outer, case, fields, index, trial)
    }

    // There are no positions inside a case that has no values.
    if @ways.is_empty() { return }
    if field is :wildcard {
      prove every trial: Trial {
        @narrows_fields(old self, position, case, fields[..index + 1], trial)
      } by {
        has_its_number(old self, position, trial)
      }

      prove every trial: Trial {
        @records_fields(old self, position, outer, case, fields, index + 1, trial)
      } by {
        one_step(trial, spot, index)
        is_covered_by_parts(trial, @choices.spots(), spot.then(index))
      }

      continue
    }

    spec before = self
    inner = @positions.add(@schema, Field { parent: position, case, index }, edit budget)
    spec middle = self
    proof carries_over(before, middle, @ways)
    @add_pattern(inner, outer, field, edit budget)
    prove every trial: Trial {
      @narrows_fields(old self, position, case, fields[..index + 1], trial)
    } by {
      next_field(old self, before, middle, self, position, inner, case, fields, index, trial)
    }

    prove every trial: Trial {
      @records_fields(old self, position, outer, case, fields, index + 1, trial)
    } by {
      field_is_recorded(
        old self,
        before,
        middle,
        self,
        position,
        inner,
        outer,
        case,
        fields,
        index,
        trial,
      )
    }
  }
}

// Each alternative gets its own copy of the ways so far.
inline fn Translator.add_alternatives(
  edit self,
  position: Size,
  outer: Outer,
  alternatives: [Pattern],
  edit budget: Budget,
) fails TooMuchWork | TooDeep {
  proved require @can_read(position, outer)
  proved require every it in alternatives { @fits(position, it) }
  claim if succeeds { @is_sound() and @follows(old self) }
  claim if succeeds { @choices.add_to(old @choices, outer.row) }
  claim if succeeds {
    every trial: Trial {
      @narrows(old self, position, trial, @part_matches(position, alternatives, trial))
    }
  }

  spec spot = (old self).spot(position, outer)
  claim if succeeds {
    every trial: Trial {
      @records(old self, position, outer, trial, trial.has_choice(spot, alternatives))
    }
  } by {
    matches_there(trial, spot)
    is_covered_by_parts(trial, @choices.spots(), spot)
  }

  site = @site(position, outer, edit budget)
  before = @take_ways()
  var after = Ways.for_no_point()
  for index, alternative in alternatives {
    invariant @is_sound() and @follows(old self) and @made(after)
    invariant every trial: Trial {
      Translator { ..self, ways: after }.narrows(
        old self,
        position,
        trial,
        (old self).part_matches(position, alternatives[..index], trial),
      )
    }

    invariant every trial: Trial {
      @records_alternatives(old self, position, outer, alternatives, index, after, trial)
    }

    spec (earlier, few) = (self, after)
    inside = @start_alternative(position, site, index, before, edit budget)
    spec middle = self
    @add_pattern(position, inside, alternative, edit budget)
    proof carries_over(earlier, self, after)
    proof carries_over(old self, middle, before)
    spec end = self
    after.append(@take_ways(), edit budget)
    prove every trial: Trial {
      end.records_alternatives(old self, position, outer, alternatives, index + 1, after, trial)
    } by {
      alternative_is_recorded(
        old self,
        earlier,
        middle,
        end,
        position,
        site,
        inside,
        alternatives,
        index,
        few,
        after,
        trial,
      )
    }
  }

  @ways = after
}

fn Translator.start_alternative(
  edit self,
  position: Size,
  site: Frozen<Site>,
  index: Size,
  before: Ways,
  edit budget: Budget,
) -> Outer fails TooMuchWork {
  proved require @is_sound()
    and position < @positions.all.size
    and @made(before)
    and @choices.know(site.outer)
  claim if succeeds {
    @is_sound() and @follows(old self) and @choices.know(result) and result.depth == site.depth
  }

  claim if succeeds {
    identical(self, Translator { ..old self, ways: @ways, choices: @choices })
      and have_same_tests(@ways, before)
  }

  claim if succeeds {
    @has_started(old self, position, site, index, before, result)
  }

  (id, watch) = @choices.add_single(site, index, @positions.all[position], edit budget)
  @ways = before.copied(edit budget)
  @ways.add_watch(watch, edit budget)
  site.inside(id, proof_only(index))
}

// Asks for one of the choice's numbers, as `add_between` does for a range's.
fn Translator.add_flat_choice(
  edit self,
  position: Size,
  outer: Outer,
  alternatives: [Pattern],
  edit budget: Budget,
) fails TooMuchWork | TooDeep {
  proved require @can_read(position, outer)
  proved require are_flat(alternatives, @schema, @positions.all[position].shape)
  claim if succeeds { @is_sound() and @follows(old self) }
  claim if succeeds { @choices.add_to(old @choices, outer.row) }
  claim if succeeds {
    every trial: Trial {
      @narrows(old self, position, trial, @part_matches(position, alternatives, trial))
    }
  }

  spec spot = (old self).spot(position, outer)
  claim if succeeds {
    every trial: Trial {
      @records(old self, position, outer, trial, trial.has_choice(spot, alternatives))
    }
  } by {
    matches_there(trial, spot)
    has_its_number(self, position, trial)
  }

  site = @site(position, outer, edit budget)
  watch = @choices.add_flat(site, @schema, @positions.all[position], alternatives, edit budget)
  @ways.add_watch(watch, edit budget)
  @add_set(position, NumberSet.of(@choices.watches[watch].ranges), edit budget)
}

fn Translator.site(self, position: Size, outer: Outer, edit budget: Budget) -> Frozen<Site>
    fails TooMuchWork {
  proved require @can_read(position, outer)

  claim if succeeds {
    identical(result.outer, outer) and result.spot() == @spot(position, outer)
  }

  path = @positions.all[position].path
  fields = path[outer.depth..]
  budget.spend(fields.size)
  Frozen.of(Site { outer, fields, depth: path.size })
}

// Asks for a number from low to high at this position. That leaves no way if it can't have one, and
// needs no condition if it can't have any other.
fn Translator.add_between(edit self, position: Size, low: Int, high: Int, edit budget: Budget)
    fails TooMuchWork {
  proved require low <= high and @is_sound() and position < @positions.all.size
  claim if succeeds {
    @is_sound() and identical(self, Translator { ..old self, ways: @ways })
  }

  claim if succeeds and @ways.all.size > 0 and low == high { @kind(position).allows(low) }
  claim if succeeds {
    every trial: Trial {
      @narrows(
        old self,
        position,
        trial,
        (old self).number(position, trial) is some(number) and low <= number <= high,
      )
    }
  } by {
    has_its_number(old self, position, trial)
  }

  claim if succeeds { @ways.watch_as(old @ways) }

  range = Range { low, high }
  proof is_tested_alike(@positions, @schema, position)
  domain = @schema.domain(@positions.all[position].shape)
  if not range.overlaps(domain) {
    @ways = Ways.for_no_point()
  } else if not range.covers(domain) {
    @ways.add_condition(@positions.all[position].condition(:range(range)), edit budget)
  }
}

fn Translator.add_set(edit self, position: Size, take set: NumberSet, edit budget: Budget)
    fails TooMuchWork {
  proved require @is_sound() and position < @positions.all.size
  claim if succeeds {
    @is_sound()
      and @follows(old self)
      and identical(self, Translator { ..old self, ways: @ways, sets: @sets })
  }

  claim if succeeds {
    every trial: Trial {
      @narrows(
        old self,
        position,
        trial,
        (old self).number(position, trial) is some(number) and (old set).has(number),
      )
    }
  } by {
    has_its_number(old self, position, trial)
  }

  claim if succeeds { @ways.watch_as(old @ways) }

  proof is_tested_alike(@positions, @schema, position)
  domain = @schema.domain(@positions.all[position].shape)
  if not set.overlaps(domain) {
    @ways = Ways.for_no_point()
  } else if not set.covers(domain) {
    @ways.add_condition(@positions.all[position].condition(:set(@sets.size)), edit budget)
    @sets.push(set)
  }
}

pub spec fn Translator.admits(self, trial: Trial) -> Bool {
  @positions.encode(@schema, Sample { value: trial.value, point: trial.probe.point })
    and @sets.is_prefix_of(trial.probe.sets)
}

// Whether the row's choices have been recorded, and its ways have the watches that the value
// reaches.
pub spec fn Translator.records_row(
  self,
  earlier: Translator,
  row: Size,
  ways: Ways,
  trial: Trial,
) -> Bool {
  top = Spot { row, place: [] }
  if earlier.choices.are_right(trial)
      and (not trial.reaches(top) or earlier.reaches_no_watch(trial)) {
    @has_recorded(earlier, top, ways, trial)
  }
}

pub spec fn Translator.reaches_no_watch(self, trial: Trial) -> Bool {
  every id: Size { not @choices.is_reached(id, trial) }
}

pub spec fn Translator.has_recorded(
  self,
  earlier: Translator,
  spot: Spot,
  ways: Ways,
  trial: Trial,
) -> Bool {
  @choices.are_right(trial)
    and if trial.reaches(spot) {
      @tracks(ways, trial) and trial.is_covered(@choices.spots(), spot)
    } else {
      @reaches_as(earlier, trial)
    }
}

// Whether the value takes a way, which has just the watches that it reaches.
pub spec fn Translator.tracks(self, ways: Ways, trial: Trial) -> Bool {
  ways.hold(trial.probe) and every id: Size {
    ways.watch(trial.probe, id) == @choices.is_reached(id, trial)
  }
}

pub spec fn Translator.reaches_as(self, earlier: Translator, trial: Trial) -> Bool {
  every id: Size {
    @choices.is_reached(id, trial) == earlier.choices.is_reached(id, trial)
  }
}

pub spec fn Translator.is_sound(self) -> Bool {
  @positions.are_in(@schema) and @choices.are_valid(@positions.all.size) and @made(@ways)
}

// Whether it has only added to what was there.
pub spec fn Translator.follows(self, earlier: Translator) -> Bool {
  identical(@schema, earlier.schema)
    and @positions.follow(earlier.positions)
    and earlier.sets.is_prefix_of(@sets)
    and @choices.follow(earlier.choices)
}

// Whether testing the conditions in order only looks at parts that the value has.
pub spec fn Translator.stay_inside(self, ways: Ways, trial: Trial) -> Bool {
  every id: Size {
    if ways.look_at(trial.probe, id) { @positions.may_test(@schema, id, trial.value) }
  }
}

pub spec fn Translator.part(self, id: Int, trial: Trial) -> Value? {
  @positions.part(@schema, id, trial.value)
}

// Whether the ways only have undecided conditions, and watches that exist.
pub spec fn Translator.made(self, ways: Ways) -> Bool {
  (every condition: Condition {
    if ways.have(condition) { @is_undecided(condition) }
  })
    and every watch: Size {
      if ways.have_watch(watch) { watch < @choices.watches.size }
    }
}

// Whether the condition holds for some of the numbers that its position can have, but not for all.
pub spec fn Translator.is_undecided(self, condition: Condition) -> Bool {
  position = @positions.all.get(condition.position) else return false
  domain = @schema.kinds.get(position.shape)?.numbers() else return false
  condition.allowed.meets(domain, @sets) and not condition.allowed.fills(domain, @sets)
}
