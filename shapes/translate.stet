// Reduces patterns to the ways in which they can match.

part translate_proofs

import ../core/budget { Budget, TooMuchWork }
import ../core/numbers { NumberSet }
import ../core/rules { Condition, Range }
import ../core/ways { Ways }
import ./choices { Choices, Outer, Site }
import ./example { Value }
import ./flat { is_flat }
import ./meaning { fields_of, matches }
import ./pattern { Pattern, max_nesting }
import ./positions { Field, Positions, Sample }
import ./schema { Kind, Schema }

// The deepest pattern has to fit on the stack in JavaScript and Wasm. So the recursion keeps its
// state here, and is inlined into one small call for each level.
pub data Translator {
  schema: read Schema,
  positions: Positions = Positions.new(),
  // The sets of numbers that flat choices allow.
  sets: List<NumberSet> = [],
  choices: Choices = Choices.new(),
  // The ways in which a value can match as much of the current row as has been read.
  ways: Ways = Ways.for_no_point(),
}

// Returns the ways in which a value can match a pattern that has been checked.
pub fn Translator.ways_for(edit self, row: Size, pattern: Pattern, edit budget: Budget) -> Ways
    fails TooMuchWork | TooDeep {
  proved require @positions.are_in(@schema) and @schema.source.fits(0, pattern)
  claim if succeeds { @positions.are_in(@schema) and @follows(old self) }
  claim if succeeds {
    every trial: Trial {
      if @admits(trial) {
        trial.passes(result) == matches(pattern, trial.value) and @stay_inside(result, trial)
      }
    }
  }

  // A condition that the shape alone decides would only make the tree split for nothing.
  claim if succeeds { @are_undecided(result) }

  @ways = Ways.for_every_point()
  @add_pattern(0, Outer { row }, pattern, edit budget)
  @take_ways()
}

fn Translator.take_ways(edit self) -> Ways { replace(edit @ways, Ways.for_no_point()) }

// Narrows the ways to the values whose part at this position matches. A case's condition comes
// before those of its fields, which is what keeps the tree from asking about a field that isn't
// there.
fn Translator.add_pattern(
  edit self,
  position: Size,
  outer: Outer,
  pattern: Pattern,
  edit budget: Budget,
) fails TooMuchWork | TooDeep {
  max_depth max_nesting

  match pattern {
    :wildcard => {}
    :number(number) => @add_between(position, number, number, edit budget)
    :range(low, high) => @add_between(position, low, high, edit budget)
    :tuple(fields) => @add_fields(position, outer, 0, fields, edit budget)
    :case(name, fields) => {
      case = @add_case(position, name, edit budget)
      @add_fields(position, outer, case, fields, edit budget)
    }
    :choice(alternatives) => if is_flat(pattern, edit budget) {
      @add_flat_choice(position, outer, alternatives, edit budget)
    } else {
      @add_alternatives(position, outer, alternatives, edit budget)
    }
  }
}

// Asks for this case, and returns its number.
fn Translator.add_case(edit self, position: Size, name: Str, edit budget: Budget) -> Size
    fails TooMuchWork {
  :variant(variant) =
    @schema.kinds[@positions.all[position].shape] else panic("the pattern has been checked")
  number = variant.numbers.get(name) else panic("the pattern has been checked")
  @add_between(position, number, number, edit budget)
  number
}

inline fn Translator.add_fields(
  edit self,
  position: Size,
  outer: Outer,
  case: Size,
  fields: [Pattern],
  edit budget: Budget,
) fails TooMuchWork | TooDeep {
  for index, field in fields {
    // There are no positions inside a case that has no values.
    if @ways.is_empty() { return }
    if field is :wildcard { continue }

    inner = @positions.add(@schema, Field { parent: position, case, index }, edit budget)
    @add_pattern(inner, outer, field, edit budget)
  }
}

// Each alternative gets its own copy of the ways so far.
inline fn Translator.add_alternatives(
  edit self,
  position: Size,
  outer: Outer,
  alternatives: [Pattern],
  edit budget: Budget,
) fails TooMuchWork | TooDeep {
  site = @site(position, outer, edit budget)
  before = @take_ways()
  var after = Ways.for_no_point()
  for index, alternative in alternatives {
    inside = @start_alternative(position, site, index, before, edit budget)
    @add_pattern(position, inside, alternative, edit budget)
    after.append(@take_ways(), edit budget)
  }

  @ways = after
}

fn Translator.start_alternative(
  edit self,
  position: Size,
  site: Frozen<Site>,
  index: Size,
  before: Ways,
  edit budget: Budget,
) -> Outer fails TooMuchWork {
  (id, watch) = @choices.add_single(site, index, position, edit budget)
  @ways = before.copied(edit budget)
  @ways.add_watch(watch, edit budget)
  site.inside(id)
}

// Asks for one of the choice's numbers, as `add_between` does for a range's.
fn Translator.add_flat_choice(
  edit self,
  position: Size,
  outer: Outer,
  alternatives: [Pattern],
  edit budget: Budget,
) fails TooMuchWork | TooDeep {
  shape = @positions.all[position].shape
  site = @site(position, outer, edit budget)
  watch = @choices.add_flat(site, @schema.kinds[shape], position, alternatives, edit budget)
  @ways.add_watch(watch, edit budget)
  @add_set(position, NumberSet.of(@choices.watches[watch].ranges), edit budget)
}

fn Translator.site(self, position: Size, outer: Outer, edit budget: Budget) -> Frozen<Site>
    fails TooMuchWork {
  fields = @positions.all[position].path[outer.depth..]
  budget.spend(fields.size)
  Frozen.of(Site { outer, fields })
}

// Asks for a number from low to high at this position. That leaves no way if it can't have one, and
// needs no condition if it can't have any other.
fn Translator.add_between(edit self, position: Size, low: Int, high: Int, edit budget: Budget)
    fails TooMuchWork {
  proved require low <= high

  range = Range { low, high }
  domain = @schema.domain(@positions.all[position].shape)
  if not range.overlaps(domain) {
    @ways = Ways.for_no_point()
  } else if not range.covers(domain) {
    @ways.add_condition(Condition { position, allowed: :range(range) }, edit budget)
  }
}

fn Translator.add_set(edit self, position: Size, take set: NumberSet, edit budget: Budget)
    fails TooMuchWork {
  domain = @schema.domain(@positions.all[position].shape)
  if not set.overlaps(domain) {
    @ways = Ways.for_no_point()
  } else if not set.covers(domain) {
    @ways.add_condition(Condition { position, allowed: :set(@sets.size) }, edit budget)
    @sets.push(set)
  }
}

// A value and a point that may stand for it, with the sets that the finished table has.
pub spec data Trial { value: Value, point: List<Int>, sets: List<NumberSet> }

pub spec fn Trial.sample(self) -> Sample { Sample { value: @value, point: @point } }
pub spec fn Trial.passes(self, ways: Ways) -> Bool { ways.hold(@point, @sets) }

pub spec fn Translator.admits(self, trial: Trial) -> Bool {
  @positions.encode(@schema, trial.sample()) and @sets.is_prefix_of(trial.sets)
}

// Whether it has only added to what was there.
pub spec fn Translator.follows(self, earlier: Translator) -> Bool {
  identical(@schema, earlier.schema)
    and earlier.positions.all.is_prefix_of(@positions.all)
    and earlier.sets.is_prefix_of(@sets)
}

// Whether testing the conditions in order only looks at parts that the value has.
pub spec fn Translator.stay_inside(self, ways: Ways, trial: Trial) -> Bool {
  every id: Size {
    if ways.look_at(trial.point, id, trial.sets) { @part(id, trial) is not none }
  }
}

pub spec fn Translator.part(self, id: Int, trial: Trial) -> Value? {
  @positions.part(@schema, id, trial.value)
}

pub spec fn Translator.are_undecided(self, ways: Ways) -> Bool {
  every condition: Condition {
    if ways.have(condition) { @is_undecided(condition) }
  }
}

// Whether the condition holds for some of the numbers that its position can have, but not for all.
pub spec fn Translator.is_undecided(self, condition: Condition) -> Bool {
  position = @positions.all.get(condition.position) else return false
  domain = @schema.kinds.get(position.shape)?.numbers() else return false
  condition.allowed.meets(domain, @sets) and not condition.allowed.fills(domain, @sets)
}
