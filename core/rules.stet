// What a table means, once shapes and patterns have been reduced to numbers.
//
// A *point* stands for a value, and has one number for each position that the table looks at. A
// *rule* stands for a row, and says which range or set some of those numbers must be in.

import ./numbers { NumberSet }

// The numbers from low to high, including both.
pub data Range { low: Int, high: Int } where low <= high

pub fn Range.has(self, number: Int) -> Bool { @low <= number <= @high }
pub fn Range.covers(self, other: Range) -> Bool { @low <= other.low and other.high <= @high }
pub fn Range.overlaps(self, other: Range) -> Bool { @low <= other.high and other.low <= @high }

// Whether the parts make up the whole, in order, with nothing between them.
pub spec fn tiles(parts: [Range], whole: Range) -> Bool {
  parts.size > 0
    and parts[0].low == whole.low
    and parts[parts.size - 1].high == whole.high
    and every i in 1..parts.size { parts[i].low == parts[i - 1].high + 1 }
}

pub data Condition { position: Size, allowed: Allowed }

// A set is given by its index in the table's `sets`, so that a large one costs no more to copy,
// compare or hash than a range does.
pub type Allowed = range(Range) | set(Size) | nothing

pub spec fn Allowed.has(self, number: Int, sets: [NumberSet]) -> Bool {
  match self {
    :range(range) => range.low <= number <= range.high
    :set(id) => sets.get(id) is some(set) and set.has(number)
    :nothing => false
  }
}

pub spec fn Allowed.is_defined(self, sets: [NumberSet]) -> Bool {
  if self is :set(id) { id < sets.size }
}

// Whether each condition's position exists, and so does its set, if it has one.
pub spec fn are_defined(conditions: [Condition], position_count: Int, sets: [NumberSet]) -> Bool {
  every condition in conditions {
    condition.position < position_count and condition.allowed.is_defined(sets)
  }
}

pub spec fn Allowed.meets(self, other: Range, sets: [NumberSet]) -> Bool {
  match self {
    :range(range) => range.low <= other.high and other.low <= range.high
    :set(id) => sets.get(id) is some(set) and set.meets(other)
    :nothing => false
  }
}

pub spec fn Allowed.fills(self, other: Range, sets: [NumberSet]) -> Bool {
  match self {
    :range(range) => range.low <= other.low and other.high <= range.high
    :set(id) => sets.get(id) is some(set) and set.fills(other)
    :nothing => false
  }
}

fn Allowed.overlaps(self, other: Range, sets: [NumberSet]) -> Bool {
  proved require @is_defined(sets)
  claim result == @meets(other, sets)

  match self {
    :range(range) => range.overlaps(other)
    :set(id) => sets[id].overlaps(other)
    :nothing => false
  }
}

fn Allowed.covers(self, other: Range, sets: [NumberSet]) -> Bool {
  proved require @is_defined(sets)
  claim result == @fills(other, sets)

  match self {
    :range(range) => range.covers(other)
    :set(id) => sets[id].covers(other)
    :nothing => false
  }
}

// The conditions are shared, since most rules pass through a split unchanged.
pub data Rule { row: Size, conditions: Frozen<List<Condition>> }

// A *lead* is a rule that gets to `position` wherever the guards hold, and then fails. Put ahead of
// the other rules, it has that position tested early, and changes no answer. Its row means nothing.
pub fn lead(guards: [Condition], position: Size) -> Rule {
  claim is_lead(result)

  Rule { row: 0, conditions: Frozen.of(guards + [Condition { position, allowed: :nothing }]) }
}

pub spec fn is_lead(rule: Rule) -> Bool { rule.conditions.last()?.allowed == :nothing }

pub spec fn is_in(point: [Int], position: Int, range: Range) -> Bool {
  0 <= position < point.size and range.low <= point[position] <= range.high
}

// Whether the point has a number from each of the ranges.
pub spec fn is_inside(point: [Int], ranges: [Range]) -> Bool {
  point.size == ranges.size and every position, range in ranges { is_in(point, position, range) }
}

pub spec fn holds(condition: Condition, point: [Int], sets: [NumberSet]) -> Bool {
  point.get(condition.position) is some(number) and condition.allowed.has(number, sets)
}

pub spec fn all_hold(conditions: [Condition], point: [Int], sets: [NumberSet]) -> Bool {
  every condition in conditions { holds(condition, point, sets) }
}

pub spec fn matches(rule: Rule, point: [Int], sets: [NumberSet]) -> Bool {
  all_hold(rule.conditions, point, sets)
}

// The row that's selected by trying each rule in order.
pub spec fn first_match(rules: [Rule], point: [Int], sets: [NumberSet]) -> Size? {
  first = rules.first() else return none
  if matches(first, point, sets) { first.row } else { first_match(rules[1..], point, sets) }
}

pub spec fn first_index(rules: [Rule], point: [Int], sets: [NumberSet]) -> Int? {
  rules.find_where(rule => matches(rule, point, sets))
}

// Whether testing the conditions in order, until one fails, looks at the number at `position`.
pub spec fn gets_to(
  conditions: [Condition],
  point: [Int],
  position: Int,
  sets: [NumberSet],
) -> Bool {
  claim if result {
    any condition in conditions { condition.position == position }
  }

  claim if conditions.size > 0 and conditions[0].position == position { result }

  last = conditions.last() else return false
  earlier = conditions[..conditions.size - 1]
  gets_to(earlier, point, position, sets)
    or (all_hold(earlier, point, sets) and last.position == position)
}

pub spec fn looks_at(rules: [Rule], point: [Int], position: Int, sets: [NumberSet]) -> Bool {
  any rule in rules { gets_to(rule.conditions, point, position, sets) }
}

// Whether `a` can stand in for `b` whenever the number at `position` is in `range`. It has to
// select the same row, and look at nothing more.
pub spec fn agree(a: [Rule], b: [Rule], position: Int, range: Range, sets: [NumberSet]) -> Bool {
  every point: List<Int> {
    if is_in(point, position, range) {
      first_match(a, point, sets) == first_match(b, point, sets) and every other: Size {
        if looks_at(a, point, other, sets) { looks_at(b, point, other, sets) }
      }
    }
  }
}

pub spec fn has_condition(rules: [Rule], condition: Condition) -> Bool {
  any rule in rules { rule.conditions.has(condition) }
}

pub spec fn have_their_sets(rules: [Rule], sets: [NumberSet]) -> Bool {
  every condition: Condition {
    if has_condition(rules, condition) { condition.allowed.is_defined(sets) }
  }
}

// Returns what's left of the rules once the number at `position` is known to be in `range`. It
// leaves out the rules that can't match, the conditions that must hold, and everything after a rule
// that's sure to match.
pub fn narrow(rules: [Rule], position: Size, range: Range, sets: [NumberSet]) -> List<Rule> {
  proved require have_their_sets(rules, sets)
  claim agree(result, rules, position, range, sets)
  claim every condition: Condition {
    if has_condition(result, condition) {
      has_condition(rules, condition) and stays_undecided(condition, position, range, sets)
    }
  }

  var left = List<Rule>()
  left.reserve(rules.size)
  for at, rule in rules {
    invariant every point: List<Int> {
      if is_in(point, position, range) {
        (first_match(left, point, sets) else first_match(rules[at..], point, sets))
          == first_match(rules, point, sets)
      }
    }

    invariant every point: List<Int> {
      every other: Size {
        if is_in(point, position, range) and looks_at(left, point, other, sets) {
          looks_at(rules, point, other, sets)
        }
      }
    }

    narrowed = rule.narrowed(position, range, sets) else continue
    is_sure = narrowed.conditions.is_empty()
    prove every point: List<Int> {
      first_match(left + [narrowed], point, sets)
        == (first_match(left, point, sets) else first_match([narrowed], point, sets))
    } by {
      first_match_of_joined(left, [narrowed], point, sets)
    }

    left.push(narrowed)
    if is_sure { break }
  }

  left
}

fn Rule.narrowed(self, position: Size, range: Range, sets: [NumberSet]) -> Rule? {
  proved require every condition in @conditions { condition.allowed.is_defined(sets) }
  claim every point: List<Int> {
    if is_in(point, position, range) {
      matches(self, point, sets) == (result is some(rule) and matches(rule, point, sets))
    }
  }

  claim if result is some(rule) {
    rule.row == @row and every condition in rule.conditions {
      @conditions.has(condition) and stays_undecided(condition, position, range, sets)
    }
  }

  claim every point: List<Int> {
    every other: Size {
      if is_in(point, position, range)
          and result is some(rule)
          and gets_to(rule.conditions, point, other, sets) {
        gets_to(@conditions, point, other, sets)
      }
    }
  }

  var settles_any = false
  for condition in @conditions {
    if condition.position != position { continue }
    if not condition.allowed.overlaps(range, sets) { return none }
    if condition.allowed.covers(range, sets) { settles_any = true }
  }

  if not settles_any { return self }

  // This allocates once, where `filter` would grow its list several times.
  var open = List<Condition>()
  open.reserve(@conditions.size - 1)
  for condition in @conditions {
    if not condition.is_settled(position, range, sets) { open.push(condition) }
  }

  Rule { row: @row, conditions: Frozen.of(open) }
}

fn Condition.is_settled(self, position: Size, range: Range, sets: [NumberSet]) -> Bool {
  proved require @allowed.is_defined(sets)

  @position == position and @allowed.covers(range, sets)
}

// Whether knowing that the number at `position` is in `range` still leaves the condition undecided.
pub spec fn stays_undecided(
  condition: Condition,
  position: Int,
  range: Range,
  sets: [NumberSet],
) -> Bool {
  condition.position != position
    or (condition.allowed.meets(range, sets) and not condition.allowed.fills(range, sets))
}

pub proof fn first_match_of_joined(a: [Rule], b: [Rule], point: [Int], sets: [NumberSet]) {
  claim first_match(a + b, point, sets)
    == (first_match(a, point, sets) else first_match(b, point, sets))
}

pub proof fn first_match_is_found(rules: [Rule], point: [Int], sets: [NumberSet]) {
  claim first_match(rules, point, sets)
    == if first_index(rules, point, sets) is some(at) { some(rules[at].row) } else { none }

  if rules.size > 0 { first_match_is_found(rules[1..], point, sets) }
}

pub proof fn leads_change_no_answer(leads: [Rule], rules: [Rule], sets: [NumberSet]) {
  require every rule in leads { is_lead(rule) }
  claim every point: List<Int> {
    first_match(leads + rules, point, sets) == first_match(rules, point, sets)
  }
}
