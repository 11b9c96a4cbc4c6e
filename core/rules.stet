// What a table means, once shapes and patterns have been reduced to numbers.
//
// A *point* stands for a value, and has one number for each position that the table looks at. A
// *rule* stands for a row, and says which range some of those numbers must be in.

// The numbers from low to high, including both.
pub data Range { low: Int, high: Int } where low <= high

pub fn Range.has(self, number: Int) -> Bool { @low <= number <= @high }
pub fn Range.covers(self, other: Range) -> Bool { @low <= other.low and other.high <= @high }
pub fn Range.overlaps(self, other: Range) -> Bool { @low <= other.high and other.low <= @high }

// Whether the parts make up the whole, in order, with nothing between them.
pub spec fn tiles(parts: [Range], whole: Range) -> Bool {
  parts.size > 0
    and parts[0].low == whole.low
    and parts[parts.size - 1].high == whole.high
    and every i in 1..parts.size { parts[i].low == parts[i - 1].high + 1 }
}

pub data Condition { position: Size, range: Range }

// The conditions are shared, since most rules pass through a split unchanged.
pub data Rule { row: Size, conditions: Frozen<List<Condition>> }

pub spec fn is_in(point: [Int], position: Int, range: Range) -> Bool {
  0 <= position < point.size and range.low <= point[position] <= range.high
}

// Whether the point has a number from each of the ranges.
pub spec fn is_inside(point: [Int], ranges: [Range]) -> Bool {
  point.size == ranges.size and every position, range in ranges { is_in(point, position, range) }
}

// The numbers that are left at each position that has been tested.
pub type Tested = Map<Size, Range>

// The numbers that are left at every position.
pub spec fn region_of(tested: Tested, domains: [Range]) -> List<Range> {
  claim result.size == domains.size and every position, range in result {
    range == (left_at(tested, position) else domains[position])
  }

  range_list(0, domains.size).map(position => left_at(tested, position) else domains[position])
}

spec fn left_at(tested: Tested, position: Int) -> Range? { tested.get(try Size.of(position)) }

pub spec fn all_hold(conditions: [Condition], point: [Int]) -> Bool {
  every condition in conditions { is_in(point, condition.position, condition.range) }
}

pub spec fn matches(rule: Rule, point: [Int]) -> Bool { all_hold(rule.conditions, point) }

// The row that's selected by trying each rule in order.
pub spec fn first_match(rules: [Rule], point: [Int]) -> Size? {
  first = rules.first() else return none
  if matches(first, point) { first.row } else { first_match(rules[1..], point) }
}

// Whether testing the conditions in order, until one fails, looks at the number at `position`.
pub spec fn gets_to(conditions: [Condition], point: [Int], position: Int) -> Bool {
  claim if result {
    any condition in conditions { condition.position == position }
  }

  claim if conditions.size > 0 and conditions[0].position == position { result }

  last = conditions.last() else return false
  earlier = conditions[..conditions.size - 1]
  gets_to(earlier, point, position) or (all_hold(earlier, point) and last.position == position)
}

pub spec fn looks_at(rules: [Rule], point: [Int], position: Int) -> Bool {
  any rule in rules { gets_to(rule.conditions, point, position) }
}

// Whether `a` can stand in for `b` whenever the number at `position` is in `range`. It has to
// select the same row, and look at nothing more.
pub spec fn agree(a: [Rule], b: [Rule], position: Int, range: Range) -> Bool {
  every point: List<Int> {
    if is_in(point, position, range) {
      first_match(a, point) == first_match(b, point) and every other: Size {
        if looks_at(a, point, other) { looks_at(b, point, other) }
      }
    }
  }
}

pub spec fn has_condition(rules: [Rule], condition: Condition) -> Bool {
  any rule in rules { rule.conditions.has(condition) }
}

// Returns what's left of the rules once the number at `position` is known to be in `range`. It
// leaves out the rules that can't match, the conditions that must hold, and everything after a rule
// that's sure to match.
pub fn narrow(rules: [Rule], position: Size, range: Range) -> List<Rule> {
  claim agree(result, rules, position, range)
  claim every condition: Condition {
    if has_condition(result, condition) {
      has_condition(rules, condition) and is_open(condition, position, range)
    }
  }

  var left = List<Rule>()
  for at, rule in rules {
    invariant every point: List<Int> {
      if is_in(point, position, range) {
        (first_match(left, point) else first_match(rules[at..], point)) == first_match(rules, point)
      }
    }

    invariant every point: List<Int> {
      every other: Size {
        if is_in(point, position, range) and looks_at(left, point, other) {
          looks_at(rules, point, other)
        }
      }
    }

    narrowed = rule.narrowed(position, range) else continue
    is_sure = narrowed.conditions.is_empty()
    prove every point: List<Int> {
      first_match(left + [narrowed], point)
        == (first_match(left, point) else first_match([narrowed], point))
    } by {
      first_match_of_joined(left, [narrowed], point)
    }

    left.push(narrowed)
    if is_sure { break }
  }

  left
}

fn Rule.narrowed(self, position: Size, range: Range) -> Rule? {
  claim every point: List<Int> {
    if is_in(point, position, range) {
      matches(self, point) == (result is some(rule) and matches(rule, point))
    }
  }

  claim if result is some(rule) {
    rule.row == @row and every condition in rule.conditions {
      @conditions.has(condition) and is_open(condition, position, range)
    }
  }

  claim every point: List<Int> {
    every other: Size {
      if is_in(point, position, range)
          and result is some(rule)
          and gets_to(rule.conditions, point, other) {
        gets_to(@conditions, point, other)
      }
    }
  } by {
    without_settled(@conditions, position, range, point, other)
  }

  if @conditions.any(it => it.position == position and not it.range.overlaps(range)) { return none }
  if not @conditions.any(it => it.is_settled(position, range)) { return self }

  open = @conditions.filter(it => not it.is_settled(position, range))
  Rule { row: @row, conditions: Frozen.of(open) }
}

fn Condition.is_settled(self, position: Size, range: Range) -> Bool {
  @position == position and @range.covers(range)
}

// Whether knowing that the number at `position` is in `range` still leaves the condition undecided.
pub spec fn is_open(condition: Condition, position: Int, range: Range) -> Bool {
  condition.position != position
    or (condition.range.overlaps(range) and not condition.range.covers(range))
}

pub proof fn first_match_of_joined(a: [Rule], b: [Rule], point: [Int]) {
  claim first_match(a + b, point) == (first_match(a, point) else first_match(b, point))
}

// Leaving out conditions that hold doesn't bring a rule to any new position.
proof fn without_settled(
  conditions: [Condition],
  position: Size,
  range: Range,
  point: [Int],
  other: Int,
) {
  require is_in(point, position, range)

  spec open = conditions.filter(it => not it.is_settled(position, range))
  claim all_hold(open, point) == all_hold(conditions, point)
  claim if gets_to(open, point, other) { gets_to(conditions, point, other) }

  if conditions.size > 0 {
    without_settled(conditions[..conditions.size - 1], position, range, point, other)
  }
}
