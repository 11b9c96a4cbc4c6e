// What a table means, once shapes and patterns have been reduced to numbers.
//
// A *point* stands for a value, and has one number for each position that the table looks at. A
// *rule* stands for a row, and says which range some of those numbers must be in.

// The numbers from low to high, including both.
pub data Range { low: Int, high: Int } where low <= high

pub fn Range.has(self, number: Int) -> Bool { @low <= number <= @high }
pub fn Range.covers(self, other: Range) -> Bool { @low <= other.low and other.high <= @high }
pub fn Range.overlaps(self, other: Range) -> Bool { @low <= other.high and other.low <= @high }

pub data Condition { position: Size, range: Range }

// The conditions are shared, since most rules pass through a split unchanged.
pub data Rule { row: Size, conditions: Frozen<List<Condition>> }

// Returns what's left of the rules once the number at `position` is known to be in `range`. It
// leaves out the rules that can't match, the conditions that must hold, and everything after a rule
// that's sure to match.
pub fn narrow(rules: [Rule], position: Size, range: Range) -> List<Rule> {
  var left = List<Rule>()
  for rule in rules {
    narrowed = rule.narrowed(position, range) else continue
    is_sure = narrowed.conditions.is_empty()
    left.push(narrowed)
    if is_sure { break }
  }

  left
}

fn Rule.narrowed(self, position: Size, range: Range) -> Rule? {
  if @conditions.any(it => it.position == position and not it.range.overlaps(range)) { return none }
  if not @conditions.any(it => it.is_settled(position, range)) { return self }

  open = @conditions.filter(it => not it.is_settled(position, range))
  Rule { row: @row, conditions: Frozen.of(open) }
}

fn Condition.is_settled(self, position: Size, range: Range) -> Bool {
  @position == position and @range.covers(range)
}
