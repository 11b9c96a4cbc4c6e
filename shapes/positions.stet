// Reduces patterns to rules, by numbering the positions in a value that they look at.

import ../core/budget { Budget, TooMuchWork }
import ../core/rules { Condition, Range, Rule }
import ./pattern { Pattern, max_nesting }
import ./schema { Schema }

// A part of a value. `path` has the index of each field on the way to it.
pub data Position { path: List<Int>, shape: Size }

// The same field of two different cases is two positions, so each position has just one shape. A
// tuple counts as case 0.
pub data Field { parent: Size, case: Size, index: Size }

// Position 0 is the whole value. There are none inside a case that has no values.
pub type Positions { pub readonly all: List<Position>, ids: Map<Field, Size> = Map() }

pub fn Positions.new() -> Positions { Positions { all: [Position { path: [], shape: 0 }] } }

pub fn Positions.find(self, field: Field) -> Size? { @ids.get(field) }

// Returns the rule for a pattern that has been checked, or none if it needs a case with no values.
pub fn Positions.rule_for(
  edit self,
  schema: Schema,
  row: Size,
  pattern: Pattern,
  edit budget: Budget,
) -> Rule? fails TooMuchWork | TooDeep {
  var conditions = List<Condition>()
  if not @add_conditions(schema, 0, pattern, edit conditions, edit budget) { return none }
  Rule { row, conditions: Frozen.of(conditions) }
}

// Returns false if the pattern needs a case with no values. A case's condition comes before those
// of its fields, which is what keeps the tree from asking about a field that isn't there.
fn Positions.add_conditions(
  edit self,
  schema: Schema,
  position: Size,
  pattern: Pattern,
  edit conditions: List<Condition>,
  edit budget: Budget,
) -> Bool fails TooMuchWork | TooDeep {
  max_depth max_nesting

  (case, shapes, patterns) = match (schema.kinds[@all[position].shape], pattern) {
    (_, :wildcard) => return true
    (_, :number(number)) => {
      conditions.push(between(position, number, number))
      return true
    }
    (_, :range(low, high)) => {
      conditions.push(between(position, low, high))
      return true
    }
    (:tuple(shapes), :tuple(patterns)) => (Size(0), shapes[..], patterns[..])
    (:variant(variant), :case(name, patterns)) => {
      number = variant.numbers.get(name) else panic("the pattern has been checked")
      if number >= variant.possible_count { return false }
      conditions.push(between(position, number, number))
      (number, variant.cases[number].fields[..], patterns[..])
    }
    else => panic("the pattern has been checked")
  }

  for index, field in patterns {
    if field is :wildcard { continue }
    inner = @add(Field { parent: position, case, index }, shapes[index], edit budget)
    if not @add_conditions(schema, inner, field, edit conditions, edit budget) { return false }
  }

  true
}

fn between(position: Size, low: Int, high: Int) -> Condition {
  Condition { position, range: Range { low, high } }
}

// Returns the field's position, and numbers it if it's new.
fn Positions.add(edit self, field: Field, shape: Size, edit budget: Budget) -> Size
    fails TooMuchWork {
  if @find(field) is some(id) { return id }

  path = @all[field.parent].path + [field.index]
  budget.spend(path.size)
  id = @all.size
  @ids[field] = id
  @all.push(Position { path, shape })
  id
}
