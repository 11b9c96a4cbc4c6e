// The part of a value that the user wants to be asked about first.

import ../core/budget { Budget, TooMuchWork }
import ../core/rules { Condition, Range, Rule, lead }
import ./positions { Positions }
import ./schema { Kind, Schema, field_shapes }

// No value of the shape has a number or a case at this path.
pub data BadPath { path: List<Int> }

BadPath is Shown {
  fn text(self) -> Text { "no value of the shape has a number or a case at {@path}" }
}

// A path can lead to a different shape in each case on its way, and through exponentially many
// cases. So this only keeps the set of shapes at each level.
pub fn check_path(schema: Schema, path: [Int], edit budget: Budget) fails BadPath | TooMuchWork {
  var shapes: List<Size> = if schema.has_values() { [0] } else { [] }
  for index in path { shapes = shapes_inside(schema, shapes, index, edit budget) }
  if shapes.all(shape => schema.kinds[shape] is :tuple(_)) { fail BadPath { path } }
}

// Returns each shape that this field has in some value of one of the shapes.
fn shapes_inside(schema: Schema, shapes: [Size], index: Int, edit budget: Budget) -> List<Size>
    fails TooMuchWork {
  var found = Set<Size>()
  for shape in shapes {
    kind = schema.kinds[shape]
    for case in 0..case_count(kind) {
      budget.spend(1)
      if field_shapes(kind, case).get(index) is some(inner) { found.add(inner) }
    }
  }

  found.into_list()
}

// The number of cases that have values. A tuple counts as one.
fn case_count(kind: Kind) -> Size {
  match kind {
    :range(_) => 0
    :tuple(_) => 1
    :variant(variant) => variant.possible_count
  }
}

// Returns a lead for each position at this path that the rules look at. Its guards are the cases on
// the way, so that a value is only asked about the part once it's known to have it.
pub fn leads_for(
  schema: Schema,
  positions: Positions,
  rules: [Rule],
  path: [Int],
  edit budget: Budget,
) -> List<Rule> fails TooMuchWork {
  var guards = guards_along(schema, positions, path, edit budget)
  var leads = List<Rule>()
  for rule in rules {
    for Condition { position, allowed: _ } in rule.conditions {
      if positions.all[position].path.size != path.size { continue }
      if guards.swap_remove(position) is some(cases) { leads.push(lead(cases, position)) }
    }
  }

  leads
}

// For each position on the path, returns the cases that a value needs in order to have it.
fn guards_along(
  schema: Schema,
  positions: Positions,
  path: [Int],
  edit budget: Budget,
) -> Map<Size, List<Condition>> fails TooMuchWork {
  var guards = Map<Size, List<Condition>>()
  guards[0] = []

  // A position comes after its parent.
  for field, id in positions.ids {
    outer = guards.get(field.parent) else continue
    parent = positions.all[field.parent]
    if path.get(parent.path.size) != field.index { continue }

    budget.spend(1 + outer.size)
    case = Range { low: field.case, high: field.case }
    guards[id] = if case == schema.domain(parent.shape) {
      outer
    } else {
      outer + [Condition { position: field.parent, allowed: :range(case) }]
    }
  }

  guards
}
