// The part of a value that the user wants to be asked about first.

part named_part_proofs

import ../core/budget { Budget, TooMuchWork }
import ../core/numbers { NumberSet }
import ../core/rules { Allowed, Condition, Range, Rule, all_hold, are_defined, gets_to, is_lead }
import ./alike { are_alike }
import ./common { CommonPart, can_be_at, has_field, is_common }
import ./meaning { fields_of, part_at, reading_at }
import ./positions { Field, Positions, Sample }
import ./schema { Kind, Schema, by_parts, field_shapes, has_possible_fields }
import ./translate { Translator }
import ./value { Value }

// No value of the shape has a number or a case at this path.
pub data BadPath { path: List<Int> }

BadPath is Shown {
  fn text(self) -> Text { "no value of the shape has a number or a case at {@path}" }
}

pub data NamedPart { path: List<Int>, common: CommonPart }

// A path can lead to a different shape in each case on its way, and through exponentially many
// cases. So this only keeps the set of shapes at each level.
pub fn check_path(schema: Schema, path: [Int], edit budget: Budget) -> NamedPart
    fails BadPath | TooMuchWork {
  spec is_readable = any value: Value {
    schema.source.has(0, value) and reading_at(value, path) is not none
  }

  claim if succeeds { is_readable }
  claim if succeeds { result.common.is_new_in(schema) }
  claim if fails BadPath(bad) { bad.path == path and not is_readable }

  var shapes: List<Size> = if schema.has_values() { [0] } else { [] }
  var is_in_every_value = true
  for at, index in path {
    // The shapes stand for exactly the parts that a value can have this far along the path.
    invariant are_possible(schema, shapes) and are_shapes_at(schema, shapes, path[..at])
    invariant every shape: Size {
      shapes.has(shape) == (schema.has_values() and can_be_at(schema, shape, path[..at]))
    }

    invariant if is_in_every_value { is_always_there(schema, path[..at]) }

    inner = shapes_inside(schema, shapes, index, edit budget)
    proof one_level_down(schema, shapes, inner, path[..at + 1])
    is_in_every_value = is_in_every_value and shapes.all(it => always_has_field(schema, it, index))
    proof stays_there(schema, shapes, path[..at + 1])
    shapes = inner
  }

  proof only_tuples_are_unreadable(schema, shapes, path)
  if shapes.all(shape => schema.kinds[shape] is :tuple(_)) { fail BadPath { path } }
  is_always_alike = is_in_every_value and are_alike(schema, shapes[0], shapes[1..])
  prove if is_always_alike { is_common(schema, path) }
  NamedPart {
    path,
    common: if is_always_alike { CommonPart.at(path) } else { CommonPart.absent() },
  }
}

fn always_has_field(schema: Schema, shape: Size, index: Int) -> Bool {
  proved require shape < schema.kinds.size
  claim if result { is_in_each_case(schema.kinds[shape], index) }

  kind = schema.kinds[shape]
  kind is not :range(_)
    and every case in 0..case_count(kind) { 0 <= index < field_shapes(kind, case).size }
}

// Returns each shape that this field has in some value of one of the shapes.
fn shapes_inside(schema: Schema, shapes: [Size], index: Int, edit budget: Budget) -> List<Size>
    fails TooMuchWork {
  proved require are_possible(schema, shapes)
  claim if succeeds { are_possible(schema, result) }
  claim if succeeds {
    every inner: Size {
      result.has(inner) == have_field(schema, shapes, index, inner)
    }
  }

  var found = Set<Size>()
  for at, shape in shapes {
    invariant every inner: Size {
      found.has(inner) == have_field(schema, shapes[..at], index, inner)
    }

    kind = schema.kinds[shape]
    for case in 0..case_count(kind) {
      invariant every inner: Size {
        found.has(inner)
          == (have_field(schema, shapes[..at], index, inner)
            or any done in 0..case { kind.fields(done).get(index) == inner })
      }

      budget.spend(1)
      proof has_possible_fields(schema, shape, case)
      if field_shapes(kind, case).get(index) is some(inner) { found.add(inner) }
    }
  }

  found.into_list()
}

// The number of cases that have values. A tuple counts as one.
fn case_count(kind: Kind) -> Size {
  match kind {
    :range(_) => 0
    :tuple(_) => 1
    :variant(variant) => variant.possible_count
  }
}

// Returns a lead for each position at this path that the rules look at. Its guards are the cases on
// the way, so that a value is only asked about the part once it's known to have it.
pub fn leads_for(
  translator: Translator,
  rules: [Rule],
  path: [Int],
  edit budget: Budget,
) -> List<Rule> fails TooMuchWork {
  proved require translator.is_sound()
  claim if succeeds { are_safe_leads(result, translator) }

  var looked_at = Set<Size>()
  for rule in rules {
    for condition in rule.conditions { looked_at.add(condition.position) }
  }

  var leads = List<Rule>()
  for id, guards in guards_along(translator, path, edit budget) {
    position = translator.positions.all[id]
    if looked_at.has(id) and position.path.size == path.size {
      proof is_safe_to_test(guards, id, :nothing, translator)
      leads.push(translator.positions.lead_to(id, guards))
    }
  }

  leads
}

// For each position on the path, returns the cases that a value needs in order to have it.
fn guards_along(
  translator: Translator,
  path: [Int],
  edit budget: Budget,
) -> Map<Size, List<Condition>> fails TooMuchWork {
  proved require translator.is_sound()
  claim if succeeds {
    every id, cases in result { are_guards(cases, id, translator) }
  }

  var guards = Map<Size, List<Condition>>()
  guards[0] = []

  // A position comes after its parent.
  for field, id in translator.positions.ids {
    invariant every known, cases in guards { are_guards(cases, known, translator) }

    outer = guards.get(field.parent) else continue
    parent = translator.positions.all[field.parent]
    if path.get(parent.path.size) != field.index { continue }

    budget.spend(1 + outer.size)
    case = Range { low: field.case, high: field.case }
    proof guards_of_field(outer, field, id, translator)
    guards[id] = if case == translator.schema.domain(parent.shape) {
      outer
    } else {
      outer + [parent.condition(:range(case))]
    }
  }

  guards
}

// Whether the conditions can be tested in order, without looking at a part that a value lacks.
pub spec fn are_safe(
  conditions: [Condition],
  schema: Schema,
  positions: Positions,
  sets: [NumberSet],
) -> Bool {
  are_defined(conditions, positions.all.size, sets) and every sample: Sample {
    every id: Size {
      if positions.encode(schema, sample) and gets_to(conditions, sample.point, id, sets) {
        positions.may_test(schema, id, sample.value)
      }
    }
  }
}

pub spec fn are_safe_leads(leads: [Rule], translator: Translator) -> Bool {
  every rule in leads {
    is_lead(rule)
      and are_safe(rule.conditions, translator.schema, translator.positions, translator.sets)
  }
}
