// Spoils random tables, and compares what's refused with a plain search for their faults.

import patterns {
  BadPattern, BadShape, Case, Pattern, PatternFault, Row, Shape, ShapeFault, analyse,
}
import random
import ./draw { Draw, names }
import ./model { World }

// Returns every fault in the shape and in the definitions that it leads to.
fn shape_faults(
  world: World,
  shape: Shape,
  definition: Text?,
  edit seen: Set<Text>,
) -> List<BadShape> {
  var faults = List<ShapeFault>(), fields = List<Shape>(), inner = List<BadShape>()
  match shape {
    :range(low, high) => if low > high { faults.push(:backward_range(low, high)) }
    :tuple(shapes) => fields = shapes
    :variant(cases) => for at, case in cases {
      if cases[..at].any(it => it.name == case.name) { faults.push(:repeated_case(case.name)) }
      fields.extend(case.fields)
    }
    :named(name) if not world.definitions.has(name) => faults.push(:unknown_name(name))
    :named(name) => if seen.add(name) {
      inner = shape_faults(world, world.meaning(name), name, edit seen)
      if names_itself(world, name) {
        inner.push(BadShape { definition: name, fault: :circular_name(name) })
      }
    }
  }

  for field in fields { inner += shape_faults(world, field, definition, edit seen) }
  faults.map(fault => BadShape { definition, fault }) + inner
}

fn names_itself(world: World, name: Text) -> Bool {
  var current = name
  for _ in 0..world.definitions.size {
    some(:named(next)) = world.definitions.get(current) else return false
    if next == name { return true }
    current = next
  }

  false
}

data Fault { path: List<Int> = [], place: List<Int> = [], fault: PatternFault }

// Returns the pattern's faults from left to right.
fn pattern_faults(world: World, shape: Shape, pattern: Pattern) -> List<Fault> {
  fault: PatternFault = match (shape, pattern) {
    (:named(name), _) => return pattern_faults(world, world.meaning(name), pattern)
    (_, :choice([])) => :empty_choice
    (_, :choice(alternatives)) => return alternative_faults(world, shape, alternatives)
    (:range(_, _), :range(low, high)) if low > high => :backward_range(low, high)
    (_, :wildcard) | (:range(_, _), :number(_) | :range(_, _)) => return []
    (:tuple(shapes), :tuple(fields)) => return field_faults(world, shapes, fields)
    (:variant(cases), :case(name, fields))
      if cases.first_where(it => it.name == name) is some(case) =>
        return field_faults(world, case.fields, fields)
    (:variant(_), :case(name, _)) => :unknown_case(name)
    (:range(_, _), _) => :expected_number
    (:tuple(_), _) => :expected_tuple
    (:variant(_), _) => :expected_case
  }

  [Fault { fault }]
}

fn field_faults(world: World, shapes: [Shape], fields: [Pattern]) -> List<Fault> {
  if shapes.size != fields.size {
    return [Fault { fault: :field_count(shapes.size, fields.size) }]
  }

  var faults = List<Fault>()
  for at, field in fields {
    for it in pattern_faults(world, shapes[at], field) {
      faults.push(Fault { ..it, path: [at] + it.path, place: [at] + it.place })
    }
  }

  faults
}

fn alternative_faults(world: World, shape: Shape, alternatives: [Pattern]) -> List<Fault> {
  var faults = List<Fault>()
  for at, alternative in alternatives {
    for it in pattern_faults(world, shape, alternative) {
      faults.push(Fault { ..it, place: [at] + it.place })
    }
  }

  faults
}

// Gives about one part in 25 a fault.
fn spoiled_shape(edit draw: Draw, shape: Shape) -> Shape {
  if draw.below(25) == 0 {
    return match shape {
      :range(low, high) => :range(high + 1, low)
      :variant([first, ..]) if shape is :variant(cases) =>
        :variant(cases + [Case { name: first.name }])
      else => :named("missing")
    }
  }

  match shape {
    :tuple(fields) => :tuple(fields.map(field => spoiled_shape(edit draw, field)))
    :variant(cases) => :variant(cases.map(case => {
      Case { name: case.name, fields: case.fields.map(field => spoiled_shape(edit draw, field)) }
    }))
    else => shape
  }
}

// Changes about one part in 12, which may or may not make it a fault.
fn spoiled_pattern(edit draw: Draw, pattern: Pattern) -> Pattern {
  if draw.below(12) == 0 {
    fields = List.filled(draw.below(3), Pattern.wildcard)
    return match draw.below(if draw.has_choices { 5 } else { 4 }) {
      0 => :number(draw.far_number())
      1 => :range(draw.far_number(), draw.far_number())
      2 => :tuple(fields)
      3 => :case("c{draw.below(4)}", fields)
      else => :choice(fields)
    }
  }

  match pattern {
    :tuple(fields) => :tuple(fields.map(field => spoiled_pattern(edit draw, field)))
    :case(name, fields) => :case(name, fields.map(field => spoiled_pattern(edit draw, field)))
    :choice(alternatives) => :choice(alternatives.map(it => spoiled_pattern(edit draw, it)))
    else => pattern
  }
}

// Checks one table, and returns the kind of fault that it was refused for.
fn check_table(seed: u64, has_choices: Bool) -> Text {
  var draw = Draw { rng: random.new(seed), has_choices }
  world = World {
    definitions: Map.of(names, name => (name, spoiled_shape(edit draw, draw.shape(1)))),
  }

  shape = spoiled_shape(edit draw, draw.whole_shape())
  var seen = Set<Text>()
  faults = shape_faults(world, shape, none, edit seen)
  if not faults.is_empty() {
    // A bad shape is reported even though the row is bad too.
    rows = [Row { pattern: :range(1, 0), outcome: 0 }]
    _ = analyse(shape, rows, world.definitions) catch BadShape(found) {
      expect faults.has(found)
      return kind_of("shape: {found.fault}")
    }

    panic("a shape with the faults {faults} was accepted")
  }

  rows = List.filled_by(draw.below(6), outcome => {
    Row { pattern: spoiled_pattern(edit draw, draw.pattern(world, shape, 3)), outcome }
  })

  wanted = rows.flat_map(row => pattern_faults(world, shape, row.pattern)
    .map(it => BadPattern { row: row.outcome, path: it.path, place: it.place, fault: it.fault }))

  _ = analyse(shape, rows, world.definitions) catch BadPattern(found) {
    expect wanted.first() == found
    return kind_of("pattern: {found.fault}")
  }

  expect wanted.is_empty()
  "accepted"
}

fn kind_of(fault: Str) -> Text { fault.cut('(').0 }

test "a table is refused exactly when it has a fault, and the fault is named" (seed: u64) {
  _ = check_table(seed, each(false, true))
}

test "5,000 fixed tables, with every kind of fault, are refused exactly when they have one" {
  (has_choices, kinds_of_fault) = each((false, 10), (true, 11))
  var kinds = Map<Text, Int>()
  for seed in 0..5_000 { kinds.increment(check_table(u64(seed), has_choices)) }
  expect kinds.size == kinds_of_fault + 1 and kinds.all((_, count) => count >= 20)
}
