// Spoils random tables, and compares what's refused with a plain search for their faults.

import patterns {
  BadPattern, BadShape, Case, Pattern, PatternFault, Row, Shape, ShapeFault, analyse,
}
import random
import ./draw { Draw, names }
import ./model { World }

// Returns every fault in the shape and in the definitions that it leads to.
fn shape_faults(
  world: World,
  shape: Shape,
  definition: Text?,
  edit seen: Set<Text>,
) -> List<BadShape> {
  var faults = List<ShapeFault>(), fields = List<Shape>(), inner = List<BadShape>()
  match shape {
    :range(low, high) => if low > high { faults.push(:backward_range(low, high)) }
    :tuple(shapes) => fields = shapes
    :variant(cases) => for at, case in cases {
      if cases[..at].any(it => it.name == case.name) { faults.push(:repeated_case(case.name)) }
      fields.extend(case.fields)
    }
    :named(name) if not world.definitions.has(name) => faults.push(:unknown_name(name))
    :named(name) => if seen.add(name) {
      inner = shape_faults(world, world.meaning(name), name, edit seen)
      if names_itself(world, name) {
        inner.push(BadShape { definition: name, fault: :circular_name(name) })
      }
    }
  }

  for field in fields { inner += shape_faults(world, field, definition, edit seen) }
  faults.map(fault => BadShape { definition, fault }) + inner
}

fn names_itself(world: World, name: Text) -> Bool {
  var current = name
  for _ in 0..world.definitions.size {
    some(:named(next)) = world.definitions.get(current) else return false
    if next == name { return true }
    current = next
  }

  false
}

// Returns the pattern's faults from left to right, each with its path.
fn pattern_faults(
  world: World,
  shape: Shape,
  pattern: Pattern,
  path: List<Int>,
) -> List<(List<Int>, PatternFault)> {
  match (shape, pattern) {
    (:named(name), _) => pattern_faults(world, world.meaning(name), pattern, path)
    (:range(_, _), :range(low, high)) if low > high => [(path, :backward_range(low, high))]
    (_, :wildcard) | (:range(_, _), :number(_) | :range(_, _)) => []
    (:tuple(shapes), :tuple(fields)) => field_faults(world, shapes, fields, path)
    (:variant(cases), :case(name, fields)) => {
      case = cases.first_where(it => it.name == name) else return [(path, :unknown_case(name))]
      field_faults(world, case.fields, fields, path)
    }
    (:range(_, _), _) => [(path, :expected_number)]
    (:tuple(_), _) => [(path, :expected_tuple)]
    (:variant(_), _) => [(path, :expected_case)]
  }
}

fn field_faults(
  world: World,
  shapes: [Shape],
  fields: [Pattern],
  path: List<Int>,
) -> List<(List<Int>, PatternFault)> {
  if shapes.size != fields.size { return [(path, :field_count(shapes.size, fields.size))] }
  List
    .filled_by(fields.size, at => pattern_faults(world, shapes[at], fields[at], path + [at]))
    .flat_map(it => it)
}

// Gives about one part in 25 a fault.
fn spoiled_shape(edit draw: Draw, shape: Shape) -> Shape {
  if draw.below(25) == 0 {
    return match shape {
      :range(low, high) => :range(high + 1, low)
      :variant([first, ..]) if shape is :variant(cases) =>
        :variant(cases + [Case { name: first.name }])
      else => :named("missing")
    }
  }

  match shape {
    :tuple(fields) => :tuple(fields.map(field => spoiled_shape(edit draw, field)))
    :variant(cases) => :variant(cases.map(case => {
      Case { name: case.name, fields: case.fields.map(field => spoiled_shape(edit draw, field)) }
    }))
    else => shape
  }
}

// Changes about one part in 12, which may or may not make it a fault.
fn spoiled_pattern(edit draw: Draw, pattern: Pattern) -> Pattern {
  if draw.below(12) == 0 {
    fields = List.filled(draw.below(3), Pattern.wildcard)
    return match draw.below(4) {
      0 => :number(draw.far_number())
      1 => :range(draw.far_number(), draw.far_number())
      2 => :tuple(fields)
      else => :case("c{draw.below(4)}", fields)
    }
  }

  match pattern {
    :tuple(fields) => :tuple(fields.map(field => spoiled_pattern(edit draw, field)))
    :case(name, fields) => :case(name, fields.map(field => spoiled_pattern(edit draw, field)))
    else => pattern
  }
}

// Checks one table, and returns the kind of fault that it was refused for.
fn check_table(seed: u64) -> Text {
  var draw = Draw { rng: random.new(seed) }
  world = World {
    definitions: Map.of(names, name => (name, spoiled_shape(edit draw, draw.shape(1)))),
  }

  shape = spoiled_shape(edit draw, draw.whole_shape())
  var seen = Set<Text>()
  faults = shape_faults(world, shape, none, edit seen)
  if not faults.is_empty() {
    // A bad shape is reported even though the row is bad too.
    rows = [Row { pattern: :range(1, 0), outcome: 0 }]
    _ = analyse(shape, rows, world.definitions) catch BadShape(found) {
      expect faults.has(found)
      return kind_of("shape: {found.fault}")
    }

    panic("a shape with the faults {faults} was accepted")
  }

  rows = List.filled_by(draw.below(6), outcome => {
    Row { pattern: spoiled_pattern(edit draw, draw.pattern(world, shape, 3)), outcome }
  })

  wanted = rows.flat_map(
    row => pattern_faults(world, shape, row.pattern, [])
      .map(((path, fault)) => { BadPattern { row: row.outcome, path, fault } })
  )

  _ = analyse(shape, rows, world.definitions) catch BadPattern(found) {
    expect wanted.first() == found
    return kind_of("pattern: {found.fault}")
  }

  expect wanted.is_empty()
  "accepted"
}

fn kind_of(fault: Str) -> Text { fault.cut('(').0 }

test "a table is refused exactly when it has a fault, and the fault is named" (seed: u64) {
  _ = check_table(seed)
}

test "so are 5,000 fixed ones, which include all ten kinds of fault" {
  var kinds = Map<Text, Int>()
  for seed in 0..5_000 { kinds.increment(check_table(u64(seed))) }
  expect kinds.size == 11 and kinds.all((_, count) => count >= 20)
}
