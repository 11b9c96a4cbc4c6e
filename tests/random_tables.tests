// Compares the package with the model, on every value of many random tables.

import patterns { Case, Limits, Pattern, Row, Shape, Table, Value, analyse }
import random { Rng }
import ./model { World, first_matching, read_at }

const names: List<Text> = ["a", "b", "c"]
const pattern_depth = 3

fn random_shape(edit rng: Rng, depth: Int) -> Shape {
  match rng.below(if depth > 0 { 8 } else { 3 }) {
    0 | 1 => {
      low = rng.below(4) - 2
      :range(low, low + rng.below(4))
    }
    2 => :named(names[rng.below(3)])
    3 | 4 => :tuple(random_fields(edit rng, depth))
    else => random_variant(edit rng, depth)
  }
}

fn random_fields(edit rng: Rng, depth: Int) -> List<Shape> {
  List.filled_by(rng.below(3), _ => random_shape(edit rng, depth - 1))
}

fn random_variant(edit rng: Rng, depth: Int) -> Shape {
  :variant(List.filled_by(rng.below(4), n => Case {
    name: "c{n}",
    fields: random_fields(edit rng, depth),
  }))
}

fn random_pattern(edit rng: Rng, world: World, shape: Shape, depth: Int) -> Pattern {
  if depth == 0 or rng.below(3 * depth) == 0 { return :wildcard }

  match shape {
    :named(name) => random_pattern(edit rng, world, world.meaning(name), depth)
    :range(low, high) => {
      start = low - 1 + rng.below(high - low + 2)
      if rng.below(2) == 0 { :number(start + 1) } else { :range(start, start + rng.below(3)) }
    }
    :tuple(fields) => :tuple(fields.map(field => random_pattern(edit rng, world, field, depth - 1)))
    :variant([]) => :wildcard
    :variant(cases) => {
      case = cases[rng.below(cases.size)]
      :case(case.name, case.fields.map(field => random_pattern(edit rng, world, field, depth - 1)))
    }
  }
}

// Checks one random table, and returns it.
fn check_table(seed: u64) -> Table<Pattern> {
  var rng = random.new(seed)
  world = World { definitions: Map.of(names, name => (name, random_variant(edit rng, 1))) }
  shape = if rng.below(2) == 0 {
    random_variant(edit rng, 2)
  } else {
    Shape.tuple(List.filled_by(2 + rng.below(2), _ => random_shape(edit rng, 1)))
  }

  written =
    List.filled_by(rng.below(10), _ => random_pattern(edit rng, world, shape, pattern_depth))
  rows = written.map(pattern => Row { pattern, outcome: pattern })
  table = analyse(shape, rows, world.definitions, Limits { max_examples: 1 + rng.below(20) })

  var selected = Set<Size?>()
  for value in world.values(shape, pattern_depth) {
    row = first_matching(written, value)
    check_run(table, value, row)
    selected.add(row)
  }

  for row in 0..rows.size { expect table.unreachable.has(row) == not selected.has(row) }
  expect table.uncovered.is_empty() == not selected.has(none)
  for index, value in table.uncovered {
    expect world.has_shape(value, shape) and first_matching(written, value) is none
    expect not table.uncovered[..index].has(value)
  }

  table
}

fn check_run(table: Table<Pattern>, value: Value, wanted: Size?) {
  var asked = List<List<Int>>()
  row = table.select_row(path => {
    expect not asked.has(path)
    asked.push(path)
    read_at(value, path)
  })

  expect row == wanted and walk(table, table.root(), value) == wanted
}

// Follows the nodes as a code generator's output would.
fn walk(table: Table<Pattern>, node: Size, value: Value) -> Size? {
  match table.node(node) {
    :row(row) => row
    :no_row => none
    :test(path, branches) => {
      fitting = branches.filter(branch => match (branch.choice, read_at(value, path)) {
        (:range(low, high), :number(number)) => low <= number <= high
        (:cases(cases), :case(name)) => cases.has(name)
        else => false
      })

      expect branches.size >= 2 and fitting.size == 1
      walk(table, fitting[0].next, value)
    }
  }
}

test "a random table is analysed as the model says" (seed: u64) { _ = check_table(seed) }

test "so are 3,000 fixed ones, which include every kind of result" {
  var kinds = Map<(Bool, Bool), Int>()
  for seed in 0..3_000 {
    table = check_table(u64(seed))
    kinds.increment((table.unreachable.is_empty(), table.uncovered.is_empty()))
  }

  expect kinds.size == 4 and kinds.all((_, count) => count >= 50)
}
