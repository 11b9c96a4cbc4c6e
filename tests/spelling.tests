// Compares random tables with their plainest spelling. A range that's only a long way to write a
// wildcard, or a row that matches no value, mustn't change which tests are made or in what order,
// since that can make the work exponentially larger.

import patterns { Pattern, Row, Shape, Table, analyse, analyse_asking_first }
import random
import ./draw { Draw, names }
import ./model { World, matches, readable_paths }

const pattern_depth = 3

// Puts a wildcard in place of each part that matches every value.
fn plainest(world: World, shape: Shape, pattern: Pattern) -> Pattern {
  if world.values(shape, pattern_depth).all(value => matches(pattern, value)) { return :wildcard }

  match (shape, pattern) {
    (:named(name), _) => plainest(world, world.meaning(name), pattern)
    (:tuple(shapes), :tuple(fields)) => :tuple(plainest_fields(world, shapes, fields))
    (:variant(cases), :case(name, fields)) => {
      case = cases.first_where(it => it.name == name) else panic("the pattern fits")
      :case(name, plainest_fields(world, case.fields, fields))
    }
    else => pattern
  }
}

fn plainest_fields(world: World, shapes: [Shape], fields: [Pattern]) -> List<Pattern> {
  List.filled_by(fields.size, at => plainest(world, shapes[at], fields[at]))
}

fn tree_text(table: Table<Int>, node: Size) -> Text {
  match table.node(node) {
    :row(row) => "{table.outcomes[row]}"
    :no_row => "none"
    :test(path, branches) =>
      "{path} {branches.map(branch => "{branch.choice}: {tree_text(table, branch.next)}")}"
  }
}

fn check_table(seed: u64) {
  var draw = Draw { rng: random.new(seed) }
  world = World { definitions: Map.of(names, name => (name, draw.variant(1))) }
  shape = draw.whole_shape()
  rows = List.filled_by(draw.below(10), outcome => {
    Row { pattern: draw.pattern(world, shape, pattern_depth), outcome }
  })

  values = world.values(shape, pattern_depth)
  plain_rows = rows
    .filter(row => values.any(value => matches(row.pattern, value)))
    .map(row => Row { ..row, pattern: plainest(world, shape, row.pattern) })

  check_alike(
    analyse(shape, rows, world.definitions),
    analyse(shape, plain_rows, world.definitions),
  )

  paths = values.flat_map(value => readable_paths(value))
  path = draw.rng.choice(paths) else return
  check_alike(
    analyse_asking_first(shape, rows, path, world.definitions),
    analyse_asking_first(shape, plain_rows, path, world.definitions),
  )
}

fn check_alike(table: Table<Int>, plain: Table<Int>) {
  expect tree_text(table, table.root()) == tree_text(plain, plain.root())
  expect table.uncovered == plain.uncovered
}

test "a table has the same tree and examples as its plainest spelling" (seed: u64) {
  check_table(seed)
}

test "so do 1,000 fixed ones" {
  set_time_limit(120s)
  for seed in 0..1_000 { check_table(u64(seed)) }
}
