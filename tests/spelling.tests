// Compares random tables with their plainest spelling. A range or a choice that's only a long way
// to write a wildcard, or a row that matches no value, mustn't change which tests are made or in
// what order, since that can make the work exponentially larger.

import patterns { Case, Limits, Node, Pattern, Row, Shape, Table, analyse, analyse_asking_first }
import random
import ./answers { nodes_of }
import ./draw { Draw, names }
import ./model { World, matches, readable_paths }

const pattern_depth = 3

// Puts a wildcard in place of each part that matches every value.
fn plainest(world: World, shape: Shape, pattern: Pattern) -> Pattern {
  if world.values(shape, pattern_depth).all(value => matches(pattern, value)) { return :wildcard }

  match (shape, pattern) {
    (:named(name), _) => plainest(world, world.meaning(name), pattern)
    (:tuple(shapes), :tuple(fields)) => :tuple(plainest_fields(world, shapes, fields))
    (:variant(cases), :case(name, fields)) => {
      case = cases.first_where(it => it.name == name) else panic("the pattern fits")
      :case(name, plainest_fields(world, case.fields, fields))
    }
    else => pattern
  }
}

fn plainest_fields(world: World, shapes: [Shape], fields: [Pattern]) -> List<Pattern> {
  List.filled_by(fields.size, at => plainest(world, shapes[at], fields[at]))
}

fn tree_text(table: Table<Int>, node: Size) -> Text {
  match table.node(node) {
    :row(row) => "{table.outcomes[row]}"
    :no_row => "none"
    :test(path, branches) =>
      "{path} {branches.map(branch => "{branch.choice}: {tree_text(table, branch.next)}")}"
  }
}

fn check_table(seed: u64) {
  var draw = Draw { rng: random.new(seed) }
  world = World { definitions: Map.of(names, name => (name, draw.variant(1))) }
  shape = draw.whole_shape()
  rows = List.filled_by(draw.below(10), outcome => {
    Row { pattern: draw.pattern(world, shape, pattern_depth), outcome }
  })

  values = world.values(shape, pattern_depth)
  plain_rows = rows
    .filter(row => values.any(value => matches(row.pattern, value)))
    .map(row => Row { ..row, pattern: plainest(world, shape, row.pattern) })

  check_alike(
    analyse(shape, rows, world.definitions),
    analyse(shape, plain_rows, world.definitions),
  )

  paths = values.flat_map(value => readable_paths(value))
  path = draw.rng.choice(paths) else return
  check_alike(
    analyse_asking_first(shape, rows, path, world.definitions),
    analyse_asking_first(shape, plain_rows, path, world.definitions),
  )
}

fn check_alike(table: Table<Int>, plain: Table<Int>) {
  expect tree_text(table, table.root()) == tree_text(plain, plain.root())
  expect table.uncovered == plain.uncovered
}

test "a table has the same tree and examples as its plainest spelling" (seed: u64) {
  check_table(seed)
}

test "1,000 fixed tables have the same trees and examples as their plainest spellings" {
  set_time_limit(120s)
  for seed in 0..1_000 { check_table(u64(seed)) }
}

// Writes some of the wildcards as choices of all their numbers or cases. It leaves alone those that
// are already in a choice, where README.md says that the spelling can matter.
fn spelled_out(world: World, shape: Shape, pattern: Pattern, edit draw: Draw) -> Pattern {
  match (shape, pattern) {
    (:named(name), _) => spelled_out(world, world.meaning(name), pattern, edit draw)
    (:tuple(shapes), :tuple(fields)) => :tuple(spelled_out_fields(world, shapes, fields, edit draw))
    (:variant(cases), :case(name, fields)) => {
      case = cases.first_where(it => it.name == name) else panic("the pattern fits")
      :case(name, spelled_out_fields(world, case.fields, fields, edit draw))
    }
    (:range(low, high), :wildcard) =>
      jumbled(List.filled_by(high - low + 1, n => Pattern.number(low + n)), edit draw)
    (:variant(cases), :wildcard) if not cases.is_empty() => jumbled(cases.map(any_of), edit draw)
    else => pattern
  }
}

fn spelled_out_fields(
  world: World,
  shapes: [Shape],
  fields: [Pattern],
  edit draw: Draw,
) -> List<Pattern> {
  List.filled_by(fields.size, at => {
    if draw.below(4) == 0 {
      fields[at]
    } else {
      spelled_out(world, shapes[at], fields[at], edit draw)
    }
  })
}

fn any_of(case: Case) -> Pattern { :case(case.name, case.fields.map(_ => Pattern.wildcard)) }

// Returns a choice of these, in any order, and with some of them nested.
fn jumbled(take alternatives: List<Pattern>, edit draw: Draw) -> Pattern {
  draw.rng.shuffle(edit alternatives)
  nested = alternatives.split_off(draw.below(alternatives.size + 1))
  if not nested.is_empty() { alternatives.push(:choice(nested)) }
  :choice(alternatives)
}

test "a table has the same tree and examples with its wildcards written as choices" (seed: u64) {
  var draw = Draw { rng: random.new(seed), has_choices: each(false, true) }
  world = World { definitions: Map.of(names, name => (name, draw.variant(1))) }
  shape = draw.whole_shape()
  rows = List.filled_by(draw.below(10), outcome => {
    Row { pattern: draw.pattern(world, shape, pattern_depth), outcome }
  })

  long_rows =
    rows.map(row => Row { ..row, pattern: spelled_out(world, shape, row.pattern, edit draw) })
  check_alike(analyse(shape, long_rows, world.definitions), analyse(shape, rows, world.definitions))
}

// Draws three rows, with a choice of some of these cases in each of 20 columns.
fn nodes_for_choices(cases: [Case], seed: u64) -> List<Node> {
  var draw = Draw { rng: random.new(seed) }
  rows = List.filled_by(3, outcome => {
    fields = List.filled_by(20, _ => {
      chosen = List.filled_by(1 + draw.below(4), _ => any_of(cases[draw.below(cases.size)]))
      jumbled(chosen, edit draw)
    })

    Row { pattern: :tuple(fields), outcome }
  })

  table = analyse(:tuple(List.filled(20, Shape.variant(cases))), rows, limits: Limits {
    max_steps: 1_000_000,
  })

  nodes_of(table)
}

test "a case whose fields are all wildcards is tested as if it had none" (seed: u64) {
  var rng = random.new(seed)
  bare = List.filled_by(1 + rng.below(5), n => Case { name: "c{n}" })
  full = bare.map(case => Case { ..case, fields: List.filled(rng.below(4), Shape.range(0, 9)) })
  expect nodes_for_choices(full, seed) == nodes_for_choices(bare, seed)
}
