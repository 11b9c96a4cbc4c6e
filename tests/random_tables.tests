// Compares the package with the model, on every value of many random tables.

import patterns {
  BadPath, Case, Limits, Pattern, Reading, Row, Shape, Table, Unused, Value, analyse,
  analyse_asking_first,
}
import random
import ./answers { nodes_of }
import ./draw { Draw, names }
import ./model {
  World, first_matching, read_at, readable_paths, taken_places, unused_places, without,
}

const pattern_depth = 3

// Few rows, over narrow ranges, so that every number is tried.
fn check_small_table(seed: u64, has_choices: Bool) -> Table<Pattern> {
  var draw = Draw { rng: random.new(seed), has_choices }
  world = World { definitions: Map.of(names, name => (name, draw.variant(1))) }
  shape = draw.whole_shape()
  written = List.filled_by(draw.below(10), _ => draw.pattern(world, shape, pattern_depth))
  check_table(world, shape, written, 1 + draw.below(20), edit draw)
}

// Ranges from anywhere in Int, and definitions of every kind.
fn check_varied_table(seed: u64, has_choices: Bool) -> Table<Pattern> {
  var draw = Draw { rng: random.new(seed), has_choices }
  draw.ends = List.filled_by(3, _ => draw.far_number())
  var definitions = Map<Text, Shape>()
  for at, name in names {
    // A name only stands for an earlier one, since a circle of names is ill-formed.
    var meaning = draw.shape(1)
    while meaning is :named(other) and not names[..at].has(other) { meaning = draw.shape(1) }
    definitions[name] = meaning
  }

  world = World { definitions, ends: draw.ends }
  shape = if draw.below(3) == 0 { Shape.named(names[draw.below(3)]) } else { draw.whole_shape() }
  written = List.filled_by(draw.below(30), _ => draw.pattern(world, shape, pattern_depth))
  check_table(world, shape, written, 1 + draw.below(20), edit draw)
}

// Up to 150 rows on two columns. Most are narrow, so that the later ones can still be selected.
fn check_long_table(seed: u64) -> Table<Pattern> {
  var draw = Draw { rng: random.new(seed) }
  ends = List.filled_by(24, _ => draw.far_number()).sorted()
  column = Shape.range(ends[draw.below(3)], ends[23 - draw.below(3)])
  written = List.filled_by(draw.below(151), _ => {
    Pattern.tuple(List.filled_by(2, _ => {
      at = draw.below(24)
      if draw.below(40) == 0 {
        Pattern.wildcard
      } else {
        :range(ends[at], ends[min(at + draw.below(6), 23)])
      }
    }))
  })

  check_table(
    World { definitions: Map(), ends },
    :tuple([column, column]),
    written,
    1_000,
    edit draw,
  )
}

// Up to 12 rows on three narrow columns, with no wildcards. Earlier rows then often hide an
// alternative together, and a row's choices can be inside a choice of tuples.
fn check_dense_table(seed: u64) -> Table<Pattern> {
  var draw = Draw { rng: random.new(seed) }
  written = List.filled_by(draw.below(13), _ => {
    if draw.below(4) == 0 {
      Pattern.choice(List.filled_by(1 + draw.below(3), _ => dense_tuple(edit draw)))
    } else {
      dense_tuple(edit draw)
    }
  })

  check_table(
    World { definitions: Map() },
    :tuple(List.filled(3, Shape.range(0, 3))),
    written,
    10,
    edit draw,
  )
}

fn dense_tuple(edit draw: Draw) -> Pattern { :tuple(List.filled_by(3, _ => digits(edit draw))) }

fn digits(edit draw: Draw) -> Pattern {
  :choice(List.filled_by(1 + draw.below(4), _ => {
    low = draw.below(5)
    if draw.below(8) == 0 { digits(edit draw) } else { :range(low, low + draw.below(2)) }
  }))
}

// A variant whose cases have much the same fields, and rows that often treat them alike.
fn check_alike_table(seed: u64) -> Table<Pattern> {
  var draw = Draw { rng: random.new(seed), has_choices: seed % 2 == 0 }
  world = World { definitions: Map.of(names, name => (name, draw.variant(1))) }
  is_alone = draw.below(2) == 0
  columns = if is_alone {
    List.filled(1, draw.alike_cases(1))
  } else {
    List.filled(1, Shape.range(0, 1)) + [draw.alike_cases(0)]
  }

  written = List.filled_by(draw.below(6), _ => {
    depth = if is_alone { pattern_depth } else { pattern_depth - 1 }
    fields = columns.map(column => draw.alike_alternatives(world, column, depth))
    if is_alone { fields[0] } else { Pattern.tuple(fields) }
  })

  shape = if is_alone { columns[0] } else { Shape.tuple(columns) }
  check_table(world, shape, written, 1 + draw.below(20), edit draw)
}

fn check_table(
  world: World,
  shape: Shape,
  written: [Pattern],
  max_examples: Int,
  edit draw: Draw,
) -> Table<Pattern> {
  table = analyse(shape, with_outcomes(written), world.definitions, Limits { max_examples })
  values = world.values(shape, pattern_depth)
  check_answers(world, shape, table, written, values, max_examples)
  if not table.unused.is_empty() { check_deletion(world, shape, table, written, values) }
  check_naming(world, shape, written, values, max_examples, edit draw)
  table
}

// Each row's outcome is its own pattern.
fn with_outcomes(written: [Pattern]) -> List<Row<Pattern>> {
  written.map(pattern => Row { pattern, outcome: pattern })
}

// Names a path that some value has, and one that may be anything. The values only show all that a
// shape can have as deep as the patterns go.
fn check_naming(
  world: World,
  shape: Shape,
  written: [Pattern],
  values: [Value],
  max_examples: Int,
  edit draw: Draw,
) {
  readable = Set.of(values.flat_map(value => readable_paths(value)))
    .keys()
    .filter(path => path.size < pattern_depth)
  var paths: List<List<Int>> = [List.filled_by(draw.below(pattern_depth), _ => draw.below(4) - 1)]
  if not readable.is_empty() { paths.push_unique(readable[draw.below(readable.size)]) }

  for path in paths {
    limits = Limits { max_examples }
    table = analyse_asking_first(
      shape,
      with_outcomes(written),
      path,
      world.definitions,
      limits,
    ) catch BadPath(bad) {
      expect bad.path == path and not readable.has(path)
      continue
    }

    expect readable.has(path)
    check_answers(world, shape, table, written, values, max_examples)

    // Only the variants around the part can come before it, and not if it's common to all values.
    is_common = world.is_common(shape, values, path)
    for value in values {
      asked = questions(table, value)
      if asked.find(path) is some(at) {
        expect at == 0 or not is_common
        expect asked[..at].all(outer => outer == path.first_items(outer.size))
      }
    }
  }
}

fn questions(table: Table<Pattern>, value: Value) -> List<List<Int>> {
  var asked = List<List<Int>>()
  _ = table.select_row(path => read_once(value, path, edit asked))
  asked
}

fn check_answers(
  world: World,
  shape: Shape,
  table: Table<Pattern>,
  written: [Pattern],
  values: [Value],
  max_examples: Int,
) {
  expect table.outcomes == written

  var selected = Set<Size?>()
  for value in values {
    row = first_matching(written, value)
    check_run(table, value, row)
    selected.add(row)
  }

  expect table.unreachable
    == List.filled_by(written.size, row => Size(row)).filter(row => not selected.has(row))
  expect table.uncovered.size <= max_examples
  expect table.uncovered.is_empty() == not selected.has(none)
  for index, value in table.uncovered {
    expect world.has_shape(value, shape) and first_matching(written, value) is none
    expect not table.uncovered[..index].has(value)
  }

  check_unused(table, written, values)
  check_nodes(table)
}

// No two nodes read the same, each is part of the tree, and neighbouring branches lead apart.
fn check_nodes(table: Table<Pattern>) {
  nodes = nodes_of(table)
  expect Set.of(nodes).size == nodes.size

  var led_to = Set.of([table.root()])
  for node in nodes {
    :test(_, branches) = node else continue
    expect branches.size >= 2
    for at in 1..branches.size { expect branches[at].next != branches[at - 1].next }
    led_to.extend(branches.map(branch => branch.next))
  }

  expect led_to.size == nodes.size
}

fn check_unused(table: Table<Pattern>, written: [Pattern], values: [Value]) {
  var taken = Map<Size, Set<List<Int>>>()
  for value in values {
    row = first_matching(written, value) else continue
    taken.get_or_insert(row, Set()).extend(taken_places(written[row], value))
  }

  expect table.unused == taken.keys().sorted().flat_map(row => {
    unused_places(written[row], taken[row]).map(place => Unused { row, place })
  })
}

// Without the listed alternatives, the table is well formed and selects the same rows.
fn check_deletion(
  world: World,
  shape: Shape,
  table: Table<Pattern>,
  written: [Pattern],
  values: [Value],
) {
  pruned = List.filled_by(written.size, row => {
    without(written[row], table.unused.filter(it => it.row == row).map(it => it.place))
  })

  expect values.all(value => first_matching(pruned, value) == first_matching(written, value))
  again = analyse(shape, pruned.map(pattern => Row { pattern, outcome: () }), world.definitions)
  expect again.unreachable == table.unreachable and again.unused == []
}

fn check_run(table: Table<Pattern>, value: Value, wanted: Size?) {
  var asked = List<List<Int>>()
  expect table.select_row(path => read_once(value, path, edit asked)) == wanted
  asked.clear()
  expect table.select(path => read_once(value, path, edit asked))
    == wanted.map(row => table.outcomes[row])
  expect walk(table, table.root(), value) == wanted
}

fn read_once(value: Value, path: [Int], edit asked: List<List<Int>>) -> Reading {
  expect not asked.has(path)
  asked.push(path)
  read_at(value, path)
}

// Follows the nodes as a code generator's output would.
fn walk(table: Table<Pattern>, node: Size, value: Value) -> Size? {
  match table.node(node) {
    :row(row) => row
    :no_row => none
    :test(path, branches) => {
      fitting = branches.filter(branch => match (branch.choice, read_at(value, path)) {
        (:range(low, high), :number(number)) => low <= number <= high
        (:cases(cases), :case(name)) => cases.has(name)
        else => false
      })

      expect branches.size >= 2 and fitting.size == 1
      walk(table, fitting[0].next, value)
    }
  }
}

test "a random table is analysed as the model says" (seed: u64) {
  _ = check_small_table(seed, each(false, true))
}

test "a random table with any numbers and definitions agrees with the model" (seed: u64) {
  _ = check_varied_table(seed, each(false, true))
}

test "a random table that's full of choices agrees with the model" (seed: u64) {
  _ = check_dense_table(seed)
}

test "a random table whose cases are alike agrees with the model" (seed: u64) {
  _ = check_alike_table(seed)
}

// Counts the tables by whether they have unreachable rows, and whether they have gaps.
fn kinds_of_result<E>(
  count: Size,
  check: fn(u64) -> Table<Pattern> fails E,
) -> Map<(Bool, Bool), Int> fails E {
  var kinds = Map<(Bool, Bool), Int>()
  for seed in 0..count {
    table = check(u64(seed))
    kinds.increment((table.unreachable.is_empty(), table.uncovered.is_empty()))
  }

  kinds
}

test "3,000 fixed tables agree with the model, and include every kind of result" {
  set_time_limit(120s)
  has_choices = each(false, true)
  kinds = kinds_of_result(3_000, seed => check_small_table(seed, has_choices))
  expect kinds.size == 4 and kinds.all((_, count) => count >= 50)
}

test "1,000 fixed tables with any numbers and definitions agree with the model" {
  set_time_limit(120s)
  has_choices = each(false, true)
  kinds = kinds_of_result(1_000, seed => check_varied_table(seed, has_choices))
  expect kinds.size == 4 and kinds.all((_, count) => count >= 10)
}

test "1,000 fixed tables whose cases are alike agree with the model" {
  set_time_limit(120s)
  kinds = kinds_of_result(1_000, check_alike_table)
  expect kinds.size == 4 and kinds.all((_, count) => count >= 10)
}

test "long tables agree with the model, and their late rows are still selected" {
  set_time_limit(120s)
  var late_rows = 0
  for seed in 0..30 {
    table = check_long_table(u64(seed))
    for row in 100..table.outcomes.size {
      if not table.unreachable.has(row) { late_rows += 1 }
    }
  }

  expect late_rows >= 30
}

test "500 fixed tables with unused alternatives at every depth agree with the model" {
  set_time_limit(120s)
  var depths = Map<Int, Int>()
  for seed in 0..500 {
    for it in check_dense_table(u64(seed)).unused { depths.increment(it.place.size) }
  }

  expect [1, 2, 3, 4].all(depth => (depths.get(depth) else 0) >= 30)
}

// A column with just one number is never tested, so narrowing the shape stands for knowing it.
test "after the named part, the tests are those of a table where that part is known" (seed: u64) {
  var draw = Draw { rng: random.new(seed), has_choices: each(false, true) }
  world = World { definitions: Map() }
  var columns = List.filled(4, Shape.range(0, 2))
  rows = with_outcomes(List.filled_by(draw.below(8), _ => draw.pattern(world, :tuple(columns), 2)))
  first = draw.below(4)
  table = analyse_asking_first(:tuple(columns), rows, [first])
  for number in 0..=2 {
    columns[first] = :range(number, number)
    known = analyse(:tuple(columns), rows)
    for value in world.values(:tuple(columns), 2) {
      expect questions(table, value).filter(path => path != [first]) == questions(known, value)
    }
  }
}

fn in_three_cases(fields: [Shape]) -> Shape { :variant(names.map(name => Case { name, fields })) }

test "after a common part, the tests are those of a table where that part is known" (seed: u64) {
  var draw = Draw { rng: random.new(seed), has_choices: each(false, true) }
  world = World { definitions: Map() }
  var fields = List.filled(3, Shape.range(0, 2))
  shape = in_three_cases(fields)
  rows = with_outcomes(List.filled_by(draw.below(8), _ => draw.alike_alternatives(world, shape, 2)))
  first = draw.below(3)
  table = analyse_asking_first(shape, rows, [first])
  for number in 0..=2 {
    fields[first] = :range(number, number)
    known = analyse(in_three_cases(fields), rows)
    for value in world.values(in_three_cases(fields), 2) {
      expect questions(table, value).filter(path => path != [first]) == questions(known, value)
    }
  }
}
