// Turns prioritised patterns over variants, tuples and ranges into a decision tree, and reports the
// rows that can never be chosen, alternatives that do nothing, and values that no row covers. Start
// with `analyse`.
//
// Rows and fields are numbered from 0. A *path* names a part of a value by the index of each field
// on the way to it, so `[]` is the whole value, and `[2, 0]` is the first field of its third. A
// *place* names a part of a pattern in the same way, and has the index of each alternative too.

pub module

must not panic
must terminate

part patterns_proofs

import ./analysis {
  Analysis, analysis_for, is_checked_part, is_schema_for, is_tree_for, leads_to, means_the_same,
}
import ./core/budget { Budget }
import ./core/rules { Range }
import ./core/solve
import ./core/tree { Tree, branch_index, follow, has_one_branch, stays_in_domain, times_tested }
import ./shapes/choices
import ./shapes/deletion { can_be_deleted }
import ./shapes/example
import ./shapes/meaning {
  Definitions, first_matching, first_matching_without, fits_shape, has_shape, is_first_misfit,
  is_outermost_unused, is_readable, keeps_every_choice, matches, part_at, reading_at, reading_of,
}
import ./shapes/named_part { NamedPart, check_path }
import ./shapes/pattern { check }
import ./shapes/positions { Position, Positions }
import ./shapes/reading { number_for }
import ./shapes/regions { Region, has_a_point }
import ./shapes/schema { Kind, Schema }
import ./shapes/value

// The values that a table is about: `:range(low, high)`, `:tuple(fields)`, `:variant(cases)`, or
// `:named(name)` for one of the definitions.
pub type Shape = schema.Shape
pub type Case = schema.Case

// `:wildcard`, `:number(n)`, `:range(low, high)`, `:tuple(fields)`, `:case(name, fields)` or
// `:choice(alternatives)`.
pub type Pattern = pattern.Pattern

// A concrete value: `:number(n)`, `:tuple(fields)` or `:case(name, fields)`.
pub type Value = value.Value

// What's at a path in one of your values: `:number(n)` or `:case(name)`.
pub type Reading = reading.Reading

// An alternative that no value takes, with its `row` and its `place`.
pub type Unused = choices.Unused

pub type BadShape = schema.BadShape
pub type ShapeFault = schema.ShapeFault
pub type BadPattern = pattern.BadPattern
pub type PatternFault = pattern.PatternFault
pub type BadPath = named_part.BadPath
pub type BadReading = reading.BadReading
pub type TooMuchWork = budget.TooMuchWork
pub type TooManyTests = solve.TooManyTests
pub type PatternTooDeep = pattern.PatternTooDeep
pub type ExampleTooDeep = example.ExampleTooDeep

pub data Row<Outcome: Owned> { pattern: Pattern, outcome: Outcome }

pub data Limits {
  // A step is about one row or one of its conditions, looked at once. Time and memory grow in
  // proportion to the steps, at up to 40 bytes each, and the default allows a few seconds.
  max_steps: Size = 100_000_000,
  // The most uncovered values to report.
  max_examples: ExampleCount = 10,
}

// A number that's at least 1.
pub type ExampleCount = solve.GapCount

// A table that has been analysed.
pub type Table<Outcome: Owned> {
  // Each row's outcome.
  pub readonly outcomes: List<Outcome>,
  // The rows that no value selects, in order.
  pub readonly unreachable: List<Size>,
  // The alternatives that no value takes, by row and then as written. It leaves out those that are
  // inside an unreachable row or another unused alternative.
  pub readonly unused: List<Unused>,
  // Different values that match no row. It's empty only if every value matches one.
  pub readonly uncovered: List<Value>,
  // What was analysed, for the claims to speak of.
  shape: ProofOnly<Shape>,
  definitions: ProofOnly<Definitions>,
  patterns: ProofOnly<List<Pattern>>,
  tree: Tree,
  schema: Schema,
  positions: Positions,
}
  claim every value: Value {
    @schema.source.has(0, value) == has_shape(value, @shape, @definitions)
  }
  claim is_tree_for(@tree, @whole(), @patterns) and @outcomes.size == @patterns.size

  // A row is unreachable exactly when no value selects it.
  claim every row: Size {
    @unreachable.has(row)
      == (row < @patterns.size and not any value: Value {
        has_shape(value, @shape, @definitions) and first_matching(@patterns, value) == row
      })
  }

  // An alternative of a reachable row is listed exactly when it's unused, and isn't inside another
  // unused one. Nothing else is listed.
  claim every entry: Unused {
    @unused.has(entry)
      == is_outermost_unused(@patterns, entry.row, entry.place, @shape, @definitions)
  }

  // Deleting all of those at once leaves no choice empty, and every value selects the same row.
  claim keeps_every_choice(@patterns, @unused) and every value: Value {
    if has_shape(value, @shape, @definitions) {
      first_matching_without(@patterns, @unused, value) == first_matching(@patterns, value)
    }
  }

  // Each example is a value of the shape that matches no row, and there's one if any such value
  // exists.
  claim every value in @uncovered {
    has_shape(value, @shape, @definitions)
      and every pattern in @patterns { not matches(pattern, value) }
  }
  claim if @uncovered.is_empty() {
    every value: Value {
      if has_shape(value, @shape, @definitions) {
        any pattern in @patterns { matches(pattern, value) }
      }
    }
  }

// Analyses rows that are in priority order. `definitions` says what each `:named` shape stands for.
pub fn analyse<Outcome: Owned>(
  shape: Shape,
  take rows: List<Row<Outcome>>,
  definitions: Map<Text, Shape> = Map(),
  limits: Limits = Limits {},
) -> Table<Outcome>
    fails BadShape | BadPattern | TooMuchWork | TooManyTests | PatternTooDeep | ExampleTooDeep {
  spec written = (old rows).map(row => row.pattern)
  spec named = SpecMap.of(definitions)

  // This ties the claims on Table and its methods to the arguments.
  claim if succeeds { result.is_for(shape, old rows, named) }

  // An ill-formed row is never accepted, and a well-formed one is never blamed.
  claim if succeeds {
    every row in rows { fits_shape(row.pattern, shape, named) }
  }

  claim if fails BadPattern(bad) { is_first_misfit(bad.row, written, shape, named) }

  var budget = Budget.new(limits.max_steps)
  schema = checked_schema(shape, rows, definitions)
  table_for(proof_only(shape), schema, rows, none, limits.max_examples, edit budget)
}

// The same as `analyse`, but the tree tests the part at `path` first, unless that test's branches
// would all be the same. If some values lack that part, or it doesn't always have the same range or
// the same list of cases, the variants around it come before it.
//
// It isn't an option of `analyse`, whose callers would then all have to allow for `BadPath`.
pub fn analyse_asking_first<Outcome: Owned>(
  shape: Shape,
  take rows: List<Row<Outcome>>,
  path: [Int],
  definitions: Map<Text, Shape> = Map(),
  limits: Limits = Limits {},
) -> Table<Outcome>
    fails BadShape | BadPattern | BadPath | TooMuchWork | TooManyTests | PatternTooDeep | ExampleTooDeep {
  spec written = (old rows).map(row => row.pattern)
  spec named = SpecMap.of(definitions)
  claim if succeeds { result.is_for(shape, old rows, named) }

  // An ill-formed row is reported ahead of the path.
  claim if succeeds or fails BadPath(_) {
    every row in rows { fits_shape(row.pattern, shape, named) }
  }

  claim if fails BadPattern(bad) { is_first_misfit(bad.row, written, shape, named) }

  // A path is only accepted if some value has a number or a case there, and only blamed if none
  // has.
  claim if succeeds { is_readable(path, shape, named) }
  claim if fails BadPath(bad) { bad.path == path and not is_readable(path, shape, named) }

  var budget = Budget.new(limits.max_steps)
  schema = checked_schema(shape, rows, definitions)
  part = check_path(schema, path, edit budget)
  table_for(proof_only(shape), schema, rows, part, limits.max_examples, edit budget)
}

// Returns the outcome of the first row that matches a value, or none if no row does.
//
// `inspect` is given a path, and says what the value has there. It's only asked about numbers and
// variants that the value has, and about each at most once. Parts that it isn't asked about aren't
// checked against the shape.
pub fn Table.select<Outcome: Owned, E>(self, inspect: fn([Int]) -> Reading fails E) -> read Outcome?
    fails BadReading | E {
  claim every value: Value {
    if @is_described(value) {
      not fails BadReading(_)
        and if succeeds {
          if first_matching(@patterns, value) is some(row) {
            identical(result, @outcomes.get(row)) and result is not none
          } else {
            result is none
          }
        }
    }
  }

  claim before ask(path, _) { @may_ask(path) }

  // `select_row` claims that the row exists, so `get` always finds it.
  @outcomes.get(try @select_row(inspect))
}

// The same as `select`, but returns the row's number.
pub fn Table.select_row<Outcome: Owned, E>(self, inspect: fn([Int]) -> Reading fails E) -> Size?
    fails BadReading | E {
  claim if succeeds and result is some(row) { row < @outcomes.size }

  // It selects the same row as trying each in order, and never refuses a value of the shape.
  claim every value: Value {
    if @is_described(value) {
      not fails BadReading(_) and if succeeds { result == first_matching(@patterns, value) }
    }
  }

  claim before ask(path, _) { @may_ask(path) }

  var at = @tree.root
  loop {
    decreases at
    invariant at < @tree.nodes.size
    invariant every value: Value {
      if @is_described(value) { @is_on_the_way(at, value) }
    }

    match @tree.node(at) {
      :answer(row) => return row
      :test(id, branches) => {
        position = @positions.at(id)
        proof stays_in_domain(branches, @tree.domains[id])
        prove every value: Value {
          if @is_described(value) { @can_test(at, id, value) }
        } by {
          tests_a_part(self, at, id, branches, value)
        }

        at = follow(branches, number_for(@schema, position, ask(position.path, inspect)))
      }
    }
  }
}

// Every question has to go through here, since the claims can't see any other call of `inspect`.
fn ask<E>(path: [Int], inspect: fn([Int]) -> Reading fails E) -> Reading fails E { inspect(path) }

// A question has to be about a number or a case that the value has, and mustn't be repeated.
spec fn Table.may_ask(self, path: [Int]) -> Bool {
  every value: Value {
    if @is_described(value) { reading_at(value, path) is not none and not was_asked(path) }
  }
}

spec fn was_asked(path: [Int]) -> Bool {
  any ask(asked, _) returned _ { asked == path }
}

// Whether this is a value of the table's shape, and every reply so far has been true of it.
spec fn Table.is_described(self, value: Value) -> Bool {
  has_shape(value, @shape, @definitions)
    and every ask(path, _) returned reading { reading_at(value, path) == reading }
}

// A node of the decision tree. A test has the path to look at, and at least two branches, of which
// exactly one fits any value that gets there.
pub type Node = row(Size) | no_row | test(List<Int>, List<Branch>)

// `next` is the number of the node to go on to.
pub data Branch { choice: Choice, next: Size }

// A branch's label: the numbers, including both ends, or the cases that take it. It has nothing to
// do with the pattern `:choice`.
pub type Choice = range(Int, Int) | cases(List<Text>)

// The nodes are numbered from 0. Equal subtrees are one node, so several branches can lead to it.
// Code that's generated from the tree should share it too, or it can be exponentially larger.
pub fn Table.node_count(self) -> Size { @tree.nodes.size }

// The number of the node to start at.
pub fn Table.root(self) -> Size {
  claim result < @node_count()
  claim every value: Value {
    if has_shape(value, @shape, @definitions) { @is_sound_at(result, value) }
  }

  @tree.root
}

pub fn Table.node(self, number: Size) -> Node {
  require number < @node_count()

  // Following the nodes from the root selects the same row as trying each in order. Every value is
  // sound at the root, stays so on any branch that fits it, and comes to a leaf.
  claim every value: Value {
    if has_shape(value, @shape, @definitions) and @is_sound_at(number, value) {
      match result {
        :row(row) => first_matching(@patterns, value) == row
        :no_row => first_matching(@patterns, value) is none
        :test(path, branches) => reading_at(value, path) is some(reading)
          and (any branch in branches { is_choice_of(branch.choice, reading) })
          and every branch in branches {
            branch.next < number
              and if is_choice_of(branch.choice, reading) { @is_sound_at(branch.next, value) }
          }
      }
    }
  } by {
    if @tree.nodes[number] is :test(id, branches)
        and has_shape(value, @shape, @definitions)
        and @is_sound_at(number, value) {
      tests_a_part(self, number, id, branches, value)
      if @whole().read(id, value) is some(found) {
        has_one_branch(branches, @tree.domains[id], found)
      }
    }
  }

  node_of(@tree, number, @schema, @positions)
}

spec fn is_choice_of(choice: Choice, reading: Reading) -> Bool {
  match choice {
    :range(low, high) => reading is :number(number) and low <= number <= high
    :cases(names) => reading is :case(name) and names.has(name)
  }
}

// This isn't generic, so that the claims can prove its indexes for every type of outcome.
fn node_of(tree: Tree, number: Size, schema: Schema, positions: Positions) -> Node {
  proved require number < tree.nodes.size
  proved require tree.nodes == [:answer(none)]
    or Region { schema, positions, ranges: tree.domains }.is_whole()
  claim match tree.nodes[number] {
    :answer(some(row)) => result == :row(row)
    :answer(none) => result == :no_row
    :test(id, branches) => result is :test(path, shown)
      and path == positions.all[id].path
      and shown.size == branches.size
      and every at, branch in branches {
        shown[at].next == branch.next
          and is_choice_for(shown[at].choice, schema.kinds[positions.all[id].shape], branch.range)
      }
  }

  match tree.nodes[number] {
    :answer(some(row)) => :row(row)
    :answer(none) => :no_row
    :test(id, branches) => {
      Position { path, shape, .. } = positions.all[id]
      proof stays_in_domain(branches, tree.domains[id])
      :test(path, branches.map(it => Branch {
        choice: label_for(schema, shape, it.range),
        next: it.next,
      }))
    }
  }
}

fn label_for(schema: Schema, shape: Size, range: Range) -> Choice {
  proved require shape < schema.kinds.size and schema.kinds[shape] is not :tuple(_)
  proved require schema.kinds[shape].allows(range.low) and schema.kinds[shape].allows(range.high)
  claim is_choice_for(result, schema.kinds[shape], range)

  match schema.kinds[shape] {
    :range(_) => :range(range.low, range.high)
    :variant(variant) => :cases(variant.cases[range.low..=range.high].map(case => case.name))
    :tuple(_) => panic("a tuple has nothing to test")
  }
}

spec fn Table.is_for(self, shape: Shape, rows: [Row<Outcome>], definitions: Definitions) -> Bool {
  @shape == shape
    and identical(@definitions, definitions)
    and @patterns == rows.map(row => row.pattern)
    and @outcomes.size == rows.size
    and every index, row in rows { identical(@outcomes[index], row.outcome) }
}

// Checks the shape, and then each row against it.
fn checked_schema<Outcome: Owned>(
  shape: Shape,
  rows: [Row<Outcome>],
  definitions: Map<Text, Shape>,
) -> Schema fails BadShape | BadPattern | PatternTooDeep {
  spec written = rows.map(row => row.pattern)
  spec named = SpecMap.of(definitions)
  claim if succeeds {
    is_schema_for(result, shape, written) and identical(result.source.definitions, named)
  }

  claim if succeeds {
    every row in rows { fits_shape(row.pattern, shape, named) }
  }

  claim if fails BadPattern(bad) { is_first_misfit(bad.row, written, shape, named) }

  schema = Schema.new(shape, definitions)
  proof means_the_same(schema.source, shape)
  for index, row in rows { check(schema, index, row.pattern) }
  schema
}

// Analyses rows that have been checked, and puts the answers together with their outcomes.
fn table_for<Outcome: Owned>(
  shape: ProofOnly<Shape>,
  take schema: Schema,
  take rows: List<Row<Outcome>>,
  named_part: NamedPart?,
  max_examples: ExampleCount,
  edit budget: Budget,
) -> Table<Outcome> fails TooMuchWork | TooManyTests | PatternTooDeep | ExampleTooDeep {
  spec named = (old schema).source.definitions
  proved require is_schema_for(schema, shape, rows.map(row => row.pattern))
    and is_checked_part(named_part, schema)
  claim if succeeds { result.is_for(shape, old rows, named) }

  (written, outcomes) = split_rows(rows)
  Analysis { tree, positions, unreachable, unused, uncovered } =
    analysis_for(shape, schema, written, named_part, max_examples, edit budget)
  proof means_the_same(schema.source, shape)
  proof can_be_deleted(written, unused, shape, named)
  Table {
    outcomes,
    unreachable,
    unused,
    uncovered,
    shape: proof_only(shape),
    definitions: proof_only(named),
    patterns: proof_only(written),
    tree,
    schema,
    positions,
  }
}

fn split_rows<Outcome: Owned>(take rows: List<Row<Outcome>>) -> (List<Pattern>, List<Outcome>) {
  claim result.0 == (old rows).map(row => row.pattern)
  claim result.1.size == (old rows).size
    and every index, row in old rows { identical(result.1[index], row.outcome) }

  var written = List<Pattern>(), outcomes = List<Outcome>()
  for row in take rows {
    written.push(take row.pattern)
    outcomes.push(take row.outcome)
  }

  (written, outcomes)
}
