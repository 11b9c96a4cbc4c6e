// Short ways to write a test's shapes, patterns and tables. This isn't a .tests file, so that the
// script test/large_tables.stet can import it too.

import patterns { Case, Limits, Pattern, Row, Shape, Table, analyse, analyse_asking_first }

// Analyses rows that have no outcomes. `first` is the path of the part to ask about first, if any.
pub fn table_of(
  shape: Shape,
  written: [Pattern],
  first: List<Int>? = none,
  definitions: Map<Text, Shape> = Map(),
  limits: Limits = Limits {},
) -> Table<()> {
  path = first else return analyse(shape, rows_of(written), definitions, limits)
  analyse_asking_first(shape, rows_of(written), path, definitions, limits)
}

pub fn rows_of(written: [Pattern]) -> List<Row<()>> {
  written.map(pattern => Row { pattern, outcome: () })
}

pub fn variant_of(names: [Str]) -> Shape { :variant(names.map(name => Case { name })) }
pub fn flag() -> Shape { variant_of(["no", "yes"]) }

// A tuple of this many numbers, each from 0 to `high`.
pub fn columns(count: Size, high: Int) -> Shape { :tuple(List.filled(count, Shape.range(0, high))) }

// Defines the shape named "0" as a pair of pairs, and so on for this many levels.
pub fn pairs_of(leaf: Shape, levels: Size) -> Map<Text, Shape> {
  var definitions = Map.of_pairs([("{levels}", leaf)])
  for n in 0..levels {
    definitions["{n}"] = :tuple([:named("{n + 1}"), :named("{n + 1}")])
  }

  definitions
}

// Defines the shape named "list", whose items hold nothing.
pub fn bare_list() -> Map<Text, Shape> {
  list = Shape.variant([Case { name: "nil" }, Case { name: "cons", fields: [:named("list")] }])
  Map.of_pairs([("list", list)])
}

// Matches the bare list that has this many levels, counting its `nil`.
pub fn list_pattern(levels: Size) -> Pattern {
  var pattern = nil()
  for _ in 1..levels { pattern = :case("cons", [pattern]) }
  pattern
}

pub fn nil() -> Pattern { :case("nil", []) }
pub fn cons(head: Pattern, tail: Pattern) -> Pattern { :case("cons", [head, tail]) }
pub fn pair(first: Pattern, second: Pattern) -> Pattern { :tuple([first, second]) }
pub fn cases(names: [Str]) -> Pattern { :choice(names.map(name => Pattern.case(name, []))) }
pub fn numbers(all: [Int]) -> Pattern { :choice(all.map(number => Pattern.number(number))) }
pub fn evens(count: Size) -> Pattern { numbers(List.filled_by(count, n => 2 * n)) }

// Nests the pattern in this many choices, which each have one alternative.
pub fn in_choices(innermost: Pattern, count: Size) -> Pattern {
  var pattern = innermost
  for _ in 0..count { pattern = :choice([pattern]) }
  pattern
}
