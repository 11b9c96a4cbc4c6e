// Worked examples of variants whose cases have the same part.

import patterns { Case, Pattern, Row, Shape, Table, Value, analyse, analyse_asking_first }
import ./model { read_at }

fn table_of(shape: Shape, written: [Pattern], first: List<Int>? = none) -> Table<()> {
  rows = written.map(pattern => Row { pattern, outcome: () })
  path = first else return analyse(shape, rows)
  analyse_asking_first(shape, rows, path)
}

// Returns the row that the value selects, and the paths that were asked about.
fn run(table: Table<()>, value: Value) -> (Size?, List<List<Int>>) {
  var asked = List<List<Int>>()
  row = table.select_row(path => {
    asked.push(path)
    read_at(value, path)
  })

  (row, asked)
}

fn age() -> Shape { :range(0, 120) }

fn rating(if_good: Shape, if_poor: Shape, others: [Case] = []) -> Shape {
  :variant(
    [Case { name: "good", fields: [if_good] }, Case { name: "poor", fields: [if_poor] }] + others
  )
}

fn product(others: [Case] = []) -> Shape {
  :variant([Case { name: "term" }, Case { name: "whole" }] + others)
}

fn void() -> Case { Case { name: "void", fields: [:variant([])] } }
fn either(field: Pattern) -> Pattern { :choice([:case("good", [field]), :case("poor", [field])]) }
fn minors() -> Pattern { either(:range(0, 17)) }
fn good(years: Int) -> Value { :case("good", [:number(years)]) }
fn poor(years: Int) -> Value { :case("poor", [:number(years)]) }

test "the rating isn't asked for when only the age matters" {
  table = table_of(
    rating(age(), age()),
    [minors(), :wildcard],
    if each(false, true) { [0] } else { none },
  )
  expect table.node_count() == 3 and table.unused == []
  expect run(table, good(10)) == (0, [[0]]) and run(table, poor(40)) == (1, [[0]])
}

test "cases with the same subtree share a branch" {
  table = table_of(rating(age(), age(), [Case { name: "unrated" }]), [minors(), :wildcard], [0])
  expect table.node_count() == 4
  expect table.node(table.root()) is :test([], [rated, _])
    and rated.choice == :cases(["good", "poor"])
  expect run(table, :case("unrated", [])) == (1, [[]])
  expect run(table, good(10)) == (0, [[], [0]])
}

test "variants read the same whatever their fields, and their cases without values" {
  other = each(
    product([void()]),
    Shape.variant([Case { name: "term", fields: [age()] }, Case { name: "whole" }]),
  )

  table = table_of(rating(product(), other), [either(:case("whole", [])), :wildcard])
  expect table.node_count() == 3
  expect run(table, :case("poor", [:case("whole", [])])) == (0, [[0]])
}

test "parts with different ranges keep their own nodes" {
  table = table_of(rating(age(), :range(0, 99)), [minors(), :wildcard])
  expect table.node_count() == 5 and run(table, good(120)) == (1, [[], [0]])
}

test "cases that share a node each keep their example" {
  expect table_of(rating(age(), age()), [minors()]).uncovered == [good(18), poor(18)]
}
