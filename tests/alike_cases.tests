// Worked examples of variants whose cases have the same part.

import patterns { Case, Pattern, Shape, Value }
import ./answers { run }
import ./tables { table_of, variant_of }

fn age() -> Shape { :range(0, 120) }

fn rating(if_good: Shape, if_poor: Shape, others: [Case] = []) -> Shape {
  :variant(
    [Case { name: "good", fields: [if_good] }, Case { name: "poor", fields: [if_poor] }] + others
  )
}

fn product(others: [Case] = []) -> Shape {
  :variant([Case { name: "term" }, Case { name: "whole" }] + others)
}

fn void() -> Case { Case { name: "void", fields: [:variant([])] } }
fn either(field: Pattern) -> Pattern { :choice([:case("good", [field]), :case("poor", [field])]) }
fn minors() -> Pattern { either(:range(0, 17)) }
fn good(years: Int) -> Value { :case("good", [:number(years)]) }
fn poor(years: Int) -> Value { :case("poor", [:number(years)]) }

test "the rating isn't asked for when only the age matters" {
  table = table_of(
    rating(age(), age()),
    [minors(), :wildcard],
    if each(false, true) { [0] } else { none },
  )
  expect table.node_count() == 3 and table.unused == []
  expect run(table, good(10)) == (0, [[0]]) and run(table, poor(40)) == (1, [[0]])
}

test "cases with the same subtree share a branch" {
  table = table_of(rating(age(), age(), [Case { name: "unrated" }]), [minors(), :wildcard], [0])
  expect table.node_count() == 4
  expect table.node(table.root()) is :test([], [rated, _])
    and rated.choice == :cases(["good", "poor"])
  expect run(table, :case("unrated", [])) == (1, [[]])
  expect run(table, good(10)) == (0, [[], [0]])
}

test "variants read the same whatever their fields, and their cases without values" {
  other = each(
    product([void()]),
    Shape.variant([Case { name: "term", fields: [age()] }, Case { name: "whole" }]),
  )

  table = table_of(rating(product(), other), [either(:case("whole", [])), :wildcard])
  expect table.node_count() == 3
  expect run(table, :case("poor", [:case("whole", [])])) == (0, [[0]])
}

test "parts with different ranges keep their own nodes" {
  table = table_of(rating(age(), :range(0, 99)), [minors(), :wildcard])
  expect table.node_count() == 5 and run(table, good(120)) == (1, [[], [0]])
}

test "the same cases in another order are a different list" {
  table = table_of(
    rating(product(), variant_of(["whole", "term"])),
    [either(:case("whole", [])), :wildcard],
    if each(false, true) { [0] } else { none },
  )

  expect table.node_count() == 5
  expect run(table, :case("poor", [:case("whole", [])])) == (0, [[], [0]])
  expect run(table, :case("good", [:case("term", [])])) == (1, [[], [0]])
}

test "cases that share a node each keep their example" {
  expect table_of(rating(age(), age()), [minors()]).uncovered == [good(18), poor(18)]
}

fn minors_then_poor() -> List<Pattern> { [minors(), :case("poor", [:wildcard]), :wildcard] }

test "a named part that every value has comes ahead of its variant" {
  others = List.filled(each(0, 1), void())
  table = table_of(rating(age(), age(), others), minors_then_poor(), [0])
  expect run(table, good(10)) == (0, [[0]]) and run(table, poor(40)) == (1, [[0], []])
  expect table.unreachable == [] and table.unused == [] and table.uncovered == []
}

test "a part stays behind its variant if it isn't named, or if its range differs" {
  expect run(table_of(rating(age(), age()), minors_then_poor()), good(10)) == (0, [[], [0]])
  expect run(table_of(rating(age(), :range(0, 99)), minors_then_poor(), [0]), good(10))
    == (0, [[], [0]])
}

test "a named part stays behind its variant if it differs in a case that no row looks inside" {
  fields: List<Shape> = [each(Shape.range(0, 99), Shape.tuple([]), product())]
  table = table_of(rating(age(), age(), [Case { name: "other", fields }]), minors_then_poor(), [0])
  expect run(table, good(10)) == (0, [[], [0]])
}

fn application(number: Int, rated: Str, wanted: Str) -> Value {
  :tuple([:number(number), :case(rated, [:case(wanted, [])])])
}

test "a common part can be a variant, and the other tests follow in their usual order" {
  whole = Pattern.case("whole", [])
  table = table_of(
    :tuple([:range(0, 1), rating(product(), product(List.filled(each(0, 1), void())))]),
    [:tuple([:number(0), either(whole)]), :tuple([:wildcard, :case("poor", [whole])]), :wildcard],
    [1, 0],
  )

  expect run(table, application(0, "good", "term")) == (2, [[1, 0]])
  expect run(table, application(0, "good", "whole")) == (0, [[1, 0], [0]])
  expect run(table, application(1, "poor", "whole")) == (1, [[1, 0], [0], [1]])
}

test "an example keeps to the common part's branch, even in a case that no row looks inside" {
  written: List<Pattern> = [:case("good", [:range(0, 17)]), :case("good", [:range(18, 120)])]
  expect table_of(rating(age(), age()), written, [0]).uncovered == [poor(0), poor(18)]
}
