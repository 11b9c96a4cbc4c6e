// Tables that are small to write but costly to analyse. Each has to stay within the memory that
// README.md gives for its steps.

import patterns { Case, Limits, Pattern, Shape, analyse }
import random
import tasks
import ./tables { bare_list, evens, flag, in_choices, list_pattern, pairs_of, table_of }

const bytes_per_step = 40

// The tables themselves, and their resolved shapes, fit in this.
const bytes_for_input = 20_000_000

// The test fails if the analysis takes more memory than that.
fn is_accepted(
  shape: Shape,
  written: [Pattern],
  definitions: Map<Text, Shape> = Map(),
  first: List<Int>? = none,
  limits: Limits = Limits { max_steps: 1_000_000, max_examples: 10_000 },
) -> Bool {
  tasks.isolated(
    limits: tasks.Limits { memory: limits.max_steps * bytes_per_step + bytes_for_input },
    () => {
      _ = table_of(shape, written, first, definitions, limits) catch patterns.TooMuchWork(_) {
        return false
      }

      true
    },
  )
}

fn long_name() -> Text { "x".repeat(20_000) }

test "an example pays for each copy of a case's name" {
  leaf = Shape.variant([Case { name: long_name() }])
  expect not is_accepted(:named("0"), [], pairs_of(leaf, 100))
  expect is_accepted(:named("0"), [], pairs_of(leaf, 8))
}

test "a definition's name isn't copied for each of its parts" {
  wide = Shape.tuple(List.filled(20_000, Shape.range(0, 1)))
  expect is_accepted(:named(long_name()), [:wildcard], Map.of_pairs([(long_name(), wide)]))
}

test "long rows that are copied at every test are paid for" {
  row = Pattern.tuple(List.filled(520, Pattern.number(1)))
  expect not is_accepted(:tuple(List.filled(520, Shape.range(0, 1))), List.filled(20, row))
}

// The first case takes 300 tests, and the second then has 9,000 gaps that only take two.
test "many gaps don't each hold the positions that other cases have" {
  shape = Shape.variant([
    Case { name: "wide", fields: List.filled(300, Shape.range(0, 1)) },
    Case { name: "one", fields: [:range(0, 99_999)] },
  ])

  wide = [Pattern.number(1), :wildcard].map(field => Pattern.case("wide", List.filled(300, field)))
  evens = List.filled_by(9_000, n => Pattern.case("one", [:number(2 * n)]))
  expect is_accepted(shape, wide + evens)
}

test "two large choices in a row aren't multiplied together" {
  shape = Shape.tuple([:range(0, 5_999), :range(0, 3_000)])
  expect is_accepted(shape, [:tuple([evens(2_000), evens(2_000)]), :wildcard])
}

test "an alternative only pays for its place if it's listed" {
  expect is_accepted(:range(0, 9_999), [in_choices(evens(5_000), 1_900), :wildcard])
  expect not is_accepted(:range(0, 0), [in_choices(evens(5_000), 1_900), :wildcard])
}

test "choices that are multiplied out are paid for" {
  last = each(Pattern.wildcard, Pattern.number(1), evens(1))
  either = Pattern.choice([:tuple([:number(0)]), :tuple([:number(1)])])
  count = each(13, 15, 60)
  shape = Shape.tuple(
    List.filled(count, Shape.tuple([:range(0, 2)])) + List.filled(500, Shape.range(0, 1))
  )
  expect not is_accepted(shape, [:tuple(List.filled(count, either) + List.filled(500, last))])
}

test "each alternative of a choice is paid for" {
  (shape, alternative) = each(
    (Shape.range(0, 1), Pattern.number(0)),
    (Shape.range(0, 1), Pattern.choice([:number(0)])),
    (Shape.tuple([]), Pattern.tuple([])),
  )

  (count, fits) = each((25_000, true), (140_000, false))
  expect is_accepted(shape, [:choice(List.filled(count, alternative))]) == fits
}

test "the cases on the way to a named part are paid for" {
  (depth, fits) = each((300, true), (950, false), (1_350, false))
  path = List.filled(depth, 0)
  expect is_accepted(:named("list"), [list_pattern(depth + 1), :wildcard], bare_list(), path)
    == fits
}

test "many gaps that each lie below many tests are paid for" {
  shape = Shape.tuple(List.filled(129, Shape.range(0, 999_999)))
  row = Pattern.tuple(List.filled(128, Pattern.number(0)) + [evens(10_000)])
  expect not is_accepted(shape, [row], limits: Limits {
    max_steps: 2_000_000,
    max_examples: 10_000,
  })

  expect is_accepted(shape, [row], limits: Limits { max_steps: 2_000_000 })
}

// Draws a table with thousands of gaps below this many tests. Its steps often run out among those.
fn is_accepted_with_gaps(width: Size, max_examples: Size, edit rng: random.Rng) -> Bool {
  columns: List<(Shape, Pattern)> = [
    (:range(0, 1), :number(0)),
    (flag(), :case("yes", [])),
    (:tuple([flag()]), :tuple([:case("no", [])])),
  ]

  gaps = 10_000 + rng.below(10_000)
  fields = List.filled_by(width, _ => columns[rng.below(columns.size)])
    + [(Shape.range(0, 999_999), evens(gaps))]
  is_accepted(
    :tuple(fields.map(it => it.0)),
    [:tuple(fields.map(it => it.1))],
    first: if rng.below(4) == 0 { [width] } else { none },
    limits: Limits { max_steps: gaps * (width + 50 + rng.below(200)), max_examples },
  )
}

test "memory follows the steps, whatever the table's width and the limit on examples" {
  set_time_limit(120s)
  var rng = random.new(1), results = Map<Bool, Int>()
  for power in 0..9 {
    // A list or a map has the most room to spare when it's just past a power of two.
    for width in [(1 << power) + 1, rng.below(1 << power)] {
      for max_examples in [1, 1 + rng.below(10_000), 1 << 50] {
        results.increment(is_accepted_with_gaps(width, max_examples, edit rng))
      }
    }
  }

  expect results.size == 2 and results.all((_, count) => count >= 10)
}
