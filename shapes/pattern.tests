import ./schema { Case, Shape }

// Checks a pattern for (0..=9, empty | holding(0..=9, never) | link(itself)).
fn checked(pattern: Pattern) {
  chain = Shape.variant([
    Case { name: "empty" },
    Case { name: "holding", fields: [:range(0, 9), :variant([])] },
    Case { name: "link", fields: [:named("chain")] },
  ])

  schema = Schema.new(:tuple([:range(0, 9), :named("chain")]), Map.of_pairs([("chain", chain)]))
  check(schema, 7, pattern)
}

fn message(pattern: Pattern) -> Text {
  checked(pattern) catch BadPattern(problem) { return "{problem}" }
  "fine"
}

fn second(pattern: Pattern) -> Pattern { :tuple([:wildcard, pattern]) }

test "a pattern that fits is accepted, even if no value matches it" {
  checked(:wildcard)
  checked(:tuple([:range(5, 500), :case("link", [:case("empty", [])])]))
  checked(:tuple([:number(-1), :case("holding", [:wildcard, :wildcard])]))
}

test "a fault is reported with its row and its place" {
  expect message(:number(1)) == "in row 7, at []: expected a tuple"
  expect message(:tuple([:wildcard])) == "in row 7, at []: expected 2 fields, not 1"
  expect message(:tuple([:tuple([]), :wildcard]))
    == "in row 7, at [0]: expected a number or a range"
  expect message(second(:number(0))) == "in row 7, at [1]: expected a case of a variant"
  expect message(second(:case("link", []))) == "in row 7, at [1]: expected 1 field, not 0"
  expect message(second(:case("link", [:case("full", [])])))
    == "in row 7, at [1, 0]: the variant has no case named full"
}

test "a fault inside a case that has no values is still reported" {
  expect message(second(:case("holding", [:range(3, 2), :wildcard])))
    == "in row 7, at [1, 0]: the range 3..=2 is backward"
}

test "a pattern that's nested too deeply is refused" {
  var pattern = Pattern.wildcard
  for _ in 0..max_nesting { pattern = :case("link", [pattern]) }
  expect checked(second(pattern)) fails PatternTooDeep { row: 7 }
}
