fn schema_of(definitions: [(Text, Shape)]) -> Schema {
  Schema.new(:named("a"), Map.of_pairs(definitions))
}

fn case(name: Str, fields: [Text]) -> Case { Case { name, fields: fields.map(it => :named(it)) } }

test "a recursive shape has values only if it can end" {
  expect schema_of([("a", :variant([case("more", ["a"]), case("end", [])]))]).has_values()
  expect not schema_of([("a", :variant([case("more", ["a"])]))]).has_values()
  expect not schema_of([("a", :tuple([:named("b")])), ("b", :tuple([:named("a")]))]).has_values()
  expect not schema_of([("a", :tuple([:range(0, 1), :variant([])]))]).has_values()
}

test "the cases that have values come first, in the order that they were declared" {
  cases = [case("x", ["void"]), case("y", ["a", "a"]), case("z", [])]
  :variant(variant) = schema_of([("a", :variant(cases)), ("void", :variant([]))]).kinds[0]
    else panic("it's a variant")
  expect variant.cases.map(it => it.name) == ["y", "z", "x"] and variant.possible_count == 2
  expect variant.numbers == Map.of_pairs([("y", 0), ("z", 1), ("x", 2)])
}

test "the smallest value is the one with the fewest pieces, and not the shallowest" {
  cases = [case("wide", ["n", "n", "n", "n"]), case("deep", ["b"])]
  schema = schema_of([("a", :variant(cases)), ("b", :tuple([:named("n")])), ("n", :range(0, 0))])
  expect schema.sizes[0] == 3
}

test "a long chain of definitions, each twice the size of the next, is resolved" {
  var definitions: List<(Text, Shape)> = [("a", :named("0")), ("20000", :range(0, 1))]
  for n in 0..20_000 {
    definitions.push(("{n}", :tuple([:named("{n + 1}"), :named("{n + 1}")])))
  }

  expect schema_of(definitions).has_values()
}

test "an ill-formed shape is refused, with the definition that it's in" {
  expect schema_of([]) fails BadShape { definition: none, fault: :unknown_name("a") }
  expect schema_of([("a", :tuple([:named("b")]))]) fails BadShape {
    definition: some("a"),
    fault: :unknown_name("b"),
  }

  expect schema_of([("a", :named("b")), ("b", :tuple([:range(2, 1)]))]) fails BadShape {
    definition: some("b"),
    fault: :backward_range(2, 1),
  }

  expect schema_of([("a", :variant([case("x", []), case("x", ["a"])]))]) fails BadShape {
    definition: some("a"),
    fault: :repeated_case("x"),
  }

  expect schema_of([("a", :named("b")), ("b", :named("a"))]) fails BadShape {
    definition: some("a"),
    fault: :circular_name("a"),
  }
}
