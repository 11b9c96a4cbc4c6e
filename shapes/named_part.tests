import ./schema { Case, Shape }

fn is_accepted(shape: Shape, path: [Int]) -> Bool {
  bits = Shape.variant([
    Case { name: "zero", fields: [:named("bits")] },
    Case { name: "one", fields: [:named("bits")] },
    Case { name: "end" },
  ])

  var budget = Budget.new(1_000)
  _ = check_path(
    Schema.new(shape, Map.of_pairs([("bits", bits)])),
    path,
    edit budget,
  ) catch BadPath(bad) {
    expect bad.path == path
    return false
  }

  true
}

test "a path needs a number or a case in just one of the cases on its way" {
  shape = Shape.variant([
    Case { name: "bare" },
    Case { name: "boxed", fields: [:tuple([:range(0, 9)]), :tuple([])] },
    Case { name: "plain", fields: [:range(5, 5)] },
  ])

  expect is_accepted(shape, []) and is_accepted(shape, [0]) and is_accepted(shape, [0, 0])
  expect not is_accepted(shape, [each(1, 2, -1, Int.min_value(), Int.max_value())])
  expect not is_accepted(shape, [0, 0, 0])
}

test "there's no part where there's no value" {
  fields: List<Shape> = [:range(0, 9), :variant([])]
  expect not is_accepted(:variant([Case { name: "void", fields }, Case { name: "bare" }]), [0])
  expect not is_accepted(:tuple(fields), [0])
  expect not is_accepted(:variant([]), [])
}

test "a path takes a step for each case at each level, and not for each of its 2^333 routes" {
  expect is_accepted(:named("bits"), List.filled(333, 0))
  expect is_accepted(:named("bits"), List.filled(334, 0)) fails TooMuchWork { .. }
}
