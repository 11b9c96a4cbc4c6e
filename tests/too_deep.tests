// What a user is told of a table that's too deep.

import patterns { Pattern, Shape }
import ./tables { in_choices, table_of }

fn verdict(shape: Shape, written: [Pattern]) -> Text {
  table = table_of(shape, written) catch problem { return "{problem}" }

  "unreachable: {table.unreachable}"
}

test "a pattern that's too deep is refused with its row and the limit" {
  (deep, too_deep) = (in_choices(:number(1), 1_999), in_choices(:number(1), 2_000))
  expect verdict(:range(0, 9), [:number(0), deep, deep]) == "unreachable: [2]"
  expect verdict(:range(0, 9), [:range(5, 1), too_deep, too_deep])
    == "in row 0, at []: the range 5..=1 is backward"
  expect verdict(:range(0, 9), [:number(0), too_deep, too_deep])
    == "in row 1, the pattern is too deep: the limit is 2,000 levels"
}

test "an example that's too deep is refused with the limit, and no row" {
  var shape = Shape.range(0, 9)
  for _ in 0..3_000 { shape = :tuple([shape]) }
  expect verdict(shape, []) == "an uncovered example is too deep: the limit is 2,000 levels"
}

test "the first fault as written is reported, within a row too" {
  (too_deep, backward) = (in_choices(:number(1), 2_000), Pattern.range(5, 1))
  expect verdict(:range(0, 9), [too_deep, backward])
    .starts_with("in row 0, the pattern is too deep")
  expect verdict(:range(0, 9), [:wildcard, :choice([too_deep, backward])])
    .starts_with("in row 1, the pattern is too deep")
  expect verdict(:range(0, 9), [:choice([backward, too_deep])]).ends_with("is backward")
}
