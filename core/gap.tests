// Finds a gap below two tests, and then builds this many of its example's three pieces.
fn find_and_build(pieces: Size, is_for_example: Bool, max_steps: Size) {
  var budget = Budget.new(max_steps)
  region = List.filled(3, Range { low: 0, high: 1 })
  gap = Gap.new(region, [0, 1], proof_only(region), is_for_example, edit budget)
  for position in 0..pieces { _ = gap.pay_for_piece(position, edit budget) }
}

test "a gap only pays ahead if it's for an example" {
  (is_for_example, steps) = each((false, 2), (true, 22))
  expect find_and_build(0, is_for_example, steps) succeeds
  expect find_and_build(0, is_for_example, steps - 1) fails TooMuchWork { .. }
}

test "each piece of an example is paid for once, whether ahead or not" {
  is_for_example = each(false, true)
  expect find_and_build(3, is_for_example, 32) succeeds
  expect find_and_build(3, is_for_example, 31) fails TooMuchWork { .. }
}
