import ./samples { between }

type Small = Int where 0 <= it <= 12

test "a set answers as its ranges do" (ends: List<(Small, Small)>, a: Small, b: Small) {
  ranges = ends.first_items(4).map(((low, high)) => between(low, high))
  set = NumberSet.of(ranges)
  asked = between(a, b)
  found = List.filled_by(asked.high - asked.low + 1, n => ranges.any(it => it.has(asked.low + n)))
  expect set.overlaps(asked) == found.has(true)
  expect set.covers(asked) == not found.has(false)
  expect set.touching(asked) == set.ranges.filter(it => it.overlaps(asked))
}

test "ranges that meet become one, even at the ends of Int" {
  least = Int.min_value()
  most = Int.max_value()
  ends = [(most, most), (least, least), (2, most), (least, -1), (1, 1)]
  expect NumberSet.of(ends.map(((low, high)) => between(low, high))).ranges
    == [between(least, -1), between(1, most)]
}
