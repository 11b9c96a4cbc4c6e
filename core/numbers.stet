// Sets of numbers, which are kept as ranges.

import ./rules { Range }

// The ranges are in order, and there's a number between each and the next.
pub type NumberSet { pub readonly ranges: List<Range> }
  claim are_apart(@ranges)

spec fn are_apart(ranges: [Range]) -> Bool {
  every j in 0..ranges.size {
    every i in 0..j { ranges[i].high + 1 < ranges[j].low }
  }
}

pub spec fn is_among(number: Int, ranges: [Range]) -> Bool {
  any range in ranges { range.low <= number <= range.high }
}

pub spec fn NumberSet.has(self, number: Int) -> Bool { is_among(number, @ranges) }

// Whether it has any of the range's numbers.
pub spec fn NumberSet.meets(self, range: Range) -> Bool {
  any it in @ranges { it.low <= range.high and range.low <= it.high }
}

// Whether it has all of them.
pub spec fn NumberSet.fills(self, range: Range) -> Bool {
  any it in @ranges { it.low <= range.low and range.high <= it.high }
}

// The ranges may overlap, and be in any order.
pub fn NumberSet.of(take ranges: List<Range>) -> NumberSet {
  claim every number: Int { result.has(number) == is_among(number, old ranges) }

  ranges.sort_by_int(range => range.low)
  var merged = List<Range>()
  for at, range in ranges {
    invariant if merged.last() is some(last) {
      every later in ranges[at..] { last.low <= later.low }
    }

    invariant every number: Int { is_among(number, merged) == is_among(number, ranges[..at]) }

    if edit merged.last() is some(last) and (range.low <= last.high or range.low - 1 == last.high) {
      last = Range { low: last.low, high: max(last.high, range.high) }
    } else {
      merged.push(range)
    }
  }

  NumberSet { ranges: merged }
}

// Returns those of the set's ranges that overlap this one.
pub fn NumberSet.touching(self, range: Range) -> [Range] {
  claim every it: Range {
    result.has(it) == (@ranges.has(it) and it.low <= range.high and range.low <= it.high)
  }

  claim if @fills(range) { result.size == 1 }

  rest = @ranges[@ranges.partition_point(it => it.high < range.low)..]
  rest[..rest.partition_point(it => it.low <= range.high)]
}

pub fn NumberSet.overlaps(self, range: Range) -> Bool {
  claim result == @meets(range)

  not @touching(range).is_empty()
}

pub fn NumberSet.covers(self, range: Range) -> Bool {
  claim result == @fills(range)

  @touching(range).first() is some(first) and first.covers(range)
}
