// A gap, and how its example is paid for.
//
// An example costs `steps_per_piece` for each of its pieces. But all the gaps are in memory before
// any example is built, so paying then would be too late to bound that memory. A gap therefore pays
// for its tested pieces as soon as it's found, in `Gap.new`, and `Gap.pay_for_piece` charges for
// the others as they're built. There's no other way to make a gap, or for code to read one.

import ./budget { Budget, TooMuchWork }
import ./rules { Range }

// A piece of an example takes about as much memory as this many steps of building the tree.
const steps_per_piece = 10

// Points that match no rule.
pub type Gap {
  // The numbers that are left at each position that was tested on the way here. It keeps no others,
  // since a table can have far more positions than any one value.
  tested: Map<Size, Range>,
  is_prepaid: Bool,
}

// Keeps the region's numbers at the tested positions, for a step each. That's too little for the
// memory of many gaps, so only a lone gap may do without paying for an example.
pub fn Gap.new(
  region: [Range],
  positions: [Size],
  domains: ProofOnly<List<Range>>,
  is_for_example: Bool,
  edit budget: Budget,
) -> Gap fails TooMuchWork {
  proved require differs_only_at(positions, region, domains)
  claim if succeeds { result.region(domains) == region }

  budget.spend(positions.size)
  if is_for_example { budget.spend(steps_per_piece * positions.size) }

  var tested = Map<Size, Range>()
  for at, position in positions {
    invariant every other: Size {
      tested.get(other) == if positions[..at].has(other) { region.get(other) } else { none }
    }

    tested[position] = region[position]
  }

  Gap { tested, is_prepaid: is_for_example }
}

// Pays for one piece of the gap's example, unless it's been paid for. Returns the numbers that are
// left at the piece's position, or none if it has no position or that wasn't tested.
pub fn Gap.pay_for_piece(self, position: Size?, edit budget: Budget) -> Range? fails TooMuchWork {
  claim if succeeds {
    result == if position is some(id) { @left_at(id) } else { none }
  }

  if position is some(id) and @tested.get(id) is some(left) {
    if not @is_prepaid { budget.spend(steps_per_piece) }
    return left
  }

  budget.spend(steps_per_piece)
  none
}

// The numbers that are left at every position.
pub spec fn Gap.region(self, domains: [Range]) -> List<Range> {
  claim result.size == domains.size
    and every position, range in result { range == (@left_at(position) else domains[position]) }

  range_list(0, domains.size).map(position => @left_at(position) else domains[position])
}

// The keys are Sizes, and `1 << 56` is the largest Size. `Size.of` would say the same, but
// preconditions use this, and with that call here, slow/strict_importer.sh is refused.
pub spec fn Gap.left_at(self, position: Int) -> Range? {
  if 0 <= position <= 1 << 56 { @tested.get(Size(position)) } else { none }
}

pub spec fn differs_only_at(positions: [Size], region: [Range], domains: [Range]) -> Bool {
  region.size == domains.size
    and (every position in positions { position < region.size })
    and every position, range in region {
      range == domains[position] or positions.has(Size(position))
    }
}
