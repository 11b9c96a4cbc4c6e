// Finds the numbers that a position has, among the points that end at certain leaves of a tree.

part seen_proofs

import ./budget { Budget, TooMuchWork }
import ./numbers { is_among }
import ./rules { Range, is_inside }
import ./solve { max_tests }
import ./tree {
  Branch, Tree, answer_from, has_one_branch, ignores_untested, stays_in_domain, times_tested,
}

// A *watch* sees the number at one position, for each point that ends at a leaf which has that
// watch. Watches are numbered from 0.
pub data Survey {
  tree: read Tree,
  // The position of each watch.
  positions: [Size],
  // The watches of each answer.
  watched: [List<Size>],
}

pub spec fn Survey.is_valid(self) -> Bool {
  (every position in @positions { position < @tree.domains.size })
    and (every ids in @watched {
      every id in ids { id < @positions.size }
    })
    and every node in @tree.nodes {
      if node is :answer(some(answer)) { answer < @watched.size }
    }
}

// Whether a point has this number at the watch's position, and goes from this node to one of its
// leaves.
pub spec fn Survey.sees(self, node: Int, id: Size, number: Int) -> Bool {
  position = @positions.get(id) else return false
  any point: List<Int> {
    @leads_to_watch(node, point, id) and point.get(position) == number
  }
}

pub spec fn Survey.leads_to_watch(self, node: Int, point: [Int], id: Size) -> Bool {
  is_inside(point, @tree.domains)
    and answer_from(@tree.nodes, node, point) is some(answer)
    and @watched.get(answer) is some(ids)
    and ids.has(id)
}

pub spec fn Survey.tests_once(self, node: Int) -> Bool {
  every point: List<Int> {
    if is_inside(point, @tree.domains) {
      every position: Size { times_tested(@tree.nodes, node, point, position) <= 1 }
    }
  }
}

spec fn Survey.has_room(self, open: Open, seen: [List<Range>]) -> Bool {
  open.size == @tree.nodes.size and seen.size == @positions.size and every visited in open {
    if visited is some(ids) {
      every id in ids { id < @positions.size }
    }
  }
}

// A watch is *open* at a node if some way from there to one of its leaves doesn't test its
// position. It's none for a node that hasn't been visited.
type Open = List<List<Size>?>

// Returns the numbers that each watch sees. The tree mustn't test a position twice on one way down.
//
// It visits each node once, from the leaves up. A watch that's open below a test of its position
// sees that branch's numbers, and one that's still open at the root sees every number.
pub fn Survey.seen(self, edit budget: Budget) -> List<List<Range>> fails TooMuchWork | TooDeep {
  proved require @is_valid() and @tests_once(@tree.root)
  claim if succeeds { result.size == @positions.size }
  claim if succeeds {
    every id, ranges in result {
      every number: Int {
        is_among(number, ranges) == @sees(@tree.root, Size(id), number)
      }
    }
  }

  var open: Open = List.filled(@tree.nodes.size, none)
  var seen = List.filled(@positions.size, List<Range>())
  @visit(@tree.root, edit open, edit seen, edit budget)
  spec before = seen
  free = open_at(open, @tree.root)
  for at, watch in free {
    invariant seen.size == before.size and every id, ranges in seen {
      every number: Int {
        is_among(number, ranges)
          == (is_among(number, before[id])
            or (free[..at].has(Size(id)) and is_among(number, [@tree.domains[@positions[id]]])))
      }
    }

    seen[watch].push(@tree.domains[@positions[watch]])
  }

  seen
}

fn Survey.visit(
  self,
  node: Size,
  edit open: Open,
  edit seen: List<List<Range>>,
  edit budget: Budget,
) fails TooMuchWork | TooDeep {
  max_depth max_tests
  proved require @is_valid() and @has_room(open, seen) and node < open.size
  proved require @is_reached(node) and @is_right(open, seen)
  claim if succeeds { @is_right(open, seen) }
  claim if succeeds { @has_room(open, seen) and open[node] is not none }
  claim if succeeds {
    every id, visited in old open { visited is none or open[id] is not none }
  }

  if open[node] is not none { return }
  match @tree.nodes[node] {
    :answer(answer) => {
      ids = if answer is some(at) { @watched[at][..] } else { [] }
      proof leaf_is_done(self, node, answer, ids, seen)
      open[node] = ids
    }
    :test(position, branches) => {
      for branch in branches {
        proof branch_is_reached(self, node, position, branches, branch)
        @visit(branch.next, edit open, edit seen, edit budget)
      }

      spec before = seen
      above = @open_above(position, branches, open, edit seen, edit budget)
      proof test_is_done(self, node, position, branches, open, above, before, seen)
      open[node] = above
    }
  }
}

// Returns the watches that are open at a test, and shows the others their branches.
fn Survey.open_above(
  self,
  position: Size,
  branches: [Branch],
  open: Open,
  edit seen: List<List<Range>>,
  edit budget: Budget,
) -> List<Size> fails TooMuchWork {
  proved require @has_room(open, seen)
    and every branch in branches { branch.next < open.size and open[branch.next] is not none }
  claim if succeeds {
    seen.size == @positions.size and every id in result { id < @positions.size }
  }

  claim if succeeds { @passes_up(position, branches, open, result, old seen, seen) }

  var above = Set<Size>()
  for at, branch in branches {
    invariant @passes_up(position, branches[..at], open, above.keys(), old seen, seen)

    below = open_at(open, branch.next)
    budget.spend(1 + below.size)
    spec (earlier, before) = (above, seen)
    for done, watch in below {
      invariant every id: Size {
        above.has(id)
          == (earlier.has(id) or (below[..done].has(id) and @positions.get(id) != position))
      }

      invariant seen.size == before.size and every id, ranges in seen {
        every number: Int {
          is_among(number, ranges)
            == (is_among(number, before[id])
              or (below[..done].has(Size(id))
                and @positions[id] == position
                and branch.range.low <= number <= branch.range.high))
        }
      }

      if @positions[watch] == position { seen[watch].push(branch.range) } else { above.add(watch) }
    }
  }

  above.into_list()
}

fn open_at(open: Open, node: Size) -> [Size] {
  proved require node < open.size and open[node] is not none

  some(watches) = open[node] else panic("the node has been visited")
  watches
}
