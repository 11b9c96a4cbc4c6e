// Finds the numbers that a position has, among the points that end at certain leaves of a tree.

import ./budget { Budget, TooMuchWork }
import ./rules { Range }
import ./solve { max_tests }
import ./tree { Branch, Tree }

// A *watch* sees the number at one position, for each point that ends at a leaf which has that
// watch. Watches are numbered from 0.
pub data Survey {
  tree: read Tree,
  // The position of each watch.
  positions: [Size],
  // The watches of each answer.
  watched: [List<Size>],
}

pub spec fn Survey.is_valid(self) -> Bool {
  (every position in @positions { position < @tree.domains.size })
    and (every ids in @watched {
      every id in ids { id < @positions.size }
    })
    and every node in @tree.nodes {
      if node is :answer(some(answer)) { answer < @watched.size }
    }
}

spec fn Survey.has_room(self, open: Open, seen: [List<Range>]) -> Bool {
  open.size == @tree.nodes.size and seen.size == @positions.size and every visited in open {
    if visited is some(ids) {
      every id in ids { id < @positions.size }
    }
  }
}

// A watch is *open* at a node if some way from there to one of its leaves doesn't test its
// position. It's none for a node that hasn't been visited.
type Open = List<List<Size>?>

// Returns the numbers that each watch sees. The tree mustn't test a position twice on one way down.
//
// It visits each node once, from the leaves up. A watch that's open below a test of its position
// sees that branch's numbers, and one that's still open at the root sees every number.
pub fn Survey.seen(self, edit budget: Budget) -> List<List<Range>> fails TooMuchWork | TooDeep {
  proved require @is_valid()
  claim if succeeds { result.size == @positions.size }

  var open: Open = List.filled(@tree.nodes.size, none)
  var seen = List.filled(@positions.size, List<Range>())
  @visit(@tree.root, edit open, edit seen, edit budget)
  for watch in open_at(open, @tree.root) { seen[watch].push(@tree.domains[@positions[watch]]) }
  seen
}

fn Survey.visit(
  self,
  node: Size,
  edit open: Open,
  edit seen: List<List<Range>>,
  edit budget: Budget,
) fails TooMuchWork | TooDeep {
  max_depth max_tests
  proved require @is_valid() and @has_room(open, seen) and node < open.size
  claim if succeeds { @has_room(open, seen) and open[node] is not none }
  claim if succeeds {
    every id, visited in old open { visited is none or open[id] is not none }
  }

  if open[node] is not none { return }
  match @tree.nodes[node] {
    :answer(none) => open[node] = []
    :answer(some(answer)) => open[node] = @watched[answer]
    :test(position, branches) => {
      for at, branch in branches {
        invariant @has_room(open, seen)
          and every done in branches[..at] { open[done.next] is not none }
        invariant every id, visited in old open { visited is none or open[id] is not none }

        @visit(branch.next, edit open, edit seen, edit budget)
      }

      open[node] = @open_above(position, branches, open, edit seen, edit budget)
    }
  }
}

// Returns the watches that are open at a test, and shows the others their branches.
fn Survey.open_above(
  self,
  position: Size,
  branches: [Branch],
  open: Open,
  edit seen: List<List<Range>>,
  edit budget: Budget,
) -> List<Size> fails TooMuchWork {
  proved require @has_room(open, seen)
    and every branch in branches { branch.next < open.size and open[branch.next] is not none }
  claim if succeeds {
    seen.size == @positions.size and every id in result { id < @positions.size }
  }

  var above = Set<Size>()
  for branch in branches {
    below = open_at(open, branch.next)
    budget.spend(1 + below.size)
    for watch in below {
      if @positions[watch] == position { seen[watch].push(branch.range) } else { above.add(watch) }
    }
  }

  above.into_list()
}

fn open_at(open: Open, node: Size) -> [Size] {
  proved require node < open.size and open[node] is not none

  some(watches) = open[node] else panic("the node has been visited")
  watches
}
