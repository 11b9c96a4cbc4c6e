// A decision tree over points, and how to follow it.

import ./rules { Range, is_inside, tiles }

// `next` is the node for the numbers in `range`.
pub data Branch { range: Range, next: Size }

// Adds the branch for the next range, or widens the last one if it leads to the same node.
pub fn add_branch(edit branches: List<Branch>, branch: Branch) {
  proved require if branches.last() is some(last) { last.range.high < branch.range.low }

  if edit branches.last() is some(last) and last.next == branch.next {
    last.range = Range { low: last.range.low, high: branch.range.high }
  } else {
    branches.push(branch)
  }
}

// Whether the branches cover the numbers from low to high, in order.
pub spec fn reaches(branches: [Branch], low: Int, high: Int) -> Bool {
  branches.size > 0
    and branches[0].range.low == low
    and branches[branches.size - 1].range.high == high
    and every i in 1..branches.size { branches[i].range.low == branches[i - 1].range.high + 1 }
}

// An answer is the row that's selected, if any. A test has a position, and at least two branches,
// which cover the position's numbers in order.
pub type Node = answer(Size?) | test(Size, List<Branch>)

// Equal subtrees are stored once, and a node comes after all those that it leads to.
pub type Tree {
  pub readonly nodes: List<Node>,
  pub readonly root: Size,
  pub readonly domains: List<Range>,
}
  claim @root < @nodes.size and is_well_formed(@nodes, @domains)

// Generic code reads nodes through this, since claims can only prove an index in code that isn't.
pub fn Tree.node(self, id: Size) -> read Node {
  proved require id < @nodes.size

  @nodes[id]
}

// Collects a tree's nodes, from the leaves up.
pub type Builder {
  pub readonly nodes: List<Node> = [],
  ids: Map<Node, Size> = Map(),
  pub readonly domains: List<Range>,
}
  claim is_well_formed(@nodes, @domains)
  claim every node, id in @ids { id < @nodes.size and @nodes[id] == node }
  claim every node in @nodes { @ids.has(node) }

pub fn Builder.new(domains: [Range]) -> Builder { Builder { domains } }

pub fn Builder.has(self, node: Node) -> Bool {
  claim result == @nodes.has(node)

  @ids.has(node)
}

// Returns the id of this node, which is only stored if there's none like it.
pub fn Builder.add(edit self, take node: Node) -> Size {
  proved require fits(node, @nodes.size, @domains)
  claim result < @nodes.size and @nodes[result] == old node
  claim @nodes == old @nodes or @nodes == old @nodes + [old node]
  claim @domains == old @domains

  if @ids.get(node) is some(id) { return id }

  id = @nodes.size
  @ids[node] = id
  @nodes.push(node)
  id
}

pub fn Builder.finish(take self, root: Size) -> Tree {
  require root < @nodes.size

  Tree { nodes: take @nodes, root, domains: take @domains }
}

// Whether each test covers its position's numbers, and leads only to earlier nodes.
pub spec fn is_well_formed(nodes: [Node], domains: [Range]) -> Bool {
  every id, node in nodes { fits(node, id, domains) }
}

pub spec fn fits(node: Node, id: Int, domains: [Range]) -> Bool {
  match node {
    :answer(_) => true
    :test(position, branches) => position < domains.size
      and branches.size >= 2
      and tiles(branches.map(branch => branch.range), domains[position])
      and every branch in branches { branch.next < id }
  }
}

// The answer that a point reaches from this node.
pub spec fn answer_from(nodes: [Node], id: Int, point: [Int]) -> Size? {
  decreases max(id, 0)

  match try nodes.get(id) {
    :answer(row) => row
    :test(position, branches) => {
      next = branches[try branch_index(branches, try point.get(position))].next
      if next < id { answer_from(nodes, next, point) } else { none }
    }
  }
}

// How many times a point is tested at `position` on its way from this node.
pub spec fn times_tested(nodes: [Node], id: Int, point: [Int], position: Int) -> Int {
  decreases max(id, 0)
  claim result >= 0

  some(:test(tested, branches)) = nodes.get(id) else return 0
  number = point.get(tested) else return 0
  index = branch_index(branches, number) else return 0
  next = branches[index].next
  Int(tested == position) + if next < id { times_tested(nodes, next, point, position) } else { 0 }
}

pub spec fn branch_index(branches: [Branch], number: Int) -> Int? {
  branches.find_where(branch => number <= branch.range.high)
}

// Returns the node that a number goes on to.
pub fn follow(branches: [Branch], number: Int) -> Size {
  proved require any domain: Range {
    tiles(branches.map(branch => branch.range), domain) and domain.low <= number <= domain.high
  }

  claim branch_index(branches, number) is some(index) and result == branches[index].next

  prove rises(branches)
  branches[branches.partition_point(branch => branch.range.high < number)].next
}

spec fn rises(branches: [Branch]) -> Bool {
  every j in 0..branches.size {
    every i in 0..j { branches[i].range.high < branches[j].range.high }
  }
}

// A number in the whole range goes to a branch that has it.
pub proof fn finds_a_branch(branches: [Branch], domain: Range, number: Int) {
  require tiles(branches.map(branch => branch.range), domain)
    and domain.low <= number <= domain.high
  claim branch_index(branches, number) is some(index)
    and branches[index].range.low <= number <= branches[index].range.high
}

// No other branch has that number.
pub proof fn has_one_branch(branches: [Branch], domain: Range, number: Int) {
  require tiles(branches.map(branch => branch.range), domain)
    and domain.low <= number <= domain.high
  claim every index, branch in branches {
    (branch.range.low <= number <= branch.range.high) == (branch_index(branches, number) == index)
  }

  prove rises(branches)
}

// Every point ends at one of the leaves.
pub proof fn reaches_a_leaf(nodes: [Node], domains: [Range], id: Int, point: [Int]) {
  require is_well_formed(nodes, domains) and 0 <= id < nodes.size and is_inside(point, domains)
  claim nodes.has(:answer(answer_from(nodes, id, point)))
  decreases id

  if nodes[id] is :test(position, branches) {
    if branch_index(branches, point[position]) is some(index) {
      reaches_a_leaf(nodes, domains, branches[index].next, point)
    }
  }
}

// A number that isn't tested on the way makes no difference.
pub proof fn ignores_untested(
  nodes: [Node],
  domains: [Range],
  id: Int,
  point: [Int],
  position: Int,
  number: Int,
) {
  require is_well_formed(nodes, domains) and is_inside(point, domains)
  require 0 <= position < point.size and times_tested(nodes, id, point, position) == 0

  spec moved = point.with_item_at(position, number)
  claim answer_from(nodes, id, moved) == answer_from(nodes, id, point)
  claim every other: Size {
    times_tested(nodes, id, moved, other) == times_tested(nodes, id, point, other)
  }

  decreases max(id, 0)

  if nodes.get(id) is some(:test(tested, branches)) and point.get(tested) is some(found) {
    if branch_index(branches, found) is some(index) and branches[index].next < id {
      ignores_untested(nodes, domains, branches[index].next, point, position, number)
    }
  }
}

// A test has more than one number to tell apart, and its branches have no others.
pub proof fn stays_in_domain(branches: [Branch], domain: Range) {
  require tiles(branches.map(branch => branch.range), domain) and branches.size >= 2
  claim domain.low < domain.high and every branch in branches { domain.covers(branch.range) }

  prove rises(branches)
}
