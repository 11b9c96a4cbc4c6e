// The definitions and lemmas that only the proofs about merging use.

part of merge

pub spec fn are_stand_ins(stand_ins: [Size], domains: [Range]) -> Bool {
  stand_ins.size == domains.size
    and every position, stand_in in stand_ins { domains.get(stand_in) == domains[position] }
}

pub spec fn is_merged(merged: Tree, tree: Tree, stand_ins: [Size]) -> Bool {
  merged.domains == tree.domains
    and has_no_new_leaf(merged.nodes, tree)
    and every point: List<Int> {
      acts_as(merged.nodes, merged.root, tree, tree.root, point, stand_ins)
    }
}

pub spec fn has_no_new_leaf(nodes: [Node], tree: Tree) -> Bool {
  every node in nodes { node is :test(_, _) or tree.nodes.has(node) }
}

// Whether the new node gives the point the same answer as the tree's node, and only tests the
// stand-ins of what that one tests, once each.
pub spec fn acts_as(
  nodes: [Node],
  new_id: Int,
  tree: Tree,
  id: Int,
  point: [Int],
  stand_ins: [Size],
) -> Bool {
  if can_merge(tree, id, point, stand_ins) {
    answer_from(nodes, new_id, point) == answer_from(tree.nodes, id, point) and every other: Size {
      times_tested(nodes, new_id, point, other)
        <= Int(stands_for_a_test(other, tree, id, point, stand_ins))
    }
  }
}

// Whether the point has each number at its stand-in too, and no two of its tests from this node
// down have the same stand-in.
pub spec fn can_merge(tree: Tree, id: Int, point: [Int], stand_ins: [Size]) -> Bool {
  is_inside(point, tree.domains)
    and (every position: Size {
      times_tested(tree.nodes, id, point, position) <= Int(position < stand_ins.size)
    })
    and (every position, stand_in in stand_ins { point.get(stand_in) == point.get(position) })
    and every a, one in stand_ins {
      every b, other in stand_ins {
        if times_tested(tree.nodes, id, point, a) > 0
            and times_tested(tree.nodes, id, point, b) > 0 {
          a == b or one != other
        }
      }
    }
}

pub spec fn stands_for_a_test(
  stand_in: Size,
  tree: Tree,
  id: Int,
  point: [Int],
  stand_ins: [Size],
) -> Bool {
  any position, it in stand_ins {
    it == stand_in and times_tested(tree.nodes, id, point, position) > 0
  }
}

// Whether the builder has a node for each of the tree's first few.
spec fn has_merged(builder: Builder, new_ids: [Size], tree: Tree, stand_ins: [Size]) -> Bool {
  builder.domains == tree.domains
    and has_no_new_leaf(builder.nodes, tree)
    and are_new_ids(new_ids, builder.nodes, tree, stand_ins)
}

spec fn are_new_ids(new_ids: [Size], nodes: [Node], tree: Tree, stand_ins: [Size]) -> Bool {
  every id, new_id in new_ids {
    new_id < nodes.size
      and every point: List<Int> { acts_as(nodes, new_id, tree, id, point, stand_ins) }
  }
}

// Whether each branch's numbers go on to the new id of its node.
spec fn are_redirected(joined: [Branch], branches: [Branch], new_ids: [Size]) -> Bool {
  (every it in joined { new_ids.has(it.next) }) and every branch in branches {
    any it in joined {
      it.range.low <= branch.range.low
        and branch.range.high <= it.range.high
        and new_ids.get(branch.next) == it.next
    }
  }
}

proof fn ignores_later_nodes(nodes: [Node], more: [Node], id: Size, point: [Int]) {
  require nodes.is_prefix_of(more) and id < nodes.size
  claim answer_from(more, id, point) == answer_from(nodes, id, point)
  claim every position: Size {
    times_tested(more, id, point, position) == times_tested(nodes, id, point, position)
  }
}

// A test is merged rightly if the nodes that it leads to are.
proof fn test_acts_as(
  nodes: [Node],
  more: [Node],
  new_id: Size,
  new_ids: [Size],
  tree: Tree,
  position: Size,
  branches: List<Branch>,
  joined: List<Branch>,
  point: List<Int>,
  stand_ins: [Size],
) {
  spec id = new_ids.size

  require are_stand_ins(stand_ins, tree.domains) and tree.nodes.get(id) == :test(position, branches)
  require nodes.is_prefix_of(more) and are_new_ids(new_ids, nodes, tree, stand_ins)
  require tiles(joined.map(branch => branch.range), tree.domains[position])
    and are_redirected(joined, branches, new_ids)
  require if joined is [only] {
    new_id == only.next
  } else {
    more.get(new_id) == :test(stand_ins[position], joined)
  }

  require is_well_formed(more, tree.domains)

  claim acts_as(more, new_id, tree, id, point, stand_ins)

  if not can_merge(tree, id, point, stand_ins) { return }

  finds_a_branch(branches, tree.domains[position], point[position])
  has_one_branch(joined, tree.domains[position], point[position])
  if branch_index(branches, point[position]) is some(index) {
    spec next = branches[index].next
    prove every other: Size {
      times_tested(tree.nodes, id, point, other)
        == Int(other == position) + times_tested(tree.nodes, next, point, other)
    }

    prove can_merge(tree, next, point, stand_ins)
    prove not stands_for_a_test(stand_ins[position], tree, next, point, stand_ins)
    ignores_later_nodes(nodes, more, new_ids[next], point)
    prove acts_as(more, new_ids[next], tree, next, point, stand_ins)
  }
}
