// Makes one node of subtrees that only differ in which of several alike positions they test.

import ./tree { Branch, Builder, Node, Tree, add_branch }

// Returns a tree that tests each position's stand-in in its place. A test is left out if that makes
// its branches all the same. It takes no steps, since building the tree paid for each branch.
pub fn merge(take tree: Tree, stand_ins: [Size]) -> Tree {
  if every position, stand_in in stand_ins { stand_in == position } { return tree }

  var builder = Builder.new(tree.domains), new_ids = List<Size>()
  for node in tree.nodes {
    new_ids.push(add_merged(edit builder, node, new_ids, stand_ins))
  }

  builder.finish(new_ids[tree.root])
}

// `new_ids` has the builder's node for each of the earlier ones.
fn add_merged(edit builder: Builder, node: Node, new_ids: [Size], stand_ins: [Size]) -> Size {
  :test(position, branches) = node else return builder.add(node)
  joined = redirected(branches, new_ids)
  if joined is [only] { only.next } else { builder.add(:test(stand_ins[position], joined)) }
}

fn redirected(branches: [Branch], new_ids: [Size]) -> List<Branch> {
  var joined = List<Branch>()
  for branch in branches {
    add_branch(edit joined, Branch { ..branch, next: new_ids[branch.next] })
  }

  joined
}
