// Makes one node of subtrees that only differ in which of several alike positions they test.

part merge_proofs

import ./rules { Range, is_inside, tiles }
import ./tree {
  Branch, Builder, Node, Tree, add_branch, answer_from, branch_index, finds_a_branch,
  has_one_branch, is_well_formed, reaches, times_tested,
}

// Returns a tree that tests each position's stand-in in its place. A test is left out if that makes
// its branches all the same. It takes no steps, since building the tree paid for each branch.
pub fn merge(take tree: Tree, stand_ins: [Size]) -> Tree {
  proved require are_stand_ins(stand_ins, tree.domains)
  claim is_merged(result, old tree, stand_ins)

  if every position, stand_in in stand_ins { stand_in == position } { return tree }

  var builder = Builder.new(tree.domains), new_ids = List<Size>()
  for id in 0..tree.nodes.size {
    invariant new_ids.size == id and has_merged(builder, new_ids, tree, stand_ins)

    new_ids.push(add_merged(edit builder, new_ids, tree, stand_ins))
  }

  builder.finish(new_ids[tree.root])
}

// Adds the tree's next node. `new_ids` has the builder's node for each of the earlier ones.
fn add_merged(edit builder: Builder, new_ids: [Size], tree: Tree, stand_ins: [Size]) -> Size {
  proved require are_stand_ins(stand_ins, tree.domains) and new_ids.size < tree.nodes.size
  proved require has_merged(builder, new_ids, tree, stand_ins)
  claim has_merged(builder, new_ids + [result], tree, stand_ins)

  spec before = builder.nodes
  new_id = match tree.nodes[new_ids.size] {
    :answer(row) => builder.add(:answer(row))
    :test(position, branches) => {
      joined = redirected(branches, new_ids, proof_only(tree.domains[position]))
      spec kept = joined
      added = if joined is [only] {
        only.next
      } else {
        builder.add(:test(stand_ins[position], joined))
      }

      prove every point: List<Int> {
        acts_as(builder.nodes, added, tree, new_ids.size, point, stand_ins)
      } by {
        test_acts_as(
          before, builder.nodes, added, new_ids, tree, position, branches, kept, point, stand_ins,
        )
      }

      added
    }
  }

  prove every id, earlier in new_ids {
    every point: List<Int> { acts_as(builder.nodes, earlier, tree, id, point, stand_ins) }
  } by {
    ignores_later_nodes(before, builder.nodes, earlier, point)
  }

  new_id
}

fn redirected(branches: [Branch], new_ids: [Size], domain: ProofOnly<Range>) -> List<Branch> {
  proved require tiles(branches.map(branch => branch.range), domain)
    and every branch in branches { branch.next < new_ids.size }
  claim tiles(result.map(branch => branch.range), domain)
  claim are_redirected(result, branches, new_ids)

  var joined = List<Branch>()
  for at, branch in branches {
    invariant if at == 0 {
      joined.is_empty()
    } else {
      reaches(joined, domain.low, branches[at - 1].range.high)
    }

    add_branch(edit joined, Branch { ..branch, next: new_ids[branch.next] })
  }

  joined
}
