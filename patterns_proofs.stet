// The definitions and lemmas that only the proofs in patterns.stet use.

part of patterns

spec fn Table.whole(self) -> Region {
  Region { schema: @schema, positions: @positions, ranges: @tree.domains }
}

spec fn Table.will_test(self, node: Int, id: Int, value: Value) -> Bool {
  times_tested(@tree.nodes, node, @whole().point_for(value), id) > 0
}

// Whether the value gets to its row from this node.
spec fn Table.is_sound_at(self, node: Int, value: Value) -> Bool {
  leads_to(@tree, node, @whole(), value, first_matching(@patterns, value))
}

// Whether the choice has the readings of just those parts whose numbers are in the range.
spec fn is_choice_for(choice: Choice, kind: Kind, range: Range) -> Bool {
  every part: Value {
    if kind.number_of(part) is some(number) and reading_of(part) is some(reading) {
      is_choice_of(choice, reading) == (range.low <= number <= range.high)
    }
  }
}

// Whether the value gets to its row from this node, without a question that was already asked.
spec fn Table.is_on_the_way(self, node: Int, value: Value) -> Bool {
  leads_to(@tree, node, @whole(), value, first_matching(@patterns, value))
    and every id, position in @positions.all {
      not @will_test(node, id, value) or not was_asked(position.path)
    }
}

// Whether the value has a reading for this node's test, and its number leads on to a node that
// tests only other paths.
spec fn Table.can_test(self, node: Int, id: Size, value: Value) -> Bool {
  position = @positions.all.get(id) else return false
  part = part_at(value, position.path) else return false
  number = @whole().kind(id).read(part) else return false
  some(:test(_, branches)) = @tree.nodes.get(node) else return false
  index = branch_index(branches, number) else return false
  next = branches[index].next
  @will_test(node, id, value)
    and reading_at(value, position.path) == reading_of(part)
    and reading_of(part) is not none
    and leads_to(@tree, next, @whole(), value, first_matching(@patterns, value))
    and every other, it in @positions.all {
      not @will_test(next, other, value)
        or (@will_test(node, other, value) and it.path != position.path)
    }
}

proof fn tests_a_part<Outcome: Owned>(
  table: Table<Outcome>,
  node: Size,
  id: Size,
  branches: List<tree.Branch>,
  value: Value,
) {
  spec whole = table.whole()

  require table.tree.nodes.get(node) == :test(id, branches) and table.schema.source.has(0, value)
  require leads_to(table.tree, node, whole, value, first_matching(table.patterns, value))

  claim table.can_test(node, id, value)

  has_a_point(whole, value)
  stays_in_domain(branches, whole.ranges[id])
}
