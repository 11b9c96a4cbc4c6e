// The definitions and lemmas that the proofs about an analysis use. They carry what's proved about
// numbers over to shapes, patterns and values.

part of analysis

pub spec fn Analysis.is_for(self, shape: Shape, schema: Schema, written: [Pattern]) -> Bool {
  is_tree_for(@tree, Region { schema, positions: @positions, ranges: @tree.domains }, written)
    and are_unreachable(@unreachable, schema.source, written)
    and are_unused(@unused, written, shape, schema.source.definitions)
    and are_uncovered(@uncovered, schema.source, written)
    and @uncovered.is_empty() == not is_chosen(none, schema.source, written)
}

spec fn are_unreachable(rows: [Size], source: Source, written: [Pattern]) -> Bool {
  every row: Size {
    rows.has(row) == (row < written.size and not is_chosen(row, source, written))
  }
}

spec fn are_unused(
  unused: [Unused],
  written: [Pattern],
  shape: Shape,
  definitions: Definitions,
) -> Bool {
  every entry: Unused {
    unused.has(entry) == is_outermost_unused(written, entry.row, entry.place, shape, definitions)
  }
}

spec fn are_uncovered(values: [Value], source: Source, written: [Pattern]) -> Bool {
  every value in values {
    source.has(0, value) and first_matching(written, value) is none
  }
}

// Whether the named part, if there is one, is only called common when it is.
pub spec fn is_checked_part(named_part: NamedPart?, schema: Schema) -> Bool {
  if named_part is some(part) { part.common.is_new_in(schema) }
}

spec fn Translation.whole(self) -> Region {
  Region { schema: @schema, positions: @positions, ranges: @problem.domains }
}

spec fn Translation.reduced(self) -> Reduced {
  Reduced {
    written: @written,
    shape: @shape,
    whole: @whole(),
    problem: @problem,
    watched: @watched,
    choices: @choices,
  }
}

// Whether the rules select what the patterns do, and only look at parts that a value has.
spec fn are_rules_for(
  rules: [Rule],
  written: [Pattern],
  schema: Schema,
  positions: Positions,
  sets: [NumberSet],
) -> Bool {
  (every rule in rules {
    rule.row < written.size and are_defined(rule.conditions, positions.all.size, sets)
  })
    and every sample: Sample {
      if positions.encode(schema, sample) {
        first_match(rules, sample.point, sets) == first_matching(written, sample.value)
          and every id: Size {
            if looks_at(rules, sample.point, id, sets) {
              positions.may_test(schema, id, sample.value)
            }
          }
      }
    }
}

spec fn is_problem_for(problem: Problem, whole: Region, written: [Pattern]) -> Bool {
  whole.is_whole()
    and whole.ranges == problem.domains
    and problem.row_count == written.size
    and are_rules_for(problem.rules, written, whole.schema, whole.positions, problem.sets)
    and every rule in problem.leads {
      is_lead(rule) and are_safe(rule.conditions, whole.schema, whole.positions, problem.sets)
    }
}

// Whether the tree takes each value to its row, and tests only parts that it has, once each.
pub spec fn is_tree_for(tree: Tree, whole: Region, written: [Pattern]) -> Bool {
  (if whole.schema.is_possible(0) { whole.is_whole() } else { tree.nodes == [:answer(none)] })
    and (every node in tree.nodes {
      if node is :answer(some(row)) { row < written.size }
    })
    and every value: Value {
      if whole.schema.source.has(0, value) {
        leads_to(tree, tree.root, whole, value, first_matching(written, value))
      }
    }
}

pub spec fn leads_to(tree: Tree, node: Int, whole: Region, value: Value, row: Int?) -> Bool {
  point = whole.point_for(value)
  answer_from(tree.nodes, node, point) == row
    and (every id: Size {
      times_tested(tree.nodes, node, point, id) <= Int(whole.read(id, value) is not none)
    })
    and every a, one in whole.positions.all {
      every b, other in whole.positions.all {
        if times_tested(tree.nodes, node, point, a) > 0
            and times_tested(tree.nodes, node, point, b) > 0 {
          a == b or one.path != other.path
        }
      }
    }
}

spec fn are_same_questions(stand_ins: [Size], whole: Region) -> Bool {
  stand_ins.size == whole.ranges.size and every id, stand_in in stand_ins {
    is_same_question(whole.schema, whole.positions, id, stand_in)
  }
}

proof fn can_stand_in(whole: Region, stand_ins: [Size]) {
  require whole.is_whole() and are_same_questions(stand_ins, whole)
  claim are_stand_ins(stand_ins, whole.ranges)

  prove every id, stand_in in stand_ins { whole.ranges[stand_in] == whole.ranges[id] } by {
    read_alike(whole.schema, whole.positions.all[id].shape, whole.positions.all[stand_in].shape)
  }
}

proof fn is_still_the_tree(
  merged: Tree,
  tree: Tree,
  stand_ins: [Size],
  whole: Region,
  written: [Pattern],
) {
  require whole.is_whole() and whole.ranges == tree.domains and are_same_questions(stand_ins, whole)
  require is_tree_for(tree, whole, written) and is_merged(merged, tree, stand_ins)
  claim is_tree_for(merged, whole, written)

  prove every value: Value {
    if whole.schema.source.has(0, value) {
      leads_to(merged, merged.root, whole, value, first_matching(written, value))
    }
  } by {
    still_leads_to(merged, tree, stand_ins, whole, value, first_matching(written, value))
  }
}

// A value has the same number at a position as at its stand-in, so merging doesn't mislead it.
proof fn still_leads_to(
  merged: Tree,
  tree: Tree,
  stand_ins: [Size],
  whole: Region,
  value: Value,
  row: Int?,
) {
  spec point = whole.point_for(value)

  require whole.is_whole() and whole.ranges == tree.domains and are_same_questions(stand_ins, whole)
  require leads_to(tree, tree.root, whole, value, row)
    and acts_as(merged.nodes, merged.root, tree, tree.root, point, stand_ins)

  claim leads_to(merged, merged.root, whole, value, row)

  can_stand_in(whole, stand_ins)
  prove every id, stand_in in stand_ins {
    whole.read(stand_in, value) == whole.read(id, value)
  } by {
    read_alike(whole.schema, whole.positions.all[id].shape, whole.positions.all[stand_in].shape)
  }

  prove can_merge(tree, tree.root, point, stand_ins)
}

spec fn is_chosen(row: Int?, source: Source, written: [Pattern]) -> Bool {
  any value: Value {
    source.has(0, value) and first_matching(written, value) == row
  }
}

spec fn is_gap(gap: Region, written: [Pattern]) -> Bool {
  gap.is_valid() and every value: Value {
    if gap.schema.source.has(0, value) and gap.holds(0, value) {
      first_matching(written, value) is none
    }
  }
}

spec fn are_gaps(gaps: [Gap], whole: Region, written: [Pattern]) -> Bool {
  every gap in gaps {
    is_gap(Region { ..whole, ranges: gap.region(whole.ranges) }, written)
  }
}

spec fn is_solution(solution: Solution, whole: Region, written: [Pattern]) -> Bool {
  is_tree_for(solution.tree, whole, written)
    and are_unreachable(solution.unreachable, whole.schema.source, written)
    and are_gaps(solution.gaps, whole, written)
    and solution.gaps.is_empty() == not is_chosen(none, whole.schema.source, written)
}

pub spec fn is_schema_for(schema: Schema, shape: Shape, written: [Pattern]) -> Bool {
  schema.source.stands_for(0, shape) and every pattern in written { schema.source.fits(0, pattern) }
}

pub proof fn means_the_same(source: Source, shape: Shape) {
  require source.stands_for(0, shape)
  claim every value: Value {
    source.has(0, value) == has_shape(value, shape, source.definitions)
  }

  claim every pattern: Pattern {
    source.fits(0, pattern) == fits_shape(pattern, shape, source.definitions)
  } by {
    fits_either(source, 0, shape, pattern)
  }
}

// The same as `are_rules_for`, while the translator may still add positions and sets.
spec fn are_rules_so_far(rules: [Rule], written: [Pattern], translator: Translator) -> Bool {
  (every rule in rules {
    rule.row < written.size
      and every condition in rule.conditions { translator.is_undecided(condition) }
  })
    and every trial: Trial {
      if translator.admits(trial) {
        first_match(rules, trial.probe.point, trial.probe.sets)
            == first_matching(written, trial.value)
          and every id: Size {
            if looks_at(rules, trial.probe.point, id, trial.probe.sets) {
              translator.positions.may_test(translator.schema, id, trial.value)
            }
          }
      }
    }
}

proof fn one_more_row(
  few: [Rule],
  ways: Ways,
  more: [Rule],
  written: [Pattern],
  before: Translator,
  after: Translator,
) {
  spec row = written.size - 1

  require 0 <= row <= Size.max_items()
    and are_rules_so_far(few, written[..row], before)
    and after.follows(before)
  require after.made(ways) and ways.are_added(Size(row), few, more)
  require every trial: Trial {
    if after.admits(trial) {
      ways.hold(trial.probe) == matches(written[row], trial.value)
        and after.stay_inside(ways, trial)
    }
  }

  claim are_rules_so_far(more, written, after)

  prove every trial: Trial {
    if after.admits(trial) {
      first_match(more, trial.probe.point, trial.probe.sets) == first_matching(written, trial.value)
        and every id: Size {
          if looks_at(more, trial.probe.point, id, trial.probe.sets) {
            after.positions.may_test(after.schema, id, trial.value)
          }
        }
    }
  } by {
    rules_follow_ways(ways, Size(row), few, more, trial.probe)
  }
}

proof fn are_all_rules(rules: [Rule], written: [Pattern], translator: Translator) {
  require are_rules_so_far(rules, written, translator)
  claim are_rules_for(rules, written, translator.schema, translator.positions, translator.sets)

  prove every sample: Sample {
    if translator.positions.encode(translator.schema, sample) {
      translator.admits(Trial {
        value: sample.value,
        probe: Probe { point: sample.point, sets: translator.sets },
        rows: written,
      })
    }
  }
}

// Whether the rules for this many rows have the watches that a value reaches, if it selects one of
// them.
spec fn are_watches_for(
  rules: [Rule],
  watched: [List<Size>],
  written: [Pattern],
  count: Int,
  translator: Translator,
) -> Bool {
  every trial: Trial {
    if translator.admits(trial) and trial.rows == written {
      is_watched_so_far(rules, watched, count, translator, trial)
    }
  }
}

spec fn is_watched_so_far(
  rules: [Rule],
  watched: [List<Size>],
  count: Int,
  translator: Translator,
  trial: Trial,
) -> Bool {
  translator.choices.are_right(trial)
    and (every id: Size {
      is_watched(rules, watched, trial.probe, id) == translator.choices.is_reached(id, trial)
    })
    and every row: Size {
      if row < count and trial.reaches(Spot { row, place: [] }) {
        trial.is_covered(translator.choices.spots(), Spot { row, place: [] })
      }
    }
}

proof fn one_more_watched_row(
  few: [Rule],
  watched: [List<Size>],
  ways: Ways,
  more: [Rule],
  written: [Pattern],
  row: Size,
  before: Translator,
  after: Translator,
) {
  require row < written.size
    and after.follows(before)
    and ways.are_added(row, few, more)
    and watched.size == few.size
  require are_rules_so_far(few, written[..row], before)
    and are_watches_for(few, watched, written, row, before)
  require every trial: Trial {
    if after.admits(trial) {
      ways.hold(trial.probe) == matches(written[row], trial.value)
        and if trial.rows.get(row) == written[row] { after.records_row(before, row, ways, trial) }
    }
  }

  spec all = watched + ways.all.map(way => way.watches)
  claim are_watches_for(more, all, written, row + 1, after)

  prove every trial: Trial {
    if after.admits(trial) and trial.rows == written {
      is_watched_so_far(more, all, row + 1, after, trial)
    }
  } by {
    // A point only has this row's watches if no earlier rule matches it.
    watches_follow_ways(ways, row, few, more, watched, trial.probe)
    first_match_is_found(few, trial.probe.point, trial.probe.sets)
    prove every earlier: Size {
      if trial.is_covered(before.choices.spots(), Spot { row: earlier, place: [] }) {
        trial.is_covered(after.choices.spots(), Spot { row: earlier, place: [] })
      }
    } by {
      stays_covered(
        trial,
        before.choices.spots(),
        after.choices.spots(),
        Spot { row: earlier, place: [] },
        0,
      )
    }
  }
}

// What holds of the translator after the last row holds of the problem that's made from it.
proof fn is_translated(
  shape: Shape,
  written: [Pattern],
  translator: Translator,
  problem: Problem,
  watched: [List<Size>],
) {
  spec whole = Region {
    schema: translator.schema,
    positions: translator.positions,
    ranges: problem.domains,
  }

  require is_schema_for(translator.schema, shape, written)
    and translator.is_sound()
    and whole.is_whole()
  require problem.row_count == written.size and problem.sets == translator.sets
  require are_rules_so_far(problem.rules, written, translator)
    and are_safe_leads(problem.leads, translator)
  require are_watches_for(problem.rules, watched, written, written.size, translator)

  claim is_problem_for(problem, whole, written)
  claim Reduced { written, shape, whole, problem, watched, choices: translator.choices }.is_right()

  are_all_rules(problem.rules, written, translator)
}

proof fn has_the_unused(table: Reduced, unreachable: [Size], taken: [NumberSet], unused: [Unused]) {
  spec source = table.whole.schema.source

  require table.is_right() and table.choices.are_before(table.written.size)
  require are_unreachable(unreachable, source, table.written) and table.takes(taken)
  require every entry: Unused {
    unused.has(entry) == table.choices.list(spot_of(entry), taken, unreachable)
  }

  claim are_unused(unused, table.written, table.shape, source.definitions)

  prove every entry: Unused {
    unused.has(entry)
      == is_outermost_unused(table.written, entry.row, entry.place, table.shape, source.definitions)
  } by {
    lists_the_unused(table, taken, unreachable, entry)
  }
}

proof fn solves_the_table(whole: Region, written: [Pattern], problem: Problem, solution: Solution) {
  require is_problem_for(problem, whole, written) and solves(solution, problem)
  claim is_solution(solution, whole, written)

  prove every value: Value {
    if whole.schema.source.has(0, value) {
      leads_to(solution.tree, solution.tree.root, whole, value, first_matching(written, value))
    }
  } by {
    leads_to_its_row(whole, written, problem, solution.tree, value)
  }

  prove every row: Size {
    is_selected(problem, row) == is_chosen(row, whole.schema.source, written)
  } by {
    same_rows(whole, written, problem, row)
  }

  prove every gap in solution.gaps {
    is_gap(Region { ..whole, ranges: gap.region(whole.ranges) }, written)
  } by {
    same_gap(whole, written, problem, gap.region(whole.ranges))
  }
}

proof fn leads_to_its_row(
  whole: Region,
  written: [Pattern],
  problem: Problem,
  tree: Tree,
  value: Value,
) {
  require is_problem_for(problem, whole, written) and whole.schema.source.has(0, value)
  require is_tree_of(tree, problem)
  claim leads_to(tree, tree.root, whole, value, first_matching(written, value))

  leads_change_no_answer(problem.leads, problem.rules, problem.sets)
  same_row(whole, written, problem, whole, value)
  spec (schema, positions) = (whole.schema, whole.positions)
  prove every id: Size {
    if positions.may_test(schema, id, value) { whole.read(id, value) is not none }
  } by {
    can_be_read(whole, id, value)
  }

  prove every a, one in positions.all {
    every b, other in positions.all {
      if positions.may_test(schema, Size(a), value) and positions.may_test(schema, Size(b), value) {
        a == b or one.path != other.path
      }
    }
  } by {
    tested_paths_differ(schema, positions, Size(a), Size(b), value)
  }
}

// The rules treat a value's point as the patterns treat the value.
proof fn same_row(
  whole: Region,
  written: [Pattern],
  problem: Problem,
  region: Region,
  value: Value,
) {
  require is_problem_for(problem, whole, written) and whole.schema.source.has(0, value)
  require region.is_valid() and identical(region, Region { ..whole, ranges: region.ranges })
  require region.is_whole() or region.holds(0, value)

  spec point = region.point_for(value)
  claim is_inside(point, region.ranges)
    and first_match(problem.rules, point, problem.sets) == first_matching(written, value)
  claim every id: Size {
    if looks_at(problem.leads + problem.rules, point, id, problem.sets) {
      whole.positions.may_test(whole.schema, id, value)
    }
  }

  has_a_point(region, value)
}

proof fn same_rows(whole: Region, written: [Pattern], problem: Problem, row: Size?) {
  require is_problem_for(problem, whole, written)
  claim is_selected(problem, row) == is_chosen(row, whole.schema.source, written)

  prove every value: Value {
    if whole.schema.source.has(0, value) and first_matching(written, value) == row {
      is_selected(problem, row)
    }
  } by {
    same_row(whole, written, problem, whole, value)
  }

  prove every point: List<Int> {
    if is_inside(point, problem.domains)
        and first_match(problem.rules, point, problem.sets) == row {
      is_chosen(row, whole.schema.source, written)
    }
  } by {
    has_a_value(whole, point)
  }
}

proof fn same_gap(whole: Region, written: [Pattern], problem: Problem, ranges: List<Range>) {
  require is_problem_for(problem, whole, written) and stands_for([], ranges, problem)

  spec gap = Region { ..whole, ranges }
  claim is_gap(gap, written)

  prove every value: Value {
    if gap.schema.source.has(0, value) and gap.holds(0, value) {
      first_matching(written, value) is none
    }
  } by {
    same_row(whole, written, problem, gap, value)
  }
}
