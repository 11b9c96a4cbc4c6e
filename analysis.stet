// The steps of an analysis, once the shape and the rows have been checked. The package's users
// can't import it.

part analysis_proofs

import ./core/budget { Budget, TooMuchWork }
import ./core/gap { Gap }
import ./core/merge { acts_as, are_stand_ins, can_merge, is_merged, merge }
import ./core/numbers { NumberSet }
import ./core/rules {
  Range, Rule, are_defined, first_match, first_match_is_found, is_inside, is_lead,
  leads_change_no_answer, looks_at,
}
import ./core/solve {
  GapCount, Problem, Solution, TooManyTests, is_selected, is_tree_of, solve, solves, stands_for,
}
import ./core/tree { Tree, answer_from, times_tested }
import ./core/watch { are_watched, is_watched, taken_ranges }
import ./core/ways { Probe, Ways, rules_follow_ways, watches_follow_ways }
import ./shapes/alike { find_stand_ins, is_same_question, read_alike }
import ./shapes/choices { Choices, Reduced, Unused, lists_the_unused, spot_of }
import ./shapes/common { CommonPart }
import ./shapes/example { ExampleBuilder, ExampleTooDeep }
import ./shapes/meaning {
  Definitions, first_matching, fits_shape, has_shape, is_outermost_unused, matches,
}
import ./shapes/named_part { NamedPart, are_safe, are_safe_leads, leads_for }
import ./shapes/pattern { Pattern, PatternTooDeep }
import ./shapes/positions { Positions, Sample }
import ./shapes/regions { Region, can_be_read, has_a_point, has_a_value, tested_paths_differ }
import ./shapes/schema { Schema, Shape }
import ./shapes/source { Source, fits_either }
import ./shapes/spots { Spot, Trial, stays_covered }
import ./shapes/translate { Translator }
import ./shapes/value { Value }

pub data Analysis {
  tree: Tree,
  // What the tree's tests refer to.
  positions: Positions,
  unreachable: List<Size>,
  unused: List<Unused>,
  uncovered: List<Value>,
}

// `written` has each row's pattern.
pub fn analysis_for(
  shape: ProofOnly<Shape>,
  schema: Schema,
  written: [Pattern],
  named_part: NamedPart?,
  max_examples: GapCount,
  edit budget: Budget,
) -> Analysis fails TooMuchWork | TooManyTests | PatternTooDeep | ExampleTooDeep {
  proved require is_schema_for(schema, shape, written) and is_checked_part(named_part, schema)
  claim if succeeds { result.is_for(shape, schema, written) }

  if not schema.has_values() { return Analysis.without_values(written.size) }

  translation = translate(shape, schema, written, named_part, edit budget)
  Solution { tree, unreachable, gaps } = translation.solution(max_examples, edit budget)
  unused = translation.unused_alternatives(tree, unreachable, edit budget)
  merged = translation.merge_nodes(tree)
  uncovered = translation.examples(gaps, edit budget)
  Analysis { tree: merged, positions: take translation.positions, unreachable, unused, uncovered }
}

fn Analysis.without_values(row_count: Size) -> Analysis {
  Solution { tree, unreachable, .. } = Solution.without_points(row_count)
  positions = Positions.new(CommonPart.absent())
  Analysis { tree, positions, unreachable, unused: [], uncovered: [] }
}

// A table that has been reduced to numbers, with what it takes to read the answers back.
type Translation {
  shape: ProofOnly<Shape>,
  written: ProofOnly<List<Pattern>>,
  schema: read Schema,
  positions: Positions,
  choices: Choices,
  problem: Problem,
  // The watches of each of the problem's rules.
  watched: List<List<Size>>,
}
  claim is_problem_for(@problem, @whole(), @written)
  claim are_watched(@problem.rules, @watched, @choices.watches.size)
  claim @reduced().is_right() and @choices.are_before(@written.size)

fn translate(
  shape: ProofOnly<Shape>,
  schema: Schema,
  written: [Pattern],
  named_part: NamedPart?,
  edit budget: Budget,
) -> Translation fails TooMuchWork | PatternTooDeep {
  from schema
  proved require is_schema_for(schema, shape, written) and is_checked_part(named_part, schema)
  proved require schema.is_possible(0)
  claim if succeeds {
    result.shape == shape and result.written == written and identical(result.schema, schema)
  }

  common = named_part?.common else CommonPart.absent()
  var translator = Translator { schema, positions: Positions.new(common) }
  (rules, watched) = rules_for(written, edit translator, edit budget)
  domains = translator.positions.all.map(position => schema.domain(position.shape))
  leads: List<Rule> = if named_part is some(part) {
    leads_for(translator, rules, part.path, edit budget)
  } else {
    []
  }

  spec finished = translator
  problem = Problem { row_count: written.size, rules, domains, sets: translator.sets, leads }
  proof is_translated(shape, written, finished, problem, watched)
  Translation {
    shape,
    written: proof_only(written),
    schema,
    positions: take translator.positions,
    choices: take translator.choices,
    problem,
    watched,
  }
}

// Returns the rules for all the rows, and the watches of each rule.
fn rules_for(
  written: [Pattern],
  edit translator: Translator,
  edit budget: Budget,
) -> (List<Rule>, List<List<Size>>) fails TooMuchWork | PatternTooDeep {
  spec schema = (old translator).schema
  proved require translator.choices.watches.size == 0
  proved require translator.is_sound()
    and every pattern in written { schema.source.fits(0, pattern) }
  claim if succeeds {
    translator.is_sound() and identical(translator.schema, schema)
  }

  claim if succeeds { are_rules_so_far(result.0, written, translator) }
  claim if succeeds {
    are_watched(result.0, result.1, translator.choices.watches.size)
  }

  claim if succeeds {
    translator.choices.are_before(written.size)
      and are_watches_for(result.0, result.1, written, written.size, translator)
  }

  var rules = List<Rule>(), watched = List<List<Size>>()
  for index, pattern in written {
    // The translator only gains positions, sets and watches.
    invariant translator.is_sound() and identical(translator.schema, schema)

    // The rules select what the rows so far do.
    invariant are_rules_so_far(rules, written[..index], translator)
    invariant are_watched(rules, watched, translator.choices.watches.size)

    // Their watches say which of those rows' alternatives a value takes.
    invariant translator.choices.are_before(index)
      and are_watches_for(rules, watched, written, index, translator)

    spec (before, few, few_watched) = (translator, rules, watched)
    ways = translator.ways_for(index, pattern, edit budget)
    spec added = ways
    ways.into_rules(index, edit rules, edit watched)
    proof one_more_row(few, added, rules, written[..index + 1], before, translator)
    proof one_more_watched_row(few, few_watched, added, rules, written, index, before, translator)
  }

  (rules, watched)
}

fn Translation.solution(self, max_gaps: GapCount, edit budget: Budget) -> Solution
    fails TooMuchWork | TooManyTests {
  claim if succeeds {
    is_tree_of(result.tree, @problem) and is_solution(result, @whole(), @written)
  }

  solution = solve(@problem, max_gaps, edit budget)
  proof solves_the_table(@whole(), @written, @problem, solution)
  solution
}

// This needs the tree as it was solved, before its nodes are merged.
fn Translation.unused_alternatives(
  self,
  tree: Tree,
  unreachable: [Size],
  edit budget: Budget,
) -> List<Unused> fails TooMuchWork | TooManyTests | PatternTooDeep {
  proved require is_tree_of(tree, @problem)
    and are_unreachable(unreachable, @schema.source, @written)
  claim if succeeds {
    are_unused(result, @written, @shape, @schema.source.definitions)
  }

  // This follows the tree, with a level for each test.
  taken = taken_ranges(@problem, tree, @watched, @choices.watches, edit budget) catch TooDeep(_) {
    fail TooManyTests {}
  }

  unused = @choices.unused(taken, unreachable, edit budget)
  proof has_the_unused(@reduced(), unreachable, taken, unused)
  unused
}

// Each case has positions of its own, so subtrees that read the same may still be apart.
fn Translation.merge_nodes(self, take tree: Tree) -> Tree {
  proved require tree.domains == @problem.domains
  claim result.domains == @problem.domains

  // The condition isn't a precondition, since slow/strict_importer.sh is refused if it is.
  claim if is_tree_for(old tree, @whole(), @written) { is_tree_for(result, @whole(), @written) }

  stand_ins = find_stand_ins(@schema, @positions)
  proof can_stand_in(@whole(), stand_ins)
  merged = merge(tree, stand_ins)
  prove if is_tree_for(old tree, @whole(), @written) {
    is_tree_for(merged, @whole(), @written)
  } by {
    is_still_the_tree(merged, old tree, stand_ins, @whole(), @written)
  }

  merged
}

fn Translation.examples(self, gaps: [Gap], edit budget: Budget) -> List<Value>
    fails TooMuchWork | ExampleTooDeep {
  proved require every gap in gaps {
    Region { ..@whole(), ranges: gap.region(@problem.domains) }.is_valid()
  }

  // As in `merge_nodes`, this can't be a precondition.
  spec match_no_row = are_gaps(gaps, @whole(), @written)
  claim if succeeds { result.size == gaps.size }
  claim if succeeds and match_no_row { are_uncovered(result, @schema.source, @written) }

  var uncovered = List<Value>()
  for gap in gaps {
    builder = ExampleBuilder {
      schema: @schema,
      positions: @positions,
      domains: @problem.domains,
      gap,
    }

    uncovered.push(builder.build(edit budget))
  }

  uncovered
}
