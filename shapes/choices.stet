// Records the alternatives of a table's choices, and lists those that no value takes.

import ../core/budget { Budget, TooMuchWork }
import ../core/numbers { NumberSet }
import ../core/rules { Range }
import ../core/watch { Watch }
import ./flat { every_number, range_of }
import ./pattern { Pattern, max_nesting }
import ./schema { Kind }

// In memory, each of these is worth about this many steps of building the tree. An entry in the
// list also takes one for each index in its place.
const steps_per_alternative = 6
const steps_per_watch = 6
const steps_per_entry = 2

// `place` has the index of each field and each alternative on the way from the row's pattern, and
// ends with this alternative's own.
pub data Unused { row: Size, place: List<Int> }

Unused is Shown {
  fn text(self) -> Text { "in row {@row}, the alternative at {@place} is unused" }
}

// What a pattern is inside: its row, and the innermost alternative, if there is one. `depth` is the
// size of that one's path.
pub data Outer { row: Size, alternative: Size? = none, depth: Size = 0 }

// Where a choice is. `fields` leads to it from what it's inside, since a whole place for each would
// multiply a pattern's size by its depth.
pub data Site { outer: Outer, fields: List<Int> }

pub fn Site.inside(self, alternative: Size) -> Outer {
  Outer { row: @outer.row, alternative, depth: @outer.depth + @fields.size }
}

// A value takes an alternative when its point takes one of these ranges of this watch.
data Alternative { site: Frozen<Site>, index: Size, watch: Size, ranges: Range }

// The alternatives are in the order that they're written in.
pub type Choices { pub readonly watches: List<Watch> = [], alternatives: List<Alternative> = [] }

pub fn Choices.new() -> Choices { Choices {} }

// Records an alternative that has ways of its own, and returns its id and the watch for those ways.
pub fn Choices.add_single(
  edit self,
  site: Frozen<Site>,
  index: Size,
  position: Size,
  edit budget: Budget,
) -> (Size, Size) fails TooMuchWork {
  budget.spend(steps_per_alternative + steps_per_watch)
  (id, watch) = (@alternatives.size, @watches.size)
  @alternatives.push(Alternative { site, index, watch, ranges: Range { low: 0, high: 0 } })
  @watches.push(Watch { position, ranges: [every_number] })
  (id, watch)
}

// Records all the alternatives of a flat choice, and returns the one watch that they share.
pub fn Choices.add_flat(
  edit self,
  site: Frozen<Site>,
  kind: Kind,
  position: Size,
  patterns: [Pattern],
  edit budget: Budget,
) -> Size fails TooMuchWork | TooDeep {
  budget.spend(steps_per_watch)
  watch = @watches.size
  var ranges = List<Range>()
  add_ranges(site, kind, watch, patterns, edit @alternatives, edit ranges, edit budget)
  @watches.push(Watch { position, ranges })
  watch
}

// An alternative has one range, unless it's a choice, which has those of its own alternatives.
fn add_ranges(
  site: Frozen<Site>,
  kind: Kind,
  watch: Size,
  patterns: [Pattern],
  edit alternatives: List<Alternative>,
  edit ranges: List<Range>,
  edit budget: Budget,
) fails TooMuchWork | TooDeep {
  max_depth max_nesting

  for index, pattern in patterns {
    budget.spend(steps_per_alternative)
    (id, low) = (alternatives.size, ranges.size)
    alternatives.push(Alternative { site, index, watch, ranges: Range { low, high: low } })
    if pattern is :choice(inner) {
      inner_site = Frozen.of(Site { outer: site.inside(id), fields: [] })
      add_ranges(inner_site, kind, watch, inner, edit alternatives, edit ranges, edit budget)
      alternatives[id].ranges = Range { low, high: ranges.size - 1 }
    } else {
      ranges.push(range_of(kind, pattern))
    }
  }
}

// Returns the alternatives that no value takes, though some value gets to their choice. `taken` is
// as `taken_ranges` returns it.
pub fn Choices.unused(
  self,
  taken: [NumberSet],
  unreachable: [Size],
  edit budget: Budget,
) -> List<Unused> fails TooMuchWork | TooDeep {
  hidden_rows = Set.of(unreachable)
  var unused = List<Unused>()
  for id, alternative in @alternatives {
    outer = alternative.site.outer
    is_offered = if outer.alternative is some(outer_id) {
      @alternatives[outer_id].is_used(taken)
    } else {
      not hidden_rows.has(outer.row)
    }

    if is_offered and not alternative.is_used(taken) {
      place = @place_of(id)
      budget.spend(steps_per_entry + place.size)
      unused.push(Unused { row: outer.row, place })
    }
  }

  unused
}

fn Alternative.is_used(self, taken: [NumberSet]) -> Bool { taken[@watch].overlaps(@ranges) }

fn Choices.place_of(self, id: Size) -> List<Int> fails TooDeep {
  max_depth max_nesting

  Alternative { site, index, .. } = @alternatives[id]
  var place = if site.outer.alternative is some(outer) { @place_of(outer) } else { List<Int>() }
  place.extend(site.fields)
  place.push(index)
  place
}
