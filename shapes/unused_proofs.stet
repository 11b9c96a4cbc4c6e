// Shows that the list has just the outermost unused alternatives, once the watches are right.

part of choices

// Whether the value's point has the watches that it reaches, and those tell all that it takes.
pub spec fn Choices.describe(self, rules: [Rule], watched: [List<Size>], trial: Trial) -> Bool {
  @are_right(trial)
    and (every id: Size {
      is_watched(rules, watched, trial.probe, id) == @is_reached(id, trial)
    })
    and every row: Size {
      if trial.reaches(Spot { row, place: [] }) {
        trial.is_covered(@spots(), Spot { row, place: [] })
      }
    }
}

// A table that has been reduced to numbers.
pub spec data Reduced {
  written: List<Pattern>,
  shape: Shape,
  whole: Region,
  problem: Problem,
  watched: List<List<Size>>,
  choices: Choices,
}

pub spec fn Reduced.is_right(self) -> Bool {
  @whole.is_whole()
    and @whole.ranges == @problem.domains
    and @choices.are_valid(@problem.domains.size)
    and (every value: Value {
      @whole.schema.source.has(0, value)
        == has_shape(value, @shape, @whole.schema.source.definitions)
    })
    and every sample: Sample {
      if @whole.positions.encode(@whole.schema, sample) {
        @choices.describe(@problem.rules, @watched, @trial(sample.value, sample.point))
      }
    }
}

pub spec fn Reduced.trial(self, value: Value, point: [Int]) -> Trial {
  Trial { value, probe: Probe { point, sets: @problem.sets }, rows: @written }
}

spec fn Reduced.uses(self, spot: Spot) -> Bool {
  is_used(@written, spot.row, spot.place, @shape, @whole.schema.source.definitions)
}

// Whether `taken` has the ranges that some point takes.
pub spec fn Reduced.takes(self, taken: [NumberSet]) -> Bool {
  taken.size == @choices.watches.size and every id, set in taken {
    every index: Int {
      set.has(index) == is_taken(@problem, @watched, Size(id), @choices.watches[id], index)
    }
  }
}

// The trial for a value of the shape.
proof fn value_is_described(table: Reduced, value: Value) {
  require table.is_right() and table.whole.schema.source.has(0, value)

  spec trial = table.trial(value, table.whole.point_for(value))
  claim table.choices.describe(table.problem.rules, table.watched, trial)
    and is_inside(trial.probe.point, table.problem.domains)
  claim every spot: Spot {
    trial.reaches(spot) == goes_to(table.written, value, spot.row, spot.place)
  }

  has_a_point(table.whole, value)
}

proof fn is_taken_if_used(table: Reduced, taken: [NumberSet], id: Size) {
  require table.is_right() and table.takes(taken) and id < table.choices.alternatives.size

  spec it = table.choices.alternatives[id]
  spec watch = table.choices.watches[it.watch]
  claim it.is_taken(taken) == table.uses(it.spot())

  prove every value: Value {
    if table.whole.schema.source.has(0, value)
        and goes_to(table.written, value, it.spot().row, it.spot().place) {
      it.is_taken(taken)
    }
  } by {
    value_is_described(table, value)
    spec point = table.whole.point_for(value)
    prove is_watched(table.problem.rules, table.watched, table.trial(value, point).probe, it.watch)
    prove watch.index_for(point) is some(index)
      and it.ranges.low <= index <= it.ranges.high
      and taken[it.watch].has(index)
  }

  prove every point: List<Int> {
    if is_inside(point, table.problem.domains)
        and is_watched(
          table.problem.rules,
          table.watched,
          Probe { point, sets: table.problem.sets },
          it.watch,
        )
        and watch.index_for(point) is some(index)
        and it.ranges.low <= index <= it.ranges.high {
      table.uses(it.spot())
    }
  } by {
    has_a_value(table.whole, point)
    prove every value: Value {
      if table.whole.schema.source.has(0, value)
          and table.whole.positions.encode(table.whole.schema, Sample { value, point }) {
        table.uses(it.spot())
      }
    } by {
      prove table.trial(value, point).reaches(it.spot())
    }
  }

  prove every range in taken[it.watch].ranges {
    if range.low <= it.ranges.high and it.ranges.low <= range.high {
      taken[it.watch].has(max(range.low, it.ranges.low))
    }
  }
}

// Some value gets to an alternative's choice just when some value enters what's around that choice.
proof fn is_entered_if_used(table: Reduced, taken: [NumberSet], unreachable: [Size], id: Size) {
  require table.is_right() and table.takes(taken) and id < table.choices.alternatives.size
  require table.has_unreachable(unreachable)

  spec it = table.choices.alternatives[id]

  require it.spot().row < table.written.size

  claim is_entered(it.site.outer, table.choices.alternatives, taken, unreachable)
    == table.uses(it.site.spot())
  claim if table.uses(it.site.spot()) {
    is_alternative(table.written[it.spot().row], it.spot().place)
  }

  if it.site.outer.alternative is some(outer) { is_taken_if_used(table, taken, outer) }
  prove every value: Value {
    if table.whole.schema.source.has(0, value) {
      goes_to(table.written, value, it.spot().row, it.site.spot().place)
          == goes_to(table.written, value, it.spot().row, it.site.outer.place)
        and if goes_to(table.written, value, it.spot().row, it.site.spot().place) {
          is_alternative(table.written[it.spot().row], it.spot().place)
        }
    }
  } by {
    value_is_described(table, value)
    spec trial = table.trial(value, table.whole.point_for(value))
    prove it.site.is_right(trial)
      and (not trial.reaches(it.site.spot()) or trial.is_offered(it.site.spot(), it.index))
  }
}

// Whether these are the rows that no value selects.
pub spec fn Reduced.has_unreachable(self, unreachable: [Size]) -> Bool {
  every row: Size {
    unreachable.has(row) == (row < @written.size and not @uses(Spot { row, place: [] }))
  }
}

pub proof fn lists_the_unused(
  table: Reduced,
  taken: [NumberSet],
  unreachable: [Size],
  entry: Unused,
) {
  require table.is_right() and table.takes(taken) and table.has_unreachable(unreachable)
  require table.choices.are_before(table.written.size)

  spec definitions = table.whole.schema.source.definitions
  claim table.choices.list(spot_of(entry), taken, unreachable)
    == is_outermost_unused(table.written, entry.row, entry.place, table.shape, definitions)

  is_outermost_if_offered(table.written, entry.row, entry.place, table.shape, definitions)
  spec alternatives = table.choices.alternatives
  spec choice = Spot { row: entry.row, place: entry.place[..max(entry.place.size - 1, 0)] }
  prove every id, it in alternatives {
    if it.spot() == spot_of(entry) {
      (is_entered(it.site.outer, alternatives, taken, unreachable) and not it.is_taken(taken))
        == is_outermost_unused(table.written, entry.row, entry.place, table.shape, definitions)
    }
  } by {
    is_taken_if_used(table, taken, Size(id))
    is_entered_if_used(table, taken, unreachable, Size(id))
  }

  prove every value: Value {
    if table.whole.schema.source.has(0, value)
        and goes_to(table.written, value, entry.row, choice.place)
        and is_alternative(table.written[entry.row], entry.place) {
      table.choices.spots().has(spot_of(entry))
    }
  } by {
    value_is_described(table, value)
    spec trial = table.trial(value, table.whole.point_for(value))
    spec index = entry.place[entry.place.size - 1]
    at_the_top(trial, entry.row)
    prove trial.is_covered(table.choices.spots(), Spot { row: entry.row, place: [] })
    prove trial.is_offered(choice, index) and choice.then(index) == spot_of(entry)
  }
}
