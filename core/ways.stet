// The ways in which a row can match, as they're built up from its pattern. Each becomes a rule.

import ./budget { Budget, TooMuchWork }
import ./numbers { NumberSet }
import ./rules {
  Condition, Rule, all_hold, first_match, first_match_is_found, gets_to, holds, looks_at,
}
import ./watch { is_watched }

// In memory, a way and each thing that it holds are worth about this many steps.
const steps_per_way = 4
const steps_per_item = 2

pub data Way { conditions: List<Condition> = [], watches: List<Size> = [] }

// A point takes the first way whose conditions all hold.
pub type Ways { pub readonly all: List<Way> }

// A point, and the sets that the conditions refer to.
pub spec data Probe { point: List<Int>, sets: List<NumberSet> }

pub spec fn Ways.hold(self, probe: Probe) -> Bool {
  any way in @all { all_hold(way.conditions, probe.point, probe.sets) }
}

// Whether the way that the point takes has this watch.
pub spec fn Ways.watch(self, probe: Probe, id: Size) -> Bool {
  @taken(probe) is some(at) and @all[at].watches.has(id)
}

spec fn Ways.taken(self, probe: Probe) -> Int? {
  @all.find_where(way => all_hold(way.conditions, probe.point, probe.sets))
}

// Whether each point that still takes a way has the watches that it had.
pub spec fn Ways.watch_as(self, earlier: Ways) -> Bool {
  every probe: Probe {
    if @hold(probe) {
      every id: Size { @watch(probe, id) == earlier.watch(probe, id) }
    }
  }
}

pub spec fn Ways.look_at(self, probe: Probe, position: Int) -> Bool {
  any way in @all { gets_to(way.conditions, probe.point, position, probe.sets) }
}

pub spec fn Ways.have(self, condition: Condition) -> Bool {
  any way in @all { way.conditions.has(condition) }
}

pub spec fn Ways.have_watch(self, watch: Size) -> Bool {
  any way in @all { way.watches.has(watch) }
}

pub fn Ways.for_every_point() -> Ways { Ways { all: [Way {}] } }
pub fn Ways.for_no_point() -> Ways { Ways { all: [] } }

pub fn Ways.is_empty(self) -> Bool { @all.is_empty() }

pub fn Ways.add_condition(edit self, condition: Condition, edit budget: Budget) fails TooMuchWork {
  claim if succeeds {
    every probe: Probe {
      @hold(probe) == ((old self).hold(probe) and holds(condition, probe.point, probe.sets))
    }
  }

  claim if succeeds {
    every probe: Probe {
      every position: Size {
        if @look_at(probe, position) {
          (old self).look_at(probe, position)
            or ((old self).hold(probe) and position == condition.position)
        }
      }
    }
  }

  claim if succeeds {
    (every other: Condition {
      if @have(other) { (old self).have(other) or other == condition }
    })
      and every watch: Size {
        if @have_watch(watch) { (old self).have_watch(watch) }
      }
  }

  claim if succeeds { @watch_as(old self) }

  @pay_for_item(edit budget)
  for edit way in @all { way.conditions.push(condition) }
  prove every probe: Probe {
    every at, way in @all {
      all_hold(way.conditions, probe.point, probe.sets)
        == (all_hold((old @all)[at].conditions, probe.point, probe.sets)
          and holds(condition, probe.point, probe.sets))
    }
  }
}

pub fn Ways.add_watch(edit self, watch: Size, edit budget: Budget) fails TooMuchWork {
  claim if succeeds {
    every probe: Probe {
      @hold(probe) == (old self).hold(probe) and every position: Size {
        @look_at(probe, position) == (old self).look_at(probe, position)
      }
    }
  }

  claim if succeeds {
    (every condition: Condition {
      if @have(condition) { (old self).have(condition) }
    })
      and every other: Size {
        if @have_watch(other) { (old self).have_watch(other) or other == watch }
      }
  }

  claim if succeeds {
    every probe: Probe {
      every id: Size {
        @watch(probe, id) == ((old self).watch(probe, id) or (id == watch and @hold(probe)))
      }
    }
  }

  @pay_for_item(edit budget)
  for edit way in @all { way.watches.push(watch) }
}

// The first way is free, since it's never larger than the pattern that it comes from.
fn Ways.pay_for_item(self, edit budget: Budget) fails TooMuchWork {
  if @all.size > 1 { budget.spend(steps_per_item * (@all.size - 1)) }
}

pub fn Ways.copied(self, edit budget: Budget) -> Ways fails TooMuchWork {
  for way in @all {
    budget.spend(steps_per_way + steps_per_item * (way.conditions.size + way.watches.size))
  }

  self
}

pub fn Ways.append(edit self, take later: Ways, edit budget: Budget) fails TooMuchWork {
  claim if succeeds {
    every probe: Probe {
      @hold(probe) == ((old self).hold(probe) or (old later).hold(probe)) and every position: Size {
        if @look_at(probe, position) {
          (old self).look_at(probe, position) or (old later).look_at(probe, position)
        }
      }
    }
  }

  claim if succeeds {
    (every condition: Condition {
      if @have(condition) { (old self).have(condition) or (old later).have(condition) }
    })
      and every watch: Size {
        if @have_watch(watch) {
          (old self).have_watch(watch) or (old later).have_watch(watch)
        }
      }
  }

  claim if succeeds {
    every probe: Probe {
      every id: Size {
        @watch(probe, id)
          == if (old self).hold(probe) {
            (old self).watch(probe, id)
          } else {
            (old later).watch(probe, id)
          }
      }
    }
  }

  budget.spend(later.all.size)
  @all.append(take later.all)
}

// Adds a rule for each way, and that rule's watches.
pub fn Ways.into_rules(
  take self,
  row: Size,
  edit rules: List<Rule>,
  edit watched: List<List<Size>>,
) {
  claim (old self).are_added(row, old rules, rules)
  claim watched == old watched + (old @all).map(way => way.watches)

  for way in take @all {
    rules.push(Rule { row, conditions: Frozen.of(take way.conditions) })
    watched.push(take way.watches)
  }
}

// Whether `more` is `few` and then a rule for each way.
pub spec fn Ways.are_added(self, row: Size, few: [Rule], more: [Rule]) -> Bool {
  more.size == few.size + @all.size and few.is_prefix_of(more) and every at, way in @all {
    more[few.size + at].row == row and more[few.size + at].conditions == way.conditions
  }
}

pub proof fn rules_follow_ways(ways: Ways, row: Size, few: [Rule], more: [Rule], probe: Probe) {
  require ways.are_added(row, few, more)
  claim first_match(more, probe.point, probe.sets)
    == (first_match(few, probe.point, probe.sets)
      else if ways.hold(probe) { some(row) } else { none })
  claim every position: Size {
    if looks_at(more, probe.point, position, probe.sets) {
      looks_at(few, probe.point, position, probe.sets) or ways.look_at(probe, position)
    }
  }
}

pub proof fn watches_follow_ways(
  ways: Ways,
  row: Size,
  few: [Rule],
  more: [Rule],
  watched: [List<Size>],
  probe: Probe,
) {
  require ways.are_added(row, few, more) and watched.size == few.size
  claim every id: Size {
    is_watched(more, watched + ways.all.map(way => way.watches), probe, id)
      == if first_match(few, probe.point, probe.sets) is none {
        ways.watch(probe, id)
      } else {
        is_watched(few, watched, probe, id)
      }
  }

  first_match_is_found(few, probe.point, probe.sets)
}
