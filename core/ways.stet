// The ways in which a row can match, as they're built up from its pattern. Each becomes a rule.

import ./budget { Budget, TooMuchWork }
import ./numbers { NumberSet }
import ./rules { Condition, Rule, all_hold, gets_to }

// In memory, a way and each thing that it holds are worth about this many steps.
const steps_per_way = 4
const steps_per_item = 2

pub data Way { conditions: List<Condition> = [], watches: List<Size> = [] }

// A point takes the first way whose conditions all hold.
pub type Ways { pub readonly all: List<Way> }

pub spec fn Ways.hold(self, point: [Int], sets: [NumberSet]) -> Bool {
  any way in @all { all_hold(way.conditions, point, sets) }
}

pub spec fn Ways.look_at(self, point: [Int], position: Int, sets: [NumberSet]) -> Bool {
  any way in @all { gets_to(way.conditions, point, position, sets) }
}

pub spec fn Ways.have(self, condition: Condition) -> Bool {
  any way in @all { way.conditions.has(condition) }
}

pub fn Ways.for_every_point() -> Ways { Ways { all: [Way {}] } }
pub fn Ways.for_no_point() -> Ways { Ways { all: [] } }

pub fn Ways.is_empty(self) -> Bool { @all.is_empty() }

pub fn Ways.add_condition(edit self, condition: Condition, edit budget: Budget) fails TooMuchWork {
  @pay_for_item(edit budget)
  for edit way in @all { way.conditions.push(condition) }
}

pub fn Ways.add_watch(edit self, watch: Size, edit budget: Budget) fails TooMuchWork {
  @pay_for_item(edit budget)
  for edit way in @all { way.watches.push(watch) }
}

// The first way is free, since it's never larger than the pattern that it comes from.
fn Ways.pay_for_item(self, edit budget: Budget) fails TooMuchWork {
  if @all.size > 1 { budget.spend(steps_per_item * (@all.size - 1)) }
}

pub fn Ways.copied(self, edit budget: Budget) -> Ways fails TooMuchWork {
  for way in @all {
    budget.spend(steps_per_way + steps_per_item * (way.conditions.size + way.watches.size))
  }

  self
}

pub fn Ways.append(edit self, take later: Ways, edit budget: Budget) fails TooMuchWork {
  budget.spend(later.all.size)
  @all.append(take later.all)
}

// Adds a rule for each way, and that rule's watches.
pub fn Ways.into_rules(
  take self,
  row: Size,
  edit rules: List<Rule>,
  edit watched: List<List<Size>>,
) {
  for way in take @all {
    rules.push(Rule { row, conditions: Frozen.of(take way.conditions) })
    watched.push(take way.watches)
  }
}
