// Measures the steps that examples take, in random tables whose variants have many cases. They have
// to depend on the examples' own size, and not on that of the shape or the table.

import patterns { Case, Limits, Row, Shape, Value, analyse }
import random
import ./draw { Draw }
import ./model { World }

const steps_per_piece = 15

data Sample { shape: Shape, rows: List<Row<()>>, world: World }

fn sample(seed: u64) -> Sample {
  var draw = Draw { rng: random.new(seed) }
  cases = List.filled_by(1 + draw.below(200), n => {
    Case { name: "c{n}", fields: List.filled(draw.below(3), Shape.range(0, 3)) }
  })

  world = World { definitions: Map.of_pairs([("code", Shape.variant(cases))]) }
  columns = List.filled(1 + draw.below(3), Shape.named("code"))
  rows = List.filled_by(draw.below(60), _ => {
    Row { pattern: :tuple(columns.map(column => draw.pattern(world, column, 9))), outcome: () }
  })

  Sample { shape: :tuple(columns), rows, world }
}

fn Sample.examples(self, limits: Limits) -> List<Value>? {
  table = analyse(@shape, @rows, @world.definitions, limits) catch patterns.TooMuchWork(_) {
    return none
  }

  table.uncovered
}

// The fewest steps that are enough for the tree and one example.
fn Sample.least_steps(self) -> Size {
  var low: Size = 0, high: Size = 1_000_000
  while low < high {
    middle = (low + high) / 2
    if @examples(Limits { max_steps: middle, max_examples: 1 }) is none {
      low = middle + 1
    } else {
      high = middle
    }
  }

  low
}

fn pieces(value: Value) -> Int {
  match value {
    :number(_) => 1
    :tuple(fields) | :case(_, fields) => 1 + fields.sum(field => pieces(field))
  }
}

test "each further example takes a few steps for each of its pieces" (seed: u64) {
  table = sample(seed)
  all = table.examples(Limits { max_examples: 50 }) else panic("the table is small")
  further = all[min(1, all.size)..].sum(value => pieces(value))
  max_steps = table.least_steps() + steps_per_piece * further
  expect table.examples(Limits { max_steps, max_examples: 50 }) == all
}
