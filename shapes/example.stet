// Turns a gap back into a concrete value.

import ../core/budget { Budget, TooMuchWork }
import ../core/gap { Gap }
import ../core/rules { Range }
import ./common { Progress, are_alike_there, can_be_at }
import ./pattern { max_nesting }
import ./positions { Field, Positions, is_tested_alike }
import ./regions { Region }
import ./schema { Kind, Schema, Variant, by_parts, field_shapes, has_possible_fields }
import ./value { Value }

// An uncovered value would have more than `max_nesting` levels.
pub data ExampleTooDeep {}

ExampleTooDeep is Shown {
  fn text(self) -> Text {
    "an uncovered example is too deep: the limit is {max_nesting.with_commas()} levels"
  }
}

// Each piece has its own copy of its case's name, which costs a step for this many bytes.
const name_bytes_per_step = 8

// A position that wasn't tested on the way to the gap can have any number in its domain.
pub data ExampleBuilder {
  schema: read Schema,
  positions: read Positions,
  domains: [Range],
  gap: read Gap,
}

pub spec fn ExampleBuilder.region(self) -> Region {
  Region { schema: @schema, positions: @positions, ranges: @gap.region(@domains) }
}

// Returns a simple value in the gap, which has the smallest cases, and the numbers nearest to 0.
pub fn ExampleBuilder.build(self, edit budget: Budget) -> Value fails TooMuchWork | ExampleTooDeep {
  proved require @region().is_valid()
  claim if succeeds { @schema.source.has(0, result) and @region().holds(0, result) }

  whole = Part { shape: 0, position: 0, progress: @positions.common.start() }
  @value_at(whole, edit budget) catch TooDeep(_) { fail ExampleTooDeep {} }
}

// A part of an example. `position` is none if no row looks at it. Even then it may be the common
// part, which is tested whatever the case.
data Part { shape: Size, position: Size?, progress: Progress }

spec fn ExampleBuilder.can_have(self, part: Part) -> Bool {
  @region().is_valid()
    and @schema.is_possible(part.shape)
    and (if part.position is some(id) {
      id < @domains.size
        and @positions.all[id].shape == part.shape
        and @positions.all[id].progress == part.progress
    })
    and if part.progress is :along(count) and @positions.common.path is some(path) {
      count <= path.size and can_be_at(@schema, part.shape, path[..count])
    }
}

// The work is left to helpers, so that the deepest example fits on the stack in JavaScript and
// Wasm.
fn ExampleBuilder.value_at(self, part: Part, edit budget: Budget) -> Value
    fails TooMuchWork | TooDeep {
  max_depth max_nesting
  proved require @can_have(part)
  claim if succeeds { @schema.source.has(part.shape, result) }
  claim if succeeds and part.position is some(id) { @region().holds(id, result) }

  number = @number_at(part, edit budget)
  kind = @schema.kinds[part.shape]
  proof has_possible_fields(@schema, part.shape, number)
  var fields = List<Value>()
  for index, shape in field_shapes(kind, number) {
    invariant @schema.source.has_all(kind.fields(number)[..index], fields)
    invariant if part.position is some(id) and index > 0 {
      @region().holds_fields(id, Size(number), fields)
    }

    fields.push(@value_at(@field_of(part, Size(number), index, shape), edit budget))
  }

  value = value_with(kind, number, fields)
  proof by_parts(@schema, part.shape, value)
  value
}

// Chooses the number that stands for one piece of the example, and pays for that piece.
fn ExampleBuilder.number_at(self, part: Part, edit budget: Budget) -> Int fails TooMuchWork {
  proved require @can_have(part)
  claim if succeeds { @schema.kinds[part.shape].allows(result) }
  claim if succeeds and part.position is some(id) {
    @region().ranges.get(@positions.all[id].tested_as) is some(it) and it.low <= result <= it.high
  }

  position = @positions.common.position_at(part.progress) else part.position
  prove if part.position is some(id) { position == @positions.all[id].tested_as }
  prove if position is some(id) {
    id < @domains.size and @region().kind(id).numbers() == @schema.kinds[part.shape].numbers()
  } by {
    if part.position is some(own) {
      is_tested_alike(@positions, @schema, own)
    } else if position is some(id) {
      are_alike_there(@schema, @positions.all[id].path, @positions.all[id].shape, part.shape)
    }
  }

  range = @gap.pay_for_piece(position, edit budget)
    else if position is some(id) { @domains[id] } else { @schema.domain(part.shape) }

  kind = @schema.kinds[part.shape]
  prove kind.allows(range.low) and kind.allows(range.high)
  :variant(variant) = kind else return 0.clamp(range.low, range.high)
  number = smallest_case(variant, range, edit budget)
  budget.spend(variant.cases[number].name.size / name_bytes_per_step)
  number
}

fn ExampleBuilder.field_of(self, part: Part, case: Size, index: Size, shape: Size) -> Part {
  spec kind = @schema.kinds[part.shape]
  proved require @can_have(part)
  proved require kind.allows(case)
    and kind.fields(case).get(index) == shape
    and @schema.is_possible(shape)
  claim @can_have(result) and result.shape == shape
  claim result.position
    == if part.position is some(parent) {
      @positions.ids.get(Field { parent, case, index })
    } else {
      none
    }

  position = if part.position is some(parent) {
    @positions.find(Field { parent, case, index })
  } else {
    none
  }

  Part { shape, position, progress: @positions.common.step(part.progress, index) }
}

fn value_with(kind: Kind, number: Int, take fields: List<Value>) -> Value {
  proved require if kind is :variant(variant) { 0 <= number < variant.cases.size }

  match kind {
    :range(_) => :number(number)
    :tuple(_) => :tuple(fields)
    :variant(variant) => :case(variant.cases[number].name, fields)
  }
}

// Taking the smallest case is also what brings a recursive value to an end.
fn smallest_case(variant: Variant, range: Range, edit budget: Budget) -> Size fails TooMuchWork {
  proved require 0 <= range.low and range.high < variant.next_smaller.size
  proved require every number, next in variant.next_smaller { number < next }
  claim if succeeds { range.low <= result <= range.high }

  var number = Size(range.low)
  while variant.next_smaller[number] <= range.high {
    decreases range.high - number

    budget.spend(1)
    number = variant.next_smaller[number]
  }

  number
}
