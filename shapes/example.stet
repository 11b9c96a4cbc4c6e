// Turns a gap back into a concrete value.

import ../core/budget { Budget, TooMuchWork }
import ../core/rules { Range, Tested, region_of }
import ./pattern { max_nesting }
import ./positions { Field, Positions }
import ./regions { Region }
import ./schema { Kind, Schema, Variant, by_parts, field_shapes, has_possible_fields }

pub type Value = number(Int) | tuple(List<Value>) | case(Text, List<Value>)

// Writes a value as in `(18, cons(yes, nil))`. One that's deeper than any example is cut off.
Value is Shown {
  fn text(self) -> Text {
    var text = ""
    write(self, edit text) catch TooDeep(_) { text.add("…") }
    text
  }
}

// Every level adds to the same text, since joining them would copy it once for each level.
fn write(value: Value, edit text: Text) fails TooDeep {
  max_depth max_nesting

  fields = match value {
    :number(number) => return text.add_int(number)
    :tuple(fields) => fields[..]
    :case(name, fields) => {
      text.add(name)
      if fields.is_empty() { return }
      fields[..]
    }
  }

  text.add("(")
  for index, field in fields {
    if index > 0 { text.add(", ") }
    write(field, edit text)
  }

  text.add(")")
}

// A piece of an example takes about as much memory as this many steps of building the tree.
const steps_per_piece = 10

// Each piece has its own copy of its case's name, which costs a step for this many bytes.
const name_bytes_per_step = 8

// A position that wasn't tested on the way to the gap can have any number in its domain.
pub data Gap {
  schema: read Schema,
  positions: read Positions,
  domains: [Range],
  tested: read Tested,
}

pub spec fn Gap.region(self) -> Region {
  Region { schema: @schema, positions: @positions, ranges: region_of(@tested, @domains) }
}

// Returns a simple value in the gap, which has the smallest cases, and the numbers nearest to 0.
pub fn Gap.example(self, edit budget: Budget) -> Value fails TooMuchWork | TooDeep {
  proved require @region().is_valid()
  claim if succeeds { @schema.source.has(0, result) and @region().holds(0, result) }

  @value_at(0, 0, edit budget)
}

// `position` is none for a part that no row looks at. The work is left to helpers, so that the
// deepest example fits on the stack in JavaScript and Wasm.
fn Gap.value_at(self, shape: Size, position: Size?, edit budget: Budget) -> Value
    fails TooMuchWork | TooDeep {
  max_depth max_nesting
  proved require @region().is_valid() and @schema.is_possible(shape)
  proved require if position is some(id) {
    id < @domains.size and @positions.all[id].shape == shape
  }

  claim if succeeds { @schema.source.has(shape, result) }
  claim if succeeds and position is some(id) { @region().holds(id, result) }

  number = @number_at(shape, position, edit budget)
  kind = @schema.kinds[shape]
  proof has_possible_fields(@schema, shape, number)
  var fields = List<Value>()
  for index, inner in field_shapes(kind, number) {
    invariant @schema.source.has_all(kind.fields(number)[..index], fields)
    invariant if position is some(id) and index > 0 {
      @region().holds_fields(id, Size(number), fields)
    }

    fields.push(@value_at(inner, @field_position(position, Size(number), index), edit budget))
  }

  value = value_with(kind, number, fields)
  proof by_parts(@schema, shape, value)
  value
}

// Chooses the number that stands for one piece of the example, and pays for that piece.
fn Gap.number_at(self, shape: Size, position: Size?, edit budget: Budget) -> Int fails TooMuchWork {
  proved require @region().is_valid() and @schema.is_possible(shape)
  proved require if position is some(id) {
    id < @domains.size and @positions.all[id].shape == shape
  }

  claim if succeeds { @schema.kinds[shape].allows(result) }
  claim if succeeds and position is some(id) {
    @region().ranges[id].low <= result <= @region().ranges[id].high
  }

  // The gap has already paid for the pieces that were tested.
  range = if position is some(id) and @tested.get(id) is some(left) {
    left
  } else {
    budget.spend(steps_per_piece)
    if position is some(id) { @domains[id] } else { @schema.domain(shape) }
  }

  prove @schema.kinds[shape].allows(range.low) and @schema.kinds[shape].allows(range.high)
  :variant(variant) = @schema.kinds[shape] else return 0.clamp(range.low, range.high)
  number = smallest_case(variant, range, edit budget)
  budget.spend(variant.cases[number].name.size / name_bytes_per_step)
  number
}

fn Gap.field_position(self, parent: Size?, case: Size, index: Size) -> Size? {
  @positions.find(Field { parent: try parent, case, index })
}

fn value_with(kind: Kind, number: Int, take fields: List<Value>) -> Value {
  proved require if kind is :variant(variant) { 0 <= number < variant.cases.size }

  match kind {
    :range(_) => :number(number)
    :tuple(_) => :tuple(fields)
    :variant(variant) => :case(variant.cases[number].name, fields)
  }
}

// Taking the smallest case is also what brings a recursive value to an end.
fn smallest_case(variant: Variant, range: Range, edit budget: Budget) -> Size fails TooMuchWork {
  proved require 0 <= range.low and range.high < variant.next_smaller.size
  proved require every number, next in variant.next_smaller { number < next }
  claim if succeeds { range.low <= result <= range.high }

  var number = Size(range.low)
  while variant.next_smaller[number] <= range.high {
    decreases range.high - number

    budget.spend(1)
    number = variant.next_smaller[number]
  }

  number
}
