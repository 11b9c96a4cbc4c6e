// Turns a gap back into a concrete value.

import ../core/budget { Budget, TooMuchWork }
import ../core/rules { Range, Tested, region_of }
import ./pattern { max_nesting }
import ./positions { Field, Positions }
import ./regions { Region }
import ./schema { Schema, Variant, by_parts }

pub type Value = number(Int) | tuple(List<Value>) | case(Text, List<Value>)

// Writes a value as in `(18, cons(yes, nil))`. One that's deeper than any example is cut off.
Value is Shown {
  fn text(self) -> Text {
    var text = ""
    write(self, edit text) catch TooDeep(_) { text.add("…") }
    text
  }
}

// Every level adds to the same text, since joining them would copy it once for each level.
fn write(value: Value, edit text: Text) fails TooDeep {
  max_depth max_nesting

  fields = match value {
    :number(number) => return text.add_int(number)
    :tuple(fields) => fields[..]
    :case(name, fields) => {
      text.add(name)
      if fields.is_empty() { return }
      fields[..]
    }
  }

  text.add("(")
  for index, field in fields {
    if index > 0 { text.add(", ") }
    write(field, edit text)
  }

  text.add(")")
}

// A piece of an example takes about as much memory as this many steps of building the tree.
const steps_per_piece = 10

// Each piece has its own copy of its case's name, which costs a step for this many bytes.
const name_bytes_per_step = 8

// A position that wasn't tested on the way to the gap can have any number in its domain.
pub data Gap {
  schema: read Schema,
  positions: read Positions,
  domains: [Range],
  tested: read Tested,
}

pub spec fn Gap.region(self) -> Region {
  Region { schema: @schema, positions: @positions, ranges: region_of(@tested, @domains) }
}

// Returns a simple value in the gap, which has the smallest cases, and the numbers nearest to 0.
pub fn Gap.example(self, edit budget: Budget) -> Value fails TooMuchWork | TooDeep {
  proved require @region().is_valid()
  claim if succeeds { @schema.source.has(0, result) and @region().holds(0, result) }

  @value_at(0, 0, edit budget)
}

// `position` is none for a part that no row looks at.
fn Gap.value_at(self, shape: Size, position: Size?, edit budget: Budget) -> Value
    fails TooMuchWork | TooDeep {
  max_depth max_nesting
  proved require @region().is_valid() and @schema.is_possible(shape)
  proved require if position is some(id) {
    id < @domains.size and @positions.all[id].shape == shape
  }

  claim if succeeds { @schema.source.has(shape, result) }
  claim if succeeds and position is some(id) { @region().holds(id, result) }

  budget.spend(steps_per_piece)
  range = if position is some(id) {
    @tested.get(id) else @domains[id]
  } else {
    @schema.domain(shape)
  }

  prove @schema.kinds[shape].allows(range.low) and @schema.kinds[shape].allows(range.high)
  value: Value = match @schema.kinds[shape] {
    :range(_) => :number(0.clamp(range.low, range.high))
    :tuple(fields) => :tuple(@fields_at(fields, position, 0, edit budget))
    :variant(variant) => {
      number = smallest_case(variant, range, edit budget)
      case = variant.cases[number]
      budget.spend(case.name.size / name_bytes_per_step)
      :case(case.name, @fields_at(case.fields, position, number, edit budget))
    }
  }

  proof by_parts(@schema, shape, value)
  value
}

fn Gap.fields_at(
  self,
  shapes: [Size],
  parent: Size?,
  case: Size,
  edit budget: Budget,
) -> List<Value> fails TooMuchWork | TooDeep {
  proved require @region().is_valid() and every shape in shapes { @schema.is_possible(shape) }
  proved require if parent is some(id) {
    id < @domains.size and shapes == @region().kind(id).fields(case)
  }

  claim if succeeds { @schema.source.has_all(shapes, result) }
  claim if succeeds and parent is some(id) { @region().holds_fields(id, case, result) }

  var values = List<Value>()
  for index, shape in shapes {
    position = if parent is some(id) {
      @positions.find(Field { parent: id, case, index })
    } else {
      none
    }

    values.push(@value_at(shape, position, edit budget))
  }

  values
}

// Taking the smallest case is also what brings a recursive value to an end.
fn smallest_case(variant: Variant, range: Range, edit budget: Budget) -> Size fails TooMuchWork {
  proved require 0 <= range.low and range.high < variant.next_smaller.size
  proved require every number, next in variant.next_smaller { number < next }
  claim if succeeds { range.has(result) }

  var number = Size(range.low)
  while variant.next_smaller[number] <= range.high {
    decreases range.high - number

    budget.spend(1)
    number = variant.next_smaller[number]
  }

  number
}
