// Turns what a user's function says about a value into the numbers that the tree tests.

import ./meaning { reading_of }
import ./positions { Position }
import ./schema { Schema }
import ./value { Value }

// What's at a path in a value: an integer, or the name of a variant's case.
pub type Reading = number(Int) | case(Text)

// The shape has no value with this reading at this path.
pub data BadReading { path: List<Int>, reading: Reading }

BadReading is Shown {
  fn text(self) -> Text {
    found = match @reading {
      :number(number) => "the number {number}"
      :case(name) => "the case {name}"
    }

    "at {@path}, the value has {found}, which its shape doesn't allow"
  }
}

pub fn number_for(schema: Schema, position: Position, reading: Reading) -> Int fails BadReading {
  proved require position.shape < schema.kinds.size
  claim if succeeds { schema.kinds[position.shape].allows(result) }

  // A true reading is never refused.
  claim every part: Value {
    if schema.kinds[position.shape].read(part) is some(number) and reading_of(part) == reading {
      succeeds and number == result
    }
  }

  match (schema.kinds[position.shape], reading) {
    (:range(range), :number(number)) if range.has(number) => number
    (:variant(variant), :case(name))
      if variant.numbers.get(name) is some(number) and number < variant.possible_count => number
    else => fail BadReading { path: position.path, reading }
  }
}
