// Two shapes are *alike* if they allow the same readings, whatever their fields are. Positions in
// different cases are the same question to a user if they have the same path, and alike shapes.

part alike_proofs

import ../core/rules { Range }
import ./positions { Positions }
import ./schema { Kind, Schema, Variant }
import ./value { Value }

// All that a user's function can say of a shape. It leaves out the cases that have no values.
type Readings = numbers(Range) | cases(List<Text>) | nothing

fn readings_of(schema: Schema, shape: Size) -> Readings {
  proved require shape < schema.kinds.size
  claim result.are_of(schema.kinds[shape])

  match schema.kinds[shape] {
    :range(range) => :numbers(range)
    :variant(variant) => :cases(variant.cases[..variant.possible_count].map(case => case.name))
    :tuple(_) => :nothing
  }
}

pub fn are_alike(schema: Schema, first: Size, others: [Size]) -> Bool {
  proved require first < schema.kinds.size and every shape in others { shape < schema.kinds.size }
  claim result == every shape in others { is_alike(schema, first, shape) }

  wanted = readings_of(schema, first)
  others.all(shape => readings_of(schema, shape) == wanted)
}

// For each shape, returns the first that's like it.
fn first_alike_shapes(schema: Schema) -> List<Size> {
  claim result.size == schema.kinds.size
  claim every shape, first in result { is_alike(schema, Size(shape), first) }

  var earliest = Map<Readings, Size>(), found = List<Size>()
  for shape in 0..schema.kinds.size {
    invariant every readings, first in earliest {
      first < shape and readings.are_of(schema.kinds[first])
    }

    found.push(earliest.get_or_insert(readings_of(schema, shape), shape))
  }

  found
}

// For each position, returns the first that's the same question. common.stet says why these only
// stand in once the tree is built.
pub fn find_stand_ins(schema: Schema, positions: Positions) -> List<Size> {
  proved require positions.are_in(schema)
  claim result.size == positions.all.size
  claim every id, first in result { is_same_question(schema, positions, id, first) }

  // Positions only share a path if they're in different cases, so most tables need no search.
  if positions.ids.all((field, _) => field.case == 0) {
    return List.filled_by(positions.all.size, id => id)
  }

  alike = first_alike_shapes(schema)
  var earliest = Map<(List<Int>, Size), Size>(), found = List<Size>()
  for id, position in positions.all {
    invariant every key, first in earliest {
      first < id
        and key.0 == positions.all[first].path
        and key.1 == alike[positions.all[first].shape]
    }

    found.push(earliest.get_or_insert((position.path, alike[position.shape]), id))
  }

  found
}
