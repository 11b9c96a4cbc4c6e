// Ties a schema's kinds to the shapes that the user wrote. Only proofs use it.

import ./meaning { Definitions, fit_shapes, fits_shape, has_shape, resolved }
import ./pattern { Pattern }
import ./schema { Case, CaseKind, Kind, Shape }
import ./value { Value }

// `shapes` has the user's shape for each of a schema's indexes.
pub spec data Source { shapes: List<Shape>, definitions: Definitions }

// Whether the value has the shape with this index.
pub spec fn Source.has(self, id: Int, value: Value) -> Bool {
  opaque

  claim if result { 0 <= id < @shapes.size }

  @shapes.get(id) is some(shape) and has_shape(value, shape, @definitions)
}

pub spec fn Source.has_all(self, ids: [Size], fields: [Value]) -> Bool {
  fields.size == ids.size and every index, field in fields { @has(ids[index], field) }
}

pub spec fn Source.has_values(self, id: Int) -> Bool {
  any value: Value { @has(id, value) }
}

// Whether the pattern is well formed for the shape with this index.
pub spec fn Source.fits(self, id: Int, pattern: Pattern) -> Bool {
  opaque

  @shapes.get(id) is some(shape) and fits_shape(pattern, shape, @definitions)
}

pub spec fn Source.fits_all(self, ids: [Size], fields: [Pattern]) -> Bool {
  fields.size == ids.size and every index, field in fields { @fits(ids[index], field) }
}

pub spec fn Source.stands_for(self, id: Size, shape: Shape) -> Bool {
  id < @shapes.size and resolved(shape, @definitions) == @shapes[id]
}

pub spec fn Source.stand_for(self, ids: [Size], shapes: [Shape]) -> Bool {
  ids.size == shapes.size and every index, id in ids { @stands_for(id, shapes[index]) }
}

pub spec fn Source.is_described_by(self, kinds: [Kind]) -> Bool {
  kinds.size == @shapes.size and every id, kind in kinds { @describes(kind, id) }
}

// Whether the kind is the shape with this index. A variant's cases may be in any order.
pub spec fn Source.describes(self, kind: Kind, id: Int) -> Bool {
  shape = @shapes.get(id) else return false
  match kind {
    :range(range) => shape == :range(range.low, range.high)
    :tuple(ids) => shape is :tuple(fields) and @stand_for(ids, fields)
    :variant(variant) => shape is :variant(cases)
      and variant.cases.all_distinct(case => case.name)
      and (every case in variant.cases {
        any written in cases { @is_case(case, written) }
      })
      and every written in cases {
        any case in variant.cases { @is_case(case, written) }
      }
  }
}

pub spec fn Source.is_case(self, case: CaseKind, written: Case) -> Bool {
  case.name == written.name and @stand_for(case.fields, written.fields)
}

// Says which patterns fit a shape, by its kind.
pub proof fn patterns_of_kind(source: Source, kind: Kind, id: Int, pattern: Pattern) {
  require source.describes(kind, id)
  claim source.fits(id, pattern) == match pattern {
    :wildcard => true
    :number(_) => kind is :range(_)
    :range(low, high) => kind is :range(_) and low <= high
    :tuple(fields) => kind is :tuple(ids) and source.fits_all(ids, fields)
    :case(name, fields) => kind is :variant(variant)
      and any case in variant.cases { case.name == name and source.fits_all(case.fields, fields) }
    :choice(alternatives) => alternatives.size > 0
      and every alternative in alternatives { source.fits(id, alternative) }
  }

  if pattern is :tuple(fields) | :case(_, fields) {
    prove every ids: List<Size> {
      every shapes: List<Shape> {
        if source.stand_for(ids, shapes) {
          source.fits_all(ids, fields) == fit_shapes(fields, shapes, source.definitions)
        }
      }
    } by {
      prove every index, field in fields {
        if index < ids.size {
          source.fits(ids[index], field) == fits_shape(field, shapes[index], source.definitions)
        }
      } by {
        fits_either(source, ids[index], shapes[index], field)
      }
    }
  }
}

// A pattern fits a name just when it fits what the name stands for.
pub proof fn fits_either(source: Source, id: Size, shape: Shape, pattern: Pattern) {
  require source.stands_for(id, shape)
  claim source.fits(id, pattern) == fits_shape(pattern, shape, source.definitions)

  if pattern is :choice(alternatives) {
    prove every it in alternatives {
      source.fits(id, it) == fits_shape(it, shape, source.definitions)
    } by {
      fits_either(source, id, shape, it)
    }
  }
}
