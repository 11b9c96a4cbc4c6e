// Checks a user's shape, and resolves its names into a list of shapes that refer to each other.

import ../core/rules { Range }
import ./sizes { Recipe, size_from, smallest_sizes }

pub type Shape =
  | range(Int, Int)  // The integers from the first to the second, including both.
  | tuple(List<Shape>)
  | variant(List<Case>)
  | named(Text)  // One of the definitions, which may refer to themselves and to each other.

pub data Case { name: Text, fields: List<Shape> = [] }

// `definition` is where the fault is, or none if it's in the table's own shape.
pub data BadShape { definition: Text?, fault: ShapeFault }

pub type ShapeFault =
  | backward_range(Int, Int)
  | repeated_case(Text)
  | unknown_name(Text)
  | circular_name(Text)  // It leads back to itself through names alone, so it describes nothing.

BadShape is Shown {
  fn text(self) -> Text {
    place = if @definition is some(name) { "the definition of {name}" } else { "the table's shape" }
    match @fault {
      :backward_range(low, high) => "in {place}, the range {low}..={high} is backward"
      :repeated_case(name) => "in {place}, a variant has two cases named {name}"
      :unknown_name(name) => "in {place}, {name} isn't defined"
      :circular_name(name) => "in {place}, {name} is only a name for itself"
    }
  }
}

// A shape whose parts are indexes into its Schema.
pub type Kind = range(Range) | tuple(List<Size>) | variant(Variant)
pub data CaseKind { name: Text, fields: List<Size> }

// A case's number is its index. The first `possible_count` cases are those that have values, so
// that the numbers which can occur form one range.
pub data Variant { cases: List<CaseKind>, numbers: Map<Text, Size>, possible_count: Size }

// The table's own shape comes first. `sizes` is as `smallest_sizes` returns it.
pub data Schema { kinds: List<Kind>, sizes: List<Size?> }

// Only the definitions that the shape leads to are looked at.
pub fn Schema.new(shape: Shape, definitions: Map<Text, Shape>) -> Schema fails BadShape {
  var resolver = Resolver { definitions }
  _ = resolver.id_of(shape, none)
  var kinds = List<Kind>()
  while kinds.size < resolver.found.size { kinds.push(resolver.kind_of(kinds.size)) }

  sizes = smallest_sizes(kinds.size, recipes(kinds))
  for edit kind in kinds {
    if edit kind is :variant(variant) { variant = possible_first(variant.cases, sizes) }
  }

  Schema { kinds, sizes }
}

pub fn Schema.has_values(self) -> Bool { @sizes[0] is not none }

// Returns the numbers that can stand for a value of this shape, which must have values.
pub fn Schema.domain(self, shape: Size) -> Range {
  match @kinds[shape] {
    :range(range) => range
    :tuple(_) => Range { low: 0, high: 0 }
    :variant(variant) => Range { low: 0, high: variant.possible_count - 1 }
  }
}

// Numbers the shapes as it meets them. It keeps a queue and doesn't recurse, so that a long chain
// of definitions can't overflow the stack.
type Resolver {
  definitions: read Map<Text, Shape>,
  found: List<Found> = [],
  named_ids: Map<Text, Size> = Map(),
}

// A shape that isn't just a name, and the definition that it's in. The name is borrowed, since a
// copy for each part of a definition would take far more memory than the definition does.
type Found { shape: read Shape, definition: Str? }

fn Resolver.id_of(edit self, shape: Shape, definition: Str?) -> Size fails BadShape {
  from shape, definition

  var current = Found { shape, definition }, names = Set<Text>(), id = @found.size
  while current.shape is :named(name) {
    if @named_ids.get(name) is some(known) {
      id = known
      break
    }

    if not names.add(name) {
      fail BadShape { definition: name, fault: :circular_name(name) }
    }

    meaning = @definitions.get(name)
      else fail BadShape { definition: current.definition, fault: :unknown_name(name) }
    current = Found { shape: meaning, definition: name }
  }

  if id == @found.size { @found.push(current) }
  for name in names { @named_ids[name] = id }
  id
}

fn Resolver.ids_of(edit self, shapes: [Shape], definition: Str?) -> List<Size> fails BadShape {
  from shapes, definition

  var ids = List<Size>()
  for shape in shapes { ids.push(@id_of(shape, definition)) }
  ids
}

fn Resolver.kind_of(edit self, id: Size) -> Kind fails BadShape {
  Found { shape, definition } = copy @found[id]
  match shape {
    :range(low, high) => {
      if low > high {
        fail BadShape { definition, fault: :backward_range(low, high) }
      }

      :range(Range { low, high })
    }
    :tuple(fields) => :tuple(@ids_of(fields, definition))
    :variant(cases) => {
      var names = Set<Str>(), resolved = List<CaseKind>()
      for Case { name, fields } in cases {
        if not names.add(name) { fail BadShape { definition, fault: :repeated_case(name) } }
        resolved.push(CaseKind { name, fields: @ids_of(fields, definition) })
      }

      // The cases are numbered later, when it's known which of them have values.
      :variant(Variant { cases: resolved, numbers: Map(), possible_count: 0 })
    }
    :named(_) => panic("id_of follows every name")
  }
}

fn recipes(kinds: [Kind]) -> List<Recipe> {
  var all = List<Recipe>()
  for shape, kind in kinds {
    match kind {
      :range(_) => all.push(Recipe { shape, parts: [] })
      :tuple(fields) => all.push(Recipe { shape, parts: fields })
      :variant(variant) => for case in variant.cases {
        all.push(Recipe { shape, parts: case.fields })
      }
    }
  }

  all
}

fn possible_first(declared: [CaseKind], sizes: [Size?]) -> Variant {
  possible = declared.filter(case => size_from(case.fields, sizes) is not none)
  cases = possible + declared.filter(case => size_from(case.fields, sizes) is none)
  var numbers = Map<Text, Size>()
  for number, case in cases { numbers[case.name] = number }
  Variant { cases, numbers, possible_count: possible.size }
}
