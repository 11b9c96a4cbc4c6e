// Checks a user's shape, and resolves its names into a list of shapes that refer to each other.

part schema_proofs

import ../core/rules { Range }
import ./meaning { Definitions, fields_of, have_shapes, resolved }
import ./sizes { Recipe, are_sized, can_make, next_smaller_of_each, size_from, smallest_sizes }
import ./source { Source }
import ./value { Value }

pub type Shape =
  | range(Int, Int)  // The integers from the first to the second, including both.
  | tuple(List<Shape>)
  | variant(List<Case>)
  | named(Text)  // One of the definitions, which may refer to themselves and to each other.

pub data Case { name: Text, fields: List<Shape> = [] }

// `definition` is where the fault is, or none if it's in the table's own shape.
pub data BadShape { definition: Text?, fault: ShapeFault }

pub type ShapeFault =
  | backward_range(Int, Int)
  | repeated_case(Text)
  | unknown_name(Text)
  | circular_name(Text)  // It leads back to itself through names alone, so it describes nothing.

BadShape is Shown {
  fn text(self) -> Text {
    place = if @definition is some(name) { "the definition of {name}" } else { "the table's shape" }
    match @fault {
      :backward_range(low, high) => "in {place}, the range {low}..={high} is backward"
      :repeated_case(name) => "in {place}, a variant has two cases named {name}"
      :unknown_name(name) => "in {place}, {name} isn't defined"
      :circular_name(name) => "in {place}, {name} is only a name for itself"
    }
  }
}

// A shape whose parts are indexes into its Schema.
pub type Kind = range(Range) | tuple(List<Size>) | variant(Variant)
pub data CaseKind { name: Text, fields: List<Size> }

// A case's number is its index. The first `possible_count` cases are those that have values, so
// that the numbers which can occur form one range.
pub data Variant {
  cases: List<CaseKind>,
  numbers: Map<Text, Size>,
  possible_count: Size,
  // For each of those cases, the next one that has a smaller value, or else `possible_count`.
  next_smaller: List<Size>,
}

// The table's own shape comes first. `sizes` is as `smallest_sizes` returns it.
pub type Schema {
  pub readonly kinds: List<Kind>,
  pub readonly sizes: List<Size?>,
  pub readonly source: ProofOnly<Source>,
}
  claim @kinds.size > 0 and @sizes.size == @kinds.size and @source.is_described_by(@kinds)
  claim every id, size in @sizes { (size is not none) == @source.has_values(id) }
  claim every kind in @kinds {
    if kind is :variant(variant) { is_numbered(variant, @sizes) }
  }

pub spec fn is_numbered(variant: Variant, sizes: [Size?]) -> Bool {
  variant.possible_count <= variant.cases.size
    and variant.next_smaller.size == variant.possible_count
    and (every number, next in variant.next_smaller { number < next })
    and (every name, number in variant.numbers {
      number < variant.cases.size and variant.cases[number].name == name
    })
    and every number, case in variant.cases {
      variant.numbers.get(case.name) == number
        and (number < variant.possible_count) == are_sized(case.fields, sizes)
    }
}

// Only the definitions that the shape leads to are looked at.
pub fn Schema.new(shape: Shape, definitions: Map<Text, Shape>) -> Schema fails BadShape {
  claim terminates
  claim if succeeds {
    result.source.stands_for(0, shape)
      and identical(result.source.definitions, SpecMap.of(definitions))
  }

  var (kinds, source) = kinds_of(shape, definitions)
  ways = recipes(kinds)
  sizes = smallest_sizes(kinds.size, ways)
  proof sizes_are_right(source, kinds, ways, sizes)
  for at, edit kind in kinds {
    invariant source.is_described_by(kinds)

    if edit kind is :variant(variant) { variant = possible_first(variant.cases, sizes) }
    prove source.describes(kind, at)
  }

  Schema { kinds, sizes, source }
}

// Returns the kind of each shape that this one leads to, with its cases not yet numbered.
fn kinds_of(shape: Shape, definitions: Map<Text, Shape>) -> (List<Kind>, ProofOnly<Source>)
    fails BadShape {
  claim terminates
  claim if succeeds {
    result.1.is_described_by(result.0)
      and result.1.stands_for(0, shape)
      and identical(result.1.definitions, SpecMap.of(definitions))
  }

  var resolver = Resolver { definitions }
  _ = resolver.id_of(shape, none)
  var kinds = List<Kind>()
  while kinds.size < resolver.found.size {
    decreases (definitions.size - resolver.named_ids.size, resolver.weight_from(kinds.size))

    // The shapes that have been resolved stay right as more are found.
    invariant every id, kind in kinds { resolver.source().describes(kind, id) }

    spec before = resolver
    next = resolver.kind_of(kinds.size)
    prove every id, kind in kinds { resolver.source().describes(kind, id) } by {
      still_describes(before.source(), resolver.source(), kind, id)
    }

    proof less_is_left(before, resolver, kinds.size)
    kinds.push(next)
  }

  (kinds, proof_only(resolver.source()))
}

pub fn Schema.has_values(self) -> Bool { @sizes[0] is not none }

// Returns the numbers that can stand for a value of this shape, which must have values.
pub fn Schema.domain(self, shape: Size) -> Range {
  proved require @is_possible(shape)
  claim every number: Int { result.has(number) == @kinds[shape].allows(number) }

  proof has_a_number(self, shape)
  match @kinds[shape] {
    :range(range) => range
    :tuple(_) => Range { low: 0, high: 0 }
    :variant(variant) => Range { low: 0, high: variant.possible_count - 1 }
  }
}

pub spec fn Schema.is_possible(self, shape: Size) -> Bool {
  shape < @kinds.size and @sizes[shape] is not none
}

// The number that stands for the top level of a value, or none if that's not of this kind.
pub spec fn Kind.number_of(self, value: Value) -> Int? {
  match (self, value) {
    (:range(range), :number(number)) if range.has(number) => number
    (:tuple(_), :tuple(_)) => 0
    (:variant(variant), :case(name, _)) if variant.numbers.get(name) is some(number) => number
    else => none
  }
}

// Whether this is the number of some value.
pub spec fn Kind.allows(self, number: Int) -> Bool {
  match self {
    :range(range) => range.low <= number <= range.high
    :tuple(_) => number == 0
    :variant(variant) => 0 <= number < variant.possible_count
  }
}

// The number that a test finds for a part, or none if it would refuse that part's reading.
pub spec fn Kind.read(self, part: Value) -> Int? {
  number = try @number_of(part)
  if @allows(number) { number } else { none }
}

// All the numbers of its values, if there are any.
pub spec fn Kind.numbers(self) -> Range? {
  match self {
    :range(range) => range
    :tuple(_) => Range { low: 0, high: 0 }
    :variant(variant) if variant.possible_count > 0 => Range {
      low: 0,
      high: variant.possible_count - 1,
    }
    :variant(_) => none
  }
}

// The shapes of the fields that a value with this number has.
pub spec fn Kind.fields(self, number: Int) -> [Size] {
  match self {
    :tuple(fields) => fields
    :variant(variant) if variant.cases.get(number) is some(case) => case.fields
    else => []
  }
}

pub fn field_shapes(kind: Kind, number: Int) -> [Size] {
  proved require if kind is :variant(variant) { 0 <= number < variant.cases.size }

  match kind {
    :range(_) => []
    :tuple(fields) => fields
    :variant(variant) => variant.cases[number].fields
  }
}

// A value has a shape when its number and its fields are right for that shape's kind.
pub proof fn by_parts(schema: Schema, shape: Size, value: Value) {
  require shape < schema.kinds.size

  spec kind = schema.kinds[shape]
  claim schema.source.has(shape, value)
    == (kind.number_of(value) is some(number)
      and schema.source.has_all(kind.fields(number), fields_of(value)))
  claim if schema.source.has(shape, value) {
    kind.number_of(value) is some(number) and kind.allows(number)
  }

  kind_admits(schema.source, kind, shape, value)
}

// In a shape that has values, the fields that go with each of its numbers have values too.
pub proof fn has_possible_fields(schema: Schema, shape: Size, number: Int) {
  require schema.is_possible(shape) and schema.kinds[shape].allows(number)
  claim every part in schema.kinds[shape].fields(number) { schema.is_possible(part) }
}

// Numbers the shapes as it meets them. It keeps a queue and doesn't recurse, so that a long chain
// of definitions can't overflow the stack.
type Resolver {
  definitions: read Map<Text, Shape>,
  found: List<Found> = [],
  named_ids: Map<Text, Size> = Map(),
}
  claim every it in @found { it.shape is not :named(_) }
  claim every name, id in @named_ids {
    @definitions.has(name) and @source().stands_for(id, :named(name))
  }

// A shape that isn't just a name, and the definition that it's in. The name is borrowed, since a
// copy for each part of a definition would take far more memory than the definition does.
type Found { shape: read Shape, definition: Str? }

fn Resolver.id_of(edit self, shape: Shape, definition: Str?) -> Size fails BadShape {
  from shape, definition
  claim if succeeds { result <= old @found.size }
  claim terminates
  claim if succeeds {
    @source().stands_for(result, shape) and @follows(old self, weight(shape))
  }

  var current = Found { shape, definition }, names = Set<Text>(), id = @found.size
  spec all = SpecMap.of(@definitions)
  while current.shape is :named(name) {
    decreases @definitions.size - names.size
    invariant id == @found.size and resolved(current.shape, all) == resolved(shape, all)
    invariant names.size > 0 or current.shape == shape
    invariant every met in names {
      @definitions.has(met)
        and not @named_ids.has(met)
        and resolved(:named(met), all) == resolved(shape, all)
    }

    if @named_ids.get(name) is some(known) {
      id = known
      break
    }

    if not names.add(name) {
      fail BadShape { definition: name, fault: :circular_name(name) }
    }

    meaning = @definitions.get(name)
      else fail BadShape { definition: current.definition, fault: :unknown_name(name) }
    proof name_resolves(name, all)
    proof pigeonhole(names.keys(), met => met, @definitions.keys())
    current = Found { shape: meaning, definition: name }
  }

  if id == @found.size { @found.push(current) }
  spec before = self
  for name in names {
    invariant @named_ids.size == before.named_ids.size + names.size - _rest.size()
    invariant every other: Text { not _rest.has(other) or not @named_ids.has(other) }

    @named_ids[name] = id
  }

  id
}

fn Resolver.ids_of(edit self, shapes: [Shape], definition: Str?) -> List<Size> fails BadShape {
  from shapes, definition
  claim if succeeds {
    @source().stand_for(result, shapes) and @follows(old self, shapes.sum(it => weight(it)))
  }

  var ids = List<Size>()
  for at, shape in shapes {
    invariant @source().stand_for(ids, shapes[..at])
      and @follows(old self, shapes[..at].sum(it => weight(it)))

    ids.push(@id_of(shape, definition))
  }

  ids
}

fn Resolver.kind_of(edit self, id: Size) -> Kind fails BadShape {
  proved require id < @found.size
  claim if succeeds {
    @source().describes(result, id) and @follows(old self, weight((old @found)[id].shape) - 1)
  }

  Found { shape, definition } = copy @found[id]
  match shape {
    :range(low, high) => {
      if low > high {
        fail BadShape { definition, fault: :backward_range(low, high) }
      }

      :range(Range { low, high })
    }
    :tuple(fields) => :tuple(@ids_of(fields, definition))
    :variant(cases) => {
      var names = Set<Str>(), kinds = List<CaseKind>()
      for at, Case { name, fields } in cases {
        invariant @follows(
          old self,
          cases[..at].sum(case => case.fields.sum(field => weight(field))),
        )
        invariant kinds.size == at and kinds.all_distinct(case => case.name)
        invariant every i, case in kinds {
          names.has(case.name) and @source().is_case(case, cases[i])
        }

        if not names.add(name) { fail BadShape { definition, fault: :repeated_case(name) } }
        kinds.push(CaseKind { name, fields: @ids_of(fields, definition) })
      }

      // The cases are numbered later, when it's known which of them have values.
      :variant(Variant { cases: kinds, numbers: Map(), possible_count: 0, next_smaller: [] })
    }
    :named(_) => panic("id_of follows every name")
  }
}

fn recipes(kinds: [Kind]) -> List<Recipe> {
  claim are_recipes_of(result, kinds)

  var all = List<Recipe>()
  for shape, kind in kinds {
    match kind {
      :range(_) => all.push(Recipe { shape, parts: [] })
      :tuple(fields) => all.push(Recipe { shape, parts: fields })
      :variant(variant) => for case in variant.cases {
        all.push(Recipe { shape, parts: case.fields })
      }
    }
  }

  all
}

fn possible_first(declared: [CaseKind], sizes: [Size?]) -> Variant {
  proved require declared.all_distinct(case => case.name)
  proved require every case in declared {
    every part in case.fields { part < sizes.size }
  }

  claim is_numbered(result, sizes) and result.cases.all_distinct(case => case.name)
  claim every case: CaseKind { result.cases.has(case) == declared.has(case) }

  possible = declared.filter(case => case.fields.all(part => sizes[part] is not none))
  cases = possible + declared.filter(case => case.fields.any(part => sizes[part] is none))
  prove cases.all_distinct(case => case.name)
  prove every number, case in cases { (number < possible.size) == are_sized(case.fields, sizes) }
  var numbers = Map<Text, Size>()
  for number, case in cases {
    invariant every at in 0..number { numbers.get(cases[at].name) == at }

    numbers[case.name] = number
  }

  next_smaller = next_smaller_of_each(case_sizes(possible, sizes))
  Variant { cases, numbers, possible_count: possible.size, next_smaller }
}

fn case_sizes(cases: [CaseKind], sizes: [Size?]) -> List<Size> {
  proved require every case in cases { are_sized(case.fields, sizes) }
  claim result.size == cases.size

  cases.map(case => size_from(case.fields, sizes) else panic("the case has values"))
}
