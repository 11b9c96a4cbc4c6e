// The definitions and lemmas that only the proofs about alike shapes use.

part of alike

spec fn Readings.are_of(self, kind: Kind) -> Bool {
  match kind {
    :range(range) => self == :numbers(range)
    :variant(variant) => self is :cases(names) and names == possible_names(variant)
    :tuple(_) => self == :nothing
  }
}

spec fn possible_names(variant: Variant) -> [Text] {
  variant.cases[..min(variant.possible_count, variant.cases.size)].map(case => case.name)
}

pub spec fn is_alike(schema: Schema, a: Size, b: Size) -> Bool {
  one = schema.kinds.get(a) else return false
  other = schema.kinds.get(b) else return false
  match one {
    :range(range) => other is :range(it) and it == range
    :variant(variant) => other is :variant(it) and possible_names(it) == possible_names(variant)
    :tuple(_) => other is :tuple(_)
  }
}

pub spec fn is_same_question(schema: Schema, positions: Positions, a: Int, b: Int) -> Bool {
  one = positions.all.get(a) else return false
  other = positions.all.get(b) else return false
  one.path == other.path and is_alike(schema, one.shape, other.shape)
}

pub proof fn read_alike(schema: Schema, a: Size, b: Size) {
  require is_alike(schema, a, b)
  claim schema.kinds[a].numbers() == schema.kinds[b].numbers()
  claim every part: Value { schema.kinds[a].read(part) == schema.kinds[b].read(part) }
}
