// Draws random shapes and patterns.

import patterns { Case, Pattern, Shape }
import random { Rng }
import ./model { World }

pub const names: List<Text> = ["a", "b", "c"]

// Ranges end at the numbers in `ends`. With none, they have at most 4 numbers, and are near 0.
pub data Draw { rng: Rng, ends: List<Int> = [], has_choices: Bool = false }

pub fn Draw.below(edit self, count: Int) -> Int { @rng.below(count) }

// Returns a number from anywhere in Int, and often one at which arithmetic could go wrong.
pub fn Draw.far_number(edit self) -> Int {
  match @below(6) {
    0 => Int.min_value() + @below(2)
    1 => Int.max_value() - @below(2)
    2 => @below(5) - 2
    3 => (1 << 32) - @below(2)
    else => Int.wrap(@rng.next())
  }
}

fn Draw.end(edit self) -> Int { @ends[@below(@ends.size)] }

fn Draw.two_ends(edit self) -> (Int, Int) {
  (a, b) = (@end(), @end())
  (min(a, b), max(a, b))
}

pub fn Draw.shape(edit self, depth: Int) -> Shape {
  match @below(if depth > 0 { 8 } else { 3 }) {
    0 | 1 if @ends.is_empty() => {
      low = @below(4) - 2
      :range(low, low + @below(4))
    }
    0 | 1 => {
      (low, high) = @two_ends()
      :range(low, high)
    }
    2 => :named(names[@below(3)])
    3 | 4 => :tuple(@fields(depth))
    else => @variant(depth)
  }
}

fn Draw.fields(edit self, depth: Int) -> List<Shape> {
  List.filled_by(@below(3), _ => @shape(depth - 1))
}

pub fn Draw.variant(edit self, depth: Int) -> Shape {
  :variant(List.filled_by(@below(4), n => Case { name: "c{n}", fields: @fields(depth) }))
}

// Returns a shape for a table, which has enough parts to be worth testing.
pub fn Draw.whole_shape(edit self) -> Shape {
  if @below(2) == 0 { @variant(2) } else { :tuple(List.filled_by(2 + @below(2), _ => @shape(1))) }
}

// Returns a pattern that fits the shape.
pub fn Draw.pattern(edit self, world: World, shape: Shape, depth: Int) -> Pattern {
  if depth == 0 or @below(3 * depth) == 0 { return :wildcard }
  if @has_choices and @below(5) == 0 {
    return :choice(List.filled_by(1 + @below(3), _ => @pattern(world, shape, depth)))
  }

  match shape {
    :named(name) => @pattern(world, world.meaning(name), depth)
    :range(low, high) if @ends.is_empty() => {
      start = low - 1 + @below(high - low + 2)
      if @below(2) == 0 { :number(start + 1) } else { :range(start, start + @below(3)) }
    }
    :range(_, _) => {
      (low, high) = @two_ends()
      if @below(3) == 0 { :number(@end()) } else { :range(low, high) }
    }
    :tuple(fields) => :tuple(fields.map(field => @pattern(world, field, depth - 1)))
    :variant([]) => :wildcard
    :variant(cases) => {
      case = cases[@below(cases.size)]
      :case(case.name, case.fields.map(field => @pattern(world, field, depth - 1)))
    }
  }
}

// Returns a variant whose cases mostly have the same fields.
pub fn Draw.alike_cases(edit self, depth: Int) -> Shape {
  usual = List.filled_by(1 + @below(2), at => {
    if depth > 0 and at == 0 and @below(2) == 0 { @alike_cases(depth - 1) } else { @shape(0) }
  })

  :variant(List.filled_by(2 + @below(2), n => {
    fields = usual.map(field => if @below(8) == 0 { @shape(depth) } else { field })
    Case { name: "c{n}", fields: if @below(12) == 0 { fields[1..] } else { fields } }
  }))
}

// Returns a choice that says the same of several cases, as far as their fields are alike.
pub fn Draw.alike_alternatives(edit self, world: World, shape: Shape, depth: Int) -> Pattern {
  :variant(cases) = shape else return @pattern(world, shape, depth)
  if cases.is_empty() or depth <= 1 or @below(4) == 0 { return @pattern(world, shape, depth) }

  seed = @rng.next()
  :choice(cases[if @below(4) == 0 { @below(cases.size) } else { 0 }..].map(case => {
    var same = Draw { ..self, rng: random.new(seed) }
    Pattern.case(case.name, case.fields.map(it => same.alike_alternatives(world, it, depth - 1)))
  }))
}
