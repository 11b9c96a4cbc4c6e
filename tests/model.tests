// A slow, plain account of what the spec asks for. It calls none of the package's code.

import patterns { Case, Pattern, Reading, Shape, Value }

pub fn matches(pattern: Pattern, value: Value) -> Bool {
  match (pattern, value) {
    (:wildcard, _) => true
    (:choice(alternatives), _) => alternatives.any(alternative => matches(alternative, value))
    (:number(wanted), :number(number)) => number == wanted
    (:range(low, high), :number(number)) => low <= number <= high
    (:tuple(wanted), :tuple(fields)) => all_match(wanted, fields)
    (:case(case, wanted), :case(name, fields)) => case == name and all_match(wanted, fields)
    else => false
  }
}

fn all_match(wanted: [Pattern], fields: [Value]) -> Bool {
  every index, pattern in wanted { matches(pattern, fields[index]) }
}

pub fn first_matching(rows: [Pattern], value: Value) -> Size? {
  rows.find_where(pattern => matches(pattern, value))
}

// Returns the place of each alternative that the value takes. The pattern has to match it.
pub fn taken_places(pattern: Pattern, value: Value, place: List<Int> = []) -> List<List<Int>> {
  match (pattern, value) {
    (:choice(alternatives), _) => {
      at = first_matching(alternatives, value) else panic("the pattern matches")
      [place + [at]] + taken_places(alternatives[at], value, place + [at])
    }
    (:tuple(wanted) | :case(_, wanted), :tuple(fields) | :case(_, fields)) => List
      .filled_by(wanted.size, at => taken_places(wanted[at], fields[at], place + [at]))
      .flat_map(it => it)
    else => []
  }
}

// Returns the place of each alternative that isn't taken, as written, without looking inside those.
pub fn unused_places(
  pattern: Pattern,
  taken: Set<List<Int>>,
  place: List<Int> = [],
) -> List<List<Int>> {
  (:choice(parts) | :tuple(parts) | :case(_, parts)) = pattern else return []
  var unused = List<List<Int>>()
  for at, part in parts {
    if pattern is :choice(_) and not taken.has(place + [at]) {
      unused.push(place + [at])
    } else {
      unused += unused_places(part, taken, place + [at])
    }
  }

  unused
}

// Deletes the alternatives at these places, all at once.
pub fn without(pattern: Pattern, deleted: [List<Int>], place: List<Int> = []) -> Pattern {
  (:choice(parts) | :tuple(parts) | :case(_, parts)) = pattern else return pattern
  var left = List<Pattern>()
  for at, part in parts {
    if not deleted.has(place + [at]) { left.push(without(part, deleted, place + [at])) }
  }

  match pattern {
    :choice(_) => :choice(left)
    :case(name, _) => :case(name, left)
    else => :tuple(left)
  }
}

// Returns the path of each number and case in the value.
pub fn readable_paths(value: Value, path: List<Int> = []) -> List<List<Int>> {
  (:tuple(fields) | :case(_, fields)) = value else return [path]
  var paths: List<List<Int>> = if value is :tuple(_) { [] } else { [path] }
  for at, field in fields { paths += readable_paths(field, path + [at]) }
  paths
}

// Panics if the value has no number or case at the path.
pub fn read_at(value: Value, path: [Int]) -> Reading {
  match (value, path) {
    (:number(number), []) => :number(number)
    (:case(name, _), []) => :case(name)
    (:tuple(fields), [index, ..]) | (:case(_, fields), [index, ..]) =>
      read_at(fields[index], path[1..])
    else => panic("{value} has nothing to read at {path}")
  }
}

// If a table's ranges are too wide to try each number, `ends` has every number that one of its
// shapes or patterns mentions.
pub data World { definitions: Map<Text, Shape>, ends: List<Int> = [] }

pub fn World.meaning(self, name: Str) -> Shape { @definitions.get(name) else panic("it's defined") }

pub fn World.has_shape(self, value: Value, shape: Shape) -> Bool {
  match (shape, value) {
    (:named(name), _) => @has_shape(value, @meaning(name))
    (:range(low, high), :number(number)) => low <= number <= high
    (:tuple(shapes), :tuple(fields)) => @have_shapes(fields, shapes)
    (:variant(cases), :case(name, fields)) =>
      cases.any(case => case.name == name and @have_shapes(fields, case.fields))
    else => false
  }
}

fn World.have_shapes(self, fields: [Value], shapes: [Shape]) -> Bool {
  fields.size == shapes.size and every index, field in fields { @has_shape(field, shapes[index]) }
}

// Whether all the values have this part, and always with the same range or the same list of cases.
pub fn World.is_common(self, shape: Shape, values: [Value], path: [Int]) -> Bool {
  var shapes = List<Shape>()
  for value in values {
    shapes.push_unique(@shape_at(shape, value, path) else return false)
  }

  shapes.all(it => @outline(it) == @outline(shapes[0]))
}

fn World.shape_at(self, shape: Shape, value: Value, path: [Int]) -> Shape? {
  if shape is :named(name) { return @shape_at(@meaning(name), value, path) }

  [index, ..] = path else return shape
  match (shape, value) {
    (:tuple(shapes), :tuple(fields)) => @shape_at(try shapes.get(index), fields[index], path[1..])
    (:variant(cases), :case(name, fields)) => {
      case = cases.first_where(it => it.name == name) else panic("the value has the shape")
      @shape_at(try case.fields.get(index), fields[index], path[1..])
    }
    else => none
  }
}

// Leaves out a variant's fields, and its cases that have no values.
fn World.outline(self, shape: Shape) -> Shape {
  :variant(cases) = shape else return shape
  possible = cases.filter(case => not @values(:tuple(case.fields), 0).is_empty())
  :variant(possible.map(case => Case { name: case.name }))
}

// Returns a value for each way to fill the top `depth` levels of the shape. Patterns of that depth
// can't tell any other value from one of these.
//
// Below that depth one value will do, and if there's any, there's one that doesn't enter a
// definition again from inside itself. `entered` has the definitions that it's inside.
pub fn World.values(self, shape: Shape, depth: Int, entered: [Text] = []) -> List<Value> {
  all: List<Value> = match shape {
    :named(name) if depth > 0 => @values(@meaning(name), depth)
    :named(name) if entered.has(name) => []
    :named(name) => @values(@meaning(name), depth, entered + [name])
    :range(low, high) => @numbers(low, high).map(number => :number(number))
    :tuple(shapes) => @products(shapes, depth - 1, entered).map(fields => :tuple(fields))
    :variant(cases) => cases.flat_map(case => {
      @products(case.fields, depth - 1, entered).map(fields => Value.case(case.name, fields))
    })
  }

  if depth > 0 { all } else { all.first_items(1) }
}

// Patterns can't tell apart the numbers between two ends, so the first and the last of them will
// do.
fn World.numbers(self, low: Int, high: Int) -> List<Int> {
  if @ends.is_empty() { return List.filled_by(high - low + 1, n => low + n) }

  near = @ends.flat_map(end => [-1, 0, 1].filter_map(step => end.checked_add(step)))
  Set.of(near.filter(number => low <= number <= high)).keys()
}

fn World.products(self, shapes: [Shape], depth: Int, entered: [Text]) -> List<List<Value>> {
  [shape, ..] = shapes else return [[]]
  rests = @products(shapes[1..], depth, entered)
  @values(shape, depth, entered).flat_map(first => rests.map(rest => [first] + rest))
}
