// Finds which shapes have any values, and how large the smallest one is.

// One way to make a value of `shape`, from a value of each of `parts`.
pub data Recipe { shape: Size, parts: List<Size> }

// Returns the number of pieces in each shape's smallest value, or none if it has no finite value.
//
// This is Dijkstra's algorithm as Knuth extended it to grammars. A recipe is queued once all its
// parts are settled, and the smallest one in the queue settles its shape.
pub fn smallest_sizes(shape_count: Size, recipes: [Recipe]) -> List<Size?> {
  proved require every recipe in recipes { recipe.is_within(shape_count) }
  claim terminates
  claim never panics
  claim result.size == shape_count

  // The shapes that have a size are all those that the recipes can make, and no others.
  claim every recipe in recipes {
    if are_sized(recipe.parts, result) { result[recipe.shape] is not none }
  }

  claim every shape, size in result { size is none or can_make(recipes, shape) }

  var sizes = List<Size?>.filled(shape_count, none)
  var unsettled_parts = recipes.map(recipe => recipe.parts.size)
  used_by = users_of_each(shape_count, recipes)
  var queue = Heap<(Size, Size)>()
  for index, recipe in recipes {
    invariant every i in 0..index {
      if recipes[i].parts.is_empty() { is_queued(queue.items(), recipes[i].shape) }
    }

    if recipe.parts.is_empty() { enqueue(edit queue, 1, recipe.shape) }
  }

  while dequeue(edit queue) is some((size, shape)) {
    decreases (sizes.count(it => it is none), queue.size)
    invariant every entry in queue.items() { entry.1 < shape_count and can_make(recipes, entry.1) }
    invariant every id, it in sizes { it is none or can_make(recipes, id) }
    invariant every i, recipe in recipes {
      unsettled_parts[i] == unsized_count(recipe.parts, sizes)
    }

    // A recipe that's ready is never forgotten.
    invariant every i, recipe in recipes {
      unsettled_parts[i] > 0
        or sizes[recipe.shape] is not none
        or is_queued(queue.items(), recipe.shape)
    }

    if sizes[shape] is not none { continue }
    sizes[shape] = size

    for at, index in used_by[shape] {
      invariant every i, recipe in recipes {
        unsettled_parts[i] == unsized_count(recipe.parts, sizes) + used_by[shape][at..].count_of(i)
      }

      unsettled_parts[index] -= 1
      if unsettled_parts[index] > 0 { continue }
      total = size_from(recipes[index].parts, sizes) else panic("all its parts are settled")
      proof makes_its_shape(recipes, index)
      enqueue(edit queue, total, recipes[index].shape)
    }
  }

  sizes
}

// Lists the recipes that use each shape, once for each time that they do.
fn users_of_each(shape_count: Size, recipes: [Recipe]) -> List<List<Size>> {
  proved require every recipe in recipes { recipe.is_within(shape_count) }
  claim result.size == shape_count
  claim every users in result {
    every index in users { index < recipes.size }
  }

  claim every shape, users in result {
    every index, recipe in recipes { users.count_of(index) == recipe.parts.count_of(shape) }
  }

  var used_by = List.filled(shape_count, List<Size>())
  for index, recipe in recipes {
    for at, part in recipe.parts {
      invariant every shape, users in used_by {
        every i, it in recipes {
          users.count_of(i)
            == if i < index {
              it.parts.count_of(shape)
            } else if i == index {
              it.parts[..at].count_of(shape)
            } else {
              0
            }
        }
      }

      used_by[part].push(index)
    }
  }

  used_by
}

fn enqueue(edit queue: Heap<(Size, Size)>, size: Size, shape: Size) {
  claim every entry in queue.items() { entry.1 == shape or (old queue).items().has(entry) }
  claim every other: Size {
    is_queued(queue.items(), other) == (other == shape or is_queued((old queue).items(), other))
  }

  queue.push((size, shape), (a, b) => a < b)
}

fn dequeue(edit queue: Heap<(Size, Size)>) -> (Size, Size)? {
  claim every entry in queue.items() { (old queue).items().has(entry) }
  claim if result is some(entry) {
    (old queue).items().has(entry) and queue.size < old queue.size and every other: Size {
      is_queued((old queue).items(), other) == (other == entry.1 or is_queued(queue.items(), other))
    }
  } else {
    old queue.size == 0
  }

  queue.pop((a, b) => a < b)
}

// Sizes can double with each definition, so they stop here. No memory holds a value this large.
const enormous = 1 << 55

// Returns the size of the smallest value with these parts, or none if one of them has no values.
pub fn size_from(parts: [Size], sizes: [Size?]) -> Size? {
  proved require every part in parts { part < sizes.size }
  claim (result is not none) == are_sized(parts, sizes)

  var total: Size = 1
  for part in parts { total = min(total + (try sizes[part]), enormous) }
  total
}

// Returns the index of the next smaller size after each one, or the list's size if there's none.
pub fn next_smaller_of_each(sizes: [Size]) -> List<Size> {
  claim result.size == sizes.size and every at, next in result { at < next }

  var found = List<Size>.filled(sizes.size, sizes.size)
  for at in reverse 0..sizes.size {
    var next: Size = at + 1
    while next < sizes.size and sizes[next] >= sizes[at] {
      decreases sizes.size - next

      next = found[next]
    }

    found[at] = next
  }

  found
}

pub spec fn Recipe.is_within(self, shape_count: Int) -> Bool {
  @shape < shape_count and every part in @parts { part < shape_count }
}

pub spec fn are_sized(parts: [Size], sizes: [Size?]) -> Bool {
  every part in parts { part < sizes.size and sizes[part] is not none }
}

// Whether the shape can be made in a finite number of steps. That's so if it's in every collection
// of shapes to which the recipes add nothing.
pub spec fn can_make(recipes: [Recipe], shape: Int) -> Bool {
  opaque
  every made: List<Bool> {
    if is_closed(recipes, made) { made.get(shape) == true }
  }
}

pub spec fn is_closed(recipes: [Recipe], made: [Bool]) -> Bool {
  every recipe in recipes {
    if every part in recipe.parts { made.get(part) == true } { made.get(recipe.shape) == true }
  }
}

proof fn makes_its_shape(recipes: [Recipe], index: Int) {
  require 0 <= index < recipes.size
    and every part in recipes[index].parts { can_make(recipes, part) }
  claim can_make(recipes, recipes[index].shape)
}

spec fn is_queued(entries: [(Size, Size)], shape: Int) -> Bool {
  any entry in entries { entry.1 == shape }
}

spec fn unsized_count(parts: [Size], sizes: [Size?]) -> Int {
  claim result >= 0 and (result == 0) == are_sized(parts, sizes)

  parts.count(part => part >= sizes.size or sizes[part] is none)
}
