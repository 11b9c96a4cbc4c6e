// Finds which shapes have any values, and how large the smallest one is.

// One way to make a value of `shape`, from a value of each of `parts`.
pub data Recipe { shape: Size, parts: List<Size> }

// Returns the number of pieces in each shape's smallest value, or none if it has no finite value.
//
// This is Dijkstra's algorithm as Knuth extended it to grammars. A recipe is queued once all its
// parts are settled, and the smallest one in the queue settles its shape.
pub fn smallest_sizes(shape_count: Size, recipes: [Recipe]) -> List<Size?> {
  var sizes = List<Size?>.filled(shape_count, none)
  var unsettled_parts = recipes.map(recipe => recipe.parts.size)
  var used_by = List.filled(shape_count, List<Size>())
  var queue = Heap<(Size, Size)>()
  for index, recipe in recipes {
    for part in recipe.parts { used_by[part].push(index) }
    if recipe.parts.is_empty() { queue.push((1, recipe.shape), (a, b) => a < b) }
  }

  while queue.pop((a, b) => a < b) is some((size, shape)) {
    if sizes[shape] is not none { continue }
    sizes[shape] = size
    for index in used_by[shape] {
      unsettled_parts[index] -= 1
      if unsettled_parts[index] > 0 { continue }
      total = size_from(recipes[index].parts, sizes) else panic("all its parts are settled")
      queue.push((total, recipes[index].shape), (a, b) => a < b)
    }
  }

  sizes
}

// Sizes can double with each definition, so they stop here. No memory holds a value this large.
const enormous = 1 << 55

// Returns the size of the smallest value with these parts, or none if one of them has no values.
pub fn size_from(parts: [Size], sizes: [Size?]) -> Size? {
  var total: Size = 1
  for part in parts { total = min(total + (try sizes[part]), enormous) }
  total
}
