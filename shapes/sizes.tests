type ShapeId = Int where 0 <= it <= 5
type Parts = List<ShapeId> where it.size <= 3

// Tries every recipe again and again, until none gives a smaller value.
fn plain_sizes(recipes: [Recipe]) -> List<Size?> {
  var sizes = List<Size?>.filled(6, none)
  loop {
    before = copy sizes
    for recipe in recipes {
      if recipe.parts.any(part => sizes[part] is none) { continue }
      size = 1 + recipe.parts.sum(part => sizes[part] else 0)
      sizes[recipe.shape] = min(size, sizes[recipe.shape] else size)
    }

    if sizes == before { return sizes }
  }
}

test "each size is the smallest that the recipes allow" (written: List<(ShapeId, Parts)>) {
  recipes = written.map(((shape, parts)) => Recipe { shape, parts: parts.map(part => Size(part)) })
  expect smallest_sizes(6, recipes) == plain_sizes(recipes)
}

test "the next smaller size is the one that a plain search finds" (drawn: List<ShapeId>) {
  sizes = drawn.map(size => Size(size))
  for at, next in next_smaller_of_each(sizes) {
    expect next == at + (sizes[at..].find_where(size => size < sizes[at]) else sizes.size - at)
  }
}
