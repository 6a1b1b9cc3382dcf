import ../support/balls { every_recipe }
import ./operations { Operation }
import ./seeds { Seed }
import ./solid

expect Seed.all.sum(seed => Int(every_recipe(seed).size)) == 1295

// Returns how many faces have each number of sides.
fn census(seed: Seed, steps: [Operation]) -> List<(Int, Int)> {
  var counts = Map<Int, Int>()
  for face in (Recipe { seed, steps }).solid().faces { counts.get_or_insert(face.size, 0) += 1 }

  counts.keys().sorted().map(sides => (sides, counts[sides]))
}

expect census(:icosahedron, [:trim]) == [(5, 12), (6, 20)]
expect census(:cube, [:carve]) == [(3, 8), (4, 6)]
expect census(:cube, [:split]) == [(3, 24), (4, 6)]
expect census(:dodecahedron, [:fan]) == [(3, 60)]
expect census(:tetrahedron, [:quarter]) == [(4, 12)]
expect census(:tetrahedron, [:swirl]) == [(5, 12)]
expect census(:cube, [:carve, :trim]) == [(4, 12), (6, 8), (8, 6)]

expect Recipe.fitting(:icosahedron, [:swirl, :trim, :carve]).steps == [:swirl, :trim]
expect Recipe { seed: :icosahedron, steps: [:split] }.has_room_for(:split)
expect not Recipe { seed: :icosahedron, steps: [:split] }.has_room_for(:swirl)

test "an operation multiplies the edges as its table says" (seed: Seed, step: Operation) {
  expect step.apply(seed.solid()).edges().ends.size == seed.edge_count * step.growth
}

test "every recipe gives a closed surface whose faces look outward" {
  set_time_limit(120s)
  for recipe in every_recipe(each(Seed.all)) {
    shape = recipe.solid()
    sides = shape.faces.flat_map(face => solid.sides(face))
    distinct = Set.of(sides)
    expect distinct.size == sides.size and sides.all(((a, b)) => distinct.has((b, a)))
    expect shape.corners.size - sides.size / 2 + shape.faces.size == 2
    for face in shape.faces {
      center = shape.center(face)
      for (a, b) in solid.sides(face) {
        expect shape.corners[a].cross(shape.corners[b]).dot(center) > 0.0
      }
    }
  }
}

test "a swirled tetrahedron evens out into a regular dodecahedron" {
  shape = Recipe { seed: :tetrahedron, steps: [:swirl] }.solid()
  for (a, b) in shape.edges().ends {
    expect (shape.corners[a] - shape.corners[b]).length().is_near(0.7136, 0.001)
  }
}
