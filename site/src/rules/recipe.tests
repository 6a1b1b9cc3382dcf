import ../support/balls { every_recipe }
import ./operations { Operation }
import ./seeds { Seed }
import ./solid { sides }

expect Seed.all.sum(seed => Int(every_recipe(seed).size)) == 1295

// Returns how many faces have each number of sides.
fn census(seed: Seed, steps: [Operation]) -> List<(Int, Int)> {
  var counts = Map<Int, Int>()
  for face in (Recipe { seed, steps }).solid().faces { counts.get_or_insert(face.size, 0) += 1 }

  counts.keys().sorted().map(size => (size, counts[size]))
}

expect census(:icosahedron, [:trim]) == [(5, 12), (6, 20)]
expect census(:cube, [:carve]) == [(3, 8), (4, 6)]
expect census(:cube, [:split]) == [(3, 24), (4, 6)]
expect census(:dodecahedron, [:fan]) == [(3, 60)]
expect census(:tetrahedron, [:quarter]) == [(4, 12)]
expect census(:tetrahedron, [:swirl]) == [(5, 12)]
expect census(:cube, [:carve, :trim]) == [(4, 12), (6, 8), (8, 6)]

expect Recipe.fitting(:icosahedron, [:swirl, :trim, :carve]).steps == [:swirl, :trim]
expect Recipe { seed: :icosahedron, steps: [:split] }.has_room_for(:split)
expect not Recipe { seed: :icosahedron, steps: [:split] }.has_room_for(:swirl)

test "an operation multiplies the edges as its table says" (seed: Seed, step: Operation) {
  expect step.apply(seed.solid()).edges().ends.size == seed.edge_count * step.growth
}

test "every recipe gives a closed surface whose faces look outward" {
  set_time_limit(120s)
  for recipe in every_recipe(each(Seed.all)) {
    solid = recipe.solid()
    halves = solid.faces.flat_map(face => sides(face))
    distinct = Set.of(halves)
    expect distinct.size == halves.size and halves.all(((a, b)) => distinct.has((b, a)))
    expect solid.corners.size - halves.size / 2 + solid.faces.size == 2
    for face in solid.faces {
      center = solid.center(face)
      for (a, b) in sides(face) {
        expect solid.corners[a].cross(solid.corners[b]).dot(center) > 0.0
      }
    }
  }
}

test "a swirled tetrahedron evens out into a regular dodecahedron" {
  solid = Recipe { seed: :tetrahedron, steps: [:swirl] }.solid()
  for (a, b) in solid.edges().ends {
    expect (solid.corners[a] - solid.corners[b]).length().is_near(0.7136, 0.001)
  }
}
