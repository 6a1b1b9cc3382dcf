import ./ball { Ball }
import ./recipe { Recipe }

test "strips take the colors in turn, or share one if they're the same length" {
  // This has 6 strips of one kind and 12 of another.
  ball = Ball(Recipe { seed: :dodecahedron, steps: [:fan, :trim] }.solid())
  expect Coloring.strip.choose(ball)[4..8] == [4, 5, 0, 1]
  chosen = Coloring.length.choose(ball)
  expect [0, 1].map(color => chosen.count(other => other == color)).sorted() == [6, 12]
}
