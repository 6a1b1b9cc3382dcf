import ./design { Design }
import ./recipe { Recipe }

test "a design comes back from its link" (chosen: Design) {
  expect parse_design(write_design(chosen)) == chosen
}

expect parse_design("") == Design {} and parse_design("sphere.9.-1.plaid") == Design {}

expect parse_design("cube-melt-fan.999.5000")
  == Design { recipe: Recipe { seed: :cube, steps: [:fan] }, wanted_width: 5000 }

expect parse_design("cube" + "-trim".repeat(50_000)).recipe.steps == [:trim, :trim, :trim]

test "a link can ask for a ball of 50 to 300 mm and strips of 3 to 40 mm, and no others" {
  sizes = ["49.2999", "50.3000", "300.40000", "301.40001"].map(code => parse_design("cube.{code}"))
  expect sizes.map(chosen => Int(chosen.diameter)) == [120, 50, 300, 120]
  expect sizes.map(chosen => Int(chosen.wanted_width)) == [10_000, 3000, 40_000, 10_000]
}

expect write(Design {}, :a5, :outline, :straight)
  == "?ball=icosahedron-trim.120.10000.festival.strip&paper=a5&ink=outline"

expect write(Design {}, :a4, :color, :curved)
  == "?ball=icosahedron-trim.120.10000.festival.strip&paper=a4&ink=color&strips=curved"

expect parse(_ => none) == Link { design: Design {}, paper: none, ink: :color, shape: :straight }
