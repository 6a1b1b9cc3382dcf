import ./design { Design }
import ./recipe { Recipe }

test "a design comes back from its link" (chosen: Design) { expect parse(write(chosen)) == chosen }

expect parse("") == Design {} and parse("sphere.9.-1.plaid") == Design {}

expect parse("cube-melt-fan.999.5000")
  == Design { recipe: Recipe { seed: :cube, steps: [:fan] }, wanted_width: 5000 }

expect parse("cube" + "-trim".repeat(50_000)).recipe.steps == [:trim, :trim, :trim]
