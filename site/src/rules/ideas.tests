import ./advice
import ./ball { Ball }
import ./design
import ./link

test "each idea is written correctly, and weaves smoothly at its own width" (idea: Idea) {
  chosen = idea.design()
  ball = Ball(chosen.recipe.solid())
  expect link.write(chosen) == idea.code and advice.ease(ball) == :smooth
  expect design.strip_width(ball, chosen.diameter, chosen.wanted_width) == chosen.wanted_width
}
