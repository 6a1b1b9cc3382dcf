import ../support/balls { SizedBall }
import ./advice
import ./link

test "each idea is written correctly, and weaves smoothly at its own width" (idea: Idea) {
  (chosen, sized) = (idea.design(), SizedBall(idea.code))
  expect link.write_design(chosen) == idea.code and advice.ease(sized.ball) == :smooth
  expect sized.strip_width == chosen.wanted_width
}
