// The balls that tests use: all that the page allows, or the one that a link names.
import ../rules/ball { Ball }
import ../rules/cutout { Cutout }
import ../rules/design
import ../rules/link
import ../rules/marks { Diameter, Mark }
import ../rules/operations { Operation }
import ../rules/paper { Paper, StripWidth }
import ../rules/pattern
import ../rules/pieces { Piece, Shape }
import ../rules/recipe { Recipe }
import ../rules/ribbon { Ribbon }
import ../rules/seeds { Seed }

// Every recipe that the page allows for this seed.
pub fn every_recipe(seed: Seed) -> List<Recipe> {
  var recipes: List<Recipe> = [Recipe { seed }]
  var done = 0
  while done < recipes.size {
    for step in Operation.all {
      steps = recipes[done].steps + [step]
      if recipe.fits(seed, steps) { recipes.push(Recipe { seed, steps }) }
    }

    done += 1
  }

  recipes
}

// All the recipes, in twelve shares that can be tested side by side.
pub fn share_of_recipes(share: Int) -> List<Recipe> {
  recipes = Seed.all.flat_map(seed => every_recipe(seed))
  recipes.chunks(12).filter_map(chunk => chunk.get(share))
}

// `code` is a design as a link has it, such as "cube-trim.120.10000".
pub fn ball_of(code: Str) -> Ball { Ball(link.parse_design(code).recipe.solid()) }

// A ball with its real size, and the width that its strips get once they're capped.
pub data SizedBall { ball: Ball, diameter: Diameter, strip_width: StripWidth }

pub fn SizedBall.new(code: Str) -> SizedBall {
  (chosen, ball) = (link.parse_design(code), ball_of(code))
  strip_width = design.strip_width(ball, chosen.diameter, chosen.wanted_width)
  SizedBall { ball, diameter: chosen.diameter, strip_width }
}

pub fn SizedBall.unrolled(self, strip: Size) -> List<Mark> {
  marks.unroll(@ball, @ball.weave.strips[strip], @diameter)
}

pub fn SizedBall.cut(self, paper: Paper, shape: Shape) -> List<Piece> {
  pattern.cut_ball(@ball, @diameter, paper, shape, @strip_width)
}

// Returns one whole strip, with its marks.
pub fn ribbon_of(code: Str, strip: Size = 0) -> (Ribbon, List<Mark>) {
  sized = SizedBall(code)
  unrolled = sized.unrolled(strip)
  (Ribbon(sized.ball, unrolled, sized.strip_width), unrolled)
}

pub fn cutouts_of(code: Str, paper: Paper) -> List<Cutout> {
  sized = SizedBall(code)
  cutout.draw(sized.ball, sized.cut(paper, :curved), sized.diameter, sized.strip_width)
}
