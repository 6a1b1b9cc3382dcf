// Writes a design into the page's address, and reads it back.
import ./design { Design, WantedWidth }
import ./marks { Diameter }
import ./operations { Operation }
import ./recipe { Recipe }
import ./schemes { Coloring, Scheme }
import ./seeds { Seed }

// An example is "cube-trim.120.10000.festival.strip".
pub fn write(chosen: Design) -> Text {
  recipe = write_recipe(chosen.recipe)
  "{recipe}.{chosen.diameter}.{chosen.wanted_width}.{chosen.scheme.name}.{chosen.coloring.name}"
}

pub fn write_recipe(recipe: Recipe) -> Text {
  var code: Text = recipe.seed.name
  for step in recipe.steps { code += "-{step.name}" }

  code
}

// A part that's missing or makes no sense keeps its default.
pub fn parse(code: Str) -> Design {
  var chosen = Design {}
  for index, part in code.split('.').list() {
    match index {
      0 => if parse_recipe(part) is some(recipe) { chosen.recipe = recipe }
      1 => chosen.diameter = Diameter.of(part.to_int() else continue) else continue
      2 => chosen.wanted_width = WantedWidth.of(part.to_int() else continue) else continue
      3 => chosen.scheme = Scheme.from_name(part) else continue
      4 => chosen.coloring = Coloring.from_name(part) else continue
      else => break
    }
  }

  chosen
}

fn parse_recipe(text: Str) -> Recipe? {
  words = text.split('-').list()
  seed = try Seed.from_name(try words.first())
  Recipe.fitting(seed, words[1..].filter_map(word => Operation.from_name(word)))
}
