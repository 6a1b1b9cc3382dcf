// Writes all that the sheets depend on as an address for the page, and reads it back.
import ./design { Design, WantedWidth }
import ./marks { Diameter }
import ./operations { Operation }
import ./paper { Ink, Paper }
import ./pieces { Shape }
import ./recipe { Recipe }
import ./schemes { Coloring, Scheme }
import ./seeds { Seed }

// `paper` is none if the link has none that can be read, since the default is each browser's own.
pub data Link { design: Design, paper: Paper?, ink: Ink, shape: Shape }

// An example is "?ball=cube.120.10000.festival.strip&paper=a4&ink=color&strips=curved".
pub fn write(chosen: Design, paper: Paper, ink: Ink, shape: Shape) -> Href {
  usual: Href = "?ball={write_design(chosen)}&paper={paper.name}&ink={ink.name}"
  if shape == :straight { usual } else { "{usual}&strips={shape.name}" }
}

// `query` returns the address's parameter of that name.
pub fn parse(query: fn(Str) -> Text?) -> Link {
  Link {
    design: parse_design(query("ball") else ""),
    paper: Paper.from_name(query("paper") else ""),
    ink: Ink.from_name(query("ink") else "") else Ink.color,
    shape: Shape.from_name(query("strips") else "") else Shape.straight,
  }
}

// An example is "cube-trim.120.10000.festival.strip".
pub fn write_design(chosen: Design) -> Text {
  recipe = write_recipe(chosen.recipe)
  "{recipe}.{chosen.diameter}.{chosen.wanted_width}.{chosen.scheme.name}.{chosen.coloring.name}"
}

pub fn write_recipe(recipe: Recipe) -> Text {
  var code: Text = recipe.seed.name
  for step in recipe.steps { code += "-{step.name}" }

  code
}

// A part that's missing or makes no sense keeps its default.
pub fn parse_design(code: Str) -> Design {
  var chosen = Design {}
  for index, part in code.split('.').list() {
    match index {
      0 => if parse_recipe(part) is some(recipe) { chosen.recipe = recipe }
      1 => chosen.diameter = Diameter.of(part.to_int() else continue) else continue
      2 => chosen.wanted_width = WantedWidth.of(part.to_int() else continue) else continue
      3 => chosen.scheme = Scheme.from_name(part) else continue
      4 => chosen.coloring = Coloring.from_name(part) else continue
      else => break
    }
  }

  chosen
}

fn parse_recipe(text: Str) -> Recipe? {
  words = text.split('-').list()
  seed = try Seed.from_name(try words.first())
  Recipe.fitting(seed, words[1..].filter_map(word => Operation.from_name(word)))
}
