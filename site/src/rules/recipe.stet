// A seed and the operations that are stacked on it.
import ./evening { even_out }
import ./operations { Operation }
import ./seeds { Seed }
import ./solid { Solid }

// Past this, a ball is too much to weave by hand, and slow to draw.
pub const max_crossings = 500

// Each edge of the solid becomes a crossing.
pub data Recipe { seed: Seed, steps: List<Operation> = [] } where fits(seed, steps)

pub fn fits(seed: Seed, steps: [Operation]) -> Bool {
  var edge_count = seed.edge_count
  for step in steps {
    edge_count *= step.growth
    if edge_count > max_crossings { return false }
  }

  true
}

// Keeps as many of the steps as fit, from the first on.
pub fn Recipe.fitting(seed: Seed, steps: [Operation]) -> Recipe {
  claim result.seed == seed
  claim if fits(seed, steps) { result.steps == steps }
  claim if not fits(seed, steps) {
    count = result.steps.size
    count < steps.size and result.steps == steps[..count] and not result.has_room_for(steps[count])
  }

  if fits(seed, steps) { return Recipe { seed, steps } }
  var kept = Recipe { seed }
  for at, step in steps {
    invariant kept.steps == steps[..at]

    if not kept.has_room_for(step) { break }
    kept = Recipe { seed, steps: kept.steps + [step] }
  }

  kept
}

pub fn Recipe.has_room_for(self, step: Operation) -> Bool { fits(@seed, @steps + [step]) }

pub fn Recipe.solid(self) -> Solid {
  var solid = @seed.solid()
  for step in @steps { solid = even_out(step.apply(solid)) }

  solid
}

pub fn Recipe.title(self) -> Text {
  var title: Text = @seed.label
  for step in @steps { title += ", {step.name}" }

  title
}
