// The design that's being worked on, and everything that follows from it.
import colors { Color }
import extra/undo
import widgets/toasts
import ../rules/ball { Ball }
import ../rules/design { Design }
import ../rules/operations { Operation }
import ../rules/pattern
import ../rules/recipe { Recipe, max_crossings }
import ../rules/seeds { Seed }
import ../rules/width
import ./address

pub var chosen = address.read().design

var history = undo.History<Design>.new()

// While a slider is held, this is the design from before it moved. Its changes make one step to
// undo, or none if it ends where it began.
var before_slide: Design? = none

pub live can_undo = @history.can_undo() or (@before_slide is some(before) and before != @chosen)
pub live can_redo = @history.can_redo()

// The recipe has a live value of its own, so that other changes don't weave the ball again.
pub live recipe = @chosen.recipe
pub live woven = Ball(@recipe.solid())

pub live width_cap = width.cap(pattern.openings(@woven, @chosen.diameter))
pub live strip_width = design.strip_width(@woven, @chosen.diameter, @chosen.wanted_width)

pub live color_choices = @chosen.coloring.choose(@woven)
pub live tints: List<Color> = @color_choices.map(choice => @chosen.scheme.colors()[choice])

pub fn change(next: Design) {
  end_slide()
  slide(next)
  end_slide()
}

pub fn slide(next: Design) {
  if @before_slide is none { @before_slide = @chosen }
  @chosen = next
}

pub fn end_slide() {
  if @before_slide.take() is some(before) and before != @chosen { @history.record(before) }
}

pub fn undo_change() {
  end_slide()
  @history.undo(edit @chosen)
}

pub fn redo_change() {
  end_slide()
  @history.redo(edit @chosen)
}

pub fn choose_seed(seed: Seed) {
  next = Recipe.fitting(seed, @recipe.steps)
  dropped = @recipe.steps.size - next.steps.size
  if dropped > 0 {
    toasts.show(
      "Took off {dropped.with_noun("step", "steps")} to stay within {max_crossings} crossings."
    )
  }

  change(Design { ..@chosen, recipe: next })
}

pub fn set_steps(steps: [Operation]) {
  change(Design { ..@chosen, recipe: Recipe.fitting(@recipe.seed, steps) })
}

pub fn add_step(step: Operation) { set_steps(@recipe.steps + [step]) }

pub fn remove_step(index: Size) {
  if index < @recipe.steps.size {
    set_steps(@recipe.steps[..index] + @recipe.steps[index + 1..])
  }
}
