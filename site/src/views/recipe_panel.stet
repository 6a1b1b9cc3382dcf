// The controls for the seed and the stack of operations.
import browser
import icons { Icon }
import extra/sortable { Sortable }
import ../picture/camera
import ../picture/faces
import ../picture/paint
import ../picture/sight { Sight }
import ../picture/surface { Surface }
import ../rules/operations { Operation }
import ../rules/recipe { Recipe, max_crossings }
import ../rules/seeds { Seed }
import ../state/studio

pub view Seeds() {
  <section>
    <h2>"Start from a solid"</h2>
    <div class="tiles">
      for seed in Seed.all {
        <button
          class="plain tile"
          aria-pressed={seed == studio.recipe.seed}
          on.click={studio.choose_seed(seed)}
        >
          <SolidIcon shown={Recipe { seed }}/>
          {seed.label}
        </button>
      }
    </div>
  </section>
}

pub view Steps() {
  <section>
    <h2>"Trim its corners, or divide its faces"</h2>
    <div class="tiles six">
      for step in Operation.all {
        <button
          class="plain tile"
          data-tip={step.effect}
          disabled={not studio.recipe.has_room_for(step)}
          on.click={studio.add_step(step)}
        >
          <SolidIcon shown={Recipe { seed: :cube, steps: [step] }}/>
          {step.label}
        </button>
      }
    </div>
    <Stack/>
    if Operation.all.any(step => not studio.recipe.has_room_for(step)) {
      <p class="hint">"The dimmed steps would make more than {max_crossings} crossings."</p>
    }
  </section>
}

data Row { id: Text, index: Size, step: Operation }

// A row's id doesn't depend on where the other operations are, so the focus follows it when it
// moves.
fn rows_of(steps: [Operation]) -> List<Row> {
  List.filled_by(steps.size, index => {
    step = steps[index]
    Row { id: "{step.name} {steps[..index].count(other => other == step)}", index, step }
  })
}

view Stack() {
  live rows = rows_of(studio.recipe.steps)

  fn reorder(move: sortable.Move<Text>) {
    var moved = copy @rows
    move.apply(edit moved, row => row.id)
    studio.set_steps(moved.map(row => row.step))
  }

  <div class="steps" tabindex="-1">
    if @rows.is_empty() {
      <p class="hint">"No steps yet. Each one that you add works on the last."</p>
    } else {
      <Sortable
        items={@rows}
        id={row => row.id}
        name={row => row.step.label}
        label="Steps"
        flow={:across}
        on.move={reorder(value)}
      >
        view row(item) {
          (index, step) = (item.index, item.step)
          <span class="step">"{index + 1}. {step.label}"</span>
          <button
            class="ghost icon small"
            aria-label="Remove step {index + 1}"
            on.click={studio.remove_step(index)}
          >
            <Icon name={icons.x}/>
          </button>
        }
      </Sortable>
    }
  </div>
}

view SolidIcon(shown: Recipe) {
  fn draw(canvas: HTMLCanvasElement) {
    pen = paint.start(canvas, 120, 0.47) else return
    solid = shown.solid()
    faces.draw(pen, solid, Sight(Frozen.of(Surface(solid)), camera.first_turn()), 0.045)
  }

  <canvas aria-hidden="true" on.mount={draw(element)}></canvas>
}
