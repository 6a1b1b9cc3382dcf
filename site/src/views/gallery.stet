// Small pictures of finished designs, each of which opens its design.
import browser
import ../picture/bands
import ../picture/camera
import ../picture/paint
import ../picture/scene { Appearance, Scene }
import ../rules/ball { Ball }
import ../rules/design { Design }
import ../rules/ideas { Idea }
import ../rules/marks
import ../state/studio

fn draw(canvas: HTMLCanvasElement, shown: Design) {
  pen = paint.start(canvas, 160, 0.47) else return
  woven = Ball(shown.recipe.solid())
  seen = Scene(
    bands.of_ball(woven, marks.on_sphere(shown.wanted_width, shown.diameter)),
    Appearance { turn: camera.first_turn() },
  )

  tints = shown.coloring.choose(woven).map(choice => shown.scheme.colors()[choice])
  paint.far_side(pen, seen, tints)
  paint.near_side(pen, seen, tints)
}

pub view Gallery() {
  <section class="gallery">
    <h2>"Ideas"</h2>
    <div class="tiles six">
      for idea in Idea.all {
        <button
          class="plain tile"
          aria-pressed={idea.design() == studio.chosen}
          on.click={studio.change(idea.design())}
        >
          <canvas aria-hidden="true" on.mount={draw(element, idea.design())}></canvas>
          {idea.label}
        </button>
      }
    </div>
  </section>
}
