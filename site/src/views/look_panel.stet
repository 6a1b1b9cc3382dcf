// The controls for the ball's size and colors.
import ../rules/advice
import ../rules/design { Design, WantedWidth, narrowest, widest }
import ../rules/marks { Diameter, largest, smallest }
import ../rules/schemes { Coloring, Scheme }
import ../rules/width
import ../state/printing
import ../state/studio

fn set_diameter(value: Int) {
  if Diameter.of(value) is some(diameter) { studio.slide(Design { ..studio.chosen, diameter }) }
}

fn set_width(value: Int) {
  wanted_width = WantedWidth.of(value) else return
  studio.slide(Design { ..studio.chosen, wanted_width })
}

pub view Sizes() {
  <section>
    <h2>"Size"</h2>
    <div class="sliders">
      <label for="diameter">"Ball size"</label>
      <input
        id="diameter"
        type="range"
        min={smallest}
        max={largest}
        value={Int(studio.chosen.diameter)}
        on.input={set_diameter(value)}
        on.change={studio.end_slide()}
      />
      <output for="diameter">"{studio.chosen.diameter} mm"</output>
      <label for="width">"Strip width"</label>
      <input
        id="width"
        type="range"
        min={narrowest}
        max={min(widest, studio.width_cap)}
        step={width.tenth}
        disabled={studio.width_cap <= narrowest}
        aria-valuetext={width.written(studio.strip_width)}
        value={Int(studio.strip_width)}
        on.input={set_width(value)}
        on.change={studio.end_slide()}
      />
      <output for="width">{width.written(studio.strip_width)}</output>
    </div>
    <p class="hint">
      "The tightest opening allows strips up to {width.written(studio.width_cap)}."
    </p>
    if studio.width_cap < narrowest { <TooNarrow/> }
  </section>
}

view TooNarrow() {
  <p class="alert warning">
    <span>
      "That's too narrow to cut and read. "
      if advice.workable_diameter(studio.woven) is some(diameter) {
        <button class="link" on.click={studio.change(Design { ..studio.chosen, diameter })}>
          "Enlarge the ball to {diameter} mm"
        </button>
      } else {
        "No size is large enough, so take off a step."
      }
    </span>
  </p>
}

pub view Ease() {
  live ease = advice.ease(studio.woven)

  if printing.shape == :curved {
    <p class="hint ease">
      <strong>"Cut to the curve. "</strong>"The pieces needn't bend sideways."
    </p>
  } else {
    <p class="hint ease ease-{@ease.name}">
      <strong>"{@ease.label}. "</strong>{@ease.reason}
      if @ease != :smooth {
        " "
        <button class="link" on.click={printing.choose_shape(:curved)}>"Use curved strips"</button>
      }
    </p>
  }
}

pub view Colors() {
  <section>
    <div class="row">
      <h2>"Colors"</h2>
      <div class="segmented end" role="group" aria-label="Coloring">
        for coloring in Coloring.all {
          <button
            aria-pressed={coloring == studio.chosen.coloring}
            on.click={studio.change(Design { ..studio.chosen, coloring })}
          >
            {coloring.label}
          </button>
        }
      </div>
    </div>
    <div class="tiles five">
      for scheme in Scheme.all {
        <button
          class="plain tile"
          aria-pressed={scheme == studio.chosen.scheme}
          on.click={studio.change(Design { ..studio.chosen, scheme })}
        >
          <span class="stripes">
            for i, color in scheme.colors() key i { <span style.background-color={color}></span> }
          </span>
          {scheme.label}
        </button>
      }
    </div>
  </section>
}
