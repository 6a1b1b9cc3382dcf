// The size and width that the sheets are drawn at. Sheets can take a second to draw, so during a
// run of changes these lag behind studio.stet's until there's a pause.
import browser
import ../rules/design { Design }
import ./jobs
import ./studio

// This is longer than the time between a held key's repeats.
const pause = 200ms

var held: Design? = none

// The sheets never stay at another recipe's size and width.
live shown = if @held is some(earlier) and earlier.recipe == studio.recipe {
  earlier
} else {
  studio.chosen
}

pub live diameter = @shown.diameter
pub live strip_width = design.strip_width(studio.woven, @diameter, @shown.wanted_width)

task notice_runs {
  // This comes after the slider's own handler, so the first move of a run is drawn as usual.
  window.on_input(event => if is_from_slider(event) { hold_until_pause() })

  // A held Undo or Redo goes through a slider's sizes as fast as the slider did. A repeat is never
  // the first move, so this comes before the key's own handler.
  window.on_keydown(event => if event.repeat { hold_until_pause() }, capture: true)
}

fn is_from_slider(event: browser.Event) -> Bool {
  event.target?.as<HTMLInputElement>()?.type == "range"
}

action hold_until_pause() {
  restart if running

  @held = @shown
  loop {
    await next_draw()
    await sleep(pause)
    if @held == studio.chosen { break }

    // Changes that pile up while this is being drawn are still part of the run.
    @held = studio.chosen
  }

  @held = none
}

// Neither a print nor a newly opened tab waits. A file's tasks run before the page is drawn.
task catch_up {
  restart on jobs.current, jobs.is_printing

  hold_until_pause.stop()
  @held = none
}
