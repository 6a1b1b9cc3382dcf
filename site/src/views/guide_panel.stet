// Takes a person through the weaving, a strip at a time.
import browser
import icons { Icon }
import ../rules/tracing { Pass }
import ../rules/weave { strip_name }
import ../state/guide
import ../state/printout
import ../state/studio
import ./too_large { TooLarge }

pub fn press_number(number: Int) {
  guide.choose_number(number)
  show_pressed()
}

action show_pressed() {
  restart if running

  await next_draw()
  button = document.element(".marks [aria-pressed='true']")
  top = button.get_bounding_client_rect().top

  // This only scrolls if the button is out of view. Then it's centered, to show what comes next.
  button.scroll_into_view(block: :nearest)
  if button.get_bounding_client_rect().top != top { button.scroll_into_view(block: :center) }
}

pub view CurrentStrip() {
  live count = studio.woven.weave.strips.size

  // Undo can change the ball while the guide is open, and another tab can move its place.
  task keep_facing {
    restart on studio.recipe, guide.crossing

    guide.face_crossing()
  }

  <section on.mount={show_pressed()}>
    <div class="row">
      <h2>
        <span class="dot" style.background-color={studio.tints[guide.strip]}></span>
        "Strip {strip_name(guide.strip)} "
        <small class="muted">"{guide.strip + 1} of {@count}"</small>
      </h2>
      <button
        class="icon end"
        aria-label="Previous strip"
        disabled={guide.strip == 0}
        on.click={guide.choose_strip(guide.strip - 1)}
      >
        <Icon name={icons.arrow_left}/>
      </button>
      <button
        class="primary"
        disabled={guide.strip + 1 == @count}
        on.click={guide.choose_strip(guide.strip + 1)}
      >
        "Next strip"
      </button>
    </div>
    <p class="task">
      if guide.passes.all(pass => studio.woven.crossed(pass).strip > guide.strip) {
        "This strip has nothing to cross yet. Clip it into a loop, with the print outward."
      } else {
        "Thread this strip through the bold crossings, matching the numbers, and clip it into a loop."
      }
      if guide.strip + 1 == @count { " Then glue every loop shut, and your ball is done." }
    </p>
    if not printout.can_cut {
      <TooLarge/>
      <div class="marks">
        for i, pass in guide.passes key i {
          <Crossing pass={pass} crossed={studio.woven.crossed(pass).strip}/>
        }
      </div>
    }
    for piece in printout.pieces if piece.strip == guide.strip key piece.name() {
      <div class="run">
        <strong>{piece.name()}</strong>
        <div class="marks">
          for i, mark in piece.marks key i { <Crossing pass={mark.pass} crossed={mark.crossed}/> }
        </div>
      </div>
    }
    <p class="hint">
      "Press a crossing to find it on the ball, or a number on the ball to press its crossing here. "
      "Dashed ones wait for a later strip."
    </p>
    <div class="row">
      <label>
        <input
          type="checkbox"
          role="switch"
          checked={guide.shows_later_strips}
          on.change={guide.show_later_strips(checked)}
        />
        "Show the later strips too"
      </label>
      <button class="end" on.click={guide.choose_strip(0)}>"Start over"</button>
    </div>
  </section>
}

view Crossing(pass: Pass, crossed: Size) {
  <button
    class="plain tile"
    class.later={crossed > guide.strip}
    aria-pressed={guide.current.is_at(pass)}
    on.click={guide.choose_pass(pass)}
  >
    "{pass.crossing} {pass.level.name} {strip_name(crossed)}"
  </button>
}

pub view Tips() {
  <section>
    <h2>"Before you start"</h2>
    <ul class="hint">
      <li>"Cut out each piece along its solid outline, and keep its white tab on."</li>
      <li>
        "Join each letter's pieces in order: the end of A1 covers tab A2, up to the dashes. The first tab closes the loop."
      </li>
      <li>"Hold crossings with paper clips until the ball holds itself."</li>
      <li>
        "To hide the numbers, weave with the print toward you and let the ball close around that side. You'll get the mirror image."
      </li>
    </ul>
  </section>
}
