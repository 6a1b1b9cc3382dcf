// The paper, ink and shape of strips that are chosen, and the sheets that the design makes with
// them.
import storage
import ../rules/cutout
import ../rules/design { Design }
import ../rules/layout { Sheet }
import ../rules/link
import ../rules/paper { Ink, Paper }
import ../rules/pattern
import ../rules/pieces { Piece, Shape }
import ./address
import ./studio

// This is longer than the time between a held key's repeats.
const pause = 200ms

// This is the paper that was last pressed, and is only for a link that names none.
live saved_paper = storage.slot("paper", "a4")

pub var paper = address.read().paper else Paper.from_name(@saved_paper.value) else Paper.a4

pub var ink = address.read().ink
pub var shape = address.read().shape

// Sheets can take a second to draw, so during a run of changes they stay at an earlier design's
// size and width. They never stay at another recipe's.
var held: Design? = none

live shown = if @held is some(earlier) and earlier.recipe == studio.recipe {
  earlier
} else {
  studio.chosen
}

pub live diameter = @shown.diameter
pub live strip_width = design.strip_width(studio.woven, @diameter, @shown.wanted_width)

live stocks = studio.color_choices.map(choice => if @ink == :color { 0 } else { choice })

pub live can_cut = pattern.can_cut(studio.woven, @diameter, @paper)

// Curved pieces take a while to work out, so nothing on Design reads these.
pub live pieces: List<Piece> = if @can_cut {
  pattern.cut_ball(studio.woven, @diameter, @paper, @shape, @strip_width)
} else {
  []
}

live cutouts = cutout.draw(studio.woven, @pieces, @diameter, @strip_width)

pub live sheets: List<Sheet> = match @shape {
  :straight => layout.deal(@pieces, @paper, @strip_width, @stocks).map(rows => Sheet.straight(rows))
  :curved => layout.arrange(@cutouts, @paper, @stocks).map(spots => Sheet.curved(spots))
}

pub live sheet_count = @sheets.size

// Call this after a change that more may follow at once. The first of a run is drawn as usual, and
// the rest wait for a pause.
pub action pace() {
  restart if running

  @held = @shown
  loop {
    await next_draw()
    await sleep(pause)
    if @held == studio.chosen { break }

    // Changes that pile up while this is being drawn are still part of the run.
    @held = studio.chosen
  }

  @held = none
}

pub fn catch_up() {
  pace.stop()
  @held = none
}

pub fn choose_paper(size: Paper) {
  @paper = size
  @saved_paper.set(size.name)
}

pub fn choose_ink(chosen: Ink) { @ink = chosen }

pub fn choose_shape(chosen: Shape) { @shape = chosen }
