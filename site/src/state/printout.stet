// The pieces and sheets that the design makes, at the lagging size and width.
import ../rules/cutout
import ../rules/layout { Sheet }
import ../rules/pattern
import ../rules/pieces { Piece }
import ./lagging
import ./printing
import ./studio

pub live can_cut = pattern.can_cut(studio.woven, lagging.diameter, printing.paper)

// A straight strip's cuts don't depend on its width, so that slider needn't make them again.
live width_for_cuts = if printing.shape == :curved { lagging.strip_width } else { 0 }

// Curved pieces take a while to work out, so nothing on Design reads these.
pub live pieces: List<Piece> = if @can_cut {
  pattern.cut_ball(studio.woven, lagging.diameter, printing.paper, printing.shape, @width_for_cuts)
} else {
  []
}

// These have a live value of their own, so that a change of ink doesn't draw them again.
live cutouts = cutout.draw(studio.woven, @pieces, lagging.diameter, lagging.strip_width)

live stocks = studio.color_choices.map(choice => if printing.ink == :color { 0 } else { choice })

pub live sheets: List<Sheet> = match printing.shape {
  :straight => layout.deal(@pieces, printing.paper, lagging.strip_width, @stocks)
    .map(rows => Sheet.straight(rows))
  :curved => layout.arrange(@cutouts, printing.paper, @stocks).map(spots => Sheet.curved(spots))
}

pub live sheet_count = @sheets.size
