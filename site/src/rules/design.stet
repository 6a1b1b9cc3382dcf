// Everything that a person chooses about a ball.
import ./ball { Ball }
import ./marks { Diameter }
import ./paper { StripWidth }
import ./pattern
import ./recipe { Recipe }
import ./schemes { Coloring, Scheme }
import ./width { millimeter }

// Only the cap can make a strip narrower than this.
pub const narrowest = 3 * millimeter
pub const widest = 40 * millimeter

pub type WantedWidth = Int where narrowest <= it <= widest

// The width that was asked for is kept while the cap is below it, so it comes back when there's
// room again.
pub data Design {
  recipe: Recipe = Recipe { seed: :icosahedron, steps: [:trim] },
  diameter: Diameter = 120,
  wanted_width: WantedWidth = 10 * millimeter,
  scheme: Scheme = :festival,
  coloring: Coloring = :strip,
}

pub fn strip_width(ball: Ball, diameter: Diameter, wanted: WantedWidth) -> StripWidth {
  claim result == min(wanted, width.cap(pattern.openings(ball, diameter)))
  claim every opening in pattern.openings(ball, diameter) { 100 * result <= 85 * opening }

  width.capped(wanted, pattern.openings(ball, diameter))
}
