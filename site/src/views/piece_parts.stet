// What straight and curved pieces are drawn with alike: their color and their type.
import colors { Color }
import ../rules/imprint { Imprint }
import ../rules/marks { Mark }
import ../rules/pieces { Piece }
import ../rules/weave { strip_name }
import ../state/printing
import ../state/studio

const white = colors.rgb(255, 255, 255)

// Below this lightness, in Oklab, a piece's type and dots are white. On a gray, black has a
// contrast of 3 to 1 from 0.47 up, and white has as far as 0.66. This is toward the top of that
// range, which suits the numbers that are printed on shading.
const deep_lightness = 0.62

pub fn tint_of(piece: Piece) -> Color {
  if printing.ink == :color { studio.tints[piece.strip] } else { white }
}

pub fn is_deep(tint: Color) -> Bool { tint.to_oklab().0 < deep_lightness }

pub fn name_size(height: F64) -> F64 { min(3.2, 0.7 * height) }

pub view Lettering(mark: Mark, height: F64) {
  Imprint { number_size, words_size, .. } = Imprint(mark.slant, height)

  if words_size is some(size) {
    <text class="crossing" dy="0.05em" font-size={number_size}>"{mark.pass.crossing}"</text>
    <text class="level" dy="1.15em" font-size={size}>
      "{mark.pass.level.name} {strip_name(mark.crossed)}"
    </text>
  } else {
    <text class="crossing" dy="0.35em" font-size={number_size}>"{mark.pass.crossing}"</text>
  }
}
