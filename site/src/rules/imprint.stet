// The size of the outline and the type that are printed for a mark, in millimeters.

// On a narrower strip there's only room for the number.
const least_width_for_words = 6.5

// The outline extends `reach` each way along the strip's center line. At the strip's upper edge
// it's shifted forward by `lean`, and at the lower edge as far back.
pub data Imprint { reach: F64, lean: F64, number_size: F64, words_size: F64? }

pub fn Imprint.new(slant: Int, strip_width: F64) -> Imprint {
  (angle, half) = (F64(slant).to_radians(), strip_width / 2.0)
  (reach, lean) = (half / angle.sin(), half / angle.tan())
  if strip_width < least_width_for_words {
    return Imprint { reach, lean, number_size: min(3.0, 0.6 * strip_width), words_size: none }
  }

  Imprint {
    reach,
    lean,
    number_size: min(4.0, 0.42 * strip_width),
    words_size: min(2.6, 0.26 * strip_width),
  }
}

// How far the outline's farthest corners are from its middle, along the strip.
pub fn Imprint.corner_reach(self) -> F64 { @reach + @lean.abs() }
