// Chooses which of a strip's numbers to paint on the ball, and where.
import ../rules/ball { Ball }
import ../rules/tracing { Pass }
import ./camera { Point }
import ./scene { Appearance }

// Nearer the rim than this, a crossing is seen too nearly edge on to label.
const least_depth = 0.42

// `depth` is how far the crossing is toward the eye, in radii of the ball from its middle.
pub data Label { number: Int, point: Point, depth: F64 }

fn label_for(ball: Ball, number: Int, appearance: Appearance) -> Label {
  claim result.number == number

  seen =
    appearance.turn.rotate(ball.midpoint(number).mix(ball.location(number), appearance.roundness))
  Label { number, point: camera.project(seen), depth: seen.z }
}

fn Label.faces_eye(self) -> Bool { @depth >= least_depth }

fn Label.overlaps(self, other: Label, radius: F64) -> Bool {
  (@point - other.point).length() < 2.0 * radius
}

// Where labels of this radius are crowded, the chosen one wins, and then those nearest the eye.
pub fn of_strip(
  ball: Ball,
  strip: [Pass],
  chosen: Int,
  appearance: Appearance,
  radius: F64,
) -> List<Label> {
  claim every label in result {
    label.faces_eye()
      and any pass in strip { identical(label, label_for(ball, pass.crossing, appearance)) }
  }

  // A label that's partly covered reads as another number, such as 85 for 185.
  claim every i, label in result {
    every j in 0..i { not result[j].overlaps(label, radius) }
  }

  // One that faces the eye is only left out for want of room, and never if it's the chosen one.
  claim every pass in strip {
    wanted = label_for(ball, pass.crossing, appearance)
    if wanted.faces_eye() {
      any label in result {
        label.number == wanted.number
          or (wanted.number != chosen and label.overlaps(wanted, radius))
      }
    }
  }

  labels =
    strip.map(pass => label_for(ball, pass.crossing, appearance)).sorted_by(label => -label.depth)
  var shown = List<Label>()
  if labels.first_where(label => label.number == chosen and label.faces_eye()) is some(label) {
    shown.push(label)
  }

  for at, label in labels {
    invariant every wanted in labels {
      if wanted.number == chosen and wanted.faces_eye() { shown.first()?.number == chosen }
    }

    invariant every wanted in labels[..at] {
      if wanted.faces_eye() {
        any other in shown {
          other.number == wanted.number or other.overlaps(wanted, radius)
        }
      }
    }

    if label.faces_eye() and not shown.any(other => other.overlaps(label, radius)) {
      shown.push(label)
    }
  }

  shown
}

// Returns the number whose label covers a point of the picture.
pub fn number_at(shown: [Label], point: Point, radius: F64) -> Int? {
  shown.first_where(label => (label.point - point).length() < radius)?.number
}
