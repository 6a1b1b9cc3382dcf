// Measures the openings that the strips' center lines leave between them.
import ./curve { Curve }
import ./sphere { Vector }

// The circle that touches one side of an opening and the sides before and after it. Strips as wide
// as its `diameter` would all meet at its center, and shut that part of the opening. `touch` is how
// far along the side it touches, which is the last point that the crossing strips leave uncovered.
pub data Clearance { diameter: F64, touch: F64 }

// The three sides go counterclockwise round the opening.
pub fn clearance(before: Curve, side: Curve, after: Curve) -> Clearance {
  (behind, ahead) = (before.points(20), after.points(20))
  var low = 0.0, high = 1.0, radius = 0.0
  for _ in 0..12 {
    touch = (low + high) / 2.0
    (point, inward) = (side.at(touch), side.left(touch))
    (back, front) = (largest_circle(point, inward, behind), largest_circle(point, inward, ahead))
    radius = max(radius, min(back, front))
    if back < front { low = touch } else { high = touch }
  }

  Clearance { diameter: 2.0 * radius, touch: (low + high) / 2.0 }
}

// Grows a circle from `point` toward `inward`, and returns its radius when it meets an obstacle.
fn largest_circle(point: Vector, inward: Vector, obstacles: [Vector]) -> F64 {
  var tangent = F64.infinity()
  for obstacle in obstacles {
    across = inward.dot(obstacle)
    if across > 0.0 { tangent = min(tangent, (1.0 - point.dot(obstacle)) / across) }
  }

  tangent.atan()
}
