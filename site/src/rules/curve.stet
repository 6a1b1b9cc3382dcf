// The stretch of a strip's center line from one crossing to the next.
import ./sphere { Vector }

// A cubic Bézier curve, pushed out onto the sphere.
pub type Curve { start: Vector, near: Vector, far: Vector, end: Vector }

// `leaving` and `arriving` are the curve's headings at its two ends.
pub fn Curve.new(start: Vector, leaving: Vector, end: Vector, arriving: Vector) -> Curve {
  // This is the handle that makes a Bézier curve follow a circle.
  handle = (sphere.distance(start, end) / 4.0).tan() * 4.0 / 3.0
  Curve { start, near: start + leaving * handle, far: end - arriving * handle, end }
}

pub fn Curve.reversed(self) -> Curve { Curve { start: @end, near: @far, far: @near, end: @start } }

// `t` runs from 0 at the start to 1 at the end.
pub fn Curve.at(self, t: F64) -> Vector {
  s = 1.0 - t
  sphere.unit(
    @start * (s * s * s) + @near * (3.0 * s * s * t) + @far * (3.0 * s * t * t) + @end * (t * t * t)
  )
}

// Returns the direction to the left of someone who walks along the curve on the outside.
pub fn Curve.left(self, t: F64) -> Vector { sphere.unit(@at(t - 0.001).cross(@at(t + 0.001))) }

// Returns `steps + 1` points, from end to end.
pub fn Curve.points(self, steps: Size) -> List<Vector> {
  List.filled_by(steps + 1, i => @at(F64(i) / F64(steps)))
}

pub fn Curve.length(self) -> F64 {
  points = @points(16)
  var total = 0.0
  for i in 1..points.size { total += sphere.distance(points[i - 1], points[i]) }

  total
}
