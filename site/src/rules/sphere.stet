// Geometry on the sphere of radius 1, where a distance is an angle in radians.
import vectors

pub type Vector = vectors.Vec3<F64>

// Scales a vector to a length of 1, which moves a point straight out onto the sphere.
pub fn unit(vector: Vector) -> Vector {
  vector.normalize() else panic("the middle of the sphere has no direction")
}

pub fn middle(points: [Vector]) -> Vector {
  var total = vectors.vec3(0.0, 0.0, 0.0)
  for point in points { total += point }

  unit(total)
}

pub fn distance(a: Vector, b: Vector) -> F64 { a.cross(b).length().atan2(a.dot(b)) }

// Returns the direction in which to leave `from` for `to`, along the surface.
pub fn heading(from: Vector, to: Vector) -> Vector { unit(to - from * from.dot(to)) }

// Returns the angle from one heading to another, from -pi to pi. It's positive if that's
// counterclockwise for someone who looks down on `at` from outside.
pub fn turn(at: Vector, from: Vector, to: Vector) -> F64 {
  at.dot(from.cross(to)).atan2(from.dot(to))
}
