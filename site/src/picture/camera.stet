// How the ball is turned, seen and lit.
import vectors { vec2, vec3 }
import extra/space
import ../rules/sphere { Vector }

// A point in the picture, in radii of the ball from its middle. As on a canvas, y runs down.
pub type Point = vectors.Vec2<F64>

// Takes the ball's own axes to the viewer's, where x is right, y is up and z is toward the eye.
pub type Turn = space.Quat<F64>

const eye_distance = 5.0

pub fn project(seen: Vector) -> Point {
  vec2(seen.x, -seen.y) * (eye_distance / (eye_distance - seen.z))
}

// Returns how far ahead of the eye the plane through `spot` is, at a point of the picture.
pub fn depth_of_plane(spot: Vector, normal: Vector, point: Point) -> F64 {
  eye = vec3(0.0, 0.0, eye_distance)
  eye_distance * normal.dot(spot - eye) / normal.dot(vec3(point.x, -point.y, 0.0) - eye)
}

// Returns how squarely the lamp falls on a surface, from 0 to 1.
pub fn light_on(normal: Vector) -> F64 { 0.5 + 0.5 * normal.dot(vec3(-0.42, 0.56, 0.71)) }

// Rolls the near side of the ball to the right and down, by angles in radians.
pub fn rolled(turn: Turn, right: F64, down: F64) -> Turn {
  space.Quat.from_rotation_vector(vec3(down, right, 0.0)).times(turn).normalize() else turn
}

// Rolls the ball the shortest way that brings a point of it near the middle. At the very middle,
// the loops through that point would be seen edge on, and look flat.
pub fn facing(turn: Turn, point: Vector) -> Turn {
  roll = space.Quat.rotation_between(turn.rotate(point), vec3(0.2, 0.25, 1.0)) else return turn
  roll.times(turn)
}

pub fn first_turn() -> Turn { rolled(rolled(space.Quat.identity(), 0.3, 0.0), 0.0, 0.4) }

// Whether a polygon that's counterclockwise on its outer side shows that side.
pub fn faces_eye(outline: [Point]) -> Bool {
  var area = 0.0
  for i, point in outline { area += point.cross(outline[(i + 1) % outline.size]) }

  area < 0.0
}
