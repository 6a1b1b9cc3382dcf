// Plane geometry for the tests' own measuring. None of it is shared with the code that they check.
import vectors

type Point = vectors.Vec2<F64>

pub fn angle_between(from: Point, to: Point) -> F64 { from.cross(to).atan2(from.dot(to)) }

pub fn taped(line: [Point]) -> F64 {
  var total = 0.0
  for i in 1..line.size { total += (line[i] - line[i - 1]).length() }

  total
}

pub fn distance_to(point: Point, line: [Point]) -> F64 {
  var nearest = F64.infinity()
  for i in 1..line.size {
    (step, toward) = (line[i] - line[i - 1], point - line[i - 1])
    share = (toward.dot(step) / step.length_squared()).clamp(0.0, 1.0)
    nearest = nearest.min_ignoring_nan((toward - step * share).length())
  }

  nearest
}

pub fn area(corners: [Point]) -> F64 {
  var twice = 0.0
  for i, corner in corners { twice += corner.cross(corners[(i + 1) % corners.size]) }

  twice / 2.0
}

// A point is inside if a ray from it crosses the outline an odd number of times.
pub fn encloses(outline: [Point], point: Point) -> Bool {
  var is_inside = false
  for i, from in outline {
    to = outline[(i + 1) % outline.size]
    if (from.y > point.y) == (to.y > point.y) { continue }
    if from.mix(to, (point.y - from.y) / (to.y - from.y)).x > point.x { is_inside = not is_inside }
  }

  is_inside
}

// This is only for a convex polygon that's counterclockwise as it's seen, with y running down.
pub fn is_in_convex(part: [Point], point: Point) -> Bool {
  List
    .filled_by(part.size, i => (part[(i + 1) % part.size] - part[i]).cross(point - part[i]))
    .all(side => side <= 0.0)
}

// Whether a point is inside an outline or on it, to within the rounding of a printed corner.
pub fn is_on(outline: [Point], point: Point) -> Bool {
  encloses(outline, point) or distance_to(point, outline + [outline[0]]) < 0.002
}

// A side can leave the paper between two corners that are on it, unless it's part of the edge.
pub fn lies_on(body: [Point], outline: [Point]) -> Bool {
  every i, from in outline {
    to = outline[(i + 1) % outline.size]
    (body.find(from) is some(at) and body[(at + 1) % body.size] == to)
      or (every step in 0..8 { is_on(body, from.mix(to, F64(step) / 8.0)) })
  }
}

// Tries every two sides of a polygon that overlap from left to right.
pub fn crosses_itself(corners: [Point]) -> Bool {
  sides = List
    .filled_by(corners.size, i => (corners[i], corners[(i + 1) % corners.size]))
    .sorted_by(((a, b)) => min(a.x, b.x))
  for i, (a, b) in sides {
    for (c, d) in sides[i + 1..] {
      if min(c.x, d.x) > max(a.x, b.x) { break }
      if (b - a).cross(c - a) * (b - a).cross(d - a) < -1e-18
          and (d - c).cross(a - c) * (d - c).cross(b - c) < -1e-18 {
        return true
      }
    }
  }

  false
}

// A piece's outline goes out along one edge and back along the other.
pub fn center_line(outline: [Point]) -> List<Point> {
  List.filled_by(outline.size / 2, i => outline[i].mix(outline[outline.size - 1 - i], 0.5))
}
