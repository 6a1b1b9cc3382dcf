// Cuts parts of the picture out of each other.
import ./camera { Point }

// A polygon, or just a line or a point. One that's used as a cover has to be convex, and
// counterclockwise as it's seen.
pub type Outline = List<Point>

const rounding = 1e-12

// This is positive if the point is beyond the side of a cover that runs from `from` to `to`.
fn beyond(point: Point, from: Point, to: Point) -> F64 {
  (to.x - from.x) * (point.y - from.y) - (to.y - from.y) * (point.x - from.x)
}

// Whether the whole outline is beyond one of the cover's sides, or on it.
fn shuts_out(cover: [Point], outline: [Point]) -> Bool {
  for i, from in cover {
    to = cover[(i + 1) % cover.size]
    if outline.all(point => beyond(point, from, to) >= -rounding) { return true }
  }

  false
}

// Returns what two covers share, or none if they do no more than touch.
pub fn overlap(one: [Point], other: [Point]) -> Outline? {
  if shuts_out(one, other) { none } else { divide(one, other)?.under }
}

// Returns the parts of an outline that none of the covers hide.
pub fn uncovered(take outline: Outline, covers: [Outline]) -> List<Outline> {
  var parts: List<Outline> = [outline]
  for cover in covers {
    for i in reverse 0..parts.size {
      division = divide(parts[i], cover) else continue
      parts.swap_remove(i)
      parts.append(take division.clear)
    }
  }

  parts
}

data Division { under: Outline, clear: List<Outline> }

// Returns none if the cover hides nothing.
fn divide(outline: [Point], cover: [Point]) -> Division? {
  if shuts_out(cover, outline) { return none }
  var under: Outline = copy outline, clear = List<Outline>()
  for i, from in cover {
    to = cover[(i + 1) % cover.size]
    if under.all(point => beyond(point, from, to) <= rounding) { continue }
    if under.all(point => beyond(point, from, to) >= -rounding) { return none }
    clear.push(part_beyond(under, from, to))
    under = part_beyond(under, to, from)
  }

  Division { under, clear }
}

fn part_beyond(outline: [Point], from: Point, to: Point) -> Outline {
  var part = List<Point>()
  for i, point in outline {
    next = outline[(i + 1) % outline.size]
    (here, there) = (beyond(point, from, to), beyond(next, from, to))
    if here >= -rounding { part.push(point) }
    if min(here, there) < -rounding and max(here, there) > rounding {
      part.push(point.mix(next, here / (here - there)))
    }
  }

  part
}
