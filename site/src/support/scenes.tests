// Finds what a scene shows, from its outlines.
import ../picture/camera { Point }
import ../picture/scene { Scene, Swath }
import ./plane { encloses }

// Returns the strip that shows at a point on the near side of the ball.
pub fn strip_at(seen: Scene, point: Point) -> Size? {
  if seen.near_over.last_where(swath => swath.covers(point)) is some(swath) { return swath.strip }
  seen.near_under.last_where(swath => swath.covers(point))?.strip
}

fn Swath.covers(self, point: Point) -> Bool {
  encloses(@outline(), point) and not @ridges.any(ridge => encloses(ridge, point))
}
