// Finds what a scene shows, from its outlines.
import ../picture/camera { Point }
import ../picture/scene { Patch, Scene }
import ./plane { encloses }

// Returns the strip that shows at a point on the near side of the ball.
pub fn strip_at(seen: Scene, point: Point) -> Size? {
  if seen.near_over.last_where(patch => patch.covers(point)) is some(patch) { return patch.strip }
  seen.near_under.last_where(patch => patch.covers(point))?.strip
}

fn Patch.covers(self, point: Point) -> Bool {
  encloses(@outline(), point) and not @ridges.any(ridge => encloses(ridge, point))
}
