import random
import vectors { Vec3, vec2 }
import extra/space/shapes
import ../rules/seeds { Seed }
import ../rules/solid { Solid, bends }
import ../support/balls { every_recipe }
import ../support/plane { is_in_convex }
import ../support/rays { Target }

fn runs_through(line: [Point], point: Point) -> Bool {
  (spot, ends) = (Vec3.of(point, 0.0), line.map(end => Vec3.of(end, 0.0)))
  ends.any(end => (shapes.closest_point_on_segment(spot, ends[0], end) - spot).length() < 1e-9)
}

// Returns the pairs of edges that a strip runs between. At a corner that points inward, the strip
// leaves the surface, so a ray can't tell whether it should show.
fn stretches_on(solid: Solid) -> List<(Int, Int)> {
  edges = solid.edges()
  var stretches = List<(Int, Int)>()
  for (before, corner, after) in solid.faces.flat_map(face => bends(face)) {
    if rays.points_inward(solid, before, corner, after) { continue }
    (from, to) = (edges.between(before, corner), edges.between(corner, after))
    stretches.extend([(from, to), (to, from)])
  }

  stretches
}

test "on every solid, just those faces, edges and strips show that a ray from the eye meets first" {
  set_time_limit(300s)
  var rng = random.new(1)
  for made in every_recipe(each(Seed.all)) {
    solid = made.solid()
    target = Target(solid)
    turn = camera.rolled(camera.first_turn(), 6.0 * rng.float(), 6.0 * rng.float())
    seen = Sight(Frozen.of(Surface(solid)), turn)
    faces = List.filled_by(solid.faces.size, face => face)
    (parts, lines) =
      (faces.map(face => seen.parts_of(face)), faces.flat_map(face => seen.lines_of(face)))
    (edges, midpoints) = (solid.edges().ends, solid.midpoints())
    stretches = stretches_on(solid)
    for _ in 0..60 {
      point = vec2(2.0 * rng.float() - 1.0, 2.0 * rng.float() - 1.0)
      painted = faces.filter(face => parts[face].any(part => is_in_convex(part, point)))
      expect painted.size <= 1 and painted.first() == target.hits(turn, point).first()?.face

      (a, b) = edges[rng.below(edges.size)]
      on_edge = solid.corners[a].mix(solid.corners[b], rng.float())
      is_drawn = lines.any(line => runs_through(line, camera.project(turn.rotate(on_edge))))
      expect is_drawn == target.shows(turn, on_edge)

      (from, to) = stretches[rng.below(stretches.size)]
      on_strip = midpoints[from].mix(midpoints[to], rng.float())
      is_clear = seen.over_strip(from, to) is some(ridges)
        and not ridges.any(ridge => is_in_convex(ridge, camera.project(turn.rotate(on_strip))))
      expect is_clear == target.shows(turn, on_strip)
      expect seen.shows_midpoint(from) == target.shows(turn, midpoints[from])
    }
  }
}
