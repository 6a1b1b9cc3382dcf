// Finds what the eye sees of a solid by casting rays at it, which the painter never does.
import vectors { vec3 }
import extra/space
import extra/space/bvh
import extra/space/shapes { Ray }
import ../picture/camera { Point, Turn }
import ../rules/solid { Solid, bends }
import ../rules/sphere { Vector }

data Triangle { face: Size, a: Vector, b: Vector, c: Vector }

pub type Target { triangles: List<Triangle>, tree: bvh.Tree }
pub data Hit { face: Size, spot: Vector }

pub fn points_inward(solid: Solid, before: Int, corner: Int, after: Int) -> Bool {
  tip = solid.corners[corner]
  (tip - solid.corners[before]).cross(solid.corners[after] - tip).dot(tip) < 0.0
}

// A face that isn't flat is creased where its strips run, and from there to its middle.
pub fn Target.new(solid: Solid) -> Target {
  var triangles = List<Triangle>()
  for face, ring in solid.faces {
    var middle = vec3(0.0, 0.0, 0.0)
    for corner in ring { middle += solid.corners[corner] / F64(ring.size) }

    for (before, corner, after) in bends(ring) {
      tip = solid.corners[corner]
      (a, b) = ((tip + solid.corners[before]) / 2.0, (tip + solid.corners[after]) / 2.0)
      if points_inward(solid, before, corner, after) {
        for c in [a, b] { triangles.push(Triangle { face, a: tip, b: middle, c }) }
      } else {
        for c in [tip, middle] { triangles.push(Triangle { face, a, b, c }) }
      }
    }
  }

  tree = bvh.new(triangles.map(one => space.Bounds.from_points([one.a, one.b, one.c])))
  Target { triangles, tree }
}

// Returns what lies at a point of the picture, with the nearest first.
pub fn Target.hits(self, turn: Turn, point: Point) -> List<Hit> {
  back = turn.inverse()
  ray = Ray.new(back.rotate(vec3(0.0, 0.0, 5.0)), back.rotate(vec3(point.x, -point.y, -5.0)))
    else panic("no ray")
  var near = List<Int>()
  @tree.query_ray(ray, F64.infinity(), edit near)
  near
    .filter_map(index => {
      one = @triangles[index]
      Hit { face: one.face, spot: ray.at(try ray.intersect_triangle(one.a, one.b, one.c)) }
    })
    .sorted_by(hit => -turn.rotate(hit.spot).z)
}

// Whether nothing lies in front of a spot on the solid.
pub fn Target.shows(self, turn: Turn, spot: Vector) -> Bool {
  seen = turn.rotate(spot)
  @hits(turn, camera.project(seen)).all(hit => turn.rotate(hit.spot).z < seen.z + 1e-6)
}
