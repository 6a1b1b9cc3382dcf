// Divides a solid's faces into triangles, since most faces with more sides than that aren't flat.
import vectors { vec3 }
import ../rules/solid { Solid, bends }
import ../rules/sphere { Vector }

// These are indexes of the surface's points. `lines` are the sides that lie on the solid's edges.
pub data Facet { corners: [Int; 3], lines: List<(Int, Int)> = [] }

pub type Surface {
  // The solid's corners, then the midpoints of its edges, and then the middles of its faces.
  pub readonly points: List<Vector>,
  pub readonly corner_count: Size,
  pub readonly facets: List<Facet> = [],
  // The facets of each face, and those under the strips that cross each edge.
  pub readonly of_face: List<List<Int>>,
  pub readonly at_edge: List<List<Int>>,
}

pub fn Surface.new(solid: Solid) -> Surface {
  edges = solid.edges()
  var surface = Surface {
    points: copy solid.corners + solid.midpoints(),
    corner_count: solid.corners.size,
    of_face: List.filled(solid.faces.size, List<Int>()),
    at_edge: List.filled(edges.ends.size, List<Int>()),
  }

  for index, face in solid.faces {
    var total = vec3(0.0, 0.0, 0.0)
    for corner in face { total += solid.corners[corner] }

    middle = surface.points.size
    surface.points.push(total / F64(face.size))
    for (before, corner, after) in bends(face) {
      (from, to) = (edges.between(before, corner), edges.between(corner, after))
      pair = surface.crease(middle, solid.corners.size + from, corner, solid.corners.size + to)
      for facet in take pair {
        surface.of_face[index].push(surface.facets.size)
        for edge in [from, to] { surface.at_edge[edge].push(surface.facets.size) }
        surface.facets.push(facet)
      }
    }
  }

  surface
}

// A face is creased where a strip cuts across its corner, so that the strip lies on it. But where a
// corner points inward, the strip passes outside it.
fn Surface.crease(self, middle: Int, from: Int, corner: Int, to: Int) -> List<Facet> {
  if @points[from].cross(@points[corner]).dot(@points[to]) > 0.0 {
    [
      Facet { corners: [from, corner, to], lines: [(from, corner), (corner, to)] },
      Facet { corners: [from, to, middle] },
    ]
  } else {
    [
      Facet { corners: [from, corner, middle], lines: [(from, corner)] },
      Facet { corners: [corner, to, middle], lines: [(corner, to)] },
    ]
  }
}
