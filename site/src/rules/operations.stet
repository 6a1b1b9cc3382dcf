// The operations that trim a solid's corners or subdivide its faces.
import ./solid { Face, Solid, bends, sides }
import ./sphere { Vector }

// `growth` is how many edges the operation makes out of each one.
pub table Operation | label: Str | growth: Int | effect: Str {
  trim              | "Trim"     | 3           | "Slices the tip off every corner."
  carve             | "Carve"    | 2           | "Cuts every corner back to the middles of its edges."
  split             | "Split"    | 4           | "Divides each face by joining the middles of its edges."
  fan               | "Fan"      | 3           | "Divides each face into a fan of triangles."
  quarter           | "Quarter"  | 4           | "Divides each face into four-sided panes."
  swirl             | "Swirl"    | 5           | "Divides each face into a pinwheel of pentagons."
}

pub fn Operation.apply(self, solid: Solid) -> Solid {
  match self {
    :trim => trim(solid)
    :carve => Solid { corners: edge_middles(solid), faces: solid.edge_rings() }
    :split => split(solid)
    :fan => fan(solid)
    :quarter => quarter(solid)
    :swirl => swirl(solid)
  }
}

fn trim(solid: Solid) -> Solid {
  edges = solid.edges()
  var faces = List<Face>()
  for face in solid.faces {
    faces.push(sides(face).flat_map(((a, b)) => [edges.half(a, b), edges.half(b, a)]))
  }

  for corner, ring in solid.neighbors() { faces.push(ring.map(other => edges.half(corner, other))) }

  Solid { corners: edge_thirds(solid), faces }
}

fn split(solid: Solid) -> Solid {
  edges = solid.edges()
  first_middle = solid.corners.size
  var faces = List<Face>()
  for face in solid.faces {
    inner = sides(face).map(((a, b)) => first_middle + edges.between(a, b))
    for i, (before, after, _) in bends(inner) { faces.push([before, face[i], after]) }

    faces.push(inner)
  }

  Solid { corners: copy solid.corners + edge_middles(solid), faces }
}

fn fan(solid: Solid) -> Solid {
  var faces = List<Face>()
  for index, face in solid.faces {
    for (a, b) in sides(face) { faces.push([a, b, solid.corners.size + index]) }
  }

  Solid { corners: copy solid.corners + face_centers(solid), faces }
}

fn quarter(solid: Solid) -> Solid {
  edges = solid.edges()
  first_middle = solid.corners.size
  first_center = first_middle + edges.ends.size
  var faces = List<Face>()
  for index, face in solid.faces {
    middles = sides(face).map(((a, b)) => first_middle + edges.between(a, b))
    for i, (before, after, _) in bends(middles) {
      faces.push([before, face[i], after, first_center + index])
    }
  }

  Solid { corners: copy solid.corners + edge_middles(solid) + face_centers(solid), faces }
}

fn swirl(solid: Solid) -> Solid {
  edges = solid.edges()
  first_third = solid.corners.size
  first_center = first_third + 2 * edges.ends.size
  var faces = List<Face>()
  for index, face in solid.faces {
    center = first_center + index
    for (before, corner, after) in bends(face) {
      spoke = first_third + edges.half(before, corner)
      elbow = first_third + edges.half(corner, before)
      next_spoke = first_third + edges.half(corner, after)
      faces.push([center, spoke, elbow, corner, next_spoke])
    }
  }

  Solid { corners: copy solid.corners + edge_thirds(solid) + face_centers(solid), faces }
}

fn face_centers(solid: Solid) -> List<Vector> { solid.faces.map(face => solid.center(face)) }
fn edge_middles(solid: Solid) -> List<Vector> { solid.midpoints().map(sphere.unit) }

// Returns a point for each half of each edge, a third of the way along from its corner.
fn edge_thirds(solid: Solid) -> List<Vector> {
  solid.edges().ends.flat_map(((a, b)) => {
    (from, to) = (solid.corners[a], solid.corners[b])
    [sphere.unit(from.mix(to, 1.0 / 3.0)), sphere.unit(to.mix(from, 1.0 / 3.0))]
  })
}
