// The operations that trim a solid's corners or subdivide its faces.
import ./solid { Face, Solid, bends, sides }
import ./sphere { Vector }

// `growth` is how many edges the operation makes out of each one.
pub table Operation | label: Str | growth: Int | effect: Str {
  trim              | "Trim"     | 3           | "Slices the tip off every corner."
  carve             | "Carve"    | 2           | "Cuts every corner back to the middles of its edges."
  split             | "Split"    | 4           | "Divides each face by joining the middles of its edges."
  fan               | "Fan"      | 3           | "Divides each face into a fan of triangles."
  quarter           | "Quarter"  | 4           | "Divides each face into four-sided panes."
  swirl             | "Swirl"    | 5           | "Divides each face into a pinwheel of pentagons."
}

pub fn Operation.apply(self, shape: Solid) -> Solid {
  match self {
    :trim => trim(shape)
    :carve => Solid { corners: edge_middles(shape), faces: shape.edge_rings() }
    :split => split(shape)
    :fan => fan(shape)
    :quarter => quarter(shape)
    :swirl => swirl(shape)
  }
}

fn trim(shape: Solid) -> Solid {
  edges = shape.edges()
  var faces = List<Face>()
  for face in shape.faces {
    faces.push(sides(face).flat_map(((a, b)) => [edges.half(a, b), edges.half(b, a)]))
  }

  for corner, ring in shape.neighbors() { faces.push(ring.map(other => edges.half(corner, other))) }

  Solid { corners: edge_thirds(shape), faces }
}

fn split(shape: Solid) -> Solid {
  edges = shape.edges()
  first_middle = shape.corners.size
  var faces = List<Face>()
  for face in shape.faces {
    inner = sides(face).map(((a, b)) => first_middle + edges.between(a, b))
    for i, (before, after, _) in bends(inner) { faces.push([before, face[i], after]) }

    faces.push(inner)
  }

  Solid { corners: copy shape.corners + edge_middles(shape), faces }
}

fn fan(shape: Solid) -> Solid {
  var faces = List<Face>()
  for index, face in shape.faces {
    for (a, b) in sides(face) { faces.push([a, b, shape.corners.size + index]) }
  }

  Solid { corners: copy shape.corners + face_centers(shape), faces }
}

fn quarter(shape: Solid) -> Solid {
  edges = shape.edges()
  first_middle = shape.corners.size
  first_center = first_middle + edges.ends.size
  var faces = List<Face>()
  for index, face in shape.faces {
    middles = sides(face).map(((a, b)) => first_middle + edges.between(a, b))
    for i, (before, after, _) in bends(middles) {
      faces.push([before, face[i], after, first_center + index])
    }
  }

  Solid { corners: copy shape.corners + edge_middles(shape) + face_centers(shape), faces }
}

fn swirl(shape: Solid) -> Solid {
  edges = shape.edges()
  first_third = shape.corners.size
  first_center = first_third + 2 * edges.ends.size
  var faces = List<Face>()
  for index, face in shape.faces {
    center = first_center + index
    for (before, corner, after) in bends(face) {
      spoke = first_third + edges.half(before, corner)
      elbow = first_third + edges.half(corner, before)
      next_spoke = first_third + edges.half(corner, after)
      faces.push([center, spoke, elbow, corner, next_spoke])
    }
  }

  Solid { corners: copy shape.corners + edge_thirds(shape) + face_centers(shape), faces }
}

fn face_centers(shape: Solid) -> List<Vector> { shape.faces.map(face => shape.center(face)) }
fn edge_middles(shape: Solid) -> List<Vector> { shape.midpoints().map(sphere.unit) }

// Returns a point for each half of each edge, a third of the way along from its corner.
fn edge_thirds(shape: Solid) -> List<Vector> {
  shape.edges().ends.flat_map(((a, b)) => {
    (from, to) = (shape.corners[a], shape.corners[b])
    [sphere.unit(from.mix(to, 1.0 / 3.0)), sphere.unit(to.mix(from, 1.0 / 3.0))]
  })
}
