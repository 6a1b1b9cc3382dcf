// The simple solids that a design starts from.
import math { tau }
import vectors { vec3 }
import ./solid { Face, Solid }
import ./sphere { Vector }

pub table Seed | label: Str     | edge_count: Int {
  tetrahedron  | "Tetrahedron"  | 6
  cube         | "Cube"         | 12
  octahedron   | "Octahedron"   | 12
  prism        | "Prism"        | 15
  dodecahedron | "Dodecahedron" | 30
  icosahedron  | "Icosahedron"  | 30
}

pub fn Seed.solid(self) -> Solid {
  (top, bottom) = (vec3(0.0, 1.0, 0.0), vec3(0.0, -1.0, 0.0))
  match self {
    :tetrahedron => hull(ring(3, -1.0 / 3.0) + [top])
    :cube => prism(4)
    :octahedron => hull(ring(4, 0.0) + [top, bottom])
    :prism => prism(5)
    :dodecahedron => {
      dual = Seed.icosahedron.solid()
      hull(dual.faces.map(face => dual.center(face)))
    }
    :icosahedron => {
      height = (0.2).sqrt()
      hull(ring(5, height) + ring(5, -height, offset: 0.5) + [top, bottom])
    }
  }
}

// Returns the prism whose sides are squares.
fn prism(count: Size) -> Solid {
  half_side = (tau / F64(2 * count)).sin()
  height = half_side / half_side.hypot(1.0)
  hull(ring(count, height) + ring(count, -height))
}

// Spaces points evenly round the sphere at one height. `offset` turns them by part of a space.
fn ring(count: Size, height: F64, offset: F64 = 0.0) -> List<Vector> {
  radius = (1.0 - height * height).sqrt()
  List.filled_by(count, i => {
    angle = tau * (F64(i) + offset) / F64(count)
    vec3(radius * angle.sin(), height, radius * angle.cos())
  })
}

// Finds the convex hull by trying every three corners, which is quick enough for a seed.
fn hull(corners: [Vector]) -> Solid {
  var faces = Set<Face>()
  for a in 0..corners.size {
    for b in a + 1..corners.size {
      for c in b + 1..corners.size {
        if face_through(corners, corners[a], corners[b], corners[c]) is some(face) {
          faces.add(face)
        }
      }
    }
  }

  Solid { corners, faces: faces.keys() }
}

const rounding = 1e-9

// Returns none if the plane through the three points cuts into the solid.
fn face_through(corners: [Vector], a: Vector, b: Vector, c: Vector) -> Face? {
  normal = sphere.unit((b - a).cross(c - a))
  outward = if normal.dot(a) < 0.0 { normal * -1.0 } else { normal }
  if corners.any(corner => outward.dot(corner - a) > rounding) { return none }

  face =
    List.filled_by(corners.size, i => Int(i)).filter(i => outward.dot(corners[i] - a) > -rounding)
  start = sphere.heading(outward, corners[face[0]])
  face.sorted_by(i => {
    angle = sphere.turn(outward, start, sphere.heading(outward, corners[i]))
    (angle + rounding).floor_mod(tau)
  })
}
