// Stacked operations leave slivers and dented faces, on which the next one would fold the surface
// over. Evening the faces out after each keeps the surface sound, and the ball's openings wide.
import math { tau }
import vectors { vec3 }
import ./solid { Solid }
import ./sphere { Vector }

const rounds = 40

// Slides the corners over the sphere until the faces are nearly regular. In each round every face
// proposes points for its corners, and each corner takes the average.
pub fn even_out(take solid: Solid) -> Solid {
  for _ in 0..rounds {
    var totals = List.filled(solid.corners.size, vec3(0.0, 0.0, 0.0))
    for face in solid.faces {
      proposed = nearest_regular(face.map(corner => solid.corners[corner]))
      for i, corner in face { totals[corner] += proposed[i] }
    }

    solid.corners = totals.map(sphere.unit)
  }

  solid
}

// Returns the regular polygon that lies closest to the points.
fn nearest_regular(points: [Vector]) -> List<Vector> {
  axis = sphere.middle(points)
  height = points.sum(point => point.dot(axis)) / F64(points.size)
  angle = tau / F64(points.size)

  // Turning each point back onto the first one shows where that should be.
  var first = vec3(0.0, 0.0, 0.0)
  for i, point in points {
    first += turned(point - axis * point.dot(axis), axis, -angle * F64(i))
  }

  spoke = first / F64(points.size)
  List.filled_by(points.size, i => axis * height + turned(spoke, axis, angle * F64(i)))
}

fn turned(spoke: Vector, axis: Vector, angle: F64) -> Vector {
  spoke * angle.cos() + axis.cross(spoke) * angle.sin()
}
