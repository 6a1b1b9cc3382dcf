import ./solid
import ./sphere

fn counts(seed: Seed) -> (Int, Int, Int) {
  shape = seed.solid()
  (shape.corners.size, shape.edges().ends.size, shape.faces.size)
}

expect counts(:tetrahedron) == (4, 6, 4)
expect counts(:cube) == (8, 12, 6)
expect counts(:octahedron) == (6, 12, 8)
expect counts(:prism) == (10, 15, 7)
expect counts(:dodecahedron) == (20, 30, 12)
expect counts(:icosahedron) == (12, 30, 20)

test "a seed has the edges that its table says, and they're all one length" (seed: Seed) {
  shape = seed.solid()
  lengths = shape.edges().ends.map(((a, b)) => sphere.distance(shape.corners[a], shape.corners[b]))
  expect lengths.size == seed.edge_count
  expect lengths.all(length => length.is_near(lengths[0], 1e-9))
}

test "the edges round each face and corner go counterclockwise" (seed: Seed) {
  shape = seed.solid()
  points = shape.midpoints()
  expect shape.edge_rings().size == shape.faces.size + shape.corners.size
  for ring in shape.edge_rings() {
    for (a, b, c) in solid.bends(ring) { expect points[a].cross(points[b]).dot(points[c]) > 0.0 }
  }
}
