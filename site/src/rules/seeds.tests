import ./solid { bends }
import ./sphere

fn counts(seed: Seed) -> (Int, Int, Int) {
  solid = seed.solid()
  (solid.corners.size, solid.edges().ends.size, solid.faces.size)
}

expect counts(:tetrahedron) == (4, 6, 4)
expect counts(:cube) == (8, 12, 6)
expect counts(:octahedron) == (6, 12, 8)
expect counts(:prism) == (10, 15, 7)
expect counts(:dodecahedron) == (20, 30, 12)
expect counts(:icosahedron) == (12, 30, 20)

test "a seed has the edges that its table says, and they're all one length" (seed: Seed) {
  solid = seed.solid()
  lengths = solid.edges().ends.map(((a, b)) => sphere.distance(solid.corners[a], solid.corners[b]))
  expect lengths.size == seed.edge_count
  expect lengths.all(length => length.is_near(lengths[0], 1e-9))
}

test "the edges round each face and corner go counterclockwise" (seed: Seed) {
  solid = seed.solid()
  points = solid.midpoints()
  expect solid.edge_rings().size == solid.faces.size + solid.corners.size
  for ring in solid.edge_rings() {
    for (a, b, c) in bends(ring) { expect points[a].cross(points[b]).dot(points[c]) > 0.0 }
  }
}
