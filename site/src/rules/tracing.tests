import ./operations { Operation }
import ./recipe { Recipe }
import ./seeds { Seed }

fn strip_sizes(seed: Seed, steps: [Operation]) -> List<Int> {
  Wiring.of_solid(Recipe { seed, steps }.solid()).strips().map(strip => Int(strip.size))
}

// On a regular solid, the strips follow its Petrie polygons.
expect strip_sizes(:tetrahedron, []) == [4; 3]
expect strip_sizes(:cube, []) == [6; 4]
expect strip_sizes(:octahedron, []) == [6; 4]
expect strip_sizes(:dodecahedron, []) == [10; 6]
expect strip_sizes(:icosahedron, [:trim]) == [18; 10]

// A five-sided prism is one long knot.
expect strip_sizes(:prism, []) == [30]
