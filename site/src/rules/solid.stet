// A solid whose corners lie on the sphere, and how its corners, edges and faces meet.
import ./sphere { Vector }

// A face lists its corners counterclockwise, as seen from outside.
pub type Face = List<Int>
pub data Solid { corners: List<Vector>, faces: List<Face> }

// Pairs each item of a loop with the one after it, and the last with the first.
pub fn sides(ring: [Int]) -> List<(Int, Int)> {
  List.filled_by(ring.size, i => (ring[i], ring[(i + 1) % ring.size]))
}

// Returns each item of a loop between the ones before and after it.
pub fn bends(ring: [Int]) -> List<(Int, Int, Int)> {
  size = ring.size
  List.filled_by(size, i => (ring[(i + size - 1) % size], ring[i], ring[(i + 1) % size]))
}

pub fn Solid.center(self, face: [Int]) -> Vector {
  sphere.middle(face.map(corner => @corners[corner]))
}

// Returns the neighbors of each corner, counterclockwise.
pub fn Solid.neighbors(self) -> List<List<Int>> {
  var following = List.filled(@corners.size, Map<Int, Int>())
  for face in @faces {
    for (before, corner, after) in bends(face) { following[corner][after] = before }
  }

  following.map(next => {
    var ring: List<Int> = [next.keys()[0]]
    while ring.size < next.size { ring.push(next[ring[ring.size - 1]]) }

    ring
  })
}

// Numbers a solid's edges from 0. Edge e has the halves 2e and 2e + 1, one for each direction.
pub type Edges { pub readonly ends: List<(Int, Int)>, halves: Map<(Int, Int), Int> }

pub fn Solid.edges(self) -> Edges {
  var ends = List<(Int, Int)>(), halves = Map<(Int, Int), Int>()
  for face in @faces {
    for (from, to) in sides(face) {
      if from > to { continue }
      halves[(from, to)] = 2 * ends.size
      halves[(to, from)] = 2 * ends.size + 1
      ends.push((from, to))
    }
  }

  Edges { ends, halves }
}

pub fn Edges.half(self, from: Int, to: Int) -> Int { @halves[(from, to)] }
pub fn Edges.between(self, a: Int, b: Int) -> Int { @half(a, b) / 2 }

// Returns the midpoint of each edge, which is a little inside the sphere.
pub fn Solid.midpoints(self) -> List<Vector> {
  @edges().ends.map(((a, b)) => @corners[a].mix(@corners[b], 0.5))
}

// Returns the edges round each face and then those round each corner, all counterclockwise.
pub fn Solid.edge_rings(self) -> List<List<Int>> {
  edges = @edges()
  var rings = @faces.map(face => sides(face).map(((a, b)) => edges.between(a, b)))
  for corner, ring in @neighbors() { rings.push(ring.map(other => edges.between(corner, other))) }

  rings
}
