// Works out which parts of a solid show. It cuts the hidden parts away, since on a dented solid
// there may be no order in which to paint whole faces.
import vectors { vec2 }
import ../rules/sphere { Vector }
import ./camera { Point, Turn }
import ./outlines { Outline }
import ./surface { Surface }

// A facet as it's seen. `covers` are the facets in front of it, and `parts` are what they leave of
// it. One that faces away has neither.
data Seen { outline: Outline, covers: List<Int> = [], parts: List<Outline> = [] }

pub type Sight {
  pub readonly turn: Turn,
  surface: Frozen<Surface>,
  points: List<Point>,
  facets: List<Seen>,
}

// A facet that faces the eye, with the box round its outline, and its plane.
data Front { index: Int, low: Point, high: Point, spot: Vector, normal: Vector }

pub fn Sight.new(surface: Frozen<Surface>, turn: Turn) -> Sight {
  turned = surface.points.map(point => turn.rotate(point))
  points = turned.map(camera.project)
  var facets = List<Seen>(), fronts = List<Front>()
  for index, facet in surface.facets {
    [a, b, c] = facet.corners
    facets.push(Seen { outline: [points[a], points[b], points[c]] })
    if not camera.faces_eye(facets[index].outline) { continue }
    fronts.push(Front {
      index,
      low: points[a].min(points[b]).min(points[c]),
      high: points[a].max(points[b]).max(points[c]),
      spot: turned[a],
      normal: (turned[b] - turned[a]).cross(turned[c] - turned[a]),
    })
  }

  var sight = Sight { turn, surface, points, facets }

  // Going from left to right, a facet has met all that overlap it by the end of its own turn.
  fronts.sort_by(front => front.low.x)
  for i, front in fronts {
    for other in fronts[i + 1..] {
      if other.low.x >= front.high.x { break }
      if other.low.y < front.high.y and front.low.y < other.high.y { sight.compare(front, other) }
    }

    sight.facets[front.index].parts =
      sight.uncovered(front.index, sight.facets[front.index].outline)
  }

  sight
}

// Facets never pass through each other, so any point that two share tells which is in front.
fn Sight.compare(edit self, one: Front, other: Front) {
  shared = outlines.overlap(@facets[one.index].outline, @facets[other.index].outline) else return
  var middle = vec2(0.0, 0.0)
  for point in shared { middle += point / F64(shared.size) }

  if camera.depth_of_plane(one.spot, one.normal, middle)
      < camera.depth_of_plane(other.spot, other.normal, middle) {
    @facets[other.index].covers.push(one.index)
  } else {
    @facets[one.index].covers.push(other.index)
  }
}

// Returns what shows of something that lies on a facet.
fn Sight.uncovered(self, facet: Int, outline: [Point]) -> List<Outline> {
  outlines.uncovered(outline, @facets[facet].covers.map(cover => @facets[cover].outline))
}

fn Sight.shows(self, facet: Int) -> Bool { not @facets[facet].parts.is_empty() }

pub fn Sight.corner(self, index: Int) -> Point { @points[index] }

pub fn Sight.shows_all_of(self, face: Size) -> Bool {
  @surface.of_face[face].all(facet => @shows(facet) and @facets[facet].covers.is_empty())
}

// Returns what shows of a face.
pub fn Sight.parts_of(self, face: Size) -> List<Outline> {
  @surface.of_face[face].flat_map(facet => @facets[facet].parts)
}

// Returns what shows of a face's edges.
pub fn Sight.lines_of(self, face: Size) -> List<Outline> {
  var lines = List<Outline>()
  for facet in @surface.of_face[face] {
    if not @shows(facet) { continue }
    for (from, to) in @surface.facets[facet].lines {
      lines += @uncovered(facet, [@points[from], @points[to]])
    }
  }

  lines
}

pub fn Sight.shows_midpoint(self, edge: Int) -> Bool {
  midpoint: Int = @surface.corner_count + edge
  @surface.at_edge[edge].any(facet => {
    @surface.facets[facet].corners.has(midpoint)
      and @shows(facet)
      and not @uncovered(facet, [@points[midpoint]]).is_empty()
  })
}

// Returns what's in front of a strip as it leaves one edge's midpoint for another's, or none if the
// surface under it is out of sight.
pub fn Sight.over_strip(self, from: Int, to: Int) -> List<Outline>? {
  around = @surface.at_edge[from]
  under = around.filter(facet => @surface.at_edge[to].has(facet))
  if not under.any(facet => @shows(facet)) { return none }

  // The strip's end spills onto the other facets round the midpoint, so what hides those hides it.
  var covers = Set<Int>()
  for facet in around {
    for cover in @facets[facet].covers {
      if under.has(facet) or not around.has(cover) { covers.add(cover) }
    }
  }

  covers.keys().flat_map(cover => @facets[cover].parts)
}
