// Lays a weave out on the sphere of radius 1.
import ./curve { Curve }
import ./evening { even_out }
import ./openings { Clearance }
import ./solid { Solid, bends, sides }
import ./sphere { Vector }
import ./tracing { Level, Pass, Wiring }
import ./weave { Weave }

// How a strip goes through a crossing. `bend` is how far it turns sideways there.
pub data Way { strip: Size, heading: Vector, bend: F64 }

// Every key here is made of crossings' numbers.
pub type Ball {
  pub readonly solid: Solid,
  pub readonly weave: Weave,
  // The crossings round each opening, counterclockwise. The solid has one opening in each face,
  // and after those, one at each corner.
  pub readonly openings: List<List<Int>>,
  midpoints: List<Vector>,
  locations: List<Vector>,
  ways: Map<Pass, Way> = Map(),
  curves: Map<(Int, Int), Curve> = Map(),
  clearances: Map<(Int, Int), Clearance> = Map(),
}

pub fn Ball.new(solid: Solid) -> Ball {
  woven = Weave(Wiring.of_solid(solid))
  var numbers = List.filled(woven.edges.size, 0)
  for index, edge in woven.edges { numbers[edge] = index + 1 }

  // On the sphere the crossings slide until the openings are even. Otherwise a thin face would
  // leave an opening so flat that its curved sides would touch.
  midpoints = solid.midpoints()
  settled = even_out(Solid { corners: midpoints.map(sphere.unit), faces: solid.edge_rings() })
  var ball = Ball {
    solid: copy solid,
    openings: settled.faces.map(ring => ring.map(edge => numbers[edge])),
    midpoints: woven.edges.map(edge => midpoints[edge]),
    locations: woven.edges.map(edge => settled.corners[edge]),
    weave: woven,
  }

  for index in 0..ball.weave.strips.size { ball.lay_strip(index) }

  ball.measure_openings()
  ball
}

fn Ball.lay_strip(edit self, index: Size) {
  strip = copy @weave.strips[index]
  for i, (before, here, after) in bends(strip.map(pass => pass.crossing)) {
    @ways[strip[i]] = way_through(index, @location(before), @location(here), @location(after))
  }

  for i, pass in strip {
    next = strip[(i + 1) % strip.size]
    (from, to) = (pass.crossing, next.crossing)
    stretch = Curve(@location(from), @way(pass).heading, @location(to), @way(next).heading)
    @curves[(from, to)] = stretch
    @curves[(to, from)] = stretch.reversed()
  }
}

fn way_through(strip: Size, before: Vector, here: Vector, after: Vector) -> Way {
  (arriving, leaving) = (sphere.heading(here, before) * -1.0, sphere.heading(here, after))
  bend = sphere.turn(here, arriving, leaving).abs()
  Way { strip, heading: sphere.unit(arriving + leaving), bend }
}

fn Ball.measure_openings(edit self) {
  for ring in @openings {
    walls = sides(ring)
    for i, side in walls {
      (before, after) = (walls[(i + walls.size - 1) % walls.size], walls[(i + 1) % walls.size])
      @clearances[side] = openings.clearance(@curves[before], @curves[side], @curves[after])
    }
  }
}

pub fn Ball.crossing_count(self) -> Size { @weave.edges.size }

pub fn Ball.edge(self, crossing: Int) -> Int { @weave.edges[crossing - 1] }

// The midpoint of the crossing's edge, and where it has settled on the sphere.
pub fn Ball.midpoint(self, crossing: Int) -> Vector { @midpoints[crossing - 1] }
pub fn Ball.location(self, crossing: Int) -> Vector { @locations[crossing - 1] }

pub fn Ball.way(self, pass: Pass) -> Way { @ways[pass] }

// The way of the strip that this pass goes over or under.
pub fn Ball.crossed(self, pass: Pass) -> Way {
  level: Level = if pass.level == :over { :under } else { :over }
  @way(Pass { ..pass, level })
}

// These take two crossings that are neighbors on a strip. The clearance is of the opening on the
// left.
pub fn Ball.curve(self, from: Int, to: Int) -> Curve { @curves[(from, to)] }
pub fn Ball.clearance(self, from: Int, to: Int) -> Clearance { @clearances[(from, to)] }

// Returns the width of strip that would shut each opening, at its tightest.
pub fn Ball.opening_widths(self) -> List<F64> {
  @openings.map(ring => {
    widths = sides(ring).map(side => @clearances[side].diameter)
    widths.min() else panic("an opening has at least three sides")
  })
}

// Paper bends round a ball easily, but resists this.
pub fn Ball.sharpest_bend(self) -> F64 {
  @ways.values().map(way => way.bend).max() else panic("a ball has crossings")
}
