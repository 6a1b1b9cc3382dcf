// Checks the strips' route against a walk round the solid that knows nothing of arms or wiring.
import ../support/balls { every_recipe }
import ./ball { Ball }
import ./seeds { Seed }
import ./solid { Solid }

// For someone who has just walked from one corner to another, the next corner on each side.
type Turns { left: Map<(Int, Int), Int> = Map(), right: Map<(Int, Int), Int> = Map() }

fn Turns.new(solid: Solid) -> Turns {
  var turns = Turns {}
  for face in solid.faces {
    for i, a in face {
      (b, c) = (face[(i + 1) % face.size], face[(i + 2) % face.size])
      turns.left[(a, b)] = c
      turns.right[(c, b)] = a
    }
  }

  turns
}

// A strip that keeps straight on across the midpoints meets a zigzag of edges. This walks along
// those, turning left and right by turns, until it's back as it began.
fn Turns.zigzag(self, first: (Int, Int), starts_left: Bool) -> List<(Int, Int)> {
  var walked = List<(Int, Int)>(), edge = first, is_left = starts_left
  while walked.is_empty() or (edge, is_left) != (first, starts_left) {
    walked.push(lower_first(edge))
    edge = (edge.1, if is_left { @left[edge] } else { @right[edge] })
    is_left = not is_left
  }

  walked
}

fn lower_first(edge: (Int, Int)) -> (Int, Int) { (min(edge.0, edge.1), max(edge.0, edge.1)) }

test "on every ball, each strip follows a zigzag of the solid's edges until it closes" {
  set_time_limit(300s)
  for made in every_recipe(each(Seed.all)) {
    solid = made.solid()
    (ball, turns, ends) = (Ball(solid), Turns(solid), solid.edges().ends)

    // Each edge has one crossing, at its midpoint.
    edges = ball.weave.edges.map(edge => ends[edge])
    expect edges.sorted() == turns.left.keys().filter(((a, b)) => a < b).sorted()
    expect ball.crossing_count() == edges.size <= 500
    for index, (a, b) in edges {
      midpoint = (solid.corners[a] + solid.corners[b]) / 2.0
      expect (ball.midpoint(index + 1) - midpoint).length() < 1e-9
    }

    // A strip may run either way, and goes over wherever the zigzag is about to turn left.
    for strip in ball.weave.strips {
      route = strip.map(pass => edges[pass.crossing - 1])
      ((a, b), is_over) = (route[0], strip[0].level == :over)
      expect route == turns.zigzag((a, b), is_over) or route == turns.zigzag((b, a), is_over)
    }
  }
}
