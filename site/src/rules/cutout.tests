import ./ball { Ball }
import ./design
import ./link
import ./paper { Paper }
import ./patch { area, distance_to }
import ./pattern
import ./rolling { Point }
import ./tracing

pub fn cutouts_of(code: Str, sheet: Paper) -> List<Cutout> {
  chosen = link.parse(code)
  ball = Ball(chosen.recipe.solid())
  strip_width = design.strip_width(ball, chosen.diameter, chosen.wanted_width)
  cut = pattern.cut_ball(ball, chosen.diameter, sheet, :curved(strip_width))
  draw(ball, cut, chosen.diameter, strip_width)
}

// An outline goes out along one edge and back along the other.
pub fn center_line(outline: [Point]) -> List<Point> {
  List.filled_by(outline.size / 2, i => outline[i].mix(outline[outline.size - 1 - i], 0.5))
}

test "a piece lies level in its box, with its tab on the left" {
  for drawn in cutouts_of(each("cube-trim", "cube-swirl-carve", "prism.300.40000"), :a4) {
    middle = center_line(drawn.edge)
    expect middle[0].y.is_near(middle[middle.size - 1].y, 1e-9)
    expect middle[0].x < middle[middle.size - 1].x
    (xs, ys) = (drawn.edge.map(point => point.x), drawn.edge.map(point => point.y))
    for (values, size) in [(xs, drawn.across), (ys, drawn.down)] {
      expect values.min() == 0.0
      expect (values.max() else 0.0).is_near(F64(size) / 1000.0 - 0.0005, 0.000501)
    }
  }
}

test "what a cut takes off a mark is on the piece across the joint, and nothing else is" {
  set_time_limit(120s)
  code = each("tetrahedron-trim-trim.300.40000", "cube-split-fan.288.40000")
  (small, large) = (cutouts_of(code, :letter), cutouts_of(code, :a3))
  expect small.any(drawn => not drawn.overhangs.is_empty())

  // The papers have their cuts in different places, and a mark has the same area on both.
  var areas = Map<tracing.Pass, F64>()
  for (cutouts, sign) in [(small, 1.0), (large, -1.0)] {
    for drawn in cutouts {
      for part in drawn.patches + drawn.overhangs {
        areas.get_or_insert(part.mark.pass, 0.0) += sign * area(part.outline)
        expect part.outline.all(corner => is_on(drawn.body, corner))
      }
    }
  }

  expect areas.all((_, difference) => difference.abs() < 1e-6)
}

pub fn is_on(corners: [Point], point: Point) -> Bool {
  var is_inside = false
  for i, a in corners {
    b = corners[(i + 1) % corners.size]
    if (a.y > point.y) != (b.y > point.y)
        and point.x < a.x + (b.x - a.x) * (point.y - a.y) / (b.y - a.y) {
      is_inside = not is_inside
    }
  }

  is_inside or distance_to(point, corners + [corners[0]]) < 0.002
}
