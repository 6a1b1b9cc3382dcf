import vectors
import ../support/balls { cutouts_of, share_of_recipes }
import ../support/plane { area, center_line, crosses_itself, distance_to, is_on, lies_on }
import ../support/turning { left_turn }
import ./ball { Ball }
import ./design
import ./imprint { Imprint }
import ./marks { Diameter }
import ./paper { Paper }
import ./pattern
import ./recipe { Recipe }
import ./ribbon { Ribbon }
import ./rolling { Point, direction }
import ./tracing
import ./weave { strip_name }
import ./width { in_millimeters }

test "a piece lies level in its box, with its tab on the left" {
  for drawn in cutouts_of(each("cube-trim", "cube-swirl-carve", "prism.300.40000"), :a4) {
    middle = center_line(drawn.edge)
    expect middle[0].y.is_near(middle[middle.size - 1].y, 1e-9)
    expect middle[0].x < middle[middle.size - 1].x
    (xs, ys) = (drawn.edge.map(point => point.x), drawn.edge.map(point => point.y))
    for (values, size) in [(xs, drawn.across), (ys, drawn.down)] {
      expect values.min() == 0.0
      expect (values.max() else 0.0).is_near(F64(size) / 1000.0 - 0.0005, 0.000501)
    }
  }
}

test "what a cut takes off a mark is on the piece across the joint, and nothing else is" {
  set_time_limit(120s)
  code = each("tetrahedron-trim-trim.300.40000", "cube-split-fan.288.40000")
  (small, large) = (cutouts_of(code, :letter), cutouts_of(code, :a3))
  expect small.any(drawn => not drawn.overhangs.is_empty())

  // The papers have different cuts, and a mark has the same area on both.
  var areas = Map<tracing.Pass, F64>()
  for (cutouts, sign) in [(small, 1.0), (large, -1.0)] {
    for drawn in cutouts {
      for part in drawn.patches + drawn.overhangs {
        areas.get_or_insert(part.mark.pass, 0.0) += sign * area(part.outline)
        expect part.outline.all(corner => is_on(drawn.body, corner))
      }
    }
  }

  expect areas.all((_, difference) => difference.abs() < 1e-6)
}

fn expect_whole(drawn: Cutout, paper: Paper) {
  expect drawn.across <= paper.room_across() and drawn.down <= paper.room_down()
  expect not crosses_itself(drawn.edge)

  // An edge that folded over would run backward.
  (middle, last) = (center_line(drawn.edge), drawn.edge.size - 1)
  for i in 1..middle.size {
    forward = middle[i] - middle[i - 1]
    expect (drawn.edge[i] - drawn.edge[i - 1]).dot(forward) > 0.0
    expect (drawn.edge[last - i] - drawn.edge[last - i + 1]).dot(forward) > 0.0
  }
}

// Where a mark is once its strip is glued together, in millimeters and degrees to the left.
data Glued { pass: tracing.Pass, along: F64, turned: F64 }

fn degrees_left(forward: Point) -> F64 { -forward.y.atan2(forward.x).to_degrees() }

// This goes by the outlines alone, as a person with a tape would. The first mark comes again last.
fn glue(own: [Cutout]) -> List<Glued> {
  var glued = List<Glued>(), along = 0.0, turned = 0.0
  for drawn in own {
    (middle, last) = (center_line(drawn.body), drawn.body.size - 1)
    turned -= degrees_left(drawn.body[last] - drawn.body[0])
    var found = 0
    for i in 1..middle.size {
      if drawn.patches.get(found) is some(Patch { mark, center, .. })
          and distance_to(center.at, middle[i - 1..=i]) < 0.002 {
        glued.push(Glued {
          pass: mark.pass,
          along: along + (center.at - middle[i - 1]).length(),
          turned: turned + degrees_left(direction(center.heading).perpendicular()),
        })

        found += 1
      }

      along += (middle[i] - middle[i - 1]).length()
    }

    expect found == drawn.patches.size
    turned += degrees_left(drawn.body[middle.size] - drawn.body[middle.size - 1])
  }

  glued + [Glued { ..glued[0], along: along + glued[0].along, turned: turned + glued[0].turned }]
}

fn expect_true_to_ball(cutouts: [Cutout], ball: Ball, diameter: Diameter) {
  for strip in 0..ball.weave.strips.size {
    glued = glue(cutouts.filter(drawn => drawn.piece.strip == strip))
    for i in 1..glued.size {
      (from, to) = (glued[i - 1], glued[i])
      gap = ball.curve(from.pass.crossing, to.pass.crossing).length() * F64(diameter) / 2.0
      expect (to.along - from.along).is_near(gap, 0.02)
      error = to.turned - from.turned - left_turn(ball, from.pass, to.pass)
      expect (error + 180.0).floor_mod(360.0).is_near(180.0, 0.5)
    }
  }
}

// The smallest ball has the longest tabs for its bends, and the largest has the largest pieces.
test "every ball's widest curved pieces are whole and follow it, at the smallest and largest size" {
  set_time_limit(300s)
  for made in share_of_recipes(each(0..12)) {
    ball = Ball(made.solid())
    for (diameter, paper) in [(50, Paper.a4), (300, Paper.letter)] {
      strip_width = design.strip_width(ball, diameter, design.widest)
      cut = pattern.cut_ball(ball, diameter, paper, :curved, strip_width)
      cutouts = draw(ball, cut, diameter, strip_width)
      for drawn in cutouts { expect_whole(drawn, paper) }

      expect_true_to_ball(cutouts, ball, diameter)
    }
  }
}

// Each piece has one mark, so these have every cut that any paper could call for.
fn cut_everywhere(strip: Size, unrolled: [marks.Mark]) -> List<Piece> {
  List.filled_by(unrolled.size, part => Piece {
    strip,
    part,
    marks: [unrolled[part]],
    previous: unrolled[(part + unrolled.size - 1) % unrolled.size],
    next: unrolled[(part + 1) % unrolled.size],
  })
}

// Marks reach farthest at the size where the strips are widest for their ball.
test "wherever any ball's strips are cut, all of each mark is printed, and none of it off a piece" {
  set_time_limit(300s)
  for made in share_of_recipes(each(0..12)) {
    ball = Ball(made.solid())
    var diameter: Diameter = 50, strip_width = design.strip_width(ball, 50, design.widest)
    for size in marks.smallest..=marks.largest {
      widest = design.strip_width(ball, size, design.widest)
      if widest * diameter > strip_width * size {
        diameter = size
        strip_width = widest
      }
    }

    var cut = List<Piece>(), uncut = Map<tracing.Pass, F64>()
    for strip, passes in ball.weave.strips {
      unrolled = marks.unroll(ball, passes, diameter)
      flat = Ribbon(ball, unrolled, strip_width)
      cut += cut_everywhere(strip, unrolled)
      for i, mark in unrolled {
        whole = Patch(flat.ribs, mark, flat.pose_past(i, mark.before), in_millimeters(strip_width))
        uncut[mark.pass] = area(whole.outline)
      }
    }

    var printed = Map<tracing.Pass, F64>()
    for drawn in draw(ball, cut, diameter, strip_width) {
      for part in drawn.patches + drawn.overhangs {
        expect lies_on(drawn.body, part.outline)
        printed.get_or_insert(part.mark.pass, 0.0) += area(part.outline)
      }
    }

    // The cut that opens a loop is at both ends of the track. Only one end has tabs' ribs near it,
    // so a tip that reaches across can be blunted at another rib.
    for passes in ball.weave.strips {
      for i, pass in passes {
        slack = if 0 < i < passes.size - 1 { 1e-6 } else { 0.01 * uncut[pass] }
        expect printed[pass].is_near(uncut[pass], slack)
      }
    }
  }
}

// A mark and its tab can only be too large for a sheet on the balls with the fewest crossings.
// Lying level, a piece is at most half as high as it's long, plus its width, so one that takes
// 176 mm with its width fits even A5's 190 by 114.
test "every ball with long marks prints at every size, on every paper that has room for them" {
  set_time_limit(300s)
  for made in share_of_recipes(each(0..12)) {
    ball = Ball(made.solid())
    unrolled = ball.weave.strips.flat_map(strip => marks.unroll(ball, strip, marks.largest))
    if unrolled.all(mark => mark.length() + 10_000 + design.widest <= 176_000) { continue }
    for diameter in marks.smallest..=marks.largest {
      strip_width = design.strip_width(ball, diameter, design.widest)
      for paper in Paper.all {
        if paper == :a5 and made == Recipe { seed: :tetrahedron } and diameter >= 230 { continue }
        cut = pattern.cut_ball(ball, diameter, paper, :curved, strip_width)
        for drawn in draw(ball, cut, diameter, strip_width) { expect_whole(drawn, paper) }
      }
    }
  }
}

// The corners of a mark's type, in Helvetica, where a digit is 0.556 em wide and 0.72 em high.
fn type_corners(mark: marks.Mark, strip_width: F64) -> List<Point> {
  Imprint { number_size, words_size, .. } = Imprint(mark.slant, strip_width)
  half = 0.278 * number_size * F64("{mark.pass.crossing}".size)
  var corners: List<(F64, F64)> = [(half, -0.37 * number_size), (half, 0.35 * number_size)]
  if words_size is some(size) {
    ems = 2.84 + 0.944 * F64(strip_name(mark.crossed).size)
    corners = [(half, -0.67 * number_size), (ems * size / 2.0, 1.15 * size)]
  }

  corners.flat_map(((x, y)) => [vectors.vec2(x, y), vectors.vec2(-x, y)])
}

// For a strip's width, the type is largest at 5 mm or less, and from 6.5 to 10 mm.
test "on every ball, a curved mark's type is on its strip, between the cuts on either side" {
  set_time_limit(300s)
  for made in share_of_recipes(each(0..12)) {
    ball = Ball(made.solid())
    var sizes: List<Diameter> = [50]
    for diameter in marks.smallest..=marks.largest {
      if design.strip_width(ball, diameter, design.widest) >= 6500 {
        sizes.push(diameter)
        break
      }
    }

    for diameter in sizes {
      strip_width = design.strip_width(ball, diameter, design.widest)
      for strip in ball.weave.strips {
        unrolled = marks.unroll(ball, strip, diameter)
        flat = Ribbon(ball, unrolled, strip_width)
        for i, mark in unrolled {
          own = flat.ribs[flat.cuts[i]..=flat.cuts[i + 1]]
          center = flat.pose_past(i, mark.before)
          (outline, turn) = (ribbon.outline(own), direction(center.heading))
          for corner in type_corners(mark, in_millimeters(strip_width)) {
            expect is_on(outline, center.at + corner.rotate(turn))
          }
        }
      }
    }
  }
}
