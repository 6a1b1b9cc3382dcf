// Reads curved sheets back, glues their pieces edge to edge, and compares them with the ball.
import test_tabs { BrowserTab, css }
import vectors { vec2 }
import ../rules/rolling { Point, direction }
import ../rules/sphere
import ../rules/tracing { Pass }
import ../rules/weave { strip_name }
import ../support/balls { SizedBall }
import ../support/page { nth_piece, numbers_in, open_sheets }
import ../support/plane { angle_between, area, center_line, distance_to, lies_on, taped }
import ../support/turning { left_turn }

with test_tabs

// Every length here is in millimeters. `forward` is the way that the mark's type reads.
data PrintedMark { pass: Pass, at: Point, forward: Point, outline: List<Point> }
data PrintedPiece { cut: List<Point>, body: List<Point>, marks: List<PrintedMark> }

fn corners(tab: BrowserTab, selector: Str) -> List<Point> {
  numbers_in(tab, selector, "points").chunks(2).map(pair => vec2(pair[0], pair[1]))
}

// Returns the pieces of one strip, in the order of their names.
fn read_strip(tab: BrowserTab, letter: Str) -> List<PrintedPiece> {
  var found = Map<Text, Text>()
  for sheet in 1..=tab.count(css(".sheet")) {
    for i, name in tab.texts(css(".sheet:nth-child({sheet}) .name")) {
      found[name] = nth_piece(sheet, i + 1)
    }
  }

  var pieces = List<PrintedPiece>()
  while found.get("{letter}{pieces.size + 1}") is some(piece) {
    var marks = List<PrintedMark>()
    for i, number in tab.texts(css("{piece} .crossing")) {
      mark = "{piece} :nth-child({i + 1} of .mark)"
      placing = numbers_in(tab, "{mark} > g", "transform")
      marks.push(PrintedMark {
        pass: Pass {
          crossing: number.to_int() else panic("it's a number"),
          level: if tab.count(css("{mark} .goes-under")) == 1 { :under } else { :over },
        },
        at: vec2(placing[0], placing[1]),
        forward: direction(placing[2].to_radians()),
        outline: corners(tab, "{mark} polygon"),
      })
    }

    (cut, body) = (corners(tab, "{piece} .cut"), corners(tab, "{piece} .body"))
    pieces.push(PrintedPiece { cut, body, marks })
  }

  pieces
}

// Lays a piece with its tab under the end of the one before, edge to edge.
fn glued_to(piece: PrintedPiece, before: PrintedPiece) -> PrintedPiece {
  end = before.body[before.body.size / 2 - 1..][..2]
  (left, right) = (piece.body[0], piece.body[piece.body.size - 1])
  turn = direction(angle_between(right - left, end[1] - end[0]))
  PrintedPiece {
    cut: piece.cut.map(point => end[0] + (point - left).rotate(turn)),
    body: piece.body.map(point => end[0] + (point - left).rotate(turn)),
    marks: piece.marks.map(mark => PrintedMark {
      pass: mark.pass,
      at: end[0] + (mark.at - left).rotate(turn),
      forward: mark.forward.rotate(turn),
      outline: mark.outline.map(point => end[0] + (point - left).rotate(turn)),
    }),
  }
}

// The first piece comes again at the end, where it closes the loop.
fn glue(pieces: [PrintedPiece]) -> List<PrintedPiece> {
  var glued: List<PrintedPiece> = [pieces[0]]
  for piece in pieces[1..] + [pieces[0]] { glued.push(glued_to(piece, glued[glued.size - 1])) }

  glued
}

table Sample       | code: Str                                      | strip: Size {
  wavy             | "cube-trim.120.10000"                          | 0
  arc_in_one_piece | "cube-carve.120.10000&paper=a3"                | 1
  straight         | "dodecahedron.130.20800"                       | 0
  one_mark_each    | "tetrahedron.300.40000&paper=letter"           | 2
  smallest_paper   | "cube-trim.120.10000&paper=a5"                 | 1
  curled           | "cube-swirl-carve.120.10000&paper=a3"          | 3
  uneven           | "tetrahedron-trim-trim.300.40000&paper=letter" | 0
  // In these a tab starts a hundredth of a millimeter before a crossing.
  near_tab         | "cube-carve-swirl-carve.50.40000&paper=letter" | 3
  near_tab_in_bend | "tetrahedron-split-split-fan.50.29100&paper=letter" | 2
  near_tab_on_a5   | "tetrahedron-trim-fan-trim-trim.165.40000&paper=a5" | 4
}

test "glued edge to edge, curved pieces have the ball's numbers, lengths, turns and slants" {
  set_time_limit(300s)
  sample = each(Sample.all)
  SizedBall { ball, diameter, strip_width } = SizedBall(sample.code.cut('&').0)
  width = F64(strip_width) / 1000.0
  glued = glue(read_strip(open_sheets("{sample.code}&strips=curved"), strip_name(sample.strip)))
  for i, piece in glued[1..] {
    // The tab is 10 mm long, and both of its edges lie under those of the piece before.
    tab_size = (piece.cut.size - piece.body.size) / 2 + 1
    expect taped(center_line(piece.cut)[..tab_size]).is_near(10.0, 0.02)
    edges = piece.cut[..tab_size] + piece.cut[piece.cut.size - tab_size..]
    expect edges.all(point => distance_to(point, glued[i].body) < 0.02)

    // The strip has its width all along, and so its ends are square.
    middle = center_line(piece.cut)
    expect piece.cut.all(point => distance_to(point, middle).is_near(width / 2.0, 0.02))
  }

  passes = ball.weave.strips[sample.strip]
  marks = glued.flat_map(piece => piece.marks)[..=passes.size]
  expect marks.map(mark => mark.pass) == passes + [passes[0]]
  middle = glued.flat_map(piece => center_line(piece.body))
  indexes = marks.map(
    mark => middle.find_where(point => (point - mark.at).length() < 0.02)
      else panic("it's on the center line")
  )
  for i, mark in marks[..passes.size] {
    next = marks[i + 1]
    gap = ball.curve(mark.pass.crossing, next.pass.crossing).length() * F64(diameter) / 2.0
    expect taped(middle[indexes[i]..=indexes[i + 1]]).is_near(gap, 0.02)
    turn = -angle_between(mark.forward, next.forward).to_degrees()
    expect turn.is_near(left_turn(ball, mark.pass, next.pass), 0.2)
    tangent = middle[indexes[i] + 1] - middle[indexes[i] - 1]
    expect angle_between(mark.forward, tangent).to_degrees().abs() < 2.0

    // On the sheet, y runs down. Two of the outline's sides run the way that the other strip does.
    slant = sphere.turn(
      ball.location(mark.pass.crossing),
      ball.way(mark.pass).heading,
      ball.crossed(mark.pass).heading,
    )
    other = mark.forward.rotate(direction(-slant))
    sides = List.filled_by(
      mark.outline.size,
      k => mark.outline[(k + 1) % mark.outline.size] - mark.outline[k],
    )
    expect sides.count(
      side => side.length() > width / 2.0
        and (side.cross(other) / side.length()).abs().to_degrees() < 0.6
    ) == 2
  }
}

test "Takraw's curved pieces have straight edges" {
  tab = open_sheets("dodecahedron.130.20800&strips=curved")
  pieces = read_strip(tab, "F")
  expect tab.is_visible("12 pieces to cut")
  expect pieces.sum(piece => taped(center_line(piece.body))).to_fixed(1) == "408.4"
  expect pieces.all(piece => piece.cut.all(point => point.y == 0.0 or point.y == 20.8))
}

// Strip A ends with a shaded mark, whose corner reaches past the cut that opens the loop.
test "the corner that a cut takes off a curved mark is printed across the joint" {
  tab = open_sheets("dodecahedron-trim-trim.300.40000&strips=curved")
  piece = nth_piece(1, 1)
  expect tab.texts(css("{piece} .name")) == ["A1"]
  (body, corner) = (corners(tab, "{piece} .body"), corners(tab, "{piece} .body + .goes-under"))
  joint = [body[0], body[body.size - 1]]
  on_joint = corner.filter(point => distance_to(point, joint) < 0.002)
  expect taped(on_joint).to_fixed(1) == "2.0" and on_joint[0] == body[0]
  expect corner.any(point => distance_to(point, joint) > 1.0)
}

// The mark before each of these pieces curls so far that its other end is level with the joint.
test "after a tight bend, a mark's corner is printed across the joint, and nothing beside it" {
  set_time_limit(120s)
  tab = open_sheets("tetrahedron-fan-trim-trim-trim.289.10000&paper=a4&strips=curved")
  for (name, sheet) in [("D2", 9), ("G2", 19), ("I2", 25)] {
    index = tab.texts(css(".sheet:nth-child({sheet}) .name")).find(name) else panic("it's there")
    piece = nth_piece(sheet, index + 1)
    (body, corner) = (corners(tab, "{piece} .body"), corners(tab, "{piece} .body + polygon"))
    expect corner.any(point => distance_to(point, [body[0], body[body.size - 1]]) < 0.002)
    expect area(corner) > 0.0 and lies_on(body, corner)
    for mark in 1..=tab.count(css("{piece} .mark")) {
      expect lies_on(body, corners(tab, "{piece} :nth-child({mark} of .mark) polygon"))
    }
  }
}
