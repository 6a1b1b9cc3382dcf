// Reads straight sheets back as they print, with a ruler, and compares them with the ball.
import test_tabs { BoundingBox, BrowserTab, css }
import ../rules/tracing { Pass }
import ../support/balls { SizedBall }
import ../support/page { bottom, boxes, nth_piece, numbers_in, open_sheets, print_on, right }

with test_tabs

// Every length here is in millimeters.
const tolerance = 0.02

// The pass's level is read from the shading. `lettering` has the number's box and any words'.
data PrintedMark { pass: Pass, words: Text?, outline: BoundingBox, lettering: List<BoundingBox> }

// Any outline, with or without a number. Its middle is at `position`, and only `kept` of its
// `length` is between the ends of its piece.
data Outline { position: F64, length: F64, kept: F64, is_shaded: Bool }

// `cut` is the line to cut along, and `body` is what's left of that without the tab.
data PrintedPiece {
  name: Text,
  cut: BoundingBox,
  body: BoundingBox,
  marks: List<PrintedMark> = [],
  outlines: List<Outline> = [],
}

fn middle(box: BoundingBox) -> F64 { box.x + box.width / 2.0 }

fn read_pieces(tab: BrowserTab) -> List<PrintedPiece> {
  (cuts, bodies) = (boxes(tab, ".piece .cut"), boxes(tab, ".body"))
  (outlines, shaded) = (boxes(tab, ".mark polygon"), boxes(tab, ".goes-under"))
  (number_boxes, word_boxes) = (boxes(tab, ".crossing"), boxes(tab, ".level"))
  words = tab.texts(css(".level"))
  var pieces = List<PrintedPiece>(), at = 0
  for text in tab.texts(css(".name, .crossing")) {
    crossing = text.to_int() else {
      pieces.push(PrintedPiece { name: text, cut: cuts[pieces.size], body: bodies[pieces.size] })
      continue
    }

    var lettering: List<BoundingBox> = [number_boxes[at]]
    if word_boxes.get(at) is some(box) { lettering.push(box) }
    pass = Pass { crossing, level: if shaded.has(outlines[at]) { :under } else { :over } }
    mark = PrintedMark { pass, words: words.get(at), outline: outlines[at], lettering }
    pieces[pieces.size - 1].marks.push(mark)
    at += 1
  }

  polygons = boxes(tab, ".piece polygon")
  for edit piece in pieces {
    body = piece.body
    piece.outlines = polygons.filter(box => box.overlaps(body)).map(box => Outline {
      position: middle(box) - body.x,
      length: box.width,
      kept: min(right(box), right(body)) - max(box.x, body.x),
      is_shaded: shaded.has(box),
    })
  }

  pieces
}

// A strip that has been glued together. `positions` says how far along it each mark is.
data Loop {
  name: Text,
  marks: List<PrintedMark> = [],
  positions: List<F64> = [],
  outlines: List<Outline> = [],
  length: F64 = 0.0,
}

// Glues A1, A2 and so on into one strip, and likewise up to Z, and then from AA to ZZ.
fn glue(pieces: [PrintedPiece]) -> List<Loop> {
  letters = "A B C D E F G H I J K L M N O P Q R S T U V W X Y Z".words().list()
  var loose = Map.of(pieces, piece => (piece.name, piece)), loops = List<Loop>()
  expect loose.size == pieces.size
  for first in [""] + letters {
    for second in letters {
      var glued = Loop { name: "{first}{second}" }, part = 1
      while loose.swap_remove("{glued.name}{part}") is some(piece) {
        glued.marks += piece.marks
        glued.positions += piece.marks.map(
          mark => glued.length + middle(mark.outline) - piece.body.x
        )
        glued.outlines += piece.outlines.map(outline => Outline {
          ..outline,
          position: glued.length + outline.position,
        })

        glued.length += piece.body.width
        part += 1
      }

      if part > 1 { loops.push(glued) }
    }
  }

  expect loose.is_empty()
  loops
}

table Sample          | code: Str                                      | paper: Str | has_words: Bool {
  uneven              | "cube-split-fan.288.40000"                     | "A3"       | true
  smallest_paper      | "cube-trim.120.10000"                          | "A5"       | true
  many_strips         | "dodecahedron-split.300"                       | "Letter"   | true
  narrow              | "icosahedron-swirl.200.6400"                   | "A4"       | false
  most_crossings      | "dodecahedron-split-split.150.3000"            | "A3"       | false
  words_nearest_cut   | "tetrahedron-swirl-carve-trim-carve.200.40000" | "Letter"   | true
  outline_nearest_cut | "tetrahedron-trim-trim-fan-fan.200.40000"      | "A4"       | false
}

test "glued together, the printed pieces have the ball's numbers, shading, distances and slants" {
  set_time_limit(300s)
  sample = each(Sample.all)
  SizedBall { ball, diameter, strip_width } = SizedBall(sample.code)
  width = F64(strip_width) / 1000.0
  loops = glue(read_pieces(print_on(sample.paper, sample.code)))
  expect loops.map(glued => glued.marks.map(mark => mark.pass)) == ball.weave.strips
  for glued in loops {
    positions = glued.positions + [glued.length + glued.positions[0]]
    for i, mark in glued.marks {
      next = glued.marks[(i + 1) % glued.marks.size]
      gap = ball.curve(mark.pass.crossing, next.pass.crossing).length() * F64(diameter) / 2.0
      expect (positions[i + 1] - positions[i]).is_near(gap, tolerance)

      (own, other) = (ball.way(mark.pass), ball.crossed(mark.pass))
      words = "{mark.pass.level.name} {loops[other.strip].name}"
      expect if sample.has_words { mark.words == words } else { mark.words is none }

      // Two equal strips overlap in a rhombus, whose long diagonal halves the angle between them.
      angle = own.heading.dot(other.heading).abs().acos().to_degrees()
      expect mark.outline.height.is_near(width, tolerance)
      expect (2.0 * width.atan2(mark.outline.width)).to_degrees().is_near(angle, 0.55)
    }
  }
}

// These have marks that overhang either end of a piece, and of a strip that's in one piece.
test "glued into a loop, the pieces show the whole outline of each mark, and no other" {
  set_time_limit(300s)
  (paper, code) = each(
    ("A3", "cube-split-fan.288.40000"),
    ("A4", "prism-split-fan.300.40000"),
    ("A4", "tetrahedron-split-fan.300.40000"),
    ("A4", "tetrahedron-trim-split.100.40000"),
    ("Letter", "tetrahedron-fan-trim-trim.300.40000"),
  )

  for glued in glue(read_pieces(print_on(paper, code))) {
    var matched = 0
    for i, mark in glued.marks {
      parts = glued.outlines.filter(outline => {
        apart = (outline.position - glued.positions[i]).abs()
        apart < tolerance or apart.is_near(glued.length, tolerance)
      })

      expect parts.sum(part => part.kept).is_near(mark.outline.width, tolerance)
      expect parts.all(part => part.length.is_near(mark.outline.width, tolerance))
      expect parts.all(part => part.is_shaded == (mark.pass.level == :under))
      matched += parts.size
    }

    expect matched == glued.outlines.size
  }
}

test "each piece is cut with a 10 mm tab, clear of its marks' center lines and their type" {
  set_time_limit(300s)
  sample = each(Sample.all)
  for piece in read_pieces(print_on(sample.paper, sample.code)) {
    (cut, body) = (piece.cut, piece.body)
    expect (body.x - cut.x).is_near(10.0, tolerance) and right(cut).is_near(right(body), tolerance)
    expect cut.y.is_near(body.y, tolerance) and cut.height.is_near(body.height, tolerance)
    for mark in piece.marks {
      // The center line is covered for the length of one of the rhombus's sides.
      (long, high) = (mark.outline.width, mark.outline.height)
      half_side = (long * long + high * high) / (4.0 * long)
      expect body.x + half_side < middle(mark.outline) < right(body) - half_side
      expect mark.outline.y.is_near(body.y, tolerance)
      for box in mark.lettering {
        expect body.x < box.x and right(box) < right(body)
        expect body.y < box.y and bottom(box) < bottom(body)
        expect middle(box).is_near(middle(mark.outline), 0.3)
      }
    }
  }
}

// On a dodecahedron, a strip goes under at the far end of a pentagon that's on its left. So the
// other strip leaves on that side at 63 degrees, leaning forward.
test "a mark leans as the other strip does, and a piece has its strip's color" {
  tab = open_sheets("dodecahedron.80.10000")
  points = numbers_in(tab, ".piece:last-child .mark:first-of-type .goes-under", "points")
  expect points.map(number => number.to_fixed(1)).join(" ") == "-3.1 -5.0 8.2 -5.0 3.1 5.0 -8.2 5.0"
  expect tab.attribute(css(".piece:last-child .body"), "fill") == "#c46bb8ff"
}

// Piece A4 ends with "16 under", whose upper corner reaches 1.6 mm past the cut.
test "the corner that a cut takes off a shaded mark is printed on the next piece" {
  tab = open_sheets("tetrahedron-trim-trim.300.40000")
  tab.set_printing(true)
  piece = nth_piece(1, 5)
  expect tab.texts(css("{piece} .name")) == ["A5"]
  start = boxes(tab, "{piece} .body")[0].x
  corners = boxes(tab, "{piece} .goes-under").filter(box => box.x < start)
  lengths = corners.map(box => box.x + box.width - start)
  expect lengths.map(length => length.to_fixed(1)) == ["1.6"]
}
