// Reads the sheets back as they print, with a ruler, and compares them with the ball.
import test_tabs { BoundingBox, BrowserTab, css }
import ../rules/ball
import ../rules/tracing { Pass }
import ../support/balls { SizedBall }
import ../support/page { boxes, open_sheets }

with test_tabs

// Every length here is in millimeters.
const tolerance = 0.02

// The pass's level is read from the shading. `lettering` has the number's box and any words'.
data PrintedMark { pass: Pass, words: Text?, outline: BoundingBox, lettering: List<BoundingBox> }

// Any outline, with or without a number. Its middle is at `position`, and only `kept` of its
// `length` is between the ends of its piece.
data Outline { position: F64, length: F64, kept: F64, is_shaded: Bool }

// `cut` is the line to cut along, and `body` is what's left of that without the tab.
data PrintedPiece {
  name: Text,
  cut: BoundingBox,
  body: BoundingBox,
  marks: List<PrintedMark> = [],
  outlines: List<Outline> = [],
}

fn right(box: BoundingBox) -> F64 { box.x + box.width }
fn bottom(box: BoundingBox) -> F64 { box.y + box.height }
fn middle(box: BoundingBox) -> F64 { box.x + box.width / 2.0 }

fn print_on(paper: Str, code: Str, ink: Str = "In color") -> BrowserTab {
  tab = open_sheets(code)
  tab.click(ink)
  tab.click(paper)
  tab.set_printing(true)
  tab
}

fn read_pieces(tab: BrowserTab) -> List<PrintedPiece> {
  (cuts, bodies) = (boxes(tab, ".piece .cut"), boxes(tab, ".body"))
  (outlines, shaded) = (boxes(tab, ".mark polygon"), boxes(tab, ".goes-under"))
  (number_boxes, word_boxes) = (boxes(tab, ".crossing"), boxes(tab, ".level"))
  words = tab.texts(css(".level"))
  var pieces = List<PrintedPiece>(), at = 0
  for text in tab.texts(css(".name, .crossing")) {
    crossing = text.to_int() else {
      pieces.push(PrintedPiece { name: text, cut: cuts[pieces.size], body: bodies[pieces.size] })
      continue
    }

    var lettering: List<BoundingBox> = [number_boxes[at]]
    if word_boxes.get(at) is some(box) { lettering.push(box) }
    pass = Pass { crossing, level: if shaded.has(outlines[at]) { :under } else { :over } }
    mark = PrintedMark { pass, words: words.get(at), outline: outlines[at], lettering }
    pieces[pieces.size - 1].marks.push(mark)
    at += 1
  }

  polygons = boxes(tab, ".piece polygon")
  for edit piece in pieces {
    body = piece.body
    piece.outlines = polygons.filter(box => box.overlaps(body)).map(box => Outline {
      position: middle(box) - body.x,
      length: box.width,
      kept: min(right(box), right(body)) - max(box.x, body.x),
      is_shaded: shaded.has(box),
    })
  }

  pieces
}

// A strip that has been glued together. `positions` says how far along it each mark is.
data Loop {
  name: Text,
  marks: List<PrintedMark> = [],
  positions: List<F64> = [],
  outlines: List<Outline> = [],
  length: F64 = 0.0,
}

// Glues A1, A2 and so on into one strip, and likewise up to Z, and then from AA to ZZ.
fn glue(pieces: [PrintedPiece]) -> List<Loop> {
  letters = "A B C D E F G H I J K L M N O P Q R S T U V W X Y Z".words().list()
  var loose = Map.of(pieces, piece => (piece.name, piece)), loops = List<Loop>()
  expect loose.size == pieces.size
  for first in [""] + letters {
    for second in letters {
      var glued = Loop { name: "{first}{second}" }, part = 1
      while loose.swap_remove("{glued.name}{part}") is some(piece) {
        glued.marks += piece.marks
        glued.positions += piece.marks.map(
          mark => glued.length + middle(mark.outline) - piece.body.x
        )
        glued.outlines += piece.outlines.map(outline => Outline {
          ..outline,
          position: glued.length + outline.position,
        })

        glued.length += piece.body.width
        part += 1
      }

      if part > 1 { loops.push(glued) }
    }
  }

  expect loose.is_empty()
  loops
}

table Sample          | code: Str                                      | paper: Str | has_words: Bool {
  uneven              | "cube-split-fan.288.40000"                     | "A3"       | true
  smallest_paper      | "cube-trim.120.10000"                          | "A5"       | true
  many_strips         | "dodecahedron-split.300"                       | "Letter"   | true
  narrow              | "icosahedron-swirl.200.6400"                   | "A4"       | false
  most_crossings      | "dodecahedron-split-split.150.3000"            | "A3"       | false
  words_nearest_cut   | "tetrahedron-swirl-carve-trim-carve.200.40000" | "Letter"   | true
  outline_nearest_cut | "tetrahedron-trim-trim-fan-fan.200.40000"      | "A4"       | false
}

test "glued together, the printed pieces have the ball's numbers, shading, distances and slants" {
  set_time_limit(300s)
  sample = each(Sample.all)
  SizedBall { ball, diameter, strip_width } = SizedBall(sample.code)
  width = F64(strip_width) / 1000.0
  loops = glue(read_pieces(print_on(sample.paper, sample.code)))
  expect loops.map(glued => glued.marks.map(mark => mark.pass)) == ball.weave.strips
  for glued in loops {
    positions = glued.positions + [glued.length + glued.positions[0]]
    for i, mark in glued.marks {
      next = glued.marks[(i + 1) % glued.marks.size]
      gap = ball.curve(mark.pass.crossing, next.pass.crossing).length() * F64(diameter) / 2.0
      expect (positions[i + 1] - positions[i]).is_near(gap, tolerance)

      (own, other) = (ball.way(mark.pass), ball.crossed(mark.pass))
      words = "{mark.pass.level.name} {loops[other.strip].name}"
      expect if sample.has_words { mark.words == words } else { mark.words is none }

      // Two equal strips overlap in a rhombus, whose long diagonal halves the angle between them.
      angle = own.heading.dot(other.heading).abs().acos().to_degrees()
      expect mark.outline.height.is_near(width, tolerance)
      expect (2.0 * width.atan2(mark.outline.width)).to_degrees().is_near(angle, 0.55)
    }
  }
}

// These have marks that overhang either end of a piece, and of a strip that's in one piece.
test "glued into a loop, the pieces show the whole outline of each mark, and no other" {
  set_time_limit(300s)
  (paper, code) = each(
    ("A3", "cube-split-fan.288.40000"),
    ("A4", "prism-split-fan.300.40000"),
    ("A4", "tetrahedron-split-fan.300.40000"),
    ("A4", "tetrahedron-trim-split.100.40000"),
    ("Letter", "tetrahedron-fan-trim-trim.300.40000"),
  )

  for glued in glue(read_pieces(print_on(paper, code))) {
    var matched = 0
    for i, mark in glued.marks {
      parts = glued.outlines.filter(outline => {
        apart = (outline.position - glued.positions[i]).abs()
        apart < tolerance or apart.is_near(glued.length, tolerance)
      })

      expect parts.sum(part => part.kept).is_near(mark.outline.width, tolerance)
      expect parts.all(part => part.length.is_near(mark.outline.width, tolerance))
      expect parts.all(part => part.is_shaded == (mark.pass.level == :under))
      matched += parts.size
    }

    expect matched == glued.outlines.size
  }
}

test "each piece is cut with a 10 mm tab, clear of its marks' center lines and their type" {
  set_time_limit(300s)
  sample = each(Sample.all)
  for piece in read_pieces(print_on(sample.paper, sample.code)) {
    (cut, body) = (piece.cut, piece.body)
    expect (body.x - cut.x).is_near(10.0, tolerance) and right(cut).is_near(right(body), tolerance)
    expect cut.y.is_near(body.y, tolerance) and cut.height.is_near(body.height, tolerance)
    for mark in piece.marks {
      // The center line is covered for the length of one of the rhombus's sides.
      (long, high) = (mark.outline.width, mark.outline.height)
      half_side = (long * long + high * high) / (4.0 * long)
      expect body.x + half_side < middle(mark.outline) < right(body) - half_side
      expect mark.outline.y.is_near(body.y, tolerance)
      for box in mark.lettering {
        expect body.x < box.x and right(box) < right(body)
        expect body.y < box.y and bottom(box) < bottom(body)
        expect middle(box).is_near(middle(mark.outline), 0.3)
      }
    }
  }
}

test "each paper has its true size, and everything is inside its margins with nothing overlapping" {
  set_time_limit(300s)
  (paper, across, down) = each(
    ("A5", 210.0, 148.0),
    ("A4", 297.0, 210.0),
    ("Letter", 11.0 * 25.4, 8.5 * 25.4),
    ("A3", 420.0, 297.0),
  )

  // These have the widest strips, the longest heading, and that heading with a warning.
  (code, ink) = each(
    ("dodecahedron.300.40000", "In color"),
    ("tetrahedron-carve-carve-carve-carve-carve-carve.300.40000", "For colored paper"),
    ("tetrahedron-carve-carve-carve-carve-carve-carve.50", "For colored paper"),
  )

  tab = print_on(paper, code + each("", "&strips=curved"), ink: ink)
  sheets = boxes(tab, ".sheet")
  expect sheets.size > 1
  expect tab.count(css(".too-narrow")) == if code.ends_with(".50") { sheets.size } else { 0 }
  for i, sheet in sheets {
    expect sheet.width.is_near(across, tolerance) and sheet.height.is_near(down, tolerance)
    expect boxes(tab, ".sheet:nth-child({i + 1}) .ruler")[0].width.is_near(50.0, tolerance)
    parts = boxes(tab, ".sheet:nth-child({i + 1}) > g > :is(.cut, .stock, text:not(.name))")
    for j, part in parts {
      expect min(part.x - sheet.x, right(sheet) - right(part)) > 10.0 - tolerance
      expect min(part.y - sheet.y, bottom(sheet) - bottom(part)) > 10.0 - tolerance
      expect not parts[..j].any(other => other.overlaps(part))
    }
  }
}
