// Cuts all of a ball's strips into pieces, of either shape.
import ./ball { Ball }
import ./marks { Diameter, Mark, max_reach }
import ./paper { Paper, StripWidth, margin, tab_length }
import ./pieces { Piece, Shape, paper_for }
import ./ribbon { Ribbon }
import ./splitting
import ./tracing { Pass, times_made }
import ./width { Micrometers }

pub fn openings(ball: Ball, diameter: Diameter) -> List<Micrometers> {
  ball.opening_widths().map(opening => marks.on_ball(opening, diameter))
}

pub spec fn times_marked(cut: [Piece], pass: Pass) -> Int {
  cut.sum(piece => piece.marks.count(mark => mark.pass == pass))
}

pub spec fn pieces_of(cut: [Piece], strip: Int) -> [Piece] {
  cut.filter(piece => piece.strip == strip)
}

// Whether these pieces are numbered in order, have exactly these marks, know their neighbors, and
// if they're straight, weren't split without need.
pub spec fn make_up(own: [Piece], unrolled: [Mark], paper: Paper, shape: Shape) -> Bool {
  own.flat_map(piece => piece.marks) == unrolled
    and (every part, piece in own { piece.part == part and not piece.marks.is_empty() })
    and (every part, piece in own { piece.leads_to(own[(part + 1) % own.size]) })
    and (shape != :straight
      or own.size <= 1
      or margin + tab_length + paper_for(unrolled) > paper.across - margin)
}

spec fn each_mark_fits(ball: Ball, diameter: Diameter, paper: Paper) -> Bool {
  every strip in ball.weave.strips {
    every mark in marks.unroll(ball, strip, diameter) {
      margin + tab_length + mark.before + mark.after <= paper.across - margin
    }
  }
}

// Strips are only cut halfway between crossings, so no piece can be shorter than one mark.
pub fn can_cut(ball: Ball, diameter: Diameter, paper: Paper) -> Bool {
  claim result == each_mark_fits(ball, diameter, paper)
  claim result or paper == :a5

  // No mark is longer than two reaches, so on every paper but A5 the marks needn't be measured.
  if paper.room() >= 2 * max_reach { return true }
  ball.weave.strips.all(
    strip => marks.unroll(ball, strip, diameter).all(mark => mark.length() <= paper.room())
  )
}

fn cut_strip(
  ball: Ball,
  strip: Size,
  diameter: Diameter,
  paper: Paper,
  shape: Shape,
  strip_width: StripWidth,
) -> List<Piece> {
  require strip < ball.weave.strips.size
  proved require each_mark_fits(ball, diameter, paper)

  // Glued together in order, the pieces are the whole strip.
  claim result.flat_map(piece => piece.marks).map(mark => mark.pass) == ball.weave.strips[strip]
  claim make_up(result, marks.unroll(ball, ball.weave.strips[strip], diameter), paper, shape)
  claim every part, piece in result { piece.strip == strip and piece.part == part }
  claim every piece in result { shape != :straight or piece.fits(paper) }
  claim every pass: Pass {
    times_marked(result, pass) == ball.weave.strips[strip].count(other => other == pass)
  }

  unrolled = marks.unroll(ball, ball.weave.strips[strip], diameter)
  runs = match shape {
    :straight => splitting.split_straight(unrolled, paper.room())
    :curved => splitting.split_curved(unrolled, Ribbon(ball, unrolled, strip_width), paper)
  }

  var cut = List<Piece>()
  for part, run in runs {
    invariant every pass: Pass {
      times_marked(cut, pass)
        == runs[..part].flat_map(done => done).count(mark => mark.pass == pass)
    }

    invariant identical(cut.flat_map(piece => piece.marks), runs[..part].flat_map(done => done))
    invariant cut.size == part
    invariant every i, piece in cut {
      piece.marks == runs[i]
        and runs[if i == 0 { runs.size - 1 } else { i - 1 }].last() == piece.previous
        and runs[(i + 1) % runs.size].first() == piece.next
    }

    behind = runs[if part == 0 { runs.size - 1 } else { part - 1 }]
    ahead = runs[(part + 1) % runs.size]
    cut.push(Piece { strip, part, marks: run, previous: behind[behind.size - 1], next: ahead[0] })
  }

  prove every pass: Pass {
    unrolled.count(mark => mark.pass == pass)
      == ball.weave.strips[strip].count(other => other == pass)
  }

  cut
}

// Only the cuts of curved strips depend on `strip_width`.
pub fn cut_ball(
  ball: Ball,
  diameter: Diameter,
  paper: Paper,
  shape: Shape,
  strip_width: StripWidth,
) -> List<Piece> {
  require can_cut(ball, diameter, paper)
  claim every pass: Pass {
    times_marked(result, pass) == Int(1 <= pass.crossing <= ball.crossing_count())
  }

  claim every piece in result { piece.strip < ball.weave.strips.size }
  claim every piece in result { shape != :straight or piece.fits(paper) }
  claim every index, strip in ball.weave.strips {
    make_up(pieces_of(result, index), marks.unroll(ball, strip, diameter), paper, shape)
  }

  var cut = List<Piece>()
  for strip in 0..ball.weave.strips.size {
    invariant every pass: Pass {
      times_marked(cut, pass) == times_made(ball.weave.strips[..strip], pass)
    }

    invariant every piece in cut { piece.strip < strip }

    // A strip's pieces are all added at once, so the earlier strips stay as they were.
    invariant every done in 0..strip {
      make_up(
        pieces_of(cut, done),
        marks.unroll(ball, ball.weave.strips[done], diameter),
        paper,
        shape,
      )
    }

    own = cut_strip(ball, strip, diameter, paper, shape, strip_width)
    prove identical(pieces_of(cut + own, strip), own)
    prove every done in 0..strip { identical(pieces_of(cut + own, done), pieces_of(cut, done)) }
    cut.append(own)
  }

  cut
}
