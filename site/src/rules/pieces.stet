// A piece is a run of one strip's marks, which is cut out of the paper whole.
import ./marks { Mark }
import ./paper { Paper, margin, tab_length }
import ./weave

// Curved pieces are cut to the ball's own curves, so that they needn't bend sideways. Both shapes
// have the same marks, and make the same Piece. They part over where a strip is cut
// (splitting.stet), and how the pieces go on a sheet (layout.stet) and are drawn there.
pub table Shape | label: Str {
  straight      | "Straight"
  curved        | "Curved"
}

// `part` counts the pieces along the strip, from 0. Once the strip is glued into a loop,
// `previous` and `next` are the marks just beyond the piece's ends.
pub data Piece { strip: Size, part: Size, marks: List<Mark>, previous: Mark, next: Mark }

pub fn length(marks: [Mark]) -> Int { marks.sum(mark => mark.length()) }

// The same for claims, where it can't overflow.
pub spec fn paper_for(marks: [Mark]) -> Int { marks.sum(mark => mark.before + mark.after) }

pub fn Piece.name(self) -> Text { "{weave.strip_name(@strip)}{@part + 1}" }
pub fn Piece.length(self) -> Int { length(@marks) }

// Returns how far each crossing is from the start of the piece, where its tab ends.
pub fn Piece.positions(self) -> List<Int> {
  claim result.size == @marks.size
  claim every i in 1..result.size {
    result[i] - result[i - 1] == @marks[i - 1].after + @marks[i].before
  }

  // The ends keep their shares of the gaps that were cut, so gluing the pieces restores those.
  claim if not @marks.is_empty() {
    result[0] == @marks[0].before
      and paper_for(@marks) - result[result.size - 1] == @marks[result.size - 1].after
  }

  // No crossing is printed on a cut, or off its piece.
  claim every position in result { 0 < position < paper_for(@marks) }

  List.filled_by(@marks.size, i => length(@marks[..i]) + @marks[i].before)
}

pub spec fn Piece.fits(self, paper: Paper) -> Bool {
  margin + tab_length + paper_for(@marks) <= paper.across - margin
}

pub spec fn Piece.leads_to(self, other: Piece) -> Bool {
  other.marks.first() == @next and @marks.last() == other.previous
}
