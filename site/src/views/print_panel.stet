// The choice of paper, and the list of what there is to cut.
import fields
import icons { Icon }
import extra/data_table
import ../rules/paper { Ink, Paper }
import ../rules/pieces { Piece, Shape }
import ../rules/weave { strip_name }
import ../rules/width
import ../state/jobs
import ../state/printing
import ../state/printout
import ../state/studio

pub view Setup() {
  <section>
    <h2>"Paper"</h2>
    <div class="segmented" role="group" aria-label="Paper size">
      for paper in Paper.all {
        <button aria-pressed={paper == printing.paper} on.click={printing.choose_paper(paper)}>
          {paper.label}
        </button>
      }
    </div>
    <div class="segmented" role="group" aria-label="Ink">
      for ink in Ink.all {
        <button aria-pressed={ink == printing.ink} on.click={printing.choose_ink(ink)}>
          {ink.label}
        </button>
      }
    </div>
    <div class="segmented" role="group" aria-label="Shape of the pieces">
      for shape in Shape.all {
        <button aria-pressed={shape == printing.shape} on.click={printing.choose_shape(shape)}>
          {shape.label}
        </button>
      }
    </div>
    <button class="primary" disabled={not printout.can_cut} on.click={jobs.print_sheets()}>
      <Icon name={icons.printer}/>"Print {printout.sheet_count.with_noun("sheet", "sheets")}"
    </button>
    <p class="hint">
      "Print in landscape at 100%, and check the ruler. Light card holds its shape best."
    </p>
  </section>
}

pub data Row { strip: Size, crossings: Int, length: Int, pieces: Int }
pub Row is fields.Fields

fn row_for(strip: Size, cut: [Piece]) -> Row {
  own = cut.filter(piece => piece.strip == strip)
  Row {
    strip,
    crossings: own.sum(piece => Int(piece.marks.size)),
    length: own.sum(piece => piece.length()),
    pieces: own.size,
  }
}

pub view CutList() {
  live rows =
    List.filled_by(studio.woven.weave.strips.size, strip => row_for(strip, printout.pieces))
  live columns = [
    data_table.column("strip", "Strip", width: 72),
    data_table.column("crossings", "Marks", width: 80),
    data_table.column("length", "Length", width: 104),
    data_table.column("pieces", "Pieces", width: 80),
  ]
  live table = data_table.table(@rows, row => "{row.strip}", @columns, is_paged: false)

  <section>
    <h2>"{printout.pieces.size.with_noun("piece", "pieces")} to cut"</h2>
    <data_table.Table table={@table} label="Strips" cards={false} style.max-height="30rem">
      view cell(row, field) {
        match field {
          "strip" => {
            <span class="dot" style.background-color={studio.tints[row.strip]}></span>
            <span class="strip-name">{strip_name(row.strip)}</span>
          }
          "length" => "{width.written(row.length)}"
          else => "{@table.cell_text(row, field)}"
        }
      }
    </data_table.Table>
    <p class="hint">"A length is that of the closed loop, without its tabs."</p>
  </section>
}
