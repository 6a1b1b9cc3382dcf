// The sheets to print. They're SVG and measured in millimeters, so they print sharp and to scale.
import ../rules/paper { row_top }
import ../rules/width { in_millimeters }
import ../state/lagging
import ../state/printing
import ../state/printout
import ./curved_piece { CurvedPiece }
import ./heading { Heading }
import ./straight_piece { StraightPiece }
import ./too_large { TooLarge }

pub view Sheets() {
  <section class="sheets paper-{printing.paper.name}" aria-label="Sheets to print" tabindex="0">
    if not printout.can_cut { <TooLarge/> }
    for index, sheet in printout.sheets key index {
      <SheetFrame number={index + 1} first_strip={sheet.first_strip()}>
        match sheet {
          :straight(rows) => for row, piece in rows key row {
            <g class="piece" transform={moved(paper.margin, row_top(row, lagging.strip_width))}>
              <StraightPiece piece={piece} height={in_millimeters(lagging.strip_width)}/>
            </g>
          }
          :curved(spots) => for i, spot in spots key i {
            <g class="piece" transform={moved(spot.left, spot.top)}>
              <CurvedPiece drawn={spot.drawn} height={in_millimeters(lagging.strip_width)}/>
            </g>
          }
        }
      </SheetFrame>
    }
  </section>
}

fn moved(left: Int, top: Int) -> Text { "translate({in_millimeters(left)} {in_millimeters(top)})" }

view SheetFrame(number: Int, first_strip: Size, children: view()) {
  (across, down) = (in_millimeters(printing.paper.across), in_millimeters(printing.paper.down))

  <svg
    class="sheet"
    width="{across}mm"
    height="{down}mm"
    viewBox="0 0 {across} {down}"
    role="img"
    aria-label="Sheet {number}"
  >
    <Heading number={number} first_strip={first_strip}/>
    children()
  </svg>
}
