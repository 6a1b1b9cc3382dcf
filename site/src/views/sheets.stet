// The sheets to print. They're SVG and measured in millimeters, so they print sharp and to scale.
import colors { Color }
import vectors { vec2 }
import ../rules/cutout { Cutout }
import ../rules/design { narrowest }
import ../rules/imprint { Imprint }
import ../rules/marks { Mark }
import ../rules/paper { row_top }
import ../rules/patch { Patch }
import ../rules/pieces { Piece }
import ../rules/rolling { Point, Pose }
import ../rules/weave { strip_name }
import ../rules/width { in_millimeters }
import ../state/lagging
import ../state/printing
import ../state/printout
import ../state/studio
import ./print_panel { TooLarge }

const margin = in_millimeters(paper.margin)
const tab_length = in_millimeters(paper.tab_length)
const white = colors.rgb(255, 255, 255)

// Where the parts of a heading go. The first three are baselines, below the top margin. `ruler` and
// `stock` are from the margins' top right corner, and each label is from the part that it names.
data HeadingLayout {
  title: F64,
  instructions: F64,
  warning: F64,
  ruler: Point,
  ruler_label: Point,
  stock: Point,
  stock_label: Point,
}

const wide_heading = HeadingLayout {
  title: 4.0,
  instructions: 8.5,
  warning: 12.5,
  ruler: vec2(-50.0, 0.0),
  ruler_label: vec2(25.0, 8.5),
  stock: vec2(-72.0, 0.0),
  stock_label: vec2(8.0, 8.5),
}

// On A5 the words take the whole width. The ruler and the paper color share the warning's line,
// with their labels on their left, so the pieces lose no room.
const narrow_heading = HeadingLayout {
  title: 3.2,
  instructions: 7.1,
  warning: 11.4,
  ruler: vec2(-50.0, 8.4),
  ruler_label: vec2(-19.5, 3.0),
  stock: vec2(-112.0, 8.4),
  stock_label: vec2(-9.5, 3.0),
}

live heading = if printing.paper == :a5 { narrow_heading } else { wide_heading }

pub view Sheets() {
  <section class="sheets paper-{printing.paper.name}" aria-label="Sheets to print" tabindex="0">
    if not printout.can_cut { <TooLarge/> }
    for index, sheet in printout.sheets key index {
      <SheetFrame number={index + 1} first_strip={sheet.first_strip()}>
        match sheet {
          :straight(rows) => for row, piece in rows key row {
            <g class="piece" transform={moved(paper.margin, row_top(row, lagging.strip_width))}>
              <Strip piece={piece} height={in_millimeters(lagging.strip_width)}/>
            </g>
          }
          :curved(spots) => for i, spot in spots key i {
            <g class="piece" transform={moved(spot.left, spot.top)}>
              <CurvedStrip drawn={spot.drawn} height={in_millimeters(lagging.strip_width)}/>
            </g>
          }
        }
      </SheetFrame>
    }
  </section>
}

fn moved(left: Int, top: Int) -> Text { "translate({in_millimeters(left)} {in_millimeters(top)})" }

view SheetFrame(number: Int, first_strip: Size, children: view()) {
  (across, down) = (in_millimeters(printing.paper.across), in_millimeters(printing.paper.down))

  <svg
    class="sheet"
    width="{across}mm"
    height="{down}mm"
    viewBox="0 0 {across} {down}"
    role="img"
    aria-label="Sheet {number}"
  >
    <Heading number={number}/>
    <g transform="translate({across - margin + @heading.ruler.x} {margin + @heading.ruler.y})">
      <Ruler/>
    </g>
    if printing.ink == :outline {
      <g transform="translate({across - margin + @heading.stock.x} {margin + @heading.stock.y})">
        <rect class="stock" width="16" height="4" fill={studio.tints[first_strip]}/>
        <text x={@heading.stock_label.x} y={@heading.stock_label.y} font-size="2.8">
          "Paper color"
        </text>
      </g>
    }
    children()
  </svg>
}

view Heading(number: Int) {
  strips = if printing.shape == :curved { "curved strips" } else { "strips" }

  <g class="heading" transform="translate({margin} {margin})">
    <text y={@heading.title} font-size="3.3" font-weight="bold">
      "{studio.recipe.title()} · {lagging.diameter} mm ball · {width.written(lagging.strip_width)} {strips}"
      " · sheet {number} of {printout.sheet_count}"
    </text>
    <text y={@heading.instructions} font-size="2.8">
      "Match equal numbers: plain goes over, shaded goes under. "
      "Glue each piece's end onto the next tab of its letter, and the last onto the first."
    </text>
    if lagging.strip_width < narrowest {
      <text class="too-narrow" y={@heading.warning} font-size="3" font-weight="bold">
        "Too narrow to cut and read."
      </text>
    }
  </g>
}

view Ruler() {
  <path class="ruler cut" fill="none" d="M0 0v4h50v-4M10 4v-2M20 4v-2M30 4v-2M40 4v-2"/>
  <text x={@heading.ruler_label.x} y={@heading.ruler_label.y} font-size="2.8">
    "This should measure 50 mm"
  </text>
}

fn tint_of(piece: Piece) -> Color {
  if printing.ink == :color { studio.tints[piece.strip] } else { white }
}

fn is_deep(tint: Color) -> Bool { tint.to_oklab().0 < 0.62 }

fn name_size(height: F64) -> F64 { min(3.2, 0.7 * height) }

view Strip(piece: Piece, height: F64) {
  tint = tint_of(piece)
  length = in_millimeters(piece.length())
  positions = piece.positions()

  <text
    class="name"
    x={tab_length / 2.0}
    y={height / 2.0}
    dy="0.35em"
    font-size={name_size(height)}
  >
    {piece.name()}
  </text>

  // An inner svg clips the slanted marks at the ends of the piece.
  <svg x={tab_length} width={length} height={height} class.deep={is_deep(tint)}>
    <rect class="body" width={length} height={height} fill={tint}/>
    <Overhang mark={piece.previous} joint={0} offset={-piece.previous.after} height={height}/>
    <Overhang mark={piece.next} joint={piece.length()} offset={piece.next.before} height={height}/>
    for i, mark in piece.marks key i {
      <g class="mark" transform="translate({in_millimeters(positions[i])} {height / 2.0})">
        <Outline mark={mark} height={height}/>
        <Lettering mark={mark} height={height}/>
      </g>
    }
  </svg>
  <line class="join" x1={tab_length} x2={tab_length} y2={height}/>
  <rect class="cut" width={tab_length + length} height={height} fill="none"/>
}

// The corner that reaches onto this piece from a mark that's `offset` beyond one of its joints.
view Overhang(mark: Mark, joint: Int, offset: Int, height: F64) {
  if Imprint(mark.slant, height).corner_reach() > in_millimeters(offset.abs()) {
    <g transform="translate({in_millimeters(joint + offset)} {height / 2.0})">
      <Outline mark={mark} height={height}/>
    </g>
  }
}

// Outlines where the other strip lies across this one.
view Outline(mark: Mark, height: F64) {
  Imprint { reach, lean, .. } = Imprint(mark.slant, height)
  half = height / 2.0

  <polygon
    class="goes-{mark.pass.level.name}"
    points="{lean - reach},{-half} {lean + reach},{-half} {reach - lean},{half} {-reach - lean},{half}"
  />
}

view Lettering(mark: Mark, height: F64) {
  Imprint { number_size, words_size, .. } = Imprint(mark.slant, height)

  if words_size is some(size) {
    <text class="crossing" dy="0.05em" font-size={number_size}>"{mark.pass.crossing}"</text>
    <text class="level" dy="1.15em" font-size={size}>
      "{mark.pass.level.name} {strip_name(mark.crossed)}"
    </text>
  } else {
    <text class="crossing" dy="0.35em" font-size={number_size}>"{mark.pass.crossing}"</text>
  }
}

view CurvedStrip(drawn: Cutout, height: F64) {
  tint = tint_of(drawn.piece)
  (left, right) = (drawn.joint.left, drawn.joint.right)

  <text
    class="name"
    transform={placing(drawn.tab_middle)}
    dy="0.35em"
    font-size={name_size(height)}
  >
    {drawn.piece.name()}
  </text>
  <g class.deep={is_deep(tint)}>
    <polygon class="body" points={listed(drawn.body)} fill={tint}/>
    for i, corner in drawn.overhangs key i { <CurvedOutline shown={corner}/> }
    for i, shown in drawn.patches key i {
      <g class="mark">
        <CurvedOutline shown={shown}/>
        <g transform={placing(shown.center)}><Lettering mark={shown.mark} height={height}/></g>
      </g>
    }
  </g>
  <line class="join" x1={left.x} y1={left.y} x2={right.x} y2={right.y}/>
  <polygon class="cut" points={listed(drawn.edge)} fill="none"/>
}

view CurvedOutline(shown: Patch) {
  <polygon class="goes-{shown.mark.pass.level.name}" points={listed(shown.outline)}/>
}

fn placing(pose: Pose) -> Text {
  "translate({pose.at.x.to_fixed(3)} {pose.at.y.to_fixed(3)}) rotate({pose.heading.to_degrees().to_fixed(2)})"
}

fn listed(points: [Point]) -> Text {
  points.map(point => "{point.x.to_fixed(3)},{point.y.to_fixed(3)}").join(" ")
}
