// The top of a sheet: its title and instructions, a ruler, and the color of paper to print it on.
import vectors { vec2 }
import ../rules/design { narrowest }
import ../rules/paper
import ../rules/rolling { Point }
import ../rules/width { in_millimeters }
import ../state/lagging
import ../state/printing
import ../state/printout
import ../state/studio

const margin = in_millimeters(paper.margin)

// Where the parts of a heading go. The first three are baselines, below the top margin. `ruler` and
// `stock` are from the margins' top right corner, and each label is from the part that it names.
data HeadingLayout {
  title: F64,
  instructions: F64,
  warning: F64,
  ruler: Point,
  ruler_label: Point,
  stock: Point,
  stock_label: Point,
}

const wide_heading = HeadingLayout {
  title: 4.0,
  instructions: 8.5,
  warning: 12.5,
  ruler: vec2(-50.0, 0.0),
  ruler_label: vec2(25.0, 8.5),
  stock: vec2(-72.0, 0.0),
  stock_label: vec2(8.0, 8.5),
}

// On A5 the words take the whole width. The ruler and the paper color share the warning's line,
// with their labels on their left, so the pieces lose no room.
const narrow_heading = HeadingLayout {
  title: 3.2,
  instructions: 7.1,
  warning: 11.4,
  ruler: vec2(-50.0, 8.4),
  ruler_label: vec2(-19.5, 3.0),
  stock: vec2(-112.0, 8.4),
  stock_label: vec2(-9.5, 3.0),
}

live layout = if printing.paper == :a5 { narrow_heading } else { wide_heading }

pub view Heading(number: Int, first_strip: Size) {
  right = in_millimeters(printing.paper.across) - margin

  <Words number={number}/>
  <g transform="translate({right + @layout.ruler.x} {margin + @layout.ruler.y})"><Ruler/></g>
  if printing.ink == :outline {
    <g transform="translate({right + @layout.stock.x} {margin + @layout.stock.y})">
      <rect class="stock" width="16" height="4" fill={studio.tints[first_strip]}/>
      <text x={@layout.stock_label.x} y={@layout.stock_label.y} font-size="2.8">"Paper color"</text>
    </g>
  }
}

view Words(number: Int) {
  strips = if printing.shape == :curved { "curved strips" } else { "strips" }

  <g class="heading" transform="translate({margin} {margin})">
    <text y={@layout.title} font-size="3.3" font-weight="bold">
      "{studio.recipe.title()} · {lagging.diameter} mm ball · {width.written(lagging.strip_width)} {strips}"
      " · sheet {number} of {printout.sheet_count}"
    </text>
    <text y={@layout.instructions} font-size="2.8">
      "Match equal numbers: plain goes over, shaded goes under. "
      "Glue each piece's end onto the next tab of its letter, and the last onto the first."
    </text>
    if lagging.strip_width < narrowest {
      <text class="too-narrow" y={@layout.warning} font-size="3" font-weight="bold">
        "Too narrow to cut and read."
      </text>
    }
  </g>
}

view Ruler() {
  <path class="ruler cut" fill="none" d="M0 0v4h50v-4M10 4v-2M20 4v-2M30 4v-2M40 4v-2"/>
  <text x={@layout.ruler_label.x} y={@layout.ruler_label.y} font-size="2.8">
    "This should measure 50 mm"
  </text>
}
